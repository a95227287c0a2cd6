// overhead FILE...
//
// Reads the files as one proposal, and prints its report. Only this module uses ports.
import cli
import io
import system
import ./days
import ./reader { Reader }
import ./report
import ./worksheet

// Works out the overhead on a multiyear grant budget, and shows the arithmetic.
data Options {
  files: Files,  // the terms and the budget, in one file or several
}

type Files = List<cli.File> where it.size > 0

Options is cli.Cli { files as "FILE" }

type Failure = invalid(Text) | unreadable(Text) | unwritable(Text)

fn run(options: Options) {
  var input = Reader()
  for file in options.files {
    text = io.read_text(file.path()) catch e { fail Failure.unreadable("{e}") }
    input.read(text) catch bad {
      fail Failure.invalid("{file.text()}:{bad.line_number}: {bad.message}")
    }
  }

  proposal = input.finish() catch mistake { fail Failure.invalid(mistake.message) }
  sheets = worksheet.calculate(proposal.policy, proposal.years) catch gap {
    fail Failure.invalid(match gap {
      :no_rate(day) => "no rate covers {days.date(day)}"
      :no_cap(day) => "no salary cap covers {days.date(day)}, when a salary is charged"
      :no_fringe_rate(group, day) => {
        "no fringe rate for \"{group}\" covers {days.date(day)}, when a salary names that group"
      }
      :threshold_never_given => "there's a subaward, but no \"subaward-threshold\" line"
      :no_threshold(day) => {
        "no subaward threshold covers {days.date(day)}, when a subaward is charged"
      }
    })
  }

  output = report.render(proposal.policy, proposal.years, sheets)
  io.with_stdout(printer => printer(output)) catch e {
    fail Failure.unwritable("the output is incomplete: {e.text()}")
  }
}

// Prints the message on standard error, with any control characters escaped, and returns the code.
fn report_error(exit_code: u8, message: Str) -> u8 {
  io.report(exit_code, "overhead: {system.unquoted_line(message)}")
}

fn main() -> u8 {
  options = cli.read<Options>("overhead") catch e { return cli.report(e) }
  run(options) catch failure {
    return match failure {
      :invalid(message) => report_error(1, message)
      :unreadable(message) => report_error(2, message)
      :unwritable(message) => report_error(3, message)
    }
  }

  0
}
