// These tests run the real main on a simulated machine.
import server/scenarios { CommandResult, run_command, start_command, write_file }

const example_terms: Str = embed "../examples/terms.txt"
const example_budget: Str = embed "../examples/budget.txt"
const example_report: Str = embed "../examples/report.txt"

fn with_tool(scene: fn()) {
  files = [("terms", example_terms), ("budget", example_budget)]
  scenarios.run(main, autostart: false, files: files.map(x => (x.0, x.1.bytes)), scene)
}

// Runs the tool on the example's terms and this budget.
fn run_budget(text: Str) -> CommandResult {
  write_file("mine", text)
  run_command("terms mine")
}

fn refused(message: Str) -> CommandResult {
  CommandResult { exit_code: 1, stderr: "overhead: {message}\n" }
}

test "the example's report, with its files in either order" with scenarios {
  with_tool(() => {
    expect run_command("terms budget") == CommandResult { stdout: example_report }
    expect run_command("budget terms") == CommandResult { stdout: example_report }
  })
}

test "a mistake in the input exits with 1, and prints no figures" with scenarios {
  with_tool(() => {
    expect run_budget("\nyear from 2027-01-01")
      == refused(`mine:2: expected "to" and a date, but the line ends`)
    expect run_budget("year from 2026-06-30 to 2026-12-31") == refused("no rate covers 2026-06-30")
    expect run_budget("year from 2026-07-01 to 2026-12-31\nsalary Ada 1 5% on 2026-08-01")
      == refused("no salary cap covers 2026-08-01, when a salary is charged")
    expect run_budget("year on 2027-01-01\nsalary Ada 1 5% fringe Deans")
      == refused(`no fringe rate for "deans" covers 2027-01-01, when a salary names that group`)
    write_file(
      "bare",
      """
        fiscal-year-starts 07-01
        rate 50% from 2020-01-01
        fringe faculty 30% from 2020-01-01
        """,
    )
    expect run_command("bare budget")
      == refused(`there's a subaward, but no "subaward-threshold" line`)
    write_file("more", "cost travel Trip 5")
    expect run_command("terms budget more")
      == refused(`more:1: this has to come after a "year" line in the same file`)
    expect run_command("budget") == refused(`there's no "fiscal-year-starts" line`)
  })
}

test "a subaward that's spelled two ways has one total and one allowance" with scenarios {
  with_tool(() => {
    outcome = run_budget("""
      year on 2027-01-01
      subaward "Lake State" 20,000
      year on 2028-01-01
      subaward "LAKE  STATE" 20,000
      """)
    expect outcome.stdout.contains("Eligible\nLake State  40,000.00  25,000.00\n\n")
  })
}

test "a higher threshold doesn't reach past a subaward's first dollars" with scenarios {
  with_tool(() => {
    write_file(
      "mine",
      """
        fiscal-year-starts 07-01
        rate 50% from 2027-01-01
        subaward-threshold 25,000 from 2027-01-01
        subaward-threshold 50,000 from 2028-01-01
        year on 2027-01-01
        subaward Lake 30,000
        year on 2028-01-01
        subaward Lake 40,000
        """,
    )
    report = run_command("mine").stdout
    expect report.contains("2028-01-01  1 day, subaward threshold 50,000.00  ")
    expect report.contains("20,000.00 - 20,000.00 = 0.00 left")
    expect report.contains("Eligible\nLake      70,000.00  45,000.00\n\n")
  })
}

test "fringe comes after its salary's rows" with scenarios {
  with_tool(() => {
    write_file(
      "mine",
      """
        fiscal-year-starts 07-01
        rate 50% from 2027-01-01
        salary-cap 225,000 from 2027-01-01
        exclude fringe
        fringe Deans 30% from 2027-01-01
        year on 2027-01-01
        salary Ada 365,000 100% fringe DEANS
        """,
    )
    outcome = run_command("mine")
    expect outcome.stdout.lines().map(line => line.words().list().join(" ")).join("\n").contains("""
      excess, not charged 1,000.00 - 616.44 = 383.56
      Ada (fringe, deans, excluded) 616.44 x 30% 184.93 0.00
      on the excess, not charged 383.56 x 30% = 115.07
      Direct costs 801.37 616.44
      """)
  })
}

test "each salary line has a row of salary and fringe, once any line names a group" with scenarios {
  with_tool(() => {
    outcome = run_budget("""
      fringe deans 30% from 2028-01-01
      year from 2027-01-01 to 2027-12-31
      salary Postdoc 250,000 20%
      cost fringe "Health plan" 2,000
      salary Postdoc 50,000 0%
      year from 2028-01-01 to 2028-12-31
      salary Ada 250,000 20% fringe deans
      """)
    expect outcome.stdout.contains("""
      SALARY AND FRINGE, charged to the grant

      Year  Person      Salary     Fringe       Total
      1     Postdoc  45,000.00       0.00   45,000.00
      1     Postdoc       0.00       0.00        0.00
      2     Ada      46,000.00  13,800.00   59,800.00
      All            91,000.00  13,800.00  104,800.00

      SALARY ABOVE THE CAP, not charged to the grant

      Year    Excess    Fringe      Total
      1     5,000.00      0.00   5,000.00
      2     4,000.00  1,200.00   5,200.00
      All   9,000.00  1,200.00  10,200.00
      """)
  })
}

test "terms that were left out are shown as none" with scenarios {
  with_tool(() => {
    write_file("bare", "fiscal-year-starts 04-06\nrate 50% from 2020-01-01\nyear on 2027-01-01")
    expect run_command("bare").stdout.starts_with("""
      TERMS

        Fiscal year starts   April 6
        Salary cap           none
        Subaward threshold   none
        Excluded categories  none
      """)
  })
}

test "a bad command line or file exits with 2" with scenarios {
  with_tool(() => {
    expect run_command("").exit_code == 2
    expect run_command("x")
      == CommandResult { exit_code: 2, stderr: "overhead: \"x\": no such file or folder\n" }
    write_file("latin1", [u8(0xe9)])
    expect run_command("terms latin1").exit_code == 2
    expect run_command("--help").stdout.contains("usage")
  })
}

test "a name can't send escapes to the terminal" with scenarios {
  with_tool(() => {
    outcome = run_budget("year on 2027-01-01\ncost a\u{1b}b c\u{1b}d 5\nexclude a\u{1b}b")
    expect outcome.exit_code == 0
    expect not outcome.stdout.contains("\u{1b}")
  })
}

test "a reader that goes away ends the tool with 141" with scenarios {
  with_tool(() => {
    process = start_command("terms budget")
    process.close_output()
    expect process.wait_for_exit(1m) == 141
  })
}
