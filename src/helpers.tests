import ./days { Day, Span }
import ./fields { Mistake }
import ./reader { BadLine, Proposal, Reader }

pub fn day(text: Str) -> Day { days.parse_day(text) else panic("the test's date is valid") }

pub fn span(first: Str, last: Str) -> Span { Span { first: day(first), last: day(last) } }

pub const example_terms: Str = embed "../examples/terms.txt"
pub const example_budget: Str = embed "../examples/budget.txt"

pub fn proposal_of(text: Str) -> Proposal {
  var input = Reader()
  input.read(text)
  input.finish()
}

pub const opening = """
  fiscal-year-starts 07-01
  rate 50% from 2026-07-01 to 2027-06-30
  year from 2027-01-01 to 2027-12-31
  """

// Reads these lines after the opening, and returns "accepted" or else why they're refused.
pub fn verdict(lines: Str) -> Text {
  _ = proposal_of("{opening}\n{lines}") catch e {
    return match e {
      BadLine(bad) => "{bad.line_number}: {bad.message}"
      Mistake(mistake) => mistake.message
    }
  }

  "accepted"
}
