import ./days { Day, Span }
import ./reader { Proposal, Reader }

pub fn day(text: Str) -> Day { days.parse_day(text) else panic("the test's date is valid") }

pub fn span(first: Str, last: Str) -> Span { Span { first: day(first), last: day(last) } }

pub const example_terms: Str = embed "../examples/terms.txt"
pub const example_budget: Str = embed "../examples/budget.txt"

pub fn proposal_of(text: Str) -> Proposal {
  var input = Reader()
  input.read(text)
  input.finish()
}
