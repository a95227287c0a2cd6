// What a proposal asks for.
import ./days { Span, YearLength }
import ./money { Amount, Effort }

pub type Kind = cost(category: Text) | salary(effort: Effort)

// One line of the budget. A salary's amount is a full year's pay at full time. Any other amount is
// spread evenly over the dates.
pub data Item { kind: Kind, name: Text, amount: Amount, dates: Span }

pub data Year { dates: Span, items: List<Item> }
  where dates.days() <= days.year_length(dates.first),
    every item in items { dates.covers(item.dates) }

// The days in twelve months, even if this budget year is shorter.
pub fn Year.length(self) -> YearLength { days.year_length(@dates.first) }
