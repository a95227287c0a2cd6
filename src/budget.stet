// What a proposal asks for.
import ./days { Span }
import ./money { Amount }

pub type Kind = cost(category: Text)

// One line of the budget. Its amount is spread evenly over its dates.
pub data Item { kind: Kind, name: Text, amount: Amount, dates: Span }

pub data Year { dates: Span, items: List<Item> }
  where every item in items { dates.covers(item.dates) }
