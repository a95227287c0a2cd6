// What a proposal asks for.
import ./days { Span, YearLength }
import ./money { Amount, Effort }

// A salary with no `group` has no fringe. Lines with the same `key` belong to one subaward,
// whatever years they're in.
pub type Kind = cost(category: Text) | salary(effort: Effort, group: Text?) | subaward(key: Text)

pub const fringe_category = "fringe"

// One line of the budget. A salary's amount is a full year's pay at full time. Any other amount is
// spread evenly over the dates.
pub data Item { kind: Kind, name: Text, amount: Amount, dates: Span }

pub data Year { dates: Span, items: List<Item> }
  where dates.days() <= days.year_length(dates.first),
    every item in items { dates.covers(item.dates) }

// The days in twelve months, even if this budget year is shorter.
pub fn Year.length(self) -> YearLength { days.year_length(@dates.first) }

pub spec fn Item.names(self, group: Text) -> Bool {
  @kind is :salary(_, some(named)) and named == group
}

// The groups that this year's salaries name, each just once.
pub fn Year.groups(self) -> Set<Text> {
  claim every group: Text {
    result.has(group) == any item in @items { item.names(group) }
  }

  var groups = Set<Text>()
  for item in @items {
    if item.kind is :salary(_, some(group)) { groups.add(group) }
  }

  groups
}
