// Values that change by date, such as negotiated rates.
import ./days { Day }

// With no `last`, the value lasts until the next one starts.
pub data Dated<T> { first: Day, last: Day?, value: T }

// The entries may be in any order.
pub type Schedule<T> { pub readonly entries: List<Dated<T>> = [] }

pub fn Schedule.new() -> Schedule<T> { Schedule {} }

// Returns false, and adds nothing, if that would give some day two values.
pub fn Schedule.add(edit self, take entry: Dated<T>) -> Bool {
  if @entries.any(other => starts_during(entry, other) or starts_during(other, entry)) {
    return false
  }

  @entries.push(entry)
  true
}

fn starts_during<T>(entry: Dated<T>, other: Dated<T>) -> Bool {
  other.first <= entry.first <= (other.last else other.first)
}

// The value that started most recently, unless it has ended.
pub fn Schedule.on<T: Plain>(self, day: Day) -> T? {
  var latest: Dated<T>? = none
  for entry in @entries {
    is_superseded = latest is some(found) and entry.first <= found.first
    if entry.first <= day and not is_superseded { latest = entry }
  }

  entry = try latest
  if entry.last is some(last) and last < day { none } else { entry.value }
}
