// Values that change by date, such as negotiated rates.
import ./days { Day }

// With no `last`, the value lasts until the next one starts.
pub data Dated<T> { first: Day, last: Day?, value: T } where first <= (last else first)

// The entries may be in any order.
pub type Schedule<T> { pub readonly entries: List<Dated<T>> = [] }
  claim every i in 0..@entries.size {
    every j in 0..@entries.size { i == j or not starts_during(@entries[i], @entries[j]) }
  }

pub fn Schedule.new() -> Schedule<T> { Schedule {} }

// Returns false, and adds nothing, if that would give some day two values.
pub fn Schedule.add(edit self, take entry: Dated<T>) -> Bool {
  claim result == every other in old @entries { lie_apart(old entry, other) }
  claim identical(@entries, if result { old @entries + [old entry] } else { old @entries })

  if @entries.any(other => starts_during(entry, other) or starts_during(other, entry)) {
    return false
  }

  @entries.push(entry)
  true
}

// An entry with no end counts only its first day, since it gives way to the next one.
spec fn lie_apart<T>(a: Dated<T>, b: Dated<T>) -> Bool {
  (a.last else a.first) < b.first or (b.last else b.first) < a.first
}

fn starts_during<T>(entry: Dated<T>, other: Dated<T>) -> Bool {
  other.first <= entry.first <= (other.last else other.first)
}

pub spec fn Schedule.is_in_force(self, entry: Dated<T>, day: Int) -> Bool {
  entry.first <= day
    and if entry.last is some(last) {
      day <= last
    } else {
      every other in @entries { not (entry.first < other.first <= day) }
    }
}

// The value that started most recently, unless it has ended.
pub fn Schedule.on<T: Plain + Equal>(self, day: Day) -> T? {
  claim every entry in @entries {
    if @is_in_force(entry, day) { result == entry.value }
  }

  claim if result is not none {
    any entry in @entries { @is_in_force(entry, day) }
  }

  var latest: Dated<T>? = none
  for at, entry in @entries {
    invariant if latest is some(found) { found.first <= day and @entries[..at].has(found) }
    invariant every seen in @entries[..at] {
      seen.first > day or (latest is some(found) and seen.first <= found.first)
    }

    is_superseded = latest is some(found) and entry.first <= found.first
    if entry.first <= day and not is_superseded { latest = entry }
  }

  entry = try latest
  if entry.last is some(last) and last < day { none } else { entry.value }
}
