// Some of a client's days in a row, and when each of them begins and ends.
import time { Date, DayNumber }
import ./span { Second }

// Day `first + i` lasts from `midnights[i]` to the next midnight. It may be of any length, or
// empty.
pub type DayRun { pub readonly first: DayNumber, pub readonly midnights: List<Second> }
  claim @midnights.size >= 1 and is_ascending(@midnights)

pub fn DayRun.new(first: DayNumber, midnights: [Second]) -> DayRun {
  require midnights.size >= 1

  DayRun { first, midnights: ascending(midnights) }
}

// How many days it has.
pub fn DayRun.count(self) -> Size {
  claim result + 1 == @midnights.size

  @midnights.size - 1
}

pub fn DayRun.start(self) -> Second {
  claim @midnights.first() == result

  @midnights[0]
}

pub fn DayRun.end(self) -> Second {
  claim @midnights.last() == result

  @midnights[@count()]
}

// The date of the day at this position.
pub fn DayRun.date(self, at: Int) -> Date {
  claim result.day_number() == @first + at

  Date.from_day_number(@first + at)
}

pub spec fn is_ascending(times: [Second]) -> Bool {
  every later in 0..times.size {
    every earlier in 0..later { times[earlier] <= times[later] }
  }
}

// Midnights come from the browser. Should it put one before an earlier day's, the day between them
// is left empty, so that no second is billed twice.
fn ascending(times: [Second]) -> List<Second> {
  claim result.size == times.size and is_ascending(result)
  claim if is_ascending(times) { result == times }

  // A time that's after all those before it stays as it is.
  claim every i, time in times {
    if (every earlier in 0..i { times[earlier] <= time }) { result[i] == time }
  }

  var raised = List<Second>()
  for at, time in times {
    invariant if raised.last() is some(highest) { times[..at].has(highest) }

    raised.push(max(raised.last() else 0, time))
  }

  raised
}
