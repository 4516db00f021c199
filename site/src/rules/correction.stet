// A correction as a value, so that the page can show what it would do before making it.
import ./span { Second, Span }
import ./timeline { Entry, Work }
import ./tracker { Running, Tap, Tracker }

pub type Correction =
  | tap_late(tap: Tap, at: Second)
  | tap_late_and_return(tap: Tap, at: Second)
  | add(Entry)
  | erase(Span)
  | replace(was: Entry, corrected: Entry)
  | remove(Entry)
  | replace_running(was: Running, corrected: Running)

// The work that the person chose to give time to, if any.
pub fn Correction.picked(self) -> Work? {
  match self {
    :tap_late(tap, _) | :tap_late_and_return(tap, _) => tap.picked()
    :add(entry) | :replace(_, entry) => entry.work
    :replace_running(_, corrected) => corrected.work
    :erase(_) | :remove(_) => none
  }
}

pub fn Correction.apply(self, edit clock: Tracker, now: Second) {
  match self {
    :tap_late(tap, at) => clock.tap_late(tap, at, now)
    :tap_late_and_return(tap, at) => clock.tap_late_and_return(tap, at, now)
    :add(entry) => clock.add_entry(entry, now)
    :erase(span) => clock.erase(span, now)
    :replace(was, corrected) => clock.replace_entry(was, corrected, now)
    :remove(entry) => clock.remove_entry(entry)
    :replace_running(was, corrected) => clock.replace_running(was, corrected, now)
  }
}

// How many seconds each piece of work would gain or lose, with the largest loss first.
pub fn Correction.effects(self, before: Tracker, now: Second) -> List<(Work, Int)> {
  var after = copy before
  @apply(edit after, now)

  var gains = totals(after, now)
  for work, seconds in totals(before, now) { gains.get_or_insert(work, 0) -= seconds }
  gains
    .map((work, gain) => (work, gain))
    .filter(effect => effect.1 != 0)
    .sorted_by(effect => effect.1)
}

fn totals(clock: Tracker, now: Second) -> Map<Work, Int> {
  var seconds = Map<Work, Int>()
  for entry in clock.timeline.entries {
    seconds.get_or_insert(entry.work, 0) += entry.span.length()
  }

  if clock.open_entry(now) is some(open) {
    seconds.get_or_insert(open.work, 0) += open.span.length()
  }

  seconds
}

test "a late switch shows what each job loses and gains" {
  var clock = Tracker()
  clock.tap(:start(1), 0)
  clock.tap(:start(2), 50)
  expect Correction.tap_late(:start(3), 30).effects(clock, 60)
    == [(:job(1), -20), (:job(2), -10), (:job(3), 30)]
}
