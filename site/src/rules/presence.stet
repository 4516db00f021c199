// Notices when the page stopped while the clock was running, as it does in a power cut.
import json { Json }
import ./span { Second, Span }

// A hidden tab may only be woken once a minute, so a shorter silence than this means nothing.
const shortest_absence = 5 * 60

// `last_seen` is none while nothing is running. `absences` are those that haven't been answered.
// Of two copies, the later has had more `changes`.
pub data Presence { last_seen: Second? = none, absences: List<Span> = [], changes: Int = 0 }
pub Presence is Json

// `running_since` is when the running work began, if there is any.
pub fn Presence.check_in(edit self, now: Second, running_since: Second?) {
  claim if old @last_seen is some(seen) and now - seen >= 300 {
    any absence in @absences { absence.start == seen and absence.end == now }
  }

  // No question goes away just because time has passed.
  claim every absence in old @absences {
    if absence.end <= now { @absences.has(absence) }
  }

  // However the device's clock jumps, time that the page was awake for never comes into doubt.
  claim every absence in @absences { not absence.has(now) }
  claim if old @last_seen is not none {
    every second: Int {
      if @doubts(second) { (old self).doubts(second) }
    }
  }

  // The next absence can't reach back into work that's already recorded.
  claim match running_since {
    some(since) => @last_seen is some(seen) and seen >= max(since, now)
    none => @last_seen is none
  }

  if @last_seen is some(seen) and silence(seen, now) is some(absence) { @absences.push(absence) }

  // An absence that hasn't ended yet was measured by a clock that was ahead.
  @absences = @absences.filter_map(it => if it.has(now) { silence(it.start, now) } else { it })
  @last_seen = running_since.map(since => max(max(since, now), @last_seen else 0))
}

// Takes some work that was recorded by hand out of the absences. Work that spans a whole absence
// says nothing about it, since the power may have gone in the middle.
pub fn Presence.leave_out(edit self, worked: Span) {
  claim @last_seen == old @last_seen
  claim every second: Int {
    (any absence in @absences { absence.has(second) }) == any absence in old @absences {
      absence.has(second)
        and (not worked.has(second) or (worked.has(absence.start) and worked.has(absence.end - 1)))
    }
  }

  var kept = List<Span>()
  for it in @absences {
    if worked.start <= it.start and it.end <= worked.end { kept.push(it) }
    if Span.between(it.start, min(it.end, worked.start)) is some(head) { kept.push(head) }
    if Span.between(max(it.start, worked.end), it.end) is some(tail) { kept.push(tail) }
  }

  @absences = kept
}

fn silence(start: Second, end: Second) -> Span? {
  if end - start >= shortest_absence { Span { start, end } } else { none }
}

// Whether the second is in an absence, or would be if the page stopped now.
spec fn Presence.doubts(self, second: Int) -> Bool {
  (@last_seen is some(seen) and seen <= second) or any absence in @absences { absence.has(second) }
}

test "only a long silence while the clock runs is an absence, and it's kept" {
  var presence = Presence {}
  for now in [0, 299] { presence.check_in(now, 0) }
  for now in [599, 5000, 599 + 86_400] { presence.check_in(now, none) }

  expect presence.absences == [Span { start: 299, end: 599 }]
}

test "a clock that's reset by a power cut, and then put right, makes no earlier work an absence" {
  var presence = Presence {}
  for now in [9000, 0, 15, 9600] { presence.check_in(now, 0) }

  expect presence.absences == [Span { start: 9000, end: 9600 }]
}

test "a clock that jumps ahead, and is then put right, makes no later work an absence" {
  var presence = Presence {}
  for now in [0, 7800, 600] { presence.check_in(now, 0) }

  expect presence.absences == [Span { start: 0, end: 600 }]
}
