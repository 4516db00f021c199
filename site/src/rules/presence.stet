// Notices when the page stopped while the clock was running, as it does in a power cut.
import json { Json }
import ./span { Second, Span }

// A hidden tab may only be woken once a minute, so a shorter silence than this means nothing.
const shortest_absence = 5 * 60

const forget_after = 86_400

// `last_seen` is none while nothing is running. `absences` are those that haven't been answered.
pub data Presence { last_seen: Second? = none, absences: List<Span> = [] }
pub Presence is Json

pub fn Presence.check_in(edit self, now: Second, is_running: Bool) {
  // However the device's clock jumps, time that the page was awake for never comes into doubt.
  claim every absence in @absences { not absence.has(now) }
  claim if old @last_seen is not none {
    every second: Int {
      if @doubts(second) { (old self).doubts(second) }
    }
  }

  if @last_seen is some(seen) and now - seen >= shortest_absence {
    @absences.push(Span { start: seen, end: now })
  }

  @absences.retain(absence => now - absence.end < forget_after)
  @last_seen = if is_running { now } else { none }
}

// Whether the second is in an absence, or would be if the page stopped now.
spec fn Presence.doubts(self, second: Int) -> Bool {
  (@last_seen is some(seen) and seen <= second) or any absence in @absences { absence.has(second) }
}

test "only a long silence while the clock runs is an absence, and it's kept for a day" {
  var presence = Presence {}
  for (now, is_running) in [(0, true), (299, true), (599, false), (5000, false)] {
    presence.check_in(now, is_running)
  }

  expect presence.absences == [Span { start: 299, end: 599 }]
  presence.check_in(599 + 86_400, false)
  expect presence.absences.is_empty()
}

test "a clock that's reset by a power cut, and then put right, makes no earlier work an absence" {
  var presence = Presence {}
  for now in [9000, 0, 15, 9600] { presence.check_in(now, true) }

  expect presence.absences == [Span { start: 9000, end: 9600 }]
}

test "a clock that jumps ahead, and is then put right, makes no later work an absence" {
  var presence = Presence {}
  for now in [0, 7800, 600] { presence.check_in(now, true) }

  expect presence.absences == [Span { start: 0, end: 600 }]
}
