// A question is a stretch of time in which the clock ran and the page didn't, as in a power cut. It
// stays open until it's answered. ../power_cuts.stet says when each of these rules is used.
import json { Json }
import ./span { Second, Span }

// A hidden tab may only be woken once a minute, so a shorter silence than this means nothing.
const shortest_cut = 5 * 60

// `last_seen` is the latest check-in, or none while nothing is running. Of two copies, the later
// has had more `changes`.
pub data Questions { last_seen: Second? = none, open: List<Span> = [], changes: Int = 0 }

// That's the name that people's browsers have them saved under.
pub Questions is Json { open as "absences" }

// `running_since` is when the running work began, if there is any.
pub fn Questions.check_in(edit self, now: Second, running_since: Second?) {
  claim if old @last_seen is some(seen) and now - seen >= 300 {
    any question in @open { question.start == seen and question.end == now }
  }

  // No question goes away just because time has passed.
  claim every question in old @open {
    if question.end <= now { @open.has(question) }
  }

  // However the device's clock jumps, time that the page was awake for never comes into doubt.
  claim every question in @open { not question.has(now) }
  claim if old @last_seen is not none {
    every second: Int {
      if @doubts(second) { (old self).doubts(second) }
    }
  }

  // The next question can't reach back into work that's already recorded.
  claim match running_since {
    some(since) => @last_seen is some(seen) and seen >= max(since, now)
    none => @last_seen is none
  }

  if @last_seen is some(seen) and silence(seen, now) is some(question) { @open.push(question) }

  // A question about time that hasn't ended yet was measured by a clock that was ahead.
  @open = @open.filter_map(it => if it.has(now) { silence(it.start, now) } else { it })
  @last_seen = running_since.map(since => max(max(since, now), @last_seen else 0))
}

// Takes some work that was recorded by hand out of the questions. Work that spans a whole cut
// says nothing about it, since the power may have gone in the middle.
pub fn Questions.leave_out(edit self, worked: Span) {
  claim @last_seen == old @last_seen
  claim every second: Int {
    (any question in @open { question.has(second) }) == any question in old @open {
      question.has(second)
        and (not worked.has(second)
          or (worked.has(question.start) and worked.has(question.end - 1)))
    }
  }

  var kept = List<Span>()
  for it in @open {
    if worked.start <= it.start and it.end <= worked.end { kept.push(it) }
    if Span.between(it.start, min(it.end, worked.start)) is some(head) { kept.push(head) }
    if Span.between(max(it.start, worked.end), it.end) is some(tail) { kept.push(tail) }
  }

  @open = kept
}

fn silence(start: Second, end: Second) -> Span? {
  if end - start >= shortest_cut { Span { start, end } } else { none }
}

// Whether the second is in a question, or would be if the page stopped now.
spec fn Questions.doubts(self, second: Int) -> Bool {
  (@last_seen is some(seen) and seen <= second) or any question in @open { question.has(second) }
}

test "only a long silence while the clock runs opens a question, and it's kept" {
  var questions = Questions {}
  for now in [0, 299] { questions.check_in(now, 0) }
  for now in [599, 5000, 599 + 86_400] { questions.check_in(now, none) }

  expect questions.open == [Span { start: 299, end: 599 }]
}

test "a clock that's reset by a power cut, and then put right, puts no earlier work in question" {
  var questions = Questions {}
  for now in [9000, 0, 15, 9600] { questions.check_in(now, 0) }

  expect questions.open == [Span { start: 9000, end: 9600 }]
}

test "a clock that jumps ahead, and is then put right, puts no later work in question" {
  var questions = Questions {}
  for now in [0, 7800, 600] { questions.check_in(now, 0) }

  expect questions.open == [Span { start: 0, end: 600 }]
}
