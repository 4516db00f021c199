fn tapped(taps: [(Second, Tap)]) -> Tracker {
  var tracker = Tracker()
  for (at, tap) in taps { tracker.tap(tap, at) }
  tracker
}

fn log(tracker: Tracker) -> List<(Work, Int, Int)> {
  tracker.timeline.entries.map(entry => (entry.work, Int(entry.span.start), Int(entry.span.end)))
}

test "nested interruptions unwind in order" {
  tracker = tapped([
    (0, :start(7)), (10, :interrupt), (15, :interrupt), (18, :back), (20, :back), (30, :finish),
  ])
  expect log(tracker) == [
    (:job(7), 0, 10), (:unnamed(1), 10, 15), (:unnamed(2), 15, 18), (:unnamed(1), 18, 20),
    (:job(7), 20, 30),
  ]
  expect tracker.timeline.entries.map(entry => entry.depth) == [0, 1, 2, 1, 0]
}

test "naming an interruption covers its earlier fragments and its place on hold" {
  var tracker = tapped([(0, :start(7)), (10, :interrupt), (15, :interrupt)])
  tracker.name(1, 3)
  expect log(tracker) == [(:job(7), 0, 10), (:job(3), 10, 15)]
  expect tracker.pile() == [:job(7), :job(3)] and tracker.running()?.work == Work.unnamed(2)
}

test "a pause belongs to nobody" {
  tracker = tapped([(0, :start(7)), (10, :pause), (12, :pause), (25, :back), (30, :finish)])
  expect log(tracker) == [(:job(7), 0, 10), (:job(7), 25, 30)]
}

test "starting a job that's on hold takes it off the pile, and leaves the rest" {
  tracker = tapped([(0, :start(7)), (10, :interrupt), (15, :interrupt), (20, :start(7))])
  expect tracker.pile() == [:unnamed(1)]
}

test "a repeated start, or a Back with nothing on hold, changes nothing" {
  expect tapped([(0, :start(7)), (5, :start(7)), (9, :back)]) == tapped([(0, :start(7))])
}

test "a clock that's set back can't make entries overlap" {
  tracker = tapped([(100, :start(1)), (200, :start(2)), (150, :start(3)), (260, :finish)])
  expect log(tracker) == [(:job(1), 100, 200), (:job(3), 200, 260)]
}

test "a power cut that began before the last switch trims both jobs" {
  var tracker = tapped([(0, :start(1)), (50, :start(2))])
  tracker.tap_late(:pause, 40, 60)
  expect log(tracker) == [(:job(1), 0, 40)]
  expect tracker.running() is none and tracker.pile() == [:job(2)]
}

test "after an interruption that's already over, the same job is running" {
  var tracker = tapped([(0, :start(1))])
  tracker.tap_late_and_return(:interrupt, 40, 60)
  expect log(tracker) == [(:job(1), 0, 40), (:unnamed(1), 40, 60)]
  expect tracker.running() == Running { work: :job(1), since: 60 } and tracker.on_hold.is_empty()
}

test "an entry inside the running work leaves that on both sides" {
  var tracker = tapped([(0, :start(1))])
  tracker.add_entry(Entry { work: :job(2), span: Span { start: 20, end: 30 } }, 60)
  expect log(tracker) == [(:job(1), 0, 20), (:job(2), 20, 30)]
  expect tracker.running() == Running { work: :job(1), since: 30 }
}

test "an earlier start for the running work trims what came before" {
  var tracker = tapped([(0, :start(1)), (50, :start(2))])
  tracker.replace_running(
    Running { work: :job(2), since: 50 },
    Running { work: :job(3), since: 45 },
    60,
  )
  expect log(tracker) == [(:job(1), 0, 45)]
}

test "a correction is refused if it reaches into the future, or its entry has gone" {
  var tracker = tapped([(0, :start(1)), (50, :finish)])
  entry = tracker.timeline.entries[0]
  longer = Entry { ..entry, span: Span { start: 0, end: 61 } }
  expect tracker.replace_entry(entry, longer, 60) fails Refusal.in_the_future
  tracker.remove_entry(entry)
  expect tracker.replace_entry(entry, longer, 70) fails Refusal.entry_changed
}

// Job 3 called at 20, and that call was interrupted at 30.
fn two_calls() -> Tracker {
  var tracker = tapped([(0, :start(7)), (20, :interrupt), (30, :interrupt)])
  tracker.name(1, 3)
  tracker
}

fn beginnings(tracker: Tracker) -> List<Second?> {
  tracker.on_hold.map(held => held.began) + [tracker.turn?.activity.began]
}

test "a named call is still a call after Back, but not once its own button resumes it" {
  expect beginnings(two_calls()) == [none, 20, 30]
  expect beginnings(after(two_calls(), :back, 40)) == [none, 20]
  expect beginnings(after(two_calls(), :start(3), 40)) == [none, none]
}

test "a running call that's corrected counts from the earlier of its two starts" {
  (since, began) = each((10, 10), (30, 30), (35, 30))
  var tracker = two_calls()
  work = each(Work.unnamed(2), Work.job(4))
  tracker.replace_running(Running { work: :unnamed(2), since: 30 }, Running { work, since }, 40)
  expect beginnings(tracker) == [none, 20, began]
}

test "so does a call on hold, wherever its entry is moved to" {
  (start, end, began) = each((10, 30, 10), (5, 8, 5), (25, 30, 20))
  var tracker = two_calls()
  was = copy tracker.timeline.entries[1]
  tracker.replace_entry(was, Entry { work: :job(each(3, 4)), span: Span { start, end } }, 40)
  expect beginnings(tracker) == [none, began, 30]
}

test "a new entry moves a call's start only if it's for the same job, and reaches the call" {
  (job, end, began) = each((3, 20, 10), (3, 19, 20), (4, 25, 20))
  var tracker = two_calls()
  tracker.add_entry(Entry { work: :job(job), span: Span { start: 10, end } }, 40)
  expect beginnings(tracker) == [none, began, 30]
}
