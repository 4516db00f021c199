fn tapped(taps: [(Second, Tap)]) -> Tracker {
  var tracker = Tracker()
  for (at, tap) in taps { tracker.tap(tap, at) }
  tracker
}

fn log(tracker: Tracker) -> List<(Work, Int, Int)> {
  tracker.timeline.entries.map(entry => (entry.work, Int(entry.span.start), Int(entry.span.end)))
}

test "nested interruptions unwind in order" {
  tracker = tapped([
    (0, :start(7)), (10, :interrupt), (15, :interrupt), (18, :back), (20, :back), (30, :finish),
  ])
  expect log(tracker) == [
    (:job(7), 0, 10), (:unnamed(1), 10, 15), (:unnamed(2), 15, 18), (:unnamed(1), 18, 20),
    (:job(7), 20, 30),
  ]
  expect tracker.timeline.entries.map(entry => entry.depth) == [0, 1, 2, 1, 0]
}

test "naming an interruption covers its earlier fragments and its place on hold" {
  var tracker = tapped([(0, :start(7)), (10, :interrupt), (15, :interrupt)])
  tracker.name(1, 3)
  expect log(tracker) == [(:job(7), 0, 10), (:job(3), 10, 15)]
  expect tracker.on_hold == [:job(7), :job(3)] and tracker.running?.work == Work.unnamed(2)
}

test "a pause belongs to nobody" {
  tracker = tapped([(0, :start(7)), (10, :pause), (12, :pause), (25, :back), (30, :finish)])
  expect log(tracker) == [(:job(7), 0, 10), (:job(7), 25, 30)]
}

test "starting a job that's on hold takes it off the pile, and leaves the rest" {
  tracker = tapped([(0, :start(7)), (10, :interrupt), (15, :interrupt), (20, :start(7))])
  expect tracker.on_hold == [:unnamed(1)]
}

test "a repeated start, or a Back with nothing on hold, changes nothing" {
  expect tapped([(0, :start(7)), (5, :start(7)), (9, :back)]) == tapped([(0, :start(7))])
}

test "a clock that's set back can't make entries overlap" {
  tracker = tapped([(100, :start(1)), (200, :start(2)), (150, :start(3)), (260, :finish)])
  expect log(tracker) == [(:job(1), 100, 200), (:job(3), 200, 260)]
}

test "a power cut that began before the last switch trims both jobs" {
  var tracker = tapped([(0, :start(1)), (50, :start(2))])
  tracker.tap_late(:pause, 40, 60)
  expect log(tracker) == [(:job(1), 0, 40)]
  expect tracker.running is none and tracker.on_hold == [:job(2)]
}

test "after an interruption that's already over, the same job is running" {
  var tracker = tapped([(0, :start(1))])
  tracker.tap_late_and_return(:interrupt, 40, 60)
  expect log(tracker) == [(:job(1), 0, 40), (:unnamed(1), 40, 60)]
  expect tracker.running == Running { work: :job(1), since: 60 } and tracker.on_hold.is_empty()
}

test "an entry inside the running work leaves that on both sides" {
  var tracker = tapped([(0, :start(1))])
  tracker.add_entry(Entry { work: :job(2), span: Span { start: 20, end: 30 } }, 60)
  expect log(tracker) == [(:job(1), 0, 20), (:job(2), 20, 30)]
  expect tracker.running == Running { work: :job(1), since: 30 }
}

test "an earlier start for the running work trims what came before" {
  var tracker = tapped([(0, :start(1)), (50, :start(2))])
  tracker.replace_running(
    Running { work: :job(2), since: 50 },
    Running { work: :job(3), since: 45 },
    60,
  )
  expect log(tracker) == [(:job(1), 0, 45)]
}

test "a correction is refused if it reaches into the future, or its entry has gone" {
  var tracker = tapped([(0, :start(1)), (50, :finish)])
  entry = tracker.timeline.entries[0]
  longer = Entry { ..entry, span: Span { start: 0, end: 61 } }
  expect tracker.replace_entry(entry, longer, 60) fails Refusal.in_the_future
  tracker.remove_entry(entry)
  expect tracker.replace_entry(entry, longer, 70) fails Refusal.entry_changed
}
