fn tapped(taps: [(Second, Tap)]) -> Tracker {
  var tracker = Tracker()
  for (at, tap) in taps { tracker.tap(tap, at) }
  tracker
}

fn log(tracker: Tracker) -> List<(Work, Int, Int)> {
  tracker.timeline.entries.map(entry => (entry.work, Int(entry.span.start), Int(entry.span.end)))
}

test "nested interruptions unwind in order" {
  tracker = tapped([
    (0, :start(7)), (10, :interrupt), (15, :interrupt), (18, :back), (20, :back), (30, :finish),
  ])
  expect log(tracker) == [
    (:job(7), 0, 10), (:unnamed(1), 10, 15), (:unnamed(2), 15, 18), (:unnamed(1), 18, 20),
    (:job(7), 20, 30),
  ]
  expect tracker.timeline.entries.map(entry => entry.depth) == [0, 1, 2, 1, 0]
}

test "naming an interruption covers its earlier fragments and its place on hold" {
  var tracker = tapped([(0, :start(7)), (10, :interrupt), (15, :interrupt)])
  tracker.name(1, 3)
  expect log(tracker) == [(:job(7), 0, 10), (:job(3), 10, 15)]
  expect tracker.on_hold == [:job(7), :job(3)] and tracker.running?.work == Work.unnamed(2)
}

test "a pause belongs to nobody" {
  tracker = tapped([(0, :start(7)), (10, :pause), (12, :pause), (25, :back), (30, :finish)])
  expect log(tracker) == [(:job(7), 0, 10), (:job(7), 25, 30)]
}

test "starting a job that's on hold takes it off the pile, and leaves the rest" {
  tracker = tapped([(0, :start(7)), (10, :interrupt), (15, :interrupt), (20, :start(7))])
  expect tracker.on_hold == [:unnamed(1)]
}

test "a repeated start, or a Back with nothing on hold, changes nothing" {
  expect tapped([(0, :start(7)), (5, :start(7)), (9, :back)]) == tapped([(0, :start(7))])
}

test "a clock that's set back can't make entries overlap" {
  tracker = tapped([(100, :start(1)), (200, :start(2)), (150, :start(3)), (260, :finish)])
  expect log(tracker) == [(:job(1), 100, 200), (:job(3), 200, 260)]
}
