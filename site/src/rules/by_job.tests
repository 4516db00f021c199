import ./rounding { Direction, Rounding }
import ./span { Span }

// A day of these jobs and their seconds, one after another.
fn day_of(work: [(JobId, Int)], direction: Direction = :up) -> BilledDay {
  var entries = List<Entry>(), start = 0
  for (job, seconds) in work {
    entries.push(Entry { work: :job(job), span: Span { start, end: start + seconds } })
    start += seconds
  }

  billing.bill_day(entries, 0, start, Rounding { direction, minutes: 15 })
}

fn figures(days: [BilledDay]) -> List<(Int, Int, Int)> {
  totals(days, 4).map(total => (Int(total.job), total.worked, total.billed))
}

test "jobs that share a day share its one rounding, by the time that each worked" {
  work: List<(JobId, Int)> = [(2, 600), (0, 300), (2, 600)]
  expect figures([day_of(work)]) == [(2, 1200, 1440), (0, 300, 360)]
  expect figures([day_of(work, direction: :down)]) == [(2, 1200, 720), (0, 300, 180)]
}

test "a job has no part in the rounding of a day that it didn't work" {
  expect figures([day_of([(0, 60)]), day_of([]), day_of([(1, 900)])])
    == [(1, 900, 900), (0, 60, 900)]
}

test "a day that needs no rounding bills each job just its own time" {
  expect figures([day_of([(0, 1), (1, 899)])]) == [(1, 899, 899), (0, 1, 1)]
}

test "odd seconds and ties go by the jobs' order, and not by which was worked first" {
  expected = [(0, 3, 385), (3, 3, 386), (1, 1, 129)]
  expect figures([day_of([(3, 3), (1, 1), (0, 3)])]) == expected
  expect figures([day_of([(0, 3), (3, 3), (1, 1)])]) == expected
}

test "a job that's billed nothing is listed, and one with no time isn't" {
  expect figures([day_of([(1, 60), (3, 120)], direction: :down)]) == [(3, 120, 0), (1, 60, 0)]
  expect figures([]).is_empty() and figures([day_of([])]).is_empty()
}
