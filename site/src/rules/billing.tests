import ./span { Span }

const quarter_hours = Rounding { direction: :up, minutes: 15 }

fn entry(start: Second, end: Second) -> Entry { Entry { work: :job(0), span: Span { start, end } } }

fn figures(entries: [Entry], midnights: [Second]) -> List<(Int, Int)> {
  bill_days(entries, midnights, quarter_hours).map(day => (day.worked, day.billed))
}

test "ten one-minute calls are billed as one quarter of an hour" {
  calls = List.filled_by(10, i => entry(i * 600, i * 600 + 60))
  expect figures(calls, [0, 86_400]) == [(600, 900)]
}

test "an entry is split at every midnight that it crosses" {
  expect figures([entry(86_399, 169_300)], [0, 86_400, 169_200, 255_600])
    == [(1, 900), (82_800, 82_800), (100, 900)]
}

test "an entry that ends on the stroke of midnight gives the next day nothing" {
  expect figures([entry(86_000, 86_400)], [0, 86_400, 172_800]) == [(400, 900), (0, 0)]
}

test "a midnight that's out of order can't bill a second twice" {
  midnights = day_run.DayRun(0, [0, 900, 600, 1800]).midnights
  expect figures([entry(0, 1800)], midnights) == [(900, 900), (0, 0), (900, 900)]
}
