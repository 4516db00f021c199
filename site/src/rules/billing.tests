import ./book { Book, Client }
import ./span { Span }

const quarter_hours = Rounding { direction: :up, minutes: 15 }

fn entry(start: Second, end: Second) -> Entry { Entry { work: :job(0), span: Span { start, end } } }

// Each day's worked and billed time, as a sheet or a statement gets them.
fn figures(entries: [Entry], midnights: [Second]) -> List<(Int, Int)> {
  var book = Book {}
  id = book.add_client(Client { name: "Acme", zone: "UTC", rounding: quarter_hours, color: :teal })
  book.add_job(id, "API")
  run = DayRun(0, midnights)
  for it in entries { book.tracker.add_entry(it, run.end()) }
  book.bill(id, run, run.end()).map(day => (day.worked, day.billed))
}

test "ten one-minute calls are billed as one quarter of an hour" {
  calls = List.filled_by(10, i => entry(i * 600, i * 600 + 60))
  expect figures(calls, [0, 86_400]) == [(600, 900)]
}

test "an entry is split at every midnight that it crosses" {
  long = entry(86_399, 169_300)
  midnights: List<Second> = [0, 86_400, 169_200, 255_600]
  expect figures([long], midnights) == [(1, 900), (82_800, 82_800), (100, 900)]
  expect split(long, DayRun(0, midnights)) == [1, 82_800, 100]
}

test "an entry that ends on the stroke of midnight gives the next day nothing" {
  expect figures([entry(86_000, 86_400)], [0, 86_400, 172_800]) == [(400, 900), (0, 0)]
}

test "a midnight that's out of order can't bill a second twice" {
  expect figures([entry(0, 1800)], [0, 900, 600, 1800]) == [(900, 900), (0, 0), (900, 900)]
}
