// The time of interruptions that have no job yet. It's on nobody's bill, so the page warns of it.
import ./calendar
import ./days
import ./period { Period }
import ./rules/billing
import ./rules/book { Book }
import ./rules/span { Second }
import ./rules/timeline { Entry }

// The parts that could belong on some client's sheet for the period.
pub fn in_period(book: Book, period: Period, now: Second) -> List<Entry> {
  after = calendar.days_after(period.first, period.days)
  start = book.clients.map(client => days.start_of(client, period.first)).min() else return []
  end = book.clients.map(client => days.start_of(client, after)).max() else return []
  between(book, start, end, now)
}

pub fn between(book: Book, start: Second, end: Second, now: Second) -> List<Entry> {
  found = book.tracker.entries_touching(start, end, now).filter(entry => entry.work is :unnamed(_))
  billing.parts_between(found, start, end)
}
