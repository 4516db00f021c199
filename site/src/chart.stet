// Lays out one of the person's own days: the hours to show, and a lane for each client's calendar.
import time { Date }
import ./days
import ./period { Period }
import ./rules/billing
import ./rules/book { Book, Client, ClientId }
import ./rules/span { Second, Span }
import ./rules/timeline { Entry }
import ./timesheet { Line, Sheet }

const hour = 3600

// `zone` is that of the day that ends there.
pub data Midnight { key at: Second, zone: Text }

// `midnights` are the client's that fall in the window. `days` are the client's days that reach
// into it, with all their work, even what's outside the window.
pub data Lane {
  key id: ClientId,
  client: Client,
  parts: List<Entry>,
  midnights: List<Midnight>,
  days: List<Line>,
}

// The whole hours of the day that cover all of its entries.
pub fn window_for(entries: [Entry], day: Span) -> Span? {
  first = max((try entries.first()).span.start, day.start) - day.start
  last = (try entries.last()).span.end - day.start
  Span.between(
    day.start + first / hour * hour,
    min(day.start + last.ceil_div(hour) * hour, day.end),
  )
}

// How far across the window a time is, as a percentage.
pub fn across(window: Span, second: Int) -> F64 {
  F64(second.clamp(window.start, window.end) - window.start) * 100.0 / F64(window.length())
}

table tick_minutes(window_hours: Int) -> Int {
  0..=1  => 15
  2..=3  => 30
  4..=7  => 60
  8..=14 => 120
  else   => 240
}

// The times to label along the window.
pub fn ticks(window: Span) -> List<Second> {
  step = tick_minutes(window.length() / hour) * 60
  List.filled_by(window.length().ceil_div(step), i => window.start + i * step)
}

// A lane for each client that has work in the window.
pub fn lanes(book: Book, entries: [Entry], window: Span, now: Second) -> List<Lane> {
  var found = List<Lane>()
  for id, client in book.clients {
    parts = entries.filter(entry => book.client_of(entry.work) == id)
    if parts.is_empty() { continue }
    period = days.covering(client, window)
    found.push(Lane {
      id,
      client,
      parts,
      midnights: midnights_in(window, client, period),
      days: Sheet.of(book, id, period, now).lines,
    })
  }

  found
}

// A day that a change of zone has left empty begins and ends at the same one.
fn midnights_in(window: Span, client: Client, period: Period) -> List<Midnight> {
  var found = List<Midnight>()
  for at in days.during(client, period).midnights {
    if not window.has(at) or found.last()?.at == at { continue }
    ended = days.date_of(client, max(at - 1, 0))
    found.push(Midnight { at, zone: client.terms_on(ended.day_number()).zone })
  }

  found
}

// How many of the entry's seconds fall on each of its client's dates.
pub fn split(book: Book, entry: Entry) -> List<(Date, Int)> {
  client = book.clients[book.client_of(entry.work) else return []]
  run = days.during(client, days.covering(client, entry.span))
  seconds = billing.split(entry, run)
  List.filled_by(seconds.size, i => (run.date(i), seconds[i])).filter(part => part.1 > 0)
}
