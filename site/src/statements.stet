// Issuing a client's next statement, and the adjustments that wait for it.
import time { Date, DayNumber }
import ./bill_csv { Row }
import ./days
import ./period { Period }
import ./rules/book { Book, Client, ClientId }
import ./rules/correction { Correction }
import ./rules/day_run { DayRun }
import ./rules/ledger { Adjustment, Item, Ledger, Statement }
import ./rules/span { Second, Span }
import ./timesheet

pub type Refusal = not_over | already_issued(through: DayNumber) | nothing_to_bill

// The adjustments that the client's next statement will have.
pub fn waiting(book: Book, id: ClientId, now: Second) -> List<Adjustment> {
  spec issued = book.clients[id].ledger
  claim every i in 0..issued.midnights.size - 1 {
    issued.billed_for(issued.first + i) + ledger.amount_for(result, issued.first + i)
      == book.due_for(id, issued.first + i, issued.midnights[i], issued.midnights[i + 1], now)
  }

  last = book.clients[id].ledger.last_day() else return []
  book.adjustments(id, days_through(book, id, last, now), now)
}

// The client's days, from the first that could have something to bill through `last`.
fn days_through(book: Book, id: ClientId, last: DayNumber, now: Second) -> DayRun {
  spec issued = book.clients[id].ledger
  proved require if issued.last_day() is some(through) { through <= last }
  claim result.first <= last and result.midnights.size == last - result.first + 2
  claim issued.statements.is_empty() or result.first <= issued.first
  claim issued.is_kept_in(result.first, result.midnights)

  client = book.clients[id]
  var first = if client.ledger.statements.is_empty() { last } else { client.ledger.first }
  if book.first_second_for(id, now) is some(second) {
    first = min(first, days.date_of(client, second).day_number())
  }

  days.during(client, Period { first: Date.from_day_number(first), days: last - first + 1 })
}

// The client's ledger as it would be with one more statement, through the date `last`.
pub fn next(book: Book, id: ClientId, last: Date, now: Second) -> Ledger {
  spec before = book.clients[id].ledger

  // The earlier statements stay as they were sent, and their days keep their midnights.
  claim if succeeds {
    result.statements.last() is some(added)
      and result.statements == before.statements + [added]
      and added.last == last.day_number()
      and added.terms == book.clients[id].terms()
      and before.is_kept_in(result.first, result.midnights)
  }

  // No day is then billed twice or left unbilled, so nothing waits.
  claim if succeeds {
    every i in 0..result.midnights.size - 1 {
      result.billed_for(result.first + i)
        == book.due_for(id, result.first + i, result.midnights[i], result.midnights[i + 1], now)
    }
  }

  client = book.clients[id]
  if last >= days.date_of(client, now) { fail Refusal.not_over }
  if client.ledger.last_day() is some(through) and last.day_number() <= through {
    fail Refusal.already_issued(through)
  }

  run = days_through(book, id, last.day_number(), now)
  statement = Statement {
    client: client.name,
    terms: client.terms(),
    last: last.day_number(),
    items: items(book, id, run, now),
    adjustments: book.adjustments(id, run, now),
  }

  if statement.items.is_empty() and statement.adjustments.is_empty() {
    fail Refusal.nothing_to_bill
  }

  prove every day: Int {
    if before.covering(day) is none { before.billed_for(day) == 0 }
  }

  prove every day: Int {
    if before.covering(day) is none { ledger.amount_for(statement.adjustments, day) == 0 }
  }

  var issued = copy client.ledger
  issued.add(statement, run)
  issued
}

// The days that have work and aren't issued yet.
fn items(book: Book, id: ClientId, run: DayRun, now: Second) -> List<Item> {
  spec issued = book.clients[id].ledger
  claim every item in result {
    run.first <= item.day < run.first + run.count()
      and issued.covering(item.day) is none
      and item.worked == book.seconds_for(
        id,
        run.midnights[item.day - run.first],
        run.midnights[item.day - run.first + 1],
        now,
      )
  }

  claim every i in 0..run.count() {
    ledger.items_for(result, run.first + i)
      == if issued.covering(run.first + i) is none {
        book.due_for(id, run.first + i, run.midnights[i], run.midnights[i + 1], now)
      } else {
        0
      }
  }

  var found = List<Item>()
  for i, day in book.bill(id, run, now) {
    invariant every item in found { run.first <= item.day < run.first + i }
    invariant every done in 0..i {
      ledger.items_for(found, run.first + done)
        == if issued.covering(run.first + done) is none {
          book.due_for(id, run.first + done, run.midnights[done], run.midnights[done + 1], now)
        } else {
          0
        }
    }

    if day.worked == 0 or book.clients[id].ledger.covering(run.first + i) is not none { continue }
    jobs = timesheet.describe_jobs(book, day).join(", ")
    found.push(Item { day: run.first + i, jobs, worked: day.worked, billed: day.billed })
  }

  found
}

pub fn issue(edit book: Book, id: ClientId, last: Date, now: Second) {
  claim if fails { identical(book, old book) }
  claim if succeeds {
    any next(_, whose, _, _) returned issued { whose == id and book.clients[id].ledger == issued }
  }

  claim identical(book, Book { ..old book, clients: book.clients })
  claim book.clients.size == (old book).clients.size
  claim every other, client in (old book).clients {
    book.clients[other]
      == if other == id { Client { ..client, ledger: book.clients[id].ledger } } else { client }
  }

  book.clients[id].ledger = next(book, id, last, now)
}

// Each client, and number of a statement, with a day whose total the correction would change.
pub fn changed_by(wanted: Correction, book: Book, now: Second) -> List<(ClientId, Int)> {
  spans = wanted.reach(now).filter(span => book.clients.any(it => span.start < it.ledger.end()))
  if spans.is_empty() { return [] }
  var corrected = copy book
  wanted.apply(edit corrected.tracker, now)

  var found = List<(ClientId, Int)>()
  for id, client in book.clients {
    for span in spans {
      issued = Span.between(span.start, min(span.end, client.ledger.end())) else continue
      run = days.during(client, days.covering(client, issued))
      after = corrected.bill(id, run, now)
      for i, before in book.bill(id, run, now) {
        at = client.ledger.covering(run.first + i) else continue
        if before.worked != after[i].worked and not found.has((id, at + 1)) {
          found.push((id, at + 1))
        }
      }
    }
  }

  found.sorted()
}

// The ordinary days, and then the adjustments.
pub fn rows(statement: Statement) -> List<Row> {
  ordinary = statement.items.map(item => Row {
    date: Date.from_day_number(item.day),
    zone: statement.terms.zone,
    jobs: item.jobs,
    worked: item.worked,
    billed: item.billed,
  })

  ordinary + statement.adjustments.map(adjustment => Row {
    date: Date.from_day_number(adjustment.day),
    zone: adjustment.zone,
    jobs: "Adjustment",
    worked: none,
    billed: adjustment.billed,
  })
}

// It reads nothing but the statement, so it's the same for as long as that stands.
pub fn to_csv(statement: Statement) -> Text { bill_csv.write(statement.client, rows(statement)) }
