// A client's time sheet for a week or a month of that client's own calendar.
import csv
import fields
import time { Date }
import ./calendar
import ./days
import ./rules/billing { BilledDay }
import ./rules/book { Book, Client, ClientId }
import ./rules/by_job { JobTotal }
import ./rules/ledger { Terms }
import ./rules/span { Second, Span }
import ./rules/timeline { Entry, Work }
import ./words

pub table Unit | title: Str {
  week         | "Week"
  month        | "Month"
}

pub data Period { first: Date, days: Size }

pub fn Period.around(date: Date, unit: Unit) -> Period {
  match unit {
    :week => Period { first: date.monday(), days: 7 }
    :month => Period { first: date.with_day(1), days: time.days_in_month(date.year, date.month) }
  }
}

// The client's dates, from the first that a span has seconds in to the last.
pub fn Period.covering(span: Span, client: Client) -> Period {
  (first, last) = (days.date_of(client, span.start), days.date_of(client, span.end - 1))
  Period { first, days: time.days_between(first, last) + 1 }
}

pub fn Period.last(self) -> Date { calendar.days_after(@first, @days - 1) }

// One day that has work in it. `worked` and `billed` are in seconds.
pub data Line { date: Date, jobs: List<Text>, fragments: Int, worked: Int, billed: Int }
pub Line is fields.Fields

// `billed_by_fragment` is what a timer that rounds each entry would have billed.
pub data Sheet {
  key id: ClientId,
  client: Client,
  lines: List<Line>,
  by_job: List<JobTotal>,
  billed_by_fragment: Int,
}

pub fn Sheet.of(book: Book, id: ClientId, period: Period, now: Second) -> Sheet {
  // The days are the client's own, and not the device's.
  claim before days.midnights(client, first, count) {
    first == period.first and count == period.days and client == book.clients[id]
  }

  midnights = days.midnights(book.clients[id], period.first, period.days)
  Sheet.between(book, id, period.first, midnights, now)
}

// `first` is the date that begins at the first of the midnights.
fn Sheet.between(book: Book, id: ClientId, first: Date, midnights: [Second], now: Second) -> Sheet {
  proved require midnights.size >= 1 and billing.is_ascending(midnights)
  claim result.id == id and result.client == book.clients[id]
  claim every line in result.lines { line.is_true_to(book, id, first, midnights, now) }

  // No day is there twice, and no second is left out.
  claim are_in_date_order(result.lines)
  claim result.lines.sum(line => line.worked)
    == book.seconds_for(id, midnights[0], midnights[midnights.size - 1], now)

  // Each of those seconds is in just one job's row, and the rows come to the same bill.
  claim by_job.are_ranked(result.by_job)
  claim every total in result.by_job {
    total.job < book.jobs.size
      and book.jobs[total.job].client == id
      and total.worked > 0
      and total.worked
        == book.seconds_on(total.job, midnights[0], midnights[midnights.size - 1], now)
  }

  claim result.by_job.sum(total => total.worked) == result.lines.sum(line => line.worked)
  claim result.by_job.sum(total => total.billed) == result.lines.sum(line => line.billed)

  // A job is billed its share of each of the days that the lines are from.
  claim every total in result.by_job {
    total.billed == book.bill(id, first.day_number(), midnights, now)
      .sum(day => by_job.share_of(day, total.job))
  }

  client = book.clients[id]
  billed_days = book.bill(id, first.day_number(), midnights, now)
  totals = by_job.totals(billed_days, book.jobs.size)
  var sheet = Sheet { id, client, lines: [], by_job: totals, billed_by_fragment: 0 }
  for i, day in billed_days {
    // Each line so far is true, and is for an earlier day.
    invariant every line in sheet.lines {
      line.is_true_to(book, id, first, midnights, now)
        and line.date.day_number() < first.day_number() + i
    }

    // So the next line keeps them in order.
    invariant are_in_date_order(sheet.lines)
    invariant sheet.lines.sum(line => line.worked)
      == book.seconds_for(id, midnights[0], midnights[i], now)

    invariant sheet.lines.sum(line => line.worked) == billed_days[..i].sum(done => done.worked)
    invariant sheet.lines.sum(line => line.billed) == billed_days[..i].sum(done => done.billed)
    invariant every job_id, job in book.jobs {
      if job.client == id {
        billed_days[..i].sum(done => billing.time_on(done.parts, job_id))
          == book.seconds_on(job_id, midnights[0], midnights[i], now)
      }
    }

    proof range_list_join(midnights[0], midnights[i], midnights[i + 1])

    if day.parts.is_empty() { continue }
    rounding = client.terms_on(first.day_number() + i).rounding
    sheet.billed_by_fragment += day.parts.sum(part => rounding.apply(part.span.length()))
    sheet.lines.push(Line {
      date: calendar.days_after(first, i),
      jobs: describe_jobs(book, day),
      fragments: day.parts.size,
      worked: day.worked,
      billed: day.billed,
    })
  }

  sheet
}

// Whether the line has the client's seconds on its date, and those rounded once by that date's
// rule.
spec fn Line.is_true_to(
  self,
  book: Book,
  id: ClientId,
  first: Date,
  midnights: [Second],
  now: Second,
) -> Bool {
  day = @date.day_number() - first.day_number()
  0 <= day < midnights.size - 1
    and @worked == book.seconds_for(id, midnights[day], midnights[day + 1], now)
    and @billed == book.clients[id].terms_on(@date.day_number()).rounding.apply(@worked)
}

spec fn are_in_date_order(lines: [Line]) -> Bool {
  every i in 1..lines.size { lines[i - 1].date.day_number() < lines[i].date.day_number() }
}

pub fn Sheet.worked(self) -> Int { @lines.sum(line => line.worked) }

pub fn Sheet.billed(self) -> Int { @lines.sum(line => line.billed) }

// Some of a sheet's lines in a row, which have the same terms.
pub data Run { key first: Date, last: Date, terms: Terms }

pub fn Sheet.runs(self) -> List<Run> {
  var found = List<Run>()
  for line in @lines {
    terms = @client.terms_on(line.date.day_number())
    if found.last()?.terms == terms {
      found[found.size - 1].last = line.date
    } else {
      found.push(Run { first: line.date, last: line.date, terms })
    }
  }

  found
}

pub fn describe_jobs(book: Book, day: BilledDay) -> List<Text> {
  var seconds = Map<Work, Int>()
  for part in day.parts { seconds.get_or_insert(part.work, 0) += part.span.length() }
  seconds.map((work, total) => "{words.label(book, work).title} ({words.length(total)})")
}

// One row of a CSV. An adjustment has no time worked.
pub data Row { date: Date, zone: Text, jobs: Text, worked: Int?, billed: Int }
pub Row is fields.Fields

pub fn Sheet.to_csv(self) -> Text {
  csv_of(@client.name, @lines.map(line => Row {
    date: line.date,
    zone: @client.terms_on(line.date.day_number()).zone,
    jobs: line.jobs.join(", "),
    worked: line.worked,
    billed: line.billed,
  }))
}

pub fn csv_of(client: Str, rows: [Row]) -> Text {
  var writer = csv.Writer.for_people(',')
  writer.write_row(["Client", "Date", "Time zone", "Jobs", "Worked", "Billed", "Billed hours"])
  for row in rows {
    writer.write_row([client, "{row.date}", row.zone, row.jobs] + figures(row.worked, row.billed))
  }

  (worked, billed) = (rows.sum(row => row.worked else 0), rows.sum(row => row.billed))
  writer.write_row([client, "Total", "", ""] + figures(worked, billed))

  // Without this mark, Excel misreads names that aren't ASCII.
  "\u{feff}{writer.take_text()}"
}

// A credit's h:mm:ss has a true minus sign, since a spreadsheet may take a hyphen before anything
// but a number for a formula.
fn figures(worked: Int?, billed: Int) -> List<Text> {
  [worked.map(words.stopwatch) else "", words.stopwatch(billed), "{in_hours(billed)}"]
}

// A client may add up a CSV's rows, and with two places a month of them could be 0.1 hours out.
type Hours = Decimal(4)

// A half goes up. No whole number of minutes has one, so a credit cancels the same charge exactly.
fn in_hours(seconds: Int) -> Hours { Hours.units((seconds * 10_000 + 1800).floor_div(3600)) }

// A month's rows add up to within 0.001 of its total. Billed time is always in whole minutes.
pub proof fn a_month_of_hours_adds_up(billed: [Second], total: Second) {
  require billed.size <= 31 and total == billed.sum()
  require every seconds in billed { seconds % 60 == 0 }
  claim -10 <= billed.sum(seconds => in_hours(seconds).units) - in_hours(total).units <= 10

  each_row_is_within_a_third_of_a_unit(billed)
}

// Time that's billed, or if it's negative, credited.
type Signed = Int where -253_402_300_799 <= it <= 253_402_300_799

// Each row of a statement, and its total, is within a third of 0.0001 of the exact hours.
pub proof fn a_statement_of_hours_adds_up(billed: [Signed], total: Signed) {
  require total == billed.sum()
  require every seconds in billed { seconds % 60 == 0 }

  spec excess = billed.sum(seconds => in_hours(seconds).units) - in_hours(total).units
  claim -(billed.size + 1) <= 3 * excess <= billed.size + 1

  each_row_is_within_a_third_of_a_unit(billed)
}

proof fn each_row_is_within_a_third_of_a_unit(billed: [Signed]) {
  require every seconds in billed { seconds % 60 == 0 }

  spec excess = billed.sum(seconds => in_hours(seconds).units) * 3600 - billed.sum() * 10_000
  claim -1200 * billed.size <= excess <= 1200 * billed.size

  if billed.size > 0 {
    each_row_is_within_a_third_of_a_unit(billed[..billed.size - 1])
  }
}

// The unnamed interruptions that could belong on some client's sheet for the period.
pub fn unnamed_entries(book: Book, period: Period, now: Second) -> List<Entry> {
  after = calendar.days_after(period.first, period.days)
  start = book.clients.map(client => days.start_of(client, period.first)).min() else return []
  end = book.clients.map(client => days.start_of(client, after)).max() else return []
  unnamed_between(book, start, end, now)
}

pub fn unnamed_between(book: Book, start: Second, end: Second, now: Second) -> List<Entry> {
  unnamed =
    book.tracker.entries_touching(start, end, now).filter(entry => entry.work is :unnamed(_))
  billing.parts_between(unnamed, start, end)
}
