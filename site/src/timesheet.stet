// A client's time sheet for a week or a month of that client's own calendar.
import fields
import time { Date }
import ./bill_csv { Row }
import ./days
import ./period { Period }
import ./rules/billing { BilledDay }
import ./rules/book { Book, Client, ClientId }
import ./rules/by_job { JobTotal }
import ./rules/day_run { DayRun }
import ./rules/ledger { Terms }
import ./rules/span { Second }
import ./rules/timeline { Work }
import ./words

// One day that has work in it. `worked` and `billed` are in seconds.
pub data Line { date: Date, jobs: List<Text>, fragments: Int, worked: Int, billed: Int }
pub Line is fields.Fields

// `billed_by_fragment` is what a timer that rounds each entry would have billed.
pub data Sheet {
  key id: ClientId,
  client: Client,
  lines: List<Line>,
  by_job: List<JobTotal>,
  billed_by_fragment: Int,
}

pub fn Sheet.of(book: Book, id: ClientId, period: Period, now: Second) -> Sheet {
  // The days are the client's own, and not the device's.
  claim before days.during(client, asked) { asked == period and client == book.clients[id] }

  Sheet.over(book, id, days.during(book.clients[id], period), now)
}

fn Sheet.over(book: Book, id: ClientId, run: DayRun, now: Second) -> Sheet {
  claim result.id == id and result.client == book.clients[id]
  claim every line in result.lines { line.is_true_to(book, id, run, now) }

  // No day is there twice, and no second is left out.
  claim are_in_date_order(result.lines)
  claim result.lines.sum(line => line.worked) == book.seconds_for(id, run.start(), run.end(), now)

  // Each of those seconds is in just one job's row, and the rows come to the same bill.
  claim by_job.are_ranked(result.by_job)
  claim every total in result.by_job {
    total.job < book.jobs.size
      and book.jobs[total.job].client == id
      and total.worked > 0
      and total.worked == book.seconds_on(total.job, run.start(), run.end(), now)
  }

  claim result.by_job.sum(total => total.worked) == result.lines.sum(line => line.worked)
  claim result.by_job.sum(total => total.billed) == result.lines.sum(line => line.billed)

  // A job is billed its share of each of the days that the lines are from.
  claim every total in result.by_job {
    total.billed == book.bill(id, run, now).sum(day => by_job.share_of(day, total.job))
  }

  client = book.clients[id]
  billed_days = book.bill(id, run, now)
  totals = by_job.totals(billed_days, book.jobs.size)
  var sheet = Sheet { id, client, lines: [], by_job: totals, billed_by_fragment: 0 }
  for i, day in billed_days {
    // Each line so far is true, and is for an earlier day.
    invariant every line in sheet.lines {
      line.is_true_to(book, id, run, now) and line.date.day_number() < run.first + i
    }

    // So the next line keeps them in order.
    invariant are_in_date_order(sheet.lines)
    invariant sheet.lines.sum(line => line.worked)
      == book.seconds_for(id, run.start(), run.midnights[i], now)

    invariant sheet.lines.sum(line => line.worked) == billed_days[..i].sum(done => done.worked)
    invariant sheet.lines.sum(line => line.billed) == billed_days[..i].sum(done => done.billed)
    invariant every job_id, job in book.jobs {
      if job.client == id {
        billed_days[..i].sum(done => billing.time_on(done.parts, job_id))
          == book.seconds_on(job_id, run.start(), run.midnights[i], now)
      }
    }

    proof range_list_join(run.start(), run.midnights[i], run.midnights[i + 1])

    if day.parts.is_empty() { continue }
    rounding = client.terms_on(run.first + i).rounding
    sheet.billed_by_fragment += day.parts.sum(part => rounding.apply(part.span.length()))
    sheet.lines.push(Line {
      date: run.date(i),
      jobs: describe_jobs(book, day),
      fragments: day.parts.size,
      worked: day.worked,
      billed: day.billed,
    })
  }

  sheet
}

// Whether the line has the client's seconds on its date, and those rounded once by that date's
// rule.
spec fn Line.is_true_to(self, book: Book, id: ClientId, run: DayRun, now: Second) -> Bool {
  day = @date.day_number() - run.first
  0 <= day < run.count()
    and @worked == book.seconds_for(id, run.midnights[day], run.midnights[day + 1], now)
    and @billed == book.clients[id].terms_on(@date.day_number()).rounding.apply(@worked)
}

spec fn are_in_date_order(lines: [Line]) -> Bool {
  every i in 1..lines.size { lines[i - 1].date.day_number() < lines[i].date.day_number() }
}

pub fn Sheet.worked(self) -> Int { @lines.sum(line => line.worked) }

pub fn Sheet.billed(self) -> Int { @lines.sum(line => line.billed) }

// The terms of some of a sheet's lines in a row, with the dates of the first and the last of those.
pub data DatedTerms { key first: Date, last: Date, terms: Terms }

pub fn Sheet.dated_terms(self) -> List<DatedTerms> {
  var found = List<DatedTerms>()
  for line in @lines {
    terms = @client.terms_on(line.date.day_number())
    if found.last()?.terms == terms {
      found[found.size - 1].last = line.date
    } else {
      found.push(DatedTerms { first: line.date, last: line.date, terms })
    }
  }

  found
}

pub fn describe_jobs(book: Book, day: BilledDay) -> List<Text> {
  var seconds = Map<Work, Int>()
  for part in day.parts { seconds.get_or_insert(part.work, 0) += part.span.length() }
  seconds.map((work, total) => "{words.label(book, work).title} ({words.length(total)})")
}

pub fn Sheet.to_csv(self) -> Text {
  bill_csv.write(@client.name, @lines.map(line => Row {
    date: line.date,
    zone: @client.terms_on(line.date.day_number()).zone,
    jobs: line.jobs.join(", "),
    worked: line.worked,
    billed: line.billed,
  }))
}
