// A client's own days. Those that are issued keep their midnights, and the rest are in its zone.
import time { Date }
import ./calendar
import ./period { Period }
import ./rules/book { Client }
import ./rules/day_run { DayRun }
import ./rules/span { Second, Span }

// The first second of the client's date. After a change of zone, the next may have the same one.
pub fn start_of(client: Client, date: Date) -> Second {
  claim client.ledger.allows(date.day_number(), result)
  claim client.ledger.kept(date.day_number()) == result
    or any calendar.midnight(_, _) returned in_zone {
      result == client.ledger.start_of(date.day_number(), in_zone)
    }

  // The browser is asked in the zone that the day is billed under, and not the device's.
  claim before calendar.midnight(asked, zone) {
    asked == date and zone == client.terms_on(date.day_number()).zone
  }

  day = date.day_number()
  if client.ledger.kept(day) is some(kept) { return kept }
  client.ledger.start_of(day, calendar.midnight(date, client.terms_on(day).zone))
}

// The client's days on the period's dates.
pub fn during(client: Client, period: Period) -> DayRun {
  claim result.first == period.first.day_number() and result.midnights.size == period.days + 1

  // Issued days keep their midnights, whatever the zone is now and whatever the browser answers.
  claim every i, midnight in result.midnights {
    if client.ledger.kept(result.first + i) is some(kept) { midnight == kept }
  }

  first = period.first.day_number()
  var starts = List<Second>()
  for i in 0..=period.days {
    invariant every done, start in starts { client.ledger.allows(first + done, start) }

    starts.push(start_of(client, calendar.days_after(period.first, i)))
  }

  DayRun(first, starts)
}

// The client's date that has this second.
pub fn date_of(client: Client, second: Second) -> Date {
  ledger = client.ledger
  last = ledger.last_day() else return calendar.billed_on(second, client.zone)
  passed = ledger.midnights.partition_point(midnight => midnight <= second)
  Date.from_day_number(
    if passed == 0 {
      min(
        calendar.billed_on(second, ledger.statements[0].terms.zone).day_number(),
        ledger.first - 1,
      )
    } else if passed < ledger.midnights.size {
      ledger.first + passed - 1
    } else {
      max(calendar.billed_on(second, client.zone).day_number(), last + 1)
    }
  )
}

// The client's dates, from the first that a span has seconds in to the last.
pub fn covering(client: Client, span: Span) -> Period {
  (first, last) = (date_of(client, span.start), date_of(client, span.end - 1))
  Period { first, days: time.days_between(first, last) + 1 }
}
