// Days and midnights in a time zone. The zones are the browser's, so they're updated along with
// it, and not only when this page is rebuilt. One that the browser doesn't know is taken as UTC.
import locale
import time { Date, TimeOfDay }
import zone { LocalTime }
import ./rules/span { Second }

// The name that stands for the device's own zone.
pub const here: Str = ""

const start_of_day = TimeOfDay { hour: 0, minute: 0, second: 0, ms: 0 }

// Nothing can be recorded before 1970, so any earlier moment counts as its first second.
pub fn second_of(moment: Moment) -> Second { (moment.ms() / 1000).clamp(0, time.max_millis / 1000) }

pub fn moment_of(second: Second) -> Moment {
  Moment.checked_from_ms(second * 1000) else panic("every Second is a Moment")
}

pub fn date_at(second: Second, zone: Str) -> Date {
  locale.local_date(moment_of(second), zone: zone) else time.date(moment_of(second))
}

// The first second of the date. Where the clocks skip midnight, that's when they land.
pub fn midnight(date: Date, zone: Str) -> Second {
  second_of(locale.moment_at(date, start_of_day, zone: zone) else date.start_of_day())
}

// A day begins at its first midnight, even if the clocks then go back to the evening before, as
// Newfoundland's did until 2010.
pub fn billed_on(second: Second, zone: Str) -> Date {
  shown = date_at(second, zone)
  next = days_after(shown, 1)
  if midnight(next, zone) <= second { next } else { shown }
}

pub fn days_after(date: Date, days: Int) -> Date {
  claim result.day_number() == date.day_number() + days

  Date.from_day_number(date.day_number() + days)
}

// What the device's clock shows at a second.
pub fn local_time(second: Second) -> LocalTime {
  shifted = moment_of(second) + offset_at(second)
  LocalTime { date: time.date(shifted), time: time.time_of_day(shifted) }
}

// The second at which the device's clock shows a time, or none if it never does. Where the clocks
// go back and show it twice, that's the one with the same offset as `like`, or else the first.
pub fn second_showing(local: LocalTime, like: Second? = none) -> Second? {
  claim if result is some(found) {
    any local_time(asked) returned shown { asked == found and shown == local }
  }

  same_offset = like.map(second => local.date.at(local.time) - offset_at(second))
  [same_offset, locale.moment_at(local.date, local.time)]
    .filter_map(moment => moment.map(second_of))
    .first_where(second => local_time(second) == local)
}

// So a time that's left as it's shown is saved as it was, even in an hour that comes twice. That
// leaves out the last day of the year 9999. Nothing calls this: it's here to be proved.
pub fn a_shown_time_reads_back(second: Second) -> Bool {
  require second <= time.max_millis / 1000 - 86_400

  // It supposes that the browser gives the same offset, of a day at most, each time that it's
  // asked.
  claim every ahead in -86_400..=86_400 {
    if (every offset_at(asked) returned offset {
      asked != second or offset.micros() == ahead * 1_000_000
    }) {
      result
    }
  }

  second_showing(local_time(second), like: second) == second
}

fn offset_at(second: Second) -> Duration {
  locale.utc_offset(moment_of(second)) else panic("a browser knows its own zone")
}
