// Days and midnights in a time zone. The zones are the browser's, so they're updated along with
// it, and not only when this page is rebuilt. One that the browser doesn't know is taken as UTC.
import locale
import time { Date, TimeOfDay }
import zone { LocalTime }
import ./rules/billing
import ./rules/span { Second }

// The name that stands for the device's own zone.
pub const here: Str = ""

const start_of_day = TimeOfDay { hour: 0, minute: 0, second: 0, ms: 0 }

// Nothing can be recorded before 1970, so any earlier moment counts as its first second.
pub fn second_of(moment: Moment) -> Second { (moment.ms() / 1000).clamp(0, time.max_millis / 1000) }

pub fn moment_of(second: Second) -> Moment {
  Moment.checked_from_ms(second * 1000) else panic("every Second is a Moment")
}

pub fn date_at(second: Second, zone: Str) -> Date {
  locale.local_date(moment_of(second), zone: zone) else time.date(moment_of(second))
}

// The first second of the date. Where the clocks skip midnight, that's when they land.
pub fn midnight(date: Date, zone: Str) -> Second {
  second_of(locale.moment_at(date, start_of_day, zone: zone) else date.start_of_day())
}

// The midnight that begins each of some days in a row, and then the one that ends the last.
pub fn midnights(first: Date, days: Size, zone: Str) -> List<Second> {
  claim result.size == days + 1 and billing.is_ascending(result)

  billing.ascending(List.filled_by(days + 1, i => midnight(days_after(first, i), zone)))
}

pub fn days_after(date: Date, days: Int) -> Date {
  claim result.day_number() == date.day_number() + days

  Date.from_day_number(date.day_number() + days)
}

// What the device's clock shows at a second.
pub fn local_time(second: Second) -> LocalTime {
  shifted = moment_of(second) + offset_at(second)
  LocalTime { date: time.date(shifted), time: time.time_of_day(shifted) }
}

// The second at which the device's clock shows a time, or none if it never does. Where the clocks
// go back and show it twice, that's the one with the same offset as `like`, or else the first.
pub fn second_showing(local: LocalTime, like: Second? = none) -> Second? {
  same_offset = like.map(second => local.date.at(local.time) - offset_at(second))
  [same_offset, locale.moment_at(local.date, local.time)]
    .filter_map(moment => moment.map(second_of))
    .first_where(second => local_time(second) == local)
}

fn offset_at(second: Second) -> Duration {
  locale.utc_offset(moment_of(second)) else panic("a browser knows its own zone")
}
