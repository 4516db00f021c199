// How the page writes lengths of time, times of day and the names of things.
import locale
import time { Date, DayNumber }
import ./calendar
import ./rules/book { Book }
import ./rules/ledger { Terms }
import ./rules/rounding { Rounding }
import ./rules/span { Second }
import ./rules/timeline { Work }

// Seconds are shown whenever there are any, since a single one can tip a day's rounding.
pub fn length(seconds: Int) -> Text {
  if seconds < 0 { return "−{length(-seconds)}" }
  (hours, minutes, rest) = (seconds / 3600, seconds / 60 % 60, seconds % 60)
  if 0 < seconds < 60 { return "{rest}s" }
  whole = if hours > 0 { "{hours}h {minutes.zero_pad(2)}m" } else { "{minutes}m" }
  if rest == 0 { whole } else { "{whole} {rest.zero_pad(2)}s" }
}

expect [0, 59, 60, 3600, 93_605].map(length) == ["0m", "59s", "1m", "1h 00m", "26h 00m 05s"]

pub fn difference(seconds: Int) -> Text {
  if seconds == 0 { return "none" }
  if seconds < 0 { length(seconds) } else { "+{length(seconds)}" }
}

// Hours as an invoice has them, to the nearest hundredth.
pub fn decimal_hours(seconds: Int) -> Text {
  if seconds < 0 { return "−{decimal_hours(-seconds)}" }
  hundredths = (seconds + 18) / 36
  "{hundredths / 100}.{(hundredths % 100).zero_pad(2)}"
}

expect [360, 600, 4500].map(decimal_hours) == ["0.10", "0.17", "1.25"]
expect [17, 18, 3581, 3582].map(decimal_hours) == ["0.00", "0.01", "0.99", "1.00"]

pub fn stopwatch(seconds: Int) -> Text {
  if seconds < 0 { return "−{stopwatch(-seconds)}" }
  "{seconds / 3600}:{(seconds / 60 % 60).zero_pad(2)}:{(seconds % 60).zero_pad(2)}"
}

expect stopwatch(3725) == "1:02:05"
expect [length(-4500), decimal_hours(-4500), stopwatch(-4500)] == ["−1h 15m", "−1.25", "−1:15:00"]

pub fn time_at(second: Second, zone: Str = calendar.here) -> Text {
  locale.moment_time(calendar.moment_of(second), zone: zone)
}

// A time of day, with its weekday if that isn't the date's, and its date too if it's a week off.
pub fn time_on(date: Date, second: Second) -> Text {
  actual = calendar.date_at(second, calendar.here)
  match time.days_between(actual, date).abs() {
    0 => time_at(second)
    1..=6 => "{weekday(actual)} {time_at(second)}"
    else => "{day(actual)}, {time_at(second)}"
  }
}

pub fn weekday(date: Date) -> Text { locale.date(date, style: :short_weekday) }

pub fn day(date: Date) -> Text {
  "{weekday(date)}, {locale.date(date, style: :month_and_day)}"
}

pub fn dated(number: DayNumber) -> Text { locale.date(Date.from_day_number(number)) }

// This leaves out the year, which a sheet's heading has.
pub fn date_range(first: Date, last: Date) -> Text {
  (from, to) = (locale.date(first, style: :month_and_day), locale.date(last, style: :month_and_day))
  if first == last { from } else { "{from} – {to}" }
}

// The days that a statement covers, given the last day of any that came before it.
pub fn statement_days(previous: DayNumber?, last: DayNumber) -> Text {
  issued = previous else return "Through {dated(last)}"
  "{dated(issued + 1)} – {dated(last)}"
}

pub fn terms(agreed: Terms) -> Text {
  "Days in {city(agreed.zone)}, each rounded {rule(agreed.rounding)}"
}

fn rule(rounding: Rounding) -> Text {
  match rounding.direction {
    :up => "up in steps of {rounding.minutes} min"
    :nearest => "to the nearest {rounding.minutes} min"
    :down => "down in steps of {rounding.minutes} min"
  }
}

pub fn city(zone: Str) -> Text { (zone.cut_last('/').1 else zone).replace("_", " ") }

expect city("America/Argentina/Buenos_Aires") == "Buenos Aires" and city("UTC") == "UTC"

// What the page shows for a piece of work. `tone` is the class that colors it.
pub data Label { title: Text, client: Text, tone: HtmlName }

pub fn Label.in_full(self) -> Text { "{@title} · {@client}" }

pub fn label(book: Book, work: Work) -> Label {
  :job(id) = work
    else return Label { title: "Interruption", client: "No client yet", tone: "tone-unnamed" }
  client = book.clients[book.jobs[id].client]
  Label { title: book.jobs[id].name, client: client.name, tone: "tone-{client.color.name}" }
}
