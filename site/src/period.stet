// Some dates in a row, such as a week or a month. days.stet says when they are for a client.
import time { Date }
import ./calendar

pub table Unit | title: Str {
  week         | "Week"
  month        | "Month"
}

pub data Period { first: Date, days: Size }

pub fn Period.around(date: Date, unit: Unit) -> Period {
  match unit {
    :week => Period { first: date.monday(), days: 7 }
    :month => Period { first: date.with_day(1), days: time.days_in_month(date.year, date.month) }
  }
}

pub fn Period.last(self) -> Date { calendar.days_after(@first, @days - 1) }
