type DaysSince1970 = Int where 0 <= it <= 50_000

test "periods follow one another, so a date is on just one week's sheet and one month's" (
  day: DaysSince1970,
  unit: Unit,
) {
  date = Date.from_day_number(day)
  period = Period.around(date, unit)
  expect period.first <= date <= period.last()
  expect Period.around(period.first, unit) == period
    and Period.around(period.last(), unit) == period
  next = calendar.days_after(period.first, period.days)
  expect Period.around(next, unit).first == next
}
