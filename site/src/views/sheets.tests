import test_tabs { BrowserTab, css, wait }
import tzdata
import ../helpers {
  after_taps, at, clock_at, lviv_time, open_with, portal, shop, show_last_week, support, table_rows,
  texts, two_clients,
}
import ../redwood { record, redwood_and_alder, rows_of }
import ../rules/book { Book }
import ../rules/rounding { Rounding }

with test_tabs

fn open_sheets(book: Book) -> BrowserTab {
  tab = open_with(book)
  tab.click("Time sheets")
  tab
}

fn rows(tab: BrowserTab) -> List<Text> { table_rows(tab, ".days", 6) }

// New York's midnight is at 07:00 in Lviv, and this one also ends its week and its month.
fn busy_morning() -> Book {
  after_taps([
    (at(6, 40), portal), (at(7, 1), shop), (at(7, 9), support), (at(7, 11), :interrupt),
    (at(7, 14), portal), (at(7, 16, second: 5), :finish),
  ])
}

test "fragments of all a client's jobs are added up, and then rounded once" {
  tab = open_sheets(busy_morning())
  expect rows(tab) == [
    "Mon, Mar 1 | Portal (3m 05s), Support (2m) | 3 | 5m 05s | 15m | +9m 55s",
    "Mon, Mar 1 | Shop (8m) | 1 | 8m | 6m | −2m",
  ]
  expect texts(tab, ".totals dd") == ["5m 05s", "15m", "0.25", "8m", "6m", "0.10"]
  expect tab.is_visible("Rounding each fragment instead would have billed 45m.")
  expect tab.is_visible("3m of interruptions has no job yet, so it's on nobody's sheet.")
}

test "work before the client's midnight is in the client's last week and month" {
  tab = open_sheets(busy_morning())
  sunday = "Sun, Feb 28 | Portal (20m) | 1 | 20m | 30m | +10m"
  tab.click("Previous week")
  expect texts(tab, ".period") == ["Feb 22 – Feb 28, 2027"] and rows(tab) == [sunday]
  tab.click("Month")
  expect texts(tab, ".period") == ["February 2027"] and rows(tab) == [sunday]
  tab.click("This month")
  tab.click("Next month")
  expect texts(tab, ".period, .empty") == ["April 2027", "No client has any time in this month."]
}

test "the warning about unnamed time leads to its day" {
  tab = open_sheets(after_taps([(at(-40, 0), :interrupt), (at(-40, 9), :finish)]))
  expect not tab.is_visible("Show me")
  tab.click("Previous week")
  tab.click("Show me")
  expect texts(tab, ".date") == ["Saturday, February 27, 2027"]
    and tab.is_visible("Who was it for?")
}

// Last week began in Auckland at 13:00 on Lviv's February 21, and ended in New York at 07:00 today.
test "the warning counts unnamed time that's in any client's week" {
  tab = open_sheets(after_taps([
    (at(-180, 55), :interrupt), (at(-179, 2), :finish), (at(6, 56), :interrupt),
    (at(7, 10), :finish),
  ]))
  tab.click("Previous week")
  expect tab.is_visible("6m of interruptions has no job yet, so it's on nobody's sheet.")
}

test "the running job is counted as it goes, and one second can tip the rounding" {
  tab = open_sheets(after_taps([(at(10, 45), portal)]))
  expect texts(tab, ".totals dd") == ["15m", "15m", "0.25"]
  wait(1s)
  expect texts(tab, ".totals dd") == ["15m 01s", "30m", "0.50"]
}

test "a sheet's total is the sum of its rounded days, on the page and in its CSV" {
  tab = open_sheets(after_taps([(at(-18, 59), portal), (at(-17, 2), :finish)]))
  tab.click("Previous week")
  expect texts(tab, ".totals dd") == ["3m", "30m", "0.50"]
  tab.click("Download CSV for Hudson")
  file = tab.downloads()[0]
  expect file.name == "Hudson 2027-02-22 to 2027-02-28.csv"
  expect file.text().replace("\"", "").lines()[1..] == [
    "Hudson,2027-02-27,America/New_York,Portal (1m),0:01:00,0:15:00,0.2500",
    "Hudson,2027-02-28,America/New_York,Portal (2m),0:02:00,0:15:00,0.2500",
    "Hudson,Total,,,0:03:00,0:30:00,0.5000",
  ]
}

test "a sheet's days can be ordered by their bills, and its CSV stays in date order"
    with Clock = clock_at(lviv_time("2027-01-04T12:00")) {
  var book = redwood_and_alder()
  record(edit book, :job(0), "2026-12-29T12:00", "2026-12-29T12:20")
  record(edit book, :job(0), "2026-12-30T12:00", "2026-12-30T13:05")
  record(edit book, :job(1), "2026-12-30T14:00", "2026-12-30T14:10")
  record(edit book, :job(0), "2026-12-31T12:00", "2026-12-31T12:05")
  tab = open_with(book)
  show_last_week(tab)
  days = "[aria-label='Time sheet for Redwood'] .days"
  for order in [
    ["Thu, Dec 31", "Tue, Dec 29", "Wed, Dec 30"],
    ["Wed, Dec 30", "Tue, Dec 29", "Thu, Dec 31"],
  ] {
    tab.click(css("{days} th button", text: "Billed"))
    expect table_rows(tab, days, 6, only: [0]) == order.map(day => "{day}")
    tab.click("Download CSV for Redwood")
    expect rows_of(tab.downloads().last()?.text() else "") == [
      "Redwood,2026-12-29,America/Los_Angeles,Portal (20m),0:20:00,0:30:00,0.5000",
      "Redwood,2026-12-30,America/Los_Angeles,Portal (1h 05m),1:05:00,1:15:00,1.2500",
      "Redwood,2026-12-31,America/Los_Angeles,Portal (5m),0:05:00,0:15:00,0.2500",
      "Redwood,Total,,,1:30:00,2:00:00,2.0000",
    ]
  }

  expect tab.downloads().size == 2
}

test "a CSV's hours have four places, so that a month of short days adds up" {
  set_time_limit(120s)
  var book = two_clients()
  book.clients[1].zone = "Europe/London"
  book.clients[1].rounding = Rounding { direction: :up, minutes: 10 }
  for day in 1..=22 {
    midday = calendar.second_of(Date { year: 2026, month: 12, day }.start_of_day() + 12h)
    book.tracker.tap(shop, midday)
    book.tracker.tap(:finish, midday + 600)
  }

  tab = open_sheets(book)
  tab.click("Month")
  for _ in 0..3 { tab.click("Previous month") }
  expect texts(tab, ".totals dd") == ["3h 40m", "3h 40m", "3.67"]
  tab.click("Download CSV for Kiwi")
  hours = tab.downloads()[0].text().lines()[1..].map(row => "{row.cut_last(',').1 else row}")
  expect hours == List<Text>.filled_by(23, i => if i < 22 { "0.1667" } else { "3.6667" })
}

// Havana skips a midnight, the Azores repeat one, Santiago repeats the hour before one, and Lord
// Howe moves by half an hour. The page asks the browser, and this test asks Stet's own tzdata.
// The dates are in the past, since two copies of the zones can disagree about the future.
test "a day on which the clocks change has its true length" {
  set_time_limit(3m)
  (name, month, day, length) = each(
    ("America/New_York", 3, 8, "23h 00m"),
    ("Europe/London", 10, 25, "25h 00m"),
    ("America/Havana", 3, 8, "23h 00m"),
    ("Atlantic/Azores", 10, 25, "25h 00m"),
    ("America/Santiago", 4, 4, "25h 00m"),
    ("Australia/Lord_Howe", 10, 4, "23h 30m"),
  )
  rules = tzdata.load(name) else panic("that's a zone")
  start = calendar.second_of(rules.start_of_day(Date { year: 2026, month, day }))
  end = calendar.second_of(rules.start_of_day(Date { year: 2026, month, day: day + 1 }))
  var book = after_taps([(start - 1, portal), (end + 2, :finish)])
  book.clients[0].zone = name

  tab = open_sheets(book)
  tab.click("Month")
  for _ in month..15 { tab.click("Previous month") }
  expect texts(tab, ".days td:nth-child(4)") == ["1s", length, "2s"]
}
