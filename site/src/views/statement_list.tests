import test_tabs { BrowserTab, css, open_tab, wait }
import time { Date }
import ../helpers {
  clock_at, download_backup, interruption, lviv_time, open_entry, open_saved, open_with, portal,
  restore_backup, save_elsewhere, texts,
}
import ../redwood {
  add_entry, change_redwood, download, first_rows, go_back_days, issue, open_issued, over_new_year,
  redwood_and_kiwi, rows_of, waiting,
}
import ../rules/book { Book }

with test_tabs, Clock = clock_at(lviv_time("2027-01-04T12:00"))

fn listed(tab: BrowserTab) -> List<Text> { texts(tab, ".issued small, .issued .billed") }

fn numbers(tab: BrowserTab) -> List<Int> {
  texts(tab, ".issued .what")
    .map(text => text.words().list()[1].to_int() else panic("that's a number"))
}

// What the first sheet bills in December.
fn december(tab: BrowserTab) -> Text {
  for button in ["Time sheets", "Month", "This month", "Previous month"] { tab.click(button) }
  texts(tab, ".totals dd")[1]
}

fn confirm_withdrawal(tab: BrowserTab, number: Int, client: Str = "Redwood") {
  tab.click("Withdraw statement {number} for {client}")
  tab.click("Withdraw")
}

// Returns what's saved once statement 2 is issued.
fn correct_december() -> Text? {
  tab = open_issued(over_new_year())
  sent = download(tab, 1)
  add_entry(tab, "Portal · Redwood", "2026-12-29", "15:00", "15:09")
  expect waiting(tab).is_empty()
  add_entry(tab, "Portal · Redwood", "2026-12-29", "17:00", "17:02")
  expect waiting(tab) == ["Dec 29, 2026 +15m"]
  add_entry(tab, "Shop · Kiwi", "2026-12-30", "12:40", "13:05")
  expect waiting(tab) == ["Dec 29, 2026 +15m", "Dec 30, 2026 −30m"]

  issue(tab, 2, "2027-01-03")
  expect rows_of(download(tab, 2)) == [
    "Redwood,2027-01-01,America/Los_Angeles,Portal (25m),0:25:00,0:30:00,0.5000",
    "Redwood,2026-12-29,America/Los_Angeles,Adjustment,,0:15:00,0.2500",
    "Redwood,2026-12-30,America/Los_Angeles,Adjustment,,−0:30:00,-0.5000",
    "Redwood,Total,,,0:25:00,0:15:00,0.2500",
  ]
  tab.click("View statement 2 for Redwood")
  expect redwood.shown_rows(tab) == [
    "Jan 1, 2027 | Los Angeles | Portal (25m) | 25m | 30m",
    "Dec 29, 2026 | Los Angeles | Adjustment |  | 15m",
    "Dec 30, 2026 | Los Angeles | Adjustment |  | −30m",
    "25m | 15m | 0.25",
  ]
  tab.click("Close")
  expect waiting(tab).is_empty() and december(tab) == "2h 00m" and download(tab, 1) == sent
  text = tab.stored(:unsent, "workday")
  tab.close()
  text
}

test "corrections wait for the next statement, and a credit waits again if that's withdrawn" {
  set_time_limit(3m)
  text = correct_december()
  wait(48h)
  tab = open_saved(text)
  go_back_days(tab, 8)
  open_entry(tab, "Portal from 5:00")
  tab.click("Delete")
  issue(tab, 3, "2027-01-05")
  expect rows_of(download(tab, 3)) == [
    "Redwood,2026-12-29,America/Los_Angeles,Adjustment,,−0:15:00,-0.2500",
    "Redwood,Total,,,0:00:00,−0:15:00,-0.2500",
  ]
  expect listed(tab) == [
    "Jan 4, 2027 – Jan 5, 2027",
    "−15m",
    "Jan 1, 2027 – Jan 3, 2027",
    "15m",
    "Through Dec 31, 2026",
    "2h 15m",
  ]
  expect tab.count(css("[aria-label^=Withdraw]")) == 1

  tab.click("Withdraw statement 3 for Redwood")
  tab.click("Cancel")
  expect waiting(tab).is_empty()
  confirm_withdrawal(tab, 3)
  expect waiting(tab) == ["Dec 29, 2026 −15m"] and tab.is_visible("Issue statement 3 for Redwood")
}

test "new names and a new rule leave a statement alone, through Undo, a reload and a backup" {
  set_time_limit(3m)
  tab = open_issued(over_new_year())
  sent = download(tab, 1)
  change_redwood(tab, [("Name", "Sequoia"), ("Job 1", "Website"), ("Increment in minutes", "60")])
  expect download(tab, 1, client: "Sequoia") == sent and waiting(tab).is_empty()
  tab.click("Previous week")
  expect texts(tab, ".days td .billed, .totals dd")
    == ["2h 10m", "3h 15m", "3.25", "30m", "1h 15m", "30m", "1h 00m"]

  add_entry(tab, "Website · Sequoia", "2026-12-10", "12:00", "12:05")
  expect waiting(tab) == ["Dec 10, 2026 +15m"]
  confirm_withdrawal(tab, 1, client: "Sequoia")
  expect waiting(tab).is_empty() and listed(tab).is_empty() and december(tab) == "5h 00m"
  tab.click("Undo")
  expect waiting(tab) == ["Dec 10, 2026 +15m"] and download(tab, 1, client: "Sequoia") == sent
  tab.reload()
  expect waiting(tab) == ["Dec 10, 2026 +15m"] and download(tab, 1, client: "Sequoia") == sent

  other = open_tab("/", browser: "phone")
  restore_backup(other, download_backup(tab))
  expect waiting(other) == ["Dec 10, 2026 +15m"] and download(other, 1, client: "Sequoia") == sent
}

test "Undo takes back a statement, and Redo brings back the same one" {
  tab = open_issued(over_new_year())
  tab.click("Undo")
  expect listed(tab).is_empty() and tab.is_visible("Issue statement 1 for Redwood")
  tab.click("Redo")
  expect rows_of(download(tab, 1)) == first_rows
}

test "naming an interruption on an issued day makes an adjustment, which archiving doesn't hide" {
  set_time_limit(120s)
  var book = redwood.in_december()
  book.tracker.tap(:interrupt, lviv_time("2026-12-30T14:00"))
  book.tracker.tap(:finish, lviv_time("2026-12-30T14:20"))
  book.tracker.tap(portal, lviv_time("2027-01-01T09:40"))
  with Clock = clock_at(lviv_time("2027-01-01T10:00")) {
    tab = open_issued(book)
    go_back_days(tab, 2)
    tab.click("Who was it for?")
    tab.click("Portal · Redwood")
    expect waiting(tab) == ["Dec 30, 2026 +15m"]
    for button in ["Clients", "Archive Redwood", "Time sheets", "Next week"] { tab.click(button) }
    expect waiting(tab) == ["Dec 30, 2026 +15m"]
      and listed(tab) == ["Through Dec 31, 2026", "2h 15m"]
  }
}

test "a client lists its latest three statements, and a button brings the rest" {
  set_time_limit(3m)
  tab = open_with(redwood.with_three_jobs())
  for i, last in ["2026-12-28", "2026-12-29", "2026-12-30"] { issue(tab, i + 1, last) }
  expect numbers(tab) == [3, 2, 1] and tab.count(css(".ledger .more")) == 0
  issue(tab, 4, "2026-12-31")
  issue(tab, 5, "2027-01-01")
  expect numbers(tab) == [5, 4, 3] and texts(tab, ".ledger .more") == ["Show all 5 statements"]

  // This day is on a statement that isn't listed.
  add_entry(tab, "Portal · Redwood", "2026-12-28", "16:00", "16:20")
  expect waiting(tab) == ["Dec 28, 2026 +15m"] and numbers(tab) == [5, 4, 3]

  tab.click("Show all 5 statements for Redwood")
  expect numbers(tab) == [5, 4, 3, 2, 1] and waiting(tab) == ["Dec 28, 2026 +15m"]
  expect rows_of(download(tab, 2))[0]
    == "Redwood,2026-12-29,America/Los_Angeles,Calls (10m),0:10:00,0:15:00,0.2500"
  expect rows_of(download(tab, 1))[0]
    == "Redwood,2026-12-28,America/Los_Angeles,Portal (40m),0:40:00,0:45:00,0.7500"

  tab.click("Show the latest 3 statements for Redwood")
  confirm_withdrawal(tab, 5)
  expect numbers(tab) == [4, 3, 2]
  confirm_withdrawal(tab, 4)
  expect numbers(tab) == [3, 2, 1] and tab.count(css(".ledger .more")) == 0
}

test "a statement that another tab issues while the question is open isn't withdrawn" {
  tab = open_issued(over_new_year())
  tab.click("Withdraw statement 1 for Redwood")
  issue(open_tab("/"), 2, "2027-01-03")
  tab.click("Withdraw")
  expect tab.is_visible("The statements have changed, so nothing was withdrawn.")
  expect tab.count(css(".issued li")) == 2
}

test "the list and its dialogs go with a client that another tab has taken away" {
  tab = open_issued(over_new_year())
  tab.click(each("View statement 1 for Redwood", "Issue statement 2 for Redwood"))
  save_elsewhere(tab, Book {})
  expect tab.count(css("dialog, .ledger")) == 0
}

test "the page works with 30,000 entries and two years of monthly statements" {
  set_time_limit(5m)
  var book = redwood_and_kiwi(zone: "America/New_York")
  now = lviv_time("2027-01-04T12:00")
  for i in reverse 1..=30_000 { book.tracker.tap(:start(i % 3), now - i * 2100) }
  tab = open_with(book)
  for month in 0..24 {
    first = Date { year: 2025 + month / 12, month: month % 12 + 1, day: 1 }
    issue(tab, month + 1, "{first.year_month().last_day()}")
  }

  expect waiting(tab).is_empty() and numbers(tab) == [24, 23, 22]
  tab.click("Show all 24 statements for Redwood")
  expect tab.count(css(".issued li")) == 24
  tab.click("Interrupt")
  wait(5s)
  tab.click("Back")
  add_entry(tab, "Portal · Redwood", "2024-06-03", "12:00", "12:05")
  expect waiting(tab) == ["Jun 3, 2024 +15m"]
}

test "a printout has the sheets alone, or else the statement that's open" {
  tab = open_issued(over_new_year())
  tab.set_printing(true)
  expect listed(tab).is_empty()
  tab.set_printing(false)
  tab.click("View statement 1 for Redwood")
  tab.set_printing(true)
  expect texts(tab, ".statement .totals dd") == ["1h 45m", "2h 15m", "2.25"]
}

test "random use never breaks a page that has statements" {
  set_time_limit(3m)
  tab = open_issued(over_new_year())
  add_entry(tab, "Shop · Kiwi", "2026-12-30", "12:40", "13:05")
  tab.click("Time sheets")
  tab.run_random_steps(100)
}
