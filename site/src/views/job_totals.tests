// The list by job, on each client's sheet.
import test_tabs { BrowserTab, css, wait }
import ../helpers { clock_at, lviv_time, open_with, show_last_week, table_rows, texts }
import ../redwood { add_entry, change_redwood, issue, record, waiting, with_three_jobs }

with test_tabs, Clock = clock_at(lviv_time("2027-01-04T12:00"))

fn rows(tab: BrowserTab) -> List<Text> { table_rows(tab, ".by-job", 4) }

// The week of December 28.
fn last_week(tab: BrowserTab) -> List<Text> {
  show_last_week(tab)
  rows(tab)
}

const portal_row = "Portal | 1h 45m | 2h 00m | 2.00"

test "a week and a month list each job that has time in the client's own days" {
  set_time_limit(120s)
  tab = open_with(with_three_jobs())
  expect last_week(tab) == [portal_row, "Calls | 55m | 1h 15m | 1.25"]
  for button in ["Month", "This month", "Previous month"] { tab.click(button) }
  expect texts(tab, ".period") == ["December 2026"]
  expect rows(tab) == [portal_row, "Calls | 30m | 45m | 0.75"]
  tab.click("Next month")
  expect rows(tab) == ["Calls | 25m | 30m | 0.50"]
}

test "a tie goes by the form's order, through renaming and archiving" {
  set_time_limit(120s)
  tab = open_with(with_three_jobs())
  add_entry(tab, "Calls · Redwood", "2027-01-02", "12:00", "12:50")
  expect last_week(tab) == [portal_row, "Calls | 1h 45m | 2h 15m | 2.25"]
  for button in ["Clients", "Edit Redwood", "Archived job 2"] { tab.click(button) }
  tab.type("Job 2", "Advice")
  tab.press_in("Name", "enter")
  expect tab.has_text(css(".controls"), "Audit") and not tab.has_text(css(".controls"), "Advice")
  expect last_week(tab) == [portal_row, "Advice | 1h 45m | 2h 15m | 2.25"]
}

test "a job that's rounded down to nothing is listed" {
  tab = open_with(with_three_jobs())
  change_redwood(tab, [("Round each day", "Down"), ("Increment in minutes", "30")])
  expect last_week(tab) == ["Portal | 1h 45m | 1h 30m | 1.50", "Calls | 55m | 0m | 0.00"]
}

test "issued days count as they now stand, under their own rule" {
  set_time_limit(120s)
  tab = open_with(with_three_jobs())
  issue(tab, 1, "2026-12-31")
  change_redwood(tab, [("Increment in minutes", "60")])
  calls_row = "Calls | 55m | 1h 45m | 1.75"
  expect last_week(tab) == [portal_row, calls_row]
  add_entry(tab, "Portal · Redwood", "2026-12-30", "15:00", "15:20")
  expect last_week(tab) == ["Portal | 2h 05m | 2h 15m | 2.25", calls_row]
  expect waiting(tab) == ["Dec 30, 2026 +15m"]
}

test "the running job counts up to now, and an unnamed interruption doesn't" {
  set_time_limit(3m)
  tab = open_with(with_three_jobs())
  tab.click("Audit")
  tab.click("Time sheets")
  wait(16m)
  expect rows(tab) == ["Audit | 16m | 30m | 0.50"]
  tab.click("Interrupt")
  wait(14m)
  expect rows(tab) == ["Audit | 16m | 30m | 0.50"]
  expect tab.is_visible("14m of interruptions has no job yet, so it's on nobody's sheet.")
}

// Rounded one at a time, Audit would come to 2h 15m, Portal to 2h 00m and Calls to 1h 15m.
test "jobs that share a day add up to the sheet's totals, and each client has its own list" {
  var book = with_three_jobs()
  record(edit book, :job(3), "2026-12-29T12:00", "2026-12-29T14:01")
  record(edit book, :job(1), "2026-12-29T14:01", "2026-12-29T14:05")
  tab = open_with(book)
  expect last_week(tab) == [
    "Audit | 2h 01m | 2h 04m 42s | 2.08",
    portal_row,
    "Calls | 55m | 1h 10m 18s | 1.17",
    "Shop | 4m | 6m | 0.10",
  ]
  expect texts(tab, ".totals dd") == ["4h 41m", "5h 15m", "5.25", "4m", "6m", "0.10"]
  expect texts(tab, "[aria-label='Time sheet for Kiwi'] .by-job .name") == ["Shop"]
}

test "a long list has every job" {
  var book = with_three_jobs()
  for i in 0..60 {
    book.tracker.tap(:start(book.add_job(0, "Task {i}")), lviv_time("2027-01-04T11:00") + i * 60)
  }

  tab = open_with(book)
  tab.click("Time sheets")
  expect rows(tab) == List<Text>.filled_by(60, i => "Task {i} | 1m | 1m | 0.02")
}
