// A preview names the statements whose days it changes.
import test_tabs { BrowserTab }
import ../helpers { clock_at, draft_late_tap, lviv_time, open_entry, portal, texts }
import ../redwood { draft_entry, go_back_days, open_issued, over_new_year }

with test_tabs, Clock = clock_at(lviv_time("2027-01-04T12:00"))

fn warning(number: Int) -> Text {
  "This changes Redwood's time on a day of statement {number}, which stays as it was sent."
}

fn warnings(tab: BrowserTab) -> List<Text> { texts(tab, ".issued-day") }

test "a new entry names the statement if it gives its client time there, or takes some away" {
  set_time_limit(120s)
  tab = open_issued(over_new_year())
  for (job, date, from, to, is_named) in [
    ("Portal · Redwood", "2026-12-29", "15:00", "15:09", true),
    ("Shop · Kiwi", "2026-12-30", "12:40", "13:05", true),
    ("Portal · Redwood", "2025-06-01", "12:00", "12:05", true),
    ("Shop · Kiwi", "2026-12-30", "13:05", "14:00", false),
    ("Support · Redwood", "2026-12-30", "12:40", "13:05", false),
    ("Nothing: a power cut or a break", "2027-01-01", "10:00", "10:10", false),
    ("Nothing: a power cut or a break", "2027-01-01", "09:59", "10:10", true),
  ] {
    draft_entry(tab, job, date, from, to)
    expect warnings(tab) == if is_named { [warning(1)] } else { [] }
    expect not tab.is_disabled("Save")
    tab.click("Cancel")
  }
}

test "an entry that's moved from one statement to another names both, though no total changes" {
  set_time_limit(120s)
  tab = open_issued(over_new_year())
  redwood.issue(tab, 2, "2027-01-03")
  go_back_days(tab, 6)
  open_entry(tab, "Portal")
  expect warnings(tab).is_empty()
  tab.type("Began", "2027-01-02T12:00")
  tab.type("Ended", "2027-01-02T12:20")
  expect tab.is_visible("No job's total changes.") and warnings(tab) == [warning(1), warning(2)]
}

test "a late tap names the statement once it reaches back past the client's midnight" {
  var book = redwood.in_december()
  book.tracker.tap(portal, lviv_time("2027-01-01T09:40"))
  with Clock = clock_at(lviv_time("2027-01-01T10:10")) {
    tab = open_issued(book)
    draft_late_tap(tab)
    expect warnings(tab).is_empty()
    tab.type("Minutes ago", "11")
    expect warnings(tab) == [warning(1)]
  }
}
