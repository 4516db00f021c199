import test_tabs { BrowserTab, css, open_tab, wait }
import ../helpers { clock_at, clock_of, lviv_time, open_with, portal, texts }
import ../redwood { download, first_rows, open_issued, over_new_year, rows_of, shown_rows }
import ../rules/span { Span }
import ../rules/timeline { Entry }

with test_tabs, Clock = clock_at(lviv_time("2027-01-04T12:00"))

const first_shown: List<Text> = [
  "Dec 29, 2026 | Los Angeles | Portal (20m) | 20m | 30m",
  "Dec 30, 2026 | Los Angeles | Portal (1h 05m) | 1h 05m | 1h 15m",
  "Dec 31, 2026 | Los Angeles | Portal (20m) | 20m | 30m",
  "1h 45m | 2h 15m | 2.25",
]

fn refusal_of(tab: BrowserTab, last: Str) -> List<Text> {
  tab.type("Last day", last)
  expect tab.is_disabled("Issue")
  texts(tab, "form [role=alert]")
}

test "December's statement is shown, issued and downloaded, and other last days are refused" {
  set_time_limit(120s)
  tab = open_with(over_new_year())
  for button in ["Time sheets", "Month", "Previous month", "Issue statement 1 for Redwood"] {
    tab.click(button)
  }

  expect tab.value("Last day") == "2026-12-31" and shown_rows(tab) == first_shown
  expect tab.count(css("form .notice")) == 0
  expect refusal_of(tab, "2027-01-04") == ["Jan 4, 2027 isn't over for Redwood yet."]
  expect refusal_of(tab, "2026-12-28")
    == ["There's nothing to bill through Dec 28, 2026: no work, and no adjustments."]
  expect refusal_of(tab, "") == ["Choose its last day."]
  tab.type("Last day", "2026-12-31")
  tab.click("Issue")

  expect texts(tab, ".issued small, .issued .billed") == ["Through Dec 31, 2026", "2h 15m"]
  tab.click("View statement 1 for Redwood")
  expect shown_rows(tab) == first_shown
  tab.click("Close")
  expect rows_of(download(tab, 1)) == first_rows
  expect tab.downloads()[0].name == "Redwood statement 1.csv"
  tab.click("Issue statement 2 for Redwood")
  expect refusal_of(tab, "2026-12-31")
    == ["Days through Dec 31, 2026 are already issued. Choose a later one."]
}

test "a period that isn't over offers the client's own latest finished day" {
  with Clock = clock_at(lviv_time("2027-01-04T09:00")) {
    tab = open_with(over_new_year())
    tab.click("Time sheets")
    for (client, offered) in [("Redwood", "2027-01-02"), ("Kiwi", "2027-01-03")] {
      tab.click("Issue statement 1 for {client}")
      expect tab.value("Last day") == offered
      tab.click("Cancel")
    }
  }
}

test "a day can be issued from the second that it's over, while its last entry runs on" {
  var book = redwood.in_december()
  book.tracker.tap(:interrupt, lviv_time("2026-12-30T14:00"))
  book.tracker.tap(:finish, lviv_time("2026-12-30T14:20"))
  book.tracker.tap(portal, lviv_time("2027-01-01T09:40"))
  with Clock = clock_at(lviv_time("2027-01-01T09:59") + 59) {
    tab = open_with(book)
    tab.click("Time sheets")
    tab.click("Issue statement 1 for Redwood")
    expect refusal_of(tab, "2026-12-31") == ["Dec 31, 2026 isn't over for Redwood yet."]
    wait(1s)
    expect texts(tab, "form .notice")
      == ["20m of interruptions in these days has no job yet, so it isn't on this statement."]
    tab.click("Issue")
    wait(5s)
    expect rows_of(download(tab, 1)) == first_rows and clock_of(tab) == ["Portal", "0:20:05"]
  }
}

test "the warning counts just the unnamed time that's in the statement's own days" {
  var book = over_new_year()
  for (from, to) in [
    ("2027-01-01T09:30", "2027-01-01T10:03"), ("2027-01-04T09:56", "2027-01-04T10:30"),
  ] {
    book.tracker.tap(:interrupt, lviv_time("2027-01-04T11:00"))
    redwood.record(edit book, :unnamed(book.tracker.interruptions), from, to)
  }

  tab = open_issued(book)
  tab.click("Issue statement 2 for Redwood")
  expect texts(tab, "form .notice")[0].starts_with("7m of interruptions")
}

test "two tabs can't issue the same days" {
  tab = open_with(over_new_year())
  tab.click("Time sheets")
  tab.click("Issue statement 1 for Redwood")
  other = open_tab("/")
  redwood.issue(other, 1, "2027-01-03")
  expect tab.is_visible("Days through Jan 3, 2027 are already issued. Choose a later one.")
  expect tab.is_disabled("Issue")
}

test "a long statement fits a small phone, even with long names, and scrolls to its last row" {
  set_time_limit(120s)
  var book = over_new_year()
  book.jobs[0].name = "Portal".repeat(12)
  for day in 1..=200 {
    start = lviv_time("2026-12-01T12:00") - day * 86_400
    book.tracker.add_entry(
      Entry { work: :job(0), span: Span { start, end: start + 3661 } },
      start + 3661,
    )
  }

  tab = open_issued(book)
  tab.resize(320, 640)
  redwood.change_redwood(tab, [("Name", "Redwood".repeat(9))])
  redwood.add_entry(tab, "Shop · Kiwi", "2026-12-30", "12:40", "13:05")
  tab.click("Time sheets")
  expect not tab.overflows_horizontally(css("html, .ledger"))
  for (button, last_row, close) in [
    ("View statement 1", "Dec 31, 2026", "Close"),
    ("Issue statement 2", "Adjustment", "Cancel"),
  ] {
    tab.click("{button} for {"Redwood".repeat(9)}")
    (frame, footer) = (tab.bounding_box(css("dialog")), tab.bounding_box(css("dialog footer")))
    expect frame.x >= 0.0 and frame.x + frame.width <= 320.0 and footer.y + footer.height <= 640.0
    expect tab.bounding_box(css("dialog h2")).y > frame.y
    expect not tab.overflows_horizontally(css("dialog, dialog .in-pane"))
    for _ in 0..3 { tab.scroll_by(css("dialog"), 0.0, 100_000.0) }
    expect texts(tab, "dialog td").has(last_row)
    tab.click(close)
  }
}
