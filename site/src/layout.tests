// What the tables show in windows of each width. A test's browser has no scroll bar that takes up
// room, so a window of 1280 pixels that has one is tried as 1265.
import test_tabs { BrowserTab, css }
import ./helpers { after_taps, at, open_saved, open_with, portal, support, texts }

with test_tabs

const all_columns: List<Text> = ["Their day", "Jobs", "Fragments", "Worked", "Billed", "Rounding"]

// Whether every cell is under its column's heading, which it isn't on a card.
fn is_in_rows(tab: BrowserTab, panel: Str) -> Bool {
  columns = texts(tab, "{panel} th").size / tab.count(css(panel))
  if columns == 0 { return false }
  headings = tab.bounding_boxes(css("{panel} th"))[..columns].map(box => box.x)
  tab.bounding_boxes(css("{panel} td"))
    .chunks(columns)
    .all(row => row.map(box => box.x) == headings)
}

fn scrolls_sideways(tab: BrowserTab) -> Bool { tab.overflows_horizontally(css("html, .in-pane")) }

test "a laptop has a row for each entry, and all six columns for each day" {
  tab = open_saved(none)
  tab.resize(1265, 900)
  expect is_in_rows(tab, ".log") and not scrolls_sideways(tab)
  tab.click("Time sheets")
  expect texts(tab, ".days th") == all_columns + all_columns + all_columns
  expect is_in_rows(tab, ".days") and not scrolls_sideways(tab)
}

test "a small laptop shows each day's jobs" {
  tab = open_saved(none)
  tab.resize(1024, 900)
  tab.click("Time sheets")
  expect texts(tab, ".sheet .job") == [
    "Patient portal (34m)",
    "Booking API (1h 04m)",
    "Meetings (27m)",
    "Storefront (56m)",
    "Code review (18m)",
  ]
  expect not scrolls_sideways(tab)
}

const job_columns: List<Text> = ["Job", "Worked", "Billed", "In hours"]

// The crowded day's list by job.
fn job_cells() -> List<Text> {
  [
    "Portal".repeat(12),
    "10h 29m 09s",
    "10h 38m 38s",
    "10.64",
    "Support",
    "21m 02s",
    "21m 22s",
    "0.36",
  ]
}

// This has long names, long figures and a deep pile of interruptions.
fn open_crowded_day() -> BrowserTab {
  var book = after_taps([(at(-3, 10, second: 7), portal), (at(10, 29, second: 9), support)])
  for minute in 50..55 { book.tracker.tap(:interrupt, at(10, minute, second: 11)) }
  book.clients[0].name = "Hudson".repeat(12)
  book.clients[0].zone = "Europe/Kyiv"
  book.jobs[0].name = "Portal".repeat(12)
  open_with(book)
}

test "no window from 1024 pixels up loses a day's jobs, and none from 1280 loses a column" {
  set_time_limit(120s)
  scroll_bar = each(0, 17)
  tab = open_crowded_day()
  for window in 1024..=1600 by 32 {
    tab.resize(window - scroll_bar, 900)
    tab.click("Your day")
    expect not scrolls_sideways(tab)
    if window >= 1280 { expect is_in_rows(tab, ".log") }

    tab.click("Time sheets")
    cells = texts(tab, ".days td")
    for wanted in [
      "{"Portal".repeat(12)} (10h 29m 09s), Support (21m 02s)",
      "10h 50m 11s",
      "11h 00m",
    ] {
      expect cells.has(wanted)
    }

    expect not scrolls_sideways(tab) and not tab.overflows_horizontally(css(".sheet td"))
    expect is_in_rows(tab, ".days")
    headings = texts(tab, ".days th")
    expect headings == all_columns
      or (window < 1280 and headings == ["Their day", "Jobs", "Worked", "Billed"])
    expect is_in_rows(tab, ".by-job") and texts(tab, ".by-job th") == job_columns
  }
}

test "a phone has cards, upright or on its side" {
  tab = open_crowded_day()
  tab.resize(each(390, 812), 700)
  expect not is_in_rows(tab, ".log")
  tab.click("Time sheets")
  expect not is_in_rows(tab, ".days")
  expect texts(tab, ".days td") == ["Mon, Mar 1", "10h 50m 11s", "11h 00m"]
}

test "paper has all six columns" {
  tab = open_crowded_day()
  tab.click("Time sheets")
  tab.resize(718, 900)
  tab.set_printing(true)
  expect texts(tab, ".days th") == all_columns
}

test "the list by job is whole on a small phone, and on paper" {
  (width, is_printing) = each((320, false), (718, true))
  tab = open_crowded_day()
  tab.click("Time sheets")
  tab.resize(width, 700)
  tab.set_printing(is_printing)
  expect texts(tab, ".by-job h4") == ["By job"] and texts(tab, ".by-job td") == job_cells()
  expect not scrolls_sideways(tab) and not tab.overflows_horizontally(css(".by-job td"))
}
