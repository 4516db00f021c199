// What the tables show in windows of each width. A test's browser has no scroll bar that takes up
// room, so a window of 1280 pixels that has one is tried as 1265.
import test_tabs { BrowserTab, css }
import ./helpers { open_saved, texts }

with test_tabs

const all_columns: List<Text> = ["Their day", "Jobs", "Fragments", "Worked", "Billed", "Rounding"]

// Whether every cell is under its column's heading, which it isn't on a card.
fn is_in_rows(tab: BrowserTab, panel: Str) -> Bool {
  columns = texts(tab, "{panel} th").size / tab.count(css(panel))
  if columns == 0 { return false }
  headings = tab.bounding_boxes(css("{panel} th"))[..columns].map(box => box.x)
  tab.bounding_boxes(css("{panel} td"))
    .chunks(columns)
    .all(row => row.map(box => box.x) == headings)
}

fn scrolls_sideways(tab: BrowserTab) -> Bool { tab.overflows_horizontally(css("html, .in-pane")) }

test "a laptop has a row for each entry, and all six columns for each day" {
  tab = open_saved(none)
  tab.resize(1265, 900)
  expect is_in_rows(tab, ".log") and not scrolls_sideways(tab)
  tab.click("Time sheets")
  expect texts(tab, ".sheet th") == all_columns + all_columns + all_columns
  expect is_in_rows(tab, ".sheet") and not scrolls_sideways(tab)
}

test "a small laptop shows each day's jobs" {
  tab = open_saved(none)
  tab.resize(1024, 900)
  tab.click("Time sheets")
  expect texts(tab, ".sheet .job") == [
    "Patient portal (34m)",
    "Booking API (1h 04m)",
    "Meetings (27m)",
    "Storefront (56m)",
    "Code review (18m)",
  ]
  expect not scrolls_sideways(tab)
}
