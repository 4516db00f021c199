// The times that the entry form shows are the times that it records, to the second.
import clock { FakeClock }
import test_tabs { BrowserTab }
import time
import ../calendar
import ../helpers { after_taps, log_of, open_entry, open_with, portal, shop, texts }
import ../rules/book { Client }
import ../rules/rounding { Rounding }
import ../rules/saved { Saved }
import ../rules/span { Second }
import ../rules/tracker { Tap }

// It's noon in Lviv on Friday, January 8, 2027.
with test_tabs, Clock = clock_at("2027-01-08T10:00:00Z")

fn instant(text: Str) -> Second {
  calendar.second_of(time.parse(text) else panic("that's a time"))
}

fn clock_at(text: Str) -> FakeClock { FakeClock { ms: instant(text) * 1000 } }

const three_taps: List<(Second, Tap)> = [
  (instant("2027-01-08T11:00:10+02:00"), portal),
  (instant("2027-01-08T11:20:27+02:00"), shop),
  (instant("2027-01-08T11:40:45+02:00"), :finish),
]

// Portal is Redwood's job here, and Shop is Alder's.
fn open_after(taps: [(Second, Tap)]) -> BrowserTab {
  var book = after_taps(taps)
  book.clients = [("Redwood", "America/Los_Angeles", 15), ("Alder", "Europe/London", 30)].map(
    ((name, zone, minutes)) => Client {
      name,
      zone,
      rounding: Rounding { direction: :up, minutes },
      color: :teal,
    }
  )
  open_with(book)
}

fn saved_in(tab: BrowserTab) -> Saved {
  saved.parse(tab.stored(:unsent, "workday") else "") else panic("the page has a saved book")
}

fn shown_times(tab: BrowserTab) -> List<Text> { [tab.value("Began"), tab.value("Ended")] }

// A field's parts, in the order that American English has them.
type Part = month | day | year | hour | minute | second

fn press_in_part(tab: BrowserTab, field: Str, part: Part, keys: [Str]) {
  tab.focus("Spent on")
  tab.focus(field)
  for _ in 0..Int(part) { tab.press("right") }
  for key in keys { tab.press(key) }
}

test "a finished entry's form shows its seconds" {
  tab = open_after(three_taps)
  open_entry(tab, "Shop")
  expect shown_times(tab) == ["2027-01-08T11:20:27", "2027-01-08T11:40:45"]
  tab.click("Cancel")
  open_entry(tab, "Portal")
  expect shown_times(tab) == ["2027-01-08T11:00:10", "2027-01-08T11:20:27"]
}

test "the running entry's form shows its seconds" {
  tab = open_after(three_taps[..2])
  open_entry(tab, "Shop")
  expect tab.value("Began") == "2027-01-08T11:20:27"
}

test "a wrong tap that's covered up to its shown end is billed nothing" {
  tab = open_after(three_taps)
  open_entry(tab, "Shop")
  end = tab.value("Ended")
  tab.click("Cancel")
  open_entry(tab, "Portal")
  tab.type("Ended", end)
  expect texts(tab, ".effect") == ["Shop · Alder −20m 18s", "Portal · Redwood +20m 18s"]
  tab.click("Save")
  tab.click("Time sheets")
  expect texts(tab, ".sheet h3") == ["Redwood"]
  expect texts(tab, ".sheet td")
    == ["Fri, Jan 8", "Portal (40m 35s)", "1", "40m 35s", "45m", "+4m 25s"]
}

test "stepping the minute leaves the seconds alone" {
  tab = open_after(three_taps)
  open_entry(tab, "Shop")
  press_in_part(tab, "Ended", :minute, ["up"])
  expect tab.value("Ended") == "2027-01-08T11:41:45"
  expect texts(tab, ".effect") == ["Shop · Alder +1m"]
  tab.press("down")
  expect tab.value("Ended") == "2027-01-08T11:40:45"
  expect texts(tab, ".preview") == ["No job's total changes."]
}

test "seconds that are typed stay, and are saved" {
  tab = open_after(three_taps)
  open_entry(tab, "Shop")
  press_in_part(tab, "Ended", :second, ["3", "0"])
  tab.focus("Began")
  expect tab.value("Ended") == "2027-01-08T11:40:30"
  expect texts(tab, ".effect") == ["Shop · Alder −15s"]
  tab.click("Save")
  expect log_of(tab) == ["Shop 20m 03s", "Portal 20m 17s"]
  open_entry(tab, "Shop")
  expect tab.value("Ended") == "2027-01-08T11:40:30"
}

test "seconds that are typed in a new entry stay, and are saved" {
  tab = open_after([])
  tab.click("Add entry")
  tab.type("Began", "2027-01-08T09:00:05")
  tab.type("Ended", "2027-01-08T09:10:50")
  tab.type("Spent on", "Shop · Alder")
  expect shown_times(tab) == ["2027-01-08T09:00:05", "2027-01-08T09:10:50"]
  tab.click("Save")
  expect log_of(tab) == ["Shop 10m 45s"]
}

test "an entry in the second of two hours from 03:00 shows its times, and keeps them"
    with Clock = clock_at("2026-10-25T10:00:00Z") {
  (start, end) = (instant("2026-10-25T01:10:20Z"), instant("2026-10-25T01:30:40Z"))
  tab = open_after([(start, shop), (end, :finish)])
  open_entry(tab, "Shop")
  expect shown_times(tab) == ["2026-10-25T03:10:20", "2026-10-25T03:30:40"]
  tab.type("Spent on", "Portal · Redwood")
  tab.click("Save")
  expect saved_in(tab).entries == [(:job(0), start, end, 0)]
}
