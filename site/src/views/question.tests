import json
import test_tabs { BrowserTab, css, wait }
import ../helpers {
  after_taps, at, clock_at, draft_late_tap, interruption, log_of, lviv_time, offer_of, open_entry,
  open_in_lviv, open_with, portal, power_cut, reopen_after, save_late_tap, support, texts,
}
import ../rules/questions { Questions }

with test_tabs

fn open_on_portal() -> BrowserTab { open_with(after_taps([(at(10, 0), portal)])) }

test "the time that the page was off can be removed with one tap" {
  tab = reopen_after(open_on_portal(), 23m)
  expect texts(tab, ".question p") == [
    "A power cut? This page was closed or asleep from 11:00 AM to 11:23 AM, and the clock kept counting.",
  ]
  wait(4s)
  tab.click("Remove 23m")
  expect log_of(tab) == ["Portal 4s", "Portal 1h 00m"] and tab.count(css(".question")) == 0
}

test "the question outlasts a reload, and the time can be kept" {
  tab = reopen_after(open_on_portal(), 23m)
  tab.reload()
  tab.click("I was working")
  expect log_of(tab) == ["Portal 1h 23m"] and tab.count(css(".question")) == 0
}

test "work from before the clock fell behind isn't taken for a power cut when it catches up" {
  book = after_taps([(at(10, 0), portal), (at(12, 0), :pause), (at(11, 0), :back)])
  tab = reopen_after(open_with(book), 90m)
  tab.click(css(".question .primary"))
  expect log_of(tab) == ["Portal 2h 00m"]
}

test "a night that the clock ran through is still asked about after the next one" {
  tab = reopen_after(reopen_after(open_on_portal(), 16h), 30h)
  tab.click("Remove 30h 00m")
  tab.click("Remove 16h 00m")
  tab.click("Time sheets")
  expect texts(tab, ".totals dd") == ["1h 00m", "1h 00m", "1.00"]
}

test "a cut that began a week ago gives its date" {
  tab = reopen_after(open_on_portal(), 24h * 7)
  expect texts(tab, ".question p")[0].contains("from Mon, Mar 1, 11:00 AM to 11:00 AM")
}

test "a question is forgotten once its time has been taken out in another way"
    with Clock = clock_at(lviv_time("2027-03-01T23:36")) {
  set_time_limit(120s)
  tab = reopen_after(open_on_portal(), 23m)
  save_late_tap(tab, power_cut, minutes_ago: 30)
  expect tab.count(css(".question")) == 0
  tab.reload()

  // That's at midnight, or at the next change.
  if each(false, true) { wait(61s) } else { tab.click("Finish") }
  stored = json.decode<Questions>(tab.stored(:local, "presence") else "")
  expect stored.last_seen is none and stored.open.is_empty()
}

test "after a reload, work for all of a cut that was taken out isn't asked about" {
  tab = reopen_after(open_on_portal(), 23m)
  save_late_tap(tab, power_cut, minutes_ago: 30)
  tab.reload()
  tab.click("Add entry")
  tab.type("Spent on", "Shop · Kiwi")
  tab.click("Save")
  expect log_of(tab) == ["Shop 30m", "Portal 53m"] and tab.count(css(".question")) == 0
}

test "what an earlier version of the page knew is still asked about" {
  tab = open_with(after_taps([(at(8, 0), portal)]))
  earlier = `"absences":[{"start":` + "{at(9, 0)}" + `,"end":` + "{at(9, 20)}" + `}]}`
  tab.store(:local, "presence", "\{\"last_seen\":{at(10, 30)},{earlier}", is_heard: false)
  tab.store_file("presence.json", none)
  tab.reload()
  tab.click("Remove 30m")
  tab.click("Remove 20m")
  expect log_of(tab) == ["Portal 1h 10m", "Portal 1h 00m"]
}

test "a copy that's out of date or damaged doesn't bring back a question" {
  set_time_limit(120s)
  tab = reopen_after(open_on_portal(), 23m)
  copied = tab.stored_file("presence.json") else panic("the page has checked in")
  tab.click("I was working")
  tab.store_file("presence.json", each(copied.text(), "damaged").bytes)
  tab.reload()
  wait(1s)
  expect log_of(tab) == ["Portal 1h 23m 01s"] and tab.count(css(".question")) == 0
}

test "an answer in one tab holds while both go on checking in" {
  set_time_limit(120s)
  (tab, other) = (reopen_after(open_on_portal(), 23m), open_in_lviv())
  expect offer_of(other) == ["Remove 23m"]
  tab.click("I was working")
  wait(40s)
  tab.close()
  other.store(:local, "presence", none, is_heard: false)
  reopened = reopen_after(other, 10m)
  reopened.click("Remove 10m 10s")
  expect reopened.count(css(".question")) == 0
}

test "a call that was taken during a power cut isn't removed along with it" {
  tab = reopen_after(open_on_portal(), 23m)
  save_late_tap(tab, "I switched to Shop · Kiwi")
  tab.click(css(".question .primary"))
  expect log_of(tab) == ["Shop 10m", "Portal 1h 00m"]
}

type ByHand =
  | late_switch
  | late_interruption
  | late_and_over
  | new_entry
  | old_entry
  | running_entry

// Records ten minutes of work between 11:00 and 11:23. Some ways use the job that was left running.
fn record_ten_minutes(tab: BrowserTab, way: ByHand) {
  match way {
    :late_switch => draft_late_tap(tab, what: "I switched to Portal · Hudson")
    :late_interruption => draft_late_tap(tab, what: interruption)
    :late_and_over => draft_late_tap(tab, what: interruption, is_over: true)
    :new_entry | :old_entry => {
      if way == :new_entry { tab.click("Add entry") } else { open_entry(tab, "Support") }
      tab.type("Spent on", "Portal · Hudson")
      tab.type("Began", "2027-03-01T11:02")
      tab.type("Ended", "2027-03-01T11:12")
    }
    :running_entry => {
      tab.click("Shop")
      wait(1s)
      open_entry(tab, "Shop")
      tab.type("Began", "2027-03-01T11:13:01")
    }
  }

  tab.click("Save")
}

test "however work in a power cut is recorded, removing the cut takes all the rest and no more" {
  set_time_limit(120s)
  tab = reopen_after(open_with(after_taps([(at(9, 50), support), (at(10, 0), portal)])), 23m)
  way = each(ByHand.all)
  record_ten_minutes(tab, way)
  while tab.count(css(".question")) > 0 { tab.click(css(".question .primary")) }

  // The old entry was moved, so it adds nothing.
  expect texts(tab, ".summary")[0]
    .starts_with(if way == :old_entry { "1h 10m worked" } else { "1h 20m worked" })
}

test "correcting an entry that runs right through a power cut leaves the question open" {
  tab = reopen_after(open_on_portal(), 23m)
  open_entry(tab, "Portal")
  tab.type("Spent on", "Shop · Kiwi")
  tab.click("Save")
  tab.click("Remove 23m")
  expect log_of(tab) == ["Shop 1h 00m"]
}

test "a double click answers just the question that was showing" {
  set_time_limit(120s)
  tab = reopen_after(reopen_after(open_on_portal(), 2h), 23m)
  tab.double_click(each("Remove 23m", "I was working"))
  expect offer_of(tab) == ["Remove 2h 00m"]
}
