// What a late interruption or break leaves on hold.
import json
import test_tabs { BrowserTab }
import ../helpers {
  after_taps, at, clock_at, clock_of, interruption, log_of, open_entry, open_saved, open_with,
  portal, power_cut, reopen_after, save_late_tap, shop,
}
import ../rules/saved { Saved }

// It's 10:06 on the helpers' Monday.
with test_tabs, Clock = clock_at(at(10, 6))

fn open_during_a_call() -> BrowserTab {
  open_with(after_taps([(at(9, 0), portal), (at(10, 5), :interrupt)]))
}

test "after a call that was tapped late, Back goes to the job that it interrupted" {
  set_time_limit(120s)
  var tab = open_during_a_call()
  tab.click("Shop")
  save_late_tap(tab, interruption, minutes_ago: 6)
  expect clock_of(tab) == ["Interruption", "0:06:00", "Portal"]
  tab.click("Shop")
  tab = reopen_after(tab, 14m)
  tab.click("Back")
  tab = reopen_after(tab, 40m)
  tab.click("Finish")
  expect log_of(tab) == ["Portal 40m", "Shop 20m", "Portal 1h 00m"]
}

test "a call that began during a late break isn't held" {
  tab = open_during_a_call()
  save_late_tap(tab, power_cut, minutes_ago: 6)
  expect clock_of(tab) == ["Paused", "0:00:00", "Portal"] and log_of(tab) == ["Portal 1h 00m"]
  tab.click("Back")
  expect clock_of(tab) == ["Portal", "0:00:00"]
}

test "a call runs on after a late break that's over" {
  tab = open_during_a_call()
  save_late_tap(tab, power_cut, minutes_ago: 6, is_over: true)
  expect clock_of(tab) == ["Interruption", "0:00:00", "Portal"]
}

test "a call is held if it began before the late tap's moment, and not if it began at it" {
  set_time_limit(120s)
  tab = reopen_after(open_with(after_taps([(at(9, 0), portal), (at(10, 0), :interrupt)])), 4m)
  save_late_tap(tab, interruption, minutes_ago: 9)
  expect clock_of(tab) == ["Interruption", "0:09:00", "Interruption", "Portal"]
  expect log_of(tab) == ["Interruption 9m", "Interruption 1m", "Portal 1h 00m"]
  tab.click("Undo")
  save_late_tap(tab, interruption, minutes_ago: 10)
  expect clock_of(tab) == ["Interruption", "0:10:00", "Portal"]
}

test "later calls leave the pile after a reload too, and Undo brings them back" {
  var book = after_taps([
    (at(9, 0), portal),
    (at(9, 30), :interrupt),
    (at(10, 2), :interrupt),
    (at(10, 4), :interrupt),
  ])
  book.tracker.name(1, 1)
  tab = open_with(book)
  tab.reload()
  save_late_tap(tab, interruption, minutes_ago: 6)
  expect clock_of(tab) == ["Interruption", "0:06:00", "Shop", "Portal"]
  expect log_of(tab) == ["Interruption 6m", "Shop 30m", "Portal 30m"]
  tab.click("Undo")
  expect clock_of(tab) == ["Interruption", "0:02:00", "Interruption", "Shop", "Portal"]
}

test "a job that was started by its own button is held, though it has no time left" {
  tab = open_with(after_taps([(at(9, 0), portal), (at(10, 5), shop)]))
  save_late_tap(tab, power_cut, minutes_ago: 6)
  expect clock_of(tab) == ["Paused", "0:00:00", "Shop"] and log_of(tab) == ["Portal 1h 00m"]
}

test "a call that was corrected to begin before the moment is held" {
  tab = open_during_a_call()
  tab.click("Shop")
  open_entry(tab, "Shop")
  tab.type("Began", "2027-03-01T09:55")
  tab.click("Save")
  save_late_tap(tab, power_cut, minutes_ago: 6)
  expect clock_of(tab) == ["Paused", "0:00:00", "Shop", "Portal"]
  expect log_of(tab) == ["Shop 5m", "Portal 55m"]
}

test "a call from a book that didn't save its start is held, but a newer one isn't" {
  current = Saved.of(after_taps([(at(9, 0), portal), (at(10, 5), :interrupt)]))
  tab = open_saved(json.encode(Saved { ..current, began: none, held_began: [] }))
  tab.click("Interrupt")
  tab.click("Shop")
  save_late_tap(tab, power_cut, minutes_ago: 6)
  expect clock_of(tab) == ["Paused", "0:00:00", "Interruption", "Portal"]
}
