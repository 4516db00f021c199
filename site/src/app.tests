import test_tabs { css, open_tab, wait }
import ./helpers {
  after_taps, at, clock_at, clock_of, log_of, lviv_time, open_saved, open_with, portal, table_rows,
  texts, two_clients,
}
import ./redwood { redwood_and_alder }

with test_tabs

test "a first visit shows a sample that's in the middle of a call" {
  expect clock_of(open_saved(none)) == ["Meetings", "0:08:00", "Code review", "Patient portal"]
}

test "the example in README.md runs as it's shown" {
  set_time_limit(120s)
  tab = open_saved(none)
  for button in ["Start my own", "Clear it"] { tab.click(button) }
  for (field, typed) in [("Name", "Redwood"), ("Time zone", "Los Angeles"), ("Job 1", "Portal")] {
    tab.type(field, typed)
  }

  tab.click("Another job")
  tab.type("Job 2", "Calls")
  for button in ["Save", "Portal"] { tab.click(button) }
  wait(1m)
  for button in ["Interrupt", "Calls"] { tab.click(button) }
  wait(1m)
  tab.click("Back")
  wait(1m)
  for button in ["Finish", "Time sheets"] { tab.click(button) }
  expect texts(tab, ".totals dd") == ["3m", "15m", "0.25"]
  expect table_rows(tab, ".by-job", 4) == ["Portal | 2m | 10m | 0.17", "Calls | 1m | 5m | 0.08"]
  expect tab.is_visible("Rounding each fragment instead would have billed 45m.")
}

test "each client's own time is shown" {
  expect texts(open_with(two_clients()), ".their-time")
    == ["Mon 4:00 AM in New York", "Mon 10:00 PM in Auckland"]
}

test "interruptions nest, and Back unwinds them" {
  tab = open_with(two_clients())
  expect tab.is_disabled("Back") and tab.is_disabled("Pause")
  tab.click("Portal")
  wait(20s)
  tab.click("Interrupt")
  wait(5s)
  tab.click("Shop")
  expect clock_of(tab) == ["Shop", "0:00:05", "Portal"]
  tab.click("Interrupt")
  expect clock_of(tab) == ["Interruption", "0:00:00", "Shop", "Portal"]
  tab.click("Back")
  expect clock_of(tab) == ["Shop", "0:00:00", "Portal"]
  tab.click("Pause")
  expect clock_of(tab) == ["Paused", "0:00:00", "Shop", "Portal"]
  tab.click("Finish")
  expect clock_of(tab) == ["Nothing is running", "0:00:00"]
}

test "a double click interrupts once" {
  tab = open_with(two_clients())
  tab.click("Portal")
  tab.double_click("Interrupt")
  expect clock_of(tab) == ["Interruption", "0:00:00", "Portal"]
}

test "the clock outlasts a reload, and two tabs share it" {
  set_time_limit(120s)
  tab = open_with(two_clients())
  other = open_tab("/")
  tab.click("Portal")
  other.click("Interrupt")
  tab.click("Shop")
  wait(65s)
  tab.reload()
  expect clock_of(tab) == ["Shop", "0:01:05", "Portal"] and clock_of(other) == clock_of(tab)
  expect tab.title() == "0:01:05 · Shop"
}

test "Undo takes back a wrong tap, as if the first job had never stopped" {
  tab = open_with(two_clients())
  expect tab.is_disabled("Undo")
  tab.click("Portal")
  wait(3s)
  tab.click("Shop")
  wait(2s)
  tab.click("Shop")
  tab.click("Undo")
  expect log_of(tab) == ["Portal 5s"]
  tab.click("Redo")
  expect log_of(tab) == ["Shop 2s", "Portal 3s"]
}

test "Undo goes back 50 steps" with Clock = clock_at(lviv_time("2027-01-04T11:00")) {
  set_time_limit(5m)
  tab = open_with(redwood_and_alder())
  tab.click("Portal")
  for minute in 1..=50 {
    wait(1m)
    tab.click(if minute % 2 == 0 { "Portal" } else { "Booking" })
  }

  for _ in 0..50 {
    expect tab.is_enabled("Undo")
    tab.click("Undo")
  }

  expect tab.is_disabled("Undo")
  expect clock_of(tab) == ["Portal", "0:50:00"] and log_of(tab) == ["Portal 50m"]
}

test "Undo can't erase what another tab has done" {
  tab = open_with(two_clients())
  tab.click("Portal")
  expect tab.is_enabled("Undo")
  open_tab("/").click("Shop")
  expect tab.is_disabled("Undo")
}

test "the keys follow the board's order, and one that's held down counts once" {
  tab = open_with(two_clients())
  tab.press("2")
  tab.key_down("i")
  tab.key_repeat("i")
  tab.key_up("i")
  tab.press("3")
  expect clock_of(tab) == ["Shop", "0:00:00", "Support"]
  tab.press("b")
  expect clock_of(tab) == ["Support", "0:00:00"]
  tab.press("?")
  expect tab.is_visible("Shop · Kiwi")
}

test "every screen fits a small phone, even with long names" {
  var book = after_taps([(at(0, 10, second: 7), portal)])
  book.clients[0].name = "Hudson".repeat(12)
  book.jobs[0].name = "Portal".repeat(12)
  tab = open_with(book)
  tab.resize(340, 700)
  for name in ["Your day", "Time sheets", "Clients"] {
    tab.click(name)
    expect not tab.overflows_horizontally(css("html"))
  }
}

test "random use never breaks the page" {
  set_time_limit(3m)
  open_saved(none).run_random_steps(150)
}

test "when storage is full, the page says so and the clock goes on" {
  tab = open_with(two_clients())
  tab.set_storage_full(true)
  tab.click("Portal")
  wait(2s)
  tab.click("Interrupt")
  expect tab.is_visible("Your changes couldn't be saved on this device.")
  expect log_of(tab) == ["Portal 2s"]
}

test "work that couldn't be saved is warned of until it is, and the page asks before it's lost" {
  tab = open_with(two_clients())
  tab.set_storage_full(true)
  tab.click("Portal")
  expect not tab.is_visible("Dismiss")
  has_room = each(false, true)
  tab.set_storage_full(not has_room)
  tab.click("Shop")
  expect tab.is_visible("Your changes couldn't be saved on this device.") == not has_room
  tab.reload()
  expect tab.browser_messages().has("Leave site?") == not has_room
}

test "the page works with 30,000 entries" {
  set_time_limit(3m)
  var book = two_clients()
  for i in reverse 0..30_000 { book.tracker.tap(:start(i % 3), at(10, 50) - i * 600) }
  tab = open_with(book)
  tab.click("Interrupt")
  wait(5s)
  tab.click("Back")
  expect texts(tab, ".summary") == ["11h 00m 05s worked, in 67 fragments"]
  tab.click("Time sheets")
  expect texts(tab, ".by-job .name, .by-job strong")
    == ["Portal", "1h 22m 30s", "Support", "1h 22m 30s", "Shop", "7h 18m"]
}
