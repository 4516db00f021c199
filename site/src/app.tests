import test_tabs { open_tab, wait }
import ./helpers { clock_of, open_saved, open_with, texts, two_clients }

with test_tabs

test "a first visit shows a sample that's in the middle of a call" {
  expect clock_of(open_saved(none)) == ["Meetings", "0:08:00", "Code review", "Patient portal"]
}

test "each client's own time is shown" {
  expect texts(open_with(two_clients()), ".their-time")
    == ["Mon 4:00 AM in New York", "Mon 10:00 PM in Auckland"]
}

test "interruptions nest, and Back unwinds them" {
  tab = open_with(two_clients())
  expect tab.is_disabled("Back") and tab.is_disabled("Pause")
  tab.click("Portal")
  wait(20s)
  tab.click("Interrupt")
  wait(5s)
  tab.click("Shop")
  expect clock_of(tab) == ["Shop", "0:00:05", "Portal"]
  tab.click("Interrupt")
  expect clock_of(tab) == ["Interruption", "0:00:00", "Shop", "Portal"]
  tab.click("Back")
  expect clock_of(tab) == ["Shop", "0:00:00", "Portal"]
  tab.click("Pause")
  expect clock_of(tab) == ["Paused", "0:00:00", "Shop", "Portal"]
  tab.click("Finish")
  expect clock_of(tab) == ["Nothing is running", "0:00:00"]
}

test "a double click interrupts once" {
  tab = open_with(two_clients())
  tab.click("Portal")
  tab.double_click("Interrupt")
  expect clock_of(tab) == ["Interruption", "0:00:00", "Portal"]
}

test "the clock outlasts a reload, and two tabs share it" {
  tab = open_with(two_clients())
  other = open_tab("/")
  tab.click("Portal")
  other.click("Interrupt")
  tab.click("Shop")
  wait(65s)
  tab.reload()
  expect clock_of(tab) == ["Shop", "0:01:05", "Portal"] and clock_of(other) == clock_of(tab)
  expect tab.title() == "0:01:05 · Shop"
}
