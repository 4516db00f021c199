import test_tabs
import ../helpers { after_taps, at, clock_of, open_saved, open_with, portal, texts }

with test_tabs

test "the sample can be cleared for good" {
  tab = open_saved(none)
  tab.click("Start my own")
  tab.click("Clear it")
  expect tab.is_visible("New client")
  tab.reload()
  expect tab.is_visible("Add a client") and not tab.is_visible("Start my own")
}

test "saved text that can't be read is reported, and isn't thrown away" {
  tab = open_saved("damaged")
  expect texts(tab, ".alert")[0].starts_with("What was saved here can't be read")
  tab.click("Interrupt")
  expect tab.stored(:unsent, "workday.unread") == "damaged"
}

test "a clock that's behind and an unknown zone are both reported" {
  var book = after_taps([(at(1, 50), portal), (at(2, 5), :pause), (at(12, 0), :back)])
  book.clients[0].zone = "Mars/Olympus"
  tab = open_with(book)
  expect texts(tab, ".alert") == [
    "This device's clock is behind the latest entry, so nothing is counted until it catches up.",
    "This browser doesn't know Mars/Olympus, so Hudson's days are counted in UTC.",
  ]
  expect clock_of(tab) == ["Portal", "0:00:00"]
  expect texts(tab, ".parts") == ["Split at their midnight: 10m on Sun + 5m on Mon"]
}
