import test_tabs { css, wait }
import ../helpers { after_taps, at, log_of, open_with, portal, shop, texts }

with test_tabs

test "the log is newest first, and says how an entry was split" {
  tab = open_with(after_taps([
    (at(-1, 50), shop),
    (at(6, 40), portal),
    (at(7, 5, second: 30), :pause),
    (at(10, 0), :back),
  ]))
  expect log_of(tab) == ["Portal 1h 00m", "Portal 25m 30s", "Shop 6h 50m"]
  expect texts(tab, ".times") == ["10:00 AM – now", "6:40 AM – 7:05 AM", "Sun 11:50 PM – 6:40 AM"]
  expect texts(tab, ".parts") == ["Split at their midnight: 20m on Sun + 5m 30s on Mon"]
}

test "an interruption can be named afterward, and that covers all its fragments" {
  tab = open_with(after_taps([
    (at(10, 0), portal),
    (at(10, 10), :interrupt),
    (at(10, 13), :interrupt),
    (at(10, 15), :back),
    (at(10, 20), :finish),
  ]))
  tab.click(test_tabs.in_row("5m", "Who was it for?"))
  tab.click("Shop · Kiwi")
  expect log_of(tab) == ["Shop 5m", "Interruption 2m", "Shop 3m", "Portal 10m"]
}

test "tapping the job on hold resumes it, and doesn't give it the interruption" {
  tab = open_with(after_taps([(at(10, 0), portal), (at(10, 50), :interrupt)]))
  tab.click("Resume Portal")
  wait(2s)
  expect log_of(tab) == ["Portal 2s", "Interruption 10m", "Portal 50m"]
}

test "an entry that ends on its client's midnight isn't called split" {
  tab = open_with(after_taps([(at(6, 40), portal), (at(7, 0), :finish)]))
  expect log_of(tab) == ["Portal 20m"] and tab.count(css(".parts")) == 0
}
