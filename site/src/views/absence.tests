import json
import test_tabs { BrowserTab, css, wait }
import ../helpers { after_taps, at, log_of, open_in_lviv, open_with, portal, texts }

with test_tabs

fn back_after(time: Duration) -> BrowserTab {
  open_with(after_taps([(at(10, 0), portal)])).close()
  wait(time)
  open_in_lviv()
}

test "the time that the page was off can be removed with one tap" {
  tab = back_after(23m)
  expect texts(tab, ".absence p") == [
    "A power cut? This page was closed or asleep from 11:00 AM to 11:23 AM, and the clock kept counting.",
  ]
  wait(4s)
  tab.click("Remove 23m")
  expect log_of(tab) == ["Portal 4s", "Portal 1h 00m"] and tab.count(css(".absence")) == 0
}

test "the question outlasts a reload, and the time can be kept" {
  tab = back_after(23m)
  tab.reload()
  tab.click("I was working")
  expect log_of(tab) == ["Portal 1h 23m"] and tab.count(css(".absence")) == 0
}

test "work from before the clock fell behind isn't taken for a power cut when it catches up" {
  open_with(after_taps([(at(10, 0), portal), (at(12, 0), :pause), (at(11, 0), :back)])).close()
  wait(90m)
  tab = open_in_lviv()
  tab.click(css(".absence .primary"))
  expect log_of(tab) == ["Portal 2h 00m"]
}

test "a night that the clock ran through is still asked about after the next one" {
  back_after(16h).close()
  wait(30h)
  tab = open_in_lviv()
  tab.click("Remove 30h 00m")
  tab.click("Remove 16h 00m")
  tab.click("Time sheets")
  expect texts(tab, ".totals dd") == ["1h 00m", "1h 00m", "1.00"]
}

test "an absence that began a week ago gives its date" {
  tab = back_after(24h * 7)
  expect texts(tab, ".absence p")[0].contains("from Mon, Mar 1, 11:00 AM to 11:00 AM")
}

test "an absence is forgotten once its time has been taken out in another way" {
  tab = back_after(23m)
  tab.click("Power cut or missed tap…")
  tab.click("30 minutes ago")
  tab.click("Save")
  expect tab.count(css(".absence")) == 0
  tab.reload()
  expect tab.stored(:local, "presence") == json.encode(Presence {})
}

test "a call that was taken during a power cut isn't removed along with it" {
  tab = back_after(23m)
  tab.click("Power cut or missed tap…")
  tab.type("What happened?", "I switched to Shop · Kiwi")
  tab.click("Save")
  tab.click(css(".absence .primary"))
  expect log_of(tab) == ["Shop 10m", "Portal 1h 00m"]
}
