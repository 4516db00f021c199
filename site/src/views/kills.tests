// A killed browser can lose any amount of the text that it stored, though not a file. What was in
// `:unsent` comes back, but only after the page has opened. test/kills.py kills a real one.
import random
import test_tabs { BrowserTab, TabStorageArea, css, wait }
import ../helpers {
  after_taps, at, log_of, open_in_lviv, questions_of, save_elsewhere, save_late_tap, texts,
}

with test_tabs

type Stored = List<(TabStorageArea, Text, Text)>

fn stored_in(tab: BrowserTab) -> Stored {
  [TabStorageArea.local, :unsent].flat_map(
    area => tab.stored_keys(area)
      .map(key => (area, key, tab.stored(area, key) else panic("it was listed")))
  )
}

// Leaves just the text that had reached the disk.
fn kill(tab: BrowserTab, on_disk: Stored) {
  for (area, key, _) in stored_in(tab) { tab.store(area, key, none, is_heard: false) }
  for (area, key, text) in on_disk { tab.store(area, key, text, is_heard: false) }
  tab.close()
}

type Step = start | switch | finish | late_switch | keep | remove

fn take_step(tab: BrowserTab, step: Step) {
  match step {
    :start => tab.press("1")
    :switch => tab.press("2")
    :finish => tab.press("f")
    :late_switch => save_late_tap(tab, "I switched to Shop · Kiwi")
    :keep => if tab.count(css(".question")) > 0 { tab.click("I was working") }
    :remove => if tab.count(css(".question")) > 0 { tab.click(css(".question .primary")) }
  }
}

test "a browser that's killed asks what one that was closed would" {
  set_time_limit(5m)
  var rng = random.new(each(0..8))
  var closed = open_in_lviv(), killed = open_in_lviv(browser: "killed")
  for tab in [closed, killed] { save_elsewhere(tab, after_taps([(at(10, 0), :finish)])) }

  var on_disk = stored_in(killed)
  for tab in [closed, killed] { take_step(tab, :start) }
  for _ in 0..4 {
    for _ in 0..2 {
      if rng.below(4) == 0 { on_disk = stored_in(killed) }
      step = Step.all[rng.below(Step.all.size)]
      for tab in [closed, killed] { take_step(tab, step) }
      wait([2s, 20s][rng.below(2)])
    }

    book = killed.stored(:unsent, "workday")
    kill(killed, on_disk)
    closed.close()
    wait([1m, 25m, 25m][rng.below(3)])
    (closed, killed) = (open_in_lviv(), open_in_lviv(browser: "killed"))
    wait(2s)
    killed.store(:unsent, "workday", book)
    expect texts(killed, ".question") == texts(closed, ".question")
  }

  expect log_of(killed) == log_of(closed)
  expect questions_of(killed) == questions_of(closed)
}
