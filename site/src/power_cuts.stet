// What the page knows about power cuts: when it was last awake, and the questions that are open.
import browser
import json
import storage
import ./calendar
import ./rules/billing
import ./rules/questions { Questions }
import ./rules/span { Span }
import ./workday

// Tabs share this slot, but a killed browser can lose minutes of it, and more the larger the book
// is. So it's copied to a file, which waits for the disk. In the book's area, each check-in would
// copy the whole book too.
live record = storage.slot("presence", Questions {}, shows_notice: false)
const copy_key: Str = "presence.json"

// Until the copy has been read, the slot may be out of date.
var is_recovered = false

live running_since = if workday.book.is_sample { none } else { workday.book.tracker.running?.since }
live quarter_minute = workday.now / 15

// Some of these may have no time left in them.
pub live open = @record.value.open

// The one to ask about next.
pub live next_question = if @is_recovered {
  @open.last_where(it => it.end <= workday.now and counted_in(it) > 0)
} else {
  none
}

task recover {
  if await Storage.get_file(copy_key) is :found(file)
      and await Files.read_text(file) is some(text)
      and json.try_decode<Questions>(text) is some(copied) {
    @record.change(it => if copied.changes > it.changes { it = copy copied })
  }

  @is_recovered = true
}

task keep_copy {
  run while @is_recovered
  restart on @record.value

  // If this fails, the slot still has it all, and the next change tries again.
  _ = await Storage.set_file(copy_key, File([json.encode(@record.value)], copy_key))
}

task keep_checking_in {
  run while @is_recovered
  restart on @quarter_minute, @running_since

  check_in()
}

pub fn check_in() {
  // workday.now can be hours old in a tab that has just woken.
  (now, since) = (calendar.second_of(Clock.now()), @running_since)
  change(it => it.check_in(now, since))
}

pub fn read_again() { @record.read_again() }

fn change(make_change: pure fn(edit Questions)) {
  @record.change(it => {
    before = copy it
    make_change(edit it)
    if it != before { it.changes += 1 }
  })
}

// A question whose time was taken out in some other way is never asked about. If those piled up,
// the notice would search the whole book for each of them every second. This isn't for when the
// page opens, since after a kill the book is an older one at first.
pub fn forget_settled() {
  if not @is_recovered { return }

  all = copy @open
  for question in reverse all {
    if question.end > workday.now or counted_in(question) > 0 { return }
    dismiss(question)
  }
}

pub fn counted_in(question: Span) -> Int {
  entries = workday.book.tracker.entries_touching(question.start, question.end, workday.now)
  billing.total(billing.parts_between(entries, question.start, question.end))
}

pub fn dismiss(question: Span) { change(it => it.open.retain(other => other != question)) }

pub fn leave_out(worked: Span) { change(it => it.leave_out(worked)) }

pub fn drop_all() { change(it => it.open.clear()) }

pub fn bring_back(dropped: List<Span>) { change(it => it.open = dropped + it.open) }
