// Statements are compared with a plain model, which has an owner for each third of an hour.
import messages { Intl }
import ./calendar
import ./fake_zones { AllZones, rules_of }
import ./helpers { two_clients }
import ./rules/by_job { JobTotal }
import ./rules/correction { Correction }
import ./rules/ledger { Terms }
import ./rules/rounding { Direction, Rounding }
import ./rules/span { Span }
import ./rules/timeline { Entry }

with Intl = AllZones {}

// Los Angeles changes its clocks on March 8.
const places: List<Text> = [
  "America/Los_Angeles", "Australia/Sydney", "Pacific/Pago_Pago", "Pacific/Kiritimati",
]

const first_date = Date { year: 2026, month: 3, day: 3 }
const day_count = 12

// The slots begin two days after the first date, and the present is five days after that.
const slot_seconds = 1200
const slot_count = 5 * 72
const origin = 1_772_668_800
const present = origin + slot_count * slot_seconds

type Slot = Int where 0 <= it <= 359
type Length = Int where 1 <= it <= 40
type Place = Int where 0 <= it <= 3
type Job = Int where 0 <= it <= 2
type Day = Int where 1 <= it <= 7
type Minutes = Int where 1 <= it <= 90

// Job 1 is the other client's.
type Step =
  | work(Job, Slot, Length)
  | erase(Slot, Length)
  | move(Place)
  | round(Direction, Minutes)
  | issue(Day)
  | withdraw

// `billed` has a figure for each day, whether that was an ordinary row or an adjustment.
data Sent { last: Int, terms: Terms, ends: List<Int>, billed: List<Int> }

// `owners` has the client's job for each slot that went to one.
data Model { owners: List<Job?>, terms: Terms, sent: List<Sent> }

fn Model.sent_with(self, day: Int) -> Sent? { @sent.first_where(sent => day <= sent.last) }

fn Model.end_of(self, day: Int) -> Int {
  if @sent_with(day) is some(sent) { return sent.ends[day] }
  midnight = rules_of(@terms.zone).start_of_day(calendar.days_after(first_date, day + 1))
  max(calendar.second_of(midnight), @sent.last().map(sent => sent.ends[sent.last]) else 0)
}

fn Model.worked(self, day: Int, jobs: [Job] = [0, 2]) -> Int {
  (start, end) = (if day == 0 { 0 } else { @end_of(day - 1) }, @end_of(day))
  var seconds = 0
  for slot, owner in @owners {
    if owner is some(job) and jobs.has(job) and start <= origin + slot * slot_seconds < end {
      seconds += slot_seconds
    }
  }

  seconds
}

fn Model.due(self, day: Int) -> Int {
  (@sent_with(day)?.terms.rounding else @terms.rounding).apply(@worked(day))
}

fn Model.unbilled(self, day: Int) -> Int {
  @due(day) - @sent.sum(sent => sent.billed.get(day) else 0)
}

// Each job's worked and billed time. Of the client's two, the later in its form has any odd second.
fn Model.by_job(self) -> List<JobTotal> {
  var first = JobTotal { job: 0, worked: 0, billed: 0 }
  var second = JobTotal { job: 2, worked: 0, billed: 0 }
  for day in 0..day_count {
    (one, other) = (@worked(day, jobs: [0]), @worked(day, jobs: [2]))
    if one + other == 0 { continue }
    due = @due(day)
    first.worked += one
    first.billed += (due * one).floor_div(one + other)
    second.worked += other
    second.billed += (due * other).ceil_div(one + other)
  }

  both = if second.worked > first.worked { [second, first] } else { [first, second] }
  both.filter(total => total.worked > 0)
}

fn day_numbers(count: Int) -> List<Int> { List.filled_by(count, i => i) }

fn Model.waiting(self) -> List<Adjustment> {
  day_numbers(day_count)
    .filter(day => @sent_with(day) is not none and @unbilled(day) != 0)
    .map(day => Adjustment {
      day: first_date.day_number() + day,
      zone: @sent_with(day)?.terms.zone else "",
      billed: @unbilled(day),
    })
}

// Each day that isn't issued and has work, with its worked and billed time.
fn Model.ordinary(self, last: Int) -> List<(Int, Int, Int)> {
  day_numbers(last + 1)
    .filter(day => @sent_with(day) is none and @worked(day) > 0)
    .map(day => (first_date.day_number() + day, @worked(day), @unbilled(day)))
}

fn Model.refusal(self, last: Int) -> Refusal? {
  if @end_of(last) > present { return Refusal.not_over }
  if @sent.last() is some(latest) and last <= latest.last {
    return Refusal.already_issued(first_date.day_number() + latest.last)
  }

  if @ordinary(last).is_empty() and @waiting().is_empty() { return Refusal.nothing_to_bill }
  none
}

fn try_issuing(edit book: Book, edit model: Model, last: Int) {
  issue(edit book, 0, calendar.days_after(first_date, last), present) catch refusal {
    expect model.refusal(last) == refusal
    return
  }

  expect model.refusal(last) is none
  statement = book.clients[0].ledger.statements[model.sent.size]
  expect statement.adjustments == model.waiting()
  expect statement.items.map(it => (Int(it.day), Int(it.worked), Int(it.billed)))
    == model.ordinary(last)
  sent = Sent {
    last,
    terms: model.terms,
    ends: day_numbers(last + 1).map(day => model.end_of(day)),
    billed: day_numbers(last + 1).map(day => model.unbilled(day)),
  }

  model.sent.push(sent)
}

fn correct(edit book: Book, edit model: Model, job: Job?, slot: Slot, length: Length) {
  end = min(slot + length, slot_count)
  span = Span { start: origin + slot * slot_seconds, end: origin + end * slot_seconds }
  wanted: Correction = if job is some(id) {
    :add(Entry { work: :job(id), span })
  } else {
    :erase(span)
  }

  named = changed_by(wanted, book, present)
  before = day_numbers(day_count).map(day => model.worked(day))
  wanted.apply(edit book.tracker, present)
  model.owners[slot..end].fill(if job is some(0 | 2) { job } else { none })

  var changed = List<(ClientId, Int)>(), from = 0
  for at, sent in model.sent {
    if day_numbers(sent.last + 1)[from..].any(day => model.worked(day) != before[day]) {
      changed.push((0, at + 1))
    }

    from = sent.last + 1
  }

  expect named == changed
}

fn play(step: Step, edit book: Book, edit model: Model) {
  match step {
    :work(job, slot, length) => correct(edit book, edit model, job, slot, length)
    :erase(slot, length) => correct(edit book, edit model, none, slot, length)
    :move(place) => model.terms.zone = places[place]
    :round(direction, minutes) => model.terms.rounding = Rounding { direction, minutes }
    :issue(last) => try_issuing(edit book, edit model, last)
    :withdraw => {
      book.clients[0].ledger.withdraw()
      _ = model.sent.pop()
    }
  }

  (book.clients[0].zone, book.clients[0].rounding) = (model.terms.zone, model.terms.rounding)
}

// Most steps are followed by a statement for the next day, or few runs would have several.
test "statements, adjustments, previews and sheets match the model, whatever is corrected or changed" (
  steps: List<(Step, Step, Bool)>,
) {
  set_time_limit(120s)
  var book = two_clients()
  var model = Model {
    owners: List<Job?>.filled(slot_count, none),
    terms: book.clients[0].terms(),
    sent: [],
  }

  for i, (one, other, issues) in steps {
    // The model knows no names, and archives nothing, since neither may change a figure.
    edit job = book.jobs[i % 3]
    (job.name, job.is_archived) = ("Job {steps.size - i}", not job.is_archived)

    for step in [one, other] { play(step, edit book, edit model) }
    if issues {
      try_issuing(edit book, edit model, (model.sent.last()?.last else 1) + 1)
    }

    expect waiting(book, 0, present) == model.waiting()
    expect waiting(book, 1, present).is_empty()

    sheet = timesheet.Sheet.of(book, 0, Period { first: first_date, days: day_count }, present)
    expect sheet.lines.map(line => line.worked)
      == day_numbers(day_count).map(day => model.worked(day)).filter(worked => worked > 0)
    expect sheet.worked() == model.owners.count(it => it is not none) * slot_seconds
    expect sheet.by_job == model.by_job()
    expect sheet.billed()
      == book.clients[0].ledger.statements.sum(statement => statement.billed())
        + day_numbers(day_count).sum(day => model.unbilled(day))
  }
}

test "a last day that's far off is refused" {
  book = helpers.after_taps([(origin, helpers.portal), (origin + 60, :finish)])
  expect next(book, 0, Date { year: 9999, month: 12, day: 31 }, present) fails Refusal.not_over
  expect next(book, 0, Date { year: 0, month: 1, day: 1 }, present) fails Refusal.nothing_to_bill
}

test "work that's rounded down to nothing can be issued, and so can adjustments that cancel out" {
  var book = helpers.after_taps([(origin, helpers.portal), (origin + 60, :finish)])
  book.clients[0].rounding.direction = :down
  issue(edit book, 0, Date { year: 2026, month: 3, day: 5 }, present)
  var was = book.tracker.timeline.entries[0]
  for (day, start) in [(6, origin), (7, origin - 400 * 86_400)] {
    moved = Entry { ..was, span: Span { start, end: start + 900 } }
    book.tracker.replace_entry(was, moved, present)
    issue(edit book, 0, Date { year: 2026, month: 3, day }, present)
    was = moved
  }

  expect book.clients[0].ledger.statements.map(
    it => (it.items.size, it.adjustments.size, it.billed())
  ) == [(1, 0, 0), (0, 1, 900), (0, 2, 0)]
}

// If this fails, the CSVs of statements that people have sent would change too.
test "a statement's CSV has its days and then its adjustments, byte for byte" {
  statement = Statement {
    client: "Сова",
    terms: Terms { zone: "Australia/Sydney", rounding: Rounding { direction: :up, minutes: 10 } },
    last: 20_821,
    items: [Item { day: 20_819, jobs: "Portal (5m), Support (1s)", worked: 301, billed: 600 }],
    adjustments: [
      Adjustment { day: 20_816, zone: "America/Los_Angeles", billed: 900 },
      Adjustment { day: 20_817, zone: "America/Los_Angeles", billed: -4200 },
    ],
  }

  expect to_csv(statement).split_text("\r\n").list() == [
    "\u{feff}Client,Date,Time zone,Jobs,Worked,Billed,Billed hours",
    `Сова,2027-01-01,Australia/Sydney,"Portal (5m), Support (1s)",0:05:01,0:10:00,0.1667`,
    "Сова,2026-12-29,America/Los_Angeles,Adjustment,,0:15:00,0.2500",
    `"Сова","2026-12-30","America/Los_Angeles","Adjustment","","−1:10:00","-1.1667"`,
    `"Сова","Total","","","0:05:01","−0:45:00","-0.7500"`,
    "",
  ]
}
