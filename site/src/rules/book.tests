import ./span { Span }
import ./timeline { Entry }

type FewJobs = Int where 0 <= it <= 2
type Seconds = Int where 0 <= it <= 100

type Step =
  | start(FewJobs)
  | interrupt
  | pause
  | back
  | name(FewJobs)
  | power_cut(Seconds)
  | add(FewJobs, Seconds, Seconds)

fn play(step: Step, edit clock: Tracker, now: Second) {
  match step {
    :start(job) => clock.tap(:start(job), now)
    :interrupt => clock.tap(:interrupt, now)
    :pause => clock.tap(:pause, now)
    :back => clock.tap(:back, now)
    :name(job) => clock.name(clock.interruptions, job)
    :power_cut(ago) => clock.tap_late_and_return(:pause, now - ago, now)
    :add(job, ago, length) => if Span.between(now - ago - length, now - ago) is some(span) {
      clock.add_entry(Entry { work: :job(job), span }, now)
    }
  }
}

fn work_at(clock: Tracker, second: Int, now: Second) -> Work? {
  if clock.running() is some(running) and running.since <= second < now { return running.work }
  clock.timeline.entries.first_where(entry => entry.span.has(second))?.work
}

test "a client's bill matches a count of its seconds, one at a time" (
  steps: List<(Seconds, Step)>,
) {
  var book = Book {}
  for name in ["Even", "Odd"] {
    _ = book.add_client(Client {
      name,
      zone: "UTC",
      rounding: Rounding { direction: :up, minutes: 1 },
      color: :teal,
    })
  }

  for job in 0..3 { book.add_job(job % 2, "Job {job}") }
  var now = 200
  for (gap, step) in steps {
    play(step, edit book.tracker, now)
    now += gap
  }

  midnights: List<Second> = [190, 260, 330, 520]
  for i, day in book.bill(0, DayRun(0, midnights), now) {
    var worked = 0
    for second in midnights[i]..midnights[i + 1] {
      if work_at(book.tracker, second, now) is some(:job(0 | 2)) { worked += 1 }
    }

    expect (day.worked, day.billed) == (worked, worked.ceil_div(60) * 60)
  }
}
