// The clock: what's running, what's on hold underneath it, and what each tap does.
import ./span { Second, Span }
import ./timeline { Entry, JobId, Timeline, Work }

pub data Running { work: Work, since: Second }

pub type Tap =
  | start(JobId)  // Switches to a job, and leaves the rest of what's on hold there.
  | interrupt     // Puts the running work on hold, and starts an unnamed interruption.
  | pause         // Puts the running work on hold, and starts nothing.
  | back          // Resumes whatever was last put on hold.
  | finish        // Stops, and forgets what was on hold.

// The last item of `on_hold` is the top of the pile.
pub type Tracker {
  pub readonly timeline: Timeline,
  pub readonly running: Running?,
  pub readonly on_hold: List<Work>,
  interruptions: Int,
}
  // The running work shares no second with the recorded work.
  claim if @running is some(running) { @timeline.end() <= running.since }

pub fn Tracker.new() -> Tracker {
  Tracker { timeline: Timeline(), running: none, on_hold: [], interruptions: 0 }
}

// The latest time that's on record.
pub fn Tracker.latest(self) -> Second { @running?.since else @timeline.end() }

// The running work as far as it has got, unless it began this very second.
pub fn Tracker.open_entry(self, now: Second) -> Entry? {
  running = try @running
  Entry { work: running.work, span: try Span.between(running.since, now), depth: @on_hold.size }
}

pub fn Tracker.tap(edit self, tap: Tap, now: Second) {
  // No tap loses or rewrites time that has been worked.
  claim every second: Int {
    every work: Work {
      @counts(second, work, now) == (old self).counts(second, work, now)
    }
  }

  claim if tap is :start(job) { @running?.work == Work.job(job) }

  if not @accepts(tap) { return }

  // A device's clock can be set back, and the new work still mustn't start inside the old.
  since = max(now, @latest())
  stopped = @running?.work
  @stop(now)
  if tap is :interrupt | :pause and stopped is some(work) { @on_hold.push(work) }

  match tap {
    :start(job) => {
      @on_hold.retain(work => work != :job(job))
      @running = Running { work: :job(job), since }
    }
    :interrupt => {
      @interruptions += 1
      @running = Running { work: :unnamed(@interruptions), since }
    }
    :back => if @on_hold.pop() is some(work) { @running = Running { work, since } }
    :pause => {}
    :finish => @on_hold.clear()
  }
}

// Whether the tap would change anything.
pub fn Tracker.accepts(self, tap: Tap) -> Bool {
  match tap {
    :start(job) => @running?.work != Work.job(job)
    :interrupt => true
    :pause => @running is not none
    :back => not @on_hold.is_empty()
    :finish => @running is not none or not @on_hold.is_empty()
  }
}

fn Tracker.stop(edit self, now: Second) {
  ended = @open_entry(now)
  @running = none
  if ended is some(entry) { @timeline.append(entry) }
}

// Says which job an interruption was for. That covers every fragment of it, wherever it is.
pub fn Tracker.name(edit self, interruption: Int, job: JobId) {
  (from, to) = (Work.unnamed(interruption), Work.job(job))
  @timeline.reassign(from, to)
  @on_hold = @on_hold.map(work => if work == from { to } else { work })
  if edit @running is some(running) and running.work == from { running.work = to }
}

// Whether, as of now, the second counts toward the work.
spec fn Tracker.counts(self, second: Int, work: Work, now: Second) -> Bool {
  timeline.gives(@timeline.entries, second, work)
    or (@running is some(running) and running.work == work and running.since <= second < now)
}

// However deep the pile is, Back undoes one Interrupt or Pause.
pub proof fn back_resumes_what_was_underneath(
  before: Tracker,
  tap: Tap,
  at: Second,
  later: Second,
) {
  require before.running is not none and tap is :interrupt | :pause

  spec resumed = after(after(before, tap, at), :back, later)
  claim resumed.running?.work == before.running?.work and resumed.on_hold == before.on_hold
}

fn after(take tracker: Tracker, tap: Tap, now: Second) -> Tracker {
  tracker.tap(tap, now)
  tracker
}
