// The clock: what's recorded, what's running, and what's on hold underneath it. Each way of
// changing it has a part of its own, and activity.stet has the rule for when an interruption began.
import json { Json }
import ./activity { Activity }
import ./span { Second, Span }
import ./timeline { Entry, JobId, Timeline, Work }

part tracker/taps, tracker/late_taps, tracker/corrections

// The entry that's still growing, as it's shown, corrected and saved.
pub data Running { work: Work, since: Second }
pub Running is Json

// An activity's turn on the clock. `since` is when it last started or resumed.
pub data Turn { activity: Activity, since: Second }

// Why a late tap or a correction wasn't made. `entry_changed` means that it was for an entry that's
// no longer there, as when another tab has changed it.
pub type Refusal = in_the_future | clock_is_behind | entry_changed

// The last item of `on_hold` is the top of the pile. `interruptions` is how many have been
// numbered.
pub type Tracker {
  pub readonly timeline: Timeline,
  pub readonly turn: Turn?,
  pub readonly on_hold: List<Activity>,
  pub readonly interruptions: Int,
}
  // The running work shares no second with the recorded work.
  claim if @turn is some(turn) { @timeline.end() <= turn.since }
  claim if @turn is some(turn) and turn.activity.began is some(began) { began <= turn.since }

pub fn Tracker.new() -> Tracker {
  Tracker { timeline: Timeline(), turn: none, on_hold: [], interruptions: 0 }
}

// Puts a saved tracker together again, unless its running work overlaps its timeline, or has run
// since before it began.
pub fn Tracker.resume(
  take timeline: Timeline,
  turn: Turn?,
  on_hold: [Activity],
  interruptions: Int,
) -> Tracker? {
  if turn is some(open) {
    if open.since < timeline.end() { return none }
    if open.activity.began is some(began) and open.since < began { return none }
  }

  Tracker { timeline, turn, on_hold, interruptions }
}

pub fn Tracker.running(self) -> Running? {
  claim result?.work == @turn?.activity.work and result?.since == @turn?.since

  @turn.map(turn => Running { work: turn.activity.work, since: turn.since })
}

// When the running work began, if it's an interruption.
pub spec fn Tracker.began(self) -> Second? { @turn?.activity.began }

// The work that's on hold, from the bottom up.
pub fn Tracker.pile(self) -> List<Work> { @on_hold.map(held => held.work) }

// The latest time that's on record.
pub fn Tracker.latest(self) -> Second { @turn?.since else @timeline.end() }

// The running work as far as it has got, unless it began this very second.
pub fn Tracker.open_entry(self, now: Second) -> Entry? {
  running = try @running()
  Entry { work: running.work, span: try Span.between(running.since, now), depth: @on_hold.size }
}

// The whole of each entry that has a second between two times, including the running one.
pub fn Tracker.entries_touching(self, start: Second, end: Second, now: Second) -> List<Entry> {
  claim timeline.are_in_order(result)
  claim every entry: Entry {
    result.has(entry)
      == ((@timeline.entries.has(entry) or @open_entry(now) == entry)
        and max(entry.span.start, start) < min(entry.span.end, end))
  }

  claim every second in start..end {
    every work: Work {
      timeline.gives(result, second, work) == @counts(second, work, now)
    }
  }

  var found = @timeline.entries.filter(it => max(it.span.start, start) < min(it.span.end, end))
  if @open_entry(now) is some(open) and open.part(start, end) is not none { found.push(open) }
  found
}

// Records the running work, and returns it.
fn Tracker.stop(edit self, now: Second) -> ignorable Activity? {
  ended = @open_entry(now)
  stopped = @turn.take()
  if ended is some(entry) { @timeline.append(entry) }
  stopped?.activity
}

fn Tracker.run(edit self, activity: Activity, since: Second) {
  proved require @timeline.end() <= since

  @turn = Turn { activity: activity.begun_by(since), since }
}

// Whether, as of now, the second counts toward the work.
pub spec fn Tracker.counts(self, second: Int, work: Work, now: Second) -> Bool {
  timeline.gives(@timeline.entries, second, work)
    or (@turn is some(turn) and turn.activity.work == work and turn.since <= second < now)
}

pub proof fn no_second_belongs_to_two_jobs(
  tracker: Tracker,
  second: Int,
  one: Work,
  other: Work,
  now: Second,
) {
  require tracker.counts(second, one, now) and tracker.counts(second, other, now)
  claim one == other
}
