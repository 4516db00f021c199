// Adding, changing and removing entries by hand. The same work stays on hold through all of these.
part of tracker

// Gives the entry its span, which is trimmed from its neighbors and from the running work.
pub fn Tracker.add_entry(edit self, entry: Entry, now: Second) {
  claim succeeds == (entry.span.end <= now)
  claim @carries_on_from(old self, now)
  claim if fails { identical(self, old self) }
  claim if succeeds {
    every second: Int {
      every work: Work {
        @counts(second, work, now)
          == if entry.span.has(second) {
            work == entry.work
          } else {
            (old self).counts(second, work, now)
          }
      }
    }
  }

  @erase(entry.span, now)
  @timeline.put(entry)
  @backdate(entry, entry.span.start)
}

// Any interruption that the entry may be a part of is taken to have begun by `start`.
fn Tracker.backdate(edit self, entry: Entry, start: Second) {
  if edit @turn is some(turn) { turn.activity = turn.activity.with_entry(entry, start) }
  @on_hold = @on_hold.map(held => held.with_entry(entry, start))
}

// Leaves the span to nobody.
pub fn Tracker.erase(edit self, span: Span, now: Second) {
  claim succeeds == (span.end <= now)
  claim @carries_on_from(old self, now)
  claim @began() == old @began() and @on_hold == old @on_hold
  claim if fails { identical(self, old self) }
  claim if succeeds {
    every second: Int {
      every work: Work {
        @counts(second, work, now)
          == ((old self).counts(second, work, now) and not span.has(second))
      }
    }
  }

  if span.end > now { fail Refusal.in_the_future }

  // The running work is recorded as far as the span reaches, and can then be trimmed like the rest.
  if @open_entry(span.end) is some(so_far) {
    if edit @turn is some(turn) { turn.since = so_far.span.end }
    @timeline.append(so_far)
  }

  @timeline.erase(span)
}

pub fn Tracker.remove_entry(edit self, entry: Entry) {
  claim succeeds == (old @timeline).entries.has(entry)
  claim @turn == old @turn and @on_hold == old @on_hold
  claim if fails { identical(self, old self) }
  claim if succeeds {
    every second: Int {
      every work: Work {
        timeline.gives(@timeline.entries, second, work)
          == (timeline.gives((old @timeline).entries, second, work) and not entry.span.has(second))
      }
    }
  }

  if not @timeline.entries.has(entry) { fail Refusal.entry_changed }
  @timeline.erase(entry.span)
}

pub fn Tracker.replace_entry(edit self, entry: Entry, corrected: Entry, now: Second) {
  claim succeeds == (corrected.span.end <= now and (old @timeline).entries.has(entry))
  claim @carries_on_from(old self, now)
  claim if fails { identical(self, old self) }
  claim if succeeds {
    every second: Int {
      every work: Work {
        @counts(second, work, now)
          == if corrected.span.has(second) {
            work == corrected.work
          } else {
            (old self).counts(second, work, now) and not entry.span.has(second)
          }
      }
    }
  }

  if corrected.span.end > now { fail Refusal.in_the_future }
  @remove_entry(entry)
  @backdate(entry, corrected.span.start)
  @add_entry(corrected, now)
}

// Corrects what's running, or when it began. An earlier start trims the entries before it.
pub fn Tracker.replace_running(edit self, was: Running, corrected: Running, now: Second) {
  claim if fails { identical(self, old self) } else { @running() == corrected }
  claim succeeds
    == (old @running() == was and corrected.since <= now and (old @timeline).end() <= now)
  claim every second in 0..min(was.since, corrected.since) {
    every work: Work {
      @counts(second, work, now) == (old self).counts(second, work, now)
    }
  }

  claim @on_hold == old @on_hold
  claim if succeeds {
    @began() == (old @began()).map(began => min(began, corrected.since))
  }

  // A later start leaves the seconds that it gives up to nobody.
  claim if succeeds {
    every second: Int {
      every work: Work {
        @counts(second, work, now)
          == if corrected.since <= second < now {
            work == corrected.work
          } else {
            second < was.since and (old self).counts(second, work, now)
          }
      }
    }
  }

  turn = @turn else fail Refusal.entry_changed
  if @running() != was { fail Refusal.entry_changed }
  if corrected.since > now { fail Refusal.in_the_future }
  if @timeline.end() > now { fail Refusal.clock_is_behind }
  if Span.between(corrected.since, now) is some(span) { @timeline.erase(span) }
  @run(turn.activity.spent_on(corrected.work), corrected.since)
}

// Whether the same work is on hold, and the same work gets each second from now on. An
// interruption may have been given an earlier start.
spec fn Tracker.carries_on_from(self, before: Tracker, now: Second) -> Bool {
  @running()?.work == before.running()?.work
    and @pile() == before.pile()
    and activity.is_no_later(@began(), before.began())
    and (every i, held in @on_hold { activity.is_no_later(held.began, before.on_hold[i].began) })
    and (@running() is none or max(@latest(), now) == max(before.latest(), now))
}
