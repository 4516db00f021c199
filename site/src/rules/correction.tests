// Corrections are compared with a list that has an owner for each second.
type Tick = Int where 0 <= it <= 20
type FewJobs = Int where 0 <= it <= 2
type Kind = switch | switch_and_return | add | erase | replace | remove | replace_running

const now = 20

data Model { owners: List<Work?>, running: Work }

fn Model.give(edit self, start: Int, end: Int, owner: Work?) {
  for second in start..end { @owners[second] = owner }
}

// Makes the change in the model, and returns the correction that should do the same.
fn Model.correct(
  edit self,
  clock: Tracker,
  kind: Kind,
  job: timeline.JobId,
  span: Span,
) -> Correction? {
  work = Work.job(job)
  entry = clock.timeline.entries.first_where(it => it.span.has(span.start))
  match kind {
    :switch => {
      @give(span.start, now, work)
      @running = work
      Correction.tap_late(:start(job), span.start)
    }
    :switch_and_return => {
      @give(span.start, now, work)
      Correction.tap_late_and_return(:start(job), span.start)
    }
    :add => {
      @give(span.start, span.end, work)
      Correction.add(Entry { work, span })
    }
    :erase => {
      @give(span.start, span.end, none)
      Correction.erase(span)
    }
    :replace => {
      was = try entry
      @give(was.span.start, was.span.end, none)
      @give(span.start, span.end, work)
      Correction.replace(was, Entry { work, span })
    }
    :remove => {
      was = try entry
      @give(was.span.start, was.span.end, none)
      Correction.remove(was)
    }
    :replace_running => {
      was = try clock.running()
      @give(was.since, now, none)
      @give(span.start, now, work)
      @running = work
      Correction.replace_running(was, Running { work, since: span.start })
    }
  }
}

test "a correction moves the seconds that it should, and its preview counts them" (
  steps: List<(Kind, FewJobs, Tick, Tick)>,
) {
  var clock = Tracker()
  clock.tap(:start(0), 0)
  var model = Model { owners: List.filled(now, some(Work.job(0))), running: :job(0) }
  for (kind, job, a, b) in steps {
    span = Span.between(min(a, b), max(a, b)) else continue
    before = copy model.owners
    correction = model.correct(clock, kind, job, span) else continue
    expect correction.picked() == if kind is :erase | :remove { none } else { some(Work.job(job)) }
    preview = correction.effects(clock, now)
    correction.apply(edit clock, now)

    entries = clock.entries_touching(0, now, now)
    for second, owner in model.owners {
      expect entries.first_where(entry => entry.span.has(second))?.work == owner
    }

    expect clock.running()?.work == model.running
    for work in [Work.job(0), :job(1), :job(2)] {
      gain = model.owners.count(owner => owner == work) - before.count(owner => owner == work)
      expect preview.filter(effect => effect.0 == work).sum(effect => effect.1) == gain
    }
  }
}
