// The record of what was worked on and when. Its type keeps the first rule: no second belongs to
// two jobs.
import json { Json }
import ./span { Second, Span }

pub type JobId = Size

// An interruption is timed before anyone knows who it's for, so at first it only has a number.
pub type Work = job(JobId) | unnamed(Int)
pub Work is Json

// `depth` is how many things were on hold underneath this work.
pub data Entry { work: Work, span: Span, depth: Size = 0 }

// The part of this entry that lies between two times, if any does.
pub fn Entry.part(self, start: Second, end: Second) -> Entry? {
  Entry { ..self, span: try Span.between(max(@span.start, start), min(@span.end, end)) }
}

pub type Timeline { pub readonly entries: List<Entry> }
  claim every later in 0..@entries.size {
    every earlier in 0..later { @entries[earlier].span.end <= @entries[later].span.start }
  }

pub fn Timeline.new() -> Timeline { Timeline { entries: [] } }

// Whether the entries give this second to this work.
pub spec fn gives(entries: [Entry], second: Int, work: Work) -> Bool {
  any entry in entries { entry.work == work and entry.span.has(second) }
}

// Whether each entry ends before the later ones begin.
pub spec fn are_in_order(entries: [Entry]) -> Bool {
  every later in 0..entries.size {
    every earlier in 0..later { entries[earlier].span.end <= entries[later].span.start }
  }
}

pub proof fn no_second_is_in_two_entries(timeline: Timeline, second: Int, i: Size, j: Size) {
  require i < timeline.entries.size and j < timeline.entries.size and i != j
  claim not (timeline.entries[i].span.has(second) and timeline.entries[j].span.has(second))
}

// When the last entry ends.
pub fn Timeline.end(self) -> Second {
  claim every entry in @entries { entry.span.end <= result }

  @entries.last()?.span.end else 0
}

pub fn Timeline.append(edit self, entry: Entry) {
  proved require @end() <= entry.span.start
  claim @entries == old @entries + [entry]

  @entries.push(entry)
}

// Takes the span away from whatever had it. An entry that it falls inside is left in two parts.
pub fn Timeline.erase(edit self, span: Span) {
  claim every entry in @entries { entry.span.end <= span.start or span.end <= entry.span.start }
  claim @end() <= old @end()
  claim every left in @entries {
    any entry in old @entries { entry.work == left.work }
  }

  claim every second: Int {
    every work: Work {
      gives(@entries, second, work) == (gives(old @entries, second, work) and not span.has(second))
    }
  }

  var kept = List<Entry>()
  for entry in @entries {
    if entry.part(entry.span.start, span.start) is some(head) { kept.push(head) }
    if entry.part(span.end, entry.span.end) is some(tail) { kept.push(tail) }
  }

  @entries = kept
}

// Gives the entry all of its span, and trims its neighbors to make room.
pub fn Timeline.put(edit self, entry: Entry) {
  claim @end() <= max(old @end(), entry.span.end)
  claim every left in @entries {
    left == entry or any other in old @entries { other.work == left.work }
  }

  claim every second: Int {
    every work: Work {
      gives(@entries, second, work)
        == if entry.span.has(second) {
          work == entry.work
        } else {
          gives(old @entries, second, work)
        }
    }
  }

  @erase(entry.span)
  place = @entries.find_where(other => entry.span.end <= other.span.start) else @entries.size
  @entries.insert(place, entry)
}

// Gives all the time of one piece of work to another.
pub fn Timeline.reassign(edit self, from: Work, to: Work) {
  claim @entries.size == old @entries.size
  claim every i, entry in old @entries {
    @entries[i] == Entry { ..entry, work: if entry.work == from { to } else { entry.work } }
  }

  for edit entry in @entries {
    if entry.work == from { entry.work = to }
  }
}
