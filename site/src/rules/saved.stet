// The book as it's kept in the browser and in a backup. That text may have been changed by hand, so
// it's only accepted if it keeps the book's rules.
import json { Json }
import ./book { Book, Client, Job }
import ./span { Second, Span }
import ./timeline { Entry, Timeline, Work }
import ./tracker { Running, Tracker }

// An entry is its work, start, end and depth. Without the names it takes half the room.
pub data Saved {
  clients: List<Client>,
  jobs: List<Job>,
  entries: List<(Work, Second, Second, Size)>,
  running: Running?,
  on_hold: List<Work>,
  interruptions: Size,
  is_sample: Bool,
}

pub Saved is Json

pub fn Saved.of(book: Book) -> Saved {
  Saved {
    clients: book.clients,
    jobs: book.jobs,
    entries: book.tracker.timeline.entries.map(
      it => (it.work, it.span.start, it.span.end, it.depth)
    ),
    running: book.tracker.running,
    on_hold: book.tracker.on_hold,
    interruptions: book.tracker.interruptions,
    is_sample: book.is_sample,
  }
}

// Returns none if any entries overlap, or if something refers to what isn't there.
pub fn Saved.book(self) -> Book? {
  if not @has_all_it_refers_to() { return none }

  var timeline = Timeline()
  for (work, start, end, depth) in @entries {
    if start < timeline.end() { return none }
    timeline.append(Entry { work, span: try Span.between(start, end), depth })
  }

  tracker = try Tracker.resume(timeline, @running, @on_hold, @interruptions)
  Book { clients: @clients, jobs: @jobs, tracker, is_sample: @is_sample }
}

fn Saved.has_all_it_refers_to(self) -> Bool {
  @jobs.all(job => job.client < @clients.size)
    and @entries.all(entry => @has(entry.0))
    and @on_hold.all(work => @has(work))
    and (@running.map(running => @has(running.work)) else true)
}

fn Saved.has(self, work: Work) -> Bool {
  match work {
    :job(id) => id < @jobs.size
    :unnamed(number) => number <= @interruptions
  }
}

pub fn parse(text: Str) -> Saved? {
  saved = try json.try_decode<Saved>(text)
  if saved.book() is none { none } else { saved }
}
