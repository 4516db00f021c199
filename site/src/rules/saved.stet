// The book as it's kept in the browser and in a backup. That text may have been changed by hand, so
// it's only accepted if it keeps the book's rules.
import json { Json }
import ./activity { Activity }
import ./book { Book, Client, Job }
import ./span { Second, Span }
import ./timeline { Entry, Timeline, Work }
import ./tracker { Running, Tracker, Turn }

// An entry is its work, start, end and depth. Without the names it takes half the room.
// `began` is the running activity's. `held_began` has an item for each in `on_hold`, or is empty in
// a book from before it was saved.
pub data Saved {
  clients: List<Client>,
  jobs: List<Job>,
  entries: List<(Work, Second, Second, Size)>,
  running: Running?,
  began: Second? = none,
  on_hold: List<Work>,
  held_began: List<Second?> = [],
  interruptions: Size,
  is_sample: Bool,
}

pub Saved is Json

// A book that isn't whole couldn't be read again, so it mustn't replace the one that's saved.
pub fn Saved.of(book: Book) -> Saved {
  require book.is_whole()
  claim result.stands_for(book)
  claim result.book() == book

  Saved {
    clients: book.clients,
    jobs: book.jobs,
    entries: book.tracker.timeline.entries.map(
      it => (it.work, it.span.start, it.span.end, it.depth)
    ),
    running: book.tracker.running(),
    began: book.tracker.turn?.activity.began,
    on_hold: book.tracker.pile(),
    held_began: book.tracker.on_hold.map(held => held.began),
    interruptions: book.tracker.interruptions,
    is_sample: book.is_sample,
  }
}

// Returns none if any entries overlap, or if something refers to what isn't there.
pub fn Saved.book(self) -> Book? {
  claim never panics
  claim if result is some(book) { book.is_whole() and @stands_for(book) }
  claim every book: Book {
    if book.is_whole() and @stands_for(book) { result == book }
  }

  var timeline = Timeline()
  for (work, start, end, depth) in @entries {
    if start < timeline.end() { return none }
    timeline.append(Entry { work, span: try Span.between(start, end), depth })
  }

  if not @held_began.is_empty() and @held_began.size != @on_hold.size { return none }
  on_hold = List.filled_by(@on_hold.size, i => Activity {
    work: @on_hold[i],
    began: if @held_began.is_empty() { none } else { @held_began[i] },
  })

  if @running is none and @began is not none { return none }
  turn = @running.map(it => Turn {
    activity: Activity { work: it.work, began: @began },
    since: it.since,
  })

  tracker = try Tracker.resume(timeline, turn, on_hold, @interruptions)
  found = Book { clients: @clients, jobs: @jobs, tracker, is_sample: @is_sample }
  if found.is_whole() { found } else { none }
}

spec fn Saved.stands_for(self, book: Book) -> Bool {
  recorded = book.tracker.timeline.entries
  @clients == book.clients
    and @jobs == book.jobs
    and @running == book.tracker.running()
    and @began == book.tracker.began()
    and @on_hold == book.tracker.pile()
    and (@held_began == book.tracker.on_hold.map(held => held.began)
      or (@held_began.is_empty() and book.tracker.on_hold.all(held => held.began is none)))
    and @interruptions == book.tracker.interruptions
    and @is_sample == book.is_sample
    and @entries.size == recorded.size
    and every i, it in recorded {
      @entries[i] == (it.work, it.span.start, it.span.end, it.depth)
    }
}

pub fn parse(text: Str) -> Saved? {
  claim if result is some(parsed) { parsed.book() is not none }

  saved = try json.try_decode<Saved>(text)
  if saved.book() is none { none } else { saved }
}

pub proof fn a_book_reads_back_from_its_text(book: Book) {
  require book.is_whole()
  claim if Saved.of(book) returns written { parse(json.encode(written))?.book() == book }
}
