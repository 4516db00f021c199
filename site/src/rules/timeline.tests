fn entry(job: JobId, start: Second, end: Second) -> Entry {
  Entry { work: :job(job), span: Span { start, end } }
}

fn timeline_of(entries: [Entry]) -> Timeline {
  var timeline = Timeline()
  for each in entries { timeline.put(each) }
  timeline
}

test "a new entry trims both neighbors, and swallows what lies between them" {
  timeline = timeline_of([entry(0, 0, 10), entry(1, 10, 12), entry(2, 12, 30), entry(3, 8, 15)])
  expect timeline.entries == [entry(0, 0, 8), entry(3, 8, 15), entry(2, 15, 30)]
}

test "erasing the middle of an entry leaves its two ends" {
  var timeline = timeline_of([entry(0, 0, 60)])
  timeline.erase(Span { start: 20, end: 30 })
  expect timeline.entries == [entry(0, 0, 20), entry(0, 30, 60)]
}

type Tick = Int where 0 <= it <= 20
type FewJobs = Int where 0 <= it <= 2

test "it matches a list that has an owner for each second" (strokes: List<(Tick, Tick, FewJobs?)>) {
  var timeline = Timeline()
  var owners: List<Work?> = List.filled(20, none)
  for (a, b, job) in strokes {
    span = Span.between(min(a, b), max(a, b)) else continue
    if job is some(id) {
      timeline.put(Entry { work: :job(id), span })
    } else {
      timeline.erase(span)
    }

    for second in span.start..span.end { owners[second] = job.map(id => Work.job(id)) }
  }

  for second, owner in owners {
    found = timeline.entries.filter(each => each.span.has(second))
    expect found.size <= 1 and found.first()?.work == owner
  }
}
