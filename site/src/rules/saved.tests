import ./ledger
import ./rounding { Rounding }

fn small_book() -> Book {
  var book = Book {}
  rounding = Rounding { direction: :up, minutes: 15 }
  client = book.add_client(Client { name: "Acme", zone: "UTC", rounding, color: :teal })
  job = book.add_job(client, "API")
  book.tracker.tap(:start(job), 100)
  book.tracker.tap(:interrupt, 200)
  book.tracker.tap(:interrupt, 300)
  book
}

test "a book reads back as it was saved" {
  expect parse(json.encode(Saved.of(small_book())))?.book() == small_book()
}

test "statements are saved with their client" {
  var book = small_book()
  book.clients[0].ledger = ledger.two_statements()
  expect parse(json.encode(Saved.of(book)))?.book() == book
}

// The round trip would still hold if both sides changed, but people's saved books wouldn't open.
test "text that was saved by the first version still reads" {
  text = `{"clients":[{"name":"Acme","zone":"UTC","rounding":{"direction":"up","minutes":15},`
    + `"color":"teal","is_archived":false}],"jobs":[{"name":"API","client":0,"is_archived":false}],`
    + `"entries":[[{"job":0},100,200,0],[{"unnamed":1},200,300,1]],`
    + `"running":{"work":{"unnamed":2},"since":300},"on_hold":[{"job":0},{"unnamed":1}],`
    + `"interruptions":2,"is_sample":false}`

  // That version didn't save when an interruption began.
  expect parse(text)?.book().map(book => Saved.of(book))
    == Saved { ..Saved.of(small_book()), began: none, held_began: [none, none] }
}

test "text that breaks a rule isn't accepted" {
  text = json.encode(Saved.of(small_book()))
  (good, bad) = each(
    ("200,300", "199,300"),
    ("100,200", "200,100"),
    (`"since":300},"began":300`, `"since":299},"began":299`),
    (`"client":0`, `"client":1`),
    (`{"job":0},100`, `{"job":1},100`),
    (`"on_hold":[{"job":0}`, `"on_hold":[{"job":1}`),
    (`"interruptions":2`, `"interruptions":1`),
    (`"running":{"work":{"unnamed":2}`, `"running":{"work":{"job":1}`),
    (`{"unnamed":1},200`, `{"unnamed":3},200`),
    (`"began":300`, `"began":301`),
    (`"running":{"work":{"unnamed":2},"since":300},`, ""),
    ("[null,200]", "[200]"),
    ("[null,200]", "[null,200,250]"),
    (`"minutes":15`, `"minutes":0`),
  )
  expect text.contains(good) and parse(text.replace(good, bad)) is none
}
