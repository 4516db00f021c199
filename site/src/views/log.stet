// A day's entries, newest first.
import fields
import icons { Icon }
import time { Date }
import extra/data_table
import widgets/menus
import ../chart
import ../layout
import ../rules/timeline { Entry }
import ../words
import ../workday
import ./entry_form

// What the table sorts by. `position` is the entry's place in the day's list.
data Row { position: Int, start: Int, job: Text, length: Int }
pub Row is fields.Fields

pub view EntryLog(entries: List<Entry>, date: Date) {
  live rows = List.filled_by(entries.size, position => Row {
    position,
    start: entries[position].span.start,
    job: words.label(workday.book, entries[position].work).title,
    length: entries[position].span.length(),
  })

  live columns = [
    data_table.column("job", "Job", cell_class: "wrap"),
    data_table.column("start", "Your time", width: 220),
    data_table.column("length", "Length", width: 116),
    data_table.actions_column("Correct"),
  ]
  live log =
    data_table.table(@rows, row => "{row.start}", @columns, default_sort: "-start", is_paged: false)

  <section class="log panel">
    <data_table.Table table={@log} label="Entries" class="in-pane" cards={layout.needs_cards(:log)}>
      view cell(row, field) {
        entry = entries.get(row.position) else return
        match field {
          "job" => <JobCell entry={entry}/>
          "start" => <span class="times">{times(entry, date)}</span>
          "length" => <span class="length">{words.length(row.length)}</span>
          else => <EditButton entry={entry} job={row.job}/>
        }
      }
    </data_table.Table>
  </section>
}

fn times(entry: Entry, date: Date) -> Text {
  is_running = workday.book.tracker.running()?.since == entry.span.start
  "{words.time_on(date, entry.span.start)} – {if is_running { "now" } else { words.time_on(date, entry.span.end) }}"
}

view JobCell(entry: Entry) {
  label = words.label(workday.book, entry.work)
  parts = chart.split(workday.book, entry)
    .map(((date, seconds)) => "{words.length(seconds)} on {words.weekday(date)}")

  <div class="job {label.tone}" style.padding-inline-start="{min(entry.depth, 4)}rem">
    <strong><span class="dot"></span>{label.title}</strong>
    if entry.work is :unnamed(number) {
      <JobMenu interruption={number}/>
    } else {
      <span class="muted">{label.client}</span>
    }
    if parts.size > 1 {
      <small class="parts">"Split at their midnight: {parts.join(" + ")}"</small>
    }
  </div>
}

view EditButton(entry: Entry, job: Str) {
  <button
    class="ghost icon small"
    aria-label="Correct {job} from {words.time_at(entry.span.start)}"
    on.click={entry_form.correct(entry)}
  >
    <Icon name={icons.pencil}/>
  </button>
}

view JobMenu(interruption: Int) {
  <menus.Menu class="small ask">
    view label() { "Who was it for?" }
    for job in workday.book.active_jobs() {
      <menus.MenuItem on.click={workday.name(interruption, job)}>
        {words.label(workday.book, :job(job)).in_full()}
      </menus.MenuItem>
    }
  </menus.Menu>
}
