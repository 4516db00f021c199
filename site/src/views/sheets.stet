// The time sheets: for each client, its days with the time worked and billed side by side.
import browser
import icons { Icon }
import locale
import time { Date }
import extra/data_table
import ../calendar
import ../layout
import ../period { Period, Unit }
import ../rules/billing
import ../rules/by_job { JobTotal }
import ../rules/ledger { Ledger }
import ../timesheet { DatedTerms, Line, Sheet }
import ../unnamed
import ../words
import ../workday
import ./pager { Pager }
import ./statement_list { Statements }
import ./totals { Totals }

var unit = Unit.week

// A date in the period that's shown. While it's none, the sheets follow today.
var chosen: Date? = none

live period = Period.around(@chosen else workday.today, @unit)

pub view Sheets(on.show_day: Date) {
  live all = List.filled_by(
    workday.book.clients.size,
    id => Sheet.of(workday.book, id, @period, workday.now),
  )
  live shown = @all.filter(sheet => not sheet.lines.is_empty())
  live unnamed_parts = unnamed.in_period(workday.book, @period, workday.now)

  <PeriodBar/>
  if @unnamed_parts.first() is some(earliest) {
    <div class="notice urgent">
      <p>
        "{words.length(billing.total(@unnamed_parts))} of interruptions has no job yet, so it's on nobody's sheet."
      </p>
      <button
        class="primary small"
        on.click={on.show_day(calendar.date_at(earliest.span.start, calendar.here))}
      >
        "Show me"
      </button>
    </div>
  }
  if @shown.is_empty() {
    <p class="empty panel">"No client has any time in this {@unit.name}."</p>
  }
  for sheet in @shown { <ClientSheet sheet={sheet}/> }
  <Statements period_end={@period.last()}/>
}

view PeriodBar() {
  <header class="bar">
    <h2 class="period">
      match @unit {
        :week => "{locale.date(@period.first, style: :month_and_day)} – {locale.date(@period.last())}"
        :month => "{locale.date(@period.first, style: :month_and_year)}"
      }
    </h2>
    <div class="segmented" role="group" aria-label="Period">
      for choice in Unit.all {
        <button aria-pressed={@unit == choice} on.click={@unit = choice}>{choice.title}</button>
      }
    </div>
    <Pager
      unit={@unit.name}
      current="This {@unit.name}"
      on.step={
        @chosen = calendar.days_after(if value < 0 { @period.first } else { @period.last() }, value)
      }
      on.current={@chosen = none}
    />
  </header>
}

view ClientSheet(sheet: Sheet) {
  live all_terms = sheet.dated_terms()

  fn download() {
    name = "{sheet.client.name} {@period.first} to {@period.last()}.csv"
    Files.download(File([sheet.to_csv()], name))
  }

  <section
    class="sheet panel tone-{sheet.client.color.name}"
    aria-label="Time sheet for {sheet.client.name}"
  >
    <header class="bar">
      <hgroup>
        <h3><span class="dot"></span>{sheet.client.name}</h3>
        for dated in @all_terms {
          <p>
            if @all_terms.size > 1 { "{words.date_range(dated.first, dated.last)}: " }
            {words.terms(dated.terms)}
          </p>
        }
      </hgroup>
      <Totals worked={sheet.worked()} billed={sheet.billed()} is_tinted={true}/>
    </header>
    <Days lines={sheet.lines} issued={sheet.client.ledger} label="Days of {sheet.client.name}"/>
    <ByJob totals={sheet.by_job} label="By job for {sheet.client.name}"/>
    <footer class="bar">
      <small class="comparison">
        if sheet.billed_by_fragment != sheet.billed() {
          "Rounding each fragment instead would have billed {words.length(sheet.billed_by_fragment)}."
        }
      </small>
      <button class="small" aria-label="Download CSV for {sheet.client.name}" on.click={download()}>
        <Icon name={icons.download}/>"Download CSV"
      </button>
    </footer>
  </section>
}

view Days(lines: List<Line>, issued: Ledger, label: Str) {
  // A narrow screen keeps just the day, so that worked and billed can still be side by side.
  live columns = [
    data_table.column("date", "Their day", width: 120),
    data_table.column("jobs", "Jobs", sortable: false, cell_class: "wrap wide-only"),
    data_table.column("fragments", "Fragments", width: 116, cell_class: "wide-only"),
    data_table.column("worked", "Worked", width: 116),
    data_table.column("billed", "Billed", width: 92),
    data_table.column(
      "rounding",
      "Rounding",
      width: 104,
      numeric: true,
      cell_class: "wide-only",
      has_data: false,
    ),
  ]
  live days =
    data_table.table(lines, line => "{line.date}", @columns, default_sort: "date", is_paged: false)

  <data_table.Table
    table={@days}
    label={label}
    class="days in-pane"
    cards={layout.needs_cards(:sheet)}
  >
    view cell(line, field) {
      match field {
        "date" => {
          "{words.day(line.date)}"
          if issued.covering(line.date.day_number()) is some(at) {
            " " <small class="issued-on">"Statement {at + 1}"</small>
          }
        }
        "jobs" => <span class="muted">
          for i, job in line.jobs key i {
            if i > 0 { ", " }
            <span class="job">{job}</span>
          }
        </span>
        "fragments" => <span class="muted">"{line.fragments}"</span>
        "worked" => "{words.length(line.worked)}"
        "billed" => <strong class="billed">{words.length(line.billed)}</strong>
        else => <span class="muted">{words.difference(line.billed - line.worked)}</span>
      }
    }
  </data_table.Table>
}

view ByJob(totals: List<JobTotal>, label: Str) {
  live columns = [
    data_table.column("name", "Job", cell_class: "wrap", has_data: false),
    data_table.column("worked", "Worked", sortable: false, width: 124),
    data_table.column("billed", "Billed", sortable: false, width: 124),
    data_table.column("hours", "In hours", width: 92, numeric: true, has_data: false),
  ]

  // All the rows are one page. A table that has no pages would leave out those that aren't in view.
  live whole = data_table.Query { page_size: totals.size }
  live jobs = data_table.table(totals, total => "{total.job}", @columns, query: @whole)

  <div class="by-job">
    <h4>"By job"</h4>
    <data_table.Table
      table={@jobs}
      label={label}
      class="in-pane"
      cards={layout.needs_cards(:sheet)}
    >
      view cell(total, field) {
        match field {
          "name" => <span class="name">{workday.book.jobs[total.job].name}</span>
          "worked" => "{words.length(total.worked)}"
          "billed" => <strong class="billed">{words.length(total.billed)}</strong>
          else => <span class="billed">{words.decimal_hours(total.billed)}</span>
        }
      }
    </data_table.Table>
  </div>
}
