// The dialogs that show a statement, before it's issued and after.
import browser
import icons { Icon }
import locale
import time { Date }
import extra/data_table
import widgets/dialog
import ../calendar
import ../days
import ../layout
import ../rules/billing
import ../rules/book { Client, ClientId }
import ../rules/ledger { Statement }
import ../rules/span { Second }
import ../statements { Refusal }
import ../unnamed
import ../words
import ../workday
import ./totals { Totals }

// `unnamed` is how many seconds of its days have no job yet.
type Preview = ready(statement: Statement, unnamed: Int) | problem(Text)

fn preview_of(id: ClientId, chosen: Date?, now: Second) -> Preview {
  last = chosen else return :problem("Choose its last day.")
  client = workday.book.clients[id]
  issued = statements.next(workday.book, id, last, now) catch refusal {
    return :problem(explain(refusal, client, last))
  }

  parts = unnamed.between(workday.book, client.ledger.end(), issued.end(), now)
  :ready(issued.statements[client.ledger.statements.size], billing.total(parts))
}

fn explain(refusal: Refusal, client: Client, last: Date) -> Text {
  match refusal {
    :not_over => "{locale.date(last)} isn't over for {client.name} yet."
    :already_issued(through) =>
      "Days through {words.dated(through)} are already issued. Choose a later one."
    :nothing_to_bill =>
      "There's nothing to bill through {locale.date(last)}: no work, and no adjustments."
  }
}

// `period_end` is the last day of the period that's shown.
pub view IssueDialog(id: ClientId, client: Client, period_end: Date, on.close) {
  var last: Date? = min(period_end, calendar.days_after(days.date_of(client, workday.now), -1))

  // No day that's over changes as the clock ticks, so the preview only follows the client's date.
  live midnight = days.start_of(client, days.date_of(client, workday.now))
  live preview = preview_of(id, @last, @midnight)
  live title = "Statement {client.ledger.statements.size + 1} for {client.name}"

  fn submit() {
    chosen = @last else return
    if workday.change_previewed((book, now) => statements.issue(edit book, id, chosen, now)) {
      on.close()
    }
  }

  <dialog.AlertDialog class="statement" aria-label={@title} on.close={on.close()}>
    <form on.submit={submit()}>
      <h2>{@title}</h2>
      <label>"Last day" <input type="date" value={edit @last}/></label>
      match @preview {
        :problem(reason) => <p class="danger" role="alert">{reason}</p>
        :ready(statement, unnamed) => {
          if unnamed > 0 {
            <p class="notice urgent" role="status">
              "{words.length(unnamed)} of interruptions in these days has no job yet, so it isn't on this statement."
            </p>
          }
          <Contents
            statement={statement}
            dates={words.statement_days(client.ledger.last_day(), statement.last)}
          />
        }
      }
      <footer>
        <button type="button" on.click={on.close()}>"Cancel"</button>
        <button class="primary" disabled={@preview is :problem(_)}>"Issue"</button>
      </footer>
    </form>
  </dialog.AlertDialog>
}

pub view IssuedDialog(statement: Statement, number: Int, dates: Str, on.close) {
  live title = "Statement {number} for {statement.client}"

  fn download() {
    name = "{statement.client} statement {number}.csv"
    Files.download(File([statements.to_csv(statement)], name))
  }

  <dialog.Dialog class="statement" aria-label={@title} on.close={on.close()}>
    // With the focus on a button, a long statement would open at its end.
    <h2 tabindex="-1" autofocus>{@title}</h2>
    <Contents statement={statement} dates={dates}/>
    <footer>
      <button on.click={on.close()}>"Close"</button>
      <button class="primary" on.click={download()}>
        <Icon name={icons.download}/>"Download CSV"
      </button>
    </footer>
  </dialog.Dialog>
}

view Contents(statement: Statement, dates: Str) {
  live rows = statements.rows(statement)
  live days_worked = statement.items.size.with_noun("day", "days")
  live adjusted = statement.adjustments.size.with_noun("adjustment", "adjustments")

  // The order is part of what was sent, so it can't be changed.
  live columns = [
    data_table.column("date", "Their day", sortable: false, width: 130),
    data_table.column("zone", "Time zone", sortable: false, width: 130, cell_class: "wrap"),
    data_table.column("jobs", "Jobs", sortable: false, cell_class: "wrap"),
    data_table.column("worked", "Worked", sortable: false, width: 116),
    data_table.column("billed", "Billed", sortable: false, width: 104),
  ]
  live table = data_table.table(@rows, row => "{row.date}", @columns, is_paged: false)

  <div class="contents">
    <p class="muted about">
      "{dates}: {@days_worked} of work and {@adjusted}. {words.terms(statement.terms)}."
    </p>
    <Totals worked={statement.worked()} billed={statement.billed()}/>
    <data_table.Table
      table={@table}
      label="Rows"
      class="in-pane"
      cards={layout.needs_cards(:statement)}
    >
      view cell(row, field) {
        match field {
          "date" => "{locale.date(row.date)}"
          "zone" => <span class="muted">{words.city(row.zone)}</span>
          "jobs" => <span class="jobs">{row.jobs}</span>
          "worked" => "{row.worked.map(words.length) else ""}"
          else => <strong>{words.length(row.billed)}</strong>
        }
      }
    </data_table.Table>
  </div>
}
