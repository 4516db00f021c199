// Each client's statements, whichever period the sheets show.
import time { Date }
import ../rules/book { Client, ClientId }
import ../rules/ledger { Statement }
import ../words
import ../workday
import ./statement_dialogs { IssueDialog, IssuedDialog }

// `period_end` is the last day of the period that's shown.
pub view Statements(period_end: Date) {
  if workday.book.clients.is_empty() { return }

  <section class="statements" aria-label="Statements">
    <h2>"Statements"</h2>
    for id, client in workday.book.clients key id {
      <ClientStatements id={id} client={client} period_end={period_end}/>
    }
  </section>
}

view ClientStatements(id: ClientId, client: Client, period_end: Date) {
  var is_issuing = false
  live count = client.ledger.statements.size

  <section class="ledger panel tone-{client.color.name}" aria-label="Statements for {client.name}">
    <header class="bar">
      <h3>
        <span class="dot"></span>{client.name}
        if client.is_archived { " " <span class="badge">"Archived"</span> }
      </h3>
      <button
        class="small"
        aria-label="Issue statement {@count + 1} for {client.name}"
        on.click={@is_issuing = true}
      >
        "Issue statement {@count + 1}…"
      </button>
    </header>
    if @count == 0 {
      <p class="muted">"None has been issued."</p>
    } else {
      <ul class="list issued">
        for at, statement in reverse client.ledger.statements key at {
          <Issued client={client} number={at + 1} statement={statement}/>
        }
      </ul>
    }
  </section>
  if @is_issuing {
    <IssueDialog id={id} client={client} period_end={period_end} on.close={@is_issuing = false}/>
  }
}

view Issued(client: Client, number: Int, statement: Statement) {
  var is_open = false
  live dates = statement_dialogs.dates_of(client.ledger, number - 1, statement)

  <li>
    <div class="what">"Statement {number}"<small>{@dates}</small></div>
    <strong class="billed">{words.length(statement.billed())}</strong>
    <button
      class="small"
      aria-label="View statement {number} for {client.name}"
      on.click={@is_open = true}
    >
      "View"
    </button>
    if @is_open {
      <IssuedDialog
        statement={statement}
        number={number}
        dates={@dates}
        on.close={@is_open = false}
      />
    }
  </li>
}
