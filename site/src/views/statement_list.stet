// Each client's statements, whichever period the sheets show.
import time { Date }
import widgets/dialog
import widgets/toasts
import ../rules/book { Client, ClientId }
import ../rules/ledger { Adjustment, Statement }
import ../statements
import ../words
import ../workday
import ./statement_dialogs { IssueDialog, IssuedDialog }

// How many of a client's statements are listed, until all of them are asked for.
const latest_count = 3

// `period_end` is the last day of the period that's shown.
pub view Statements(period_end: Date) {
  if workday.book.clients.is_empty() { return }

  <section class="statements" aria-label="Statements">
    <h2>"Statements"</h2>
    for id, client in workday.book.clients key id {
      <ClientStatements id={id} client={client} period_end={period_end}/>
    }
  </section>
}

view ClientStatements(id: ClientId, client: Client, period_end: Date) {
  var is_issuing = false
  var shows_all = false
  live count = client.ledger.statements.size

  // Issued days don't change as the clock ticks, so they aren't added up again every second.
  live as_of = min(workday.now, client.ledger.end())
  live waiting = statements.waiting(workday.book, id, @as_of)

  <section class="ledger panel tone-{client.color.name}" aria-label="Statements for {client.name}">
    <header class="bar">
      <h3>
        <span class="dot"></span>{client.name}
        if client.is_archived { " " <span class="badge">"Archived"</span> }
      </h3>
      <button
        class="small"
        aria-label="Issue statement {@count + 1} for {client.name}"
        on.click={@is_issuing = true}
      >
        "Issue statement {@count + 1}…"
      </button>
    </header>
    if not @waiting.is_empty() { <Waiting adjustments={@waiting} number={@count + 1}/> }
    if @count == 0 {
      <p class="muted">"None has been issued."</p>
    } else {
      <ul class="list issued">
        for at, statement in reverse client.ledger.statements key at {
          if @shows_all or at >= @count - latest_count {
            <Issued id={id} client={client} number={at + 1} statement={statement}/>
          }
        }
      </ul>
    }
    if @count > latest_count {
      offer = if @shows_all { "Show the latest {latest_count}" } else { "Show all {@count}" }
      <button
        class="small more"
        aria-label="{offer} statements for {client.name}"
        on.click={@shows_all = not @shows_all}
      >
        "{offer} statements"
      </button>
    }
  </section>
  if @is_issuing {
    <IssueDialog id={id} client={client} period_end={period_end} on.close={@is_issuing = false}/>
  }
}

view Waiting(adjustments: List<Adjustment>, number: Int) {
  <div class="waiting">
    <h4>"Adjustments waiting for statement {number}"</h4>
    <ul>
      for adjustment in adjustments key adjustment.day {
        <li>
          "{words.dated(adjustment.day)} "<strong>{words.difference(adjustment.billed)}</strong>
        </li>
      }
    </ul>
  </div>
}

view Issued(id: ClientId, client: Client, number: Int, statement: Statement) {
  var is_open = false
  live previous = client.ledger.statements.get(number - 2)?.last
  live dates = words.statement_days(@previous, statement.last)

  <li>
    <div class="what">"Statement {number}"<small>{@dates}</small></div>
    if number == client.ledger.statements.size {
      <button
        class="ghost danger small"
        aria-label="Withdraw statement {number} for {client.name}"
        on.click={withdraw(id, client)}
      >
        "Withdraw…"
      </button>
    }
    <strong class="billed">{words.length(statement.billed())}</strong>
    <button
      class="small"
      aria-label="View statement {number} for {client.name}"
      on.click={@is_open = true}
    >
      "View"
    </button>
    if @is_open {
      <IssuedDialog
        statement={statement}
        number={number}
        dates={@dates}
        on.close={@is_open = false}
      />
    }
  </li>
}

action withdraw(id: ClientId, client: Client) {
  skip if running

  if not await dialog.confirm(
    "Withdraw statement {client.ledger.statements.size} for {client.name}?",
    detail: "Its days fall under the present terms, its adjustments wait again, and its number is reused.",
    accept: "Withdraw",
    is_destructive: true,
  ) {
    return
  }

  // Another tab may have issued or withdrawn one while the question was open.
  if workday.book.clients.get(id)?.ledger != client.ledger {
    toasts.show("The statements have changed, so nothing was withdrawn.", kind: :error)
    return
  }

  workday.change((book, _) => book.clients[id].ledger.withdraw())
}
