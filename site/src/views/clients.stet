// The list of clients, with each one's zone, rule and jobs.
import icons { Icon }
import ../rules/book { Client, ClientId }
import ../words
import ../workday
import ./client_form

pub view Clients() {
  <header class="bar">
    <hgroup>
      <h2>"Clients"</h2>
      <p>"Archiving a client takes its jobs off the board, and keeps its time sheets."</p>
    </hgroup>
    <button class="primary" on.click={client_form.add()}>
      <Icon name={icons.plus}/>"Add client"
    </button>
  </header>
  if workday.book.clients.is_empty() { <p class="empty panel">"You have no clients yet."</p> }
  for id, client in workday.book.clients key id { <ClientCard id={id} client={client}/> }
}

view ClientCard(id: ClientId, client: Client) {
  live jobs = workday.book.jobs.filter(job => job.client == id and not job.is_archived)
  live verb = if client.is_archived { "Bring back" } else { "Archive" }

  fn set_archived(is_archived: Bool) {
    workday.change((book, _) => book.clients[id].is_archived = is_archived)
  }

  <section class="client-card panel bar tone-{client.color.name}">
    <hgroup>
      <h3>
        <span class="dot"></span>{client.name}
        if client.is_archived { " " <span class="badge">"Archived"</span> }
      </h3>
      <p>{words.terms(client.terms())}</p>
      <p>{@jobs.map(job => job.name).join(" · ")}</p>
    </hgroup>
    <button
      class="ghost"
      aria-label="{@verb} {client.name}"
      on.click={set_archived(not client.is_archived)}
    >
      {@verb}
    </button>
    <button aria-label="Edit {client.name}" on.click={client_form.change(id)}>
      <Icon name={icons.pencil}/>"Edit"
    </button>
  </section>
}
