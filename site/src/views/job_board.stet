// The jobs to tap, under each client's name and local time.
import ../calendar
import ../rules/book { Client, ClientId }
import ../rules/timeline { JobId, Work }
import ../words
import ../workday
import ./client_form

live jobs = workday.book.active_jobs()
live is_asking = workday.book.tracker.running()?.work is some(:unnamed(_))

pub view JobBoard() {
  <section class="board panel" class.asking={@is_asking} aria-label="Jobs">
    <p class="prompt">
      if @jobs.is_empty() {
        "Add a client, and its jobs appear here to tap."
      } else if @is_asking {
        "Who is it for? Tap a job now, or sort it out later."
      } else if workday.book.tracker.running() is none {
        "What are you working on?"
      } else {
        "Tap a job to switch to it."
      }
    </p>
    for id, client in workday.book.clients key id {
      if not client.is_archived { <ClientJobs id={id} client={client}/> }
    }
    if @jobs.is_empty() {
      <button class="primary" on.click={client_form.add()}>"Add a client"</button>
    }
  </section>
}

view ClientJobs(id: ClientId, client: Client) {
  live their_date = calendar.date_at(workday.now, client.zone)

  <div class="group tone-{client.color.name}" role="group" aria-label={client.name}>
    <header>
      <h3><span class="dot"></span>{client.name}</h3>
      <small class="their-time">
        "{words.weekday(@their_date)} {words.time_at(workday.now, zone: client.zone)} in {words.city(client.zone)}"
      </small>
    </header>
    <div class="tiles">
      for job in @jobs if workday.book.jobs[job].client == id { <JobTile job={job}/> }
    </div>
  </div>
}

view JobTile(job: JobId) {
  live name = workday.book.jobs[job].name
  live is_running = workday.book.tracker.running()?.work == Work.job(job)
  live is_held = not @is_running and workday.book.tracker.pile().has(:job(job))

  <button
    class="tile"
    class.held={@is_held}
    aria-label={if @is_held { "Resume {@name}" } else { @name }}
    aria-pressed={@is_running}
    on.click={workday.choose(job)}
  >
    <span>{@name}</span>
    if @is_held { <small>"Resume"</small> }
  </button>
}
