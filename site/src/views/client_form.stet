// The dialog that adds a client, or changes its rules and its jobs.
import icons { Icon }
import widgets/combobox
import widgets/dialog
import ../rules/book { ClientId, Color }
import ../rules/client_draft { ClientDraft, JobDraft, Mistake }
import ../words
import ../workday
import ../zones

var opened: ClientDraft? = none

pub fn add() { @opened = ClientDraft.blank(workday.book) }

pub fn change(id: ClientId) { @opened = ClientDraft.of(workday.book, id) }

pub view ClientDialog() {
  if @opened is some(original) {
    <ClientForm original={original} on.close={@opened = none}/>
  }
}

view ClientForm(original: ClientDraft, on.close) {
  var draft = original
  var problem: Text? = none
  live title = if original.id is none { "New client" } else { "Edit client" }
  live last_issued = if original.id is some(id) {
    workday.book.clients.get(id)?.ledger.last_day()
  } else {
    none
  }

  fn submit() {
    (edited, zone) = (copy @draft, zones.find(@draft.zone))
    is_saved = workday.change((book, _) => {
      if original.id is some(id) and ClientDraft.of(book, id) != original {
        fail Mistake { message: "This client has been changed in another tab. Open it again." }
      }

      edited.save(edit book, zone)
    }) catch mistake {
      @problem = mistake.message
      return
    }

    if is_saved { on.close() }
  }

  <dialog.AlertDialog aria-label={@title} on.close={on.close()}>
    <form on.submit={submit()} on.input={@problem = none}>
      <h2>{@title}</h2>
      <label>"Name" <input autocomplete="off" value={edit @draft.name}/></label>
      <ZoneField zone={edit @draft.zone} on.pick={@problem = none}/>
      <div class="pair">
        <label>
          "Round each day"
          <select value={edit @draft.direction}>
            <option value="up">"Up"</option>
            <option value="nearest">"To the nearest"</option>
            <option value="down">"Down"</option>
          </select>
        </label>
        <label>
          "Increment in minutes" <input inputmode="numeric" value={edit @draft.minutes}/>
        </label>
        if @last_issued is some(last) {
          <small>
            "A new zone or rule applies from {words.dated(last + 1)}. Earlier days are issued."
          </small>
        } else if original.id is not none {
          <small>"A new zone or rule applies to past time sheets too."</small>
        }
      </div>
      <ColorField color={edit @draft.color}/>
      <JobFields jobs={edit @draft.jobs}/>
      if @problem is some(message) { <p class="danger" role="alert">{message}</p> }
      <footer>
        <button type="button" on.click={on.close()}>"Cancel"</button>
        <button class="primary">"Save"</button>
      </footer>
    </form>
  </dialog.AlertDialog>
}

view ZoneField(edit zone: Text, on.pick) {
  live matches: List<Text> = if @zone.is_blank() { [] } else { zones.suggestions(@zone) }
  live is_unknown = not @zone.is_blank() and @matches.is_empty()

  fn pick(name: Str) {
    @zone = name
    on.pick()
  }

  <div class="field">
    <label for="zone">"Time zone"</label>
    // No well-known zone starts out highlighted, or Enter would pick it.
    <combobox.Combobox
      id="zone"
      placeholder="Type a city, such as New York"
      mode={if @is_unknown { :suggest } else { :auto_highlight }}
      text={@zone}
      options={if @is_unknown { zones.well_known() } else { @matches }}
      on.input={@zone = value}
      on.pick={pick(value)}
    >
      view heading(_, index) {
        // The open list covers the hint under the field.
        if @is_unknown and index == 0 {
          <small class="no-match">"No time zone has that name. Pick one of these."</small>
        }
      }
      view row(name) {
        if @is_unknown {
          <span class="choice">
            "{words.city(name)} "
            <span class="muted">{words.time_at(workday.now, zone: name)}</span>
          </span>
        } else {
          {name.replace("_", " ")}
        }
      }
    </combobox.Combobox>
    <small>
      if zones.find(@zone) is some(found) {
        "That's {found}. It's {words.time_at(workday.now, zone: found)} there now."
      } else if @is_unknown {
        "No time zone has that name. Tap the field for a list."
      } else {
        "Their days begin at midnight in this zone."
      }
    </small>
  </div>
}

view ColorField(edit color: Color) {
  <div class="colors" role="group" aria-label="Color">
    <span>"Color"</span>
    for choice in Color.all {
      <button
        type="button"
        class="swatch tone-{choice.name}"
        aria-label={choice.name}
        aria-pressed={@color == choice}
        on.click={@color = choice}
      ></button>
    }
  </div>
}

view JobFields(edit jobs: List<JobDraft>) {
  fn add_row() {
    @jobs.push(JobDraft {})
    Window.focus("job-{@jobs.size}")
  }

  <div class="field" role="group" aria-label="Their jobs">
    <span>"Jobs"</span>
    for i, job in @jobs key i {
      <div class="job">
        <input
          id="job-{i + 1}"
          aria-label="Job {i + 1}"
          autocomplete="off"
          placeholder="Such as Development or Calls"
          value={edit @jobs[i].name}
        />
        if job.id is not none {
          <label>
            <input
              type="checkbox"
              aria-label="Archived job {i + 1}"
              checked={edit @jobs[i].is_archived}
            />
            "Archived"
          </label>
        }
      </div>
    }
    <button type="button" class="ghost small more" on.click={add_row()}>
      <Icon name={icons.plus}/>"Another job"
    </button>
  </div>
}
