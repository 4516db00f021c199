// The keyboard shortcuts, and the dialog that lists them.
import widgets/dialog
import widgets/shortcuts { Command }
import ../rules/timeline { JobId }
import ../rules/tracker { Tap }
import ../words
import ../workday

type Action = tap(Tap) | choose(JobId) | undo | redo | help

var listener = shortcuts.Listener()
var is_helping = false

live commands = fixed_commands() + job_commands()

fn fixed_commands() -> List<Command<Action>> {
  [
    Command { id: Action.tap(:interrupt), label: "Interrupt", keys: "i" },
    Command { id: Action.tap(:back), label: "Back", keys: "b" },
    Command { id: Action.tap(:pause), label: "Pause", keys: "p" },
    Command { id: Action.tap(:finish), label: "Finish", keys: "f" },
    Command { id: Action.undo, label: "Undo", keys: "mod+z" },
    Command { id: Action.redo, label: "Redo", keys: "mod+shift+z" },
    Command { id: Action.help, label: "Show these shortcuts", keys: "?" },
  ]
}

// The first nine jobs on the board have a digit each.
fn job_commands() -> List<Command<Action>> {
  jobs = workday.book.active_jobs()
  List.filled_by(min(jobs.size, 9), i => Command {
    id: Action.choose(jobs[i]),
    label: words.label(workday.book, :job(jobs[i])).in_full(),
    keys: "{i + 1}",
  })
}

fn action_for(
  key: KeyEvent,
  offered: [Command<Action>],
  edit keyboard: shortcuts.Listener,
) -> Action? {
  // A key that's held down would otherwise pile up interruptions.
  if key.repeat { return none }
  keyboard.press(as_latin(key), offered)
}

// A Ukrainian layout has no I, so a letter that isn't ASCII stands for the US one on its key.
fn as_latin(typed: KeyEvent) -> KeyEvent {
  if typed.key.is_ascii() { return typed }
  letter = typed.code.strip_prefix("Key") else return typed
  KeyEvent { ..typed, key: letter.lower_ascii() }
}

pub fn press(key: KeyEvent) {
  chosen = action_for(key, @commands, edit @listener) else return
  match chosen {
    :tap(tap) => workday.tap(tap)
    :choose(job) => workday.choose(job)
    :undo => workday.undo_change()
    :redo => workday.redo_change()
    :help => show_help()
  }
}

pub fn show_help() { @is_helping = true }

pub view Help() {
  if @is_helping {
    <dialog.Dialog aria-label="Keyboard shortcuts" on.close={@is_helping = false}>
      <h2>"Keyboard shortcuts"</h2>
      <shortcuts.Sheet commands={@commands}/>
      <footer><button on.click={@is_helping = false}>"Close"</button></footer>
    </dialog.Dialog>
  }
}
