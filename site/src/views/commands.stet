// What can be done from anywhere on the page, by a button or a key.
import icons { Icon }
import widgets/dialog
import widgets/shortcuts
import ../workspace
import ../workspace/history
import ../workspace/selection

pub type Command = undo | redo | deselect | help

var shows_help = false

pub live all = [
  shortcuts.Command { id: Command.undo, label: "Undo", keys: "mod+z" },
  shortcuts.Command { id: Command.redo, label: "Redo", keys: "mod+shift+z" },
  shortcuts.Command { id: Command.deselect, label: "Close the call", keys: "escape" },
  shortcuts.Command { id: Command.help, label: "Show this help", keys: "?" },
]

pub fn run(command: Command) {
  match command {
    :undo => workspace.undo()
    :redo => workspace.redo()
    :deselect => selection.select(none)
    :help => @shows_help = true
  }
}

pub view CommandButtons() {
  <button
    class="ghost icon"
    aria-label="Undo"
    data-tip="Undo"
    disabled={not history.can_undo}
    on.click={run(:undo)}
  >
    <Icon name={icons.undo_2}/>
  </button>
  <button
    class="ghost icon"
    aria-label="Redo"
    data-tip="Redo"
    disabled={not history.can_redo}
    on.click={run(:redo)}
  >
    <Icon name={icons.redo_2}/>
  </button>
  <button
    class="ghost icon"
    aria-label="How it works"
    data-tip="How it works"
    on.click={run(:help)}
  >
    <Icon name={icons.circle_question_mark}/>
  </button>
}

pub view Help() {
  if not @shows_help { return }

  <dialog.Dialog class="help" aria-labelledby="help-title" on.close={@shows_help = false}>
    <h2 id="help-title" tabindex="-1" autofocus>"How a request plays out"</h2>
    <ul>
      <li>"A service does its own work, and then makes its calls, in sequence or in parallel."</li>
      <li>
        "A timeout is for one attempt, so “3 × 150 ms” is a first try and two retries. An answer that comes just as the timeout ends is in time. Errors are retried too."
      </li>
      <li>
        "A required call that fails makes its parent fail at once. An optional one doesn't, but the parent still waits for it. A fallback takes its own time, and always works."
      </li>
      <li>
        "Nothing is canceled. An attempt is “left running” if it outlasts any caller above it, and “sent too late” if that caller had already gone."
      </li>
      <li>
        "A fault lasts for the whole request, so here a retry never helps. Load doesn't slow a service down."
      </li>
    </ul>
    <h3>"Keys"</h3>
    <shortcuts.Sheet commands={@all}/>
    <p>"In the outline, Alt and Shift with an arrow key moves a call."</p>
    <footer><button class="primary" on.click={@shows_help = false}>"Close"</button></footer>
  </dialog.Dialog>
}
