// Starting a plan, and moving one in and out as a file.
import browser
import icons { Icon }
import uploads
import widgets/dialog
import widgets/menus
import widgets/toasts
import ../rules/examples
import ../rules/plan { Plan }
import ../rules/plan_text { Unreadable, read_plan }
import ../workspace/opening { Incoming }

pub view PlanMenu() {
  <menus.Menu class="ghost" aria-label="New">
    view label() {
      <Icon name={icons.file_plus}/><span class="wide-only">"New"</span>
    }
    <menus.MenuItem on.click={start(examples.single_call())}>"Start with one call"</menus.MenuItem>
    <menus.MenuItem on.click={start(examples.checkout())}>
      "Start with the example checkout"
    </menus.MenuItem>
  </menus.Menu>
  <uploads.FileButton
    class="ghost"
    aria-label="Open"
    accept=".json"
    multiple={false}
    on.files={for file in value { open_file(file) }}
  >
    <Icon name={icons.folder_open}/><span class="wide-only">"Open"</span>
  </uploads.FileButton>
  <button class="ghost" aria-label="Download" on.click={opening.download()}>
    <Icon name={icons.download}/><span class="wide-only">"Download"</span>
  </button>
}

pub view ReplaceQuestion() {
  if opening.waiting is none { return }

  <dialog.AlertDialog
    class="replace"
    aria-labelledby="replace-title"
    aria-describedby="replace-detail"
    on.close={opening.cancel()}
  >
    <h2 id="replace-title">"Replace this plan?"</h2>
    <p id="replace-detail">
      "You may have no other copy of it. Undo can bring it back, but not after a reload."
    </p>
    <footer>
      <button on.click={opening.cancel()}>"Cancel"</button>
      <button on.click={opening.finish()}>"Replace without downloading"</button>
      <button class="primary" autofocus on.click={download_and_replace()}>
        "Download and replace"
      </button>
    </footer>
  </dialog.AlertDialog>
}

fn download_and_replace() {
  opening.download()
  opening.finish()
}

fn start(plan: Plan) { opening.start(Incoming { plan, is_file: false }) }

action open_file(file: File) {
  queue if running

  text = await Files.read_text(file) else return refuse("It isn't text.")
  plan = read_plan(text) catch Unreadable(problem) { return refuse(problem.reason) }
  opening.start(Incoming { plan, is_file: true })
}

fn refuse(reason: Str) {
  toasts.show("That file couldn't be opened. {reason}", kind: :error, duration: 12s)
}
