// Starting a plan, and moving one in and out as a file.
import browser
import icons { Icon }
import json
import uploads
import widgets/menus
import widgets/toasts
import ../rules/examples
import ../rules/plan_text { Unreadable, read_plan, write_plan }
import ../workspace

pub view PlanMenu() {
  <menus.Menu class="ghost" aria-label="New">
    view label() {
      <Icon name={icons.file_plus}/><span class="wide-only">"New"</span>
    }
    <menus.MenuItem on.click={workspace.open(examples.single_call())}>
      "Start with one call"
    </menus.MenuItem>
    <menus.MenuItem on.click={workspace.open(examples.checkout())}>
      "Start with the example checkout"
    </menus.MenuItem>
  </menus.Menu>
  <uploads.FileButton
    class="ghost"
    aria-label="Open"
    accept=".json"
    multiple={false}
    on.files={for file in value { open_file(file) }}
  >
    <Icon name={icons.folder_open}/><span class="wide-only">"Open"</span>
  </uploads.FileButton>
  <button class="ghost" aria-label="Download" on.click={download()}>
    <Icon name={icons.download}/><span class="wide-only">"Download"</span>
  </button>
}

fn download() {
  Files.download(File([json.pretty(write_plan(workspace.plan))], "call-tree.json"))
}

action open_file(file: File) {
  queue if running

  text = await Files.read_text(file) else return refuse("It isn't text.")
  workspace.open(read_plan(text) catch Unreadable(problem) { return refuse(problem.reason) })
}

fn refuse(reason: Str) {
  toasts.show("That file couldn't be opened. {reason}", kind: :error, duration: 12s)
}
