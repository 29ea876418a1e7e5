// New and Open, which ask before they replace a plan that has no copy. Download makes such a copy.
import browser
import json
import widgets/toasts
import ../rules/examples
import ../rules/plan { Plan }
import ../rules/plan_text { write_plan }
import ./selection
import ../workspace

// A plan from New or from Open.
pub data Incoming { plan: Plan, is_file: Bool }

// The plan that will replace the open one, if the engineer agrees.
pub var waiting: Incoming? = none

// The plan that was last opened or downloaded, of which the engineer has a copy.
var last_file: Plan? = none

// Replaces the plan at once if nothing would be lost, and otherwise waits for an answer.
pub fn start(incoming: Incoming) {
  has_copy = workspace.plan == examples.single_call()
    or workspace.plan == examples.checkout()
    or workspace.plan == incoming.plan
    or @last_file == workspace.plan

  @waiting = incoming
  if has_copy { finish() }
}

pub fn cancel() { @waiting = none }

pub fn finish() {
  incoming = @waiting.take() else return
  if incoming.is_file { @last_file = incoming.plan }
  selection.select(none)
  if incoming.plan == workspace.plan { return }

  workspace.set_plan(incoming.plan)
  toasts.show("The plan was replaced. Undo brings back the one before.")
}

pub fn download() {
  Files.download(File([json.pretty(write_plan(workspace.plan))], "call-tree.json"))
  @last_file = workspace.plan
}
