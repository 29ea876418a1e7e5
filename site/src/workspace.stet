// The plan that's open, and every change to it. It's saved in the browser as it changes.
import storage
import widgets/toasts
import ./rules/calls { Call, CallTree, Timeout }
import ./rules/editing { Place, Refusal }
import ./rules/examples
import ./rules/health { Faults, Health, Slowdown }
import ./rules/plan { Plan, Traffic, check_plan, prune_faults }
import ./rules/plan_text { read_saved_plan, write_plan }
import ./rules/rounding { Step }
import ./rules/spelling { match_services }
import ./rules/wording { lost_fault_words }
import ./workspace/history

live saved = storage.slot(
  "plan",
  examples.checkout(),
  from_text: read_saved_plan,
  to_text: write_plan,
  // After another tab's change, an undo here would erase its work.
  on.outside_change: history.forget(),
)

live pruned_save = prune_faults(@saved.value)

pub live plan = @pruned_save.plan
pub live faults_lost_from_save = @pruned_save.lost
pub live is_save_unreadable = @saved.is_unreadable

// Makes a change, or says why it was refused. Returns whether the plan changed.
fn change(make_change: fn(edit Plan) fails Refusal) -> ignorable Bool {
  var changed = copy @plan
  {
    make_change(edit changed)
    match_services(edit changed.tree, edit changed.faults)
    check_plan(changed)
  } catch Refusal(refusal) {
    explain(refusal)
    return false
  }

  if changed == @plan { return false }

  commit(changed, slider: none)
  true
}

// Saves a changed plan, as something that can be undone.
fn commit(changed: Plan, slider: Text?) {
  pruned = prune_faults(changed)
  history.record(@plan, pruned.lost, slider)
  @saved.set(pruned.plan)
  warn_of_lost_faults(pruned.lost)
}

pub fn undo() {
  earlier = history.step_back(@plan) else return
  @saved.set(earlier.plan)
}

pub fn redo() {
  later = history.step_forward(@plan) else return
  @saved.set(later.plan)
  warn_of_lost_faults(later.lost_faults)
}

fn warn_of_lost_faults(services: [Text]) {
  if lost_fault_words(services) is some(words) { toasts.show(words, kind: :warning, duration: 12s) }
}

pub fn explain(refusal: Refusal) { toasts.show(refusal.reason, kind: :warning) }

pub fn set_plan(plan: Plan) { change(it => it = plan) }
pub fn set_tree(tree: CallTree) { change(it => it.tree = tree) }
pub fn set_health(service: Str, health: Health) { change(it => it.set_health(service, health)) }
pub fn set_faults(faults: Faults) { change(it => it.faults = faults) }
pub fn set_deadline(deadline: Timeout) { change(it => it.deadline = deadline) }
pub fn set_round_to(step: Step) { change(it => it.round_to = step) }
pub fn set_traffic(traffic: Traffic) { change(it => it.traffic = traffic) }

// A slowdown changes no call and no name, so `change` would find nothing to respell or refuse. A
// slider sends many of these, so they skip those passes over the whole outline.
pub fn slide(service: Str, times: Slowdown) {
  var changed = copy @plan
  changed.set_health(service, :slow(times))
  commit(changed, slider: Text(service))
}

pub fn change_call(id: Int, make_change: fn(edit Call)) {
  var call = copy (editing.find(@plan.tree, id)?.call else return)
  make_change(edit call)
  change(it => it.update_call(call))
}

// Returns the new call's id, or none if it was refused.
pub fn add_call(place: Place) -> Int? {
  var id: Int? = none
  if change(it => id = editing.add(edit it.tree, place)) { id } else { none }
}

pub fn move_call(id: Int, place: Place) { change(it => editing.move(edit it.tree, id, place)) }
pub fn remove_call(id: Int) { change(it => editing.remove(edit it.tree, id)) }
