// The plan that's open, and every change to it. It's saved in the browser as it changes.
import storage
import extra/undo { History }
import widgets/toasts
import ./rules/calls { Call, CallTree, Timeout }
import ./rules/editing { Place, Refusal }
import ./rules/examples
import ./rules/health { Faults, Health, Slowdown }
import ./rules/plan { Plan, Pruned, Traffic, check_plan, prune_faults, quoted_names }
import ./rules/plan_text { read_saved_plan, write_plan }
import ./rules/rounding { Step }

live saved = storage.slot(
  "plan",
  examples.checkout(),
  from_text: read_saved_plan,
  to_text: write_plan,
  on.outside_change: forget_history(),
)

live pruned_save = prune_faults(@saved.value)

pub live plan = @pruned_save.plan
pub live save_loss = loss_words(@pruned_save.lost)
pub live is_save_unreadable = @saved.is_unreadable

var history = History<Pruned>.new(max_steps: 200)

// Each step keeps the faults that its edit lost, so that Redo can name them again.
var last_lost = List<Text>()
live this_step = Pruned { plan: @plan, lost: @last_lost }

// The service whose slider made the latest change, so that a whole slide is undone at once.
var sliding: Text? = none

pub live can_undo = @history.can_undo()
pub live can_redo = @history.can_redo()

// Makes a change, or says why it was refused. Returns whether the plan changed.
fn change(make_change: fn(edit Plan) fails Refusal) -> ignorable Bool {
  var changed = copy @plan
  {
    make_change(edit changed)
    changed.match_services()
    check_plan(changed)
  } catch Refusal(refusal) {
    explain(refusal)
    return false
  }

  if changed == @plan { return false }

  @history.record(@this_step)
  advance(prune_faults(changed))
  true
}

fn advance(next: Pruned) {
  store(next)
  if loss_words(next.lost) is some(words) { toasts.show(words, kind: :warning, duration: 12s) }
}

fn store(next: Pruned) {
  @sliding = none
  @last_lost = next.lost
  @saved.set(next.plan)
}

fn loss_words(lost: [Text]) -> Text? {
  if lost.is_empty() { return none }

  faults = if lost.size == 1 { "its fault is" } else { "their faults are" }
  "Nothing calls {quoted_names(lost)} now, so {faults} gone."
}

// Another tab has changed the plan, and an undo here would erase its work.
fn forget_history() {
  @history.clear()
  @sliding = none
}

pub fn step_back() {
  var earlier = copy @this_step
  if @history.undo(edit earlier) { store(earlier) }
}

pub fn step_forward() {
  var later = copy @this_step
  if @history.redo(edit later) { advance(later) }
}

pub fn explain(refusal: Refusal) { toasts.show(refusal.reason, kind: :warning) }

pub fn set_plan(plan: Plan) { change(it => it = plan) }
pub fn set_tree(tree: CallTree) { change(it => it.tree = tree) }
pub fn set_health(service: Str, health: Health) { change(it => it.set_health(service, health)) }
pub fn set_faults(faults: Faults) { change(it => it.faults = faults) }
pub fn set_deadline(deadline: Timeout) { change(it => it.deadline = deadline) }
pub fn set_round_to(step: Step) { change(it => it.round_to = step) }
pub fn set_traffic(traffic: Traffic) { change(it => it.traffic = traffic) }

pub fn slide(service: Str, times: Slowdown) {
  var changed = copy @plan
  changed.set_health(service, :slow(times))
  if @sliding != service { @history.record(@this_step) }
  advance(prune_faults(changed))
  @sliding = service
}

pub fn change_call(id: Int, make_change: fn(edit Call)) {
  var call = copy (editing.find(@plan.tree, id)?.call else return)
  make_change(edit call)
  change(it => it.update_call(call))
}

// Returns the new call's id, or none if it was refused.
pub fn add_call(place: Place) -> Int? {
  var id: Int? = none
  if change(it => id = editing.add(edit it.tree, place)) { id } else { none }
}

pub fn move_call(id: Int, place: Place) { change(it => editing.move(edit it.tree, id, place)) }
pub fn remove_call(id: Int) { change(it => editing.remove(edit it.tree, id)) }
