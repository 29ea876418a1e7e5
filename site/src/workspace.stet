// The plan that's open, and what follows from it. Other files change it only through this one.
import browser
import json
import storage
import extra/undo { History }
import widgets/toasts
import ./rules/audit { Misfit, misfits }
import ./rules/bars { lay_out }
import ./rules/calls { Call, CallTree, Timeout }
import ./rules/editing { Place, Refusal }
import ./rules/examples
import ./rules/health { Faults, Health, Slowdown }
import ./rules/plan { Plan, Pruned, Traffic, check_plan, prune_faults, quoted_names }
import ./rules/plan_text { read_saved_plan, write_plan }
import ./rules/proposal { propose }
import ./rules/remedies
import ./rules/rounding { Step }
import ./rules/run { simulate }
import ./rules/verdict { judge }
import ./rules/waste { quiet_at, tally_calls }

live saved = storage.slot(
  "plan",
  examples.checkout(),
  from_text: read_saved_plan,
  to_text: write_plan,
  on.outside_change: forget_history(),
)

live pruned_save = prune_faults(@saved.value)

pub live plan = @pruned_save.plan
pub live save_loss = loss_words(@pruned_save.lost)
pub live is_save_unreadable = @saved.is_unreadable

var selected_id: Int? = none
var history = History<Pruned>.new(max_steps: 200)

// Each step keeps the faults that its edit lost, so that Redo can name them again.
var last_lost = List<Text>()
live this_step = Pruned { plan: @plan, lost: @last_lost }

// The service whose slider made the latest change, so that a whole slide is undone at once.
var sliding: Text? = none

// A plan from New or from Open.
pub data Incoming { plan: Plan, is_file: Bool }

// The plan that will replace this one, if the engineer agrees.
pub var waiting: Incoming? = none

// The plan that was last opened or downloaded, of which the engineer has a copy.
var last_file: Plan? = none

pub live can_undo = @history.can_undo()
pub live can_redo = @history.can_redo()

pub live selected: CallTree? = if @selected_id is some(id) {
  editing.find(@plan.tree, id)
} else {
  none
}

pub live request = simulate(@plan.tree, @plan.faults)
pub live healthy_request = simulate(@plan.tree, Faults())
pub live tallies = tally_calls(@request, @plan.deadline)
pub live tracks = lay_out(@request, @plan.deadline)
pub live shopper = judge(@request, @plan.deadline)
pub live work_ends_at = quiet_at(@request)

pub live too_short = misfits(@plan.tree)

pub live problem_count = @too_short.size
  + if @plan.tree.call.worst_wait() > @plan.deadline { 1 } else { 0 }

pub live advice = propose(@plan.tree, @plan.deadline, @plan.round_to)
pub live proposed_tree: CallTree? = if @advice is :timeouts(tree, _) { tree } else { none }
pub live short_locks: List<Misfit> = if @advice is :conflict(_, locks) { locks } else { [] }

// The step that would end the conflict, if it's only the rounding that doesn't fit.
pub live finer_step: Step? = if @advice is :conflict(_, _) {
  remedies.finer_step(@plan.tree, @plan.deadline, @plan.round_to)
} else {
  none
}

// Makes a change, or says why it was refused. Returns whether the plan changed.
fn change(make_change: fn(edit Plan) fails Refusal) -> ignorable Bool {
  var changed = copy @plan
  {
    make_change(edit changed)
    changed.match_services()
    check_plan(changed)
  } catch Refusal(refusal) {
    explain(refusal)
    return false
  }

  if changed == @plan { return false }

  @history.record(@this_step)
  advance(prune_faults(changed))
  true
}

fn advance(next: Pruned) {
  store(next)
  if loss_words(next.lost) is some(words) { toasts.show(words, kind: :warning, duration: 12s) }
}

fn store(next: Pruned) {
  @sliding = none
  @last_lost = next.lost
  @saved.set(next.plan)
}

fn loss_words(lost: [Text]) -> Text? {
  if lost.is_empty() { return none }

  faults = if lost.size == 1 { "its fault is" } else { "their faults are" }
  "Nothing calls {quoted_names(lost)} now, so {faults} gone."
}

// Another tab has changed the plan, and an undo here would erase its work.
fn forget_history() {
  @history.clear()
  @sliding = none
}

// Replaces the plan at once if nothing would be lost, and otherwise waits for an answer.
pub fn open(incoming: Incoming) {
  has_copy = @plan == examples.single_call()
    or @plan == examples.checkout()
    or @plan == incoming.plan
    or @last_file == @plan

  @waiting = incoming
  if has_copy { finish_opening() }
}

pub fn cancel_opening() { @waiting = none }

pub fn finish_opening() {
  incoming = @waiting.take() else return
  if incoming.is_file { @last_file = incoming.plan }
  @selected_id = none
  if incoming.plan == @plan { return }

  change(it => it = incoming.plan)
  toasts.show("The plan was replaced. Undo brings back the one before.")
}

pub fn download() {
  Files.download(File([json.pretty(write_plan(@plan))], "call-tree.json"))
  @last_file = @plan
}

pub fn step_back() {
  var earlier = copy @this_step
  if @history.undo(edit earlier) { store(earlier) }
}

pub fn step_forward() {
  var later = copy @this_step
  if @history.redo(edit later) { advance(later) }
}

pub fn explain(refusal: Refusal) { toasts.show(refusal.reason, kind: :warning) }

pub fn select(id: Int?) { @selected_id = id }

pub fn set_health(service: Str, health: Health) { change(it => it.set_health(service, health)) }
pub fn set_faults(faults: Faults) { change(it => it.faults = faults) }
pub fn set_deadline(deadline: Timeout) { change(it => it.deadline = deadline) }
pub fn set_round_to(step: Step) { change(it => it.round_to = step) }
pub fn set_traffic(traffic: Traffic) { change(it => it.traffic = traffic) }

pub fn slide(service: Str, times: Slowdown) {
  var changed = copy @plan
  changed.set_health(service, :slow(times))
  if @sliding != service { @history.record(@this_step) }
  advance(prune_faults(changed))
  @sliding = service
}

pub fn change_call(id: Int, make_change: fn(edit Call)) {
  var call = copy (editing.find(@plan.tree, id)?.call else return)
  make_change(edit call)
  change(it => it.update_call(call))
}

// Selects the new call. Returns false if it was refused.
pub fn add_call(place: Place) -> Bool {
  change(it => @selected_id = editing.add(edit it.tree, place))
}

pub fn move_call(id: Int, place: Place) { change(it => editing.move(edit it.tree, id, place)) }
pub fn remove_call(id: Int) { change(it => editing.remove(edit it.tree, id)) }

pub fn use_proposal() {
  tree = @proposed_tree else return
  change(it => it.tree = tree)
}
