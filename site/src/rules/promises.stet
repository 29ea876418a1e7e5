// What the rules add up to, for the shopper and for the engineer. Nothing here is built.
import ./calls { CallTree }
import ./fitting { fits, fits_deadline, longest_wait, same_but_for_timeouts }
import ./health { Faults, health_of }
import ./proposal { allowance, allowance_beneath, no_headroom }
import ./run { Run, is_run_of, simulate }

part proofs/promises

// With timeouts that fit, the shopper hears something by the deadline, whatever has gone wrong.
pub proof fn shopper_is_never_left_waiting(tree: CallTree, deadline: Int, faults: Faults) {
  require fits_deadline(tree, deadline)
  claim simulate(tree, faults).waited() <= deadline
}

// With timeouts that fit, a call to a healthy service never times out, however deep it is, and
// whatever goes wrong beneath it.
pub proof fn healthy_calls_never_time_out(tree: CallTree, faults: Faults) {
  require fits(tree)
  claim only_faulty_time_out(simulate(tree, faults), faults)

  every_level_is_in_time(simulate(tree, faults), tree, faults)
}

spec fn only_faulty_time_out(run: Run, faults: Faults) -> Bool {
  (run.ending != :timed_out or health_of(faults, run.call.service) != :healthy)
    and every child in run.children { only_faulty_time_out(child, faults) }
}

// With timeouts that fit, no fault in or beneath an optional call, or one that has a fallback, can
// cost the shopper the page.
pub proof fn extras_never_sink_the_page(tree: CallTree, faults: Faults) {
  require fits(tree) and (faults.is_empty() or essentials_are_healthy(tree, faults))
  claim simulate(tree, faults).ending == :answered

  essentials_are_answered(simulate(tree, faults), tree, faults)
}

spec fn essentials_are_healthy(tree: CallTree, faults: Faults) -> Bool {
  health_of(faults, tree.call.service) == :healthy and every child in tree.children {
    child.call.need != :required or essentials_are_healthy(child, faults)
  }
}

// A conflict is never a false alarm, since no timeouts fit a deadline below the one that it names.
pub proof fn conflict_is_real(tree: CallTree, retimed: CallTree, deadline: Int) {
  require same_but_for_timeouts(tree, retimed) and fits_deadline(retimed, deadline)
  claim longest_wait(tree.call, allowance(tree, no_headroom)) <= deadline

  children_need_their_least(tree, retimed, tree.children.size)
}
