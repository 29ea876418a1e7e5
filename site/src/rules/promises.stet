// What the rules add up to, for the shopper and for the engineer. Nothing here is built.
import ./attempts { access_log }
import ./calls { Call, CallTree, Timeout, outline }
import ./fitting {
  fits, fits_deadline, is_in_steps, longest_wait, most_normal_work, same_but_for_unlocked_timeouts,
}
import ./health { Faults, health_of }
import ./proposal { timeout_spec, waits_beneath_spec, locks_suffice, no_headroom, propose }
import ./remedies { finer_step }
import ./rounding { Step }
import ./run { Run, is_run_of, simulate }
import ./verdict { is_all_answered, judge }

part proofs/promises

// With timeouts that fit, the shopper hears something by the deadline, whatever has gone wrong.
pub proof fn shopper_is_never_left_waiting(tree: CallTree, deadline: Int, faults: Faults) {
  require fits_deadline(tree, deadline)
  claim simulate(tree, faults).waited() <= deadline
}

// With timeouts that fit, a call to a healthy service never times out, however deep it is, and
// whatever goes wrong beneath it.
pub proof fn healthy_calls_never_time_out(tree: CallTree, faults: Faults) {
  require fits(tree)
  claim only_faulty_time_out(simulate(tree, faults), faults)

  every_level_is_in_time(simulate(tree, faults), tree, faults)
}

spec fn only_faulty_time_out(run: Run, faults: Faults) -> Bool {
  (run.ending != :timed_out or health_of(faults, run.call.service) != :healthy)
    and every child in run.children { only_faulty_time_out(child, faults) }
}

// With timeouts that fit, no fault in or beneath an optional call, or one that has a fallback, can
// cost the shopper the page.
pub proof fn extras_never_sink_the_page(tree: CallTree, faults: Faults) {
  require fits(tree) and (faults.is_empty() or essentials_are_healthy(tree, faults))
  claim simulate(tree, faults).ending == :answered

  essentials_are_answered(simulate(tree, faults), tree, faults)
}

spec fn essentials_are_healthy(tree: CallTree, faults: Faults) -> Bool {
  health_of(faults, tree.call.service) == :healthy and every child in tree.children {
    child.call.need != :required or essentials_are_healthy(child, faults)
  }
}

// With timeouts that fit and nothing broken, the shopper gets the whole page.
pub proof fn healthy_page_is_whole(tree: CallTree, deadline: Int, faults: Faults) {
  require fits_deadline(tree, deadline) and faults.is_empty()
  claim judge(simulate(tree, faults), deadline).outcome == :complete

  everything_is_answered(simulate(tree, faults), tree, faults)
}

// That holds even if every call takes its slowest normal time, or any that take less.
pub proof fn slowest_normal_page_is_whole(
  tree: CallTree,
  deadline: Int,
  day: CallTree,
  faults: Faults,
) {
  require fits_deadline(tree, deadline) and is_normal_day(tree, day) and faults.is_empty()
  claim judge(simulate(day, faults), deadline).outcome == :complete

  normal_day_fits(tree, day)
  healthy_page_is_whole(day, deadline, faults)
}

// The same calls, but each with any work up to its usual or its slowest normal work.
spec fn is_normal_day(tree: CallTree, day: CallTree) -> Bool {
  day.call == Call { ..tree.call, work: day.call.work }
    and (day.call.work <= tree.call.work or day.call.work <= (tree.call.slowest_work else 0))
    and day.children.size == tree.children.size
    and every i in 0..tree.children.size { is_normal_day(tree.children[i], day.children[i]) }
}

// A page is only called whole if each call in the outline was attempted just once, and none of them
// went to a service that's down or hung.
pub proof fn whole_page_lacks_nothing(tree: CallTree, deadline: Int, faults: Faults) {
  require judge(simulate(tree, faults), deadline).outcome == :complete
  claim access_log(simulate(tree, faults)) == outline(tree)
  claim every call in outline(tree) { health_of(faults, call.service) is :healthy | :slow(_) }

  answered_run_is_the_outline(simulate(tree, faults), tree, faults)
}

// A conflict is never a false alarm. If any timeouts in whole steps that keep the locks would fit,
// some are proposed, and none fit a deadline below the one that a conflict names.
pub proof fn conflict_is_real(tree: CallTree, retimed: CallTree, deadline: Int, step: Step) {
  require same_but_for_unlocked_timeouts(tree, retimed) and fits_deadline(retimed, deadline)
  require is_in_steps(retimed, step)
  claim longest_wait(tree.call, timeout_spec(tree, no_headroom, step)) <= deadline
  claim if Timeout.of(deadline) is some(limit) {
    if propose(tree, limit, step) returns proposal { proposal is :timeouts(_, _) }
  }

  children_need_their_least(tree, retimed, tree.children.size, step)
  kept_locks_suffice(tree, retimed, step)
}

// Rounding never leaves the engineer at a dead end. If any timeouts at all that keep the locks
// would fit, then some are proposed, or else a finer step is offered, at which some are.
pub proof fn rounding_hides_no_fit(
  tree: CallTree,
  retimed: CallTree,
  deadline: Timeout,
  step: Step,
) {
  require same_but_for_unlocked_timeouts(tree, retimed) and fits_deadline(retimed, deadline)
  claim if finer_step(tree, deadline, step) returns offered {
    if propose(tree, deadline, offered else step) returns proposal { proposal is :timeouts(_, _) }
  }

  any_timeouts_are_in_steps_of_one(retimed)
  conflict_is_real(tree, retimed, deadline, 1)
  kept_locks_suffice(tree, retimed, 1)
}
