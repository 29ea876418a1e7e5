// What the rules add up to, for the shopper and for the engineer. Nothing here is built.
import ./attempts { access_log }
import ./calls { CallTree, outline }
import ./fitting { fits, fits_deadline, longest_wait, same_but_for_unlocked_timeouts }
import ./health { Faults, health_of }
import ./proposal { allowance, allowance_beneath, no_headroom }
import ./run { Run, is_run_of, simulate }
import ./verdict { is_all_answered, judge }

part proofs/promises

// With timeouts that fit, the shopper hears something by the deadline, whatever has gone wrong.
pub proof fn shopper_is_never_left_waiting(tree: CallTree, deadline: Int, faults: Faults) {
  require fits_deadline(tree, deadline)
  claim simulate(tree, faults).waited() <= deadline
}

// With timeouts that fit, a call to a healthy service never times out, however deep it is, and
// whatever goes wrong beneath it.
pub proof fn healthy_calls_never_time_out(tree: CallTree, faults: Faults) {
  require fits(tree)
  claim only_faulty_time_out(simulate(tree, faults), faults)

  every_level_is_in_time(simulate(tree, faults), tree, faults)
}

spec fn only_faulty_time_out(run: Run, faults: Faults) -> Bool {
  (run.ending != :timed_out or health_of(faults, run.call.service) != :healthy)
    and every child in run.children { only_faulty_time_out(child, faults) }
}

// With timeouts that fit, no fault in or beneath an optional call, or one that has a fallback, can
// cost the shopper the page.
pub proof fn extras_never_sink_the_page(tree: CallTree, faults: Faults) {
  require fits(tree) and (faults.is_empty() or essentials_are_healthy(tree, faults))
  claim simulate(tree, faults).ending == :answered

  essentials_are_answered(simulate(tree, faults), tree, faults)
}

spec fn essentials_are_healthy(tree: CallTree, faults: Faults) -> Bool {
  health_of(faults, tree.call.service) == :healthy and every child in tree.children {
    child.call.need != :required or essentials_are_healthy(child, faults)
  }
}

// With timeouts that fit and nothing broken, the shopper gets the whole page.
pub proof fn healthy_page_is_whole(tree: CallTree, deadline: Int, faults: Faults) {
  require fits_deadline(tree, deadline) and faults.is_empty()
  claim judge(simulate(tree, faults), deadline).outcome == :complete

  everything_is_answered(simulate(tree, faults), tree, faults)
}

// A page is only called whole if each call in the outline was attempted just once, and none of them
// went to a service that's down or hung.
pub proof fn whole_page_lacks_nothing(tree: CallTree, deadline: Int, faults: Faults) {
  require judge(simulate(tree, faults), deadline).outcome == :complete
  claim access_log(simulate(tree, faults)) == outline(tree)
  claim every call in outline(tree) { health_of(faults, call.service) is :healthy | :slow(_) }

  answered_run_is_the_outline(simulate(tree, faults), tree, faults)
}

// A conflict is never a false alarm, since no timeouts fit a deadline below the one that it names.
pub proof fn conflict_is_real(tree: CallTree, retimed: CallTree, deadline: Int) {
  require same_but_for_unlocked_timeouts(tree, retimed) and fits_deadline(retimed, deadline)
  claim longest_wait(tree.call, allowance(tree, no_headroom)) <= deadline

  children_need_their_least(tree, retimed, tree.children.size)
}
