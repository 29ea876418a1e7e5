// Single changes that would make a tree need less time.
import ./calls { Call, CallTree, Timeout }
import ./editing
import ./fitting { longest_wait }
import ./proposal {
  Proposal, timeout_spec, locks_suffice, no_headroom, propose, room_at_headroom, short_locks,
  wait_at_headroom,
}
import ./rounding { Step, steps }

const most_offered = 3

pub type Cut = one_retry | pauses | unlock

// `call` is as it would be after the cut, and `proposal` is what would then be proposed.
pub data Remedy { cut: Cut, call: Call, proposal: Proposal }

// The cuts that save the most time, best first, and then the locks that are all that's in the way.
pub fn best_remedies(tree: CallTree, deadline: Int, step: Step) -> List<Remedy> {
  cuts = best_savings(tree, deadline, step) + unlockings(tree, deadline, step)
  cuts.map(((cut, call)) => Remedy {
    cut,
    call,
    proposal: propose(with_call(tree, call), deadline, step),
  })
}

// The largest step below this one at which some timeouts fit. Each is tried, since 25 ms can fit
// where 10 doesn't.
pub fn finer_step(tree: CallTree, deadline: Timeout, step: Step) -> Step? {
  claim if result is some(finer) { finer < step and has_room(tree, deadline, finer) }
  claim every other: Step {
    if other < step and has_room(tree, deadline, other) { result is some(finer) and finer >= other }
  }

  steps.last_where(finer => {
    finer < step
      and wait_at_headroom(tree, no_headroom, finer) <= deadline
      and short_locks(tree, finer).is_empty()
  })
}

// At 1.00×, the deadline and every lock are long enough.
spec fn has_room(tree: CallTree, deadline: Int, step: Step) -> Bool {
  longest_wait(tree.call, timeout_spec(tree, no_headroom, step)) <= deadline
    and locks_suffice(tree, step)
}

// A cut has to shrink the conflict, or if there's none, make room for the main headroom.
fn best_savings(tree: CallTree, deadline: Int, step: Step) -> List<(Cut, Call)> {
  var cuts = List<((Int, Int), Cut, Call)>()
  (over_now, taken_now) = (overrun(tree, deadline, step), room_at_headroom(tree, no_headroom, step))
  for call in tree.calls() {
    if call.retries == 0 { continue }
    for cut in [Cut.one_retry, :pauses] {
      lighter = cut.apply(call)
      changed = with_call(tree, lighter)
      (over, taken) =
        (overrun(changed, deadline, step), room_at_headroom(changed, no_headroom, step))
      helps = if over_now > 0 { over < over_now } else { taken < taken_now }
      if helps { cuts.push(((over, taken), cut, lighter)) }
    }
  }

  cuts.sort_by(((cost, _, _)) => cost)
  cuts[..min(cuts.size, most_offered)].map(((_, cut, call)) => (cut, call))
}

fn unlockings(tree: CallTree, deadline: Int, step: Step) -> List<(Cut, Call)> {
  if overrun(tree, deadline, step) == 0 { return [] }

  unlocked = tree.calls().filter(call => call.is_locked).map(call => Cut.unlock.apply(call))
  enough = unlocked.filter(call => overrun(with_call(tree, call), deadline, step) == 0)
  enough[..min(enough.size, most_offered)].map(call => (Cut.unlock, call))
}

// The time that the deadline and the locks are short by, all together. It's 0 if there's no
// conflict.
fn overrun(tree: CallTree, deadline: Int, step: Step) -> Int {
  max(0, wait_at_headroom(tree, no_headroom, step) - deadline)
    + short_locks(tree, step).sum(lock => lock.needed - lock.call.timeout)
}

fn Cut.apply(self, call: Call) -> Call {
  match self {
    :one_retry => Call { ..call, retries: call.retries - 1 }
    :pauses => Call { ..call, pause: 0 }
    :unlock => Call { ..call, is_locked: false }
  }
}

fn with_call(tree: CallTree, call: Call) -> CallTree {
  var changed = copy tree
  editing.update(edit changed, call)
  changed
}
