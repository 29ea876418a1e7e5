// Proposes timeouts that fit a deadline. Each service is allowed its usual work times a headroom,
// or its slowest normal work if that's more, plus the worst case of every call beneath it. The
// headroom is as large as the deadline allows. A locked timeout is kept, and is like a deadline of
// its own for the calls inside it. Any other is rounded up to a step before its caller budgets for
// it, since rounding afterward could take it past that caller's timeout, a lock or the deadline.
//
// This file has the code that runs. The words that its claims use are defined in specs/proposal,
// and its lemmas are in proofs/proposal.
import ./audit { Misfit }
import ./calls { Call, CallTree, Timeout }
import ./fitting {
  fits, fits_deadline, has_time_for, is_in_steps, longest_wait, most_normal_work,
  same_but_for_unlocked_timeouts,
}
import ./rounding { Step, round_up, rounded_up }

part specs/proposal, proofs/proposal

pub const no_headroom = 100

// Beyond this, a longer timeout would only keep the shopper waiting for a service that's in
// trouble.
pub const max_headroom = 500

// A percentage of a service's usual work.
pub type Headroom = Int where no_headroom <= it <= max_headroom

// In a conflict, a lock is too short, or the least deadline is past the real one, or both.
pub type Proposal =
  | timeouts(tree: CallTree, headroom: Headroom)
  | conflict(least_deadline: Int, short_locks: List<Misfit>)

pub fn propose(tree: CallTree, deadline: Timeout, step: Step) -> Proposal {
  claim match result {
    :timeouts(proposed, _) =>
      fits_deadline(proposed, deadline) and same_but_for_unlocked_timeouts(tree, proposed)
    :conflict(least, locks) => (least > deadline or not locks_suffice(tree, step))
      and least == longest_wait(tree.call, timeout_spec(tree, no_headroom, step))
      and locks == short_locks(tree, step)
  }

  claim if result is :timeouts(proposed, _) { is_in_steps(proposed, step) }

  // The headroom that's reported is really given, and a percent more for all wouldn't fit.
  claim if result is :timeouts(proposed, headroom) {
    gives_headroom(proposed, headroom) and is_most_headroom(tree, deadline, headroom, step)
  }

  // Inside each lock, the calls have any headroom that would fit there.
  claim if result is :timeouts(proposed, _) { gives_locks_their_headroom(tree, proposed, step) }

  least = wait_at_headroom(tree, no_headroom, step)
  locks = short_locks(tree, step)
  if least > deadline or not locks.is_empty() { return :conflict(least, locks) }

  headroom = headroom_in(tree, deadline, no_headroom, step)
  :timeouts(fit(tree, deadline, headroom, step), headroom)
}

// The locks that can't cover their service and the calls beneath it, in the order of the outline.
pub fn short_locks(tree: CallTree, step: Step) -> List<Misfit> {
  claim result.is_empty() == locks_suffice(tree, step)
  claim result.map(lock => (lock.call, lock.needed)) == short_locks_spec(tree, step)

  var found = List<Misfit>()
  if tree.call.is_locked {
    needed = attempt_time_at_headroom(tree, no_headroom, step)
    if needed > tree.call.timeout { found.push(Misfit { call: tree.call, needed }) }
  }

  for child in tree.children { found.append(short_locks(child, step)) }

  found
}

// Sets the timeouts of a tree that's known to fit in `room` with the headroom `assured`.
fn fit(tree: CallTree, room: Timeout, assured: Headroom, step: Step) -> CallTree {
  proved require locks_suffice(tree, step)
    and longest_wait(tree.call, timeout_spec(tree, assured, step)) <= room
  claim fits_deadline(result, room) and same_but_for_unlocked_timeouts(tree, result)
  claim is_in_steps(result, step)
  claim tree.call.is_locked or gives_headroom(result, assured)
  claim gives_locks_their_headroom(tree, result, step)

  headroom = headroom_in(tree, room, assured, step)
  needed = attempt_time_at_headroom(tree, headroom, step)
  var children = List<CallTree>()
  for at, child in tree.children {
    invariant if tree.call.order == :sequential {
      children.sum(done => longest_wait(done.call, done.call.timeout))
        <= waits_beneath_spec(tree, at, headroom, step)
    }

    // A call that runs beside a longer one can have more headroom for free.
    share = match tree.call.order {
      :sequential => wait_at_headroom(child, headroom, step)
      :parallel => needed - padded_work(tree.call, headroom)
    }

    children.push(fit(child, share, headroom, step))
  }

  timeout = if tree.call.is_locked { Int(tree.call.timeout) } else { round_up(needed, step) }
  fitted = CallTree { call: Call { ..tree.call, timeout }, children }
  proof if tree.call.is_locked {
    most_headroom_fills_lock(tree, fitted, headroom, step)
  } else {
    gives_less_headroom_too(fitted, headroom, assured)
  }

  fitted
}

// The headroom outside a lock has no say in the headroom inside it.
fn headroom_in(tree: CallTree, room: Timeout, assured: Headroom, step: Step) -> Headroom {
  proved require locks_suffice(tree, step)
    and longest_wait(tree.call, timeout_spec(tree, assured, step)) <= room

  if tree.call.is_locked {
    lock_headroom(tree, step)
  } else {
    most_headroom(tree, room, assured, step)
  }
}

// The largest headroom that fits inside a lock that's long enough.
pub fn lock_headroom(tree: CallTree, step: Step) -> Headroom {
  require tree.call.is_locked
    and attempt_time_at_headroom(tree, no_headroom, step) <= tree.call.timeout
  claim attempt_time_spec(tree, result, step) <= tree.call.timeout
  claim result == max_headroom or attempt_time_spec(tree, result + 1, step) > tree.call.timeout

  most_headroom(tree, tree.call.timeout, no_headroom, step)
}

// Searches by halves, upward from a headroom that's known to fit.
fn most_headroom(tree: CallTree, room: Timeout, assured: Headroom, step: Step) -> Headroom {
  proved require room_spec(tree, assured, step) <= room
  claim result >= assured and room_spec(tree, result, step) <= room
  claim result == max_headroom or room_spec(tree, result + 1, step) > room

  var enough = assured, too_much = max_headroom + 1
  while too_much - enough > 1 {
    middle = (enough + too_much) / 2
    if room_at_headroom(tree, middle, step) <= room { enough = middle } else { too_much = middle }
  }

  enough
}

// What grows with the headroom: one attempt inside a lock, or else the caller's whole wait.
pub fn room_at_headroom(tree: CallTree, headroom: Headroom, step: Step) -> Int {
  claim result == room_spec(tree, headroom, step)

  if tree.call.is_locked {
    attempt_time_at_headroom(tree, headroom, step)
  } else {
    wait_at_headroom(tree, headroom, step)
  }
}

// The worst wait for a call, if it and every call beneath it had this headroom. A locked call
// counts whole.
pub fn wait_at_headroom(tree: CallTree, headroom: Headroom, step: Step) -> Int {
  claim result == longest_wait(tree.call, timeout_spec(tree, headroom, step))

  tree.call.worst_wait_with(timeout_at_headroom(tree, headroom, step))
}

pub fn timeout_at_headroom(tree: CallTree, headroom: Headroom, step: Step) -> Int {
  claim result == timeout_spec(tree, headroom, step)

  if tree.call.is_locked {
    tree.call.timeout
  } else {
    round_up(attempt_time_at_headroom(tree, headroom, step), step)
  }
}

// The least timeout that would give a call this headroom, whether or not it's locked. The timeouts
// beneath it are rounded, but this one isn't yet.
fn attempt_time_at_headroom(tree: CallTree, headroom: Headroom, step: Step) -> Int {
  claim result == attempt_time_spec(tree, headroom, step)

  var beneath = 0
  for child in tree.children {
    wait = wait_at_headroom(child, headroom, step)
    beneath = if tree.call.order == :sequential { beneath + wait } else { max(beneath, wait) }
  }

  max(1, padded_work(tree.call, headroom) + beneath)
}

// The time that a service gets for its own work. The specs use this too, so its claims pin it down.
fn padded_work(call: Call, headroom: Headroom) -> Int {
  claim result * 100 >= call.work * headroom and result >= most_normal_work(call)
  claim (result - 1) * 100 < call.work * headroom or call.slowest_work == result

  max((call.work * headroom).ceil_div(100), call.work_to_cover())
}
