// Proposes timeouts that fit a deadline. Each service is allowed its usual work times a headroom,
// or its slowest normal work if that's more, plus the worst case of every call beneath it. The
// headroom is as large as the deadline allows. A locked timeout is kept, and is like a deadline of
// its own for the calls inside it.
import ./audit { Misfit }
import ./calls { Call, CallTree, Timeout }
import ./fitting {
  fits, fits_deadline, has_time_for, longest_wait, most_normal_work, same_but_for_unlocked_timeouts,
}

pub const no_headroom = 100

// Beyond this, a longer timeout would only keep the shopper waiting for a service that's in
// trouble.
pub const max_headroom = 500

// A percentage of a service's usual work.
pub type Headroom = Int where no_headroom <= it <= max_headroom

// In a conflict, a lock is too short, or the least deadline is past the real one, or both.
pub type Proposal =
  | timeouts(tree: CallTree, headroom: Headroom)
  | conflict(least_deadline: Int, short_locks: List<Misfit>)

pub fn propose(tree: CallTree, deadline: Timeout) -> Proposal {
  claim match result {
    :timeouts(proposed, _) =>
      fits_deadline(proposed, deadline) and same_but_for_unlocked_timeouts(tree, proposed)
    :conflict(least, locks) => (least > deadline or not locks_suffice(tree))
      and least == longest_wait(tree.call, allowance(tree, no_headroom))
      and locks == short_locks(tree)
  }

  // The headroom that's reported is really given, and a percent more for all wouldn't fit.
  claim if result is :timeouts(proposed, headroom) {
    gives_headroom(proposed, headroom) and is_most_headroom(tree, deadline, headroom)
  }

  // Inside each lock, the calls have any headroom that would fit there.
  claim if result is :timeouts(proposed, _) { gives_locks_their_headroom(tree, proposed) }

  least = wait_with(tree, no_headroom)
  locks = short_locks(tree)
  if least > deadline or not locks.is_empty() { return :conflict(least, locks) }

  headroom = headroom_in(tree, deadline, no_headroom)
  :timeouts(fit(tree, deadline, headroom), headroom)
}

// The locks that can't cover their service and the calls beneath it, in the order of the outline.
pub fn short_locks(tree: CallTree) -> List<Misfit> {
  claim result.is_empty() == locks_suffice(tree)
  claim result.map(lock => (lock.call, lock.needed)) == unmet_needs(tree)

  var found = List<Misfit>()
  if tree.call.is_locked {
    needed = need_with(tree, no_headroom)
    if needed > tree.call.timeout { found.push(Misfit { call: tree.call, needed }) }
  }

  for child in tree.children { found.append(short_locks(child)) }

  found
}

spec fn unmet_needs(tree: CallTree) -> [(Call, Int)] {
  least = need(tree, no_headroom)
  beneath = tree.children.flat_map(child => unmet_needs(child))
  if tree.call.is_locked and least > tree.call.timeout {
    [(tree.call, least)] + beneath
  } else {
    beneath
  }
}

pub spec fn locks_suffice(tree: CallTree) -> Bool {
  (not tree.call.is_locked or need(tree, no_headroom) <= tree.call.timeout)
    and every child in tree.children { locks_suffice(child) }
}

// The top call has this headroom, and so does each call beneath it, down to the next lock.
pub spec fn gives_headroom(tree: CallTree, percent: Int) -> Bool {
  has_time_for(tree, (tree.call.work * percent).ceil_div(100))
    and every child in tree.children { child.call.is_locked or gives_headroom(child, percent) }
}

pub spec fn gives_locks_their_headroom(tree: CallTree, proposed: CallTree) -> Bool {
  (not tree.call.is_locked or fills_lock(tree, proposed))
    and tree.children.size == proposed.children.size
    and every i in 0..tree.children.size {
      gives_locks_their_headroom(tree.children[i], proposed.children[i])
    }
}

pub spec fn fills_lock(tree: CallTree, proposed: CallTree) -> Bool {
  every percent: Headroom {
    need(tree, percent) > tree.call.timeout or gives_headroom(proposed, percent)
  }
}

// A locked call's headroom is held down by its lock, and any other's by the room that it's given.
pub spec fn is_most_headroom(tree: CallTree, room: Int, headroom: Headroom) -> Bool {
  headroom == max_headroom
    or if tree.call.is_locked {
      need(tree, headroom + 1) > tree.call.timeout
    } else {
      longest_wait(tree.call, need(tree, headroom + 1)) > room
    }
}

proof fn gives_less_headroom_too(tree: CallTree, more: Headroom, less: Headroom) {
  require gives_headroom(tree, more) and less <= more
  claim gives_headroom(tree, less)

  prove every child in tree.children { child.call.is_locked or gives_headroom(child, less) } by {
    if not child.call.is_locked { gives_less_headroom_too(child, more, less) }
  }
}

proof fn most_headroom_fills_lock(tree: CallTree, fitted: CallTree, most: Headroom) {
  require gives_headroom(fitted, most)
  require most == max_headroom or need(tree, most + 1) > tree.call.timeout
  claim fills_lock(tree, fitted)

  prove every percent: Headroom {
    need(tree, percent) > tree.call.timeout or gives_headroom(fitted, percent)
  } by {
    if percent <= most {
      // Any headroom up to the most is given, and any beyond it wouldn't fit.
      gives_less_headroom_too(fitted, most, percent)
    } else {
      more_headroom_needs_more(tree, tree.children.size, most + 1, percent)
    }
  }
}

proof fn more_headroom_needs_more(tree: CallTree, count: Int, less: Headroom, more: Headroom) {
  require 0 <= count <= tree.children.size and less <= more
  claim allowance_beneath(tree, count, less) <= allowance_beneath(tree, count, more)
  claim padded_work(tree.call, less) <= padded_work(tree.call, more)

  if count > 0 {
    child = tree.children[count - 1]
    more_headroom_needs_more(tree, count - 1, less, more)
    more_headroom_needs_more(child, child.children.size, less, more)
  }
}

// Sets the timeouts of a tree that's known to fit in `room` with the headroom `assured`.
fn fit(tree: CallTree, room: Timeout, assured: Headroom) -> CallTree {
  proved require locks_suffice(tree) and longest_wait(tree.call, allowance(tree, assured)) <= room
  claim fits_deadline(result, room) and same_but_for_unlocked_timeouts(tree, result)
  claim tree.call.is_locked or gives_headroom(result, assured)
  claim gives_locks_their_headroom(tree, result)

  headroom = headroom_in(tree, room, assured)
  needed = need_with(tree, headroom)
  var children = List<CallTree>()
  for at, child in tree.children {
    invariant if tree.call.order == :sequential {
      children.sum(done => longest_wait(done.call, done.call.timeout))
        <= allowance_beneath(tree, at, headroom)
    }

    // A call that runs beside a longer one can have more headroom for free.
    share = match tree.call.order {
      :sequential => wait_with(child, headroom)
      :parallel => needed - padded_work(tree.call, headroom)
    }

    children.push(fit(child, share, headroom))
  }

  timeout = if tree.call.is_locked { Int(tree.call.timeout) } else { needed }
  fitted = CallTree { call: Call { ..tree.call, timeout }, children }
  proof if tree.call.is_locked {
    most_headroom_fills_lock(tree, fitted, headroom)
  } else {
    gives_less_headroom_too(fitted, headroom, assured)
  }

  fitted
}

// The headroom outside a lock has no say in the headroom inside it.
fn headroom_in(tree: CallTree, room: Timeout, assured: Headroom) -> Headroom {
  proved require locks_suffice(tree) and longest_wait(tree.call, allowance(tree, assured)) <= room

  if tree.call.is_locked { lock_headroom(tree) } else { most_headroom(tree, room, assured) }
}

// The largest headroom that fits inside a lock that's long enough.
pub fn lock_headroom(tree: CallTree) -> Headroom {
  require tree.call.is_locked and need_with(tree, no_headroom) <= tree.call.timeout
  claim need(tree, result) <= tree.call.timeout
  claim result == max_headroom or need(tree, result + 1) > tree.call.timeout

  most_headroom(tree, tree.call.timeout, no_headroom)
}

fn most_headroom(tree: CallTree, room: Timeout, assured: Headroom) -> Headroom {
  proved require room_needed(tree, assured) <= room
  claim result >= assured and room_needed(tree, result) <= room
  claim result == max_headroom or room_needed(tree, result + 1) > room

  var enough = assured, too_much = max_headroom + 1
  while too_much - enough > 1 {
    middle = (enough + too_much) / 2
    if room_taken(tree, middle) <= room { enough = middle } else { too_much = middle }
  }

  enough
}

// What grows with the headroom: one attempt inside a lock, or else the caller's whole wait.
pub fn room_taken(tree: CallTree, headroom: Headroom) -> Int {
  claim result == room_needed(tree, headroom)

  if tree.call.is_locked { need_with(tree, headroom) } else { wait_with(tree, headroom) }
}

pub spec fn room_needed(tree: CallTree, headroom: Headroom) -> Int {
  attempt = need(tree, headroom)
  if tree.call.is_locked { attempt } else { longest_wait(tree.call, attempt) }
}

fn padded_work(call: Call, headroom: Headroom) -> Int {
  claim result * 100 >= call.work * headroom and result >= most_normal_work(call)
  claim (result - 1) * 100 < call.work * headroom or call.slowest_work == result

  max((call.work * headroom).ceil_div(100), call.work_to_cover())
}

// The worst wait for a call, if it and every call beneath it had this headroom. A locked call
// counts whole.
pub fn wait_with(tree: CallTree, headroom: Headroom) -> Int {
  claim result == longest_wait(tree.call, allowance(tree, headroom))

  tree.call.worst_wait_with(timeout_with(tree, headroom))
}

pub fn timeout_with(tree: CallTree, headroom: Headroom) -> Int {
  claim result == allowance(tree, headroom)

  if tree.call.is_locked { tree.call.timeout } else { need_with(tree, headroom) }
}

// The least timeout that would give a call this headroom, whether or not it's locked.
fn need_with(tree: CallTree, headroom: Headroom) -> Int {
  claim result == need(tree, headroom)

  var beneath = 0
  for child in tree.children {
    wait = wait_with(child, headroom)
    beneath = if tree.call.order == :sequential { beneath + wait } else { max(beneath, wait) }
  }

  max(1, padded_work(tree.call, headroom) + beneath)
}

pub spec fn allowance(tree: CallTree, headroom: Headroom) -> Int {
  claim result >= 1

  if tree.call.is_locked { tree.call.timeout } else { need(tree, headroom) }
}

pub spec fn need(tree: CallTree, headroom: Headroom) -> Int {
  claim result >= 1

  max(1, padded_work(tree.call, headroom) + allowance_beneath(tree, tree.children.size, headroom))
}

// The time that's set aside for the first `count` of a call's children.
pub spec fn allowance_beneath(tree: CallTree, count: Int, headroom: Headroom) -> Int {
  require 0 <= count <= tree.children.size
  claim result >= 0
  claim every i in 0..count {
    longest_wait(tree.children[i].call, allowance(tree.children[i], headroom)) <= result
  }

  if count == 0 { return 0 }

  earlier = allowance_beneath(tree, count - 1, headroom)
  child = tree.children[count - 1]
  wait = longest_wait(child.call, allowance(child, headroom))
  if tree.call.order == :sequential { earlier + wait } else { max(earlier, wait) }
}
