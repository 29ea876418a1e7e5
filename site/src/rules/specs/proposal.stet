// What the claims in proposal.stet mean. Nothing here is built. Some of these look like the code
// that they check, but are kept apart from it so that one slip can't change both.
part of proposal

// What `short_locks` has to give: each such call, and the least timeout that would do.
spec fn short_locks_spec(tree: CallTree, step: Step) -> [(Call, Int)] {
  least = attempt_time_spec(tree, no_headroom, step)
  beneath = tree.children.flat_map(child => short_locks_spec(child, step))
  if tree.call.is_locked and least > tree.call.timeout {
    [(tree.call, least)] + beneath
  } else {
    beneath
  }
}

// What `room_at_headroom` has to give.
pub spec fn room_spec(tree: CallTree, headroom: Headroom, step: Step) -> Int {
  attempt = attempt_time_spec(tree, headroom, step)
  if tree.call.is_locked { attempt } else { longest_wait(tree.call, rounded_up(attempt, step)) }
}

// What `timeout_at_headroom` has to give.
pub spec fn timeout_spec(tree: CallTree, headroom: Headroom, step: Step) -> Int {
  claim result >= 1

  if tree.call.is_locked {
    tree.call.timeout
  } else {
    rounded_up(attempt_time_spec(tree, headroom, step), step)
  }
}

// What `attempt_time_at_headroom` has to give.
pub spec fn attempt_time_spec(tree: CallTree, headroom: Headroom, step: Step) -> Int {
  claim result >= 1

  max(
    1,
    padded_work(tree.call, headroom) + waits_beneath_spec(tree, tree.children.size, headroom, step),
  )
}

// The time that's set aside for the first `count` of a call's children.
pub spec fn waits_beneath_spec(tree: CallTree, count: Int, headroom: Headroom, step: Step) -> Int {
  require 0 <= count <= tree.children.size
  claim result >= 0
  claim every i in 0..count {
    longest_wait(tree.children[i].call, timeout_spec(tree.children[i], headroom, step)) <= result
  }

  if count == 0 { return 0 }

  earlier = waits_beneath_spec(tree, count - 1, headroom, step)
  child = tree.children[count - 1]
  wait = longest_wait(child.call, timeout_spec(child, headroom, step))
  if tree.call.order == :sequential { earlier + wait } else { max(earlier, wait) }
}

// At 1.00×, every lock covers its service and the calls beneath it.
pub spec fn locks_suffice(tree: CallTree, step: Step) -> Bool {
  (not tree.call.is_locked or attempt_time_spec(tree, no_headroom, step) <= tree.call.timeout)
    and every child in tree.children { locks_suffice(child, step) }
}

// The top call has this headroom, and so does each call beneath it, down to the next lock.
pub spec fn gives_headroom(tree: CallTree, percent: Int) -> Bool {
  has_time_for(tree, (tree.call.work * percent).ceil_div(100))
    and every child in tree.children { child.call.is_locked or gives_headroom(child, percent) }
}

pub spec fn gives_locks_their_headroom(tree: CallTree, proposed: CallTree, step: Step) -> Bool {
  (not tree.call.is_locked or fills_lock(tree, proposed, step))
    and tree.children.size == proposed.children.size
    and every i in 0..tree.children.size {
      gives_locks_their_headroom(tree.children[i], proposed.children[i], step)
    }
}

// The calls inside this lock are given every headroom that would fit there.
pub spec fn fills_lock(tree: CallTree, proposed: CallTree, step: Step) -> Bool {
  every percent: Headroom {
    attempt_time_spec(tree, percent, step) > tree.call.timeout or gives_headroom(proposed, percent)
  }
}

// A locked call's headroom is held down by its lock, and any other's by the room that it's given.
pub spec fn is_most_headroom(tree: CallTree, room: Int, headroom: Headroom, step: Step) -> Bool {
  headroom == max_headroom
    or if tree.call.is_locked {
      attempt_time_spec(tree, headroom + 1, step) > tree.call.timeout
    } else {
      longest_wait(tree.call, rounded_up(attempt_time_spec(tree, headroom + 1, step), step)) > room
    }
}
