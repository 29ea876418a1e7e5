// What it means for timeouts to fit. These definitions are only for claims, and are never built.
import ./calls { Call, CallTree }
import ./rounding { Step }

// Every attempt runs to its timeout, every pause is taken, and then the fallback runs.
pub spec fn longest_wait(call: Call, timeout: Int) -> Int {
  fallback = if call.need == :fallback { call.fallback_work } else { 0 }
  (call.retries + 1) * timeout + call.pauses(call.retries) + fallback
}

// The larger of a service's usual work and its slowest normal work.
pub spec fn most_normal_work(call: Call) -> Int {
  if call.slowest_work is some(slowest) and slowest > call.work { slowest } else { call.work }
}

// At every level, a timeout covers the service's normal work, and the longest waits for its calls.
pub spec fn fits(tree: CallTree) -> Bool {
  has_time_for(tree, most_normal_work(tree.call)) and every child in tree.children { fits(child) }
}

// After the longest waits for its calls, the top timeout leaves the service at least `own_time`.
pub spec fn has_time_for(tree: CallTree, own_time: Int) -> Bool {
  room = tree.call.timeout - own_time
  room >= 0 and match tree.call.order {
    :sequential => tree.children.sum(child => longest_wait(child.call, child.call.timeout)) <= room
    :parallel => every child in tree.children {
      longest_wait(child.call, child.call.timeout) <= room
    }
  }
}

pub spec fn fits_deadline(tree: CallTree, deadline: Int) -> Bool {
  fits(tree) and longest_wait(tree.call, tree.call.timeout) <= deadline
}

// Each unlocked timeout is a whole number of steps, and at least one.
pub spec fn is_in_steps(tree: CallTree, step: Step) -> Bool {
  (tree.call.is_locked or (tree.call.timeout % step == 0 and tree.call.timeout >= step))
    and every child in tree.children { is_in_steps(child, step) }
}

pub spec fn same_but_for_unlocked_timeouts(a: CallTree, b: CallTree) -> Bool {
  b.call == Call { ..a.call, timeout: b.call.timeout }
    and (not a.call.is_locked or b.call.timeout == a.call.timeout)
    and a.children.size == b.children.size
    and every i in 0..a.children.size {
      same_but_for_unlocked_timeouts(a.children[i], b.children[i])
    }
}
