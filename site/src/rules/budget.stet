// A line for each call, that sets its timeout beside the proposed one.
import fields
import ./audit { time_needed }
import ./calls { CallTree }
import ./proposal { lock_headroom, no_headroom, timeout_at_headroom }
import ./rounding { Step }

pub data BudgetLine {
  id: Int,
  depth: Int,
  name: Text,
  timeout: Int,
  is_locked: Bool,
  // How much longer than that timeout one attempt may need, if it's positive.
  shortfall: Int,
  // In a conflict, this is the least timeout that could work, or else the lock.
  proposed: Int,
  // The headroom that the proposal gives inside this call's lock.
  headroom: Int?,
  attempts: Int,
  pauses: Int,
  fallback: Int,
  worst_wait: Int,
  // What that wait has to fit in. It's the parent's proposed timeout, or else the deadline.
  room: Int,
}

pub BudgetLine is fields.Fields

pub fn budget_lines(
  tree: CallTree,
  proposed: read CallTree?,
  room: Int,
  step: Step,
  depth: Int = 0,
) -> List<BudgetLine> {
  call = tree.call
  timeout = if proposed is some(it) {
    Int(it.call.timeout)
  } else {
    timeout_at_headroom(tree, no_headroom, step)
  }

  var lines: List<BudgetLine> = [
    BudgetLine {
      id: call.id,
      depth,
      name: call.name,
      timeout: call.timeout,
      is_locked: call.is_locked,
      shortfall: time_needed(tree) - call.timeout,
      proposed: timeout,
      headroom: if call.is_locked and proposed is not none {
        Int(lock_headroom(tree, step))
      } else {
        none
      },
      attempts: call.retries + 1,
      pauses: call.pauses(call.retries),
      fallback: call.fallback_time(),
      worst_wait: call.worst_wait_with(timeout),
      room,
    },
  ]

  for index, child in tree.children {
    lines += match proposed {
      some(it) => budget_lines(child, it.children[index], timeout, step, depth: depth + 1)
      none => budget_lines(child, none, room, step, depth: depth + 1)
    }
  }

  lines
}
