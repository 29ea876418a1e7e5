// What the rules add up to, for the shopper and for the engineer. Nothing here is built.
import ./calls { CallTree }
import ./fitting { fits, fits_deadline, longest_wait, same_but_for_timeouts }
import ./health { Faults }
import ./proposal { allowance, allowance_beneath, no_headroom }
import ./run { simulate }

// With timeouts that fit, the shopper hears something by the deadline, whatever has gone wrong.
pub proof fn shopper_is_never_left_waiting(tree: CallTree, deadline: Int, faults: Faults) {
  require fits_deadline(tree, deadline)
  claim simulate(tree, faults).waited() <= deadline
}

// A conflict is never a false alarm, since no timeouts fit a deadline below the one that it names.
pub proof fn conflict_is_real(tree: CallTree, retimed: CallTree, deadline: Int) {
  require same_but_for_timeouts(tree, retimed) and fits_deadline(retimed, deadline)
  claim longest_wait(tree.call, allowance(tree, no_headroom)) <= deadline

  children_need_their_least(tree, retimed, tree.children.size)
}

proof fn children_need_their_least(tree: CallTree, retimed: CallTree, count: Int) {
  require same_but_for_timeouts(tree, retimed)
    and fits(retimed)
    and 0 <= count <= tree.children.size
  claim allowance_beneath(tree, count, no_headroom) <= match tree.call.order {
    :sequential =>
      retimed.children[..count].sum(child => longest_wait(child.call, child.call.timeout))
    :parallel => retimed.call.timeout - tree.call.work
  }

  if count > 0 {
    child = tree.children[count - 1]
    children_need_their_least(tree, retimed, count - 1)
    children_need_their_least(child, retimed.children[count - 1], child.children.size)
  }
}
