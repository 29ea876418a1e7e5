// Finds the callers that can give up too soon, under the timeouts as they were entered.
import ./calls { Call, CallTree }
import ./fitting { fits, has_time_for, most_normal_work }

// A call whose timeout is shorter than what one attempt may need.
pub data Misfit { call: Call, needed: Int }

// The longest that a healthy service can hold one attempt, whatever goes wrong beneath it.
pub fn time_needed(tree: CallTree) -> Int {
  // What's left of the timeout is exactly how much longer the service could work.
  claim has_time_for(tree, most_normal_work(tree.call) + (tree.call.timeout - result))
  claim not has_time_for(tree, most_normal_work(tree.call) + (tree.call.timeout - result) + 1)

  beneath = match tree.call.order {
    :sequential => tree.children.sum(child => child.call.worst_wait())
    :parallel => tree.children.map(child => child.call.worst_wait()).max() else 0
  }

  tree.call.work_to_cover() + beneath
}

spec fn too_short(tree: CallTree) -> [Call] {
  beneath = tree.children.flat_map(child => too_short(child))
  if has_time_for(tree, most_normal_work(tree.call)) { beneath } else { [tree.call] + beneath }
}

pub fn misfits(tree: CallTree) -> List<Misfit> {
  claim result.is_empty() == fits(tree)
  claim result.map(misfit => misfit.call) == too_short(tree)

  var found = List<Misfit>()
  needed = time_needed(tree)
  if needed > tree.call.timeout { found.push(Misfit { call: tree.call, needed }) }
  for child in tree.children { found.append(misfits(child)) }

  found
}
