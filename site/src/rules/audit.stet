// Finds the callers that can give up too soon, under the timeouts as they were entered.
import ./calls { Call, CallTree }
import ./fitting { fits }

// A call whose timeout is shorter than what one attempt may need.
pub data Misfit { call: Call, needed: Int }

// The longest that a healthy service can hold one attempt, whatever goes wrong beneath it.
pub fn time_needed(tree: CallTree) -> Int {
  beneath = match tree.call.order {
    :sequential => tree.children.sum(child => child.call.worst_wait())
    :parallel => tree.children.map(child => child.call.worst_wait()).max() else 0
  }

  tree.call.work + beneath
}

pub fn misfits(tree: CallTree) -> List<Misfit> {
  claim result.is_empty() == fits(tree)

  var found = List<Misfit>()
  needed = time_needed(tree)
  if needed > tree.call.timeout { found.push(Misfit { call: tree.call, needed }) }
  for child in tree.children { found.append(misfits(child)) }

  found
}
