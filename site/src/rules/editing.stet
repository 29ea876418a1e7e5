// Changes to the outline. Each one either leaves a tree within the limits, or fails and changes
// nothing.
import ./calls { Call, CallTree, is_no_deeper, max_calls, max_levels }
import ./spelling { service_key }

pub const new_name = "New call"

pub table Refusal | reason: Str {
  too_many        | "An outline can have at most 200 calls."
  too_deep        | "Calls can be nested at most 10 levels deep."
  no_such_call    | "That call is no longer in the outline."
  outside_top     | "The top call is the page itself, so every other call stays inside it."
  optional_top    | "The top call has to be required."
  unnamed         | "Every call needs a name and a service."
}

// The figures are written out, since the tests for overflow only go this far.
pub spec fn is_within_limits(tree: CallTree) -> Bool {
  calls.outline(tree).size <= 200 and is_no_deeper(tree, 10)
}

pub fn check_limits(tree: CallTree) {
  claim succeeds == is_within_limits(tree)

  if tree.calls().size > max_calls { fail Refusal.too_many }
  if tree.levels() > max_levels { fail Refusal.too_deep }
}

pub fn find(tree: CallTree, id: Int) -> read CallTree? {
  if tree.call.id == id { return tree }
  for child in tree.children {
    if find(child, id) is some(found) { return found }
  }

  none
}

// A place among a parent's calls: just before one of them, or else at the end.
pub data Place { parent: Int, before: Int? = none }

// The place just after a call. The top call has none.
pub fn place_after(tree: CallTree, id: Int) -> Place? {
  for index, child in tree.children {
    if child.call.id == id {
      return Place { parent: tree.call.id, before: tree.children.get(index + 1)?.call.id }
    }

    if place_after(child, id) is some(place) { return place }
  }

  none
}

// Replaces the call that has this one's id.
pub fn update(edit tree: CallTree, call: Call) {
  change_at(edit tree, call.id, found => found.call = call)
}

// Adds a call to a new service, and returns the call's id.
pub fn add(edit tree: CallTree, place: Place) -> Int {
  claim if fails { identical(tree, old tree) } else { is_within_limits(tree) }
  claim if succeeds {
    every call in calls.outline(old tree) { call.id != result }
  }

  ids = tree.calls().map(call => call.id)
  services = tree.services().map(service => service_key(service))
  var id = ids.size
  while ids.has(id) or services.has(service_key(new_service(id))) { id += 1 }

  tree = with_branch(
    copy tree,
    CallTree { call: Call { id, name: new_name, service: new_service(id) } },
    place,
  )
  id
}

fn new_service(id: Int) -> Text { "Service {id}" }

// Removes a call, with all that's beneath it.
pub fn remove(edit tree: CallTree, id: Int) {
  tree.children.retain(child => child.call.id != id)
  for edit child in tree.children { remove(edit child, id) }
}

pub fn move(edit tree: CallTree, id: Int, place: Place) {
  claim if fails { identical(tree, old tree) } else { is_within_limits(tree) }

  if id == tree.call.id { fail Refusal.outside_top }

  branch = find(tree, id) else fail Refusal.no_such_call
  var rest = tree
  remove(edit rest, id)
  tree = with_branch(rest, branch, place)
}

fn with_branch(take tree: CallTree, branch: CallTree, place: Place) -> CallTree {
  if find(tree, place.parent) is none { fail Refusal.no_such_call }
  change_at(edit tree, place.parent, parent => {
    index = parent.children.find_where(child => child.call.id == place.before)
    parent.children.insert(index else parent.children.size, branch)
  })

  check_limits(tree)
  tree
}

fn change_at(edit tree: CallTree, id: Int, change: fn(edit CallTree)) {
  if tree.call.id == id { return change(edit tree) }
  for edit child in tree.children { change_at(edit child, id, change) }
}
