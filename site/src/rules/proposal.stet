// Proposes timeouts that fit a deadline. Each service is allowed its usual work times a headroom,
// or its slowest normal work if that's more, plus the worst case of every call beneath it. The
// headroom is as large as the deadline allows.
import ./calls { Call, CallTree, Timeout }
import ./fitting {
  fits, fits_deadline, has_time_for, longest_wait, most_normal_work, same_but_for_timeouts,
}

pub const no_headroom = 100

// Beyond this, a longer timeout would only keep the shopper waiting for a service that's in
// trouble.
pub const max_headroom = 500

// A percentage of a service's usual work.
pub type Headroom = Int where no_headroom <= it <= max_headroom

pub type Proposal = timeouts(tree: CallTree, headroom: Headroom) | conflict(least_deadline: Int)

pub fn propose(tree: CallTree, deadline: Timeout) -> Proposal {
  claim match result {
    :timeouts(proposed, _) =>
      fits_deadline(proposed, deadline) and same_but_for_timeouts(tree, proposed)
    :conflict(least) =>
      least > deadline and least == longest_wait(tree.call, allowance(tree, no_headroom))
  }

  // The headroom that's reported is really given, and a percent more for all wouldn't fit.
  claim if result is :timeouts(proposed, headroom) {
    gives_headroom(proposed, headroom) and is_most_headroom(tree, deadline, headroom)
  }

  least = wait_with(tree, no_headroom)
  if least > deadline { return :conflict(least) }

  headroom = most_headroom(tree, deadline, no_headroom)
  :timeouts(fit(tree, deadline, headroom), headroom)
}

pub spec fn gives_headroom(tree: CallTree, percent: Int) -> Bool {
  has_time_for(tree, (tree.call.work * percent).ceil_div(100))
    and every child in tree.children { gives_headroom(child, percent) }
}

pub spec fn is_most_headroom(tree: CallTree, room: Int, headroom: Headroom) -> Bool {
  headroom == max_headroom or longest_wait(tree.call, allowance(tree, headroom + 1)) > room
}

proof fn gives_less_headroom_too(tree: CallTree, more: Headroom, less: Headroom) {
  require gives_headroom(tree, more) and less <= more
  claim gives_headroom(tree, less)

  prove every child in tree.children { gives_headroom(child, less) } by {
    gives_less_headroom_too(child, more, less)
  }
}

// Sets the timeouts of a tree that's known to fit in `room` with the headroom `assured`.
fn fit(tree: CallTree, room: Timeout, assured: Headroom) -> CallTree {
  proved require longest_wait(tree.call, allowance(tree, assured)) <= room
  claim fits_deadline(result, room) and same_but_for_timeouts(tree, result)
  claim gives_headroom(result, assured)

  headroom = most_headroom(tree, room, assured)
  timeout = timeout_with(tree, headroom)
  var children = List<CallTree>()
  for at, child in tree.children {
    invariant if tree.call.order == :sequential {
      children.sum(done => longest_wait(done.call, done.call.timeout))
        <= allowance_beneath(tree, at, headroom)
    }

    // A call that runs beside a longer one can have more headroom for free.
    share = match tree.call.order {
      :sequential => wait_with(child, headroom)
      :parallel => timeout - padded_work(tree.call, headroom)
    }

    children.push(fit(child, share, headroom))
  }

  fitted = CallTree { call: Call { ..tree.call, timeout }, children }
  proof gives_less_headroom_too(fitted, headroom, assured)
  fitted
}

fn most_headroom(tree: CallTree, room: Timeout, assured: Headroom) -> Headroom {
  proved require longest_wait(tree.call, allowance(tree, assured)) <= room
  claim longest_wait(tree.call, allowance(tree, result)) <= room
  claim result >= assured and is_most_headroom(tree, room, result)

  var enough = assured, too_much = max_headroom + 1
  while too_much - enough > 1 {
    middle = (enough + too_much) / 2
    if wait_with(tree, middle) <= room { enough = middle } else { too_much = middle }
  }

  enough
}

fn padded_work(call: Call, headroom: Headroom) -> Int {
  claim result * 100 >= call.work * headroom and result >= most_normal_work(call)
  claim (result - 1) * 100 < call.work * headroom or call.slowest_work == result

  max((call.work * headroom).ceil_div(100), call.work_to_cover())
}

// The worst wait for a call, if it and every call beneath it had this headroom.
pub fn wait_with(tree: CallTree, headroom: Headroom) -> Int {
  claim result == longest_wait(tree.call, allowance(tree, headroom))

  tree.call.worst_wait_with(timeout_with(tree, headroom))
}

pub fn timeout_with(tree: CallTree, headroom: Headroom) -> Int {
  claim result == allowance(tree, headroom)

  var beneath = 0
  for child in tree.children {
    wait = wait_with(child, headroom)
    beneath = if tree.call.order == :sequential { beneath + wait } else { max(beneath, wait) }
  }

  max(1, padded_work(tree.call, headroom) + beneath)
}

pub spec fn allowance(tree: CallTree, headroom: Headroom) -> Int {
  claim result >= 1

  max(1, padded_work(tree.call, headroom) + allowance_beneath(tree, tree.children.size, headroom))
}

// The time that's set aside for the first `count` of a call's children.
pub spec fn allowance_beneath(tree: CallTree, count: Int, headroom: Headroom) -> Int {
  require 0 <= count <= tree.children.size
  claim result >= 0
  claim every i in 0..count {
    longest_wait(tree.children[i].call, allowance(tree.children[i], headroom)) <= result
  }

  if count == 0 { return 0 }

  earlier = allowance_beneath(tree, count - 1, headroom)
  child = tree.children[count - 1]
  wait = longest_wait(child.call, allowance(child, headroom))
  if tree.call.order == :sequential { earlier + wait } else { max(earlier, wait) }
}
