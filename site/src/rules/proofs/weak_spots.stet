// Why the short sum and the search in weak_spots.stet agree with a full simulation of each
// slowdown.
part of weak_spots

// How long a call takes with one service slowed down, if no timeout cuts anything short.
spec fn time_taken(tree: CallTree, service: Str, times: Int) -> Int {
  work = if tree.call.service == service { tree.call.work * times } else { tree.call.work }
  work + time_beneath(tree, tree.children.size, service, times)
}

spec fn time_beneath(tree: CallTree, count: Int, service: Str, times: Int) -> Int {
  require 0 <= count <= tree.children.size

  if count == 0 { return 0 }

  earlier = time_beneath(tree, count - 1, service, times)
  last = time_taken(tree.children[count - 1], service, times)
  if tree.call.order == :sequential { earlier + last } else { max(earlier, last) }
}

spec fn is_in_time(tree: CallTree, service: Str, times: Int) -> Bool {
  time_taken(tree, service, times) <= tree.call.timeout
    and every child in tree.children { is_in_time(child, service, times) }
}

spec fn is_all_in_time(tree: CallTree, deadline: Int, service: Str, times: Int) -> Bool {
  is_in_time(tree, service, times) and time_taken(tree, service, times) <= deadline
}

proof fn slower_is_no_better(tree: CallTree, deadline: Int, service: Str) {
  claim every more in 1..=100 {
    every less in 1..=more {
      not is_all_in_time(tree, deadline, service, more)
        or is_all_in_time(tree, deadline, service, less)
    }
  }

  prove every more in 1..=100 {
    every less in 1..=more {
      not is_all_in_time(tree, deadline, service, more)
        or is_all_in_time(tree, deadline, service, less)
    }
  } by {
    slower_takes_longer(tree, tree.children.size, service, less, more)
  }
}

proof fn slower_takes_longer(tree: CallTree, count: Int, service: Str, less: Int, more: Int) {
  require 0 <= count <= tree.children.size and less <= more
  claim time_beneath(tree, count, service, less) <= time_beneath(tree, count, service, more)
  claim every i in 0..count {
    not is_in_time(tree.children[i], service, more) or is_in_time(tree.children[i], service, less)
  }

  if count > 0 {
    child = tree.children[count - 1]
    slower_takes_longer(tree, count - 1, service, less, more)
    slower_takes_longer(child, child.children.size, service, less, more)
  }
}

proof fn whole_just_when_in_time(tree: CallTree, deadline: Int, service: Str) {
  claim every times in 1..=100 {
    if outcome_with(tree, deadline, service, slowed(times)) returns outcome {
      (outcome == :complete) == is_all_in_time(tree, deadline, service, times)
    }
  }

  prove every times in 1..=100 {
    if outcome_with(tree, deadline, service, slowed(times)) returns outcome {
      (outcome == :complete) == is_all_in_time(tree, deadline, service, times)
    }
  } by {
    faults = marking(service, slowed(times))
    answered_just_when_in_time(simulate(tree, faults), tree, faults, service, times)
  }
}

proof fn answered_just_when_in_time(
  run: Run,
  tree: CallTree,
  faults: Faults,
  service: Str,
  times: Int,
) {
  require 1 <= times <= 100
    and is_run_of(run, tree, faults)
    and marks_only(faults, service, slowed(times))
  claim is_all_answered(run) == is_in_time(tree, service, times)
  claim not is_all_answered(run) or run.waited() == time_taken(tree, service, times)

  prove every i in 0..run.children.size {
    is_all_answered(run.children[i]) == is_in_time(tree.children[i], service, times)
      and (not is_all_answered(run.children[i])
        or run.children[i].waited() == time_taken(tree.children[i], service, times))
  } by {
    answered_just_when_in_time(run.children[i], tree.children[i], faults, service, times)
  }

  if every child in run.children { is_all_answered(child) } {
    prove run.children.size == tree.children.size
    waits_add_up(run, tree, tree.children.size, service, times)
    prove run.held == time_taken(tree, service, times)
  }
}

proof fn waits_add_up(run: Run, tree: CallTree, count: Int, service: Str, times: Int) {
  require 0 <= count <= tree.children.size and run.children.size == tree.children.size
  require every i in 0..count {
    run.children[i].waited() == time_taken(tree.children[i], service, times)
  }

  spec total = time_beneath(tree, count, service, times)
  claim if tree.call.order == :sequential or count == 0 {
    total == run.children[..count].sum(child => child.waited())
  } else {
    (every i in 0..count { run.children[i].waited() <= total })
      and any i in 0..count { run.children[i].waited() == total }
  }

  if count > 0 { waits_add_up(run, tree, count - 1, service, times) }
}
