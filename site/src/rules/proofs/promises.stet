// The inductions behind the promises.
part of promises

proof fn waits_are_within_their_worst(run: Run, tree: CallTree, count: Int) {
  require 0 <= count <= tree.children.size and run.children.size <= tree.children.size
  require every i in 0..run.children.size { run.children[i].call == tree.children[i].call }
  claim run.children[..min(count, run.children.size)].sum(child => child.waited())
    <= tree.children[..count].sum(child => longest_wait(child.call, child.call.timeout))

  if count > 0 { waits_are_within_their_worst(run, tree, count - 1) }
}

proof fn top_is_in_time(run: Run, tree: CallTree, faults: Faults) {
  require is_run_of(run, tree, faults) and fits(tree)
  claim if run.health == :healthy { run.ending != :timed_out }

  prove every i in 0..run.children.size { run.children[i].call == tree.children[i].call }

  if tree.call.order == :sequential {
    waits_are_within_their_worst(run, tree, tree.children.size)
  } else {
    prove every child in run.children { child.waited() <= tree.call.timeout - tree.call.work }
  }
}

proof fn every_level_is_in_time(run: Run, tree: CallTree, faults: Faults) {
  require is_run_of(run, tree, faults) and fits(tree)
  claim only_faulty_time_out(run, faults)

  top_is_in_time(run, tree, faults)
  prove every i in 0..run.children.size { only_faulty_time_out(run.children[i], faults) } by {
    every_level_is_in_time(run.children[i], tree.children[i], faults)
  }
}

proof fn essentials_are_answered(run: Run, tree: CallTree, faults: Faults) {
  require is_run_of(run, tree, faults) and fits(tree)
  require faults.is_empty() or essentials_are_healthy(tree, faults)
  claim run.ending == :answered

  top_is_in_time(run, tree, faults)
  prove every i in 0..run.children.size {
    if tree.children[i].call.need == :required { run.children[i].ending == :answered }
  } by {
    essentials_are_answered(run.children[i], tree.children[i], faults)
  }
}

proof fn everything_is_answered(run: Run, tree: CallTree, faults: Faults) {
  require is_run_of(run, tree, faults) and fits(tree) and faults.is_empty()
  claim is_all_answered(run)

  // This covers the top call, and the induction covers the rest.
  essentials_are_answered(run, tree, faults)
  prove every i in 0..run.children.size { is_all_answered(run.children[i]) } by {
    everything_is_answered(run.children[i], tree.children[i], faults)
  }
}

proof fn answered_run_is_the_outline(run: Run, tree: CallTree, faults: Faults) {
  require is_run_of(run, tree, faults) and is_all_answered(run)
  claim access_log(run) == outline(tree)
  claim every call in outline(tree) { health_of(faults, call.service) is :healthy | :slow(_) }

  prove run.children.size == tree.children.size
  prove every i in 0..run.children.size {
    access_log(run.children[i]) == outline(tree.children[i])
      and every call in outline(tree.children[i]) {
        health_of(faults, call.service) is :healthy | :slow(_)
      }
  } by {
    answered_run_is_the_outline(run.children[i], tree.children[i], faults)
  }

  prove every count in 0..=run.children.size {
    run.children[..count].flat_map(child => access_log(child))
      == tree.children[..count].flat_map(child => outline(child))
  }
}

proof fn children_need_their_least(tree: CallTree, retimed: CallTree, count: Int, step: Step) {
  require same_but_for_unlocked_timeouts(tree, retimed)
    and fits(retimed)
    and is_in_steps(retimed, step)
    and 0 <= count <= tree.children.size
  claim waits_beneath_spec(tree, count, no_headroom, step) <= match tree.call.order {
    :sequential =>
      retimed.children[..count].sum(child => longest_wait(child.call, child.call.timeout))
    :parallel => retimed.call.timeout - most_normal_work(tree.call)
  }

  if count > 0 {
    child = tree.children[count - 1]
    children_need_their_least(tree, retimed, count - 1, step)
    children_need_their_least(child, retimed.children[count - 1], child.children.size, step)
  }
}

proof fn kept_locks_suffice(tree: CallTree, retimed: CallTree, step: Step) {
  require same_but_for_unlocked_timeouts(tree, retimed) and fits(retimed)
  require is_in_steps(retimed, step)
  claim locks_suffice(tree, step)

  children_need_their_least(tree, retimed, tree.children.size, step)
  prove every i in 0..tree.children.size { locks_suffice(tree.children[i], step) } by {
    kept_locks_suffice(tree.children[i], retimed.children[i], step)
  }
}

proof fn any_timeouts_are_in_steps_of_one(tree: CallTree) {
  claim is_in_steps(tree, 1)

  prove every child in tree.children { is_in_steps(child, 1) } by {
    any_timeouts_are_in_steps_of_one(child)
  }
}

proof fn normal_day_fits(tree: CallTree, day: CallTree) {
  require fits(tree) and is_normal_day(tree, day)
  claim fits(day)

  prove every i in 0..day.children.size { fits(day.children[i]) } by {
    normal_day_fits(tree.children[i], day.children[i])
  }
}
