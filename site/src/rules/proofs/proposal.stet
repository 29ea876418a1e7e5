// The lemmas behind `fit`. They show that the most headroom that fits gives every smaller one too,
// and that no larger one would fit.
part of proposal

proof fn gives_less_headroom_too(tree: CallTree, more: Headroom, less: Headroom) {
  require gives_headroom(tree, more) and less <= more
  claim gives_headroom(tree, less)

  prove every child in tree.children { child.call.is_locked or gives_headroom(child, less) } by {
    if not child.call.is_locked { gives_less_headroom_too(child, more, less) }
  }
}

proof fn most_headroom_fills_lock(tree: CallTree, fitted: CallTree, most: Headroom, step: Step) {
  require gives_headroom(fitted, most)
  require most == max_headroom or attempt_time_spec(tree, most + 1, step) > tree.call.timeout
  claim fills_lock(tree, fitted, step)

  prove every percent: Headroom {
    attempt_time_spec(tree, percent, step) > tree.call.timeout or gives_headroom(fitted, percent)
  } by {
    if percent <= most {
      // Any headroom up to the most is given, and any beyond it wouldn't fit.
      gives_less_headroom_too(fitted, most, percent)
    } else {
      more_headroom_takes_longer(tree, tree.children.size, most + 1, percent, step)
    }
  }
}

proof fn more_headroom_takes_longer(
  tree: CallTree,
  count: Int,
  less: Headroom,
  more: Headroom,
  step: Step,
) {
  require 0 <= count <= tree.children.size and less <= more
  claim waits_beneath_spec(tree, count, less, step) <= waits_beneath_spec(tree, count, more, step)
  claim padded_work(tree.call, less) <= padded_work(tree.call, more)

  if count > 0 {
    child = tree.children[count - 1]
    more_headroom_takes_longer(tree, count - 1, less, more, step)
    more_headroom_takes_longer(child, child.children.size, less, more, step)
  }
}
