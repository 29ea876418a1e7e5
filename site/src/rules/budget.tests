import ./proposal { propose }
import ./rounding { steps }
import ./samples { World, node }

test "each line has its call's proposed timeout, and fits its room" (world: World, deadline: u8) {
  step = steps[each(0..steps.size)]
  room = Int(deadline) * 4 + 1
  :timeouts(proposed, _) = propose(world.tree(), room, step) else return
  lines = budget_lines(world.tree(), proposed, room, step)
  expect lines.map(line => (line.id, line.proposed))
    == proposed.calls().map(call => (call.id, Int(call.timeout)))
  for line in lines {
    expect line.attempts * line.proposed + line.pauses + line.fallback == line.worst_wait
    expect line.worst_wait <= line.room
    expect (line.headroom is not none) == line.is_locked
    expect not line.is_locked or line.proposed == line.timeout
  }
}

test "lines are as deep as their calls, with or without a proposal" {
  tree = node("A", 1, children: [node("B", 1, children: [node("C", 1)]), node("D", 1)])
  expect budget_lines(tree, tree, 1000, 1).map(line => line.depth) == [0, 1, 2, 1]
  expect budget_lines(tree, none, 1000, 1).map(line => line.depth) == [0, 1, 2, 1]
}
