import ./samples { node, only }

test "calls in sequence add up, and calls in parallel take as long as the slowest" {
  children: List<CallTree> = [node("B", 20), node("C", 30)]
  expect simulate(node("A", 10, children: children), Faults()).waited() == 60
  expect simulate(node("A", 10, order: :parallel, children: children), Faults()).waited() == 40
}

test "an answer that comes just as the timeout ends is in time" {
  expect simulate(node("A", 100, timeout: 100), Faults()).ending == :answered
  expect simulate(node("A", 101, timeout: 100), Faults()).ending == :timed_out
}

test "a slow service goes on working after each attempt has timed out" {
  run = simulate(node("A", 40, timeout: 100, retries: 2, pause: 10), only("A", :slow(10)))
  expect (run.attempts(), run.waited(), run.held) == (3, 320, 400)
  expect run.attempt_start(2) == 220
}

test "a service that's down refuses at once, and one that's hung uses up every timeout" {
  tree = node("A", 40, timeout: 100, retries: 2, pause: 10, children: [node("B", 5)])
  (down, hung) = (simulate(tree, only("A", :down)), simulate(tree, only("A", :hung)))
  expect down.ending == :refused and down.waited() == 23 and down.children.is_empty()
  expect hung.ending == :timed_out and hung.waited() == 320 and hung.children.is_empty()
}

test "a failed required call ends a sequence" {
  run = simulate(node("A", 10, children: [node("B", 20), node("C", 30)]), only("B", :down))
  expect run.ending == :failed and run.held == 11 and run.children.size == 1
}

test "a failed optional call doesn't fail its parent, but the wait for it counts" {
  children: List<CallTree> = [
    node("B", 20, timeout: 100, retries: 1, pause: 7, need: :optional),
    node("C", 30),
  ]
  in_turn = simulate(node("A", 10, children: children), only("B", :hung))
  expect in_turn.ending == :answered and in_turn.held == 10 + 207 + 30
  expect in_turn.child_start(1) == 217

  at_once = simulate(node("A", 10, order: :parallel, children: children), only("B", :hung))
  expect at_once.ending == :answered and at_once.held == 10 + 207
}

test "the wait for an optional call can still make its parent too late" {
  tree = node("A", 10, timeout: 50, children: [node("B", 20, timeout: 100, need: :optional)])
  expect simulate(tree, only("B", :hung)).ending == :timed_out
}

test "a fallback takes its own time, after the last attempt" {
  tree = node("A", 10, children: [node("B", 20, timeout: 100, need: :fallback)])
  run = simulate(tree, only("B", :hung))
  expect run.ending == :answered and run.held == 10 + 100 + 5
  expect simulate(tree, Faults()).held == 30
}

test "the first required call to fail in parallel ends the wait for the others" {
  children: List<CallTree> = [
    node("B", 500),
    node("C", 90, timeout: 80),
    node("D", 90, timeout: 60),
  ]
  run = simulate(node("A", 10, order: :parallel, children: children), Faults())
  expect run.ending == :failed and run.held == 70 and run.children.size == 3
}
