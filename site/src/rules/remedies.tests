import ./rounding { steps }
import ./samples { World, node }

test "only cuts that shorten the longest path are offered" {
  tree = node("A", 0, order: :parallel, children: [
    node("B", 10, retries: 3),
    node("C", 100, retries: 1, pause: 30),
  ])
  found = best_remedies(tree, 50, 1).map(remedy => (remedy.call.name, remedy.cut, remedy.proposal))
  expect found == [("C", :one_retry, :conflict(100, [])), ("C", :pauses, :conflict(200, []))]
}

test "a cut drops just one retry" {
  found = best_remedies(node("A", 10, retries: 3), 5, 1)
  expect found.map(remedy => (Int(remedy.call.retries), remedy.proposal))
    == [(2, :conflict(30, []))]
}

expect best_remedies(node("A", 100), 50, 1).is_empty()

fn offers(tree: CallTree, deadline: Int) -> List<(Text, Cut)> {
  best_remedies(tree, deadline, 1).map(remedy => (remedy.call.name, remedy.cut))
}

test "a lock that's too short is helped by a cut inside it, and not by a larger one outside" {
  locked = node("B", 0, timeout: 15, children: [node("C", 10, retries: 1)], is_locked: true)
  expect offers(node("A", 100, retries: 3, children: [locked]), 5000)
    == [("C", :one_retry), ("B", :unlock)]
}

test "under a locked top call, it's a cut beneath that gives more headroom" {
  tree =
    node("A", 0, timeout: 40, retries: 1, children: [node("B", 10, retries: 1)], is_locked: true)
  expect offers(tree, 5000) == [("B", :one_retry)]
}

test "the first three locks whose unlocking ends the conflict are offered" {
  children = [("B", 19), ("C", 20), ("D", 90), ("E", 30), ("F", 99)].map(
    ((name, timeout)) => node(name, 10, timeout: timeout, is_locked: true)
  )
  tree = node("A", 0, children: children)
  expect offers(tree, 248) == [("C", :unlock), ("D", :unlock), ("E", :unlock)]
  expect offers(tree, 258).is_empty()
}

test "an unlocking is offered just when it alone ends the conflict" (world: World, deadline: u8) {
  step = steps[each(0..steps.size)]
  (tree, room) = (world.tree(), Int(deadline) * 4 + 1)
  due = tree.calls().filter(call => {
    propose(tree, room, step) is :conflict(_, _)
      and propose(with_call(tree, Call { ..call, is_locked: false }), room, step) is :timeouts(_, _)
  })

  offered = best_remedies(tree, room, step).filter(remedy => remedy.cut == :unlock)
  expect offered.map(remedy => remedy.call.id) == due[..min(due.size, 3)].map(call => call.id)
}

test "a cut that rounding would swallow isn't offered" {
  tree = node("A", 5, children: [node("B", 10, retries: 1, pause: 10)])
  expect offers(tree, 20) == [("B", :one_retry), ("B", :pauses)]
  expect best_remedies(tree, 20, 25).map(remedy => (remedy.cut, remedy.proposal))
    == [(:one_retry, :conflict(50, []))]
}

test "the finer step is the largest that fits, if any does" {
  expect [19, 20, 24, 25, 99].map(deadline => finer_step(node("A", 20), deadline, 100))
    == [none, some(10), some(10), some(25), some(50)]
  expect finer_step(node("A", 21), 21, 5) == 1 and finer_step(node("A", 21), 20, 1) is none

  // Here 25 ms fits, though 10 ms doesn't.
  expect finer_step(node("A", 21), 25, 50) == 25 and finer_step(node("A", 21), 29, 10) == 5
}
