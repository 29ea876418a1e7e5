import ./audit { misfits, time_needed }
import ./health { Faults }
import ./model { play }
import ./rounding { steps }
import ./samples { World, chain, node, seeded_world }

fn timeouts(tree: CallTree, deadline: Timeout, step: Step = 1) -> List<Int> {
  :timeouts(proposed, _) = propose(tree, deadline, step) else return []
  proposed.calls().map(call => Int(call.timeout))
}

fn retrying() -> CallTree {
  node("A", 10, retries: 1, pause: 30, children: [
    node("B", 20, retries: 2, pause: 5),
    node("C", 15, need: :fallback),
  ])
}

test "timeouts leave room for every retry, pause and fallback" {
  // A needs 10 + (3 × 20 + 2 × 5) + (15 + 5) = 100, twice, with a pause of 30.
  expect timeouts(retrying(), 230) == [100, 20, 15]
  expect propose(retrying(), 229, 1) == :conflict(230, [])
}

test "spare time is shared in proportion to usual work" {
  expect timeouts(retrying(), 400) == [185, 40, 30]
  expect propose(retrying(), 400, 1) is :timeouts(_, 200)
}

test "headroom stops at five times the usual work" {
  expect timeouts(node("A", 10), 60_000) == [50]
}

test "a call beside a longer one gets more headroom" {
  tree = node("A", 0, order: :parallel, children: [
    node("B", 100),
    node("C", 25, retries: 1),
    node("D", 2),
  ])
  expect timeouts(tree, 150) == [150, 150, 75, 10]
}

test "a service gets its multiple of usual work, or its slowest normal work if that's more" {
  tree = node("A", 10, children: [node("B", 10, slowest_work: 40)], slowest_work: 5)
  expect propose(tree, 49, 1) == :conflict(50, [])
  expect timeouts(tree, 50) == [50, 40]
  expect timeouts(tree, 70) == [70, 40] and propose(tree, 70, 1) is :timeouts(_, 300)
  expect timeouts(tree, 90) == [90, 45]
}

test "a call that takes no time still gets a timeout" {
  expect timeouts(node("A", 0), 1) == [1]
  expect propose(node("A", 0, retries: 1), 1, 1) == :conflict(2, [])
}

test "the largest tree's conflict is worked out exactly" {
  call = Call {
    ..node("A", 60_000, retries: 9, pause: 60_000, need: :fallback).call,
    backoff: :doubling,
    fallback_work: 60_000,
  }

  tree = chain(10, _ => call, List.filled(191, CallTree { call }))

  // Each time that a call is made, it costs 10 + 511 + 1 minutes of its own.
  expect propose(tree, 60_000, 1) == :conflict(522 * 60_000 * 191_111_111_111, [])
}

test "no more headroom would have fitted" (world: World, deadline: u8) {
  step = steps[each(0..steps.size)]
  :timeouts(_, headroom) = propose(world.tree(), Int(deadline) + 1, step) else return
  tree = world.tree()
  room = if tree.call.is_locked { Int(tree.call.timeout) } else { Int(deadline) + 1 }
  expect headroom == max_headroom or room_at_headroom(tree, headroom + 1, step) > room
}

fn has_headroom(tree: CallTree, headroom: Int, step: Step) -> Bool {
  own_time = tree.call.timeout - time_needed(tree) + tree.call.work_to_cover()
  own_time * 100 >= tree.call.work * headroom
    and own_time >= (tree.call.slowest_work else 0)
    and tree.children.all(
      child => has_headroom(
        child,
        if child.call.is_locked { lock_headroom(child, step) } else { headroom },
        step,
      )
    )
}

test "every service gets the headroom that's reported" (world: World, deadline: u8) {
  step = steps[each(0..steps.size)]
  :timeouts(proposed, headroom) = propose(world.tree(), Int(deadline) * 4 + 1, step) else return
  expect has_headroom(proposed, headroom, step)
}

fn with_lock(timeout: Int) -> CallTree {
  node("A", 10, children: [
    node(
      "B",
      10,
      timeout: timeout,
      retries: 1,
      pause: 7,
      need: :fallback,
      children: [node("C", 30)],
      is_locked: true,
    ),
    node("D", 20),
  ])
}

test "a lock is kept, and is budgeted for with its retries, pauses and fallback" {
  // B takes 2 × 60 + 7 + 5 = 132, which leaves 90 for A and D.
  expect timeouts(with_lock(60), 222) == [222, 60, 45, 60]
  expect propose(with_lock(60), 161, 1) == :conflict(162, [])
}

test "a tight lock doesn't hold the main headroom down, nor a tight deadline the lock's" {
  expect propose(with_lock(40), 60_000, 1) is :timeouts(_, 500)
  expect timeouts(with_lock(40), 60_000) == [242, 40, 30, 100]
  expect propose(with_lock(1000), 2042, 1) is :timeouts(_, 100)
  expect timeouts(with_lock(1000), 2042) == [2042, 1000, 150, 20]
}

fn nested(outer: Int, inner: Int) -> CallTree {
  node(
    "A",
    10,
    timeout: outer,
    children: [
      node("B", 10, timeout: inner, children: [node("C", 10)], is_locked: true),
      node("D", 10),
    ],
    is_locked: true,
  )
}

test "locks nest, and a locked top call's headroom is the main one" {
  expect timeouts(nested(100, 60), 5000) == [100, 60, 30, 20]
  expect propose(nested(100, 60), 5000, 1) is :timeouts(_, 200)
  expect propose(nested(100, 60), 99, 1) == :conflict(100, [])
}

test "each lock that's too short is named, with the least that would do" {
  expect propose(nested(40, 20), 40, 1) is :timeouts(_, 100)
  :conflict(least, locks) = propose(nested(38, 19), 5000, 1) else panic("there's a conflict")
  expect least == 38 and locks.map(lock => (lock.call.name, lock.needed)) == [("A", 39), ("B", 20)]
}

test "a call beside a longer lock gets more headroom, and so does one inside it" {
  inside: List<CallTree> = [node("C", 100), node("D", 50)]
  tree = node("A", 0, order: :parallel, children: [
    node("B", 0, timeout: 120, order: :parallel, children: inside, is_locked: true),
    node("E", 40),
  ])
  expect timeouts(tree, 120) == [120, 120, 120, 120, 120]
}

fn at_its_slowest(tree: CallTree) -> CallTree {
  CallTree {
    call: Call { ..tree.call, work: max(tree.call.work, tree.call.slowest_work else 0) },
    children: tree.children.map(child => at_its_slowest(child)),
  }
}

test "in the slow model, a proposal gives the whole page with every call at its slowest" (
  world: World,
  deadline: u8,
) {
  step = steps[each(0..steps.size)]
  room = Int(deadline) * 8 + 1
  :timeouts(proposed, _) = propose(world.tree(), room, step) else return
  played = play(at_its_slowest(proposed), Faults(), room)
  expect played.is_answered and played.missing.is_empty() and played.end <= room
}

test "a timeout is rounded up to a step, and is at least one" {
  expect steps.flat_map(step => timeouts(node("A", 12), 2000, step: step))
    == [60, 60, 60, 75, 100, 100]
  expect timeouts(node("A", 0), 2000, step: 10) == [10]
}

test "a caller covers the rounded timeouts beneath it, for every retry" {
  expect timeouts(node("A", 8, children: [node("B", 20)]), 2000, step: 25) == [150, 100]

  // Rounding each of 220 and 60 by itself would put three attempts of 75 inside 225.
  tree = node("A", 8, children: [node("B", 12, retries: 2)])
  expect timeouts(tree, 2000) == [220, 60] and timeouts(tree, 2000, step: 25) == [275, 75]
}

test "the headroom gives way if rounding up would miss the deadline" {
  expect timeouts(node("A", 12), 74, step: 25) == [50]
  expect propose(node("A", 12), 74, 25) is :timeouts(_, 416)
  expect timeouts(node("A", 12), 75, step: 25) == [75]
}

test "it's a conflict if no timeouts in whole steps fit" {
  // B needs 25 and C 25, so A needs 10 + (3 × 25 + 10) + (25 + 5) = 125, twice, with its pause.
  expect propose(retrying(), 279, 25) == :conflict(280, [])
  expect timeouts(retrying(), 280, step: 25) == [125, 25, 25]
  expect propose(node("A", 0), 99, 100) == :conflict(100, [])
}

test "a lock isn't rounded, nor is the least that it needs, but the calls inside it are" {
  expect timeouts(with_lock(63), 60_000, step: 25) == [300, 63, 50, 100]
  expect lock_headroom(with_lock(63).children[0], 25) == 130
  expect timeouts(with_lock(60), 60_000, step: 50) == [300, 60, 50, 100]
  :conflict(_, [lock]) = propose(with_lock(59), 60_000, 50) else panic("the lock is too short")
  expect (lock.call.name, lock.needed) == ("B", 60)
}

test "a call beside a longer one gets more headroom in whole steps" {
  tree = node("A", 1, order: :parallel, children: [node("B", 90), node("C", 20, retries: 1)])
  expect timeouts(tree, 170, step: 10) == [170, 160, 80]
}

// A slow model. It counts up a step at a time, until a call has time for its multiple.
fn counted_up(tree: CallTree, percent: Int, step: Step) -> CallTree {
  children = tree.children.map(child => counted_up(child, percent, step))
  var counted = CallTree { call: tree.call, children }
  if tree.call.is_locked { return counted }

  waits = children.map(child => child.call.worst_wait())
  beneath = if tree.call.order == :sequential { waits.sum() } else { waits.max() else 0 }
  var timeout = Int(step)
  while (timeout - beneath) * 100 < tree.call.work * percent
      or timeout - beneath < (tree.call.slowest_work else 0) {
    timeout += step
  }

  counted.call.timeout = min(timeout, 60_000)
  counted
}

test "a proposal has the slow model's top timeout, at the largest multiple that fits" {
  var proposals = 0, conflicts = 0
  for seed in 1..=100 {
    for step in steps {
      (tree, deadline) = (seeded_world(seed).tree(), 40 * seed)
      match propose(tree, deadline, step) {
        :timeouts(proposed, headroom) => {
          expect proposed.call == counted_up(tree, headroom, step).call
          expect headroom == 500
            or counted_up(tree, headroom + 1, step).call.worst_wait() > deadline
          proposals += 1
        }
        :conflict(least, _) => {
          expect least > deadline and least == counted_up(tree, 100, step).call.worst_wait()
          conflicts += 1
        }
      }
    }
  }

  expect proposals >= 100 and conflicts >= 100
}

test "every unlocked timeout is in whole steps, and none is too short" (
  world: World,
  deadline: u8,
) {
  room = Int(deadline) * 40 + 1
  for step in steps {
    :timeouts(proposed, _) = propose(world.tree(), room, step) else continue
    expect proposed.calls().all(call => call.is_locked or call.timeout % step == 0)
    expect misfits(proposed).is_empty() and proposed.call.worst_wait() <= room
  }
}

test "given time for 5×, every timeout is the first step that's long enough" {
  for seed in 1..=100 {
    tree = seeded_world(seed).tree()
    for step in steps {
      expect propose(tree, 60_000, step) == :timeouts(counted_up(tree, 500, step), 500)
    }
  }
}
