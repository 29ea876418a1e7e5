import ./examples
import ./model { play }
import ./proposal { propose }
import ./samples { World, node, only, seeded_world }

fn tolerances(tree: CallTree, deadline: Int) -> List<(Text, Int?)> {
  weak_spots(tree, none, deadline).map(spot => (spot.service, spot.now.tolerates))
}

test "a service tolerates as much as its timeout, its callers' and the deadline allow" {
  tree = node("A", 0, timeout: 100, children: [node("B", 10, timeout: 39), node("C", 10)])
  expect tolerances(tree, 100) == [("B", some(3)), ("C", some(9)), ("A", some(100))]
  expect tolerances(tree, 20) == [("B", some(1)), ("C", some(1)), ("A", some(100))]
  expect tolerances(tree, 19) == [("A", none), ("B", none), ("C", none)]
}

test "all of a service's calls slow down together, by their usual work" {
  tree = node("A", 0, timeout: 100, children: [node("B", 10, slowest_work: 50), node("B", 10)])
  expect tolerances(tree, 1000)[0] == ("B", some(5))
}

test "a reduced page isn't tolerated, and a hang can cost more than a refusal" {
  tree = node("A", 1, timeout: 30, children: [node("B", 10, timeout: 30, need: :optional)])
  expect weak_spots(tree, none, 1000)[0].now
    == Trial { tolerates: 2, when_down: :partial, when_hung: :error }
}

// This asks the slow model, and tries every slowdown in turn.
fn played_outcome(tree: CallTree, faults: Faults, deadline: Int) -> Outcome {
  played = play(tree, faults, deadline)
  if played.end > deadline { return :gave_up }
  if not played.is_answered { return :error }

  if played.missing.is_empty() { :complete } else { :partial }
}

fn played_trial(tree: CallTree, service: Str, deadline: Int) -> Trial {
  var tolerates: Int? = none
  for times in 1..=100 {
    faults = if times == 1 { Faults() } else { only(service, :slow(times)) }
    if played_outcome(tree, faults, deadline) == :complete { tolerates = times }
  }

  Trial {
    tolerates,
    when_down: played_outcome(tree, only(service, :down), deadline),
    when_hung: played_outcome(tree, only(service, :hung), deadline),
  }
}

fn expect_as_played(tree: CallTree, deadline: Int) {
  proposed: CallTree? = if propose(tree, deadline, 1) is :timeouts(it, _) { it } else { none }
  due = tree.services().map(service => WeakSpot {
    service,
    now: played_trial(tree, service, deadline),
    proposed: proposed.map(it => played_trial(it, service, deadline)),
  })

  expect weak_spots(tree, proposed, deadline) == due.sorted_by(spot => spot.now.tolerates else 0)
  if proposed is some(it) {
    expect count_weakened(tree, it, deadline)
      == due.count(spot => (spot.proposed?.tolerates else 0) < (spot.now.tolerates else 0))
  }
}

test "each entry is what the slow model gets with just that service marked" (
  world: World,
  deadline: u8,
) {
  expect_as_played(world.tree(), Int(deadline) * 4 + 1)
}

test "that holds for the checkout, and for plans of eight calls" {
  expect_as_played(examples.checkout().tree, 4000)
  for seed in 1..=40 { expect_as_played(seeded_world(seed).tree(), 30 * seed) }
}
