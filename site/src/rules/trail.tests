import ./calls { Need, max_millis }
import ./editing
import ./health { Faults, health_of }
import ./model { play }
import ./run { simulate }
import ./samples { Patience, World, node, only, page_with_extras }
import ./verdict { Verdict, judge }

fn blamed(tree: CallTree, faults: Faults) -> List<Text> {
  trail(tree, simulate(tree, faults), 1000).map(link => link.call.name)
}

test "a page with no trouble has no trail" {
  expect blamed(page_with_extras(), Faults()).is_empty()
}

test "an error is traced to the required call, and not to a slower optional one" {
  var faults = only("C", :slow(20))
  faults["E"] = :down
  run = simulate(page_with_extras(), faults)
  expect judge(run, 1000) == Verdict { outcome: :error, waited: 231 }
  expect blamed(page_with_extras(), faults) == ["A", "E"]
}

test "a late page is traced to the slow service" {
  expect blamed(page_with_extras(), only("C", :slow(20))) == ["A", "B", "C"]
}

test "an error is traced to the first call that failed, and a delay to the longest" {
  for (need, culprit) in [(Need.required, "C"), (:optional, "D")] {
    children = [("B", 20), ("C", 10), ("D", 40), ("E", 30)].map(
      ((name, timeout)) => node(name, 100, timeout: timeout, need: need)
    )
    expect blamed(node("A", 1, order: :parallel, children: children), Faults()) == ["A", culprit]
  }
}

test "a delay is traced to the call that adds the most, and not to the longest" {
  var faults = only("B", :slow(2))
  faults["C"] = :slow(9)
  tree = node("A", 1, children: [node("B", 10, children: [node("D", 200)]), node("C", 10)])
  expect blamed(tree, faults) == ["A", "C"]
}

test "a reduced page that's in time is traced to the call that it lacks" {
  expect blamed(page_with_extras(), only("C", :down)) == ["A", "B", "C"]
}

test "the last link says why the trail stops" {
  for (faults, timeout, deadline, blame) in [
    (only("A", :slow(9)), 99, 98, Blame.misses_deadline(100, :in_place_of_ending)),
    (only("A", :slow(9)), 100, 99, Blame.misses_deadline(100, :left_out)),
    (only("B", :slow(9)), 100, 50, Blame.misses_deadline(90, :beside_ending)),
    (only("A", :slow(9)), 50, 100, Blame.too_slow),
    (only("A", :slow(9)), 100, 100, Blame.own_trouble),
    (only("B", :down), 100, 100, Blame.own_trouble),
  ] {
    tree = node("A", 10, timeout: timeout, children: [node("B", 10, timeout: 80)])
    expect trail(tree, simulate(tree, faults), deadline).last()?.blame == blame
  }
}

// The same calls, but to a service that's never broken, and with all the time that they need.
fn mended(tree: CallTree) -> CallTree {
  CallTree {
    call: Call { ..tree.call, service: "Sound", timeout: max_millis },
    children: tree.children.map(child => mended(child)),
  }
}

// How long the slow model holds an attempt, once all is mended but the call with this id. That's
// either the top call, or one just beneath it, with its whole branch.
fn held_by_only(id: Int, tree: CallTree, faults: Faults) -> Int {
  call = if tree.call.id == id { tree.call } else { mended(tree).call }
  children = tree.children.map(child => if child.call.id == id { child } else { mended(child) })
  play(CallTree { call, children }, faults, max_millis).log[0].held()
}

test "each link of the trail leads to what's to blame for the one before" (
  world: World,
  deadline: Patience,
) {
  (tree, faults) = (world.tree(), world.faults())
  links = trail(tree, simulate(tree, faults), deadline)
  expect links.is_empty() == play(tree, faults, deadline).log
    .all(entry => entry.ending == :answered and health_of(faults, entry.service) == :healthy)

  has_left = play(tree, faults, deadline).end > deadline
  for at, link in links {
    if health_of(faults, link.call.service) is :down | :hung {
      expect link.blame is not :misses_deadline(_, _)
      continue
    }

    branch = editing.find(tree, link.call.id) else panic("a link is a call in the outline")
    next = links.get(at + 1)?.call.id else link.call.id

    // Once the shopper leaves, a call that would miss the deadline anyway ends it, with that time.
    alone = held_by_only(link.call.id, branch, faults)
    if has_left and alone > deadline {
      expect next == link.call.id
      expect link.blame is :misses_deadline(time, _) and time == alone
      continue
    }

    expect link.blame is not :misses_deadline(_, _)

    // A call that would be late with all mended beneath it has only itself to blame.
    limit = if link.ending == :timed_out { Int(link.call.timeout) } else { Int(deadline) }
    held = play(branch, faults, deadline).log[0].held()
    if link.ending != :failed and min(held, alone) > limit {
      expect next == link.call.id
      continue
    }

    // Otherwise it's a required call that failed, or else what alone would hold it up the longest.
    failures = branch.children.filter(
      child => child.call.need == :required and not play(child, faults, 1).is_answered
    )
    if failures.is_empty() {
      // A call that fails quickly shortens the wait, and can only be blamed if nothing lengthens
      // it.
      usual = play(mended(branch), faults, deadline).end
      longest = max(usual, held_by_only(next, branch, faults))
      for call in [link.call] + branch.children.map(child => child.call) {
        expect held_by_only(call.id, branch, faults) <= longest
      }
    } else {
      expect failures.any(child => child.call.id == next)
    }
  }
}

test "when the shopper leaves, the trail goes past no call that would miss the deadline anyway" (
  world: World,
  deadline: Patience,
) {
  (tree, faults) = (world.tree(), world.faults())
  if play(tree, faults, deadline).end <= deadline { return }

  links = trail(tree, simulate(tree, faults), deadline)
  for at, link in links {
    branch = editing.find(tree, link.call.id) else panic("a link is a call in the outline")
    expect at == links.size - 1 or held_by_only(link.call.id, branch, faults) <= deadline
  }
}
