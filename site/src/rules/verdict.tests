import ./calls { CallTree, Need }
import ./health { Faults }
import ./run { simulate }
import ./samples { node, only }

fn page() -> CallTree {
  extras = node("B", 10, need: :optional, children: [node("C", 10, need: :optional), node("D", 10)])
  node("A", 10, children: [extras, node("E", 10)])
}

test "a page that comes just at the deadline is in time" {
  run = simulate(page(), Faults())
  expect judge(run, 50) == Verdict { outcome: :complete, waited: 50 }
  expect judge(run, 49) == Verdict { outcome: :gave_up, waited: 49 }
  expect trail(run).is_empty()
}

test "a partial page lacks the optional call, whatever failed beneath that" {
  var faults = only("C", :down)
  faults["D"] = :down
  verdict = judge(simulate(page(), faults), 1000)
  expect verdict.outcome == :partial and verdict.missing.map(call => call.name) == ["B"]
}

test "an error is traced to the required call, and not to a slower optional one" {
  var faults = only("C", :slow(20))
  faults["E"] = :down
  run = simulate(page(), faults)
  expect judge(run, 1000) == Verdict { outcome: :error, waited: 231 }
  expect trail(run).map(step => step.call.name) == ["A", "E"]
}

test "a late page is traced to the slow service" {
  expect trail(simulate(page(), only("C", :slow(20)))).map(step => step.call.name)
    == ["A", "B", "C"]
}

test "an error is traced to the first call that failed, and a delay to the longest" {
  for (need, culprit) in [(Need.required, "C"), (:optional, "D")] {
    children = [("B", 20), ("C", 10), ("D", 40), ("E", 30)].map(
      ((name, timeout)) => node(name, 100, timeout: timeout, need: need)
    )
    run = simulate(node("A", 1, order: :parallel, children: children), Faults())
    expect trail(run).map(step => step.call.name) == ["A", culprit]
  }
}
