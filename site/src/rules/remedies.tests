import ./samples { node }

test "only cuts that shorten the longest path are offered" {
  tree = node("A", 0, order: :parallel, children: [
    node("B", 10, retries: 3),
    node("C", 100, retries: 1, pause: 30),
  ])
  found = best_remedies(tree, 50).map(remedy => (remedy.call.name, remedy.cut, remedy.proposal))
  expect found == [("C", :one_retry, :conflict(100, [])), ("C", :pauses, :conflict(200, []))]
}

test "a cut drops just one retry" {
  found = best_remedies(node("A", 10, retries: 3), 5)
  expect found.map(remedy => (Int(remedy.call.retries), remedy.proposal)) == [(2, :conflict(30, []))]
}

expect best_remedies(node("A", 100), 50).is_empty()
