import ./samples { node }

test "a timeout has to cover the retries and pauses beneath it, even an optional call's" {
  children: List<CallTree> = [
    node("B", 5, timeout: 100, retries: 1, pause: 20, need: :optional),
    node("C", 60, timeout: 50),
  ]
  found = misfits(node("A", 10, timeout: 279, children: children))
  expect found.map(misfit => (misfit.call.name, misfit.needed)) == [("A", 280), ("C", 60)]
  expect misfits(node("A", 10, timeout: 280, children: children)).size == 1
  expect time_needed(node("A", 10, order: :parallel, children: children)) == 230
}

test "a timeout has to cover the larger of the usual work and the slowest normal work" {
  expect [5, 10, 11].map(slowest => time_needed(node("A", 10, slowest_work: slowest)))
    == [10, 10, 11]
  expect misfits(node("A", 10, timeout: 40, slowest_work: 40)).is_empty()
  expect misfits(node("A", 10, timeout: 40, slowest_work: 41)).map(misfit => misfit.needed) == [41]
}
