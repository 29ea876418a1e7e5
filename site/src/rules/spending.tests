import ./samples { node }

test "time is charged to the longest parallel call, for each retry above it" {
  children: List<CallTree> = [node("B", 40), node("C", 20, retries: 2, pause: 5)]
  found =
    where_time_goes(node("A", 10, retries: 1, pause: 3, order: :parallel, children: children), 1)
  expect found.map(item => (item.call.name, item.attempts, item.time))
    == [("C", 6, 140), ("A", 2, 23)]
}

test "the longest parallel call is found wherever it is, and a call that costs nothing is left out" {
  children: List<CallTree> = [node("B", 10), node("C", 30), node("D", 20)]
  found = where_time_goes(node("A", 0, order: :parallel, children: children), 1)
  expect found.map(item => (item.call.name, item.time)) == [("C", 30)]
}

test "a locked call counts whole, with nothing listed beneath it" {
  locked =
    node("B", 1, timeout: 50, retries: 1, pause: 4, children: [node("C", 30)], is_locked: true)
  found = where_time_goes(node("A", 10, retries: 1, children: [locked]), 1)
  expect found.map(item => (item.call.name, item.attempts, item.time))
    == [("B", 4, 208), ("A", 2, 20)]
}

test "what rounding adds to a timeout counts as that call's time" {
  found = where_time_goes(node("A", 10, retries: 1, children: [node("B", 30, retries: 1)]), 25)
  expect found.map(item => (item.call.name, item.attempts, item.time))
    == [("B", 4, 200), ("A", 2, 50)]
}
