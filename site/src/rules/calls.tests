const charge = Call { name: "Charge", service: "Payments", timeout: 100, retries: 3, pause: 10 }

test "the worst wait has every attempt, and a pause between each two" {
  expect charge.worst_wait() == 400 + 10 + 10 + 10
  expect Call { ..charge, backoff: :doubling }.worst_wait() == 400 + 10 + 20 + 40
  expect Call { ..charge, retries: 0 }.worst_wait() == 100
}

test "a fallback's time counts only if the call falls back" {
  expect Call { ..charge, fallback_work: 7, need: :fallback }.worst_wait() == 437
  expect Call { ..charge, fallback_work: 7, need: :optional }.worst_wait() == 430
}

test "a tree lists its calls from the top down, and each service once" {
  score = CallTree { call: Call { name: "Score", service: "Fraud" } }
  refund = CallTree { call: Call { name: "Refund", service: "Payments" }, children: [score] }
  tree = CallTree { call: charge, children: [refund, score] }
  expect tree.calls().map(call => call.name) == ["Charge", "Refund", "Score", "Score"]
  expect tree.services() == ["Payments", "Fraud"]
  expect tree.levels() == 3
}
