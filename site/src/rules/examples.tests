import ./attempts { count_attempts }
import ./health { Faults }
import ./proposal { propose }
import ./run { simulate }
import ./verdict { judge }

test "the checkout is quick on a good day, and a slow fraud check sinks it" {
  plan = checkout()
  expect plan.tree.calls().map(call => call.id) == List.filled_by(24, index => Int(index))
  expect simulate(plan.tree, Faults()).waited() == 10 + 12 + 33 + 85 + 167 + 41

  run = simulate(plan.tree, plan.faults)
  expect judge(run, plan.deadline).outcome == :error
  expect count_attempts(run, :service("Fraud")) == 2 * 2 * 2 * 3
  expect propose(plan.tree, plan.deadline, plan.round_to) is :timeouts(_, _)
}
