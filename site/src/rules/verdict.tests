import ./health { Faults }
import ./run { simulate }
import ./samples { only, page_with_extras }

test "a page that comes just at the deadline is in time" {
  run = simulate(page_with_extras(), Faults())
  expect judge(run, 50) == Verdict { outcome: :complete, waited: 50 }
  expect judge(run, 49) == Verdict { outcome: :gave_up, waited: 49 }
}

test "a partial page lacks the optional call, whatever failed beneath that" {
  var faults = only("C", :down)
  faults["D"] = :down
  verdict = judge(simulate(page_with_extras(), faults), 1000)
  expect verdict.outcome == :partial and verdict.missing.map(call => call.name) == ["B"]
}
