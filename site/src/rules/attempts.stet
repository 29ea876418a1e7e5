// Counts attempts. Retries multiply down the tree, so there can be billions, and they're counted
// without being listed.
import ./calls { Call }
import ./run { Run }

pub type Scope = everything | call(id: Int) | service(name: Text)

pub fn Scope.covers(self, call: Call) -> Bool {
  match self {
    :everything => true
    :call(id) => call.id == id
    :service(name) => call.service == name
  }
}

// What the services' logs would hold: an entry for each attempt, followed by the entries for all
// that it set off.
spec fn access_log(run: Run) -> [Call] {
  repeated([run.call] + run.children.flat_map(child => access_log(child)), run.attempts())
}

spec fn repeated(entries: [Call], times: Int) -> [Call] {
  if times <= 0 { [] } else { repeated(entries, times - 1) + entries }
}

pub fn count_attempts(run: Run, scope: Scope) -> Int {
  claim result == access_log(run).count(call => scope.covers(call))

  var beneath = 0
  for at, child in run.children {
    invariant beneath
      == run.children[..at].flat_map(done => access_log(done)).count(call => scope.covers(call))

    beneath += count_attempts(child, scope)
  }

  proof repeats_multiply(
    [run.call] + run.children.flat_map(child => access_log(child)),
    run.attempts(),
    scope,
  )
  run.attempts() * if scope.covers(run.call) { beneath + 1 } else { beneath }
}

proof fn repeats_multiply(entries: [Call], times: Int, scope: Scope) {
  require times >= 0
  claim repeated(entries, times).count(call => scope.covers(call))
    == times * entries.count(call => scope.covers(call))

  if times > 0 { repeats_multiply(entries, times - 1, scope) }
}
