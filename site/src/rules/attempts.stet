// Counts attempts. Retries multiply down the tree, so there can be billions, and they're counted
// without being listed.
import ./calls { Call }
import ./run { Ending, Run }

pub type Scope = everything | call(id: Int) | service(name: Text)

pub fn Scope.covers(self, call: Call) -> Bool {
  claim result == (self == :everything or self == :call(call.id) or self == :service(call.service))

  match self {
    :everything => true
    :call(id) => call.id == id
    :service(name) => call.service == name
  }
}

// What the services' logs would hold: an entry for each attempt, followed by the entries for all
// that it set off. It shares no function with the count that it checks.
pub spec fn access_log(run: Run) -> [Call] {
  one_attempt = [run.call] + run.children.flat_map(child => access_log(child))
  retried(one_attempt, run.ending, run.call.retries)
}

// A caller tries again until it has an answer, or has no retries left.
pub spec fn retried(one_attempt: [Call], ending: Ending, retries_left: Int) -> [Call] {
  if ending == :answered or retries_left <= 0 { return one_attempt }

  one_attempt + retried(one_attempt, ending, retries_left - 1)
}

pub fn count_attempts(run: Run, scope: Scope) -> Int {
  claim result == access_log(run).count(call => scope.covers(call))

  var beneath = 0
  for at, child in run.children {
    invariant beneath
      == run.children[..at].flat_map(done => access_log(done)).count(call => scope.covers(call))

    beneath += count_attempts(child, scope)
  }

  proof retries_multiply(
    [run.call] + run.children.flat_map(child => access_log(child)),
    run.ending,
    run.call.retries,
    scope,
  )
  run.attempts() * if scope.covers(run.call) { beneath + 1 } else { beneath }
}

proof fn retries_multiply(one_attempt: [Call], ending: Ending, retries: Int, scope: Scope) {
  require retries >= 0
  claim retried(one_attempt, ending, retries).count(call => scope.covers(call))
    == (if ending == :answered { 1 } else { retries + 1 })
      * one_attempt.count(call => scope.covers(call))

  if retries > 0 { retries_multiply(one_attempt, ending, retries - 1, scope) }
}
