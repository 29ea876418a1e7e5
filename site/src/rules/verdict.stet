// What the shopper gets, and why.
import ./calls { Call, CallTree }
import ./run { Ending, Run }

pub type Outcome = complete | partial | error | gave_up

pub data Verdict {
  outcome: Outcome,
  waited: Int,
  // The calls that a partial page went without, or used a fallback for.
  missing: List<Call> = [],
}

pub fn judge(run: Run, deadline: Int) -> Verdict {
  claim result.waited == min(run.waited(), deadline)
  claim (result.outcome is :complete | :partial)
    == (run.ending == :answered and run.waited() <= deadline)
  claim (result.outcome == :complete) == (is_all_answered(run) and run.waited() <= deadline)
  claim (result.outcome == :gave_up) == (run.waited() > deadline)
  claim if result.outcome == :partial {
    result.missing == losses(run) and not result.missing.is_empty()
  } else {
    result.missing.is_empty()
  }

  // No page is served without a call that it requires.
  claim every call in result.missing { call.need != :required }

  waited = run.waited()
  if waited > deadline { return Verdict { outcome: :gave_up, waited: deadline } }
  if run.ending != :answered { return Verdict { outcome: :error, waited } }

  missing = unanswered(run)
  Verdict { outcome: if missing.is_empty() { :complete } else { :partial }, waited, missing }
}

pub spec fn is_all_answered(run: Run) -> Bool {
  run.ending == :answered and every child in run.children { is_all_answered(child) }
}

// The calls that got no answer, though every call above them did.
pub spec fn losses(run: Run) -> [Call] {
  run.children.flat_map(child => if child.ending == :answered {
    losses(child)
  } else {
    [child.call]
  })
}

fn unanswered(run: Run) -> List<Call> {
  claim result.is_empty() == is_all_answered(run)
  claim result == if run.ending == :answered { losses(run) } else { [run.call] }
  claim run.fails_caller() or every call in result { call.need != :required }

  if run.ending != :answered { return [run.call] }

  run.children.flat_map(child => unanswered(child))
}

pub data Step {
  call: Call,
  ending: Ending,
  attempt_wait: Int,
  has_children: Bool,
  // If the shopper leaves, and this call would miss the deadline even with all mended beneath it,
  // this is how long it would then take.
  late_anyway: Int? = none,
}

// The chain of calls from the top down to the trouble that's to blame. It's empty if all is well.
// `run` is the run of `tree`.
pub fn trail(tree: CallTree, run: Run, deadline: Int) -> List<Step> {
  claim if run.waited() > deadline { stops_at_first_late_call(result, tree, run, deadline) }

  trail_from(tree, run, deadline, has_left: run.waited() > deadline)
}

// Each step is a call that the one before made. Just those that would miss the deadline anyway have
// their time, and no step follows one of them.
spec fn stops_at_first_late_call(steps: [Step], tree: CallTree, run: Run, deadline: Int) -> Bool {
  first = steps.first() else return true
  time = mended_time(tree, run)
  if first.call != run.call { return false }
  if time > deadline { return steps.size == 1 and first.late_anyway == time }

  first.late_anyway is none
    and (steps.size == 1 or any i in 0..min(tree.children.size, run.children.size) {
      stops_at_first_late_call(steps[1..], tree.children[i], run.children[i], deadline)
    })
}

fn trail_from(tree: CallTree, run: Run, deadline: Int, has_left: Bool) -> List<Step> {
  claim if has_left { stops_at_first_late_call(result, tree, run, deadline) }

  if not has_trouble(run) { return [] }

  step = Step {
    call: run.call,
    ending: run.ending,
    attempt_wait: run.attempt_wait(),
    has_children: not tree.children.is_empty(),
  }

  time = mended_time(tree, run)
  if has_left and time > deadline { return [Step { ..step, late_anyway: time }] }

  at = child_to_blame(tree, run, deadline) else return [step]
  [step] + trail_from(tree.children[at], run.children[at], deadline, has_left)
}

// How long a service works on an attempt once all is mended beneath it. One that's down or hung
// does no work, and makes no calls.
fn mended_time(tree: CallTree, run: Run) -> Int {
  if run.health is :down | :hung { 0 } else { run.work + usual_wait(tree) }
}

// A position among the run's children, or none if the trouble is the call's own.
fn child_to_blame(tree: CallTree, run: Run, deadline: Int) -> Int? {
  // No call beneath is to blame if this one would be late even with all of them mended.
  limit = if run.ending == :timed_out { Int(run.call.timeout) } else { deadline }
  usual = usual_wait(tree)
  if run.ending != :failed and min(run.held, run.work + usual) > limit { return none }

  positions = List.filled_by(run.children.size, at => at)
  failures = positions.filter(at => run.children[at].fails_caller())
  if not failures.is_empty() { return failures.min_by(at => run.children[at].waited()) }

  // In parallel, a call only holds its caller up once it outlasts the usual wait for them all.
  delays = positions.map(
    at => run.children[at].waited() - match run.call.order {
      :sequential => usual_time(tree.children[at])
      :parallel => usual
    }
  )
  worst = try positions.filter(at => has_trouble(run.children[at])).max_by(at => delays[at])
  own_delay = run.work - run.call.work
  if own_delay > max(delays[worst], 0) { none } else { worst }
}

// How long a call takes if nothing is broken, and no timeout cuts anything short.
fn usual_time(tree: CallTree) -> Int { tree.call.work + usual_wait(tree) }

fn usual_wait(tree: CallTree) -> Int {
  times = tree.children.map(child => usual_time(child))
  if tree.call.order == :sequential { times.sum() } else { times.max() else 0 }
}

fn has_trouble(run: Run) -> Bool {
  run.ending != :answered or run.health != :healthy or run.children.any(child => has_trouble(child))
}
