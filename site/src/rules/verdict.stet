// What the shopper gets.
import ./calls { Call }
import ./run { Run }

pub type Outcome = complete | partial | error | gave_up

pub data Verdict {
  outcome: Outcome,
  waited: Int,
  // The calls that a partial page went without, or used a fallback for.
  missing: List<Call> = [],
}

pub fn judge(run: Run, deadline: Int) -> Verdict {
  claim result.waited == min(run.waited(), deadline)
  claim (result.outcome is :complete | :partial)
    == (run.ending == :answered and run.waited() <= deadline)
  claim (result.outcome == :complete) == (is_all_answered(run) and run.waited() <= deadline)
  claim (result.outcome == :gave_up) == (run.waited() > deadline)
  claim if result.outcome == :partial {
    result.missing == losses(run) and not result.missing.is_empty()
  } else {
    result.missing.is_empty()
  }

  // No page is served without a call that it requires.
  claim every call in result.missing { call.need != :required }

  waited = run.waited()
  if waited > deadline { return Verdict { outcome: :gave_up, waited: deadline } }
  if run.ending != :answered { return Verdict { outcome: :error, waited } }

  missing = unanswered(run)
  Verdict { outcome: if missing.is_empty() { :complete } else { :partial }, waited, missing }
}

pub spec fn is_all_answered(run: Run) -> Bool {
  run.ending == :answered and every child in run.children { is_all_answered(child) }
}

// The calls that got no answer, though every call above them did.
pub spec fn losses(run: Run) -> [Call] {
  run.children.flat_map(child => if child.ending == :answered {
    losses(child)
  } else {
    [child.call]
  })
}

fn unanswered(run: Run) -> List<Call> {
  claim result.is_empty() == is_all_answered(run)
  claim result == if run.ending == :answered { losses(run) } else { [run.call] }
  claim run.fails_caller() or every call in result { call.need != :required }

  if run.ending != :answered { return [run.call] }

  run.children.flat_map(child => unanswered(child))
}
