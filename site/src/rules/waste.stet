// Finds the work that nobody is waiting for. An attempt is wanted until its caller, or any caller
// above that, has timed out or given its answer.
import ./run { Run }

// The totals for all the attempts of one call.
pub data Tally {
  // Attempts that were still running when they stopped being wanted, or that never were wanted.
  abandoned: Int = 0,
  // Of those, the ones that were sent after a caller above had left.
  sent_late: Int = 0,
  held_time: i128 = 0,
  wasted_time: i128 = 0,
}

// Attempts of a call differ only in how long they're wanted for. So they're kept as a count for
// each such time, of which there are at most a few more than there are levels above.
type Cohorts = Map<Int, Int>

const never_wanted = -1

// The tally of each call that's made, by its id.
pub fn tally_calls(run: Run, deadline: Int) -> Map<Int, Tally> {
  var tallies = Map<Int, Tally>(), shopper = Cohorts()
  shopper[deadline] = 1
  add_tallies(edit tallies, run, shopper, 0)
  tallies
}

// `start` is when the call is made, within each of its callers' attempts.
fn add_tallies(edit tallies: Map<Int, Tally>, run: Run, callers: Cohorts, start: Int) {
  var cohorts = Cohorts()
  for caller_wanted_for, count in callers {
    for attempt in 0..run.attempts() {
      time_left = caller_wanted_for - start - run.attempt_start(attempt)
      cohorts.get_or_insert(time_left.clamp(never_wanted, run.attempt_wait()), 0) += count
    }
  }

  tallies[run.call.id] = tally(cohorts, run.held)
  for index, child in run.children {
    add_tallies(edit tallies, child, cohorts, run.child_start(index))
  }
}

fn tally(cohorts: Cohorts, held: Int) -> Tally {
  var total = Tally {}
  for wanted_for, count in cohorts {
    if wanted_for < held { total.abandoned += count }
    if wanted_for == never_wanted { total.sent_late += count }
    total.held_time += i128(count) * held
    total.wasted_time += i128(count) * (held - max(wanted_for, 0))
  }

  total
}

// When the last of the work that a call sets off has ended, counted from its first attempt.
pub fn quiet_at(run: Run) -> Int {
  var longest = run.held
  for index, child in run.children {
    longest = max(longest, run.child_start(index) + quiet_at(child))
  }

  max(run.waited(), run.attempt_start(run.attempts() - 1) + longest)
}
