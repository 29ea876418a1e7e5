// The chain of calls from the top down to the trouble that's to blame.
import ./calls { Call, CallTree }
import ./run { Ending, Run }

// One call on the trail.
pub data Link { call: Call, ending: Ending, attempt_wait: Int, blame: Blame }

// Why the trail stops at a call, or else where it goes next.
pub type Blame =
  // The shopper left, and it would miss the deadline even with all mended beneath it.
  | misses_deadline(mended_time: Int, mention: Mention)
  // It timed out or was answered too late, and mending all beneath it wouldn't change that.
  | too_slow
  // No call beneath it has trouble, or none that adds as much time as its own.
  | own_trouble
  // The trail goes on to the call at this position among those that it made.
  | child(at: Int)

// Whether a call's mended time is worth giving, and how it stands to the way that the call ended.
pub type Mention = left_out | in_place_of_ending | beside_ending

// It's empty if all is well. `run` is the run of `tree`.
pub fn trail(tree: CallTree, run: Run, deadline: Int) -> List<Link> {
  claim if run.waited() > deadline { stops_at_first_late_call(result, tree, run, deadline) }

  trail_from(tree, run, deadline, has_left: run.waited() > deadline)
}

fn trail_from(tree: CallTree, run: Run, deadline: Int, has_left: Bool) -> List<Link> {
  claim if has_left { stops_at_first_late_call(result, tree, run, deadline) }

  if not has_trouble(run) { return [] }

  blame = blame_for(tree, run, deadline, has_left)
  link = Link { call: run.call, ending: run.ending, attempt_wait: run.attempt_wait(), blame }
  :child(at) = blame else return [link]
  [link] + trail_from(tree.children[at], run.children[at], deadline, has_left)
}

// These are all of the reasons for a trail to stop, in the order that they're tried.
fn blame_for(tree: CallTree, run: Run, deadline: Int, has_left: Bool) -> Blame {
  time = mended_time(tree, run)
  if has_left and time > deadline {
    return :misses_deadline(time, mention_of(time, tree, run, deadline))
  }

  limit = if run.ending == :timed_out { Int(run.call.timeout) } else { deadline }
  if run.ending != :failed and min(run.held, time) > limit { return :too_slow }

  at = first_failure(run) else worst_delay(tree, run) else return :own_trouble
  :child(at)
}

fn mention_of(time: Int, tree: CallTree, run: Run, deadline: Int) -> Mention {
  // The call took just that long, which its ending already says.
  if run.ending == :answered and time == run.attempt_wait() { return :left_out }
  if not tree.children.is_empty() { return :in_place_of_ending }

  // There's nothing beneath it to mend, so its time only matters if an attempt outlasts the
  // shopper.
  if run.attempt_wait() > deadline { :beside_ending } else { :left_out }
}

// The position of the first required call to fail, among those that the run made.
fn first_failure(run: Run) -> Int? {
  positions(run)
    .filter(at => run.children[at].fails_caller())
    .min_by(at => run.children[at].waited())
}

// The position of the call whose trouble adds the most time, unless the run's own work adds more.
fn worst_delay(tree: CallTree, run: Run) -> Int? {
  // In parallel, a call only holds its caller up once it outlasts the usual wait for them all.
  usual = usual_wait(tree)
  delays = positions(run).map(
    at => run.children[at].waited() - match run.call.order {
      :sequential => usual_time(tree.children[at])
      :parallel => usual
    }
  )

  worst = try positions(run).filter(at => has_trouble(run.children[at])).max_by(at => delays[at])
  own_delay = run.work - run.call.work
  if own_delay > max(delays[worst], 0) { none } else { worst }
}

fn positions(run: Run) -> List<Size> { List.filled_by(run.children.size, at => at) }

// How long a service works on an attempt once all is mended beneath it. One that's down or hung
// does no work, and makes no calls.
fn mended_time(tree: CallTree, run: Run) -> Int {
  if run.health is :down | :hung { 0 } else { run.work + usual_wait(tree) }
}

// How long a call takes if nothing is broken, and no timeout cuts anything short.
fn usual_time(tree: CallTree) -> Int { tree.call.work + usual_wait(tree) }

fn usual_wait(tree: CallTree) -> Int {
  times = tree.children.map(child => usual_time(child))
  if tree.call.order == :sequential { times.sum() } else { times.max() else 0 }
}

fn has_trouble(run: Run) -> Bool {
  run.ending != :answered or run.health != :healthy or run.children.any(child => has_trouble(child))
}

// Each link is a call that the one before made. Just those that would miss the deadline anyway have
// their time, and no link follows one of them.
spec fn stops_at_first_late_call(links: [Link], tree: CallTree, run: Run, deadline: Int) -> Bool {
  first = links.first() else return true
  time = mended_time(tree, run)
  if first.call != run.call { return false }
  if time > deadline {
    return links.size == 1 and first.blame is :misses_deadline(given, _) and given == time
  }

  first.blame is not :misses_deadline(_, _)
    and (links.size == 1 or any i in 0..min(tree.children.size, run.children.size) {
      stops_at_first_late_call(links[1..], tree.children[i], run.children[i], deadline)
    })
}
