// Tries each service alone, with all of the others healthy.
import fields
import ./calls { CallTree }
import ./health { Faults, Health }
import ./run { simulate }
import ./verdict { Outcome, judge }

const max_slowdown = 100

// How a page stands up to trouble in one service.
pub data Trial {
  // The largest slowdown that leaves the page whole. It's none if even a healthy page isn't.
  tolerates: Int?,
  when_down: Outcome,
  when_hung: Outcome,
}

// `proposed` is none if there's no proposal.
pub data WeakSpot { service: Text, now: Trial, proposed: Trial? }
pub WeakSpot is fields.Fields

// The service that tolerates least is first, and ties are in the order of their first calls.
pub fn weak_spots(tree: CallTree, proposed: read CallTree?, deadline: Int) -> List<WeakSpot> {
  var spots = List<WeakSpot>()
  for service in tree.services() {
    spots.push(WeakSpot {
      service,
      now: try_out(tree, deadline, service),
      proposed: proposed.map(it => try_out(it, deadline, service)),
    })
  }

  spots.sort_by(spot => spot.now.tolerates else 0)
  spots
}

// How many services would tolerate less with the proposed timeouts than they do now.
pub fn count_weakened(tree: CallTree, proposed: CallTree, deadline: Int) -> Int {
  tree.services().count(service => {
    tolerance(tree, deadline, service) is some(now)
      and (tolerance(proposed, deadline, service) else 0) < now
  })
}

fn try_out(tree: CallTree, deadline: Int, service: Str) -> Trial {
  Trial {
    tolerates: tolerance(tree, deadline, service),
    when_down: outcome_with(tree, deadline, service, :down),
    when_hung: outcome_with(tree, deadline, service, :hung),
  }
}

fn tolerance(tree: CallTree, deadline: Int, service: Str) -> Int? {
  if not is_whole(tree, deadline, service, 1) { return none }

  // A page that's spoiled by one slowdown is spoiled by every larger one.
  var borne = 1, too_slow = max_slowdown + 1
  while too_slow - borne > 1 {
    middle = (borne + too_slow) / 2
    if is_whole(tree, deadline, service, middle) { borne = middle } else { too_slow = middle }
  }

  borne
}

fn is_whole(tree: CallTree, deadline: Int, service: Str, times: Int) -> Bool {
  whole_wait(tree, service, times) is some(wait) and wait <= deadline
}

// How long a call takes with one service slowed down, or none if it or any beneath it times out.
// A full simulation would give the same, but a large plan needs thousands of these at each edit.
fn whole_wait(tree: CallTree, service: Str, times: Int) -> Int? {
  var beneath = 0
  for child in tree.children {
    wait = try whole_wait(child, service, times)
    beneath = if tree.call.order == :sequential { beneath + wait } else { max(beneath, wait) }
  }

  work = if tree.call.service == service { tree.call.work * times } else { Int(tree.call.work) }
  if work + beneath <= tree.call.timeout { work + beneath } else { none }
}

fn outcome_with(tree: CallTree, deadline: Int, service: Str, health: Health) -> Outcome {
  var faults = Faults()
  faults[service] = health
  judge(simulate(tree, faults), deadline).outcome
}
