// Tries each service alone, with all of the others healthy.
import fields
import ./calls { CallTree, outline }
import ./health { Faults, Health, health_of }
import ./run { Run, is_run_of, simulate }
import ./verdict { Outcome, is_all_answered, judge }

part proofs/weak_spots

const max_slowdown = 100

// How a page stands up to trouble in one service.
pub data Trial {
  // The largest slowdown that leaves the page whole. It's none if even a healthy page isn't.
  tolerates: Int?,
  when_down: Outcome,
  when_hung: Outcome,
}

// `proposed` is none if there's no proposal.
pub data WeakSpot { service: Text, now: Trial, proposed: Trial? }
pub WeakSpot is fields.Fields

// The service that tolerates least is first, and ties are in the order of their first calls.
pub fn weak_spots(tree: CallTree, proposed: read CallTree?, deadline: Int) -> List<WeakSpot> {
  claim every call in outline(tree) { result.any(spot => spot.service == call.service) }
  claim every spot in result {
    is_as_marked(spot.now, tree, deadline, spot.service) and match proposed {
      some(other) =>
        spot.proposed is some(trial) and is_as_marked(trial, other, deadline, spot.service)
      none => spot.proposed is none
    }
  }

  claim every i in 1..result.size {
    (result[i - 1].now.tolerates else 0) <= (result[i].now.tolerates else 0)
  }

  var spots = List<WeakSpot>()
  for service in tree.services() {
    spots.push(WeakSpot {
      service,
      now: try_out(tree, deadline, service),
      proposed: proposed.map(it => try_out(it, deadline, service)),
    })
  }

  spots.sort_by(spot => spot.now.tolerates else 0)
  spots
}

// Each entry is what the shopper gets with just this service marked, at every slowdown up to 100×.
pub spec fn is_as_marked(trial: Trial, tree: CallTree, deadline: Int, service: Str) -> Bool {
  trial.when_down == outcome_with(tree, deadline, service, :down)
    and trial.when_hung == outcome_with(tree, deadline, service, :hung)
    and (trial.tolerates is none or 1 <= (trial.tolerates else 0) <= 100)
    and every times in 1..=100 {
      if outcome_with(tree, deadline, service, slowed(times)) returns outcome {
        (outcome == :complete) == (times <= (trial.tolerates else 0))
      }
    }
}

spec fn slowed(times: Int) -> Health {
  require 1 <= times <= 100

  if times == 1 { :healthy } else { :slow(times) }
}

// How many services would tolerate less with the proposed timeouts than they do now.
pub fn count_weakened(tree: CallTree, proposed: CallTree, deadline: Int) -> Int {
  tree.services().count(service => {
    tolerance(tree, deadline, service) is some(now)
      and (tolerance(proposed, deadline, service) else 0) < now
  })
}

fn try_out(tree: CallTree, deadline: Int, service: Str) -> Trial {
  claim is_as_marked(result, tree, deadline, service)

  proof whole_just_when_in_time(tree, deadline, service)
  Trial {
    tolerates: tolerance(tree, deadline, service),
    when_down: outcome_with(tree, deadline, service, :down),
    when_hung: outcome_with(tree, deadline, service, :hung),
  }
}

fn tolerance(tree: CallTree, deadline: Int, service: Str) -> Int? {
  claim result is none or 1 <= (result else 0) <= 100
  claim every times in 1..=100 {
    is_all_in_time(tree, deadline, service, times) == (times <= (result else 0))
  }

  proof slower_is_no_better(tree, deadline, service)
  if not is_whole(tree, deadline, service, 1) { return none }

  // A page that's spoiled by one slowdown is spoiled by every larger one.
  var borne = 1, too_slow = max_slowdown + 1
  while too_slow - borne > 1 {
    middle = (borne + too_slow) / 2
    if is_whole(tree, deadline, service, middle) { borne = middle } else { too_slow = middle }
  }

  borne
}

fn is_whole(tree: CallTree, deadline: Int, service: Str, times: Int) -> Bool {
  claim result == is_all_in_time(tree, deadline, service, times)

  whole_wait(tree, service, times) is some(wait) and wait <= deadline
}

// How long a call takes with one service slowed down, or none if it or any beneath it times out.
// A full simulation would give the same, but a large plan needs thousands of these at each edit.
fn whole_wait(tree: CallTree, service: Str, times: Int) -> Int? {
  claim (result is none) == not is_in_time(tree, service, times)
  claim result is none or result == time_taken(tree, service, times)

  var beneath = 0
  for child in tree.children {
    wait = try whole_wait(child, service, times)
    beneath = if tree.call.order == :sequential { beneath + wait } else { max(beneath, wait) }
  }

  work = if tree.call.service == service { tree.call.work * times } else { Int(tree.call.work) }
  if work + beneath <= tree.call.timeout { work + beneath } else { none }
}

fn outcome_with(tree: CallTree, deadline: Int, service: Str, health: Health) -> Outcome {
  judge(simulate(tree, marking(service, health)), deadline).outcome
}

fn marking(service: Str, health: Health) -> Faults {
  claim marks_only(result, service, health)

  var faults = Faults()
  faults[service] = health
  faults
}

spec fn marks_only(faults: Faults, service: Str, health: Health) -> Bool {
  every other: Text {
    health_of(faults, other) == if other == service { health } else { :healthy }
  }
}
