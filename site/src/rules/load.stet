// The load that a stream of identical requests puts on a service.
import ./attempts { access_log, count_attempts }
import ./calls { Call, outline }
import ./plan { Plan }
import ./run { Run, simulate }
import ./waste { Tally, tally_calls }

pub data Load {
  attempts: Int,
  per_second: Int,
  // How many attempts the service holds at once, on average. At the limits this has 26 digits,
  // which is too many for an Int or a float.
  in_flight_thousandths: i128,
  // The part of the time that it holds them for which nobody is waiting.
  wasted_percent: F64,
}

// The load on each service, by its name.
pub fn loads(plan: Plan) -> Map<Text, Load> {
  spec log = access_log(simulate(plan.tree, plan.faults))
  claim every call in outline(plan.tree) { result.has(call.service) }
  claim every service, load in result {
    load.attempts == log.count(call => call.service == service)
      and load.per_second == load.attempts * plan.traffic
  }

  run = simulate(plan.tree, plan.faults)
  tallies = tally_calls(run, plan.deadline)
  calls = plan.tree.calls()
  Map.of(
    plan.tree.services(),
    service => (service, load_on(service, calls, run, tallies, plan.traffic)),
  )
}

fn load_on(service: Str, calls: [Call], run: Run, tallies: Map<Int, Tally>, traffic: Int) -> Load {
  claim result.attempts == access_log(run).count(call => call.service == service)
  claim result.per_second == result.attempts * traffic

  var held = i128(0), wasted = i128(0)
  for call in calls {
    if call.service == service and tallies.get(call.id) is some(tally) {
      held += tally.held_time
      wasted += tally.wasted_time
    }
  }

  attempts = count_attempts(run, :service(service))
  Load {
    attempts,
    per_second: attempts * traffic,
    // This is Little's law: the rate of arrivals, times how long each one stays.
    in_flight_thousandths: held * traffic,
    wasted_percent: if held == 0 { 0.0 } else { F64(wasted * 100) / F64(held) },
  }
}
