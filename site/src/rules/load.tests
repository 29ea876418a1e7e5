import ./model { play }
import ./samples { Patience, World }

test "each service's load agrees with playing out every attempt" (
  world: World,
  deadline: Patience,
) {
  plan = world.plan(deadline)
  played = play(plan.tree, plan.faults, deadline)
  found = loads(plan)
  expect Set.of(found.keys()) == Set.of(plan.tree.calls().map(call => call.service))
  for service, load in found {
    log = played.log.filter(entry => entry.service == service)
    (held, wasted) = (log.sum(entry => entry.held()), log.sum(entry => entry.wasted()))
    expect load == Load {
      attempts: log.size,
      per_second: log.size * plan.traffic,
      in_flight_thousandths: held * plan.traffic,
      wasted_percent: F64(100 * wasted) / F64(max(held, 1)),
    }
  }
}
