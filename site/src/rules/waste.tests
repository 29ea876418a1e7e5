import ./attempts { count_attempts }
import ./health { Faults }
import ./model { play }
import ./run { simulate }
import ./samples { Patience, World, chain, id_of, node, only }

test "a service goes on retrying after its own caller has left" {
  // B is sent at 10, 70 and 130, and each takes 100. A's caller leaves at 100.
  tree = node("A", 10, timeout: 100, children: [node("B", 100, timeout: 60, retries: 2)])
  run = simulate(tree, Faults())
  expect tally_calls(run, 1000).get(id_of("B"))
    == Tally { abandoned: 3, sent_late: 1, held_time: 300, wasted_time: 40 + 70 + 100 }
  expect quiet_at(run) == 230
}

test "work that's in time is still wasted once the shopper has left" {
  run = simulate(node("A", 100), Faults())
  expect tally_calls(run, 100).get(id_of("A")) == Tally { held_time: 100 }
  expect tally_calls(run, 70).get(id_of("A"))
    == Tally { abandoned: 1, held_time: 100, wasted_time: 30 }
}

test "ten billion attempts are tallied without being listed" {
  leaf = node("Z", 60_000, timeout: 1, retries: 9)
  tree = chain(10, _ => node("A", 0, timeout: 1, retries: 9).call, [leaf])
  deepest = tally_calls(simulate(tree, only("Z", :slow(100))), 1000).get(id_of("Z"))
  expect deepest?.abandoned == 10_000_000_000
  expect deepest?.held_time == 60_000_000_000_000_000
}

test "the rules agree with playing out every attempt" (world: World, deadline: Patience) {
  run = simulate(world.tree(), world.faults())
  played = play(world.tree(), world.faults(), deadline)
  expect (run.waited(), run.ending == :answered) == (played.end, played.is_answered)
  expect quiet_at(run) == played.last_moment

  tallies = tally_calls(run, deadline)
  for call in world.tree().calls() {
    log = played.log.filter(entry => entry.id == call.id)
    expect count_attempts(run, :call(call.id)) == log.size
    expect (tallies.get(call.id) else Tally {}) == Tally {
      abandoned: log.count(entry => entry.end > entry.wanted_until),
      sent_late: log.count(entry => entry.start > entry.wanted_until),
      held_time: log.sum(entry => entry.end - entry.start),
      wasted_time: log.sum(entry => entry.end - max(entry.start, entry.wanted_until)),
    }
  }
}
