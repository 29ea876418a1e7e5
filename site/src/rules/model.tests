// A slow, plain model, which plays out every attempt on a clock. It shares no arithmetic with the
// rules that it checks.
import ./calls { CallTree }
import ./health { Faults }

pub data Entry { id: Int, service: Text, start: Int, end: Int, wanted_until: Int }
pub data Played { log: List<Entry>, end: Int, is_answered: Bool, last_moment: Int }

pub fn play(tree: CallTree, faults: Faults, deadline: Int) -> Played {
  var played = play_call(tree, faults, 0)
  for edit entry in played.log { entry.wanted_until = min(entry.wanted_until, deadline) }

  played
}

fn play_call(tree: CallTree, faults: Faults, start: Int) -> Played {
  call = tree.call
  var log = List<Entry>(), now = start, pause = Int(call.pause), last_moment = start
  for attempt in 0..=call.retries {
    if attempt > 0 {
      now += pause
      if call.backoff == :doubling { pause *= 2 }
    }

    served = serve(tree, faults, now)
    leaves_at = min(served.end, now + call.timeout)
    log.push(Entry {
      id: call.id,
      service: call.service,
      start: now,
      end: served.end,
      wanted_until: leaves_at,
    })

    for entry in served.log {
      log.push(Entry { ..entry, wanted_until: min(entry.wanted_until, leaves_at) })
    }

    now = leaves_at
    last_moment = max(last_moment, served.last_moment)
    if served.is_answered and served.end == leaves_at {
      return Played { log, end: now, is_answered: true, last_moment }
    }
  }

  if call.need == :fallback { now += call.fallback_work }
  Played { log, end: now, is_answered: false, last_moment: max(last_moment, now) }
}

fn unanswered(end: Int) -> Played {
  Played { log: [], end, is_answered: false, last_moment: end }
}

fn serve(tree: CallTree, faults: Faults, start: Int) -> Played {
  ready = match faults.get(tree.call.service) {
    some(:down) => return unanswered(start + 1)
    some(:hung) => return unanswered(start + tree.call.timeout)
    some(:slow(times)) => start + tree.call.work * times
    else => start + tree.call.work
  }

  in_turn = tree.call.order == :sequential
  var log = List<Entry>(), now = ready, last_moment = ready, failures = List<Int>()
  for child in tree.children {
    played = play_call(child, faults, if in_turn { now } else { ready })
    log.extend(played.log)
    now = max(now, played.end)
    last_moment = max(last_moment, played.last_moment)
    if child.call.need == :required and not played.is_answered {
      failures.push(played.end)
      if in_turn { break }
    }
  }

  Played { log, end: failures.min() else now, is_answered: failures.is_empty(), last_moment }
}
