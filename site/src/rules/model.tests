// A slow, plain model, which plays out every attempt on a clock. It shares no arithmetic with the
// rules that it checks.
import ./calls { CallTree }
import ./health { Faults, Health }
import ./run { Ending }

pub data Entry {
  id: Int,
  service: Text,
  retry: Int,
  ending: Ending,
  start: Int,
  end: Int,
  wanted_until: Int,
  // When its own caller stopped waiting, and when the pause or the fallback after that ended.
  left_at: Int,
  moved_on_at: Int,
}

pub data Played {
  log: List<Entry>,
  end: Int,
  is_answered: Bool,
  last_moment: Int,
  // The names of the calls that the answer had to do without.
  missing: List<Text> = [],
}

pub fn Entry.held(self) -> Int { @end - @start }
pub fn Entry.wasted(self) -> Int { @end - max(@start, @wanted_until) }

pub fn play(tree: CallTree, faults: Faults, deadline: Int) -> Played {
  var played = play_call(tree, faults, 0)
  for edit entry in played.log { entry.wanted_until = min(entry.wanted_until, deadline) }

  played
}

fn play_call(tree: CallTree, faults: Faults, start: Int) -> Played {
  call = tree.call
  var log = List<Entry>(), now = start, pause = Int(call.pause), last_moment = start
  for attempt in 0..=call.retries {
    served = serve(tree, faults, now)
    leaves_at = min(served.end, now + call.timeout)
    ending = ending_of(served, leaves_at, faults.get(call.service))
    var gap = 0
    if ending != :answered and attempt < call.retries {
      gap = pause
      if call.backoff == :doubling { pause *= 2 }
    } else if ending != :answered and call.need == :fallback {
      gap = call.fallback_work
    }

    log.push(Entry {
      id: call.id,
      service: call.service,
      retry: attempt,
      ending,
      start: now,
      end: served.end,
      wanted_until: leaves_at,
      left_at: leaves_at,
      moved_on_at: leaves_at + gap,
    })

    for entry in served.log {
      log.push(Entry { ..entry, wanted_until: min(entry.wanted_until, leaves_at) })
    }

    now = leaves_at + gap
    last_moment = max(last_moment, served.last_moment)
    if ending == :answered {
      return Played { log, end: now, is_answered: true, last_moment, missing: served.missing }
    }
  }

  Played { log, end: now, is_answered: false, last_moment: max(last_moment, now) }
}

fn ending_of(served: Played, leaves_at: Int, health: Health?) -> Ending {
  if served.end > leaves_at or health == :hung { return :timed_out }
  if health == :down { return :refused }

  if served.is_answered { :answered } else { :failed }
}

fn unanswered(end: Int) -> Played {
  Played { log: [], end, is_answered: false, last_moment: end }
}

fn serve(tree: CallTree, faults: Faults, start: Int) -> Played {
  ready = match faults.get(tree.call.service) {
    some(:down) => return unanswered(start + 1)
    some(:hung) => return unanswered(start + tree.call.timeout)
    some(:slow(times)) => start + tree.call.work * times
    else => start + tree.call.work
  }

  in_turn = tree.call.order == :sequential
  var log = List<Entry>(), now = ready, last_moment = ready, failures = List<Int>()
  var missing = List<Text>()
  for child in tree.children {
    played = play_call(child, faults, if in_turn { now } else { ready })
    log.extend(played.log)
    if played.is_answered { missing.extend(played.missing) } else { missing.push(child.call.name) }
    now = max(now, played.end)
    last_moment = max(last_moment, played.last_moment)
    if child.call.need == :required and not played.is_answered {
      failures.push(played.end)
      if in_turn { break }
    }
  }

  Played {
    log,
    end: failures.min() else now,
    is_answered: failures.is_empty(),
    last_moment,
    missing,
  }
}
