import ./calls { CallTree }
import ./health { Faults }
import ./model { play }
import ./run { simulate }
import ./samples { Patience, World, chain, id_of, node, only }

test "retries that overlap get lanes of their own, and a lane is used again once it's free" {
  run = simulate(node("A", 100, timeout: 40, retries: 2, pause: 10, need: :fallback), Faults())
  tracks = lay_out(run, 1000)
  track = tracks.get(id_of("A")) else panic("the call is made")
  expect track.bars.map(bar => (bar.start, bar.left_at, bar.moved_on_at, bar.lane))
    == [(0, 40, 50, 0), (50, 90, 100, 1), (100, 140, 145, 0)]
  expect track.lanes == 2
}

test "a row with ten billion attempts draws only the first few" {
  tree = chain(10, _ => node("A", 1, retries: 9).call, [node("Z", 1, retries: 9)])
  expect lay_out(simulate(tree, only("Z", :down)), 1000).get(id_of("Z"))?.bars.size == max_bars
}

fn compare_with_model(tree: CallTree, faults: Faults, deadline: Int) {
  tracks = lay_out(simulate(tree, faults), deadline)
  log = play(tree, faults, deadline).log
  for call in tree.calls() {
    played = log
      .filter(entry => entry.id == call.id)
      .map(
        entry => (
          entry.start,
          entry.end,
          entry.wanted_until,
          (entry.retry, entry.left_at, entry.moved_on_at),
        )
      )
      .sorted()
    drawn = (tracks.get(call.id)?.bars else [])
      .map(bar => (bar.start, bar.end, bar.wanted_until, (bar.retry, bar.left_at, bar.moved_on_at)))
      .sorted()
    if played.size <= max_bars {
      expect drawn == played
    } else {
      expect drawn.map(times => times.0) == played[..max_bars].map(times => times.0)
    }
  }
}

test "the bars are the attempts that are played out" (world: World, deadline: Patience) {
  compare_with_model(world.tree(), world.faults(), deadline)
}

test "a crowded row keeps its earliest attempts, even where their callers overlap" {
  var tree = node("C", 30, timeout: 20, retries: 4)
  for name in ["B", "A"] {
    tree = node(name, 1, timeout: 7, retries: 4, children: [tree])
  }

  compare_with_model(tree, Faults(), 1000)
}

test "no attempt hides another, and each lane is needed" (world: World) {
  for _, track in lay_out(simulate(world.tree(), world.faults()), 1000) {
    expect track.bars.map(bar => bar.lane).max() == track.lanes - 1
    for index, bar in track.bars {
      busy = track.bars[..index].filter(other => other.end > bar.start).map(other => other.lane)
      expect not busy.has(bar.lane)
      for lane in 0..bar.lane { expect busy.has(lane) }
    }
  }
}

test "an axis has a few even steps, which reach almost to its end" (length: u32) {
  span = Int(length) + 1
  times = ticks(span)
  expect 2 <= times.size <= 7
  for index, time in times { expect time == index * times[1] }
  expect (times.size - 1) * times[1] <= span < times.size * times[1]
}

expect ticks(430) == [0, 100, 200, 300, 400]
expect ticks(3300) == [0, 500, 1000, 1500, 2000, 2500, 3000]
expect ticks(1) == [0, 1]
