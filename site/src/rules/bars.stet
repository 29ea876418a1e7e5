// Lays out each call's attempts for the timeline. Times count from the shopper's click.
import ./run { Run }

// A row draws only its earliest attempts. The counts beside it cover them all.
pub const max_bars = 64

pub data Bar {
  // This is 0 for a first attempt, 1 for the first retry, and so on.
  retry: Int,
  start: Int,
  end: Int,
  // When the last caller above stopped waiting. That's before `start` if the attempt was sent late.
  wanted_until: Int,
  // When its own caller stopped waiting, and when the pause or the fallback after that ended.
  left_at: Int,
  moved_on_at: Int,
  // Attempts that overlap are in different lanes.
  lane: Int = 0,
}

pub data Track { run: Run, bars: List<Bar>, lanes: Int }

// The track of each call that's made, by its id.
pub fn lay_out(run: Run, deadline: Int) -> Map<Int, Track> {
  var tracks = Map<Int, Track>()
  add_tracks(edit tracks, run, bars_for(run, 0, deadline))
  tracks
}

fn add_tracks(edit tracks: Map<Int, Track>, run: Run, take bars: List<Bar>) {
  bars.sort_by(bar => bar.start)
  bars.truncate(min(bars.size, max_bars))
  for index, child in run.children {
    offset = run.child_start(index)
    add_tracks(
      edit tracks,
      child,
      bars.flat_map(bar => bars_for(child, bar.start + offset, bar.wanted_until)),
    )
  }

  lanes = assign_lanes(edit bars)
  tracks[run.call.id] = Track { run, bars, lanes }
}

// The attempts that come of making a call once.
fn bars_for(run: Run, made_at: Int, caller_wanted_until: Int) -> List<Bar> {
  List.filled_by(run.attempts(), retry => {
    start = made_at + run.attempt_start(retry)
    left_at = start + run.attempt_wait()
    next = if retry + 1 < run.attempts() { run.attempt_start(retry + 1) } else { run.waited() }
    Bar {
      retry,
      start,
      end: start + run.held,
      wanted_until: min(left_at, caller_wanted_until),
      left_at,
      moved_on_at: made_at + next,
    }
  })
}

// Puts each bar in the first lane that's free, and returns how many lanes there are.
fn assign_lanes(edit bars: List<Bar>) -> Int {
  var free_at = List<Int>()
  for edit bar in bars {
    bar.lane = free_at.find_where(time => time <= bar.start) else free_at.size
    if bar.lane == free_at.size { free_at.push(bar.end) } else { free_at[bar.lane] = bar.end }
  }

  free_at.size
}

// Round times from 0 up to `span`, of which there are at most seven.
pub fn ticks(span: Int) -> List<Int> {
  var power = 1
  loop {
    for step in [power, power * 2, power * 5] {
      if span / step <= 6 {
        return List.filled_by(span / step + 1, index => index * step)
      }
    }

    power *= 10
  }
}
