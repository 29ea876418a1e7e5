// One row's stretch of the timeline.
import ../rules/bars { Bar, Track, ticks }
import ../rules/run { Run }
import ../workspace
import ../workspace/figures
import ./words { attempt_words, ms }

pub fn percent(time: Int, span: Int) -> F64 { F64(time * 100) / F64(span) }

// The backdrop, with its grid, the deadline, and a shade over the time after the shopper has gone.
pub view Strip(span: Int, children: view()) {
  <span class="strip" aria-hidden="true">
    for time in ticks(span) {
      <span class="gridline" style.left="{percent(time, span)}%"></span>
    }
    <span class="afterward" style.left="{percent(figures.shopper.waited, span)}%"></span>
    <span class="deadline" style.left="{percent(workspace.plan.deadline, span)}%"></span>
    children()
  </span>
}

pub view Attempts(track: Track, span: Int) {
  <span class="lanes" style.height="{min(7 + 5 * track.lanes, 72)}px">
    for index, bar in track.bars key index {
      <span
        class="lane"
        style.top="{percent(bar.lane, track.lanes)}%"
        style.height="{percent(1, track.lanes)}%"
      >
        <Attempt bar={bar} run={track.run} span={span}/>
      </span>
    }
  </span>
}

view Attempt(bar: Bar, run: Run, span: Int) {
  unwanted_from = max(bar.start, bar.wanted_until)
  tip = attempt_words(bar, run)
  gap = bar.moved_on_at - bar.left_at

  if bar.wanted_until >= bar.start {
    <Piece class={run.ending.name} from={bar.start} to={unwanted_from} span={span} tip={tip}/>
  }
  if bar.end > bar.wanted_until {
    <Piece class="abandoned" from={unwanted_from} to={bar.end} span={span} tip={tip}/>
  }
  if gap > 0 and bar.retry < run.call.retries {
    <Piece
      class="pause"
      from={bar.left_at}
      to={bar.moved_on_at}
      span={span}
      tip="A pause of {ms(gap)}"
    />
  } else if gap > 0 {
    <Piece
      class="fallback"
      from={bar.left_at}
      to={bar.moved_on_at}
      span={span}
      tip="The fallback takes {ms(gap)}"
    />
  }
}

pub view Piece(from: Int, to: Int, span: Int, tip: Str, ...i) {
  <i
    class="piece"
    style.left="{percent(from, span)}%"
    style.width="{percent(to - from, span)}%"
    data-tip={tip}
    ...
  ></i>
}
