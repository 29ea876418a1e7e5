// The outline of calls, with each call's attempts drawn beside it.
import icons { Icon }
import extra/tree_view
import extra/tree_view/movable
import ../rules/attempts { count_attempts }
import ../rules/bars { Track, max_bars, ticks }
import ../rules/calls { Call }
import ../rules/health { health_of }
import ../workspace
import ../workspace/figures
import ../workspace/selection
import ./arranging { apply_move }
import ./lock_mark { LockMark }
import ./strip { Attempts, Piece, Strip, percent }
import ./words { health_words, limit_words, ms, outcome_words, tick_words }

table Zoom | label: Str {
  work     | "All the work"
  wait     | "The shopper's wait"
  deadline | "The deadline"
}

// These are outside the view, so that the zoom and the folds outlast a look at another report.
var zoom = Zoom.work
live selected = selection.tree.map(it => "{it.call.id}")

live tree = tree_view.tree(
  arranging.outline,
  selected: @selected,
  selects_branches: true,
  on.select: selection.select(value.to_int()),
)

fn span_of(choice: Zoom) -> Int {
  end = match choice {
    :work => figures.work_ends_at
    :wait => figures.shopper.waited
    :deadline => Int(workspace.plan.deadline)
  }

  // The margin keeps a line at the very end in sight.
  end + end / 50 + 1
}

pub view Timeline() {
  live span = span_of(@zoom)
  live calls_by_id = Map.of(workspace.plan.tree.calls(), call => ("{call.id}", call))

  <div class="row tools">
    <Legend/>
    <label class="inline end">
      "Fit"
      <select value={edit @zoom}>
        for choice in Zoom.all { <option value={choice.name}>{choice.label}</option> }
      </select>
    </label>
  </div>
  <div class="timeline">
    <Heading span={@span}/>
    <movable.Movable tree={@tree} label="Calls" into_leaves on.move={apply_move(value)}>
      view text(row) {
        call = @calls_by_id.get(row.id) else return
        <CallRow
          call={call}
          has_children={row.is_open is not none}
          track={figures.tracks.get(call.id)}
          span={@span}
        />
      }
    </movable.Movable>
  </div>
  <p class="hint">"Click a call to edit it, or to add calls. Drag it to nest it somewhere else."</p>
}

view Heading(span: Int) {
  shopper = figures.shopper
  story = "The shopper {outcome_words(shopper.outcome)} at {ms(shopper.waited)}."

  <div class="heading">
    <div class="line axis">
      <span class="about">"Calls (click one to edit it)"</span>
      <span class="limit">"Timeout"</span>
      <span class="count">"Attempts"</span>
      <span class="strip" aria-hidden="true">
        for time in ticks(span) {
          // There's no room for a label at the very end.
          if percent(time, span) < 88.0 {
            <span class="tick" style.left="{percent(time, span)}%">{tick_words(time)}</span>
          }
        }
      </span>
    </div>
    <div class="line shopper">
      <span class="about">
        <b>"Shopper"</b><span class="muted">{outcome_words(shopper.outcome)}</span>
      </span>
      <span class="limit">{ms(workspace.plan.deadline)}</span>
      <span class="count"></span>
      <Strip span={span}>
        <span class="lanes">
          <Piece class={shopper.outcome.name} from={0} to={shopper.waited} span={span} tip={story}/>
        </span>
      </Strip>
    </div>
  </div>
}

view CallRow(call: Call, has_children: Bool, track: Track?, span: Int) {
  attempts = count_attempts(figures.request, :call(call.id))
  health = health_of(workspace.plan.faults, call.service)

  <span class="line" data-call={call.id}>
    <span class="about">
      <span class="name">{call.name}</span>
      <span class="service">{call.service}</span>
      if health != :healthy { <span class="tag fault">{health_words(health)}</span> }
      if has_children { <span class="tag">{call.order.name}</span> }
      if call.need != :required { <span class="tag need">{call.need.name}</span> }
    </span>
    <span class="limit">
      if figures.too_short.first_where(misfit => misfit.call.id == call.id) is some(misfit) {
        <span
          class="too-short"
          role="img"
          aria-label="Too short"
          data-tip="Gives up too soon: one attempt may need {ms(misfit.needed)}"
        >
          <Icon name={icons.triangle_alert}/>
        </span>
      }
      if call.is_locked { <LockMark/> }
      {limit_words(call)}
    </span>
    <span class="count" class.many={attempts > 1}><b>{attempts.with_commas()}</b></span>
    <Strip span={span}>
      if track is some(made) {
        <Attempts track={made} span={span}/>
      } else {
        <span class="remark">"never called"</span>
      }
      if attempts > max_bars { <span class="remark capped">"first {max_bars} drawn"</span> }
    </Strip>
  </span>
}

view Legend() {
  <ul class="legend" aria-label="Legend">
    <li><i class="answered"></i>"Answered"</li>
    <li><i class="timed_out"></i>"Times out"</li>
    <li><i class="failed"></i>"Fails"</li>
    <li><i class="abandoned"></i>"Runs on after a caller left"</li>
    <li><i class="fallback"></i>"Fallback"</li>
    <li><i class="pause"></i>"Pause"</li>
    <li><i class="deadline"></i>"Deadline"</li>
  </ul>
}
