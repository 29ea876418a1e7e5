// The sums behind a proposal or a conflict, call by call.
import extra/data_table { Query, column }
import ../rules/budget { BudgetLine, budget_lines }
import ../rules/calls { max_calls }
import ../workspace
import ../workspace/figures
import ../workspace/selection
import ./gauge { Gauge }
import ./lock_mark { LockMark }
import ./words { headroom_words, ms }

pub view BudgetTable() {
  live is_conflict = figures.proposed_tree is none
  live lines = budget_lines(
    workspace.plan.tree, figures.proposed_tree, workspace.plan.deadline, workspace.plan.round_to,
  )
  live short_locks = Map.of(figures.short_locks, lock => (lock.call.id, lock.needed))
  live columns = [
    column("name", "Call", sortable: false),
    column("timeout", "Timeout now", sortable: false, numeric: true),
    column(
      "proposed",
      if @is_conflict { "Least possible" } else { "Proposed" },
      sortable: false,
      numeric: true,
    ),
    column("worst_wait", "Worst wait with that", sortable: false),
    column(
      "room",
      if @is_conflict { "Against the deadline" } else { "Within its parent's" },
      sortable: false,
    ),
  ]
  live table =
    data_table.table(@lines, line => "{line.id}", @columns, Query { page_size: max_calls })

  <data_table.Table table={@table} label="Timeouts" class="budget">
    view cell(line, field) {
      match field {
        "name" => <button
          class="link"
          style.margin-left="{line.depth * 14}px"
          on.click={selection.select(line.id)}
        >
          {line.name}
        </button>
        "timeout" => <span>
          if line.shortfall > 0 {
            <span class="tag short">"{line.shortfall.with_commas()} short"</span> " "
          }
          if line.is_locked { <LockMark/> }
          {ms(line.timeout)}
        </span>
        "proposed" => <span>
          if line.headroom is some(headroom) {
            <span class="tag">"{headroom_words(headroom)} inside"</span> " "
          }
          if @short_locks.get(line.id) is some(needed) {
            <span class="tag fault">"needs {ms(needed)}"</span> " "
          }
          <b>{ms(line.proposed)}</b>
        </span>
        "worst_wait" => <span class="muted">{sum_words(line)}</span>
        else => <Gauge
          part={line.worst_wait}
          whole={line.room}
          is_over={line.worst_wait > line.room}
        >
          "{line.worst_wait.with_commas()} of {line.room.with_commas()}"
        </Gauge>
      }
    }
  </data_table.Table>
}

fn sum_words(line: BudgetLine) -> Text {
  var sum = "{line.attempts} × {line.proposed.with_commas()}"
  if line.pauses > 0 { sum += " + {line.pauses.with_commas()} paused" }
  if line.fallback > 0 { sum += " + {line.fallback.with_commas()} fallback" }

  sum
}
