// What trouble in each service alone does to the page, now and with the proposed timeouts.
import extra/data_table { Query, column }
import ../rules/calls { max_calls }
import ../rules/verdict { Outcome }
import ../rules/weak_spots { Trial, WeakSpot, weak_spots }
import ../workspace
import ../workspace/figures

// Of two entries in a column, the one with the higher rank is better.
data Entry { words: Text, rank: Int }

table outcome_entry(outcome: Outcome) -> Entry {
  :complete => Entry { words: "Whole page", rank: 3 }
  :partial  => Entry { words: "Reduced page", rank: 2 }
  :error    => Entry { words: "Error", rank: 1 }
  :gave_up  => Entry { words: "Leaves with nothing", rank: 0 }
}

fn entry_for(trial: Trial, field: Str) -> Entry {
  match field {
    "now.when_down" => outcome_entry(trial.when_down)
    "now.when_hung" => outcome_entry(trial.when_hung)
    else => match trial.tolerates {
      some(times) => Entry { words: "{times}×", rank: times }
      none => Entry { words: "The page isn't whole even when healthy", rank: 0 }
    }
  }
}

pub view WeakSpotsTable() {
  live spots = weak_spots(workspace.plan.tree, figures.proposed_tree, workspace.plan.deadline)
  live columns = [
    column("service", "Service", sortable: false),
    column("now.tolerates", "Tolerates", sortable: false),
    column("now.when_down", "When down", sortable: false),
    column("now.when_hung", "When hung", sortable: false),
  ]
  live table =
    data_table.table(@spots, spot => spot.service, @columns, Query { page_size: max_calls })

  <p class="weak-intro">
    "Each service is tried alone, whatever you've marked. It tolerates the largest slowdown, up to 100×, at which the shopper still gets the whole page. "
    if figures.proposed_tree is none {
      "There's a conflict, so there are no proposed timeouts to compare with."
    } else {
      "An arrow → shows what the proposed timeouts would change."
    }
  </p>
  <data_table.Table table={@table} label="Weak spots" class="weak">
    view cell(spot, field) {
      if field == "service" { {spot.service} } else { <Comparison spot={spot} field={field}/> }
    }
  </data_table.Table>
}

view Comparison(spot: WeakSpot, field: Str) {
  now = entry_for(spot.now, field)
  proposed = entry_for(spot.proposed else spot.now, field)
  is_worse = proposed.rank < now.rank

  <span>
    {now.words}
    if proposed != now {
      " "
      <span class="proposed" class.worse={is_worse}>
        "→ {proposed.words} "
        <span class="tag">
          if is_worse { "worse" } else { "better" }
        </span>
      </span>
    }
  </span>
}
