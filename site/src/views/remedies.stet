// Ways out of a conflict, or to more headroom, each with what it would lead to.
import ../rules/audit { Misfit }
import ../rules/calls { Call, Timeout }
import ../rules/editing
import ../rules/proposal { Proposal, no_headroom, propose }
import ../rules/remedies { Remedy, best_remedies }
import ../workspace
import ../workspace/figures
import ./words { headroom_words, ms, scope_words }

pub view Remedies() {
  live offered = best_remedies(
    workspace.plan.tree, workspace.plan.deadline, workspace.plan.round_to,
  ).filter(remedy => result_words(remedy.proposal) != result_words(figures.advice))

  // No deadline would mend a lock that's too short.
  live longer_deadline = if figures.advice is :conflict(least, []) {
    Timeout.of(least)
  } else {
    none
  }

  if @offered.is_empty() and @longer_deadline is none and figures.finer_step is none { return }

  // A press first stores what's being typed, which can change the ways out before the click lands.
  // So each is keyed by what it would replace and how, and a press on one that has changed is lost.
  <section class="remedies" tabindex="-1">
    <h3>
      if figures.advice is :conflict(_, _) { "Ways out" } else { "For more headroom" }
    </h3>
    if figures.finer_step is some(step) {
      <WayOut
        key={(workspace.plan.round_to, step)}
        words="Round to {ms(step)} instead"
        leads_to={result_words(propose(workspace.plan.tree, workspace.plan.deadline, step))}
        on.press={workspace.set_round_to(step)}
      />
    }
    for remedy in @offered key (before_cut(remedy), remedy.cut) {
      <WayOut
        words={cut_words(remedy)}
        leads_to={result_words(remedy.proposal)}
        on.press={workspace.change_call(remedy.call.id, it => it = remedy.call)}
      />
    }
    if @longer_deadline is some(deadline) {
      <WayOut
        key={(workspace.plan.deadline, deadline)}
        words="Raise the deadline to {ms(deadline)}"
        leads_to={deadline_words(propose(workspace.plan.tree, deadline, workspace.plan.round_to))}
        on.press={workspace.set_deadline(deadline)}
      />
    }
  </section>
}

const double_tap_millis = 500.0

// These are outside the view, since the second tap can land on another way out.
var tapped_at: F64? = none
var is_second_tap = false

// A double click is one press. So is a double tap, whose clicks the browser may not count.
view WayOut(words: Str, leads_to: Str, on.press) {
  <button
    on.pointerup={
      @is_second_tap = @tapped_at is some(time) and event.time_stamp - time < double_tap_millis
      @tapped_at = if event.touch { event.time_stamp } else { none }
    }
    on.click={
      is_by_key = event.click_count == 0
      if is_by_key or event.click_count == 1 and not @is_second_tap { on.press() }
    }
  >
    <span>{words}</span>
    <small>{leads_to}</small>
  </button>
}

fn before_cut(remedy: Remedy) -> Call {
  editing.find(workspace.plan.tree, remedy.call.id)?.call else panic("a remedy is for this plan")
}

fn cut_words(remedy: Remedy) -> Text {
  match remedy.cut {
    :one_retry => "Drop a retry from “{remedy.call.name}”"
    :pauses => "Drop the pauses from “{remedy.call.name}”"
    :unlock => "Unlock “{remedy.call.name}”"
  }
}

// Even the least deadline can leave headroom, since some is free up to the slowest normal work.
fn deadline_words(proposal: Proposal) -> Text {
  if proposal is :timeouts(tree, headroom) and headroom == no_headroom {
    return "Fits, with no headroom{scope_words(tree)}"
  }

  result_words(proposal)
}

fn result_words(proposal: Proposal) -> Text {
  match proposal {
    :timeouts(tree, headroom) =>
      "Fits, with {headroom_words(headroom)} the usual time{scope_words(tree)}"
    :conflict(least, []) => "Still needs {ms(least)}"
    :conflict(least, locks) if least > workspace.plan.deadline =>
      "Still needs {ms(least)}, and {short_lock_words(locks)}"
    :conflict(_, locks) => short_lock_words(locks)
  }
}

fn short_lock_words(locks: [Misfit]) -> Text {
  if locks is [lock] { return "“{lock.call.name}” still needs {ms(lock.needed)}" }

  shortfall = locks.sum(lock => lock.needed - lock.call.timeout)
  "{locks.size} locks are still too short, by {ms(shortfall)} in all"
}
