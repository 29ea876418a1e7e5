// Ways out of a conflict, or to more headroom, each with what it would lead to.
import ../rules/audit { Misfit }
import ../rules/calls { Timeout }
import ../rules/proposal { Proposal, no_headroom, propose }
import ../rules/remedies { Remedy, best_remedies }
import ../workspace
import ./words { headroom_words, ms, scope_words }

pub view Remedies() {
  live offered = best_remedies(
    workspace.plan.tree, workspace.plan.deadline, workspace.plan.round_to,
  ).filter(remedy => result_words(remedy.proposal) != result_words(workspace.advice))

  // No deadline would mend a lock that's too short.
  live longer_deadline = if workspace.advice is :conflict(least, []) {
    Timeout.of(least)
  } else {
    none
  }

  if @offered.is_empty() and @longer_deadline is none and workspace.finer_step is none { return }
  <section class="remedies">
    <h3>
      if workspace.advice is :conflict(_, _) { "Ways out" } else { "For more headroom" }
    </h3>
    if workspace.finer_step is some(step) {
      <button on.click={workspace.set_round_to(step)}>
        <span>"Round to {ms(step)} instead"</span>
        <small>{result_words(propose(workspace.plan.tree, workspace.plan.deadline, step))}</small>
      </button>
    }
    for index, remedy in @offered key index {
      <button on.click={workspace.change_call(remedy.call.id, it => it = remedy.call)}>
        <span>{cut_words(remedy)}</span>
        <small>{result_words(remedy.proposal)}</small>
      </button>
    }
    if @longer_deadline is some(deadline) {
      <button on.click={workspace.set_deadline(deadline)}>
        <span>"Raise the deadline to {ms(deadline)}"</span>
        <small>
          {deadline_words(propose(workspace.plan.tree, deadline, workspace.plan.round_to))}
        </small>
      </button>
    }
  </section>
}

fn cut_words(remedy: Remedy) -> Text {
  match remedy.cut {
    :one_retry => "Drop a retry from “{remedy.call.name}”"
    :pauses => "Drop the pauses from “{remedy.call.name}”"
    :unlock => "Unlock “{remedy.call.name}”"
  }
}

// Even the least deadline can leave headroom, since some is free up to the slowest normal work.
fn deadline_words(proposal: Proposal) -> Text {
  if proposal is :timeouts(tree, headroom) and headroom == no_headroom {
    return "Fits, with no headroom{scope_words(tree)}"
  }

  result_words(proposal)
}

fn result_words(proposal: Proposal) -> Text {
  match proposal {
    :timeouts(tree, headroom) =>
      "Fits, with {headroom_words(headroom)} the usual time{scope_words(tree)}"
    :conflict(least, []) => "Still needs {ms(least)}"
    :conflict(least, locks) if least > workspace.plan.deadline =>
      "Still needs {ms(least)}, and {short_lock_words(locks)}"
    :conflict(_, locks) => short_lock_words(locks)
  }
}

fn short_lock_words(locks: [Misfit]) -> Text {
  if locks is [lock] { return "“{lock.call.name}” still needs {ms(lock.needed)}" }

  shortfall = locks.sum(lock => lock.needed - lock.call.timeout)
  "{locks.size} locks are still too short, by {ms(shortfall)} in all"
}
