// The proposed timeouts, or the conflict that rules them out.
import ../rules/attempts { count_attempts }
import ../rules/audit { Misfit }
import ../rules/calls { CallTree }
import ../rules/rounding { steps }
import ../rules/run { simulate }
import ../rules/spending { where_time_goes }
import ../rules/verdict { judge }
import ../rules/waste { tally_calls }
import ../rules/weak_spots { count_weakened }
import ../workspace
import ../workspace/figures
import ./budget_table { BudgetTable }
import ./gauge { Gauge }
import ./lock_mark { LockMark }
import ./remedies { Remedies }
import ./words { headroom_words, ms, outcome_words, scope_words }

pub view Timeouts() {
  <div class="timeouts-intro">
    <Findings/>
    <label class="inline">
      "Round to"
      <select value={workspace.plan.round_to} on.change={workspace.set_round_to(value)}>
        for step in steps { <option value="{step}">{ms(step)}</option> }
      </select>
    </label>
  </div>
  <div class="advice">
    match figures.advice {
      :timeouts(tree, headroom) => <Offer tree={tree} headroom={headroom}/>
      :conflict(least, locks) => <Conflict least={least} locks={locks}/>
    }
    <Remedies/>
  </div>
  <BudgetTable/>
}

view Findings() {
  short = figures.too_short.size
  worst = workspace.plan.tree.call.worst_wait()
  over = worst - workspace.plan.deadline

  <section class="findings">
    <h3>
      if figures.problem_count == 0 { "Your timeouts fit" } else { "Your timeouts don't fit" }
    </h3>
    <p>
      if short == 0 {
        "Each covers every retry and pause beneath it. "
      } else {
        "{short.with_noun("caller", "callers")} can give up while a healthy service is still working, or waiting for its own calls. "
      }
      "At worst the page takes {ms(worst)}, "
      if over > 0 {
        "which is {ms(over)} past the deadline."
      } else {
        "which is within the deadline."
      }
    </p>
  </section>
}

view Offer(tree: CallTree, headroom: Int) {
  live weakened = count_weakened(workspace.plan.tree, tree, workspace.plan.deadline)
  (deadline, step) = (workspace.plan.deadline, workspace.plan.round_to)
  request = simulate(tree, workspace.plan.faults)
  shopper = judge(request, deadline)
  abandoned = tally_calls(request, deadline).values().sum(tally => tally.abandoned)
  is_in_use = tree == workspace.plan.tree

  <section class="offer">
    <h3>"A proposal for {ms(deadline)}"</h3>
    <p>
      "Every service{scope_words(tree)} gets at least "
      <b>{headroom_words(headroom)}</b>
      " its usual time{or_slowest_words(tree)}, plus room for each retry, pause and fallback beneath it."
      if step > 1 {
        " Each timeout that's picked is rounded up, in steps of {ms(step)}."
      }
      if tree.has_locks() {
        " Locked timeouts are kept, and each one's row has the multiple inside it."
      }
    </p>
    <p>
      "With the services as marked, the shopper then {outcome_words(shopper.outcome)} after {ms(shopper.waited)}. "
      "That takes {count_attempts(request, :everything).with_noun("attempt", "attempts")}, with {abandoned.with_commas()} left running."
    </p>
    <div class="decision">
      <button class="primary" disabled={is_in_use} on.click={use_proposal()}>
        if is_in_use { "These are in use" } else { "Use these timeouts" }
      </button>
      if @weakened > 0 {
        <p class="weakened">
          "{@weakened.with_noun("service", "services")} would tolerate less than now. See Weak spots."
        </p>
      }
    </div>
  </section>
}

// A press first stores what's being typed, so this reads the proposal afresh, and doesn't take the
// one that was drawn.
fn use_proposal() { workspace.set_tree(figures.proposed_tree else return) }

view Conflict(least: Int, locks: [Misfit]) {
  deadline = workspace.plan.deadline

  <section class="conflict">
    if least > deadline {
      <h3>"Conflict: no timeouts{in_steps_words()} fit {ms(deadline)}"</h3>
      <Overrun least={least}/>
    } else {
      <h3>"Conflict: {locks.size.with_noun("lock is", "locks are")} too short"</h3>
    }
    if not locks.is_empty() { <ShortLocks locks={locks}/> }
    if figures.finer_step is not none {
      <p class="by-rounding">"It's only the rounding that doesn't fit. A finer step would."</p>
    }
  </section>
}

view Overrun(least: Int) {
  tree = workspace.plan.tree
  step = workspace.plan.round_to
  costs = where_time_goes(tree, step)

  <p>
    "Even if each service gets just its usual time{or_slowest_words(tree)}{if step > 1 { ", rounded up" } else { "" }}, all the attempts, pauses and fallbacks need "
    <b>{ms(least)}</b>
    if tree.has_locks() { ", with each locked call counted whole" }
    ". That's {ms(least - workspace.plan.deadline)} too long."
  </p>
  <p>
    "These take the most, with their own work, {if step > 1 { "rounding, " } else { "" }}pauses and fallbacks:"
  </p>
  <ol class="spending">
    for item in costs[..min(costs.size, 5)] key item.call.id {
      <li>
        <span>
          if item.call.is_locked { <LockMark/> }
          {item.call.name} <span class="muted">
            ", {item.attempts.with_noun("attempt", "attempts")}"
          </span>
        </span>
        <Gauge part={item.time} whole={least} is_over>{ms(item.time)}</Gauge>
      </li>
    }
  </ol>
}

view ShortLocks(locks: [Misfit]) {
  <p>
    "A lock has to cover its service and the calls beneath it{in_steps_words()}. Even at 1.00×:"
  </p>
  <ul class="short-locks">
    for lock in locks key lock.call.id {
      <li>
        "“{lock.call.name}” needs "
        <b>{ms(lock.needed)}</b>
        ", and is locked at {ms(lock.call.timeout)}."
      </li>
    }
  </ul>
}

fn in_steps_words() -> Text {
  if workspace.plan.round_to > 1 { " in steps of {ms(workspace.plan.round_to)}" } else { "" }
}

fn or_slowest_words(tree: CallTree) -> Str {
  has_slowest = tree.calls().any(call => call.slowest_work is not none)
  if has_slowest { ", or its slowest normal work if that's more" } else { "" }
}
