// What the shopper gets, why, and what it cost.
import icons { Icon }
import ../rules/attempts { count_attempts }
import ../rules/calls { Call }
import ../rules/trail { Link, trail }
import ../rules/verdict { Outcome }
import ../workspace
import ../workspace/figures
import ./words { ending_words, ms, outcome_words }

pub view Summary() {
  shopper = figures.shopper

  <section class="summary outcome-{shopper.outcome.name}" aria-label="What the shopper gets">
    <div class="verdict">
      <OutcomeIcon outcome={shopper.outcome}/>
      <div>
        <h2 aria-live="polite">
          "The shopper {outcome_words(shopper.outcome)} after {ms(shopper.waited)}"
        </h2>
        <Trail/>
        for call in shopper.missing { <p class="missing">{loss_words(call)}</p> }
      </div>
    </div>
    <Costs/>
  </section>
}

view OutcomeIcon(outcome: Outcome) {
  match outcome {
    :complete => <Icon name={icons.circle_check}/>
    :partial => <Icon name={icons.circle_dot_dashed}/>
    :error => <Icon name={icons.circle_x}/>
    :gave_up => <Icon name={icons.hourglass}/>
  }
}

view Trail() {
  links = trail(workspace.plan.tree, figures.request, workspace.plan.deadline)

  if links.is_empty() and figures.shopper.outcome == :gave_up {
    <p class="trail">"Nothing fails, but the page takes {ms(figures.request.waited())}."</p>
  } else if links.is_empty() {
    <p class="trail">"Every call is answered at its first attempt."</p>
  } else {
    <ol class="trail" aria-label="The way down to the trouble">
      for link in links key link.call.id {
        <li><b>{link.call.name}</b>" {link_words(link)}"</li>
      }
    </ol>
  }
}

fn link_words(link: Link) -> Text {
  ending = if link.ending == :answered {
    "took {ms(link.attempt_wait)}"
  } else {
    Text(ending_words(link.ending))
  }

  :misses_deadline(time, mention) = link.blame else return ending
  match mention {
    :left_out => ending
    :in_place_of_ending => "would take {ms(time)} even with all mended beneath it"
    :beside_ending => "{ending}, and would take {ms(time)}"
  }
}

fn loss_words(call: Call) -> Text {
  if call.need == :optional { return "The page goes without “{call.name}”." }

  substitute = if call.fallback_name.is_blank() { "a fallback" } else { call.fallback_name[..] }
  "The page uses {substitute} in place of “{call.name}”."
}

view Costs() {
  attempts = count_attempts(figures.request, :everything)
  usual = count_attempts(figures.healthy_request, :everything)
  tallies = figures.tallies.values()
  abandoned = tallies.sum(tally => tally.abandoned)
  overrun = figures.work_ends_at - figures.shopper.waited

  <dl class="costs">
    <div>
      <dt>"Attempts"</dt>
      <dd>{attempts.with_commas()}</dd>
      <dd>"{usual.with_commas()} when healthy"</dd>
    </div>
    <div class.wasteful={abandoned > 0}>
      <dt>"Left running"</dt>
      <dd>{abandoned.with_commas()}</dd>
      <dd>"{tallies.sum(tally => tally.sent_late).with_commas()} sent too late"</dd>
    </div>
    <div>
      <dt>"Work ends at"</dt>
      <dd>{ms(figures.work_ends_at)}</dd>
      <dd>
        if overrun > 0 { "{ms(overrun)} after the shopper" } else { "with the shopper's wait" }
      </dd>
    </div>
  </dl>
}
