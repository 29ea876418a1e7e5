// The wording that several views share.
import ../rules/calls { Call }
import ../rules/health { Health }
import ../rules/run { Ending }
import ../rules/verdict { Outcome }

pub fn ms(time: Int) -> Text { "{time.with_commas()} ms" }

pub table ending_words(ending: Ending) -> Str {
  :answered  => "answered"
  :failed    => "failed"
  :refused   => "refused"
  :timed_out => "timed out"
}

pub table outcome_words(outcome: Outcome) -> Str {
  :complete => "gets the whole page"
  :partial  => "gets a reduced page"
  :error    => "gets an error"
  :gave_up  => "leaves with nothing"
}

pub fn health_words(health: Health) -> Text {
  match health {
    :healthy => "healthy"
    :slow(times) => "{times}× slow"
    :down => "down"
    :hung => "hung"
  }
}

// A call's timeout and its most attempts, as in "3 × 150 ms".
pub fn limit_words(call: Call) -> Text {
  if call.retries == 0 { ms(call.timeout) } else { "{call.retries + 1} × {ms(call.timeout)}" }
}

pub fn headroom_words(percent: Int) -> Text { "{percent / 100}.{(percent % 100).zero_pad(2)}×" }
