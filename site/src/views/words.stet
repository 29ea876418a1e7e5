// The wording that several views share.
import ../rules/bars { Bar }
import ../rules/calls { Call, CallTree }
import ../rules/health { Health }
import ../rules/run { Ending, Run }
import ../rules/verdict { Outcome }

pub fn ms(time: Int) -> Text { "{time.with_commas()} ms" }

pub table ending_words(ending: Ending) -> Str {
  :answered  => "answered"
  :failed    => "failed"
  :refused   => "refused"
  :timed_out => "timed out"
}

pub table outcome_words(outcome: Outcome) -> Str {
  :complete => "gets the whole page"
  :partial  => "gets a reduced page"
  :error    => "gets an error"
  :gave_up  => "leaves with nothing"
}

pub fn health_words(health: Health) -> Text {
  match health {
    :healthy => "healthy"
    :slow(times) => "{times}× slow"
    :down => "down"
    :hung => "hung"
  }
}

pub fn attempt_words(bar: Bar, run: Run) -> Text {
  name = if bar.retry == 0 { "First attempt" } else { "Retry {bar.retry}" }
  story =
    "{name}, sent at {ms(bar.start)}, {ending_words(run.ending)} after {ms(run.attempt_wait())}."
  if bar.wanted_until < bar.start {
    "{story} A caller above had already left."
  } else if bar.wanted_until < bar.end {
    "{story} It runs on for {ms(bar.end - bar.wanted_until)} after a caller has left."
  } else {
    story
  }
}

// A call's timeout and its most attempts, as in "3 × 150 ms".
pub fn limit_words(call: Call) -> Text {
  if call.retries == 0 { ms(call.timeout) } else { "{call.retries + 1} × {ms(call.timeout)}" }
}

pub fn headroom_words(percent: Int) -> Text { "{percent / 100}.{(percent % 100).zero_pad(2)}×" }

// Where a proposal's main multiple holds. It's empty if that's everywhere.
pub fn scope_words(tree: CallTree) -> Str {
  match (tree.call.is_locked, tree.children.any(child => child.has_locks())) {
    (false, false) => ""
    (false, true) => " outside the locks"
    (true, false) => " inside the top call's lock"
    (true, true) => " inside only the top call's lock"
  }
}

// An average has a decimal place until it reaches 100.
pub fn average_words(thousandths: i128) -> Text {
  tenths = (thousandths + 50) / 100
  if tenths < 1000 { return "{tenths / 10}.{tenths % 10}" }

  ((thousandths + 500) / 1000).text().with_commas()
}

test average_words {
  0         => "0.0"
  49        => "0.0"
  50        => "0.1"
  99_949    => "99.9"
  99_950    => "100"
  1_234_499 => "1,234"
  1_234_500 => "1,235"
}

// A time that's short enough for the axis.
pub fn tick_words(time: Int) -> Text {
  if time < 1000 { return ms(time) }

  (size, unit) = if time < 3_600_000 { (1000.0, "s") } else { (3_600_000.0, "h") }
  number = (F64(time) / size).to_fixed(if F64(time) < 100.0 * size { 1 } else { 0 })
  "{number.strip_suffix(".0") else number} {unit}"
}

expect [500, 1500, 20_000, 5_000_000].map(time => tick_words(time))
  == ["500 ms", "1.5 s", "20 s", "1.4 h"]
