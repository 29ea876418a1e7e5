// The steps that a proposal can round its timeouts to, in milliseconds.

pub type Step = Int where it is 1 | 5 | 10 | 25 | 50 | 100, "must be 1, 5, 10, 25, 50 or 100 ms"

pub const steps: List<Step> = [1, 5, 10, 25, 50, 100]

// The list has every step, from the finest up.
expect steps.map(step => Int(step))
  == List.filled_by(1000, n => Int(n)).filter(n => Step.of(n) is not none)

// A time that falls on a step stays as it is.
pub fn round_up(time: Int, step: Step) -> Int {
  proved require time >= 0
  claim result == rounded_up(time, step)

  // Finding the ways out rounds each call hundreds of times, so it pays to skip the division.
  if step == 1 { time } else { time.ceil_div(step) * step }
}

// The first whole number of steps that's no shorter than the time.
pub spec fn rounded_up(time: Int, step: Step) -> Int {
  require time >= 0
  claim result % step == 0 and time <= result < time + step

  if time % step == 0 { time } else { time - time % step + step }
}

test round_up {
  0, 25       => 0
  1, 25       => 25
  25, 25      => 25
  26, 25      => 50
  17, 1       => 17
  59_901, 100 => 60_000
}
