// The steps that a proposal can round its timeouts to, in milliseconds.

pub type Step = Int where it is 1 | 5 | 10 | 25 | 50 | 100, "must be 1, 5, 10, 25, 50 or 100 ms"

pub const steps: List<Step> = [1, 5, 10, 25, 50, 100]

// The list has every step, from the finest up.
expect steps.map(step => Int(step))
  == List.filled_by(1000, n => Int(n)).filter(n => Step.of(n) is not none)
