// A field whose type has the upper limit would only say "This isn't valid" of a longer time. So a
// time's field has one of these types, and its handler checks that limit. The field's `max` is for
// a number that's too large to read at all.
import widgets/toasts
import ../rules/calls { max_millis }
import ./words { ms }

pub type TypedMillis = Int where it >= 0
pub type TypedTimeout = Int where it >= 1

// Returns false if the time is too long, and says so.
pub fn check_time(field: Str, time: Int) -> Bool {
  if time <= max_millis { return true }

  toasts.show("{field}: The most is {ms(max_millis)}.", kind: :warning)
  false
}
