// The fields for a time in milliseconds, one for each type of time. They show what they're given,
// and only hand on an entry that's in range.
import widgets/toasts
import ../rules/calls { Millis, Timeout, max_millis }
import ./words { ms }

// A field whose type has the upper limit would only say "This isn't valid" of a longer time. So an
// entry is read as one of these types, and `check_time` then checks that limit.
type TypedMillis = Int where it >= 0
type TypedTimeout = Int where it >= 1

pub view MillisField(label: Str, time: Millis, on.change: Millis) {
  <Field
    label={label}
    min="0"
    value={TypedMillis(time)}
    on.change={if check_time(label, value) { on.change(value) }}
  />
}

// A blank is none.
pub view OptionalMillisField(label: Str, placeholder: Str, time: Millis?, on.change: Millis?) {
  <Field
    label={label}
    min="0"
    placeholder={placeholder}
    value={time.map(it => TypedMillis(it))}
    on.change={if check_time(label, value else 0) { on.change(value.map(it => Millis(it))) }}
  />
}

pub view TimeoutField(label: Str, time: Timeout, is_inline: Bool = false, on.change: Timeout) {
  <Field
    label={label}
    is_inline={is_inline}
    min="1"
    value={TypedTimeout(time)}
    on.change={if check_time(label, value) { on.change(value) }}
  />
}

// The `max` is for a number that's too large to read at all.
view Field(label: Str, is_inline: Bool = false, ...input) {
  <label class.inline={is_inline}>{label} <input type="number" max={max_millis} .../></label>
}

// Returns false if the time is too long, and says so.
fn check_time(label: Str, time: Int) -> Bool {
  if time <= max_millis { return true }

  toasts.show("{label}: The most is {ms(max_millis)}.", kind: :warning)
  false
}
