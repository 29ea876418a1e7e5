// The wording of lost faults. It isn't with the views, since the reader of files shares some of it.

// It's none if no service has lost its fault.
pub fn lost_fault_words(services: [Text]) -> Text? {
  if services.is_empty() { return none }

  faults = if services.size == 1 { "its fault is" } else { "their faults are" }
  "Nothing calls {quoted_names(services)} now, so {faults} gone."
}

// As in “A”, “B” and “C”.
pub fn quoted_names(names: [Text]) -> Text {
  quoted = names.map(name => "“{name}”")
  if quoted.size < 2 { return quoted.join("") }

  "{quoted[..quoted.size - 1].join(", ")} and {quoted[quoted.size - 1]}"
}
