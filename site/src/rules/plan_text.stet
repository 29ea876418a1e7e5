// A plan as JSON, for the browser's storage and for files.
import json
import scan
import ./editing { Refusal, is_within_limits }
import ./plan { Plan, check_plan, is_called, prune_faults }
import ./spelling { match_services, service_marked_twice }
import ./wording { quoted_names }

// The reason is a whole sentence.
pub data Unreadable { reason: Text }

pub fn write_plan(plan: Plan) -> Text {
  json.encode_deep(plan) catch _ { panic("a plan's depth is limited") }
}

// Reads a file. A fault on a service that nothing calls is probably misspelled, so it's refused. So
// is a second mark on one service, since only one could be kept.
pub fn read_plan(text: Str) -> Plan {
  claim if succeeds {
    is_within_limits(result.tree) and result.tree.call.need == :required
  }

  claim if succeeds {
    every service, _ in result.faults { is_called(result.tree, service) }
  }

  written = decode_plan(text)
  if service_marked_twice(written.tree, written.faults) is some(service) {
    fail Unreadable { reason: "It marks “{service}” more than once." }
  }

  plan = tidy_or_refuse(written)
  lost = prune_faults(plan).lost
  if lost.is_empty() { return plan }

  faults = if lost.size == 1 { "a fault" } else { "faults" }
  fail Unreadable { reason: "It has {faults} on {quoted_names(lost)}, which nothing calls." }
}

// Reads the browser's save, which can't be mended by hand as a file can. So it isn't refused for a
// fault that nothing calls, which the workspace drops with a warning, or for two marks on one
// service, of which the last is kept.
pub fn read_saved_plan(text: Str) -> Plan? {
  tidy_or_refuse(decode_plan(text)) catch Unreadable(_) { return none }
}

fn decode_plan(text: Str) -> Plan {
  json.decode_strict<Plan>(text) catch error {
    fail Unreadable { reason: json_sentence(error, text) }
  }
}

// Matches the spellings of a plan's services and makes its ids distinct, or refuses the plan if it
// breaks a rule of `check_plan`.
fn tidy_or_refuse(take plan: Plan) -> Plan {
  claim if succeeds {
    is_within_limits(result.tree) and result.tree.call.need == :required
  }

  match_services(edit plan.tree, edit plan.faults)
  check_plan(plan) catch Refusal(refusal) { fail Unreadable { reason: refusal.reason } }

  // A file that was written by hand may leave out its ids, or repeat them.
  calls = plan.tree.calls()
  if Set.of(calls.map(call => call.id)).size < calls.size { plan.tree.number_calls() }
  plan
}

// Most of the JSON reader's reasons are phrases that follow a name, such as "is needed". Only their
// wording tells the others apart.
fn json_sentence(error: json.Error, text: Str) -> Text {
  if error.cause == :too_deep { return Refusal.too_deep.reason }
  if error.cause == :not_json {
    return syntax_sentence(text, error.offset else panic("a syntax error has a place"))
  }

  reason = "{error.reason}"
  if reason.cut_text("isn't allowed here").1 is some(hint) {
    return "A plan has no field “{error.path}”{if hint.is_empty() { "." } else { hint }}"
  }

  subject = if error.path.is_empty() { "plan" } else { "field “{error.path}”" }
  if reason.strip_prefix("its name ") is some(rest) { return "The name of the {subject} {rest}." }

  "The {subject} {reason}."
}

fn syntax_sentence(text: Str, offset: Size) -> Text {
  if text.is_blank() { return "It is empty." }
  if offset == text.size or ends_in_part_of_a_value(text, offset) {
    return "It isn't complete JSON, since it ends too soon."
  }

  place = scan.position(text, offset)
  "It isn't valid JSON at line {place.line}, column {place.column}."
}

// If the text ends partway through one of these words, the reader points to where the word begins.
fn ends_in_part_of_a_value(text: [u8], offset: Size) -> Bool {
  text[..offset].trim().ends_with(":")
    and ["true", "false", "null"].any(word => word.bytes.starts_with(text[offset..]))
}
