// A plan as JSON, for the browser's storage and for files.
import json
import ./editing { Refusal, is_within_limits }
import ./plan { Plan, check_plan, prune_faults, quoted_names }

pub data Unreadable { reason: Text }

pub fn write_plan(plan: Plan) -> Text {
  json.encode_deep(plan) catch _ { panic("a plan's depth is limited") }
}

// Reads a file. A fault on a service that nothing calls is probably misspelled, so it's refused.
pub fn read_plan(text: Str) -> Plan {
  claim if succeeds {
    is_within_limits(result.tree) and result.tree.call.need == :required
  }

  plan = decode_plan(text)
  lost = prune_faults(plan).lost
  if lost.is_empty() { return plan }

  faults = if lost.size == 1 { "a fault" } else { "faults" }
  fail Unreadable { reason: "It has {faults} on {quoted_names(lost)}, which nothing calls." }
}

// Reads the browser's save. That can't be mended as a file can, so such a fault is let through.
pub fn read_saved_plan(text: Str) -> Plan? {
  decode_plan(text) catch Unreadable(_) { return none }
}

fn decode_plan(text: Str) -> Plan {
  claim if succeeds {
    is_within_limits(result.tree) and result.tree.call.need == :required
  }

  var plan = json.decode_strict<Plan>(text) catch error {
    fail Unreadable { reason: error.public_message() }
  }

  plan.match_services()
  check_plan(plan) catch Refusal(refusal) { fail Unreadable { reason: refusal.reason } }

  // A file that was written by hand may leave out its ids, or repeat them.
  calls = plan.tree.calls()
  if Set.of(calls.map(call => call.id)).size < calls.size { plan.tree.number_calls() }
  plan
}
