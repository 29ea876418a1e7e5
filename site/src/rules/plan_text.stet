// A plan as JSON, for the browser's storage and for files.
import json
import ./editing { Refusal, is_within_limits }
import ./plan { Plan, check_plan }

pub data Unreadable { reason: Text }

pub fn write_plan(plan: Plan) -> Text {
  json.encode_deep(plan) catch _ { panic("a plan's depth is limited") }
}

pub fn read_plan(text: Str) -> Plan {
  claim if succeeds {
    is_within_limits(result.tree) and result.tree.call.need == :required
  }

  var plan = json.decode_strict<Plan>(text) catch error {
    fail Unreadable { reason: error.public_message() }
  }

  plan.match_services()
  check_plan(plan) catch Refusal(refusal) { fail Unreadable { reason: refusal.reason } }

  // A file that was written by hand may leave out its ids, or repeat them.
  calls = plan.tree.calls()
  if Set.of(calls.map(call => call.id)).size < calls.size { plan.tree.number_calls() }
  plan
}

pub fn try_read_plan(text: Str) -> Plan? {
  read_plan(text) catch Unreadable(_) { return none }
}
