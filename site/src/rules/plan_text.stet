// A plan as JSON, for the browser's storage and for files.
import json
import ./editing { Refusal, check_limits, is_within_limits }
import ./plan { Plan }

pub data Unreadable { reason: Text }

pub fn write_plan(plan: Plan) -> Text {
  json.encode_deep(plan) catch _ { panic("a plan's depth is limited") }
}

pub fn read_plan(text: Str) -> Plan {
  claim if succeeds {
    is_within_limits(result.tree) and result.tree.call.need == :required
  }

  var plan = json.decode<Plan>(text) catch error { fail Unreadable { reason: "{error}" } }
  check_limits(plan.tree) catch Refusal(refusal) { fail Unreadable { reason: refusal.reason } }

  calls = plan.tree.calls()
  if calls.any(call => call.name.is_blank() or call.service.is_blank()) {
    fail Unreadable { reason: "Every call needs a name and a service." }
  }

  if plan.tree.call.need != :required {
    fail Unreadable { reason: "The top call has to be required." }
  }

  // A file that was written by hand may leave out its ids, or repeat them.
  if Set.of(calls.map(call => call.id)).size < calls.size { plan.tree.number_calls() }
  plan.forget_uncalled_services()
  plan
}

pub fn try_read_plan(text: Str) -> Plan? {
  read_plan(text) catch Unreadable(_) { return none }
}
