// Everything that the engineer enters.
import json { Json }
import ./calls { Call, CallTree, Timeout, outline }
import ./editing { Refusal, check_limits, is_within_limits }
import ./health { Faults, Health, mark }
import ./rounding { Step }
import ./spelling { is_alone_on, service_key }

pub type Traffic = Int where 1 <= it <= 1_000_000, "must be from 1 to 1,000,000"

pub data Plan {
  // How long the shopper waits before leaving.
  deadline: Timeout,
  // Each timeout that a proposal picks is a whole number of these.
  round_to: Step = 1,
  // Shoppers' requests each second.
  traffic: Traffic = 200,
  faults: Faults = Map(),
  tree: CallTree,
}

pub Plan is Json

// Both an edit and a plan that's read have to pass this, so the page never saves what it can't
// open.
pub fn check_plan(plan: Plan) {
  claim if succeeds {
    is_within_limits(plan.tree) and plan.tree.call.need == :required
  }

  check_limits(plan.tree)
  if plan.tree.call.need != :required { fail Refusal.optional_top }
  if plan.tree.calls().any(call => call.name.is_blank() or call.service.is_blank()) {
    fail Refusal.unnamed
  }
}

pub fn Plan.set_health(edit self, service: Str, health: Health) {
  mark(edit @faults, service, health)
}

// Replaces the call that has this one's id. If that's its service's only call, and no other call
// has the new service, then the service is being renamed, and keeps its fault.
pub fn Plan.update_call(edit self, call: Call) {
  // Every other call's service stays as it's marked.
  claim every other in outline(old @tree) {
    other.id == call.id or @faults.get(other.service) == (old @faults).get(other.service)
  }

  // A fault moves just when no other call has either name.
  claim if editing.find(old @tree, call.id) is some(found) {
    names = [service_key(found.call.service), service_key(call.service)]
    is_shared = any other in outline(old @tree) {
      other.id != call.id and names.has(service_key(other.service))
    }

    if not is_shared and (old @faults).get(found.call.service) is some(health) {
      @faults.get(call.service) == health
    } else {
      @faults == old @faults
    }
  }

  before = copy (editing.find(@tree, call.id)?.call.service else return)
  is_renamed = call.service != before
    and is_alone_on(@tree, call.id, before)
    and is_alone_on(@tree, call.id, call.service)

  editing.update(edit @tree, call)
  if is_renamed and @faults.swap_remove(before) is some(health) { @faults[call.service] = health }
}

pub spec fn is_called(tree: CallTree, service: Str) -> Bool {
  any call in outline(tree) { call.service == service }
}

// A plan, and the services whose faults it lost for want of a caller.
pub data Pruned { plan: Plan, lost: List<Text> = [] }

// Takes out each fault on a service that nothing calls, since it could be neither seen nor healed.
pub fn prune_faults(plan: Plan) -> Pruned {
  // No fault goes without being named, and none goes that a call would meet.
  claim every service, health in plan.faults {
    result.plan.faults.get(service) == health or result.lost.has(service)
  }

  claim every call in outline(plan.tree) {
    result.plan.faults.get(call.service) == plan.faults.get(call.service)
  }

  claim every service: Text {
    result.lost.has(service) == (plan.faults.has(service) and not is_called(plan.tree, service))
  }

  claim every service, _ in result.plan.faults { is_called(plan.tree, service) }
  claim identical(result.plan, Plan { ..plan, faults: result.plan.faults })

  services = plan.tree.services()
  Pruned {
    plan: Plan { ..plan, faults: plan.faults.filter((service, _) => services.has(service)) },
    lost: plan.faults.keys().filter(service => not services.has(service)),
  }
}
