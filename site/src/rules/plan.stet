// Everything that the engineer enters.
import json { Json }
import ./calls { Call, CallTree, Timeout }
import ./editing { Refusal, check_limits, is_within_limits, service_key }
import ./health { Faults, Health }

pub type Traffic = Int where 1 <= it <= 1_000_000, "must be from 1 to 1,000,000"

pub data Plan {
  // How long the shopper waits before leaving.
  deadline: Timeout,
  // Shoppers' requests each second.
  traffic: Traffic = 200,
  faults: Faults = Map(),
  tree: CallTree,
}

pub Plan is Json

// Both an edit and a plan that's read have to pass this, so the page never saves what it can't
// open.
pub fn check_plan(plan: Plan) {
  claim if succeeds {
    is_within_limits(plan.tree) and plan.tree.call.need == :required
  }

  check_limits(plan.tree)
  if plan.tree.call.need != :required { fail Refusal.optional_top }
  if plan.tree.calls().any(call => call.name.is_blank() or call.service.is_blank()) {
    fail Refusal.unnamed
  }
}

pub fn Plan.set_health(edit self, service: Str, health: Health) {
  if health == :healthy { _ = @faults.swap_remove(service) } else { @faults[service] = health }
}

// Replaces the call that has this one's id. If that's its service's only call, and no other call
// has the new service, then the service is being renamed, and keeps its fault.
pub fn Plan.update_call(edit self, call: Call) {
  before = copy (editing.find(@tree, call.id)?.call.service else return)
  is_renamed = call.service != before
    and editing.is_alone_on(@tree, call.id, before)
    and editing.is_alone_on(@tree, call.id, call.service)

  editing.update(edit @tree, call)
  if is_renamed and @faults.swap_remove(before) is some(health) { @faults[call.service] = health }
}

// The rules compare services by their exact names, so this spells each as its first call does.
pub fn Plan.match_services(edit self) {
  var spellings = Map<Text, Text>()
  respell(edit @tree, edit spellings)
  for service, health in replace(edit @faults, Faults()) {
    @set_health(spellings.get(service_key(service)) else service, health)
  }
}

fn respell(edit tree: CallTree, edit spellings: Map<Text, Text>) {
  tree.call.service = spellings.get_or_insert(service_key(tree.call.service), tree.call.service)
  for edit child in tree.children { respell(edit child, edit spellings) }
}

// A plan, and the services whose faults it lost for want of a caller.
pub data Pruned { plan: Plan, lost: List<Text> = [] }

// Takes out each fault on a service that nothing calls, since it could be neither seen nor healed.
pub fn prune_faults(plan: Plan) -> Pruned {
  services = plan.tree.services()
  Pruned {
    plan: Plan { ..plan, faults: plan.faults.filter((service, _) => services.has(service)) },
    lost: plan.faults.keys().filter(service => not services.has(service)),
  }
}

// As in “A”, “B” and “C”.
pub fn quoted_names(names: [Text]) -> Text {
  quoted = names.map(name => "“{name}”")
  if quoted.size < 2 { return quoted.join("") }

  "{quoted[..quoted.size - 1].join(", ")} and {quoted[quoted.size - 1]}"
}
