// Everything that the engineer enters.
import json { Json }
import ./calls { CallTree, Timeout }
import ./health { Faults, Health }

pub type Traffic = Int where 1 <= it <= 1_000_000, "must be from 1 to 1,000,000"

pub data Plan {
  // How long the shopper waits before leaving.
  deadline: Timeout,
  // Shoppers' requests each second.
  traffic: Traffic = 200,
  faults: Faults = Map(),
  tree: CallTree,
}

pub Plan is Json

pub fn Plan.set_health(edit self, service: Str, health: Health) {
  if health == :healthy { _ = @faults.swap_remove(service) } else { @faults[service] = health }
}

// A fault on a service that nothing calls could be neither seen nor healed.
pub fn Plan.forget_uncalled_services(edit self) {
  services = @tree.services()
  @faults.retain((service, _) => services.has(service))
}
