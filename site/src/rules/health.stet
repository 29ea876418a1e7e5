// How each service is faring. A fault lasts for the whole of the shopper's request.

pub type Slowdown = Int where 2 <= it <= 100, "must be from 2 to 100"

pub type Health =
  | healthy
  | slow(Slowdown)  // Its own work takes this many times as long.
  | down            // It refuses every attempt at once.
  | hung            // It takes every attempt, and never answers.

// A service that isn't in the map is healthy.
pub type Faults = Map<Text, Health>

pub fn health_of(faults: Faults, service: Str) -> Health {
  claim if faults.has(service) { faults.get(service) == result } else { result == :healthy }

  faults.get(service) else :healthy
}

pub fn mark(edit faults: Faults, service: Str, health: Health) {
  if health == :healthy { _ = faults.swap_remove(service) } else { faults[service] = health }
}
