// The plan that's open, and what follows from it. Other files change it only through this one.
import ./rules/calls { Timeout }
import ./rules/examples
import ./rules/health { Faults, Health }
import ./rules/run { simulate }
import ./rules/verdict { judge }
import ./rules/waste { quiet_at, tally_calls }

pub var plan = examples.checkout()

pub live request = simulate(@plan.tree, @plan.faults)
pub live healthy_request = simulate(@plan.tree, Faults())
pub live tallies = tally_calls(@request, @plan.deadline)
pub live shopper = judge(@request, @plan.deadline)
pub live work_ends_at = quiet_at(@request)

pub fn set_health(service: Str, health: Health) { @plan.set_health(service, health) }
pub fn set_faults(faults: Faults) { @plan.faults = faults }
pub fn set_deadline(deadline: Timeout) { @plan.deadline = deadline }
