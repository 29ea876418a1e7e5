// The plan that's open, and what follows from it. Other files change it only through this one.
import ./rules/examples
import ./rules/run { simulate }
import ./rules/verdict { judge }
import ./rules/waste { quiet_at }

pub var plan = examples.checkout()

pub live request = simulate(@plan.tree, @plan.faults)
pub live shopper = judge(@request, @plan.deadline)
pub live work_ends_at = quiet_at(@request)
