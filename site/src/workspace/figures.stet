// What follows from the open plan, worked out once for all of the views that show it.
import ../rules/audit { Misfit, misfits }
import ../rules/bars { lay_out }
import ../rules/calls { CallTree }
import ../rules/health { Faults }
import ../rules/proposal { propose }
import ../rules/remedies
import ../rules/rounding { Step }
import ../rules/run { simulate }
import ../rules/verdict { judge }
import ../rules/waste { quiet_at, tally_calls }
import ../workspace

pub live request = simulate(workspace.plan.tree, workspace.plan.faults)
pub live healthy_request = simulate(workspace.plan.tree, Faults())
pub live tallies = tally_calls(@request, workspace.plan.deadline)
pub live tracks = lay_out(@request, workspace.plan.deadline)
pub live shopper = judge(@request, workspace.plan.deadline)
pub live work_ends_at = quiet_at(@request)

pub live too_short = misfits(workspace.plan.tree)

pub live problem_count = @too_short.size
  + if workspace.plan.tree.call.worst_wait() > workspace.plan.deadline { 1 } else { 0 }

pub live advice = propose(workspace.plan.tree, workspace.plan.deadline, workspace.plan.round_to)
pub live proposed_tree: CallTree? = if @advice is :timeouts(tree, _) { tree } else { none }
pub live short_locks: List<Misfit> = if @advice is :conflict(_, locks) { locks } else { [] }

// The step that would end the conflict, if it's only the rounding that doesn't fit.
pub live finer_step: Step? = if @advice is :conflict(_, _) {
  remedies.finer_step(workspace.plan.tree, workspace.plan.deadline, workspace.plan.round_to)
} else {
  none
}
