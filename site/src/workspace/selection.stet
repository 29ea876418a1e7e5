// The call whose form is open.
import ../rules/calls { CallTree }
import ../rules/editing
import ../workspace

var id: Int? = none

// The call, with all that's beneath it. It's none while the plan has no call with that id.
pub live tree: CallTree? = if @id is some(id) {
  editing.find(workspace.plan.tree, id)
} else {
  none
}

pub fn select(id: Int?) { @id = id }
