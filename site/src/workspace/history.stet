// The plans that Undo and Redo go through. This only remembers them, and the workspace saves them.
import extra/undo { History }
import ../rules/plan { Plan }

// A plan as a change left it. It keeps the faults that the change lost, for Redo to name again.
pub data Version { plan: Plan, lost_faults: List<Text> }

var versions = History<Version>.new(max_steps: 200)

// The faults that were lost by the change that led to the open plan.
var latest_lost_faults = List<Text>()

// The service whose slider made the latest change, so that a whole slide is undone at once.
var latest_slider: Text? = none

pub live can_undo = @versions.can_undo()
pub live can_redo = @versions.can_redo()

// Notes a change to the plan `before`. `slider` is the service whose slider made it, if any did.
pub fn record(before: Plan, lost_faults: [Text], slider: Text?) {
  is_same_slide = slider is not none and slider == @latest_slider
  if not is_same_slide { @versions.record(as_version(before)) }

  @latest_lost_faults = lost_faults
  @latest_slider = slider
}

// Returns the version before the open plan, or none if there's nothing to undo.
pub fn step_back(open: Plan) -> Version? {
  var version = as_version(open)
  if @versions.undo(edit version) { arrive_at(version) } else { none }
}

// Returns the version after the open plan, or none if there's nothing to redo.
pub fn step_forward(open: Plan) -> Version? {
  var version = as_version(open)
  if @versions.redo(edit version) { arrive_at(version) } else { none }
}

pub fn forget() {
  @versions.clear()
  @latest_slider = none
}

fn as_version(open: Plan) -> Version { Version { plan: open, lost_faults: @latest_lost_faults } }

fn arrive_at(take version: Version) -> Version {
  @latest_lost_faults = version.lost_faults
  @latest_slider = none
  version
}
