import icons { Icon }
import widgets/shortcuts
import widgets/tabs
import widgets/toasts
import widgets/tooltips
import ./rules/wording { lost_fault_words }
import ./views/commands { CommandButtons, Help }
import ./views/inspector { Inspector }
import ./views/load_table { LoadTable }
import ./views/plan_menu { PlanMenu, ReplaceQuestion }
import ./views/services { Services }
import ./views/summary { Summary }
import ./views/time_fields { TimeoutField }
import ./views/timeline { Timeline }
import ./views/timeouts { Timeouts }
import ./views/weak_spots_table { WeakSpotsTable }
import ./workspace
import ./workspace/figures
import ./workspace/selection

table Report | label: Str {
  timeline   | "Timeline"
  timeouts   | "Timeouts"
  load       | "Load"
  weak_spots | "Weak spots"
}

view Page() {
  var keys = shortcuts.Listener()

  <div
    class="app"
    on.keydown={if @keys.press(event, commands.all) is some(command) { commands.run(command) }}
  >
    <header class="top">
      <h1><Icon name={icons.chart_no_axes_gantt}/>"Timeouts Down the Call Tree"</h1>
      <p class="tagline">"How retries multiply, and where callers give up too soon"</p>
      <PlanMenu/>
      <CommandButtons/>
    </header>
    <main>
      if workspace.is_save_unreadable {
        <p class="alert warning">"Your saved plan couldn't be read, so this is the example."</p>
      }
      if lost_fault_words(workspace.faults_lost_from_save) is some(words) {
        <p class="alert warning">{words}</p>
      }
      <Summary/>
      <Reports/>
    </main>
    if selection.tree is some(tree) {
      <Inspector key={tree.call.id} tree={tree}/>
    } else {
      <Services/>
    }
    <Help/>
    <ReplaceQuestion/>
    <tooltips.Tooltips/>
    <toasts.ToastList/>
  </div>
}

view Reports() {
  var shown = Report.timeline

  <div class="switcher">
    <tabs.Tabs
      id="reports"
      aria-label="Reports"
      items={Report.all}
      selected={@shown}
      on.select={@shown = value}
    >
      view label(report) {
        <span>{report.label}</span>
        if report == :timeouts { <TimeoutsTag/> }
      }
    </tabs.Tabs>
    <TimeoutField
      label="Deadline (ms)"
      is_inline
      time={workspace.plan.deadline}
      on.change={workspace.set_deadline(value)}
    />
  </div>
  <tabs.Panel id="reports">
    match @shown {
      :timeline => <Timeline/>
      :timeouts => <Timeouts/>
      :load => <LoadTable/>
      :weak_spots => <WeakSpotsTable/>
    }
  </tabs.Panel>
}

view TimeoutsTag() {
  if figures.advice is :conflict(_, _) {
    <span class="tag fault">"conflict"</span>
  } else if figures.problem_count > 0 {
    <span class="tag short">{figures.problem_count.with_noun("problem", "problems")}</span>
  }
}
