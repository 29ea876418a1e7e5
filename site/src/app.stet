import icons { Icon }
import widgets/toasts
import widgets/tooltips
import ./views/inspector { Inspector }
import ./views/services { Services }
import ./views/summary { Summary }
import ./views/timeline { Timeline }
import ./workspace

view Page() {
  <div class="app">
    <header class="top">
      <h1><Icon name={icons.chart_no_axes_gantt}/>"Timeouts Down the Call Tree"</h1>
    </header>
    <main>
      <Summary/>
      <div><Timeline/></div>
    </main>
    if workspace.selected is some(tree) {
      <Inspector key={tree.call.id} tree={tree}/>
    } else {
      <Services/>
    }
    <tooltips.Tooltips/>
    <toasts.ToastList/>
  </div>
}
