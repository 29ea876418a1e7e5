import icons { Icon }
import widgets/tooltips
import ./views/timeline { Timeline }

view Page() {
  <div class="app">
    <header class="top">
      <h1><Icon name={icons.chart_no_axes_gantt}/>"Timeouts Down the Call Tree"</h1>
    </header>
    <main>
      <Timeline/>
    </main>
    <tooltips.Tooltips/>
  </div>
}
