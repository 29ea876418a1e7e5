import icons { Icon }
import widgets/tooltips
import ./views/services { Services }
import ./views/summary { Summary }
import ./views/timeline { Timeline }

view Page() {
  <div class="app">
    <header class="top">
      <h1><Icon name={icons.chart_no_axes_gantt}/>"Timeouts Down the Call Tree"</h1>
    </header>
    <main>
      <Summary/>
      <div><Timeline/></div>
    </main>
    <Services/>
    <tooltips.Tooltips/>
  </div>
}
