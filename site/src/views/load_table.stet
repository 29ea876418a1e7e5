// The load on each service, now and with the proposed timeouts.
import fields
import icons { Icon }
import extra/data_table { Query, column }
import ../rules/attempts { count_attempts }
import ../rules/calls { max_calls }
import ../rules/health { health_of }
import ../rules/load { Load, loads }
import ../rules/plan { Plan }
import ../workspace
import ../workspace/figures
import ./gauge { Gauge }
import ./words { average_words, health_words }

data LoadRow { service: Text, usual: Int, now: Load, proposed: Load }
pub LoadRow is fields.Fields

fn load_rows() -> List<LoadRow> {
  proposed = loads(Plan { ..workspace.plan, tree: figures.proposed_tree else workspace.plan.tree })
  loads(workspace.plan).map((service, now) => LoadRow {
    service,
    usual: count_attempts(figures.healthy_request, :service(service)),
    now,
    proposed: proposed.get(service) else panic("a proposal has the same services"),
  })
}

pub view LoadTable() {
  var query = Query { page_size: max_calls }
  live rows = load_rows()
  live most = @rows.map(row => row.now.attempts).max() else panic("there's always a top call")
  live columns = [
    column("service", "Service"),
    column("usual", "When healthy", numeric: true),
    column("now.attempts", "Attempts", numeric: true),
    column("now.per_second", "Per second", numeric: true),
    column("now.in_flight_thousandths", "In flight", numeric: true),
    column("now.wasted_percent", "Wasted", numeric: true),
  ]
  live table = data_table.table(
    @rows,
    row => row.service,
    @columns,
    @query,
    default_sort: "-now.attempts",
    on.query: @query = value,
  )

  <div class="load-intro">
    <p>
      "Attempts are for one shopper. “In flight” is how many a service holds at once, on average, and “wasted” is the part of that time for which nobody is waiting. "
      if figures.proposed_tree is none {
        "There's a conflict, so there are no proposed timeouts to compare with."
      } else {
        "An arrow → shows each figure that the proposed timeouts would change, as "
        <span class="proposed rise">"a rise" <Icon name={icons.arrow_up}/></span>
        " or "
        <span class="proposed">"a fall" <Icon name={icons.arrow_down}/></span>
        "."
      }
    </p>
    <label class="inline">
      "Shoppers a second"
      <input
        type="number"
        min="1"
        value={workspace.plan.traffic}
        on.change={workspace.set_traffic(value)}
      />
    </label>
  </div>
  if workspace.plan.faults.any((_, health) => health == :hung) {
    <p class="alert warning assumption">
      "These figures assume that a hung service lets go at the timeout, so the real ones could be higher."
    </p>
  }
  <data_table.Table table={@table} label="Load" class="load">
    view cell(row, field) {
      match field {
        "service" => <ServiceName service={row.service}/>
        "usual" => "{row.usual.with_commas()}"
        "now.attempts" => <Gauge
          part={row.now.attempts}
          whole={@most}
          is_over={row.now.attempts > row.usual}
        >
          <Figure row={row} field={field}/>
        </Gauge>
        else => <Figure row={row} field={field}/>
      }
    }
  </data_table.Table>
}

view ServiceName(service: Str) {
  health = health_of(workspace.plan.faults, service)

  <span>
    {service}
    if health != :healthy { " " <span class="tag fault">{health_words(health)}</span> }
  </span>
}

view Figure(row: LoadRow, field: Str) {
  now = figure_words(row.now, field)
  proposed = figure_words(row.proposed, field)
  rises = is_rise(row.now, row.proposed, field)

  <span>
    {now}
    if proposed != now {
      <span class="proposed" class.rise={rises}>
        " → {proposed}"
        <span role="img" aria-label={if rises { "A rise" } else { "A fall" }}>
          if rises { <Icon name={icons.arrow_up}/> } else { <Icon name={icons.arrow_down}/> }
        </span>
      </span>
    }
  </span>
}

fn is_rise(now: Load, proposed: Load, field: Str) -> Bool {
  match field {
    "now.attempts" => proposed.attempts > now.attempts
    "now.per_second" => proposed.per_second > now.per_second
    "now.in_flight_thousandths" => proposed.in_flight_thousandths > now.in_flight_thousandths
    else => proposed.wasted_percent > now.wasted_percent
  }
}

fn figure_words(load: Load, field: Str) -> Text {
  match field {
    "now.attempts" => load.attempts.with_commas()
    "now.per_second" => load.per_second.with_commas()
    "now.in_flight_thousandths" => average_words(load.in_flight_thousandths)
    else => "{load.wasted_percent.to_fixed(0)}%"
  }
}
