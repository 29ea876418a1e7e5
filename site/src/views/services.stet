// The list of services, where each can be marked as slow, down or hung.
import ../rules/examples { Incident }
import ../rules/health { Faults, Health, Slowdown, health_of }
import ../workspace
import ./words { health_words }

table Choice | label: Str | health: Health | tip: Str {
  healthy    | "OK"       | :healthy       | "Takes its usual time"
  slow       | "Slow"     | :slow(10)      | "Its own work takes several times as long"
  down       | "Down"     | :down          | "Refuses every attempt, in 1 ms"
  hung       | "Hung"     | :hung          | "Takes every attempt, and never answers"
}

table choice_for(health: Health) -> Choice {
  :healthy => :healthy
  :slow(_) => :slow
  :down    => :down
  :hung    => :hung
}

pub view Services() {
  live services = workspace.plan.tree.services()

  <aside class="services" aria-label="Services">
    <header>
      <h2>"Break something"</h2>
      <button
        class="ghost small"
        disabled={workspace.plan.faults.is_empty()}
        on.click={workspace.set_faults(Faults())}
      >
        "Heal all"
      </button>
    </header>
    if Incident.all.all(incident => @services.has(incident.service)) { <Incidents/> }
    <ul>
      for service in @services {
        <li><span class="name">{service}</span><HealthPicker service={service}/></li>
      }
    </ul>
  </aside>
}

view Incidents() {
  <div class="incidents" role="group" aria-label="Incidents to try">
    for incident in Incident.all {
      faults = Map.of([incident], it => (Text(it.service), it.health))
      <button
        aria-pressed={workspace.plan.faults == faults}
        on.click={workspace.set_faults(faults)}
      >
        {incident.lesson}
        <small>"{incident.service} {health_words(incident.health)}"</small>
      </button>
    }
  </div>
}

pub view HealthPicker(service: Str) {
  health = health_of(workspace.plan.faults, service)

  <div class="health" role="group" aria-label="Health of {service}">
    for choice in Choice.all {
      is_chosen = choice_for(health) == choice
      <button
        class={choice.name}
        aria-label="{service}: {choice.label}"
        aria-pressed={is_chosen}
        data-tip={choice.tip}
        on.click={if not is_chosen { workspace.set_health(service, choice.health) }}
      >
        {choice.label}
      </button>
    }
  </div>
  if health is :slow(times) { <Slider service={service} times={times}/> }
}

// In pixels. A browser has chosen whether to scroll by the time that a finger has gone this far.
const sure_slide = 20.0

// A finger that's lifted after less than this has only tapped.
const least_slide = 4.0

// A browser moves the handle as soon as a finger lands, though that may be the start of a scroll.
// So a finger's value is held back until it has gone sideways.
view Slider(service: Str, times: Slowdown) {
  var landed_at: (F64, F64)? = none
  var held_back: Slowdown? = none

  // A new key puts the handle back.
  var resets = 0

  fn slide_if_sideways(pointer: PointerEvent, least: F64) {
    (x, y) = @landed_at else return
    if (pointer.client_x - x).abs() <= max(least, (pointer.client_y - y).abs()) { return }

    @landed_at = none
    if @held_back.take() is some(slowdown) { workspace.slide(service, slowdown) }
  }

  fn let_go() {
    @landed_at = none
    if @held_back.take() is not none { @resets += 1 }
  }

  <label
    class="slowdown"
    on.pointermove={slide_if_sideways(event, sure_slide)}
    on.pointerup={
      slide_if_sideways(event, least_slide)
      let_go()
    }
    on.pointercancel={let_go()}
  >
    <input
      key={@resets}
      type="range"
      min="2"
      max="100"
      aria-label="Slowdown of {service}"
      value={times}
      on.pointerdown={if event.touch or event.pen { @landed_at = (event.client_x, event.client_y) }}
      on.input={
        if @landed_at is none { workspace.slide(service, value) } else { @held_back = value }
      }
    />
    <span>"{times}×"</span>
  </label>
}
