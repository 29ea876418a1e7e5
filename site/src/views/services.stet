// The list of services, where each can be marked as slow, down or hung.
import ../rules/examples { Incident }
import ../rules/health { Faults, Health, health_of }
import ../workspace
import ./words { health_words }

table Choice | label: Str | health: Health | tip: Str {
  healthy    | "OK"       | :healthy       | "Takes its usual time"
  slow       | "Slow"     | :slow(10)      | "Its own work takes several times as long"
  down       | "Down"     | :down          | "Refuses every attempt, in 1 ms"
  hung       | "Hung"     | :hung          | "Takes every attempt, and never answers"
}

table choice_for(health: Health) -> Choice {
  :healthy => :healthy
  :slow(_) => :slow
  :down    => :down
  :hung    => :hung
}

pub view Services() {
  live services = workspace.plan.tree.services()

  <aside class="services" aria-label="Services">
    <header>
      <h2>"Break something"</h2>
      <button
        class="ghost small"
        disabled={workspace.plan.faults.is_empty()}
        on.click={workspace.set_faults(Faults())}
      >
        "Heal all"
      </button>
    </header>
    if Incident.all.all(incident => @services.has(incident.service)) { <Incidents/> }
    <ul>
      for service in @services {
        <li><span class="name">{service}</span><HealthPicker service={service}/></li>
      }
    </ul>
  </aside>
}

view Incidents() {
  <div class="incidents" role="group" aria-label="Incidents to try">
    for incident in Incident.all {
      faults = Map.of([incident], it => (Text(it.service), it.health))
      <button
        aria-pressed={workspace.plan.faults == faults}
        on.click={workspace.set_faults(faults)}
      >
        {incident.lesson}
        <small>"{incident.service} {health_words(incident.health)}"</small>
      </button>
    }
  </div>
}

pub view HealthPicker(service: Str) {
  health = health_of(workspace.plan.faults, service)

  <div class="health" role="group" aria-label="Health of {service}">
    for choice in Choice.all {
      is_chosen = choice_for(health) == choice
      <button
        class={choice.name}
        aria-label="{service}: {choice.label}"
        aria-pressed={is_chosen}
        data-tip={choice.tip}
        on.click={if not is_chosen { workspace.set_health(service, choice.health) }}
      >
        {choice.label}
      </button>
    }
  </div>
  if health is :slow(times) {
    <label class="slowdown">
      <input
        type="range"
        min="2"
        max="100"
        aria-label="Slowdown of {service}"
        value={times}
        on.input={workspace.slide(service, value)}
      />
      <span>"{times}×"</span>
    </label>
  }
}
