// The form for the selected call. Each field takes effect as it's left, or at Enter.
import icons { Icon }
import text_search
import unicode
import widgets/combobox
import ../rules/audit { time_needed }
import ../rules/calls { Call, CallTree }
import ../rules/editing { new_name }
import ../rules/spelling { service_spelling }
import ../workspace { change_call }
import ../workspace/selection
import ./arranging { ArrangeButtons }
import ./attempt_list { AttemptList }
import ./services { HealthPicker }
import ./time_fields { MillisField, OptionalMillisField, TimeoutField }
import ./words { ms }

pub view Inspector(tree: CallTree) {
  call = tree.call

  <aside class="inspector" aria-label="The selected call">
    <header>
      <h2>{call.name}</h2>
      <button
        class="ghost icon small"
        aria-label="Close the call"
        on.click={selection.select(none)}
      >
        <Icon name={icons.x}/>
      </button>
    </header>
    <ArrangeButtons id={call.id}/>
    <div class="fields">
      <NameField call={call}/>
      <ServiceField call={call}/>
      <HealthPicker service={call.service}/>
    </div>
    <WorkFields tree={tree}/>
    <RetryFields call={call}/>
    <Fit tree={tree}/>
    // There's nobody above the top call to carry on without it.
    if call.id != workspace.plan.tree.call.id { <FailureFields call={call}/> }
    <AttemptList call={call}/>
  </aside>
}

view NameField(call: Call) {
  <label>
    "Call"
    <input
      id="call-name"
      maxlength="60"
      placeholder={new_name}
      value={if call.name == new_name { "" } else { call.name }}
      on.change={change_call(call.id, it => it.name = unicode.trim(value))}
    />
  </label>
}

view ServiceField(call: Call) {
  // This is none unless something has been typed that isn't yet stored.
  var typed: Text? = none
  live matches =
    workspace.plan.tree.services().filter(name => text_search.contains(name, @typed else ""))

  fn store(name: Str) {
    service = service_spelling(workspace.plan.tree, call.id, name)
    change_call(call.id, it => it.service = service)
    @typed = none
  }

  <label>
    "Service"
    <combobox.Combobox
      aria-label="Service"
      maxlength="60"
      text={@typed else call.service}
      options={@matches}
      on.input={@typed = value}
      on.pick={store(value)}
      on.change={store(copy (@typed else return))}
      on.blur={@typed = none}
    >
      view row(name) { {name} }
    </combobox.Combobox>
  </label>
}

view WorkFields(tree: CallTree) {
  call = tree.call

  <div class="fields work">
    <h3>"The service"</h3>
    <MillisField
      label="Own work (ms)"
      time={call.work}
      on.change={change_call(call.id, it => it.work = value)}
    />
    <OptionalMillisField
      label="Slowest normal work (ms)"
      placeholder="such as its p99"
      time={call.slowest_work}
      on.change={change_call(call.id, it => it.slowest_work = value)}
    />
    if not tree.children.is_empty() {
      <label>
        "Then calls"
        <select value={call.order} on.change={change_call(call.id, it => it.order = value)}>
          <option value="sequential">"In sequence"</option>
          <option value="parallel">"In parallel"</option>
        </select>
      </label>
    }
  </div>
}

view RetryFields(call: Call) {
  <div class="fields">
    <h3>"Its caller"</h3>
    <TimeoutField
      label="Timeout (ms)"
      time={call.timeout}
      on.change={change_call(call.id, it => it.timeout = value)}
    />
    <label>
      "Retries"
      <input
        type="number"
        min="0"
        max="9"
        value={call.retries}
        on.change={change_call(call.id, it => it.retries = value)}
      />
    </label>
    <MillisField
      label="Pause (ms)"
      time={call.pause}
      on.change={change_call(call.id, it => it.pause = value)}
    />
    <label>
      "Later pauses"
      <select value={call.backoff} on.change={change_call(call.id, it => it.backoff = value)}>
        <option value="fixed">"Stay equal"</option>
        <option value="doubling">"Double"</option>
      </select>
    </label>
    <label class="whole">
      <input
        type="checkbox"
        checked={call.is_locked}
        on.change={change_call(call.id, it => it.is_locked = checked)}
      />
      "Lock this timeout"
    </label>
  </div>
}

view Fit(tree: CallTree) {
  needed = time_needed(tree)
  spare = tree.call.timeout - needed

  <p class="fit" class.short={spare < 0}>
    "One attempt may need {ms(needed)}, so this timeout "
    if spare < 0 { <b>"is {ms(-spare)} too short"</b> } else { "has {ms(spare)} to spare" }
    ". At worst, the caller waits {ms(tree.call.worst_wait())} in all."
  </p>
}

view FailureFields(call: Call) {
  <div class="fields">
    <label class="whole">
      "If every attempt fails"
      <select value={call.need} on.change={change_call(call.id, it => it.need = value)}>
        <option value="required">"Fail too (required)"</option>
        <option value="optional">"Go on without it (optional)"</option>
        <option value="fallback">"Use a fallback"</option>
      </select>
    </label>
    if call.need == :fallback {
      <label>
        "Fallback"
        <input
          maxlength="60"
          placeholder="a cached copy"
          value={call.fallback_name}
          on.change={change_call(call.id, it => it.fallback_name = unicode.trim(value))}
        />
      </label>
      <MillisField
        label="Fallback takes (ms)"
        time={call.fallback_work}
        on.change={change_call(call.id, it => it.fallback_work = value)}
      />
    }
  </div>
}
