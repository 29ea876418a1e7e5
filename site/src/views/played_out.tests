// Reads the summary and every bar back from the page, and compares them with the slow model.
import test_tabs { BrowserTab, css, open_tab }
import ../rules/bars { max_bars }
import ../rules/calls { Call }
import ../rules/examples
import ../rules/health { Health }
import ../rules/model { Entry, Played, play }
import ../rules/plan { Plan }
import ../rules/samples { node, only, seeded_world }
import ./driving { open_plan, show_plan }
import ./reading { attempts, drawn_times, headline, row_part }

with test_tabs

// A piece's class, and the times that it's drawn from and to.
type Stretch = (Text, Int, Int)

fn drawn_stretches(tab: BrowserTab, lane: Str, span: Int) -> List<Stretch> {
  var stretches = List<Stretch>()
  for position in 1..=tab.count(css("{lane} .piece")) {
    piece = "{lane} .piece:nth-child({position})"
    classes = tab.attribute(css(piece), "class") else panic("a piece has classes")
    (from, to) = drawn_times(tab, piece, span)
    stretches.push((classes.replace("piece", "").trim(), from, to))
  }

  stretches
}

fn played_stretches(entry: Entry, call: Call) -> List<Stretch> {
  var stretches = List<Stretch>()
  if entry.start <= entry.wanted_until {
    stretches.push((entry.ending.name, entry.start, entry.wanted_until))
  }

  if entry.end > entry.wanted_until {
    stretches.push(("abandoned", entry.end - entry.wasted(), entry.end))
  }

  if entry.moved_on_at > entry.left_at {
    kind = if entry.retry == call.retries { "fallback" } else { "pause" }
    stretches.push((kind, entry.left_at, entry.moved_on_at))
  }

  stretches
}

fn compare_with_model(tab: BrowserTab, plan: Plan) {
  show_plan(tab, plan)
  played = play(plan.tree, plan.faults, plan.deadline)
  compare_summary(tab, plan.deadline, played)
  compare_timeline(tab, plan, played)
}

fn compare_summary(tab: BrowserTab, deadline: Int, played: Played) {
  outcome = if played.end > deadline {
    "leaves with nothing"
  } else if not played.is_answered {
    "gets an error"
  } else if played.missing.is_empty() {
    "gets the whole page"
  } else {
    "gets a reduced page"
  }

  expect headline(tab) == "The shopper {outcome} after {min(played.end, deadline).with_commas()} ms"
  named = tab.texts(css(".missing"))
    .filter_map(line => line.cut_text("“").1?.strip_suffix("”.").map(name => Text(name)))
  expect named == if played.end > deadline { [] } else { played.missing }
  expect tab.texts(css(".costs dd:first-of-type")) == [
    played.log.size.with_commas(),
    played.log.count(entry => entry.end > entry.wanted_until).with_commas(),
    "{played.last_moment.with_commas()} ms",
  ]
}

fn compare_timeline(tab: BrowserTab, plan: Plan, played: Played) {
  span = played.last_moment + played.last_moment / 50 + 1
  for call in plan.tree.calls() {
    log = played.log.filter(entry => entry.id == call.id)
    lanes = "[data-call='{call.id}'] .lane"
    expect attempts(tab, call.name) == log.size.with_commas()
    expect tab.count(css(lanes)) == min(log.size, max_bars)

    // Which attempts a crowded row keeps is left to bars.tests.
    if log.size > max_bars { continue }
    drawn =
      List.filled_by(log.size, at => drawn_stretches(tab, "{lanes}:nth-child({at + 1})", span))
    expect drawn.sorted() == log.map(entry => played_stretches(entry, call)).sorted()
  }
}

// They share a tab, which is quick, and shows that nothing is left over from the plan before.
test "random plans are shown as they're played out" {
  set_time_limit(120s)
  tab = open_tab("/")
  for seed in 1..=30 { compare_with_model(tab, seeded_world(seed).plan(10 * seed)) }
}

test "the checkout is shown as it's played out, when the shopper leaves midway" {
  compare_with_model(open_tab("/"), Plan { ..examples.checkout(), deadline: 1500 })
}

test "a reduced page names each call that it lacks" {
  faults = Map.of(["Promotions", "Carriers", "Mailer"], service => (Text(service), Health.down))
  compare_with_model(open_tab("/"), Plan { ..examples.checkout(), faults })
}

fn refused_plan() -> Plan {
  var tree = node("A", 10, children: [
    node("B", 0),
    node("C", 1, retries: 2, pause: 10, need: :fallback),
    node("D", 3, children: [node("E", 9, timeout: 4)]),
  ])
  tree.children[1].call.backoff = :doubling
  Plan { deadline: 25, faults: only("C", :down), tree }
}

test "a refusal, a failure and a call that takes no time are each drawn" {
  compare_with_model(open_tab("/"), Plan { ..refused_plan(), deadline: 100 })
}

test "each piece's tip tells its own story" {
  tab = open_plan(refused_plan())
  tips = [(1, "refused"), (2, "refused"), (2, "pause"), (3, "abandoned"), (3, "fallback")].map(
    ((lane, kind)) => tab.attribute(
      css(row_part(tab, "C", ".lane:nth-child({lane}) .{kind}")),
      "data-tip",
    ) else ""
  )
  expect tips == [
    "First attempt, sent at 10 ms, refused after 1 ms.",
    "Retry 1, sent at 21 ms, refused after 1 ms.",
    "A pause of 20 ms",
    "Retry 2, sent at 42 ms, refused after 1 ms. A caller above had already left.",
    "The fallback takes 5 ms",
  ]
}
