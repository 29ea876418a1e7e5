// A service is the same one however its name is written, by whichever way it gets into a plan.
import unicode
import ./health { Health, health_of }
import ./load { loads }
import ./plan { Plan }
import ./plan_text { Unreadable, read_plan, write_plan }
import ./samples { Service, World, id_of, node }

type Slip = no_slip | capitals | outer_spaces | two_spaces | no_break_space | split_accent | unseen

// Each letter is a different service, though "a" and "e" differ only by an accent.
fn spelled(letter: Str, slip: Slip) -> Text {
  name = if letter == "e" { "Cafe a" } else { "Caf\u{e9} {letter}" }
  match slip {
    :no_slip => name
    :capitals => unicode.upper(name)
    :outer_spaces => " {name}\t"
    :two_spaces => name.replace(" ", "  ")
    :no_break_space => name.replace(" ", "\u{a0}")
    :split_accent => unicode.nfd(name)
    :unseen => "\u{200e}{name}\u{200b}"
  }
}

fn slip_at(slips: [Slip], at: Int) -> Slip { slips.get(at) else :no_slip }

fn with_slips(tree: CallTree, slips: [Slip]) -> CallTree {
  var call = copy tree.call
  call.service = spelled(call.service, slip_at(slips, call.id))
  CallTree { call, children: tree.children.map(child => with_slips(child, slips)) }
}

test "a file's slips of spelling change no service's load" (
  world: World,
  slips: List<Slip>,
  fault_slip: Slip,
) {
  plan = world.plan(100)
  var faults = Faults()
  for service, health in plan.faults { faults[spelled(service, fault_slip)] = health }

  opened = read_plan(write_plan(Plan { ..plan, faults, tree: with_slips(plan.tree, slips) }))
  expect loads(opened).values() == loads(plan).values()
}

test "a service is spelled as other calls spell it, but its only call can respell it" {
  tree = node("A", 1, children: [node("B", 1, children: [node("C", 1)]), node("D", 1)])
  expect service_spelling(tree, id_of("B"), " d ") == "D"
  expect service_spelling(tree, id_of("D"), " d ") == "d"
}

test "a name that's typed with a slip goes to the service that's meant" (world: World, slip: Slip) {
  tree = with_slips(world.tree(), [])
  for call in world.tree().calls() {
    expect service_spelling(tree, -1, spelled(call.service, slip))
      == spelled(call.service, :no_slip)
  }
}

test "a file opens with all of its faults, or is refused for each that nothing calls" (
  world: World,
  slip: Slip,
) {
  plan = world.plan(100)
  var faults = Faults(), kept = Faults(), uncalled = List<Text>()
  for (service, health) in world.troubles { faults[spelled(service.name, slip)] = health }

  for service in Service.all {
    name = spelled(service.name, slip)
    health = faults.get(name) else continue
    if health == :healthy { continue }
    if plan.tree.services().has(service.name) {
      kept[spelled(service.name, :no_slip)] = health
    } else {
      uncalled.push(name)
    }
  }

  text = write_plan(Plan { ..plan, faults, tree: with_slips(plan.tree, []) })
  opened = read_plan(text) catch Unreadable(problem) {
    expect not uncalled.is_empty()
      and problem.reason.split_text("“").list().size == uncalled.size + 1
    expect uncalled.all(name => problem.reason.contains("“{name}”"))
    return
  }

  expect uncalled.is_empty() and opened.faults == kept
}

test "however a file spells its marks, each is kept, or it's refused for a service with two" (
  marks: List<(Service, Slip, Health)>,
) {
  tree = node("Page", 1, children: Service.all.map(it => node(spelled(it.name, :no_slip), 1)))
  var faults = Faults(), written = List<(Text, Health)>()
  for (service, slip, health) in marks[..min(marks.size, 4)] {
    if faults.has(spelled(service.name, slip)) { continue }
    faults[spelled(service.name, slip)] = health
    written.push((spelled(service.name, :no_slip), health))
  }

  doubled = tree.services().filter(service => written.count(mark => mark.0 == service) > 1)
  opened = read_plan(write_plan(Plan { deadline: 100, faults, tree })) catch Unreadable(problem) {
    expect doubled.any(service => problem.reason.contains("“{service}”"))
    return
  }

  for (service, health) in written { expect health_of(opened.faults, service) == health }
  expect doubled.is_empty()
}
