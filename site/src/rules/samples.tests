// Short ways for tests to write trees and faults, by hand or from generated values.
import random
import ./calls { Backoff, Call, CallTree, Millis, Need, Order, Timeout }
import ./health { Faults, Health }
import ./plan { Plan, prune_faults }
import ./spelling { match_services }

// The id that `node` gives a call. It's made from the whole name, so that a test can find a call by
// its name, and calls with different names have different ids.
pub fn id_of(name: Str) -> Int {
  var id = 0
  for byte in name.bytes { id = (id * 257 + byte) % 1_000_000_007 }

  id
}

expect Set.of(List.filled_by(200, index => id_of("Store {index}"))).size == 200

// A call to the service of the same name.
pub fn node(
  name: Str,
  work: Int,
  timeout: Int = 1000,
  retries: Int = 0,
  pause: Int = 0,
  need: Need = :required,
  order: Order = :sequential,
  children: List<CallTree> = [],
  slowest_work: Millis? = none,
  is_locked: Bool = false,
) -> CallTree {
  call = Call {
    id: id_of(name),
    name,
    service: name,
    work,
    slowest_work,
    timeout,
    is_locked,
    retries,
    pause,
    need,
    order,
    fallback_work: 5,
  }

  CallTree { call, children }
}

// A tree that's this many levels deep, with `leaves` on the last. `caller` gives the one call on
// each level above them, where the top is level 1.
pub fn chain(levels: Int, caller: fn(Int) -> Call, leaves: [CallTree]) -> CallTree {
  var tree = CallTree { call: caller(levels - 1), children: leaves }
  for level in reverse 1..levels - 1 { tree = CallTree { call: caller(level), children: [tree] } }

  tree
}

expect chain(10, level => node("L{level}", 1).call, [node("Leaf", 1)]).levels() == 10

// B and C are optional, and it takes 50 ms in all.
pub fn page_with_extras() -> CallTree {
  extras = node("B", 10, need: :optional, children: [node("C", 10, need: :optional), node("D", 10)])
  node("A", 10, children: [extras, node("E", 10)])
}

pub fn only(service: Str, health: Health) -> Faults {
  var faults = Faults()
  faults[service] = health
  faults
}

// The ranges are narrow, so that ties are common, and services are shared.
pub type Short = Int where 0 <= it <= 12
pub type Patience = Int where 1 <= it <= 60
pub type Few = Int where 0 <= it <= 2
pub type Service = a | b | c | d | e

// Most calls aren't locked, or else nearly every world would be a conflict.
pub type Lock = unlocked | also_unlocked | roomy | tight

pub data Sketch {
  levels_up: Few,
  service: Service,
  work: Short,
  timeout: Patience,
  retries: Few,
  pause: Short,
  backoff: Backoff,
  need: Need,
  fallback_work: Short,
  order: Order,
  slowest_work: Short? = none,
  lock: Lock = :unlocked,
}

pub data World { top: Sketch, rest: List<Sketch>, troubles: List<(Service, Health)> }

// A world of eight calls, for a test that's too slow to run on hundreds of generated ones.
pub fn seeded_world(seed: Int) -> World {
  var rng = random.new(seed), sketches = List<Sketch>()
  for index in 0..8 {
    sketches.push(Sketch {
      levels_up: rng.below(3),
      service: Service.all[rng.below(5)],
      work: rng.below(7),
      timeout: if index == 0 { 60 } else { 1 + rng.below(40) },
      retries: rng.below(3),
      pause: rng.below(5),
      backoff: Backoff.all[rng.below(2)],
      need: Need.all[rng.below(3)],
      fallback_work: rng.below(5),
      order: Order.all[rng.below(2)],
    })
  }

  health = [Health.healthy, :slow(5), :down, :hung][rng.below(4)]
  World { top: sketches[0], rest: sketches[1..], troubles: [(Service.a, health)] }
}

pub fn World.tree(self) -> CallTree {
  var tree = @top.leaf(0), depth = 0
  for index, sketch in @rest[..min(@rest.size, 12)] {
    depth = (depth + 1 - sketch.levels_up).clamp(1, 4)
    append(edit tree, depth, sketch.leaf(index + 1))
  }

  tree
}

pub fn World.faults(self) -> Faults {
  var faults = Faults()
  for (service, health) in @troubles[..min(@troubles.size, 2)] { faults[service.name] = health }
  faults
}

// A plan that the page could hold.
pub fn World.plan(self, deadline: Timeout) -> Plan {
  var plan = Plan { deadline, traffic: 700, faults: @faults(), tree: @tree() }
  plan.tree.call.need = :required
  match_services(edit plan.tree, edit plan.faults)
  prune_faults(plan).plan
}

fn append(edit tree: CallTree, depth: Int, leaf: CallTree) {
  if depth == 1 { return tree.children.push(leaf) }
  append(edit tree.children[tree.children.size - 1], depth - 1, leaf)
}

fn Sketch.leaf(self, id: Int) -> CallTree {
  call = Call {
    id,
    name: "Call {id}",
    service: @service.name,
    work: @work,
    slowest_work: @slowest_work.map(it => Millis(it)),
    timeout: if @lock == :roomy { @timeout * 8 } else { @timeout },
    is_locked: @lock is :roomy | :tight,
    retries: @retries,
    pause: @pause,
    backoff: @backoff,
    need: @need,
    fallback_work: @fallback_work,
    order: @order,
  }

  CallTree { call }
}
