// A call from one service to another, and the tree that such calls make. All times are whole
// milliseconds.

// These limits keep every count and every sum of times exact in 64 bits.
pub const max_millis = 60_000
pub const max_retries = 9
pub const max_levels = 10
pub const max_calls = 200

pub type Millis = Int where 0 <= it <= max_millis, "must be from 0 to 60,000 ms"
pub type Timeout = Int where 1 <= it <= max_millis, "must be from 1 to 60,000 ms"
pub type Retries = Int where 0 <= it <= max_retries, "must be from 0 to 9"

pub type Order = sequential | parallel
pub type Backoff = fixed | doubling

// What the caller does once the last attempt has failed: it fails too, goes on without an answer,
// or goes on with a fallback.
pub type Need = required | optional | fallback

pub data Call {
  key id: Int = 0,
  name: Text,
  service: Text,
  // The service does its own work first, and then makes the calls beneath this one, in `order`.
  work: Millis = 20,
  // The longest that its own work takes when nothing is wrong, such as its p99.
  slowest_work: Millis? = none,
  order: Order = :sequential,
  // The timeout is for one attempt.
  timeout: Timeout = 500,
  // A proposal leaves a locked timeout as it is.
  is_locked: Bool = false,
  retries: Retries = 0,
  pause: Millis = 0,
  backoff: Backoff = :fixed,
  need: Need = :required,
  fallback_name: Text = "",
  fallback_work: Millis = 0,
}

pub data CallTree { call: Call, children: List<CallTree> = [] }

// The time spent pausing before the first `retries` retries, all together.
pub fn Call.pauses(self, retries: Retries) -> Int {
  claim result >= 0
  claim result == range_list(0, retries)
    .sum(retry => if @backoff == :doubling { @pause * pow2(retry) } else { @pause })

  match @backoff {
    :fixed => @pause * retries
    :doubling => @pause * ((1 << retries) - 1)
  }
}

// The own work that a timeout has to cover.
pub fn Call.work_to_cover(self) -> Millis { max(@work, @slowest_work else 0) }

pub fn Call.fallback_time(self) -> Millis {
  if @need == :fallback { @fallback_work } else { 0 }
}

// The longest that the caller could be held up, if each attempt had this timeout.
pub fn Call.worst_wait_with(self, timeout: Int) -> Int {
  (@retries + 1) * timeout + @pauses(@retries) + @fallback_time()
}

pub fn Call.worst_wait(self) -> Int { @worst_wait_with(@timeout) }

// Every call, in the order of the outline.
pub fn CallTree.calls(self) -> List<Call> {
  claim result == outline(self)

  [@call] + @children.flat_map(child => child.calls())
}

pub spec fn outline(tree: CallTree) -> [Call] {
  [tree.call] + tree.children.flat_map(child => outline(child))
}

pub fn CallTree.has_locks(self) -> Bool {
  @call.is_locked or @children.any(child => child.has_locks())
}

pub fn CallTree.levels(self) -> Int {
  claim result >= 1 and every most: Int { (result <= most) == is_no_deeper(self, most) }

  var beneath = 0
  for child in @children { beneath = max(beneath, child.levels()) }

  1 + beneath
}

pub spec fn is_no_deeper(tree: CallTree, levels: Int) -> Bool {
  levels >= 1 and every child in tree.children { is_no_deeper(child, levels - 1) }
}

// Each service once, in the order of its first call.
pub fn CallTree.services(self) -> List<Text> {
  claim every call in outline(self) { result.has(call.service) }
  claim every service in result {
    any call in outline(self) { call.service == service }
  }

  var services = List<Text>()
  for call in @calls() {
    if not services.has(call.service) { services.push(call.service) }
  }

  services
}

// Gives each call its place in the outline as its id.
pub fn CallTree.number_calls(edit self, first: Int = 0) -> ignorable Int {
  claim @call == Call { ..old @call, id: first }
  claim outline(self).size == outline(old self).size
  claim every most: Int {
    if is_no_deeper(old self, most) { is_no_deeper(self, most) }
  }

  @call.id = first
  var next = first + 1
  for edit child in @children { next = child.number_calls(first: next) }

  next
}
