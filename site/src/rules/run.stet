// Works out what happens to one request. Faults don't come and go, so every attempt of a call goes
// the same way, and one Run describes them all, however many there are.
import ./calls { Call, CallTree, Order }
import ./fitting { longest_wait }
import ./health { Faults, Health, health_of }

const refusal_time = 1

// How an attempt ends, as its caller sees it. It has `failed` if a call beneath it did.
pub type Ending = answered | failed | refused | timed_out

pub type Run {
  pub readonly call: Call,
  pub readonly health: Health,
  pub readonly ending: Ending,
  // The time that the service spends on its own work, in each attempt.
  pub readonly work: Int,
  // How long the service holds each attempt, which can be long after the caller has left.
  pub readonly held: Int,
  // The calls that each attempt makes. Those that it never gets to are left out.
  pub readonly children: List<Run>,
}
  claim 0 <= @work <= @held
  claim match @health {
    :healthy => @work == @call.work
    :slow(times) => @work == @call.work * times
    :down => @work == 0 and @held == 1 and @children.is_empty()
    :hung => @work == 0 and @held == @call.timeout and @children.is_empty()
  }
  // Only a required call can fail its parent, and nothing is answered without one that it requires.
  claim if @ending == :failed {
    any child in @children { child.call.need == :required and child.ending != :answered }
  }
  claim if @ending == :answered {
    every child in @children { child.call.need != :required or child.ending == :answered }
  }
  claim (@ending == :refused) == (@health == :down)
  claim (@ending == :timed_out) == (@health == :hung or @held > @call.timeout)
  // The wait for each call counts, whether or not it's optional, and whether or not it failed.
  claim if @call.order == :sequential { @held >= @work + @children.sum(child => child.waited()) }
  claim if not @children.any(child => child.fails_caller()) {
    every child in @children { @held >= @work + child.waited() }
  }
  // Even a service that fails has waited for the call that it failed by, and none waits any longer
  // than it has to.
  claim if @health is :healthy | :slow(_) { is_wait_for(@children, @call.order, @held - @work) }

// Waits in sequence add up. In parallel, the wait lasts until the first required call fails, or
// else until the last call is over.
pub spec fn is_wait_for(children: [Run], order: Order, wait: Int) -> Bool {
  if order == :sequential or children.is_empty() {
    wait == children.sum(child => child.waited())
  } else if children.any(child => child.fails_caller()) {
    (any child in children { child.fails_caller() and wait == child.waited() })
      and every child in children { not child.fails_caller() or wait <= child.waited() }
  } else {
    (any child in children { wait == child.waited() })
      and every child in children { wait >= child.waited() }
  }
}

pub fn Run.fails_caller(self) -> Bool {
  claim result == not (@ending == :answered or @call.need is :optional | :fallback)

  @ending != :answered and @call.need == :required
}

// How many attempts the caller makes, each time that it makes this call.
pub fn Run.attempts(self) -> Int {
  if @ending == :answered { 1 } else { @call.retries + 1 }
}

// How long the caller waits for one attempt.
pub fn Run.attempt_wait(self) -> Int { min(@held, @call.timeout) }

// When an attempt is sent, counted from the first, which is attempt 0.
pub fn Run.attempt_start(self, attempt: Int) -> Int {
  attempt * @attempt_wait() + @call.pauses(attempt)
}

// How long the caller is held up in all, by attempts, pauses and any fallback.
pub fn Run.waited(self) -> Int {
  claim 0 <= result <= @call.worst_wait()
  claim result == match @ending {
    :answered => @held
    :failed | :refused => longest_wait(@call, @held)
    :timed_out => longest_wait(@call, @call.timeout)
  }

  if @ending == :answered { @held } else { @call.worst_wait_with(@attempt_wait()) }
}

// When the call at this index of `children` is made, counted from the start of the attempt.
pub fn Run.child_start(self, index: Int) -> Int {
  match @call.order {
    :sequential => @work + @children[..index].sum(child => child.waited())
    :parallel => @work
  }
}

// At every level, each service fares as it's marked, and makes the calls that the outline gives it.
pub spec fn is_run_of(run: Run, tree: CallTree, faults: Faults) -> Bool {
  run.call == tree.call
    and run.health == health_of(faults, tree.call.service)
    and run.children.size <= tree.children.size
    and stops_where_it_should(run, tree.children.size)
    and every i in 0..run.children.size { is_run_of(run.children[i], tree.children[i], faults) }
}

// A service that's up makes all of its calls, but a sequence ends with a required call that fails.
pub spec fn stops_where_it_should(run: Run, planned: Int) -> Bool {
  made = run.children.size
  if run.health is :down | :hung { return made == 0 }
  if run.call.order == :parallel { return made == planned }

  (every i in 0..made - 1 { not run.children[i].fails_caller() })
    and (made == planned or made > 0 and run.children[made - 1].fails_caller())
}

pub fn simulate(tree: CallTree, faults: Faults) -> Run {
  claim is_run_of(result, tree, faults)

  call = tree.call
  health = health_of(faults, call.service)
  work = match health {
    :healthy => Int(call.work)
    :slow(times) => call.work * times
    :down => return Run {
      call,
      health,
      ending: :refused,
      work: 0,
      held: refusal_time,
      children: [],
    }
    :hung => return Run {
      call,
      health,
      ending: :timed_out,
      work: 0,
      held: call.timeout,
      children: [],
    }
  }

  var children = List<Run>()
  for at, child in tree.children {
    invariant call.order == :parallel or every i in 0..at { not children[i].fails_caller() }

    run = simulate(child, faults)
    children.push(run)
    if call.order == :sequential and run.fails_caller() { break }
  }

  held = work + wait_for(children, call.order)
  ending: Ending = if held > call.timeout {
    :timed_out
  } else if children.any(child => child.fails_caller()) {
    :failed
  } else {
    :answered
  }

  Run { call, health, ending, work, held, children }
}

// A service that calls in parallel gives up at the first required call to fail, and leaves the
// others running.
fn wait_for(children: [Run], order: Order) -> Int {
  claim result >= 0 and is_wait_for(children, order, result)

  if order == :sequential { return children.sum(child => child.waited()) }

  first_failure = children.filter(child => child.fails_caller()).map(child => child.waited()).min()
  first_failure else children.map(child => child.waited()).max() else 0
}
