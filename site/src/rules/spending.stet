// Explains a conflict, by dividing the least deadline that would do among the calls that need it.
import ./calls { Call, CallTree }
import ./proposal { no_headroom, wait_at_headroom }
import ./rounding { Step }

// `time` is the call's own work, rounding, pauses and fallbacks, over all of its attempts in the
// worst case. A locked call counts whole, so its time includes all that's beneath it.
pub data Spending { call: Call, attempts: Int, time: Int }

// The largest comes first. A call that runs beside a longer one costs nothing, and is left out.
pub fn where_time_goes(tree: CallTree, step: Step) -> List<Spending> {
  spending(tree, 1, step).filter(item => item.time > 0).sorted_by(item => -item.time)
}

fn spending(tree: CallTree, times_made: Int, step: Step) -> List<Spending> {
  waits = tree.children.map(child => wait_at_headroom(child, no_headroom, step))
  longest = waits.find(waits.max() else 0)
  attempts = times_made * (tree.call.retries + 1)
  var items = List<Spending>()
  for index, child in tree.children {
    takes_time = tree.call.order == :sequential or index == longest
    if takes_time and not tree.call.is_locked { items += spending(child, attempts, step) }
  }

  time = times_made * wait_at_headroom(tree, no_headroom, step) - items.sum(item => item.time)
  items.push(Spending { call: tree.call, attempts, time })
  items
}
