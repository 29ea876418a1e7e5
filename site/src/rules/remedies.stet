// Single changes that would make a tree need less time.
import ./calls { Call, CallTree }
import ./editing
import ./proposal { Proposal, no_headroom, propose, wait_with }

const most_offered = 3

pub type Cut = one_retry | pauses

// `call` is as it would be after the cut, and `proposal` is what would then be proposed.
pub data Remedy { cut: Cut, call: Call, proposal: Proposal }

// The cuts that save the most time, best first.
pub fn best_remedies(tree: CallTree, deadline: Int) -> List<Remedy> {
  var cuts = List<(Int, Cut, Call)>()
  least_now = wait_with(tree, no_headroom)
  for call in tree.calls() {
    if call.retries == 0 { continue }
    for cut in Cut.all {
      lighter = cut.apply(call)
      least = wait_with(with_call(tree, lighter), no_headroom)
      if least < least_now { cuts.push((least, cut, lighter)) }
    }
  }

  cuts.sort_by(((least, _, _)) => least)
  cuts[..min(cuts.size, most_offered)].map(((_, cut, call)) => Remedy {
    cut,
    call,
    proposal: propose(with_call(tree, call), deadline),
  })
}

fn Cut.apply(self, call: Call) -> Call {
  match self {
    :one_retry => Call { ..call, retries: call.retries - 1 }
    :pauses => Call { ..call, pause: 0 }
  }
}

fn with_call(tree: CallTree, call: Call) -> CallTree {
  var changed = copy tree
  editing.update(edit changed, call)
  changed
}
