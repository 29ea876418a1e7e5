// A plan with no locks and no slowest normal times keeps its figures. The answers here were
// recorded from the program as it was before it had either.
import ./audit { misfits }
import ./budget { budget_lines }
import ./calls { CallTree }
import ./examples
import ./proposal { Proposal, propose }
import ./remedies { best_remedies }
import ./samples { seeded_world }
import ./spending { where_time_goes }

fn proposal_figures(proposal: Proposal) -> List<Int> {
  match proposal {
    :timeouts(tree, headroom) => [Int(headroom)] + tree.calls().map(call => Int(call.timeout))
    :conflict(least, _) => [least]
  }
}

fn all_figures(tree: CallTree, deadline: Int) -> List<Int> {
  proposal = propose(tree, deadline, 1)
  proposed: CallTree? = if proposal is :timeouts(it, _) { it } else { none }
  proposal_figures(proposal)
    + misfits(tree).flat_map(misfit => [misfit.call.id, misfit.needed])
    + where_time_goes(tree, 1).flat_map(item => [item.call.id, item.attempts, item.time])
    + budget_lines(tree, proposed, deadline, 1)
      .flat_map(line => [line.shortfall, line.proposed, line.worst_wait, line.room])
    + best_remedies(tree, deadline, 1)
      .flat_map(remedy => [remedy.call.id, Int(remedy.cut)] + proposal_figures(remedy.proposal))
}

test "the checkout's proposal is as it was" {
  expect proposal_figures(propose(examples.checkout().tree, 4000, 1)) == [
    140, 1937, 17, 68, 18, 28, 56, 224, 100, 150, 195, 21, 70, 105, 715, 28, 312, 42, 112, 17, 107,
    49, 21, 90, 26,
  ]
}

test "300 random plans have the figures that they had" {
  var checksum = 0
  for seed in 1..=300 {
    for figure in all_figures(seeded_world(seed).tree(), 5 * seed) {
      checksum = (checksum * 31 + figure).floor_mod(1_000_000_007)
    }
  }

  expect checksum == 76_803_321
}
