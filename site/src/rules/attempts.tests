import ./calls { CallTree }
import ./health { Faults }
import ./run { simulate }
import ./samples { chain, node, only }

fn retrying() -> CallTree {
  node("A", 1, retries: 1, children: [
    node("B", 1, retries: 2, children: [node("C", 1, retries: 3)]),
  ])
}

test "retries multiply at every level" {
  run = simulate(retrying(), only("C", :down))
  expect ["A", "B", "C"].map(name => count_attempts(run, :service(name))) == [2, 6, 24]
  expect count_attempts(run, :everything) == 32
}

test "a call that's answered isn't retried" {
  expect count_attempts(simulate(retrying(), Faults()), :everything) == 3
}

test "a retry repeats the healthy calls before the failure, and never reaches those after it" {
  tree =
    node("A", 1, retries: 2, children: [node("B", 1), node("B", 1), node("C", 1), node("D", 1)])
  run = simulate(tree, only("C", :down))
  expect ["B", "C", "D"].map(name => count_attempts(run, :service(name))) == [6, 3, 0]
}

test "the deepest tree with the most retries is counted exactly" {
  tree = chain(10, _ => node("A", 1, retries: 9).call, [node("Z", 1, retries: 9)])
  run = simulate(tree, only("Z", :down))
  expect count_attempts(run, :service("Z")) == 10_000_000_000
  expect count_attempts(run, :everything) == 11_111_111_110
}
