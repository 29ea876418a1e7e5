import ./samples { Short, World, id_of, node }

fn shape(tree: CallTree) -> Text {
  if tree.children.is_empty() { return tree.call.name }

  "{tree.call.name}({tree.children.map(child => shape(child)).join(" ")})"
}

fn outline() -> CallTree {
  node("A", 1, children: [node("B", 1, children: [node("C", 1)]), node("D", 1)])
}

test "a call is added, moved and removed with all that's beneath it" {
  var tree = outline()
  _ = add(edit tree, place_after(tree, id_of("B")) else panic("B has a parent"))
  expect shape(tree) == "A(B(C) New call D)"
  move(edit tree, id_of("B"), Place { parent: id_of("D") })
  expect shape(tree) == "A(New call D(B(C)))"
  remove(edit tree, id_of("B"))
  expect shape(tree) == "A(New call D)"
}

test "a call can't be moved inside itself" {
  var tree = outline()
  expect move(edit tree, id_of("B"), Place { parent: id_of("C") }) fails Refusal.no_such_call
  expect tree == outline()
}

test "an outline stops at 10 levels and 200 calls" {
  var tree = node("A", 1), deepest = id_of("A")
  for _ in 1..10 { deepest = add(edit tree, Place { parent: deepest }) }
  expect add(edit tree, Place { parent: deepest }) fails Refusal.too_deep

  for _ in 10..200 { _ = add(edit tree, Place { parent: id_of("A") }) }
  expect add(edit tree, Place { parent: id_of("A") }) fails Refusal.too_many
  expect Set.of(tree.calls().map(call => call.id)).size == 200
}

test "no move loses or repeats a call" (world: World, moves: List<(Short, Short, Short)>) {
  var tree = world.tree()
  for (id, parent, before) in moves {
    move(edit tree, id, Place { parent, before }) catch Refusal(_) {}
  }

  expect tree.calls().sorted_by(call => call.id) == world.tree().calls()
}

test "a new call has a service of its own, whatever the others are named" (numbers: List<Short>) {
  others = numbers[..min(numbers.size, max_calls - 2)].map(number => node("service {number}", 1))
  var tree = node("A", 1, children: others)
  tree.number_calls()
  id = add(edit tree, Place { parent: 0 })
  service = find(tree, id)?.call.service else panic("the call was added")
  expect tree.calls().count(call => service_key(call.service) == service_key(service)) == 1
}

test "a move is refused if the deepest call that it carries would pass 10 levels" {
  var tree = outline(), deepest = id_of("D")
  for _ in 3..=9 { deepest = add(edit tree, Place { parent: deepest }) }

  expect move(edit tree, id_of("B"), Place { parent: deepest }) fails Refusal.too_deep
  move(edit tree, id_of("C"), Place { parent: deepest })
  expect tree.levels() == 10
}
