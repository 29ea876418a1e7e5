// Adding, moving and removing calls. The tree view names calls by text, and the rules by number.
import icons { Icon }
import extra/tree_view/movable
import extra/viewers/trees
import ../rules/calls { CallTree }
import ../rules/editing { Place, place_after }
import ../workspace
import ../workspace/selection

pub live outline = trees.from_items([outline_item(workspace.plan.tree)])

fn outline_item(tree: CallTree) -> trees.Item {
  children = tree.children.map(child => outline_item(child))
  trees.Item { id: "{tree.call.id}", label: tree.call.name, children, starts_open: true }
}

pub fn apply_move(move: movable.Move) {
  parent = move.parent else return workspace.explain(:outside_top)
  workspace.move_call(call_id(move.id), Place {
    parent: call_id(parent),
    before: move.before.map(id => call_id(id)),
  })
}

fn call_id(row_id: Str) -> Int { row_id.to_int() else panic("a row's id is its call's") }

pub view ArrangeButtons(id: Int) {
  next_place = place_after(workspace.plan.tree, id)

  fn add(place: Place) {
    new_id = workspace.add_call(place) else return
    selection.select(new_id)
    Window.focus("call-name")
  }

  <div class="arrange">
    <button class="small" on.click={add(Place { parent: id })}>
      <Icon name={icons.corner_down_right}/>"Add call inside"
    </button>
    <button class="small" disabled={next_place is none} on.click={add(next_place else return)}>
      <Icon name={icons.plus}/>"Add call after"
    </button>
  </div>
  <div class="arrange">
    <MoveButton id={id} step={:up} label="Move up"><Icon name={icons.arrow_up}/></MoveButton>
    <MoveButton id={id} step={:down} label="Move down"><Icon name={icons.arrow_down}/></MoveButton>
    <MoveButton id={id} step={:outward} label="Move out of its caller">
      <Icon name={icons.arrow_left}/>
    </MoveButton>
    <MoveButton id={id} step={:inward} label="Nest in the call above">
      <Icon name={icons.arrow_right}/>
    </MoveButton>
    <button class="ghost small" disabled={next_place is none} on.click={workspace.remove_call(id)}>
      <Icon name={icons.trash}/>"Remove"
    </button>
  </div>
}

view MoveButton(id: Int, step: movable.Step, label: Str, children: view()) {
  move = movable.move_by(@outline, "{id}", step, into_leaves: true)

  <button
    class="ghost icon small"
    aria-label={label}
    data-tip={label}
    disabled={move?.parent is none}
    on.click={apply_move(move else return)}
  >
    children()
  </button>
}
