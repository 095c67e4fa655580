// Carries out a saved preview, in one change.
import ./merges
import ./previews
import ./state { Item, Merge, State }
import ./trees

pub fn apply(edit state: State, id: Str, preview_id: Str, now: Moment) {
  merge = merges.find_open(state, id)
  previews.check_current(state, merge, previews.find(state, id, preview_id).basis)
  trees.mark_changed(edit state, merge.source)
  trees.mark_changed(edit state, merge.target)

  // The target's items get out of the way first. Both lists go backward, so that a folder comes
  // after what's in it.
  for ((_, path), to) in state.set_aside.all().under(id).reversed().to_list() {
    move_item(edit state, merge.target, path, merge.target, to)
  }

  for ((_, path), step) in state.steps.all().under(id).reversed().to_list() {
    to = step.to else continue
    if step.outcome == :identical {
      join(edit state, merge.source, path, item_at(state, merge.target, to).id)
    } else {
      move_item(edit state, merge.source, path, merge.target, to)
    }
  }

  state.merges.put(id, Merge { ..merge, applied_at: now })
}

fn item_at(state: State, tree: Str, path: Str) -> Item {
  state.items.get((tree, path)) else panic("the trees haven't changed since the preview")
}

// A folder joins any that's at `to`, and also stays where it was if something in it was skipped.
fn move_item(edit state: State, tree: Str, path: Str, target: Str, to: Str) {
  item = item_at(state, tree, path)
  if item.is_folder() {
    folder_id = trees.ensure_folder(edit state, target, to)
    if not trees.has_children(state, tree, path) { join(edit state, tree, path, folder_id) }
  } else {
    leave(edit state, tree, path, item)
    trees.insert(edit state, target, to, item)
  }
}

// Removes an item, whose links lead to the one with the id `into` from now on.
fn join(edit state: State, tree: Str, path: Str, into: Int) {
  item = item_at(state, tree, path)
  leave(edit state, tree, path, item)
  state.joined.insert(item.id, into)
}

fn leave(edit state: State, tree: Str, path: Str, item: Item) {
  state.items.remove((tree, path))
  state.old_paths.put((tree, path, item.kind().name), item.id)
}
