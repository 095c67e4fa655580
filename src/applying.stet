// Carries out a saved preview, in one change.
import ./merges
import ./previews
import ./state { Merge, State }
import ./trees

pub fn apply(edit state: State, id: Str, preview_id: Str, now: Moment) {
  merge = merges.find_open(state, id)
  previews.check_current(state, merge, previews.find(state, id, preview_id).basis)
  trees.mark_changed(edit state, merge.source)
  trees.mark_changed(edit state, merge.target)

  // The target's items get out of the way first. Both lists go backward, so that a folder comes
  // after what's in it.
  for ((_, path), to) in state.set_aside.all().under(id).reversed().to_list() {
    move_item(edit state, merge.target, path, merge.target, to)
  }

  for ((_, path), step) in state.steps.all().under(id).reversed().to_list() {
    to = step.to else continue
    if step.outcome == :identical {
      state.items.remove((merge.source, path))
    } else {
      move_item(edit state, merge.source, path, merge.target, to)
    }
  }

  state.merges.put(id, Merge { ..merge, applied_at: now })
}

// A folder joins any that's at `to`, and also stays where it was if something in it was skipped.
fn move_item(edit state: State, tree: Str, path: Str, target: Str, to: Str) {
  item = state.items.get((tree, path)) else panic("the tree hasn't changed since the preview")
  if item.is_folder() {
    _ = trees.ensure_folder(edit state, target, to)
    if trees.has_children(state, tree, path) { return }
  } else {
    trees.insert(edit state, target, to, item)
  }

  state.items.remove((tree, path))
}
