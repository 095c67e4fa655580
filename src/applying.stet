// Carries out a saved preview, in one change.
part proofs/applying

import ./merges
import ./paths { Place }
import ./placing
import ./previews
import ./state { arrival_key, Item, Merge, State }
import ./trees

// ## What the claims on `apply` mean

spec fn is_ready(state: State, id: Str, preview_id: Str) -> Bool {
  merge = state.merges.row(id) else return false
  preview = merge.preview else return false
  merge.applied_at is none
    and preview.id == preview_id
    and state.trees.row(merge.source) is some(source)
    and state.trees.row(merge.target) is some(target)
    and preview.basis.source == source.version
    and preview.basis.target == target.version
    and preview.basis.wishes == merge.wishes_version
}

spec fn is_shown_to_move(state: State, id: Str, merge: Merge, place: Place) -> Bool {
  (place.0 == merge.source and state.steps.row((id, place.1))?.to is not none)
    or (place.0 == merge.target and state.set_aside.row((id, place.1)) is not none)
}

spec fn is_kept(before: State, after: State, place: Place) -> Bool {
  before.items.row(place) is none or after.items.row(place) == before.items.row(place)
}

spec fn has_delivered(before: State, after: State, id: Str, merge: Merge, path: Str) -> Bool {
  step = before.steps.row((id, path)) else return true
  item = before.items.row((merge.source, path)) else return true
  to = step.to else return true
  item.is_folder()
    or (after.items.row((merge.source, path)) is none
      and (step.outcome == :identical or after.items.row((merge.target, to)) == item))
}

// A plan's new paths are free, so none of them is set aside in its turn.
spec fn has_set_aside(before: State, after: State, id: Str, merge: Merge, path: Str) -> Bool {
  to = before.set_aside.row((id, path)) else return true
  item = before.items.row((merge.target, path)) else return true
  item.is_folder()
    or before.set_aside.row((id, to)) is not none
    or after.items.row((merge.target, to)) == item
}

spec fn changes_only_its_trees(before: State, after: State, merge: Merge) -> Bool {
  every place: Place {
    place.0 == merge.source
      or place.0 == merge.target
      or after.items.row(place) == before.items.row(place)
  }
}

spec fn has_risen(before: State, after: State, tree: Str) -> Bool {
  before.trees.row(tree) is some(was)
    and after.trees.row(tree) is some(now)
    and now.version > was.version
}

// ## Applying

pub fn apply(edit state: State, id: Str, preview_id: Str, now: Moment) {
  // It applies only the preview that was named, and refuses that only if it's stale or applied.
  claim succeeds == is_ready(old state, id, preview_id)

  // Skipped items stay as they are, and so do the target's other items, and those of other trees.
  claim if succeeds and (old state).merges.row(id) is some(open) and open.source != open.target {
    every place: Place {
      is_shown_to_move(old state, id, open, place) or is_kept(old state, state, place)
    }
  }

  // Every source file that isn't skipped leaves the source. Each file that's shown as moved,
  // renamed, displaced or set aside is at its new path, with the same id and upload.
  claim if succeeds and (old state).merges.row(id) is some(open) and open.source != open.target {
    every path: Text {
      has_delivered(old state, state, id, open, path)
        and has_set_aside(old state, state, id, open, path)
    }
  }

  // Only its two trees change, and both of their versions rise.
  claim if succeeds and (old state).merges.row(id) is some(open) {
    changes_only_its_trees(old state, state, open)
      and has_risen(old state, state, open.source)
      and has_risen(old state, state, open.target)
  }

  merge = merges.find_open(state, id)
  previews.check_current(state, merge, previews.find(state, id, preview_id).basis)
  trees.mark_changed(edit state, merge.source)
  trees.mark_changed(edit state, merge.target)
  state.merges_applied += 1

  make_way(edit state, id, merge)
  pour(edit state, id, merge)
  state.merges.put(id, Merge { ..merge, applied_at: now })
}

// Sets the target's items aside. It goes backward, so that a folder comes after what's in it.
fn make_way(edit state: State, id: Str, merge: Merge) {
  claim every path: Text { has_set_aside(old state, state, id, merge, path) }
  claim only_sets_aside(old state, state, id, merge)

  moves = state.set_aside.all().under(id).reversed().to_list()
  for done, ((_, path), to) in moves {
    invariant only_sets_aside(old state, state, id, merge)
    invariant every i in 0..done { has_set_aside(old state, state, id, merge, moves[i].0.1) }
    invariant every i in done..moves.size {
      is_kept(old state, state, (merge.target, moves[i].0.1))
    }

    move_item(edit state, merge.target, path, merge.target, to)
  }
}

// Moves the source's items, backward too.
fn pour(edit state: State, id: Str, merge: Merge) {
  claim changes_only_its_trees(old state, state, merge)
  claim if merge.source != merge.target {
    only_pours(old state, state, id, merge)
      and every path: Text { has_delivered(old state, state, id, merge, path) }
  }

  steps = state.steps.all().under(id).reversed().to_list()
  for done, ((_, path), step) in steps {
    invariant changes_only_its_trees(old state, state, merge)
    invariant merge.source == merge.target or only_pours(old state, state, id, merge)
    invariant merge.source == merge.target
      or every i in 0..done { has_delivered(old state, state, id, merge, steps[i].0.1) }

    prove (old state).steps.row((id, path)) == step
    to = step.to else continue
    if step.outcome == :identical {
      (ours, twin) = (item_at(state, merge.source, path), item_at(state, merge.target, to))
      placing.join(edit state, merge.source, path, ours, twin.id)
    } else {
      move_item(edit state, merge.source, path, merge.target, to)
    }
  }
}

fn item_at(state: State, tree: Str, path: Str) -> Item {
  state.items.get((tree, path)) else panic("the trees haven't changed since the preview")
}

// A folder joins any that's at `to`, and also stays where it was if something in it was skipped.
fn move_item(edit state: State, tree: Str, path: Str, target: Str, to: Str) {
  claim every place: Place {
    place == (tree, path)
      or state.items.row(place) == (old state).items.row(place)
      or (place.0 == target and (old state).items.row(place) is none)
  }

  claim (old state).items.row((tree, path)) is some(moved)
    and (moved.is_folder() or state.items.row((target, to)) == moved)
    and (tree == target
      or state.items.row((tree, path)) is none
      or (moved.is_folder() and state.items.row((tree, path)) == moved))

  item = item_at(state, tree, path)
  if item.is_folder() {
    folder_id = placing.ensure_folder(edit state, target, to)
    if not state.has_children((tree, path)) {
      placing.join(edit state, tree, path, item, folder_id)
    } else if path != "" {
      state.left_behind.put(item.id, folder_id)
    }
  } else {
    placing.replace_with_link(edit state, tree, path, item)
    placing.insert(edit state, target, to, item)
    state.arrivals.put(arrival_key(target, to), state.merges_applied)
  }
}
