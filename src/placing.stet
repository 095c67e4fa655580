// Puts items in and takes them out, for a write or a merge that has already been judged.
import ./paths { Place }
import ./state { Item, State }

pub spec fn only_adds_folders(before: State, after: State, tree: Str) -> Bool {
  every place: Place { is_same_or_new_folder(before, after, tree, place) }
}

pub spec fn is_same_or_new_folder(before: State, after: State, tree: Str, place: Place) -> Bool {
  after.items.row(place) == before.items.row(place)
    or (place.0 == tree
      and before.items.row(place) is none
      and after.items.row(place)?.upload is none)
}

// Returns the id of the folder at `path`, which it makes if need be, along with those above it.
pub fn ensure_folder(edit state: State, tree: Str, path: Str) -> Int {
  claim only_adds_folders(old state, state, tree)
  claim state.items.row((tree, path))?.id == result

  var at = path
  while not state.items.has((tree, at)) {
    // Each turn fills a path that was empty.
    invariant only_adds_folders(old state, state, tree)

    id = new_id(edit state)
    state.items.insert((tree, at), Item { id })
    at = paths.parent(at) else break
  }

  state.items.get((tree, path))?.id else panic("the folder was there, or has just been made")
}

// Puts an item at a free path, and makes the folders above it.
pub fn insert(edit state: State, tree: Str, path: Str, take item: Item) {
  claim (old state).items.row((tree, path)) is none and state.items.row((tree, path)) == old item
  claim every place: Place {
    place == (tree, path) or is_same_or_new_folder(old state, state, tree, place)
  }

  if paths.parent(path) is some(parent) { _ = ensure_folder(edit state, tree, parent) }
  state.items.insert((tree, path), item)
}

pub fn new_id(edit state: State) -> Int {
  state.items_made += 1
  state.items_made
}

// Removes the item at `path`, whose links lead to the one with the id `into` from now on.
pub fn join(edit state: State, tree: Str, path: Str, item: Item, into: Int) {
  claim every place: Place {
    state.items.row(place)
      == if place == (tree, path) { none } else { (old state).items.row(place) }
  }

  replace_with_link(edit state, tree, path, item)
  state.left_behind.remove(item.id)
  state.joined.insert(item.id, into)
}

// Removes the item at `path`, which becomes an old path of that item's.
pub fn replace_with_link(edit state: State, tree: Str, path: Str, item: Item) {
  state.items.remove((tree, path))
  state.old_paths.put((tree, path, item.kind().name), item.id)
}

// Removes any item at `path`, which then leads nowhere. A root may have no row to remove.
pub fn remove_without_link(edit state: State, tree: Str, path: Str) {
  kind = state.items.get((tree, path))?.kind() else return
  state.items.remove((tree, path))
  state.old_paths.remove((tree, path, kind.name))  // Or it would lead to an earlier item again.
}
