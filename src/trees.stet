// Finding and changing the items in a tree.
import error
import ./paths
import ./state { Item, State, Tree }

pub fn version(state: State, tree: Str) -> Int {
  state.trees.get(tree)?.version else fail error.not_found("There is no such tree.")
}

// Every change to a tree's items has to call this, or `State.rules` refuses it.
pub fn mark_changed(edit state: State, tree: Str) {
  state.trees.put(tree, Tree { version: version(state, tree) + 1 })
}

pub fn add(edit state: State, name: Str) {
  if state.trees.has(name) { fail error.conflict("A tree has that name.", code: "taken") }
  state.trees.insert(name, Tree {})
  _ = ensure_folder(edit state, name, "")
}

// Returns the id of the folder at `path`, which it makes if need be, along with those above it.
pub fn ensure_folder(edit state: State, tree: Str, path: Str) -> Int {
  if state.items.get((tree, path)) is some(item) { return item.id }
  if paths.parent(path) is some(parent) { _ = ensure_folder(edit state, tree, parent) }
  state.items_made += 1
  state.items.insert((tree, path), Item { id: state.items_made })
  state.items_made
}

// Returns false if the folder was already there.
pub fn add_folder(edit state: State, tree: Str, path: Str) -> Bool {
  if state.items.has((tree, path)) { return false }
  mark_changed(edit state, tree)
  _ = ensure_folder(edit state, tree, path)
  true
}

pub fn is_empty_folder(state: State, tree: Str, path: Str) -> Bool {
  state.items.count_by(it => it.parent, (tree, path)) == 0
}

pub fn remove_folder(edit state: State, tree: Str, path: Str) {
  if not state.items.has((tree, path)) { fail error.not_found("There is no such folder.") }
  if path == "" {
    fail error.conflict("A tree's root can't be deleted.", code: "root")
  }

  if not is_empty_folder(state, tree, path) {
    fail error.conflict("The folder isn't empty.", code: "not_empty")
  }

  mark_changed(edit state, tree)
  state.items.remove((tree, path))
}
