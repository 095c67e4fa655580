// Finding and changing the items in a tree.
import error
import json { Json }
import ./paths
import ./state { Item, State, Tree, Upload }

pub fn version(state: State, tree: Str) -> Int {
  state.trees.get(tree)?.version else fail error.not_found("There is no such tree.")
}

// Every change to a tree's items has to call this, or `State.rules` refuses it.
pub fn mark_changed(edit state: State, tree: Str) {
  state.trees.put(tree, Tree { version: version(state, tree) + 1 })
}

pub fn add(edit state: State, name: Str) {
  if state.trees.has(name) { fail error.conflict("A tree has that name.", code: "taken") }
  state.trees.insert(name, Tree {})
  _ = ensure_folder(edit state, name, "")
}

pub type Kind = file | folder
pub Kind is Json

pub fn kind_of(item: Item) -> Kind {
  if item.is_folder() { :folder } else { :file }
}

// Fails with 404 unless there's an item of that kind at `path`.
pub fn find(state: State, tree: Str, path: Str, kind: Kind) -> Item {
  if state.items.get((tree, path)) is some(item) and kind_of(item) == kind { return item }
  fail error.not_found("There is no such {kind}.")
}

// Fails unless an item of that kind may be put at `path`.
pub fn check_writable(state: State, tree: Str, path: Str, kind: Kind) {
  _ = version(state, tree)
  if state.items.get((tree, path)) is some(item) {
    if kind_of(item) == kind { return }
    fail error.conflict("A {kind_of(item)} is in the way.", code: "in_the_way")
  }

  if paths.parent(path) is some(parent) { check_writable(state, tree, parent, :folder) }
}

// Returns the id of the folder at `path`, which it makes if need be, along with those above it.
pub fn ensure_folder(edit state: State, tree: Str, path: Str) -> Int {
  if state.items.get((tree, path)) is some(item) {
    if not item.is_folder() { panic("the caller has made sure that no file is in the way") }
    return item.id
  }

  id = new_id(edit state)
  insert(edit state, tree, path, Item { id })
  id
}

// Puts an item at a free path, and makes the folders above it.
pub fn insert(edit state: State, tree: Str, path: Str, take item: Item) {
  if paths.parent(path) is some(parent) { _ = ensure_folder(edit state, tree, parent) }
  state.items.insert((tree, path), item)
}

fn new_id(edit state: State) -> Int {
  state.items_made += 1
  state.items_made
}

// Returns false if the folder was already there.
pub fn add_folder(edit state: State, tree: Str, path: Str) -> Bool {
  check_writable(state, tree, path, :folder)
  if state.items.has((tree, path)) { return false }
  mark_changed(edit state, tree)
  _ = ensure_folder(edit state, tree, path)
  true
}

// Returns false if the upload replaced a file's contents.
pub fn put_file(edit state: State, tree: Str, path: Str, upload: Upload) -> Bool {
  check_writable(state, tree, path, :file)
  mark_changed(edit state, tree)
  if state.items.update((tree, path), item => { item.upload = upload }) { return false }
  id = new_id(edit state)
  insert(edit state, tree, path, Item { id, upload })
  true
}

pub fn has_children(state: State, tree: Str, path: Str) -> Bool {
  state.items.count_by(it => it.parent, (tree, path)) > 0
}

pub fn remove(edit state: State, tree: Str, path: Str, kind: Kind) {
  _ = find(state, tree, path, kind)
  if path == "" {
    fail error.conflict("A tree's root can't be deleted.", code: "root")
  }

  if has_children(state, tree, path) {
    fail error.conflict("The folder isn't empty.", code: "not_empty")
  }

  mark_changed(edit state, tree)
  state.items.remove((tree, path))
}
