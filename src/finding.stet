// What's at a path, and where an old path leads.
import error
import ./refusals
import ./state { Item, Kind, Place, State }

// A root that has moved is back once its old path leads nowhere, though it has no row until
// something is put in it.
pub fn kind_at(state: State, tree: Str, path: Str) -> Kind? {
  if state.items.get((tree, path)) is some(item) { return item.kind() }
  is_root = path == "" and state.trees.has(tree) and moved_to(state, tree, "", :folder) is none
  if is_root { :folder } else { none }
}

// Fails unless there's an item of that kind at `path`.
pub fn check_exists(state: State, tree: Str, path: Str, kind: Kind) {
  if kind_at(state, tree, path) == kind { return }
  check_not_moved(state, tree, path, kind)
  fail error.not_found("There is no such {kind}.")
}

// This isn't for a root folder, which may have no row.
pub fn find(state: State, tree: Str, path: Str, kind: Kind) -> Item {
  check_exists(state, tree, path, kind)
  state.items.get((tree, path)) else panic("only a root has no row")
}

// Returns where an old path leads, or none if it's in use again, or its item has been deleted.
pub fn moved_to(state: State, tree: Str, path: Str, kind: Kind) -> Place? {
  if state.items.get((tree, path))?.kind() == kind { return none }
  (place, _) = try state.locate(try state.old_paths.get((tree, path, kind.name)))
  place
}

// A write to an old path is refused. It would break the link, and split the file in two.
pub fn check_not_moved(state: State, tree: Str, path: Str, kind: Kind) {
  (new_tree, new_path) = moved_to(state, tree, path, kind) else return
  message: Literal = "A merge has moved that item, or a folder above it, to this tree and path."
  fail refusals.conflict_at("moved", message, new_tree, new_path)
}
