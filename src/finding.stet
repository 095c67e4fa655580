// What's at a path, and where an old path leads.
import error
import ./paths { Place }
import ./refusals
import ./state { Item, Kind, State }

// A tree's root is either there or has moved. One that has moved is back once its old path leads
// nowhere, though it has no row until something is put in it. So ask this whether a folder exists,
// and not `state.items`.
pub fn kind_at(state: State, tree: Str, path: Str) -> Kind? {
  if state.items.get((tree, path)) is some(item) { return item.kind() }
  is_root = path == "" and state.trees.has(tree) and moved_to(state, tree, "", :folder) is none
  if is_root { :folder } else { none }
}

pub fn check_is_folder(state: State, tree: Str, path: Str) {
  if kind_at(state, tree, path) != :folder { fail missing(state, tree, path, :folder) }
}

pub fn file_at(state: State, tree: Str, path: Str) -> Item {
  if state.items.get((tree, path)) is some(item) and not item.is_folder() { return item }
  fail missing(state, tree, path, :file)
}

fn missing(state: State, tree: Str, path: Str, kind: Kind) -> error.Error {
  moved_refusal(state, tree, path, kind) else error.not_found("There is no such {kind}.")
}

// Returns where an old path leads, or none if it's in use again, or its item has been deleted.
pub fn moved_to(state: State, tree: Str, path: Str, kind: Kind) -> Place? {
  if state.items.get((tree, path))?.kind() == kind { return none }
  (place, _) = try state.locate(try state.old_paths.get((tree, path, kind.name)))
  place
}

// A write to an old path is refused. It would break the link, and split the file in two.
pub fn moved_refusal(state: State, tree: Str, path: Str, kind: Kind) -> error.Error? {
  (new_tree, new_path) = try moved_to(state, tree, path, kind)
  message: Literal = "A merge has moved that item, or a folder above it, to this tree and path."
  refusals.conflict_at("moved", message, new_tree, new_path)
}
