// Adding and deleting trees, and their versions.
import error
import ./paths { Place }
import ./placing
import ./refusals
import ./state { State, Tree }

fn no_such_tree() -> error.Error { error.not_found("There is no such tree.") }

pub fn find(state: State, tree: Str) -> Tree { state.trees.get(tree) else fail no_such_tree() }

pub fn check_exists(state: State, tree: Str) {
  if not state.trees.has(tree) { fail no_such_tree() }
}

// Fails unless the name still belongs to the tree that had this id.
pub fn check_is_same(state: State, tree: Str, id: Int?) {
  if find(state, tree).id != id { fail no_such_tree() }
}

// Every change to a tree's items has to call this, or `State.rules` refuses it.
pub fn mark_changed(edit state: State, tree: Str) {
  earlier = find(state, tree)
  state.trees.put(tree, Tree { ..earlier, version: earlier.version + 1 })
}

pub fn add(edit state: State, name: Str) {
  if state.trees.has(name) { fail error.conflict("A tree has that name.", code: "taken") }
  id = placing.ensure_folder(edit state, name, "")
  state.trees.insert(name, Tree { id })
}

// Deletes a tree that nothing needs. Its old paths that lead nowhere are left, and never lead
// anywhere again, since no id is used twice.
pub fn delete(edit state: State, tree: Str) {
  // It refuses just a tree that's missing or still needed, and a refusal changes nothing.
  claim succeeds == ((old state).trees.has(tree) and not is_needed(old state, tree))
  claim if fails { identical(state, old state) }

  // No file goes with it, and every other tree is left as it was.
  claim every place: Place {
    state.items.row(place) == (old state).items.row(place)
      or (place == (tree, "") and (old state).items.row(place)?.upload is none)
  }

  claim state.trees.differs_only_at((old state).trees, tree)

  // Nothing is left for a new tree of that name to find.
  claim if succeeds {
    state.trees.row(tree) is none and every path: Text { state.items.row((tree, path)) is none }
  }

  check_exists(state, tree)
  if holds_anything(state, tree) {
    fail error.conflict("The tree isn't empty.", code: "not_empty")
  }

  if is_in_a_proposal(state, tree) {
    fail error.conflict("A merge that hasn't been applied has this tree.", code: "in_use")
  }

  if path_leading_out(state, tree) is some(path) {
    fail refusals.conflict_at("in_use", "This old path still leads to another tree.", tree, path)
  }

  state.trees.remove(tree)
  placing.remove_without_link(edit state, tree, "")
}

spec fn is_needed(state: State, tree: Str) -> Bool {
  not (every path: Text { not is_content(state, tree, path) })
    or not (every id: Text { not is_open_merge_of(state, tree, id) })
    or not (every path: Text {
      every kind: Text { not leads_out(state, tree, path, kind) }
    })
}

spec fn is_content(state: State, tree: Str, path: Str) -> Bool {
  state.items.row((tree, path)) is some(item) and (path != "" or item.upload is not none)
}

spec fn is_open_merge_of(state: State, tree: Str, id: Str) -> Bool {
  merge = state.merges.row(id) else return false
  merge.applied_at is none and (merge.source == tree or merge.target == tree)
}

spec fn leads_out(state: State, tree: Str, path: Str, kind: Str) -> Bool {
  id = state.old_paths.row((tree, path, kind)) else return false
  ((holder, _), _) = state.locate(id) else return false
  holder != tree and state.items.row((tree, path))?.kind().name != kind
}

fn holds_anything(state: State, tree: Str) -> Bool {
  claim result != every path: Text { not is_content(state, tree, path) }

  for row in state.items.all().under(tree) {
    invariant every path: Text {
      not is_content(state, tree, path) or _rest.rows_left().has((tree, path))
    }

    if row.key().1 != "" or not row.value().is_folder() { return true }
  }

  false
}

fn is_in_a_proposal(state: State, tree: Str) -> Bool {
  claim result != every id: Text { not is_open_merge_of(state, tree, id) }

  for row in state.merges.all() {
    merge = row.value()
    if merge.applied_at is none and (merge.source == tree or merge.target == tree) { return true }
  }

  false
}

// Returns the first of the tree's old paths that leads to an item in another tree.
fn path_leading_out(state: State, tree: Str) -> Text? {
  claim (result is none) == every path: Text {
    every kind: Text { not leads_out(state, tree, path, kind) }
  }

  for row in state.old_paths.all().under(tree) {
    invariant every path: Text {
      every kind: Text {
        not leads_out(state, tree, path, kind) or _rest.rows_left().has((tree, path, kind))
      }
    }

    ((holder, _), _) = state.locate(row.value()) else continue
    (_, path, kind) = row.key()
    if holder != tree and state.items.get((tree, path))?.kind().name != kind { return path }
  }

  none
}
