// A merge's life in the store, from its proposal on.
import error
import ./state { Merge, State }
import ./trees

pub fn find(state: State, id: Str) -> Merge {
  state.merges.get(id) else fail error.not_found("There is no such merge.")
}

pub fn propose(edit state: State, id: Str, take merge: Merge) {
  _ = trees.version(state, merge.source)
  _ = trees.version(state, merge.target)
  if merge.source == merge.target {
    fail error.bad_request("A tree can't be merged into itself.", code: "same_tree")
  }

  state.merges.insert(id, merge)
}

pub fn withdraw(edit state: State, id: Str) {
  _ = find(state, id)
  state.merges.remove(id)
}
