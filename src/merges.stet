// A merge's life in the store, from its proposal on.
import error
import ./choices { Choice, Choices }
import ./destinations { Destinations }
import ./finding
import ./state { Merge, State }
import ./trees

pub fn find(state: State, id: Str) -> Merge {
  state.merges.get(id) else fail error.not_found("There is no such merge.")
}

// An applied merge is a record of what was done, so it can only be read.
pub fn find_open(state: State, id: Str) -> Merge {
  merge = find(state, id)
  if merge.applied_at is not none {
    fail error.conflict("This merge has been applied.", code: "already_applied")
  }

  merge
}

pub fn propose(edit state: State, id: Str, take merge: Merge) {
  trees.check_exists(state, merge.source)
  trees.check_exists(state, merge.target)
  if merge.source == merge.target {
    fail error.bad_request("A tree can't be merged into itself.", code: "same_tree")
  }

  state.merges.insert(id, merge)
}

pub fn withdraw(edit state: State, id: Str) {
  _ = find_open(state, id)
  state.merges.remove(id)
  _ = state.choices.remove_range(:under(id))
  _ = state.destinations.remove_range(:under(id))
  discard_plan(edit state, id)
}

pub fn discard_plan(edit state: State, id: Str) {
  _ = state.steps.remove_range(:under(id))
  _ = state.set_aside.remove_range(:under(id))
}

// A path that the source doesn't have is refused, so that a misspelled one isn't just ignored.
fn check_in_source(state: State, merge: Merge, path: Str) {
  if finding.kind_at(state, merge.source, path) is none {
    fail error.not_found("The source has nothing at that path.")
  }
}

// Every change to a merge's choices or destinations has to call this, or `State.rules` refuses it.
fn mark_wishes_changed(edit state: State, id: Str, take merge: Merge) {
  state.merges.put(id, Merge { ..merge, wishes_version: merge.wishes_version + 1 })
}

// ## Choices

pub fn choices_of(state: State, id: Str) -> Choices {
  claim every path: Text { result.get(path) == state.choices.row((id, path)) }

  Map.of(state.choices.all().under(id).to_list(), (((_, path), choice)) => (path, choice))
}

pub fn choose(edit state: State, id: Str, path: Str, choice: Choice) {
  merge = find_open(state, id)
  check_in_source(state, merge, path)
  state.choices.put((id, path), choice)
  mark_wishes_changed(edit state, id, merge)
}

pub fn clear_choice(edit state: State, id: Str, path: Str) {
  merge = find_open(state, id)
  if not state.choices.has((id, path)) { fail error.not_found("No choice was made there.") }
  state.choices.remove((id, path))
  mark_wishes_changed(edit state, id, merge)
}

// ## Destinations

pub fn destinations_of(state: State, id: Str) -> Destinations {
  claim every path: Text { result.get(path) == state.destinations.row((id, path)) }

  Map.of(state.destinations.all().under(id).to_list(), (((_, path), to)) => (path, to))
}

pub fn send(edit state: State, id: Str, path: Str, to: Str) {
  merge = find_open(state, id)
  check_in_source(state, merge, path)
  state.destinations.put((id, path), to)
  mark_wishes_changed(edit state, id, merge)
}

pub fn clear_destination(edit state: State, id: Str, path: Str) {
  merge = find_open(state, id)
  if not state.destinations.has((id, path)) {
    fail error.not_found("No destination was set there.")
  }

  state.destinations.remove((id, path))
  mark_wishes_changed(edit state, id, merge)
}
