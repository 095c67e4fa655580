// A member's changes to the items in a tree, and why each may be refused.
import error
import ./conditions { Conditions }
import ./finding
import ./paths
import ./placing
import ./state { arrival_key, Item, Kind, max_items_per_tree, State, Upload }
import ./trees

// Fails unless an item of that kind may be put at `path`, along with any folders that it needs.
fn check_writable(state: State, tree: Str, path: Str, kind: Kind) {
  trees.check_exists(state, tree)

  // It goes up until it finds an item or an old path, and the root is always one or the other.
  var at = path, needed = kind
  loop {
    if finding.moved_refusal(state, tree, at, needed) is some(refusal) { fail refusal }
    if finding.kind_at(state, tree, at) is some(found) {
      if found == needed { return }
      fail error.conflict("A {found} is in the way.", code: "in_the_way")
    }

    at = paths.parent(at) else ""
    needed = :folder
  }
}

// Fails unless a file may be uploaded to `path`. The conditions come after the other refusals.
pub fn check_upload(state: State, tree: Str, path: Str, conditions: Conditions) {
  check_writable(state, tree, path, :file)
  check_room(state, tree, path)
  check_conditions(state.items.get((tree, path)), conditions)
}

// `State.rules` gives the same refusal, but too late to come before a condition's.
fn check_room(state: State, tree: Str, path: Str) {
  var at = path, size = state.items.count_under(tree)
  while not state.items.has((tree, at)) {
    size += 1
    if size > max_items_per_tree { fail error.conflict("The tree has too many items.") }
    at = paths.parent(at) else break
  }
}

fn check_conditions(item: Item?, conditions: Conditions) {
  if not conditions.hold(item?.upload?.file.sha256) {
    fail error.new(412, "The file doesn't meet If-Match or If-None-Match.")
  }
}

fn check_not_just_merged(state: State, tree: Str, path: Str, conditions: Conditions) {
  seen = conditions.merges_seen else return
  if state.arrivals.get(arrival_key(tree, path)) is some(number) and number > seen {
    fail error.conflict("A merge has just put a file at that path.", code: "just_merged")
  }
}

// Whether a merge has put a file at `path` since the request began.
spec fn is_overtaken(state: State, tree: Str, path: Str, conditions: Conditions) -> Bool {
  conditions.merges_seen is some(seen)
    and state.arrivals.row(arrival_key(tree, path)) is some(number)
    and number > seen
}

// Returns false if the folder was already there.
pub fn add_folder(edit state: State, tree: Str, path: Str) -> Bool {
  check_writable(state, tree, path, :folder)
  if finding.kind_at(state, tree, path) is not none { return false }
  trees.mark_changed(edit state, tree)
  _ = placing.ensure_folder(edit state, tree, path)
  true
}

// Returns false if the upload replaced a file's contents.
pub fn put_file(
  edit state: State,
  tree: Str,
  path: Str,
  upload: Upload,
  conditions: Conditions = Conditions {},
) -> Bool {
  // It only replaces what the conditions allow, and a refusal changes nothing.
  claim if succeeds {
    conditions.hold((old state).items.row((tree, path))?.upload?.file.sha256)
      and not is_overtaken(old state, tree, path, conditions)
  }

  claim if fails { identical(state, old state) }

  // The last check isn't in `check_upload`, so that the refusals of a body come before it too.
  check_upload(state, tree, path, conditions)
  check_not_just_merged(state, tree, path, conditions)
  trees.mark_changed(edit state, tree)
  if state.items.update((tree, path), item => { item.upload = upload }) { return false }
  id = placing.new_id(edit state)
  placing.insert(edit state, tree, path, Item { id, upload })
  true
}

pub fn delete_file(
  edit state: State,
  tree: Str,
  path: Str,
  conditions: Conditions = Conditions {},
) {
  // It only deletes what the conditions allow, and a refusal changes nothing.
  claim if succeeds {
    conditions.hold((old state).items.row((tree, path))?.upload?.file.sha256)
      and not is_overtaken(old state, tree, path, conditions)
  }

  claim if fails { identical(state, old state) }

  check_conditions(finding.file_at(state, tree, path), conditions)
  check_not_just_merged(state, tree, path, conditions)
  trees.mark_changed(edit state, tree)
  placing.remove_without_link(edit state, tree, path)
}

pub fn delete_folder(edit state: State, tree: Str, path: Str) {
  claim if fails { identical(state, old state) }

  finding.check_is_folder(state, tree, path)
  if path == "" {
    fail error.conflict("A tree's root can't be deleted.", code: "root")
  }

  if state.has_children((tree, path)) {
    fail error.conflict("The folder isn't empty.", code: "not_empty")
  }

  trees.mark_changed(edit state, tree)
  folder = state.items.get((tree, path)) else panic("it has just been found")

  // A folder that stayed behind finishes its move, unless there's no other folder left to join.
  if state.left_behind.get(folder.id) is some(into)
      and state.locate(into) is some((_, heir))
      and heir.id != folder.id {
    return placing.join(edit state, tree, path, folder, into)
  }

  state.left_behind.remove(folder.id)
  placing.remove_without_link(edit state, tree, path)
}
