// A member's changes to the items in a tree, and why each may be refused.
import error
import ./conditions { Conditions }
import ./finding
import ./paths
import ./placing
import ./state { arrival_key, Item, Kind, max_items_per_tree, State, Upload }
import ./trees

// Fails unless an item of that kind may be put at `path`, along with any folders that it needs.
fn check_writable(state: State, tree: Str, path: Str, kind: Kind) {
  trees.check_exists(state, tree)

  // It goes up until it finds an item or an old path, and the root is always one or the other.
  var at = path, needed = kind
  loop {
    if finding.moved_refusal(state, tree, at, needed) is some(refusal) { fail refusal }
    if finding.kind_at(state, tree, at) is some(found) {
      if found == needed { return }
      fail error.conflict("A {found} is in the way.", code: "in_the_way")
    }

    at = paths.parent(at) else ""
    needed = :folder
  }
}

// ## Folders

// Returns false if the folder was already there.
pub fn add_folder(edit state: State, tree: Str, path: Str) -> Bool {
  check_writable(state, tree, path, :folder)
  if finding.kind_at(state, tree, path) is not none { return false }
  trees.mark_changed(edit state, tree)
  _ = placing.ensure_folder(edit state, tree, path)
  true
}

pub fn delete_folder(edit state: State, tree: Str, path: Str) {
  claim if fails { identical(state, old state) }

  finding.check_is_folder(state, tree, path)
  if path == "" {
    fail error.conflict("A tree's root can't be deleted.", code: "root")
  }

  if state.has_children((tree, path)) {
    fail error.conflict("The folder isn't empty.", code: "not_empty")
  }

  trees.mark_changed(edit state, tree)
  folder = state.items.get((tree, path)) else panic("it has just been found")

  // A folder that stayed behind finishes its move, unless there's no other folder left to join.
  if state.left_behind.get(folder.id) is some(into)
      and state.locate(into) is some((_, heir))
      and heir.id != folder.id {
    return placing.join(edit state, tree, path, folder, into)
  }

  state.left_behind.remove(folder.id)
  placing.remove_without_link(edit state, tree, path)
}

// ## Files

// An upload or a deletion of a file, with all that it knew when it began.
pub data FileWrite {
  tree: Text,
  path: Text,
  conditions: Conditions,
  tree_id: Int?,  // The tree may be deleted, and its name given to a new one, while a body arrives.
  merges_seen: Int,  // how many merges had been applied
}

// Call this before the request waits for anything.
pub fn begin(
  state: State,
  tree: Str,
  path: Str,
  take conditions: Conditions = Conditions {},
) -> FileWrite {
  FileWrite {
    tree,
    path,
    conditions,
    tree_id: state.trees.get(tree)?.id,
    merges_seen: state.merges_applied,
  }
}

// An upload is judged before its body is read, and again as it's saved.
pub type Stage = before_body | saving

// These are an upload's refusals, in order. The library's refusals of a body come between the two
// stages, and the one for what's left of a member's quota comes last of all.
pub fn check_upload(state: State, write: FileWrite, stage: Stage) {
  trees.check_is_same(state, write.tree, write.tree_id)
  check_writable(state, write.tree, write.path, :file)
  check_room(state, write.tree, write.path)
  check_conditions(state.items.get((write.tree, write.path)), write.conditions)
  if stage == :saving { check_not_just_merged(state, write) }
}

// Returns false if the upload replaced a file's contents.
pub fn put_file(edit state: State, write: FileWrite, upload: Upload) -> Bool {
  // It only replaces what the conditions allow, and a refusal changes nothing.
  claim if succeeds { is_allowed(old state, write) }
  claim if fails { identical(state, old state) }

  check_upload(state, write, :saving)
  trees.mark_changed(edit state, write.tree)
  if state.items.update((write.tree, write.path), item => { item.upload = upload }) { return false }
  id = placing.new_id(edit state)
  placing.insert(edit state, write.tree, write.path, Item { id, upload })
  true
}

// A deletion has no body, so it goes by the tree's name alone.
pub fn delete_file(edit state: State, write: FileWrite) {
  // It only deletes what the conditions allow, and a refusal changes nothing.
  claim if succeeds { is_allowed(old state, write) }
  claim if fails { identical(state, old state) }

  check_conditions(finding.file_at(state, write.tree, write.path), write.conditions)
  check_not_just_merged(state, write)
  trees.mark_changed(edit state, write.tree)
  placing.remove_without_link(edit state, write.tree, write.path)
}

// Whether the write's conditions hold, and no merge has put a file at its path since it began.
spec fn is_allowed(state: State, write: FileWrite) -> Bool {
  is_overtaken = state.arrivals.row(arrival_key(write.tree, write.path)) is some(number)
    and number > write.merges_seen
  write.conditions.hold(state.items.row((write.tree, write.path))?.upload?.file.sha256)
    and not is_overtaken
}

// `State.rules` gives the same refusal, but too late to come before a condition's.
fn check_room(state: State, tree: Str, path: Str) {
  var at = path, size = state.items.count_under(tree)
  while not state.items.has((tree, at)) {
    size += 1
    if size > max_items_per_tree { fail error.conflict("The tree has too many items.") }
    at = paths.parent(at) else break
  }
}

fn check_conditions(item: Item?, conditions: Conditions) {
  if not conditions.hold(item?.upload?.file.sha256) {
    fail error.new(412, "The file doesn't meet If-Match or If-None-Match.")
  }
}

fn check_not_just_merged(state: State, write: FileWrite) {
  number = state.arrivals.get(arrival_key(write.tree, write.path)) else return
  if number > write.merges_seen {
    fail error.conflict("A merge has just put a file at that path.", code: "just_merged")
  }
}
