// Finding and changing the items in a tree.
import error
import ./conditions { Conditions }
import ./paths
import ./refusals
import ./state { arrival_key, Item, Kind, max_items_per_tree, Place, State, Tree, Upload }

fn no_such_tree() -> error.Error { error.not_found("There is no such tree.") }

fn named(state: State, tree: Str) -> Tree { state.trees.get(tree) else fail no_such_tree() }

pub fn version(state: State, tree: Str) -> Int { named(state, tree).version }

// Fails unless the name still belongs to the tree that had this id.
pub fn check_is_same(state: State, tree: Str, id: Int?) {
  if named(state, tree).id != id { fail no_such_tree() }
}

// Every change to a tree's items has to call this, or `State.rules` refuses it.
pub fn mark_changed(edit state: State, tree: Str) {
  earlier = named(state, tree)
  state.trees.put(tree, Tree { ..earlier, version: earlier.version + 1 })
}

pub fn add(edit state: State, name: Str) {
  if state.trees.has(name) { fail error.conflict("A tree has that name.", code: "taken") }
  id = ensure_folder(edit state, name, "")
  state.trees.insert(name, Tree { id })
}

// Deletes a tree that nothing needs. Its old paths that lead nowhere are left, and never lead
// anywhere again, since no id is used twice.
pub fn delete(edit state: State, tree: Str) {
  // It refuses just a tree that's missing or still needed, and a refusal changes nothing.
  claim succeeds == ((old state).trees.has(tree) and not is_needed(old state, tree))
  claim if fails { identical(state, old state) }

  // No file goes with it, and every other tree is left as it was.
  claim every place: Place {
    state.items.row(place) == (old state).items.row(place)
      or (place == (tree, "") and (old state).items.row(place)?.upload is none)
  }

  claim state.trees.differs_only_at((old state).trees, tree)

  // Nothing is left for a new tree of that name to find.
  claim if succeeds {
    state.trees.row(tree) is none and every path: Text { state.items.row((tree, path)) is none }
  }

  _ = version(state, tree)
  if holds_anything(state, tree) {
    fail error.conflict("The tree isn't empty.", code: "not_empty")
  }

  if is_in_a_proposal(state, tree) {
    fail error.conflict("A merge that hasn't been applied has this tree.", code: "in_use")
  }

  if path_leading_out(state, tree) is some(path) {
    fail refusals.conflict_at("in_use", "This old path still leads to another tree.", tree, path)
  }

  state.trees.remove(tree)

  // A tree that was merged whole has no row for its root.
  if state.items.has((tree, "")) { discard(edit state, tree, "", :folder) }
}

spec fn is_needed(state: State, tree: Str) -> Bool {
  not (every path: Text { not is_content(state, tree, path) })
    or not (every id: Text { not is_open_merge_of(state, tree, id) })
    or not (every path: Text {
      every kind: Text { not leads_out(state, tree, path, kind) }
    })
}

spec fn is_content(state: State, tree: Str, path: Str) -> Bool {
  state.items.row((tree, path)) is some(item) and (path != "" or item.upload is not none)
}

spec fn is_open_merge_of(state: State, tree: Str, id: Str) -> Bool {
  merge = state.merges.row(id) else return false
  merge.applied_at is none and (merge.source == tree or merge.target == tree)
}

spec fn leads_out(state: State, tree: Str, path: Str, kind: Str) -> Bool {
  id = state.old_paths.row((tree, path, kind)) else return false
  ((holder, _), _) = state.locate(id) else return false
  holder != tree and state.items.row((tree, path))?.kind().name != kind
}

fn holds_anything(state: State, tree: Str) -> Bool {
  claim result != every path: Text { not is_content(state, tree, path) }

  for row in state.items.all().under(tree) {
    invariant every path: Text {
      not is_content(state, tree, path) or _rest.rows_left().has((tree, path))
    }

    if row.key().1 != "" or not row.value().is_folder() { return true }
  }

  false
}

fn is_in_a_proposal(state: State, tree: Str) -> Bool {
  claim result != every id: Text { not is_open_merge_of(state, tree, id) }

  for row in state.merges.all() {
    merge = row.value()
    if merge.applied_at is none and (merge.source == tree or merge.target == tree) { return true }
  }

  false
}

// Returns the first of the tree's old paths that leads to an item in another tree.
fn path_leading_out(state: State, tree: Str) -> Text? {
  claim (result is none) == every path: Text {
    every kind: Text { not leads_out(state, tree, path, kind) }
  }

  for row in state.old_paths.all().under(tree) {
    invariant every path: Text {
      every kind: Text {
        not leads_out(state, tree, path, kind) or _rest.rows_left().has((tree, path, kind))
      }
    }

    ((holder, _), _) = state.locate(row.value()) else continue
    (_, path, kind) = row.key()
    if holder != tree and state.items.get((tree, path))?.kind().name != kind { return path }
  }

  none
}

// A root that has moved is back once its old path leads nowhere, though it has no row until
// something is put in it.
pub fn kind_at(state: State, tree: Str, path: Str) -> Kind? {
  if state.items.get((tree, path)) is some(item) { return item.kind() }
  is_root = path == "" and state.trees.has(tree) and moved_to(state, tree, "", :folder) is none
  if is_root { :folder } else { none }
}

// Fails unless there's an item of that kind at `path`.
pub fn check_exists(state: State, tree: Str, path: Str, kind: Kind) {
  if kind_at(state, tree, path) == kind { return }
  check_not_moved(state, tree, path, kind)
  fail error.not_found("There is no such {kind}.")
}

// This isn't for a root folder, which may have no row.
pub fn find(state: State, tree: Str, path: Str, kind: Kind) -> Item {
  check_exists(state, tree, path, kind)
  state.items.get((tree, path)) else panic("only a root has no row")
}

// Returns where an old path leads, or none if it's in use again, or its item has been deleted.
pub fn moved_to(state: State, tree: Str, path: Str, kind: Kind) -> Place? {
  if state.items.get((tree, path))?.kind() == kind { return none }
  (place, _) = try state.locate(try state.old_paths.get((tree, path, kind.name)))
  place
}

// Returns the id of the first file with each SHA-256, in the order of paths. Empty files are left
// out. Ids take far less memory than a full tree's paths would.
pub fn first_files(state: State, tree: Str) -> Map<Text, Int> {
  var ids = Map<Text, Int>()
  for row in state.items.all().under(tree) {
    item = row.value()
    if item.upload is some(upload) and upload.file.blob.size > 0 {
      _ = ids.get_or_insert(upload.file.sha256, item.id)
    }
  }

  ids
}

// A write to an old path is refused. It would break the link, and split the file in two.
fn check_not_moved(state: State, tree: Str, path: Str, kind: Kind) {
  (new_tree, new_path) = moved_to(state, tree, path, kind) else return
  message: Literal = "A merge has moved that item, or a folder above it, to this tree and path."
  fail refusals.conflict_at("moved", message, new_tree, new_path)
}

// Fails unless an item of that kind may be put at `path`, along with any folders that it needs.
pub fn check_writable(state: State, tree: Str, path: Str, kind: Kind) {
  _ = version(state, tree)
  var at = path, needed = kind
  loop {
    check_not_moved(state, tree, at, needed)
    if kind_at(state, tree, at) is some(found) {
      if found == needed { return }
      fail error.conflict("A {found} is in the way.", code: "in_the_way")
    }

    at = paths.parent(at) else break
    needed = :folder
  }

  check_not_moved(state, tree, "", :folder)  // The root has gone, and a file can't take its place.
}

// Fails unless a file may be uploaded to `path`. The conditions come after the other refusals.
pub fn check_upload(state: State, tree: Str, path: Str, conditions: Conditions) {
  check_writable(state, tree, path, :file)
  check_room(state, tree, path)
  check_conditions(state.items.get((tree, path)), conditions)
}

// `State.rules` gives the same refusal, but too late to come before a condition's.
fn check_room(state: State, tree: Str, path: Str) {
  var at = path, size = state.items.count_under(tree)
  while not state.items.has((tree, at)) {
    size += 1
    if size > max_items_per_tree { fail error.conflict("The tree has too many items.") }
    at = paths.parent(at) else break
  }
}

fn check_conditions(item: Item?, conditions: Conditions) {
  if not conditions.hold(item?.upload?.file.sha256) {
    fail error.new(412, "The file doesn't meet If-Match or If-None-Match.")
  }
}

fn check_not_just_merged(state: State, tree: Str, path: Str, conditions: Conditions) {
  seen = conditions.merges_seen else return
  if state.arrivals.get(arrival_key(tree, path)) is some(number) and number > seen {
    fail error.conflict("A merge has just put a file at that path.", code: "just_merged")
  }
}

// Whether a merge has put a file at `path` since the request began.
spec fn is_overtaken(state: State, tree: Str, path: Str, conditions: Conditions) -> Bool {
  conditions.merges_seen is some(seen)
    and state.arrivals.row(arrival_key(tree, path)) is some(number)
    and number > seen
}

pub spec fn only_adds_folders(before: State, after: State, tree: Str) -> Bool {
  every place: Place { is_same_or_new_folder(before, after, tree, place) }
}

pub spec fn is_same_or_new_folder(before: State, after: State, tree: Str, place: Place) -> Bool {
  after.items.row(place) == before.items.row(place)
    or (place.0 == tree
      and before.items.row(place) is none
      and after.items.row(place)?.upload is none)
}

// Returns the id of the folder at `path`, which it makes if need be, along with those above it.
pub fn ensure_folder(edit state: State, tree: Str, path: Str) -> Int {
  claim only_adds_folders(old state, state, tree)
  claim state.items.row((tree, path))?.id == result

  var at = path
  while not state.items.has((tree, at)) {
    // Each turn fills a path that was empty.
    invariant only_adds_folders(old state, state, tree)

    id = new_id(edit state)
    state.items.insert((tree, at), Item { id })
    at = paths.parent(at) else break
  }

  state.items.get((tree, path))?.id else panic("the folder was there, or has just been made")
}

// Puts an item at a free path, and makes the folders above it.
pub fn insert(edit state: State, tree: Str, path: Str, take item: Item) {
  claim (old state).items.row((tree, path)) is none and state.items.row((tree, path)) == old item
  claim every place: Place {
    place == (tree, path) or is_same_or_new_folder(old state, state, tree, place)
  }

  if paths.parent(path) is some(parent) { _ = ensure_folder(edit state, tree, parent) }
  state.items.insert((tree, path), item)
}

fn new_id(edit state: State) -> Int {
  state.items_made += 1
  state.items_made
}

// Returns false if the folder was already there.
pub fn add_folder(edit state: State, tree: Str, path: Str) -> Bool {
  check_writable(state, tree, path, :folder)
  if kind_at(state, tree, path) is not none { return false }
  mark_changed(edit state, tree)
  _ = ensure_folder(edit state, tree, path)
  true
}

// Returns false if the upload replaced a file's contents.
pub fn put_file(
  edit state: State,
  tree: Str,
  path: Str,
  upload: Upload,
  conditions: Conditions = Conditions {},
) -> Bool {
  // It only replaces what the conditions allow, and a refusal changes nothing.
  claim if succeeds {
    conditions.hold((old state).items.row((tree, path))?.upload?.file.sha256)
      and not is_overtaken(old state, tree, path, conditions)
  }

  claim if fails { identical(state, old state) }

  // The last check isn't in `check_upload`, so that the refusals of a body come before it too.
  check_upload(state, tree, path, conditions)
  check_not_just_merged(state, tree, path, conditions)
  mark_changed(edit state, tree)
  if state.items.update((tree, path), item => { item.upload = upload }) { return false }
  id = new_id(edit state)
  insert(edit state, tree, path, Item { id, upload })
  true
}

pub fn remove(
  edit state: State,
  tree: Str,
  path: Str,
  kind: Kind,
  conditions: Conditions = Conditions {},
) {
  // It only deletes what the conditions allow, and a refusal changes nothing.
  claim if succeeds {
    conditions.hold((old state).items.row((tree, path))?.upload?.file.sha256)
      and not is_overtaken(old state, tree, path, conditions)
  }

  claim if fails { identical(state, old state) }

  if path == "" {
    check_exists(state, tree, path, kind)
    fail error.conflict("A tree's root can't be deleted.", code: "root")
  }

  item = find(state, tree, path, kind)
  if state.has_children((tree, path)) {
    fail error.conflict("The folder isn't empty.", code: "not_empty")
  }

  check_conditions(item, conditions)
  check_not_just_merged(state, tree, path, conditions)
  mark_changed(edit state, tree)

  // A folder that stayed behind finishes its move, unless there's no other folder left to join.
  if state.left_behind.get(item.id) is some(into)
      and state.locate(into) is some((_, heir))
      and heir.id != item.id {
    return join(edit state, tree, path, item, into)
  }

  state.left_behind.remove(item.id)
  discard(edit state, tree, path, kind)
}

// Removes the item at `path`, whose links lead to the one with the id `into` from now on.
pub fn join(edit state: State, tree: Str, path: Str, item: Item, into: Int) {
  claim every place: Place {
    state.items.row(place)
      == if place == (tree, path) { none } else { (old state).items.row(place) }
  }

  leave(edit state, tree, path, item)
  state.left_behind.remove(item.id)
  state.joined.insert(item.id, into)
}

// Removes the item at `path`, which becomes an old path of that item's.
pub fn leave(edit state: State, tree: Str, path: Str, item: Item) {
  state.items.remove((tree, path))
  state.old_paths.put((tree, path, item.kind().name), item.id)
}

fn discard(edit state: State, tree: Str, path: Str, kind: Kind) {
  state.items.remove((tree, path))
  state.old_paths.remove((tree, path, kind.name))  // Or it would lead to an earlier item again.
}
