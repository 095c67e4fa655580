// Compares what a change did with what a merge's preview showed, for `State.rules`. It calls none
// of the code that applies a merge.
import ./destinations
import ./merges
import ./paths { Place }
import ./state { Item, Merge, State }

pub fn is_as_previewed(before: State, after: State, id: Str, merge: Merge) -> Bool {
  var folders_shown = Set<Text>()  // the new paths of folders
  for row in before.steps.all().under(id) {
    to = row.value().to else continue
    item = arrival(before, after, (merge.source, row.key().1), (merge.target, to)) else return false
    if item.is_folder() { folders_shown.add(to) }
  }

  for row in before.set_aside.all().under(id) {
    to = row.value()
    item = arrival(before, after, (merge.target, row.key().1), (merge.target, to)) else return false
    if item.is_folder() { folders_shown.add(to) }
  }

  // Nothing else is touched, and nothing is added but the folders that hold what was moved.
  after.items.all_changes(before.items, (place, earlier, now) => {
    if earlier is not none and not is_shown_moving(before, id, merge, place) { return false }
    item = now else return true
    if after.joined.has(item.id) { return false }  // What has joined another is nowhere else.
    if not item.is_folder() { return before.items.find(it => it.id, item.id) is not none }
    place.0 == merge.target and (folders_shown.has(place.1) or after.has_children(place))
  })
}

// Returns the item at `to`, if the one that was at `from` has become it or joined it.
fn arrival(before: State, after: State, from: Place, to: Place) -> Item? {
  (item, there) = (try before.items.get(from), try after.items.get(to))
  if there == item { return there }  // Ids are unique, so it has left its old place.
  if there.content() != item.content() { return none }
  has_joined = if after.items.get(from) == item {
    // A folder also stays behind, to hold what was skipped.
    after.has_children(from) and (from.1 == "" or after.left_behind.get(item.id) == there.id)
  } else {
    after.joined.get(item.id) == there.id
  }

  if has_joined { there } else { none }
}

fn is_shown_moving(state: State, id: Str, merge: Merge, place: Place) -> Bool {
  (tree, path) = place
  (tree == merge.source and state.steps.get((id, path))?.to is not none)
    or (tree == merge.target and state.set_aside.has((id, path)))
}

// Returns the paths that a merge doesn't make up: each landing path, and the folders above those.
pub fn given_paths(state: State, id: Str, merge: Merge) -> Set<Text> {
  sent = merges.destinations_of(state, id)
  var landing_paths = Set<Text>()
  for row in state.items.all().under(merge.source) {
    landing_paths.add(destinations.landing_path(sent, row.key().1))
  }

  paths.with_folders_above(landing_paths)
}
