// The rules on a tree's deletion, version, shape and size.
part of state

// A new tree's version starts again, so no preview may be left that knew the old one.
fn deleted_trees_are_unneeded(before: State, after: State) -> Bool {
  after.trees.all_changes(before.trees, (name, _, now) => {
    now is not none or (not before.has_children((name, "")) and after.has_nothing_that_needs(name))
  })
}

// Whether the tree has no item, no old path that leads to one, and no merge that's still open.
fn State.has_nothing_that_needs(self, tree: Str) -> Bool {
  @items.count_under(tree) == 0
    and @old_paths.all().under(tree).values().all(id => @locate(id) is none)
    and @merges.all().values().all(merge => {
      merge.applied_at is not none or (merge.source != tree and merge.target != tree)
    })
}

fn tree_versions_rise(before: State, after: State) -> Bool {
  after.trees.all_changes(before.trees, (name, _, _) => after.is_newer_or_deleted(before, name))
    and after.items.all_changes(before.items, ((tree, _), _, _) => {
      after.is_newer_or_deleted(before, tree)
    })
}

fn State.is_newer_or_deleted(self, before: State, name: Str) -> Bool {
  tree = @trees.get(name) else return before.trees.has(name)
  earlier = before.trees.get(name) else return true
  tree.version > earlier.version
}

fn items_are_in_folders(before: State, after: State) -> Bool {
  after.items.all_changes(before.items, (place, earlier, now) => {
    is_folder_gone = earlier?.kind() == :folder and now?.kind() != :folder
    (now is none or after.is_in_a_folder(place))
      and not (is_folder_gone and after.has_children(place))
  })
}

// The root counts as being in one, unless it's a file.
fn State.is_in_a_folder(self, place: Place) -> Bool {
  @items.get((place.0, paths.parent(place.1) else ""))?.kind() == :folder
}

fn trees_have_room(before: State, after: State) -> Bool {
  after.trees.all_changes(before.trees, (name, _, _) => {
    after.items.count_under(name) <= max_items_per_tree
  })
}
