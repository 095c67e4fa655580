// The stored data, and the rules that every change to it has to follow.
import json { Json }
import sha256
import server/attachments
import server/saved_state { Tx }
import server/store
import ./auditing
import ./choices { Choice }
import ./clashes { Content }
import ./paths
import ./planning { Step, Tally }

pub const manager_role = 1
pub const max_items_per_tree = 100_000

// A tree's name goes into addresses and file names, so it's kept plain.
pub type TreeName = Text
  where 1 <= it.size <= 64 and it.bytes.all(byte => byte is 'a'..='z' | '0'..='9' | '-' | '_'),
    "must be 1 to 64 lower-case letters, digits, hyphens or underscores"

// `version` goes up whenever anything in the tree changes. `id` tells it from the other trees that
// have had its name. It's that of its first root, or 0 if an earlier release added it.
pub data Tree { version: Int = 0, id: Int = 0 }

// A tree's name, and a path inside it.
pub type Place = (Text, Text)

pub data Upload { file: attachments.File, uploaded_at: Moment }

// A file, or a folder if it has no upload. The root is a folder, and every folder above an item has
// a row of its own. An item keeps its id when it moves, and when it's uploaded again.
pub data Item { id: Int, upload: Upload? = none }

pub type Kind = file | folder
pub Kind is Json

pub fn Item.is_folder(self) -> Bool { @upload is none }

pub fn Item.kind(self) -> Kind {
  if @is_folder() { :folder } else { :file }
}

pub fn Item.content(self) -> Content {
  if @upload is some(upload) { :file(upload.file.sha256) } else { :folder }
}

pub data ItemIndexes { id: store.Index<Int>, parent: store.Index<Place> }

pub ItemIndexes is store.Indexes<Place, Item> {
  fn add_keys(edit self, place: Place, item: Item) {
    @id.add_unique(item.id)
    if paths.parent(place.1) is some(parent) { @parent.add((place.0, parent)) }
  }
}

// The versions of all that a plan depends on.
pub data Basis { source: Int?, target: Int?, choices: Int }

// The plan itself is in the tables `steps` and `set_aside`.
pub data Preview { id: Text, basis: Basis, source_files: Tally, target_items_set_aside: Int }

// A proposal to pour the tree `source` into the tree `target`.
pub data Merge {
  source: Text,
  target: Text,
  proposed_at: Moment,
  choices_version: Int = 0,  // This counts changes to its destinations too.
  preview: Preview? = none,
  applied_at: Moment? = none,
}

pub type State {
  pub trees: store.Table<Text, Tree> = store.Table(),  // by name
  pub items: store.Table<Place, Item, store.InMemory, ItemIndexes> = store.Table(),
  pub items_made: Int = 0,  // The newest item's id. Ids never leave the server.

  // The id of the item that a merge moved away, by its tree, its path and the name of its kind.
  // Since it's an id and not a path, later merges don't have to update it.
  pub old_paths: store.Table<(Text, Text, Text), Int> = store.Table(),

  // The id of the item that each one became part of: an identical file, or a folder that it joined.
  pub joined: store.Table<Int, Int> = store.Table(),

  // For each folder that stayed behind, the id of the one that it joins when it's deleted. A root
  // has no row.
  pub left_behind: store.Table<Int, Int> = store.Table(),

  pub merges: store.Table<Text, Merge> = store.Table(),            // by id
  pub choices: store.Table<(Text, Text), Choice> = store.Table(),  // by merge and source path
  pub steps: store.Table<(Text, Text), Step> = store.Table(),      // by merge and source path
  pub set_aside: store.Table<(Text, Text), Text> = store.Table(),  // by merge and target path

  // The path in the target that an item is sent to, by merge and source path.
  pub destinations: store.Table<(Text, Text), Text> = store.Table(),

  // Merges are numbered as they're applied. `arrivals` has the latest that put a file at each
  // place, by `arrival_key`. Only a request that's under way needs that, and none outlasts a
  // restart.
  pub merges_applied: Int = 0,
  pub arrivals: store.Table<(Text, [u8; 32]), Int, store.Unsaved> = store.Table(),

  // By member id, from 1 up, in the order that they were added. A removed manager's row stays.
  pub manager_ranks: store.Table<Text, Int> = store.Table(),
}

pub State is store.Tables

// Hashes take far less memory than a full tree's paths would.
pub fn arrival_key(tree: Str, path: Str) -> (Text, [u8; 32]) { (tree, sha256.sha256(path)) }

// Returns the item that has this id or has taken it in, or none if that has been deleted. An id in
// `joined` is never used again, so the chain can't loop.
pub fn State.locate(self, id: Int) -> (Place, Item)? {
  var current = id
  while @joined.get(current) is some(next) { current = next }
  @items.find(it => it.id, current)
}

// It looks for one child, since counting them is slow in the middle of a large change.
pub fn State.has_children(self, folder: Place) -> Bool {
  not @items.all_with_key(it => it.parent, folder).limit(1).keys().is_empty()
}

pub fn State.basis_of(self, merge: Merge) -> Basis {
  Basis {
    source: @trees.get(merge.source)?.version,
    target: @trees.get(merge.target)?.version,
    choices: merge.choices_version,
  }
}

pub const database = saved_state.Database<State>.new()

const breaks_a_link: Literal = "This preview would break an old link. Make a new one."

pub State is saved_state.Stored {
  keeps_members = true
  keeps_files = true

  fn rules(before: State, after: State, edit tx: Tx) {
    // A new table won't compile until it's listed here. Give it a rule, or write `name: _`.
    State {
      trees,
      items,
      items_made: _,
      old_paths,
      joined,
      left_behind,
      merges,
      choices,
      steps,
      set_aside,
      destinations,
      merges_applied,
      arrivals,
      manager_ranks,
    } = after

    is_manager = tx.role >= manager_role

    ranks_rise = manager_ranks.all_changes(before.manager_ranks, (id, earlier, rank) => {
      is_manager
        and id == tx.user_id
        and earlier is none
        and rank == before.manager_ranks.size() + 1
    })

    tx.guard_rule("a new manager gets the highest rank, and no rank changes", ranks_rise)

    only_managers_delete =
      trees.all_changes(before.trees, (_, _, now) => now is not none or is_manager)
    kept_only_managers_delete =
      tx.keeps_rule("only a manager can delete a tree", only_managers_delete)
    proved require kept_only_managers_delete

    only_managers_add = is_manager or trees.size() == before.trees.size()
    tx.guard_rule("only a manager can add a tree", only_managers_add)

    only_managers_merge = merges.all_changes(before.merges, (_, _, _) => is_manager)
      and choices.all_changes(before.choices, (_, _, _) => is_manager)
      and destinations.all_changes(before.destinations, (_, _, _) => is_manager)
      and steps.all_changes(before.steps, (_, _, _) => is_manager)
      and set_aside.all_changes(before.set_aside, (_, _, _) => is_manager)
    kept_only_managers_merge = tx.keeps_rule("only a manager can merge", only_managers_merge)
    proved require kept_only_managers_merge

    // A new tree's version starts again, so no preview may be left that knew the old one.
    unneeded = trees.all_changes(before.trees, (name, _, now) => {
      now is not none
        or (not before.has_children((name, "")) and after.has_nothing_that_needs(name))
    })

    tx.guard_rule("a tree is deleted only if it's empty, and nothing needs it", unneeded)

    versions_rise = trees.all_changes(before.trees, (name, _, _) => {
      after.is_newer_or_deleted(before, name)
    })
      and items.all_changes(before.items, ((tree, _), _, _) => {
        after.is_newer_or_deleted(before, tree)
      })

    kept_versions_rise =
      tx.keeps_rule("a tree's version goes up whenever anything in it changes", versions_rise)
    proved require kept_versions_rise

    applied_fresh = merges.all_changes(before.merges, (_, earlier, merge) => {
      merge?.applied_at is none or (earlier is some(open) and before.has_current_preview(open))
    })

    kept_applied_fresh = tx.keeps_rule(
      "a merge is applied only if nothing has changed since its preview",
      applied_fresh,
    )
    proved require kept_applied_fresh

    is_applying = not merges.all_changes(before.merges, (_, _, merge) => merge?.applied_at is none)
    nothing_lost = not is_applying or items.all_old_rows(before.items, item => {
      after.locate(item.id) is some((_, found)) and found.content() == item.content()
    })

    tx.guard_rule("a merge loses no file or folder", nothing_lost)

    paths_kept = not is_applying or items.all_changes(before.items, ((tree, path), earlier, _) => {
      item = earlier else return true
      old_paths.get((tree, path, item.kind().name)) == item.id
    })

    tx.guard_rule("a merge records the old path of everything that it moves", paths_kept)

    as_previewed = merges.all_changes(before.merges, (id, _, now) => {
      merge = now else return true
      merge.applied_at is none or auditing.is_as_previewed(before, after, id, merge)
    })

    tx.guard_rule("a merge does just what its preview showed", as_previewed)

    records_stay = merges.all_old_rows(before.merges, merge => merge.applied_at is none)
      and choices.all_changes(before.choices, ((id, _), _, _) => not before.is_applied(id))
      and destinations.all_changes(
        before.destinations,
        ((id, _), _, _) => not before.is_applied(id),
      )
      and steps.all_changes(before.steps, ((id, _), _, _) => not before.is_applied(id))
      and set_aside.all_changes(before.set_aside, ((id, _), _, _) => not before.is_applied(id))
    kept_records_stay = tx.keeps_rule("the record of an applied merge never changes", records_stay)
    proved require kept_records_stay

    choices_version_rises = choices.all_changes(before.choices, ((id, _), _, choice) => {
      merge = merges.get(id) else return choice is none
      earlier = before.merges.get(id) else return true
      merge.choices_version > earlier.choices_version
    })

    kept_choices_version_rises = tx.keeps_rule(
      "the version of a merge's choices goes up whenever they change",
      choices_version_rises,
    )
    proved require kept_choices_version_rises

    destinations_raise_version = destinations.all_changes(before.destinations, ((id, _), _, to) => {
      merge = merges.get(id) else return to is none
      earlier = before.merges.get(id) else return true
      merge.choices_version > earlier.choices_version
    })

    kept_destinations_raise_version = tx.keeps_rule(
      "the version of a merge's choices goes up whenever its destinations change",
      destinations_raise_version,
    )
    proved require kept_destinations_raise_version

    // Or a stale preview's versions could match again.
    basis_holds = merges.all_changes(before.merges, (_, earlier, merge) => {
      (some(was), some(now)) = (earlier, merge) else return true
      now.source == was.source
        and now.target == was.target
        and now.choices_version >= was.choices_version
    })

    kept_basis_holds =
      tx.keeps_rule("a merge keeps its trees, and its version never falls", basis_holds)
    proved require kept_basis_holds

    // A manager applies a preview by its id, so that has to stand for just what they were shown.
    previews_stay = merges.all_changes(before.merges, (id, earlier, merge) => {
      merge?.preview == earlier?.preview or after.has_replaced_preview(before, id)
    })
      and steps.all_changes(before.steps, ((id, _), _, _) => after.has_replaced_preview(before, id))
      and set_aside.all_changes(
        before.set_aside,
        ((id, _), _, _) => after.has_replaced_preview(before, id),
      )
    tx.guard_rule("a preview can be replaced, but never edited", previews_stay)

    is_connected = items.all_changes(before.items, (place, earlier, now) => {
      is_folder_gone = earlier?.kind() == :folder and now?.kind() != :folder
      (now is none or after.is_in_a_folder(place))
        and not (is_folder_gone and after.has_children(place))
    })

    tx.guard_rule("every item but the root is in a folder", is_connected)

    // An old path's row is rewritten only as a later item leaves that path.
    links_stay = joined.all_old_rows(before.joined, _ => false)
      and old_paths.all_changes(before.old_paths, ((tree, path, kind), _, id) => {
        item = before.items.get((tree, path)) else return false
        item.kind().name == kind and (id is none or id == item.id)
      })

    tx.guard_rule("an old path is never dropped, or sent to another item", links_stay)

    paths_keep_items = is_applying
      or (joined.all_changes(before.joined, (id, _, into) => {
        into == before.heir_of(id) and items.find(it => it.id, id) is none
      })
        and items.all_changes(before.items, (place, _, now) => {
          item = now else return true
          before.may_hold(place, item)
        }))

    tx.guard_rule("only a merge can give an item's path to another", paths_keep_items)

    heirs_inherit = left_behind.all_changes(before.left_behind, (id, _, into) => {
      if into is none { items.find(it => it.id, id) is none } else { is_applying }
    })
      and (is_applying or items.all_changes(before.items, ((tree, path), earlier, now) => {
        (some(folder), none) = (earlier, now) else return true
        heir = before.heir_of(folder.id) else return true
        joined.get(folder.id) == heir and old_paths.get((tree, path, Kind.folder.name)) == folder.id
      }))

    tx.guard_rule("deleting a folder that stayed behind breaks no link to it", heirs_inherit)

    // An earlier release may have saved a preview that breaks one of the next two rules, so they
    // have a message.
    links_spared = merges.all_changes(before.merges, (id, _, now) => {
      merge = now else return true
      if merge.applied_at is none { return true }
      given = auditing.given_paths(before, id, merge)
      items.all_changes(before.items, (place, _, arrived) => {
        item = arrived else return true
        given.has(place.1) or before.may_hold(place, item)
      })
    })

    tx.guard_rule(
      "a name that a merge makes up never takes over an old path",
      links_spared,
      message: breaks_a_link,
    )

    takeovers_chosen = merges.all_changes(before.merges, (id, _, now) => {
      merge = now else return true
      merge.applied_at is none or items.all_changes(before.items, (place, _, arrived) => {
        item = arrived else return true
        item.is_folder()
          or not before.leads_to_another_file(place, item)
          or before.choice_for(id, merge, item) == :prefer_source
      })
    })

    tx.guard_rule(
      "a merge gives a file's old path to another only if the source is preferred",
      takeovers_chosen,
      message: breaks_a_link,
    )

    arrivals_noted = merges_applied == before.merges_applied + (if is_applying { 1 } else { 0 })
      and arrivals.all_changes(before.arrivals, (_, _, number) => number == merges_applied)
      and (not is_applying or items.all_changes(before.items, ((tree, path), _, now) => {
        now?.kind() != :file or arrivals.get(arrival_key(tree, path)) == merges_applied
      }))

    tx.guard_rule("a merge notes each path at which it puts a file", arrivals_noted)

    has_room = trees.all_changes(before.trees, (name, _, _) => {
      items.count_under(name) <= max_items_per_tree
    })

    tx.guard_rule("a tree's size is limited", has_room, message: "The tree has too many items.")
  }
}

fn State.is_newer_or_deleted(self, before: State, name: Str) -> Bool {
  tree = @trees.get(name) else return before.trees.has(name)
  earlier = before.trees.get(name) else return true
  tree.version > earlier.version
}

// Whether the tree has no item, no old path that leads to one, and no merge that's still open.
fn State.has_nothing_that_needs(self, tree: Str) -> Bool {
  @items.count_under(tree) == 0
    and @old_paths.all().under(tree).values().all(id => @locate(id) is none)
    and @merges.all().values().all(merge => {
      merge.applied_at is not none or (merge.source != tree and merge.target != tree)
    })
}

// The root counts as being in one, unless it's a file.
fn State.is_in_a_folder(self, place: Place) -> Bool {
  @items.get((place.0, paths.parent(place.1) else ""))?.kind() == :folder
}

// Whether `place` is this item's own, or leads to no item at all.
fn State.may_hold(self, place: Place, item: Item) -> Bool {
  if @items.get(place) is some(holder) { return holder.id == item.id }
  id = @old_paths.get((place.0, place.1, item.kind().name)) else return true
  @locate(id) is none
}

// Returns the id that a folder which stayed behind is to join, if that leads to another folder.
fn State.heir_of(self, id: Int) -> Int? {
  into = try @left_behind.get(id)
  (_, found) = try @locate(into)
  if found.id == id { none } else { into }
}

fn State.leads_to_another_file(self, place: Place, file: Item) -> Bool {
  id = @old_paths.get((place.0, place.1, Kind.file.name)) else return false
  @locate(id) is some((_, linked)) and linked.id != file.id
}

// Returns the choice that the preview shows for `item`, or none if that isn't the source's.
fn State.choice_for(self, id: Str, merge: Merge, item: Item) -> Choice? {
  ((tree, path), _) = try @items.find(it => it.id, item.id)
  if tree == merge.source { @steps.get((id, path))?.governed_by?.choice } else { none }
}

// The routes use `basis_of`. This spells the test out, so that one slip can't fool both.
fn State.has_current_preview(self, merge: Merge) -> Bool {
  basis = merge.preview?.basis else return false
  basis.source == @trees.get(merge.source)?.version
    and basis.target == @trees.get(merge.target)?.version
    and basis.choices == merge.choices_version
}

fn State.has_replaced_preview(self, before: State, id: Str) -> Bool {
  @merges.get(id)?.preview?.id != before.merges.get(id)?.preview?.id
}

fn State.is_applied(self, id: Str) -> Bool { @merges.get(id)?.applied_at is not none }
