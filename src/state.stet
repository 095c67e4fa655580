// The stored data, and the rules that every change to it has to follow.
part rules/access, rules/trees, rules/merges, rules/applying, rules/links

import json { Json }
import sha256
import server/attachments
import server/saved_state { Tx }
import server/store
import ./auditing
import ./choices { Choice }
import ./clashes { Content }
import ./paths { Place }
import ./planning { Step, Tally }

pub const manager_role = 1
pub const max_items_per_tree = 100_000

// A tree's name goes into addresses and file names, so it's kept plain.
pub type TreeName = Text
  where 1 <= it.size <= 64 and it.bytes.all(byte => byte is 'a'..='z' | '0'..='9' | '-' | '_'),
    "must be 1 to 64 lower-case letters, digits, hyphens or underscores"

// `version` goes up whenever anything in the tree changes. `id` tells it from the other trees that
// have had its name. It's that of its first root, or 0 if an earlier release added it.
pub data Tree { version: Int = 0, id: Int = 0 }

pub data Upload { file: attachments.File, uploaded_at: Moment }

// A file, or a folder if it has no upload. The root is a folder, and every folder above an item has
// a row of its own. An item keeps its id when it moves, and when it's uploaded again.
pub data Item { id: Int, upload: Upload? = none }

pub type Kind = file | folder
pub Kind is Json

pub fn Item.is_folder(self) -> Bool { @upload is none }

pub fn Item.kind(self) -> Kind {
  if @is_folder() { :folder } else { :file }
}

pub fn Item.content(self) -> Content {
  if @upload is some(upload) { :file(upload.file.sha256) } else { :folder }
}

pub data ItemIndexes { id: store.Index<Int>, parent: store.Index<Place> }

pub ItemIndexes is store.Indexes<Place, Item> {
  fn add_keys(edit self, place: Place, item: Item) {
    @id.add_unique(item.id)
    if paths.parent(place.1) is some(parent) { @parent.add((place.0, parent)) }
  }
}

// The versions of all that a plan depends on.
pub data Basis { source: Int?, target: Int?, wishes: Int }
Basis is store.Row { wishes as "choices" }

// The plan itself is in the tables `steps` and `set_aside`.
pub data Preview { id: Text, basis: Basis, source_files: Tally, target_items_set_aside: Int }

// A proposal to pour the tree `source` into the tree `target`. The manager's *wishes* are its
// choices and its destinations.
pub data Merge {
  source: Text,
  target: Text,
  proposed_at: Moment,
  wishes_version: Int = 0,
  preview: Preview? = none,
  applied_at: Moment? = none,
}

Merge is store.Row { wishes_version as "choices_version" }

pub type State {
  pub trees: store.Table<Text, Tree> = store.Table(),  // by name
  pub items: store.Table<Place, Item, store.InMemory, ItemIndexes> = store.Table(),
  pub items_made: Int = 0,  // The newest item's id. Ids never leave the server.

  // The id of the item that a merge moved away, by its tree, its path and the name of its kind.
  // Since it's an id and not a path, later merges don't have to update it.
  pub old_paths: store.Table<(Text, Text, Text), Int> = store.Table(),

  // The id of the item that each one became part of: an identical file, or a folder that it joined.
  pub joined: store.Table<Int, Int> = store.Table(),

  // For each folder that stayed behind, the id of the one that it joins when it's deleted. A root
  // has no row.
  pub left_behind: store.Table<Int, Int> = store.Table(),

  pub merges: store.Table<Text, Merge> = store.Table(),            // by id
  pub choices: store.Table<(Text, Text), Choice> = store.Table(),  // by merge and source path
  pub steps: store.Table<(Text, Text), Step> = store.Table(),      // by merge and source path
  pub set_aside: store.Table<(Text, Text), Text> = store.Table(),  // by merge and target path

  // The path in the target that an item is sent to, by merge and source path.
  pub destinations: store.Table<(Text, Text), Text> = store.Table(),

  // Merges are numbered as they're applied. `arrivals` has the latest that put a file at each
  // place, by `arrival_key`. Only a request that's under way needs that, and none outlasts a
  // restart.
  pub merges_applied: Int = 0,
  pub arrivals: store.Table<(Text, [u8; 32]), Int, store.Unsaved> = store.Table(),

  // By member id, from 1 up, in the order that they were added. A removed manager's row stays.
  pub manager_ranks: store.Table<Text, Int> = store.Table(),
}

pub State is store.Tables

// Hashes take far less memory than a full tree's paths would.
pub fn arrival_key(tree: Str, path: Str) -> (Text, [u8; 32]) { (tree, sha256.sha256(path)) }

// Returns the item that has this id or has taken it in, or none if that has been deleted. An id in
// `joined` is never used again, so the chain can't loop.
pub fn State.locate(self, id: Int) -> (Place, Item)? {
  var current = id
  while @joined.get(current) is some(next) { current = next }
  @items.find(it => it.id, current)
}

// It looks for one child, since counting them is slow in the middle of a large change.
pub fn State.has_children(self, folder: Place) -> Bool {
  not @items.all_with_key(it => it.parent, folder).limit(1).keys().is_empty()
}

pub fn State.basis_of(self, merge: Merge) -> Basis {
  Basis {
    source: @trees.get(merge.source)?.version,
    target: @trees.get(merge.target)?.version,
    wishes: merge.wishes_version,
  }
}

pub const database = saved_state.Database<State>.new()

// An earlier release may have saved a preview that breaks one of the rules with this message.
const breaks_a_link: Literal = "This preview would break an old link. Make a new one."

pub State is saved_state.Stored {
  keeps_members = true
  keeps_files = true

  // This lists the rules, and each group's file in src/rules/ spells them out. A `proved require`
  // can't move there, since only here is it proved of the routes. The first rule that's broken is
  // the one that's reported, so those that an honest request can break come last.
  fn rules(before: State, after: State, edit tx: Tx) {
    // A new table won't compile until it's listed here, so that its rules aren't forgotten.
    State {
      trees: _,
      items: _,
      items_made: _,
      old_paths: _,
      joined: _,
      left_behind: _,
      merges: _,
      choices: _,
      steps: _,
      set_aside: _,
      destinations: _,
      merges_applied: _,
      arrivals: _,
      manager_ranks: _,
    } = after

    // ## Access
    is_manager = tx.role >= manager_role
    tx.guard_rule(
      "a new manager gets the highest rank, and no rank changes",
      ranks_rise(before, after, is_manager, tx.user_id),
    )
    kept_only_managers_delete = tx.keeps_rule(
      "only a manager can delete a tree",
      only_managers_delete(before, after, is_manager),
    )
    proved require kept_only_managers_delete

    tx.guard_rule("only a manager can add a tree", only_managers_add(before, after, is_manager))
    kept_only_managers_merge =
      tx.keeps_rule("only a manager can merge", only_managers_merge(before, after, is_manager))
    proved require kept_only_managers_merge

    // ## Trees
    tx.guard_rule(
      "a tree is deleted only if it's empty, and nothing needs it",
      deleted_trees_are_unneeded(before, after),
    )
    kept_versions_rise = tx.keeps_rule(
      "a tree's version goes up whenever anything in it changes",
      tree_versions_rise(before, after),
    )
    proved require kept_versions_rise

    tx.guard_rule("every item but the root is in a folder", items_are_in_folders(before, after))

    // ## Merges
    kept_records_stay = tx.keeps_rule(
      "the record of an applied merge never changes",
      applied_merges_stay(before, after),
    )
    proved require kept_records_stay

    kept_merge_versions_rise = tx.keeps_rule(
      "a merge's version goes up whenever its choices or destinations change",
      merge_versions_rise(before, after),
    )
    proved require kept_merge_versions_rise

    kept_basis_holds = tx.keeps_rule(
      "a merge keeps its trees, and its version never falls",
      basis_never_goes_back(before, after),
    )
    proved require kept_basis_holds

    tx.guard_rule("a preview can be replaced, but never edited", previews_stay(before, after))

    // ## Applying
    is_applying = applies_a_merge(before, after)
    kept_applied_fresh = tx.keeps_rule(
      "a merge is applied only if nothing has changed since its preview",
      applies_only_current_previews(before, after),
    )
    proved require kept_applied_fresh

    tx.guard_rule(
      "a merge loses no file or folder",
      merges_lose_nothing(before, after, is_applying),
    )
    tx.guard_rule(
      "a merge does just what its preview showed",
      merges_are_as_previewed(before, after),
    )
    tx.guard_rule(
      "a merge notes each path at which it puts a file",
      arrivals_are_noted(before, after, is_applying),
    )

    // ## Links
    tx.guard_rule(
      "a merge records the old path of everything that it moves",
      moves_leave_links(before, after, is_applying),
    )
    tx.guard_rule(
      "an old path is never dropped, or sent to another item",
      links_are_not_rewritten(before, after),
    )
    tx.guard_rule(
      "only a merge can give an item's path to another",
      only_merges_take_paths(before, after, is_applying),
    )
    tx.guard_rule(
      "deleting a folder that stayed behind breaks no link to it",
      heirs_inherit(before, after, is_applying),
    )
    tx.guard_rule(
      "a name that a merge makes up never takes over an old path",
      made_up_names_are_free(before, after),
      message: breaks_a_link,
    )
    tx.guard_rule(
      "a merge gives a file's old path to another only if the source is preferred",
      takeovers_are_chosen(before, after),
      message: breaks_a_link,
    )

    // ## The size of a tree
    tx.guard_rule(
      "a tree's size is limited",
      trees_have_room(before, after),
      message: "The tree has too many items.",
    )
  }
}
