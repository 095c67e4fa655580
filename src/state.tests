// These tests break each rule in `State.rules` on purpose. The routes never do, so nothing else
// would notice if a rule were weakened or removed.

import error
import ./applying
import ./conditions { Conditions }
import ./fakes { delete_file, fake_upload, upload }
import ./merges
import ./previews
import ./trees
import ./writing

// Returns the name or message of the rule that this edit breaks, or "" if it's allowed.
fn broken_rule(before: State, role: Int, make_edit: fn(edit State)) -> Text {
  var after = copy before, tx = saved_state.fake_tx("someone", Moment.epoch(), role: role)
  make_edit(edit after)
  saved_state.run_rules(before, after, edit tx)
  if tx.broken_rule is some(rule) { "{rule.text()}" } else { "" }
}

test "only a manager can add a tree" {
  expect broken_rule(State {}, manager_role, state => state.trees.put("ops", Tree {})) == ""
  expect broken_rule(State {}, 0, state => state.trees.put("ops", Tree {}))
    == "only a manager can add a tree"
}

test "a new manager gets the highest rank, and no rank changes" {
  rule = "a new manager gets the highest rank, and no rank changes"
  var before = State {}
  before.manager_ranks.put("meg", 1)
  (role, id, rank, broken) = each(
    (manager_role, "someone", 2, ""),
    (manager_role, "someone", 1, rule),
    (manager_role, "max", 2, rule),
    (0, "someone", 2, rule),
  )
  expect broken_rule(before, role, state => state.manager_ranks.put(id, rank)) == broken

  before.manager_ranks.put("someone", 2)
  expect broken_rule(before, manager_role, state => state.manager_ranks.put("someone", 3)) == rule
  expect broken_rule(before, manager_role, state => state.manager_ranks.remove("meg")) == rule
}

fn with_trees() -> State {
  var state = State {}
  for name in ["sales", "ops"] {
    trees.add(edit state, name) catch _ { panic("the name is free") }
  }

  state
}

test "a tree's version goes up whenever anything in it changes" {
  rule = "a tree's version goes up whenever anything in it changes"
  before = with_trees()
  expect broken_rule(before, 0, state => state.items.put(("ops", "a"), Item { id: 9 })) == rule
  expect broken_rule(before, 0, state => state.items.remove(("ops", ""))) == rule
  expect broken_rule(before, 0, state => state.trees.put("ops", Tree { version: -1 })) == rule
  expect broken_rule(before, 0, state => state.items.put(("no such tree", ""), Item { id: 9 }))
    == rule
}

fn fill_ops(edit state: State, count: Int) {
  state.trees.put("ops", Tree { version: 1 })
  for i in 1..count { state.items.put(("ops", "{i}"), Item { id: 100 + i }) }
}

test "a tree's size is limited" {
  set_time_limit(120s)
  expect broken_rule(with_trees(), 0, state => fill_ops(edit state, max_items_per_tree)) == ""
  expect broken_rule(with_trees(), 0, state => fill_ops(edit state, max_items_per_tree + 1))
    == "The tree has too many items."
}

fn check_wrong_tag(state: State, path: Str) {
  wrong = Conditions { if_match: copy `"wrong"`.bytes }
  writing.check_upload(state, writing.begin(state, "ops", path, wrong), :before_body)
}

test "an upload that wouldn't fit is refused for that, before its condition is judged" {
  set_time_limit(120s)
  var state = with_trees()
  fill_ops(edit state, max_items_per_tree - 1)
  expect check_wrong_tag(state, "1/fits") fails error.Error { status: 412, .. }
  expect check_wrong_tag(state, "new/a") fails error.Error { status: 409, .. }

  expect upload(edit state, "ops", "last", "a")
  expect check_wrong_tag(state, "last") fails error.Error { status: 412, .. }
}

test "every item but the root is in a folder" {
  var before = with_trees()
  _ = upload(edit before, "ops", "docs/plan", "a")
  file = Item { id: 9, upload: fake_upload("b") }
  (path, item) = each(
    ("a/b", some(file)),
    ("docs/plan/a", file),
    ("docs", file),
    ("docs", none),
    ("", file),
    ("", none),
  )

  broken = broken_rule(before, 0, state => {
    state.trees.put("ops", Tree { version: 9 })
    if item is some(row) {
      state.items.put(("ops", path), row)
    } else {
      state.items.remove(("ops", path))
    }
  })

  expect broken == "every item but the root is in a folder"
}

const proposal = Merge { source: "sales", target: "ops", proposed_at: Moment.epoch() }

test "only a manager can merge" {
  expect broken_rule(with_trees(), manager_role, state => state.merges.put("m", proposal)) == ""
  expect broken_rule(with_trees(), 0, state => state.merges.put("m", proposal))
    == "only a manager can merge"
  expect broken_rule(with_trees(), 0, state => state.choices.put(("m", ""), :skip))
    == "only a manager can merge"
  expect broken_rule(with_trees(), 0, state => state.destinations.put(("m", ""), "a"))
    == "only a manager can merge"
}

// Deletes the tree and its items, with none of the checks.
fn wipe_ops(edit state: State) {
  state.trees.remove("ops")
  _ = state.items.remove_range(:under("ops"))
}

test "only a manager can delete a tree" {
  expect broken_rule(with_trees(), manager_role, wipe_ops) == ""
  expect broken_rule(with_trees(), 0, wipe_ops) == "only a manager can delete a tree"
}

test "a tree is deleted only if it's empty, and nothing needs it" {
  rule = "a tree is deleted only if it's empty, and nothing needs it"
  var before = with_trees()
  expect broken_rule(before, manager_role, state => state.trees.remove("ops")) == rule

  sales_root = before.items.get(("sales", ""))?.id else panic("a new tree has a root")
  match each(0..5) {
    0 => _ = upload(edit before, "ops", "a", "1")
    1 => _ = writing.add_folder(edit before, "ops", "a")
    2 => before.merges.put("m", proposal)
    3 => before.merges.put("m", Merge { ..proposal, source: "ops", target: "sales" })
    else => before.old_paths.put(("ops", "a", "folder"), sales_root)
  }

  expect broken_rule(before, manager_role, wipe_ops) == rule
}

// Returns a State in which the merge "m" has a current preview.
fn with_preview() -> State {
  var state = with_trees()
  _ = upload(edit state, "sales", "a", "1")
  state.merges.put("m", proposal)
  previews.save(edit state, "m", "p", previews.draft(state, "m"))
  state
}

test "a merge's version goes up whenever its choices change" {
  var before = with_preview()
  merges.choose(edit before, "m", "a", :skip)
  fault = each(0..4)
  broken = broken_rule(before, manager_role, state => match fault {
    0 => state.choices.put(("m", ""), :skip)
    1 => state.choices.put(("m", "a"), :keep_both)
    2 => state.choices.remove(("m", "a"))
    else => state.choices.put(("no such merge", "a"), :skip)
  })

  expect broken == "a merge's version goes up whenever its choices or destinations change"
}

test "a merge's version goes up whenever its destinations change" {
  var before = with_preview()
  merges.send(edit before, "m", "a", "b")
  fault = each(0..4)
  broken = broken_rule(before, manager_role, state => match fault {
    0 => state.destinations.put(("m", ""), "b")
    1 => state.destinations.put(("m", "a"), "c")
    2 => state.destinations.remove(("m", "a"))
    else => state.destinations.put(("no such merge", "a"), "b")
  })

  expect broken == "a merge's version goes up whenever its choices or destinations change"
}

test "withdrawing a merge removes its destinations" {
  var state = with_preview()
  merges.send(edit state, "m", "a", "b")
  merges.withdraw(edit state, "m")
  expect state.destinations.size() == 0
}

test "a merge keeps its trees, and its version never falls" {
  edited = each(
    Merge { ..proposal, wishes_version: -1 },
    Merge { ..proposal, source: "hr" },
    Merge { ..proposal, target: "hr" },
  )
  expect broken_rule(with_preview(), manager_role, state => state.merges.put("m", edited))
    == "a merge keeps its trees, and its version never falls"
}

test "a preview can be replaced, but never edited" {
  var before = with_preview()
  trees.mark_changed(edit before, "ops")
  draft = previews.draft(before, "m")
  fault = each("none", "refreshed", "step", "set aside")
  broken = broken_rule(before, manager_role, state => match fault {
    "step" => state.steps.remove(("m", "a"))
    "set aside" => state.set_aside.put(("m", "a"), "b")
    else => {
      id = if fault == "refreshed" { "p" } else { "another" }
      previews.save(edit state, "m", id, draft) catch _ { panic("the draft is current") }
    }
  })

  expect broken == if fault == "none" { "" } else { "a preview can be replaced, but never edited" }
}

fn apply(edit state: State) {
  applying.apply(edit state, "m", "p", Moment.epoch()) catch _ { panic("the preview is current") }
}

fn mark_applied(edit state: State) {
  _ = state.merges.update("m", merge => { merge.applied_at = Moment.epoch() })
}

test "a merge is applied only if nothing has changed since its preview" {
  var before = with_preview()
  expect broken_rule(before, manager_role, apply) == ""
  match each(0..4) {
    0 => trees.mark_changed(edit before, "sales")
    1 => trees.mark_changed(edit before, "ops")
    2 => merges.choose(edit before, "m", "a", :skip)
    else => before.merges.put("m", proposal)
  }

  expect broken_rule(before, manager_role, mark_applied)
    == "a merge is applied only if nothing has changed since its preview"
}

test "the record of an applied merge never changes" {
  var before = with_preview()
  mark_applied(edit before)
  part = each(0..5)
  broken = broken_rule(before, manager_role, state => match part {
    0 => state.merges.remove("m")
    1 => state.choices.put(("m", "a"), :skip)
    2 => state.steps.remove(("m", "a"))
    3 => state.destinations.put(("m", "a"), "b")
    else => state.set_aside.put(("m", "a"), "b")
  })

  expect broken == "the record of an applied merge never changes"
}

test "a merge loses no file, and records its old path" {
  (fault, rule) = each(
    ("none", ""),
    ("lost", "a merge loses no file or folder"),
    ("swapped", "a merge loses no file or folder"),
    ("unlinked", "a merge records the old path of everything that it moves"),
  )

  broken = broken_rule(with_preview(), manager_role, state => {
    apply(edit state)
    if fault == "lost" { state.items.remove(("ops", "a")) }
    if fault == "swapped" {
      _ = state.items.update(("ops", "a"), item => { item.upload = fake_upload("2") })
    }

    if fault == "unlinked" { state.old_paths.remove(("sales", "a", "file")) }
  })

  expect broken == rule
}

test "a merge notes each path at which it puts a file" {
  fault = each(0..3)
  broken = broken_rule(with_preview(), manager_role, state => {
    apply(edit state)
    match fault {
      0 => state.arrivals.remove(arrival_key("ops", "a"))
      1 => state.arrivals.put(arrival_key("ops", "b"), 0)
      else => {
        state.merges_applied = 0
        state.arrivals.put(arrival_key("ops", "a"), 0)
      }
    }
  })

  expect broken == "a merge notes each path at which it puts a file"
}

test "an upload isn't refused for a merged file until its body has arrived" {
  var state = with_preview()
  write = writing.begin(state, "ops", "a")
  apply(edit state)
  expect writing.check_upload(state, write, :before_body) succeeds
  expect (writing.check_upload(state, write, :saving) fails error.Error(refusal))
    and "{refusal.client_code()}" == "just_merged"
}

// Returns a State whose preview moves, joins, skips and sets aside.
fn with_mixed_preview() -> State {
  var state = with_trees()
  trees.add(edit state, "hr")
  for (tree, path, contents) in [
    ("sales", "docs/moved", "1"),
    ("sales", "docs/skipped", "2"),
    ("sales", "twin", "3"),
    ("sales", "rival", "4"),
    ("ops", "twin", "3"),
    ("ops", "rival", "5"),
    ("ops", "bystander", "6"),
    ("hr", "stranger", "7"),
  ] {
    _ = upload(edit state, tree, path, contents)
  }

  _ = writing.add_folder(edit state, "sales", "empty")
  state.merges.put("m", proposal)
  merges.choose(edit state, "m", "", :prefer_source)
  merges.choose(edit state, "m", "docs/skipped", :skip)
  previews.save(edit state, "m", "p", previews.draft(state, "m"))
  state
}

// Moves an item as a merge would, so that it keeps its contents and its old path.
fn misplace(edit state: State, tree: Str, path: Str) {
  item = state.items.get((tree, path)) else panic("the test names an item")
  state.trees.put(tree, Tree { version: 99 })
  state.items.remove((tree, path))
  if not state.old_paths.has((tree, path, item.kind().name)) {
    state.old_paths.put((tree, path, item.kind().name), item.id)
  }

  state.items.put(("ops", "elsewhere"), item)
}

const as_previewed_rule = "a merge does just what its preview showed"

test "a merge puts each item where its preview showed, and leaves the rest where they were" {
  expect broken_rule(with_mixed_preview(), manager_role, apply) == ""
  (tree, path) = each(
    ("ops", "docs/moved"),
    ("ops", "empty"),
    ("ops", "twin"),
    ("ops", "rival"),
    ("ops", "Displaced/ops/rival"),
    ("sales", "docs/skipped"),
    ("ops", "bystander"),
    ("hr", "stranger"),
  )

  broken = broken_rule(with_mixed_preview(), manager_role, state => {
    apply(edit state)
    misplace(edit state, tree, path)
  })

  expect broken == as_previewed_rule
}

test "a merge adds nothing that its preview didn't show, and leaves nothing undone" {
  before = with_mixed_preview()
  expect broken_rule(before, manager_role, mark_applied) == as_previewed_rule
  twin = before.items.get(("sales", "twin")) else panic("it was uploaded")
  (tree, path, item) = each(
    ("ops", "extra", Item { id: 999, upload: fake_upload("8") }),
    ("ops", "extra", Item { id: 999 }),
    ("sales", "empty", Item { id: 999 }),
    ("sales", "twin", twin),
    ("ops", "second twin", twin),
  )

  broken = broken_rule(before, manager_role, state => {
    apply(edit state)
    state.items.put((tree, path), item)
  })

  expect broken == as_previewed_rule
}

test "an old path is never dropped, or sent to another item" {
  var before = with_mixed_preview()
  apply(edit before)
  fault = each(0..4)
  broken = broken_rule(before, manager_role, state => match fault {
    0 => state.old_paths.remove(("sales", "twin", "file"))
    1 => state.old_paths.put(("sales", "twin", "file"), 999)
    2 => state.old_paths.put(("ops", "bystander", "file"), 999)
    else => state.joined.clear()
  })

  expect broken == "an old path is never dropped, or sent to another item"
}

test "only a merge can give an item's path to another" {
  var before = with_mixed_preview()
  apply(edit before)
  stranger = Item { id: 999, upload: fake_upload("8") }
  fault = each(0..3)
  broken = broken_rule(before, manager_role, state => {
    for tree in ["sales", "ops"] { state.trees.put(tree, Tree { version: 99 }) }
    match fault {
      0 => state.items.put(("sales", "docs/moved"), stranger)
      1 => state.items.put(("ops", "docs/moved"), stranger)
      else => state.joined.put(998, 999)
    }
  })

  expect broken == "only a merge can give an item's path to another"
}

test "a merge records where a folder that stays behind was to go" {
  before = with_mixed_preview()
  docs = before.items.get(("sales", "docs"))?.id else panic("it holds files")
  broken = broken_rule(before, manager_role, state => {
    apply(edit state)
    state.left_behind.put(docs, 999)
  })

  expect broken == as_previewed_rule
}

test "deleting a folder that stayed behind breaks no link to it" {
  rule = "deleting a folder that stayed behind breaks no link to it"
  var before = with_mixed_preview()
  apply(edit before)
  delete_file(edit before, "sales", "docs/skipped")
  docs = before.items.get(("sales", "docs"))?.id else panic("it stayed behind")
  expect broken_rule(before, 0, state => state.left_behind.remove(docs)) == rule
  expect broken_rule(before, 0, state => state.left_behind.put(docs, 999)) == rule

  (fault, expected) = each(
    ("none", ""),
    ("no old path", rule),
    ("not joined", rule),
    ("joined a stranger", "only a merge can give an item's path to another"),
  )

  broken = broken_rule(before, 0, state => {
    writing.delete_folder(edit state, "sales", "docs") catch _ { panic("it's empty") }
    if fault == "no old path" { state.old_paths.remove(("sales", "docs", "folder")) }
    if fault == "not joined" { state.joined.remove(docs) }
    if fault == "joined a stranger" { state.joined.put(docs, 1) }
  })

  expect broken == expected
}

test "a name that a merge makes up never takes over an old path" {
  var before = with_trees()
  trees.add(edit before, "hr")
  for tree in ["sales", "ops", "hr"] { _ = upload(edit before, tree, "a", tree) }
  before.merges.put("m", proposal)
  merges.choose(edit before, "m", "", :prefer_source)
  previews.save(edit before, "m", "p", previews.draft(before, "m"))

  (path, kind, is_taken_over) = each(
    ("Displaced", "folder", true),
    ("Displaced/ops", "folder", true),
    ("Displaced/ops/a", "file", true),
    ("Displaced/ops/b", "file", false),
    ("a", "file", false),
  )
  item = before.items.get(("hr", if kind == "file" { "a" } else { "" })) else panic("hr has both")
  before.old_paths.put(("ops", path, kind), item.id)
  expect broken_rule(before, manager_role, apply)
    == if is_taken_over { "This preview would break an old link. Make a new one." } else { "" }
}

test "a made-up name doesn't take an old path just because the source has sent that name elsewhere" {
  var before = with_trees()
  for tree in ["sales", "ops"] { _ = upload(edit before, tree, "a", tree) }
  _ = upload(edit before, "sales", "b", "b")
  before.merges.put("m", proposal)
  merges.choose(edit before, "m", "", :prefer_source)
  merges.send(edit before, "m", "b", "new/b")
  previews.save(edit before, "m", "p", previews.draft(before, "m"))

  // These come after the preview, as if it had overlooked them.
  before.items.put(("sales", "Displaced"), Item { id: 999 })
  before.destinations.put(("m", "Displaced"), "Old")
  (path, is_refused) = each(("Displaced", true), ("new", false))
  before.old_paths.put(("ops", path, "folder"), 999)
  expect broken_rule(before, manager_role, apply)
    == if is_refused { "This preview would break an old link. Make a new one." } else { "" }
}

test "it's the choice for the file that lands at an old link that lets it take the link" {
  preferred = each("a", "b")
  var before = with_trees()
  trees.add(edit before, "hr")
  for (tree, path) in [("sales", "a"), ("sales", "b"), ("hr", "b")] {
    _ = upload(edit before, tree, path, path)
  }

  before.merges.put("m", proposal)
  merges.send(edit before, "m", "a", "b")
  merges.send(edit before, "m", "b", "c")
  merges.choose(edit before, "m", preferred, :prefer_source)
  previews.save(edit before, "m", "p", previews.draft(before, "m"))
  linked = before.items.get(("hr", "b")) else panic("it was uploaded")
  before.old_paths.put(("ops", "b", "file"), linked.id)
  expect broken_rule(before, manager_role, apply)
    == if preferred == "a" { "" } else { "This preview would break an old link. Make a new one." }
}

test "a merge gives a file's old path to another only if the source is preferred" {
  choice: Choice? = each(none, some(Choice.keep_both), :prefer_target, :prefer_source)
  (kind, leads_to, is_taken_over) = each(
    ("file", "hr", true),
    ("file", "sales", false),
    ("file", "nothing", false),
    ("folder", "hr", false),
  )

  var before = with_trees()
  trees.add(edit before, "hr")
  for tree in ["sales", "hr"] { _ = upload(edit before, tree, "a", "same") }
  before.merges.put("m", proposal)
  if choice is some(made) { merges.choose(edit before, "m", "", made) }

  // The old path is added after the preview, which overlooks it as an earlier release did.
  previews.save(edit before, "m", "p", previews.draft(before, "m"))
  linked = before.items.get((leads_to, if kind == "file" { "a" } else { "" }))
  before.old_paths.put(("ops", "a", kind), linked?.id else 999)
  is_refused = is_taken_over and choice != :prefer_source
  expect broken_rule(before, manager_role, apply)
    == if is_refused { "This preview would break an old link. Make a new one." } else { "" }
}
