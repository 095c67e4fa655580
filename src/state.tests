// These tests break each rule in `State.rules` on purpose. The routes never do, so nothing else
// would notice if a rule were weakened or removed.

import server/attachments { fake_file }
import ./applying
import ./merges
import ./previews
import ./trees

// Returns the name or message of the rule that this edit breaks, or "" if it's allowed.
fn broken_rule(before: State, role: Int, make_edit: fn(edit State)) -> Text {
  var after = copy before, tx = saved_state.fake_tx("someone", Moment.epoch(), role: role)
  make_edit(edit after)
  saved_state.run_rules(before, after, edit tx)
  if tx.broken_rule is some(rule) { "{rule.text()}" } else { "" }
}

test "only a manager can add a tree" {
  expect broken_rule(State {}, manager_role, state => state.trees.put("ops", Tree {})) == ""
  expect broken_rule(State {}, 0, state => state.trees.put("ops", Tree {}))
    == "only a manager can add a tree"
}

fn with_trees() -> State {
  var state = State {}
  for name in ["sales", "ops"] {
    trees.add(edit state, name) catch _ { panic("the name is free") }
  }

  state
}

test "a tree's version goes up whenever anything in it changes" {
  rule = "a tree's version goes up whenever anything in it changes"
  before = with_trees()
  expect broken_rule(before, 0, state => state.items.put(("ops", "a"), Item { id: 9 })) == rule
  expect broken_rule(before, 0, state => state.items.remove(("ops", ""))) == rule
  expect broken_rule(before, 0, state => state.trees.put("ops", Tree { version: -1 })) == rule
  expect broken_rule(before, manager_role, state => state.trees.remove("ops")) == rule
}

fn fill_ops(edit state: State, count: Int) {
  state.trees.put("ops", Tree { version: 1 })
  for i in 1..count { state.items.put(("ops", "{i}"), Item { id: 100 + i }) }
}

test "a tree's size is limited" {
  set_time_limit(120s)
  expect broken_rule(with_trees(), 0, state => fill_ops(edit state, max_items_per_tree)) == ""
  expect broken_rule(with_trees(), 0, state => fill_ops(edit state, max_items_per_tree + 1))
    == "The tree has too many items."
}

fn upload(contents: Str) -> Upload {
  Upload { file: fake_file(contents), uploaded_at: Moment.epoch() }
}

test "every item but the root is in a folder" {
  var before = with_trees()
  _ = trees.put_file(edit before, "ops", "docs/plan", upload("a"))
  file = Item { id: 9, upload: upload("b") }
  (path, item) = each(("a/b", some(file)), ("docs/plan/a", file), ("docs", file), ("docs", none))
  broken = broken_rule(before, 0, state => {
    state.trees.put("ops", Tree { version: 9 })
    if item is some(row) {
      state.items.put(("ops", path), row)
    } else {
      state.items.remove(("ops", path))
    }
  })

  expect broken == "every item but the root is in a folder"
}

const proposal = Merge { source: "sales", target: "ops", proposed_at: Moment.epoch() }

test "only a manager can merge" {
  expect broken_rule(with_trees(), manager_role, state => state.merges.put("m", proposal)) == ""
  expect broken_rule(with_trees(), 0, state => state.merges.put("m", proposal))
    == "only a manager can merge"
  expect broken_rule(with_trees(), 0, state => state.choices.put(("m", ""), :skip))
    == "only a manager can merge"
}

// Returns a State in which the merge "m" has a current preview.
fn with_preview() -> State {
  var state = with_trees()
  _ = trees.put_file(edit state, "sales", "a", upload("1"))
  state.merges.put("m", proposal)
  previews.save(edit state, "m", "p", previews.draft(state, "m"))
  state
}

test "the version of a merge's choices goes up whenever they change" {
  var before = with_preview()
  merges.choose(edit before, "m", "a", :skip)
  fault = each(0..4)
  broken = broken_rule(before, manager_role, state => match fault {
    0 => state.choices.put(("m", ""), :skip)
    1 => state.choices.put(("m", "a"), :keep_both)
    2 => state.choices.remove(("m", "a"))
    else => state.choices.put(("no such merge", "a"), :skip)
  })

  expect broken == "the version of a merge's choices goes up whenever they change"
}

test "a merge keeps its trees, and its version never falls" {
  edited = each(
    Merge { ..proposal, choices_version: -1 },
    Merge { ..proposal, source: "hr" },
    Merge { ..proposal, target: "hr" },
  )
  expect broken_rule(with_preview(), manager_role, state => state.merges.put("m", edited))
    == "a merge keeps its trees, and its version never falls"
}

test "a preview can be replaced, but never edited" {
  var before = with_preview()
  trees.mark_changed(edit before, "ops")
  draft = previews.draft(before, "m")
  fault = each("none", "refreshed", "step", "set aside")
  broken = broken_rule(before, manager_role, state => match fault {
    "step" => state.steps.remove(("m", "a"))
    "set aside" => state.set_aside.put(("m", "a"), "b")
    else => {
      id = if fault == "refreshed" { "p" } else { "another" }
      previews.save(edit state, "m", id, draft) catch _ { panic("the draft is current") }
    }
  })

  expect broken == if fault == "none" { "" } else { "a preview can be replaced, but never edited" }
}

fn mark_applied(edit state: State) {
  _ = state.merges.update("m", merge => { merge.applied_at = Moment.epoch() })
}

test "a merge is applied only if nothing has changed since its preview" {
  var before = with_preview()
  expect broken_rule(before, manager_role, mark_applied) == ""
  match each(0..4) {
    0 => trees.mark_changed(edit before, "sales")
    1 => trees.mark_changed(edit before, "ops")
    2 => merges.choose(edit before, "m", "a", :skip)
    else => before.merges.put("m", proposal)
  }

  expect broken_rule(before, manager_role, mark_applied)
    == "a merge is applied only if nothing has changed since its preview"
}

test "the record of an applied merge never changes" {
  var before = with_preview()
  mark_applied(edit before)
  part = each(0..4)
  broken = broken_rule(before, manager_role, state => match part {
    0 => state.merges.remove("m")
    1 => state.choices.put(("m", "a"), :skip)
    2 => state.steps.remove(("m", "a"))
    else => state.set_aside.put(("m", "a"), "b")
  })

  expect broken == "the record of an applied merge never changes"
}

test "a merge loses no file, and records its old path" {
  (fault, rule) = each(
    ("none", ""),
    ("lost", "a merge loses no file or folder"),
    ("swapped", "a merge loses no file or folder"),
    ("unlinked", "a merge records the old path of everything that it moves"),
  )

  broken = broken_rule(with_preview(), manager_role, state => {
    applying.apply(edit state, "m", "p", Moment.epoch()) catch _ { panic("the preview is current") }
    if fault == "lost" { state.items.remove(("ops", "a")) }
    if fault == "swapped" {
      _ = state.items.update(("ops", "a"), item => { item.upload = upload("2") })
    }

    if fault == "unlinked" { state.old_paths.remove(("sales", "a", "file")) }
  })

  expect broken == rule
}
