// Runs random uploads, deletions and merges on the real State, and on the model in model.tests.
// There are so few names that most merges clash.
import error
import random { Rng }
import server/saved_state
import ./choices { Choice }
import ./fakes { delete_file, fake_upload, upload }
import ./finding
import ./model { Model, Wishes }
import ./state { Kind, manager_role }
import ./writing

const member_role = 0
const tree_names: List<Text> = ["p", "q", "r"]

// The last three are names that a merge makes up too.
const names: List<Text> = [
  "a", "a", "a", "a", "ab", "ab", "a.t", "a.t", ".a", "a (from p)", "a (from q).t", "Displaced",
]

fn add_trees(edit state: State, edit model: Model, added: [Text]) {
  for tree in added {
    trees.add(edit state, tree)
    model.put(tree, "", none)
  }
}

fn random_path(edit rng: Rng) -> Text {
  List.filled_by(1 + rng.below(3), _ => copy names[rng.below(names.size)]).join("/")
}

// Often returns an old path or one below it, since that's where a refusal may be wrong.
fn random_place(model: Model, edit rng: Rng) -> Place {
  if rng.below(2) == 0
      and rng.choice(model.links.keys() + model.folder_links.keys()) is some((tree, path)) {
    if rng.below(2) == 0 { return (tree, path) }
    return (tree, "{path}/{random_path(edit rng)}".trim_prefix("/"))
  }

  (tree_names[rng.below(3)], random_path(edit rng))
}

fn expect_rules_pass(before: State, after: State, role: Int) {
  var tx = saved_state.fake_tx("someone", Moment.epoch(), role)
  saved_state.run_rules(before, after, edit tx)
  expect tx.broken_rule is none
}

// Makes a change as the store would. Returns its result, or the code of its refusal.
fn attempt(edit state: State, role: Int, change: fn(edit State) -> Text fails error.Error) -> Text {
  var after = copy state
  answer = change(edit after) catch refusal {
    return if refusal.status == 404 { "not_found" } else { "{refusal.client_code()}" }
  }

  expect_rules_pass(state, after, role)
  state = after
  answer
}

fn try_write(edit state: State, edit model: Model, edit rng: Rng, place: Place) {
  (tree, path) = place
  contents: Text? = if rng.below(5) == 0 { none } else { "{rng.below(2)}" }
  answer = attempt(edit state, member_role, after => {
    is_new = if contents is some(text) {
      upload(edit after, tree, path, text)
    } else {
      writing.add_folder(edit after, tree, path)
    }

    if is_new { "created" } else { "existed" }
  })

  expected = model.write(tree, path, contents)
  expect (place, answer) == (place, expected)
}

fn try_delete(edit state: State, edit model: Model, place: Place, kind: Kind) {
  answer = attempt(edit state, member_role, after => {
    match kind {
      :file => delete_file(edit after, place.0, place.1)
      :folder => writing.delete_folder(edit after, place.0, place.1)
    }

    "deleted"
  })

  expected = model.delete(place, kind)
  expect (place, answer) == (place, expected)
}

// Deletes an item and all that's in it, and then writes at one of the paths that it has had.
fn delete_a_branch(edit state: State, edit model: Model, edit rng: Rng) {
  (tree, top) = copy rng.choice(model.items.keys().filter(place => place.1 != "")) else return
  var freed: List<Place> = [(tree, top)]
  for links in [model.links, model.folder_links] {
    freed.append(links.keys().filter(from => links[from] == (tree, top)))
  }

  try_delete(edit state, edit model, (tree, top), Kind.all[rng.below(2)])
  for path in model.paths_in(tree).sorted().reversed() {
    if "{path}/".starts_with("{top}/") and model.kind_at((tree, path)) is some(kind) {
      try_delete(edit state, edit model, (tree, path), kind)
    }
  }

  expect_agreement(state, model)
  place = freed[rng.below(freed.size)]
  try_write(edit state, edit model, edit rng, place)
}

fn delete_empty_folders(edit state: State, edit model: Model, tree: Str) {
  for path in model.paths_in(tree).sorted().reversed() {
    try_delete(edit state, edit model, (tree, path), :folder)
  }
}

fn random_choices(model: Model, edit rng: Rng, source: Str) -> Map<Text, Choice> {
  var chosen = Map<Text, Choice>()
  for path in model.paths_in(source) {
    if rng.below(4) < if path == "" { 3 } else { 1 } { chosen[path] = Choice.all[rng.below(4)] }
  }

  chosen
}

// Moves just the items that have made-up names, so that a later merge finds old paths there. A
// folder is sometimes left behind empty, to be deleted while the paths below it still lead on.
fn tidying_choices(model: Model, edit rng: Rng, source: Str) -> Map<Text, Choice> {
  var chosen = Map<Text, Choice>()
  for path in model.paths_in(source) {
    is_made_up = path.starts_with("Displaced") or path.contains(" (from ")
    chosen[path] = if is_made_up and rng.below(8) > 0 { :keep_both } else { :skip }
  }

  chosen
}

// Most go where there's something to meet: an item, an old path, another destination, or a name
// that the merge might make up. Some files are sent back to a path that they once had.
fn random_destinations(model: Model, edit rng: Rng, source: Str, target: Str) -> Map<Text, Text> {
  var sent = Map<Text, Text>()
  old_places = model.links.keys() + model.folder_links.keys()
  old_paths = old_places.filter(place => place.0 == target).map(place => copy place.1)
  made_up = model.paths_in(target).flat_map(path => ["{path} (from {source})", "Displaced"])
  for from, to in model.links {
    if from.0 == target and to.0 == source and rng.below(2) == 0 { sent[to.1] = from.1 }
  }

  for _ in 0..1 + rng.below(5) {
    at = copy rng.choice(model.paths_in(source)) else break
    known = [model.paths_in(target), model.paths_in(source), old_paths, sent.values(), made_up]
    near = copy rng.choice(known[rng.below(known.size)]) else ""
    sent[at] = if rng.below(3) > 0 {
      near
    } else {
      "{near}/{random_path(edit rng)}".trim_prefix("/")
    }
  }

  sent
}

// Has the manager skip each item that a collision names, until there's none.
fn settle_collisions(edit state: State, model: Model, id: Str, merge: Merge, edit wishes: Wishes) {
  loop {
    involved = model.colliding(merge.source, merge.target, wishes)
    if involved.is_empty() { return }
    _ = previews.draft(state, id) catch refusal {
      expect "{refusal.client_code()}" == "collision"
      (_, values) = refusal.sentence() else panic("it names an item")
      path = copy values[1].1
      expect involved.has(path)
      wishes.chosen[path] = :skip
      merges.choose(edit state, id, path, :skip)
      continue
    }

    panic("a collision was let through")
  }
}

fn try_merge(
  edit state: State,
  edit model: Model,
  id: Str,
  source: Str,
  target: Str,
  take wishes: Wishes,
) {
  merge = Merge { source, target, proposed_at: Moment.epoch() }
  merges.propose(edit state, id, merge)
  model.proposals[id] = [source, target]
  for path, choice in wishes.chosen { merges.choose(edit state, id, path, choice) }
  for path, to in wishes.sent { merges.send(edit state, id, path, to) }
  settle_collisions(edit state, model, id, merge, edit wishes)

  forecast = model.forecast(source, target, wishes) else {
    expect (previews.draft(state, id) fails error.Error(refusal))
      and "{refusal.client_code()}" == "undecided"
    return
  }

  draft = previews.draft(state, id)
  expect Map.of_pairs(
    draft.plan.steps.map((path, step) => (copy path, (step.outcome, copy step.to)))
  ) == forecast.steps
  expect draft.plan.set_aside == forecast.set_aside

  // The model could share a mistake in the rule for names, so check that they're really new.
  made_up = forecast.set_aside.values() + forecast.steps.values().filter_map(((outcome, to)) => {
    if outcome is :renamed | :displaced { copy to } else { none }
  })

  // Only folders that have been sent to one path may share one.
  shared = made_up.filter(to => made_up.count(other => other == to) > 1)
  for path, (_, new_path) in forecast.steps {
    if new_path is some(to) and shared.has(to) {
      expect not wishes.sent.is_empty() and model.kind_at((source, path)) == :folder
    }
  }

  expect not forecast.set_aside.values().any(to => shared.has(to))
  expect made_up.all(to => not model.items.has((source, to)) and not model.items.has((target, to)))

  previews.save(edit state, id, "preview", draft)
  before = copy state
  apply(edit state, id, "preview", Moment.epoch())
  expect_rules_pass(before, state, manager_role)
  model.apply(source, target, forecast)
  _ = model.proposals.swap_remove(id)

  // A preview is refused just when its result wouldn't fit in the target.
  size = model.paths_in(target).size
  expect previews.draft(before, id, max_items: size).plan == draft.plan
  expect previews.draft(before, id, max_items: size - 1) fails error.Error { status: 409, .. }
}

fn expect_agreement(state: State, model: Model) {
  expect Set.of(state.items.all().keys()) == Set.of(model.items.keys())
  for place, item in state.items.all().to_map() {
    expect item.upload?.file.sha256
      == model.file_at(place).map(text => copy fake_upload(text).file.sha256)
  }

  recorded: List<Place> = state.old_paths.all().keys().map(key => (copy key.0, copy key.1))
  for from in recorded + model.links.keys() + model.folder_links.keys() {
    for kind in Kind.all {
      expect (from, finding.moved_to(state, from.0, from.1, kind))
        == (from, model.redirect(from, kind))
    }
  }
}

test "merges agree with a plain model" (seed: u64) {
  set_time_limit(120s)
  compare_with_model(seed, has_destinations: false)
}

test "merges with destinations agree with a plain model" (seed: u64) {
  set_time_limit(120s)
  compare_with_model(seed, has_destinations: true)
}

fn compare_with_model(seed: u64, has_destinations: Bool) {
  var state = State {}, model = Model {}, rng = random.new(seed)
  add_trees(edit state, edit model, tree_names)
  for round in 0..4 {
    for _ in 0..if round == 0 { 30 } else { 16 } {
      place = random_place(model, edit rng)
      try_write(edit state, edit model, edit rng, place)
    }

    var order = copy tree_names
    rng.shuffle(edit order)
    (source, target, archive) = (order[0], order[1], order[2])
    if rng.below(3) == 0 {
      tidying = tidying_choices(model, edit rng, target)
      try_merge(edit state, edit model, "tidying {round}", target, archive, Wishes {
        chosen: tidying,
      })

      delete_empty_folders(edit state, edit model, target)
    }

    var wishes = Wishes { chosen: random_choices(model, edit rng, source) }
    if has_destinations {
      wishes.sent = random_destinations(model, edit rng, source, target)
    }

    try_merge(edit state, edit model, "merge {round}", source, target, wishes)
    expect_agreement(state, model)
    place = random_place(model, edit rng)
    try_delete(edit state, edit model, place, Kind.all[rng.below(2)])
    for _ in 0..2 { delete_a_branch(edit state, edit model, edit rng) }
    expect_agreement(state, model)
  }
}

fn delete_everything_in(edit state: State, edit model: Model, tree: Str) {
  for path in model.paths_in(tree).sorted().reversed() {
    if model.kind_at((tree, path)) is some(kind) {
      try_delete(edit state, edit model, (tree, path), kind)
    }
  }
}

// A new tree takes the name at once, so that later steps can use it.
fn try_replacing_tree(edit state: State, edit model: Model, tree: Str) {
  answer = attempt(edit state, manager_role, after => {
    trees.delete(edit after, tree)
    "deleted"
  })

  expected = model.delete_tree(tree)
  expect (tree, answer) == (tree, expected)
  expect_agreement(state, model)
  if answer == "deleted" { add_trees(edit state, edit model, [tree]) }
}

// The trees are small and often emptied, so that it's the old paths and proposals that decide.
test "deleting trees agrees with a plain model" (seed: u64) {
  set_time_limit(120s)
  var state = State {}, model = Model {}, rng = random.new(seed)
  add_trees(edit state, edit model, tree_names)
  for round in 0..40 {
    var order = copy tree_names
    rng.shuffle(edit order)
    (tree, other) = (order[0], order[1])
    match rng.below(8) {
      0 | 1 => {
        place = random_place(model, edit rng)
        try_write(edit state, edit model, edit rng, place)
      }
      2 | 3 | 4 => {
        var wishes = Wishes { chosen: random_choices(model, edit rng, tree) }
        if rng.below(2) == 0 {
          wishes.sent = random_destinations(model, edit rng, tree, other)
        }

        try_merge(edit state, edit model, "merge {round}", tree, other, wishes)
      }
      5 => for id in model.proposals.keys() {
        merges.withdraw(edit state, id)
        _ = model.proposals.swap_remove(id)
      }
      else => delete_everything_in(edit state, edit model, tree)
    }

    try_write(edit state, edit model, edit rng, (tree, ""))
    try_delete(edit state, edit model, (other, ""), Kind.all[rng.below(2)])
    try_replacing_tree(edit state, edit model, order[rng.below(3)])
    expect_agreement(state, model)
  }
}

// Each tree has the same few folders, and a merge skips one item in them. So most leave a folder
// behind, and those are then merged on, merged back and deleted in every order.
test "folders that stay behind agree with a plain model" (seed: u64) {
  set_time_limit(120s)
  var state = State {}, model = Model {}, rng = random.new(seed)
  add_trees(edit state, edit model, tree_names)
  for round in 0..30 {
    var order = copy tree_names
    rng.shuffle(edit order)
    (tree, other, folder) = (order[0], order[1], ["a", "a/a", "ab"][rng.below(3)])
    if rng.below(3) == 0 {
      delete_everything_in(edit state, edit model, tree)
      try_replacing_tree(edit state, edit model, tree)
    } else {
      litter = "{folder}/{round}"
      try_write(edit state, edit model, edit rng, (tree, litter))
      var wishes = Wishes { chosen: random_choices(model, edit rng, tree) }
      if model.items.has((tree, litter)) { wishes.chosen[litter] = :skip }
      if rng.below(4) == 0 {
        wishes.sent = random_destinations(model, edit rng, tree, other)
      }

      try_merge(edit state, edit model, "merge {round}", tree, other, wishes)
    }

    expect_agreement(state, model)
  }
}
