// Runs random uploads, deletions and merges on the real State, and on the model in model.tests.
// There are so few names that most merges clash.
import error
import random { Rng }
import server/attachments { fake_file }
import server/saved_state
import ./choices { Choice }
import ./model { Model }
import ./state { manager_role, Place, Upload }

const tree_names: List<Text> = ["p", "q", "r"]

// The last three are names that a merge makes up too.
const names: List<Text> = [
  "a", "a", "a", "a", "ab", "ab", "a.t", "a.t", ".a", "a (from p)", "a (from q).t", "Displaced",
]

fn random_path(edit rng: Rng) -> Text {
  List.filled_by(1 + rng.below(3), _ => copy names[rng.below(names.size)]).join("/")
}

fn try_upload(edit state: State, edit model: Model, edit rng: Rng) {
  (tree, path, contents) = (tree_names[rng.below(3)], random_path(edit rng), "{rng.below(2)}")
  if rng.below(6) == 0 {
    _ = trees.add_folder(edit state, tree, path) catch _ { return }
    model.put(tree, path, none)
  } else {
    upload = Upload { file: fake_file(contents), uploaded_at: Moment.epoch() }
    _ = trees.put_file(edit state, tree, path, upload) catch _ { return }
    model.put(tree, path, contents)
  }
}

fn delete_a_file(edit state: State, edit model: Model, edit rng: Rng) {
  files = model.items.keys().filter(place => model.file_at(place) is not none)
  place = rng.choice(files) else return
  trees.remove(edit state, place.0, place.1, :file)
  _ = model.items.swap_remove(place)
  model.links.retain((from, to) => from != place and to != place)
}

fn try_merge(edit state: State, edit model: Model, edit rng: Rng, id: Str) {
  first = rng.below(3)
  (source, target) = (tree_names[first], tree_names[(first + 1 + rng.below(2)) % 3])
  merges.propose(edit state, id, Merge { source, target, proposed_at: Moment.epoch() })
  var chosen = Map<Text, Choice>()
  for path in model.paths_in(source) {
    if rng.below(4) < if path == "" { 3 } else { 1 } {
      chosen[path] = Choice.all[rng.below(4)]
      merges.choose(edit state, id, path, chosen[path])
    }
  }

  forecast = model.forecast(source, target, chosen) else {
    expect previews.draft(state, id) fails _
    return
  }

  draft = previews.draft(state, id)
  expect Map.of_pairs(
    draft.plan.steps.map((path, step) => (copy path, (step.outcome, copy step.to)))
  ) == forecast.steps
  expect draft.plan.set_aside == forecast.set_aside

  // The model could share a mistake in the rule for names, so check that they're really new.
  made_up = forecast.set_aside.values() + forecast.steps.values().filter_map(((outcome, to)) => {
    if outcome is :renamed | :displaced { copy to } else { none }
  })

  expect Set.of(made_up).size == made_up.size
  expect made_up.all(to => not model.items.has((source, to)) and not model.items.has((target, to)))

  previews.save(edit state, id, "preview", draft)
  before = copy state
  apply(edit state, id, "preview", Moment.epoch())
  var tx = saved_state.fake_tx("meg", Moment.epoch(), manager_role)
  saved_state.run_rules(before, state, edit tx)
  expect tx.broken_rule is none
  model.apply(source, target, forecast)

  // A preview is refused just when its result wouldn't fit in the target.
  size = model.paths_in(target).size
  expect previews.draft(before, id, max_items: size).plan == draft.plan
  expect previews.draft(before, id, max_items: size - 1) fails error.Error { status: 409, .. }
}

fn expect_agreement(state: State, model: Model) {
  expect Set.of(state.items.all().keys()) == Set.of(model.items.keys())
  for place, item in state.items.all().to_map() {
    expect item.upload?.file.sha256 == model.file_at(place).map(text => copy fake_file(text).sha256)
  }

  for (tree, path, kind) in state.old_paths.all().keys() {
    if kind == "file" and not model.links.has((tree, path)) {
      expect trees.moved_to(state, tree, path, :file) is none
    }
  }

  for from, to in model.links {
    if model.file_at(from) is none { expect trees.moved_to(state, from.0, from.1, :file) == to }
  }

  for from, to in model.folder_links {
    is_in_use = model.items.has(from) and model.file_at(from) is none
    expect trees.moved_to(state, from.0, from.1, :folder) == if is_in_use { none } else { some(to) }
  }
}

test "merges agree with a plain model" (seed: u64) {
  set_time_limit(120s)
  var state = State {}, model = Model {}, rng = random.new(seed)
  for tree in tree_names {
    trees.add(edit state, tree)
    model.put(tree, "", none)
  }

  for round in 0..4 {
    for _ in 0..if round == 0 { 24 } else { 8 } { try_upload(edit state, edit model, edit rng) }
    try_merge(edit state, edit model, edit rng, "merge {round}")
    expect_agreement(state, model)
    delete_a_file(edit state, edit model, edit rng)
    expect_agreement(state, model)
  }
}
