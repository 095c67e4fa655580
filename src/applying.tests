// Runs random uploads, deletions and merges on the real State, and on a slow model that's written
// from the spec and calls none of the real code. There are so few names that most merges clash.
import error
import random { Rng }
import server/attachments { fake_file }
import server/saved_state
import ./choices { Choice }
import ./planning { Outcome }
import ./state { manager_role, Place, Upload }

const tree_names: List<Text> = ["p", "q", "r"]

// The last two are names that a merge makes up too.
const names: List<Text> = ["a", "a", "a", "ab", "ab", "a.t", "a (from p)", "Displaced"]

type Model {
  items: Map<Place, Text?> = Map(),  // A file's contents, or none for a folder.
  links: Map<Place, Place> = Map(),  // From a file's old place to where it is now.
  folder_links: Map<Place, Place> = Map(),
}

fn is_at_or_below(path: Str, branch: Str) -> Bool {
  branch == "" or "{path}/".starts_with("{branch}/")
}

fn Model.paths_in(self, tree: Str) -> List<Text> {
  @items.keys().filter(place => place.0 == tree).map(place => place.1)
}

fn Model.file_at(self, place: Place) -> Text? { try @items.get(place) }

fn Model.put(edit self, tree: Str, path: Str, contents: Text?) {
  @items[(tree, "")] = none
  for at, byte in path.bytes {
    if byte == '/' { @items[(tree, path[..at])] = none }
  }

  @items[(tree, path)] = contents
}

// Whether a source item and a target item can't both keep their paths.
fn Model.collide(self, ours: Place, theirs: Place) -> Bool {
  (our_file, their_file) = (@file_at(ours), @file_at(theirs))
  if ours.1 == theirs.1 { return our_file != their_file }
  (our_file is not none and is_at_or_below(theirs.1, ours.1))
    or (their_file is not none and is_at_or_below(ours.1, theirs.1))
}

fn Model.rivals(self, ours: Place, target: Str) -> List<Text> {
  @paths_in(target).filter(path => @collide(ours, (target, path)))
}

fn Model.outcome(self, ours: Place, target: Str, chosen: Map<Text, Choice>) -> Outcome? {
  closest = chosen.keys().filter(at => is_at_or_below(ours.1, at)).max_by(at => at.size)
  choice = closest.map(at => chosen[at])
  if choice == :skip { return :skipped }
  if @rivals(ours, target).is_empty() {
    is_twin = @file_at(ours) is not none and @items.has((target, ours.1))
    return if is_twin { :identical } else { :moved }
  }

  match try choice {
    :keep_both => :renamed
    :prefer_target => :displaced
    else => :moved
  }
}

// All of the moves happen at once. A folder stays behind if something that stays is in it.
fn Model.carry_out(edit self, moves: Map<Place, Place>) {
  before = copy self
  @items.retain((place, _) => not moves.has(place))
  for (tree, path), contents in copy @items { @put(tree, path, contents) }
  gone = Set.of(moves.keys().filter(place => not @items.has(place)))
  for from, to in before.folder_links {
    if gone.has(to) { @folder_links[from] = moves[to] }
  }

  for from, to in before.links { @links[from] = moves.get(to) else to }
  for from, (tree, path) in moves {
    @put(tree, path, before.file_at(from))
    if before.file_at(from) is not none {
      @links[from] = (tree, path)
    } else if gone.has(from) {
      @folder_links[from] = (tree, path)
    }
  }
}

fn random_path(edit rng: Rng) -> Text {
  List.filled_by(1 + rng.below(3), _ => copy names[rng.below(names.size)]).join("/")
}

fn try_upload(edit state: State, edit model: Model, edit rng: Rng) {
  (tree, path, contents) = (tree_names[rng.below(3)], random_path(edit rng), "{rng.below(2)}")
  if rng.below(6) == 0 {
    _ = trees.add_folder(edit state, tree, path) catch _ { return }
    model.put(tree, path, none)
  } else {
    upload = Upload { file: fake_file(contents), uploaded_at: Moment.epoch() }
    _ = trees.put_file(edit state, tree, path, upload) catch _ { return }
    model.put(tree, path, contents)
  }
}

fn delete_a_file(edit state: State, edit model: Model, edit rng: Rng) {
  files = model.items.keys().filter(place => model.file_at(place) is not none)
  place = rng.choice(files) else return
  trees.remove(edit state, place.0, place.1, :file)
  _ = model.items.swap_remove(place)
  model.links.retain((from, to) => from != place and to != place)
}

fn try_merge(edit state: State, edit model: Model, edit rng: Rng, id: Str) {
  first = rng.below(3)
  (source, target) = (tree_names[first], tree_names[(first + 1 + rng.below(2)) % 3])
  merges.propose(edit state, id, Merge { source, target, proposed_at: Moment.epoch() })
  var chosen = Map<Text, Choice>()
  for path in model.paths_in(source) {
    if rng.below(4) < if path == "" { 3 } else { 1 } {
      chosen[path] = Choice.all[rng.below(4)]
      merges.choose(edit state, id, path, chosen[path])
    }
  }

  if model.paths_in(source).any(path => model.outcome((source, path), target, chosen) is none) {
    expect previews.draft(state, id) fails _
    return
  }

  draft = previews.draft(state, id)
  expect draft.plan.steps.keys().sorted() == model.paths_in(source).sorted()
  var moves = Map<Place, Place>(), beaten = Set<Text>(), made_up = List<Text>()
  for path, step in draft.plan.steps {
    expect (path, some(step.outcome)) == (path, model.outcome((source, path), target, chosen))
    expect (step.to is none) == (step.outcome == :skipped)
    to = step.to else continue
    if step.outcome is :moved | :identical { expect to == path } else { made_up.push(to) }
    if step.outcome == :moved { beaten.extend(model.rivals((source, path), target)) }
    moves[(source, path)] = (target, to)
  }

  expect Set.of(draft.plan.set_aside.keys()) == beaten
  for path, to in draft.plan.set_aside {
    made_up.push(to)
    moves[(target, path)] = (target, to)
  }

  // The model takes the new names from the plan, so check that they're really new.
  expect Set.of(made_up).size == made_up.size
  expect made_up.all(to => not model.items.has((source, to)) and not model.items.has((target, to)))

  previews.save(edit state, id, "preview", draft)
  before = copy state
  apply(edit state, id, "preview", Moment.epoch())
  var tx = saved_state.fake_tx("meg", Moment.epoch(), manager_role)
  saved_state.run_rules(before, state, edit tx)
  expect tx.broken_rule is none
  model.carry_out(moves)

  // A preview is refused just when its result wouldn't fit in the target.
  size = model.paths_in(target).size
  expect previews.draft(before, id, max_items: size).plan == draft.plan
  expect previews.draft(before, id, max_items: size - 1) fails error.Error { status: 409, .. }
}

fn expect_agreement(state: State, model: Model) {
  expect Set.of(state.items.all().keys()) == Set.of(model.items.keys())
  for place, item in state.items.all().to_map() {
    expect item.upload?.file.sha256 == model.file_at(place).map(text => copy fake_file(text).sha256)
  }

  for (tree, path, kind) in state.old_paths.all().keys() {
    if kind == "file" and not model.links.has((tree, path)) {
      expect trees.moved_to(state, tree, path, :file) is none
    }
  }

  for from, to in model.links {
    if model.file_at(from) is none { expect trees.moved_to(state, from.0, from.1, :file) == to }
  }

  for from, to in model.folder_links {
    is_in_use = model.items.has(from) and model.file_at(from) is none
    expect trees.moved_to(state, from.0, from.1, :folder) == if is_in_use { none } else { some(to) }
  }
}

test "merges agree with a plain model" (seed: u64) {
  set_time_limit(120s)
  var state = State {}, model = Model {}, rng = random.new(seed)
  for tree in tree_names {
    trees.add(edit state, tree)
    model.put(tree, "", none)
  }

  for round in 0..4 {
    for _ in 0..if round == 0 { 24 } else { 8 } { try_upload(edit state, edit model, edit rng) }
    try_merge(edit state, edit model, edit rng, "merge {round}")
    expect_agreement(state, model)
    delete_a_file(edit state, edit model, edit rng)
    expect_agreement(state, model)
  }
}
