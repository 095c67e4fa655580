// The whole server, compared with the plain model in model.tests.
import json
import random { Rng }
import tasks
import server/scenarios { Reply, TestClient }
import ../choices { Choice }
import ../client {
  add_tree, all_lines, apply_new_preview, choose, escaped, files_in, log_in, preview, propose, send,
}
import ../main { with_server }
import ../model { closest, Forecast, is_at_or_below, Model, Wishes }
import ../paths { Place }
import ../planning { Outcome }

with scenarios

// ## Clashes, copies, previews and their results

// Checks the list of clashes under each filter, and returns the paths of the undecided ones.
fn check_clashes(client: TestClient, merge: Str, model: Model, wishes: Wishes) -> List<Text> {
  (clashes, chosen) = (model.clashes("p", "q", wishes), wishes.chosen)
  undecided =
    clashes.filter(((path, kind)) => kind != "identical" and closest(chosen, path) is none)
  for (filter, listed) in [("undecided=false", clashes), ("undecided=true", undecided)] {
    for wanted in [
      "", "identical", "differing", "file_meets_folder", "folder_meets_file", "old_link",
    ] {
      filters: List<Text> = if wanted == "" { [filter] } else { [filter, "kind={wanted}"] }
      expect all_lines(client, "{merge}/clashes", "clashes", ["path", "kind"], filters)
        == listed
          .filter(((_, kind)) => wanted == "" or kind == wanted)
          .map(((path, kind)) => "{path} | {kind}")
    }
  }

  doc = json.parse(client.get("{merge}/clashes").body)
  for clash in doc.at("clashes").items() {
    at = closest(chosen, clash.at("path").text())
    expect clash.at("governed_by").at("at").opt_text() == at
    expect clash.at("governed_by").at("choice").opt_text() == at.map(path => "{chosen[path]}")
    lands_at = wishes.landing(clash.at("path").text())
    expect clash.at("lands_at").text() == lands_at
    link = model.links.get(("q", lands_at))
    expect clash.at("leads_to").at("tree").opt_text() == link?.0
    expect clash.at("leads_to").at("path").opt_text() == link?.1
  }

  undecided.map(((path, _)) => copy path)
}

fn expect_preview_shows(
  client: TestClient,
  merge: Str,
  shown: Str,
  model: Model,
  forecast: Forecast,
) {
  summary = client.get(merge)
  for wanted in Outcome.all {
    var lines = List<Text>(), files = 0
    for path, (outcome, to) in forecast.steps {
      if outcome != wanted { continue }
      kind = model.kind_at(("p", path)) else panic("each step is for an item")
      if kind == :file { files += 1 }
      lines.push(
        if to is some(new_path) { "{path} | {kind} | {new_path}" } else { "{path} | {kind}" }
      )
    }

    expect all_lines(client, "{shown}/items", "items", ["path", "kind", "to"], ["outcome={wanted}"])
      == lines
    expect summary.int_at("preview.source_files.{wanted}") == files
  }

  expect all_lines(client, "{shown}/items", "items", ["path", "outcome"])
    == forecast.steps.map((path, step) => "{path} | {step.0}")
  expect all_lines(client, "{shown}/set-aside", "items", ["path", "to"])
    == forecast.set_aside.keys().sorted().map(path => "{path} | {forecast.set_aside[path]}")
  expect summary.int_at("preview.target_items_set_aside") == forecast.set_aside.size
}

// Moves some of q's files to a third tree, which leaves links at their paths.
fn archive_some(manager: TestClient, edit model: Model, edit rng: Rng) {
  add_tree(manager, "r")
  model.put("r", "", none)
  var chosen: Map<Text, Choice> = Map.of_pairs([("", :skip)])
  for path in model.paths_in("q") {
    if model.kind_at(("q", path)) == :file and rng.below(3) == 0 { chosen[path] = :keep_both }
  }

  merge = propose(manager, "q", "r")
  for path, choice in chosen { choose(manager, merge, path, choice.name) }
  expect manager.post("{preview(manager, merge)}/apply", "").status() == 200
  model.apply("q", "r", model.forecast("q", "r", Wishes { chosen }) else panic("r is empty"))
}

test "the clashes, the preview and its result are what the plain model expects" (seed: u64) {
  set_time_limit(5m)
  compare_with_model(seed, destinations: 0)
}

test "they're what it expects with destinations too" (seed: u64) {
  set_time_limit(5m)
  compare_with_model(seed, destinations: 3)
}

fn random_path(edit rng: Rng, depth: Int) -> Text {
  List.filled_by(depth, _ => ["a", "a.t", "ab"][rng.below(3)]).join("/")
}

fn compare_with_model(seed: u64, destinations: Int) {
  with_server(() => {
    var rng = random.new(seed), model = Model {}, wishes = Wishes {}
    meg = log_in("meg")
    for tree in ["p", "q"] {
      add_tree(meg, tree)
      model.put(tree, "", none)
      for _ in 0..8 {
        depth = 1 + rng.below(3)
        path = random_path(edit rng, depth)
        contents = "{rng.below(2)}"
        status = meg.put("/trees/{tree}/files/{path}", contents, :text).status()
        answer = model.write(tree, path, contents)
        expect (answer[..], status) is ("created", 201) | ("existed", 200) | ("in_the_way", 409)
      }
    }

    archive_some(meg, edit model, edit rng)

    merge = propose(meg, "p", "q")
    for _ in 0..destinations {
      (at, depth) = (copy rng.choice(model.paths_in("p")) else "", rng.below(3))
      wishes.sent[at] = random_path(edit rng, depth)
      send(meg, merge, at, wishes.sent[at])
    }

    loop {
      involved = model.colliding("p", "q", wishes)
      if involved.is_empty() { break }
      refusal = meg.post("{merge}/previews", "")
      expect refusal.text_at("error") == "collision" and involved.has(refusal.text_at("path"))
      wishes.chosen[refusal.text_at("path")] = :skip
      choose(meg, merge, refusal.text_at("path"), "skip")
    }

    // A preview is refused for as long as a clash is listed as undecided, and names the first.
    skipped = wishes.chosen.keys()
    loop {
      undecided = check_clashes(meg, merge, model, wishes)
      first = undecided.first() else break
      refusal = meg.post("{merge}/previews", "")
      expect refusal.text_at("error") == "undecided" and refusal.text_at("path") == first

      // What was skipped stays so, or its collision would come back.
      paths = undecided
        + model.paths_in("p").filter(path => not skipped.any(at => is_at_or_below(path, at)))
      path = paths[rng.below(paths.size)]
      wishes.chosen[path] = Choice.all[rng.below(4)]
      choose(meg, merge, path, wishes.chosen[path].name)
    }

    expect all_lines(meg, "{merge}/copies", "copies", ["path", "copy_at"])
      == model.copies("p", "q", wishes).map(((path, copy_at)) => "{path} | {copy_at}")

    forecast = model.forecast("p", "q", wishes) else panic("every conflict has a choice")
    shown = preview(meg, merge)
    expect_preview_shows(meg, merge, shown, model, forecast)
    expect meg.post("{shown}/apply", "").status() == 200
    model.apply("p", "q", forecast)
    for tree in ["p", "q"] {
      if not model.items.has((tree, "")) { continue }
      files = model.paths_in(tree).filter_map(path => "{path}={try model.file_at((tree, path))}")
      expect files_in(meg, tree).sorted() == files.sorted()
    }
  })
}

// ## Slow uploads during random merges

type Event = merge(source: Text, target: Text, Wishes) | upload(Place, Text) | deletion(Place)

const racing_trees: List<Text> = ["p", "q", "r"]

// Returns an upload's answer in the model's words.
fn upload_answer(reply: Reply) -> Text {
  match reply.status() {
    200 => "existed"
    201 => "created"
    else => reply.text_at("error")
  }
}

fn file_address(place: Place) -> Text { "/trees/{place.0}/files/{escaped(place.1)}" }

fn random_upload(edit model: Model, edit rng: Rng) -> Event {
  (tree, depth, contents) = (racing_trees[rng.below(3)], 1 + rng.below(2), "{rng.below(2)}")
  path = random_path(edit rng, depth)
  _ = model.write(tree, path, contents)
  :upload((tree, path), contents)
}

// Makes the change in the model, and returns it. Most are merges, or are about what one has moved.
fn random_event(edit model: Model, edit rng: Rng) -> Event {
  if rng.below(3) == 0 and rng.choice(copy model.arrivals) is some(place) {
    if rng.below(2) == 0 {
      _ = model.write(place.0, place.1, "edited")
      return :upload(place, "edited")
    }

    _ = model.delete(place, :file)
    return :deletion(place)
  }

  var order = copy racing_trees, wishes = Wishes {}
  rng.shuffle(edit order)
  (source, target) = (order[0], order[1])
  at = copy rng.choice(model.paths_in(source)) else return random_upload(edit model, edit rng)
  wishes.chosen[""] = Choice.all[rng.below(3)]
  wishes.chosen[at] = Choice.all[rng.below(4)]
  if rng.below(3) == 0 { wishes.sent[at] = random_path(edit rng, 1) }
  if not model.colliding(source, target, wishes).is_empty() { wishes.sent = Map() }
  model.apply(source, target, model.forecast(source, target, wishes) else panic("all is chosen"))
  :merge(source, target, wishes)
}

fn Event.happen(self, manager: TestClient) {
  match self {
    :upload(place, contents) => _ = manager.put(file_address(place), contents, :text)
    :deletion(place) => _ = manager.delete(file_address(place))
    :merge(source, target, wishes) => {
      merge = propose(manager, source, target)
      for path, choice in wishes.chosen { choose(manager, merge, escaped(path), choice.name) }

      for path, to in wishes.sent { send(manager, merge, escaped(path), to) }

      _ = apply_new_preview(manager, merge)
    }
  }
}

// The model goes first, so that there can be an upload to every path that will have had a file.
test "whatever overtakes slow uploads, just those at a merged file's path are refused for it" (
  seed: u64,
) {
  set_time_limit(5m)
  var rng = random.new(seed), model = Model {}
  for tree in racing_trees { model.put(tree, "", none) }
  var earlier = List.filled_by(9, _ => random_upload(edit model, edit rng))
  if rng.below(2) == 0 { earlier.push(random_event(edit model, edit rng)) }
  at_first = copy model
  meanwhile = List.filled_by(1 + rng.below(4), _ => random_event(edit model, edit rng))

  // An upload that's refused before its body is read is never under way.
  places = Set.of(at_first.items.keys() + model.arrivals).keys().filter(((tree, path)) => {
    var trial = copy at_first
    trial.write(tree, path, "slow") is "created" | "existed"
  })

  answers = places.map(((tree, path)) => model.write(tree, path, "slow", at_first.arrivals.size))
  with_server(() => {
    meg = log_in("meg")
    for tree in racing_trees { add_tree(meg, tree) }
    for event in earlier { event.happen(meg) }
    (replies, _) = tasks.all(
      () => tasks.map_index(places.size, i => {
        meg.with_slow_body(10s + 1s * i).put(file_address(places[i]), "slow", :text)
      }),
      () => {
        _ = tasks.sleep(1s)
        for event in meanwhile { event.happen(meg) }
      },
    )

    for i, place in places {
      expect (place, upload_answer(replies[i])) == (place, answers[i])
    }

    for place, contents in model.items {
      if contents is some(text) {
        expect (place, meg.get(file_address(place)).body) == (place, text)
      }
    }
  })
}
