// These tests run the real server on a simulated network, disk and clock.
import json
import random { Rng }
import sim
import tasks
import server/access_test { Customer }
import server/request_search
import server/scenarios { anonymous, kill, Reply, start, TestClient }
import ./choices { Choice }
import ./client {
  add_member, add_tree, all_lines, answer_of, apply_new_preview, choose, credentials, delete_folder,
  escaped, expect_deleted, expect_never_existed, files_in, files_shown, folders_in, follow,
  lines_of, log_in, manager_settings, merge_with, names_in, names_on, new_address, pages_of,
  preview, propose, send, tree_names, try_sending, upload_all, upload_during,
}
import ./model { closest, Forecast, is_at_or_below, Model, Wishes }
import ./planning { Outcome }
import ./set_ups {
  d_plan, ops_after, ops_before, sales_before, set_up_merge, set_up_mistake, set_up_plans,
  set_up_preview,
}
import ./state { Place }

with scenarios

pub fn with_server(scene: fn()) { scenarios.run(main, settings: manager_settings, scene) }

// Each manager is added as an earlier release did, until a restart sets EARLIER_RELEASE to "no".
pub fn with_earlier_release(scene: fn()) {
  settings = manager_settings + ["EARLIER_RELEASE=yes"]
  scenarios.run(main_after_earlier_release, settings: settings, scene)
}

// With EARLIER_RELEASE set, this first adds the manager as that did, with no rank.
fn main_after_earlier_release() -> u8 {
  if Env.get("EARLIER_RELEASE") == "yes" {
    add_unranked_manager() catch _ { return 1 }
  }

  main()
}

fn add_unranked_manager() {
  with saved_state.Store = database.open(store_options) {
    members.add_admin_from_env("MANAGER_NAME", "MANAGER_PASSWORD", database, manager_role)
    database.close()
  }
}

// ## The whole server against the plain model

// Checks the list of clashes under each filter, and returns the paths of the undecided ones.
fn check_clashes(client: TestClient, merge: Str, model: Model, wishes: Wishes) -> List<Text> {
  (clashes, chosen) = (model.clashes("p", "q", wishes), wishes.chosen)
  undecided =
    clashes.filter(((path, kind)) => kind != "identical" and closest(chosen, path) is none)
  for (filter, listed) in [("undecided=false", clashes), ("undecided=true", undecided)] {
    for wanted in [
      "", "identical", "differing", "file_meets_folder", "folder_meets_file", "old_link",
    ] {
      filters: List<Text> = if wanted == "" { [filter] } else { [filter, "kind={wanted}"] }
      expect all_lines(client, "{merge}/clashes", "clashes", ["path", "kind"], filters)
        == listed
          .filter(((_, kind)) => wanted == "" or kind == wanted)
          .map(((path, kind)) => "{path} | {kind}")
    }
  }

  doc = json.parse(client.get("{merge}/clashes").body)
  for clash in doc.at("clashes").items() {
    at = closest(chosen, clash.at("path").text())
    expect clash.at("governed_by").at("at").opt_text() == at
    expect clash.at("governed_by").at("choice").opt_text() == at.map(path => "{chosen[path]}")
    lands_at = wishes.landing(clash.at("path").text())
    expect clash.at("lands_at").text() == lands_at
    link = model.links.get(("q", lands_at))
    expect clash.at("leads_to").at("tree").opt_text() == link?.0
    expect clash.at("leads_to").at("path").opt_text() == link?.1
  }

  undecided.map(((path, _)) => copy path)
}

fn expect_preview_shows(
  client: TestClient,
  merge: Str,
  shown: Str,
  model: Model,
  forecast: Forecast,
) {
  summary = client.get(merge)
  for wanted in Outcome.all {
    var lines = List<Text>(), files = 0
    for path, (outcome, to) in forecast.steps {
      if outcome != wanted { continue }
      kind = model.kind_at(("p", path)) else panic("each step is for an item")
      if kind == :file { files += 1 }
      lines.push(
        if to is some(new_path) { "{path} | {kind} | {new_path}" } else { "{path} | {kind}" }
      )
    }

    expect all_lines(client, "{shown}/items", "items", ["path", "kind", "to"], ["outcome={wanted}"])
      == lines
    expect summary.int_at("preview.source_files.{wanted}") == files
  }

  expect all_lines(client, "{shown}/items", "items", ["path", "outcome"])
    == forecast.steps.map((path, step) => "{path} | {step.0}")
  expect all_lines(client, "{shown}/set-aside", "items", ["path", "to"])
    == forecast.set_aside.keys().sorted().map(path => "{path} | {forecast.set_aside[path]}")
  expect summary.int_at("preview.target_items_set_aside") == forecast.set_aside.size
}

// Moves some of q's files to a third tree, which leaves links at their paths.
fn archive_some(manager: TestClient, edit model: Model, edit rng: Rng) {
  add_tree(manager, "r")
  model.put("r", "", none)
  var chosen: Map<Text, Choice> = Map.of_pairs([("", :skip)])
  for path in model.paths_in("q") {
    if model.kind_at(("q", path)) == :file and rng.below(3) == 0 { chosen[path] = :keep_both }
  }

  merge = propose(manager, "q", "r")
  for path, choice in chosen { choose(manager, merge, path, choice.name) }
  expect manager.post("{preview(manager, merge)}/apply", "").status() == 200
  model.apply("q", "r", model.forecast("q", "r", Wishes { chosen }) else panic("r is empty"))
}

test "the clashes, the preview and its result are what the plain model expects" (seed: u64) {
  set_time_limit(5m)
  compare_with_model(seed, destinations: 0)
}

test "they're what it expects with destinations too" (seed: u64) {
  set_time_limit(5m)
  compare_with_model(seed, destinations: 3)
}

fn random_path(edit rng: Rng, depth: Int) -> Text {
  List.filled_by(depth, _ => ["a", "a.t", "ab"][rng.below(3)]).join("/")
}

fn compare_with_model(seed: u64, destinations: Int) {
  with_server(() => {
    var rng = random.new(seed), model = Model {}, wishes = Wishes {}
    meg = log_in("meg")
    for tree in ["p", "q"] {
      add_tree(meg, tree)
      model.put(tree, "", none)
      for _ in 0..8 {
        depth = 1 + rng.below(3)
        path = random_path(edit rng, depth)
        contents = "{rng.below(2)}"
        status = meg.put("/trees/{tree}/files/{path}", contents, :text).status()
        answer = model.write(tree, path, contents)
        expect (answer[..], status) is ("created", 201) | ("existed", 200) | ("in_the_way", 409)
      }
    }

    archive_some(meg, edit model, edit rng)

    merge = propose(meg, "p", "q")
    for _ in 0..destinations {
      (at, depth) = (copy rng.choice(model.paths_in("p")) else "", rng.below(3))
      wishes.sent[at] = random_path(edit rng, depth)
      send(meg, merge, at, wishes.sent[at])
    }

    loop {
      involved = model.colliding("p", "q", wishes)
      if involved.is_empty() { break }
      refusal = meg.post("{merge}/previews", "")
      expect refusal.text_at("error") == "collision" and involved.has(refusal.text_at("path"))
      wishes.chosen[refusal.text_at("path")] = :skip
      choose(meg, merge, refusal.text_at("path"), "skip")
    }

    // A preview is refused for as long as a clash is listed as undecided, and names the first.
    skipped = wishes.chosen.keys()
    loop {
      undecided = check_clashes(meg, merge, model, wishes)
      first = undecided.first() else break
      refusal = meg.post("{merge}/previews", "")
      expect refusal.text_at("error") == "undecided" and refusal.text_at("path") == first

      // What was skipped stays so, or its collision would come back.
      paths = undecided
        + model.paths_in("p").filter(path => not skipped.any(at => is_at_or_below(path, at)))
      path = paths[rng.below(paths.size)]
      wishes.chosen[path] = Choice.all[rng.below(4)]
      choose(meg, merge, path, wishes.chosen[path].name)
    }

    expect all_lines(meg, "{merge}/copies", "copies", ["path", "copy_at"])
      == model.copies("p", "q", wishes).map(((path, copy_at)) => "{path} | {copy_at}")

    forecast = model.forecast("p", "q", wishes) else panic("every conflict has a choice")
    shown = preview(meg, merge)
    expect_preview_shows(meg, merge, shown, model, forecast)
    expect meg.post("{shown}/apply", "").status() == 200
    model.apply("p", "q", forecast)
    for tree in ["p", "q"] {
      if not model.items.has((tree, "")) { continue }
      files = model.paths_in(tree).filter_map(path => "{path}={try model.file_at((tree, path))}")
      expect files_in(meg, tree).sorted() == files.sorted()
    }
  })
}

// ## Old paths

test "old paths lead to the new locations, whatever the outcome" {
  with_server(() => {
    (meg, _, shown) = set_up_preview()
    expect meg.post("{shown}/apply", "").status() == 200
    kill()
    start([])
    for (from, to) in [
      ("sales/files/notes", "ops/files/notes"),
      ("sales/files/logo", "ops/files/logo"),
      ("sales/files/docs/plan.txt", "ops/files/docs/plan%20%28from%20sales%29.txt"),
      ("sales/files/tax/2020", "ops/files/Displaced/sales/tax/2020"),
      ("sales/folders/tax", "ops/folders/Displaced/sales/tax"),
      ("ops/files/notes/may", "ops/files/Displaced/ops/notes/may"),
      ("ops/folders/notes", "ops/folders/Displaced/ops/notes"),
    ] {
      expect new_address(meg, "/trees/{from}") == "/trees/{to}"
      expect meg.get("/trees/{to}").status() == 200
    }

    expect meg.get("/trees/sales/files/docs/new").body == "s1"
    expect anonymous().get("/trees/sales/files/logo").status() == 401
  })
}

test "an old path follows its file through later merges, and back" {
  with_server(() => {
    meg = log_in("meg")
    for name in ["a", "b", "c"] {
      add_tree(meg, name)
      upload_all(meg, name, ["x={name}", "same=same"])
    }

    merge_with(meg, "a", "b", [("", "prefer_source")])
    merge_with(meg, "b", "c", [("", "prefer_target")])
    expect new_address(meg, "/trees/a/files/x") == "/trees/c/files/Displaced%202/b/x"
    expect meg.get("/trees/c/files/Displaced%202/b/x").body == "a"
    expect new_address(meg, "/trees/a/files/same") == "/trees/c/files/same"
    expect new_address(meg, "/trees/a/folders/") == "/trees/c/folders/"

    merge_with(meg, "c", "a", [("", "keep_both")])
    expect meg.get("/trees/a/files/same").body == "same"
    expect new_address(meg, "/trees/b/files/same") == "/trees/a/files/same"
    expect new_address(meg, "/trees/b/folders/") == "/trees/a/folders/"
  })
}

test "an old path can't be written until its file is deleted, and never leads to a stranger" {
  with_server(() => {
    (meg, _, shown) = set_up_preview()
    expect meg.post("{shown}/apply", "").status() == 200
    refusal = meg.put("/trees/sales/files/docs/plan.txt", "edited", :text)
    expect refusal.status() == 409 and refusal.text_at("error") == "moved"
    expect refusal.text_at("tree") == "ops"
      and refusal.text_at("path") == "docs/plan (from sales).txt"
    expect meg.put("/trees/sales/files/tax/2021", "", :text).text_at("error") == "moved"
    expect meg.delete("/trees/sales/files/logo").text_at("error") == "moved"

    expect meg.put("/trees/ops/files/logo", "edited", :text).status() == 200
    expect new_address(meg, "/trees/sales/files/logo") == "/trees/ops/files/logo"
    expect meg.delete("/trees/ops/files/logo").status() == 204
    upload_all(meg, "ops", ["logo=unrelated"])
    expect meg.get("/trees/sales/files/logo").status() == 404
    upload_all(meg, "sales", ["logo=new"])
  })
}

test "a file may take a moved folder's name, and the folder's links still work" {
  with_server(() => {
    meg = log_in("meg")
    for name in ["a", "b"] { add_tree(meg, name) }
    upload_all(meg, "a", ["docs/x", "keep"])
    merge_with(meg, "a", "b", [("keep", "skip")])
    upload_all(meg, "a", ["docs=a file"])
    expect meg.get("/trees/a/files/docs").body == "a file"
    expect new_address(meg, "/trees/a/folders/docs") == "/trees/b/folders/docs"
    expect new_address(meg, "/trees/a/files/docs/x") == "/trees/b/files/docs/x"
    refusal = meg.put("/trees/a/files/docs/y", "", :text)
    expect refusal.status() == 409 and refusal.text_at("error") == "moved"
  })
}

test "a tree that has been merged whole takes no upload, even at its root" {
  with_server(() => {
    (meg, _) = set_up_merge()
    merge_with(meg, "sales", "ops", [("", "keep_both")])
    for path in ["files/new", "folders/new", "folders/", "files/"] {
      refusal = meg.put("/trees/sales/{path}", "", :text)
      expect (path, refusal.status()) == (path, 409)
      expect refusal.text_at("error") == "moved" and refusal.text_at("tree") == "ops"
    }
  })
}

test "deleting a file that won doesn't bring back the one that it displaced" {
  with_server(() => {
    (meg, _) = set_up_merge()
    merge_with(meg, "sales", "ops", [("", "prefer_source")])
    expect meg.get("/trees/ops/files/docs/plan.txt").body == "s2"
    expect meg.delete("/trees/ops/files/docs/plan.txt").status() == 204
    expect meg.get("/trees/ops/files/docs/plan.txt").status() == 404
    expect meg.get("/trees/ops/files/Displaced/ops/docs/plan.txt").body == "o1"
  })
}

test "links to an archived Displaced folder outlast the next merge that displaces something" {
  with_server(() => {
    meg = log_in("meg")
    add_tree(meg, "archive")
    for name in ["ops", "hr", "legal"] {
      add_tree(meg, name)
      upload_all(meg, name, ["plan={name}"])
    }

    merge_with(meg, "hr", "ops", [("", "prefer_source")])
    merge_with(meg, "ops", "archive", [("", "skip"), ("Displaced", "keep_both")])
    merge_with(meg, "legal", "ops", [("", "prefer_source")])
    expect follow(meg, "/trees/ops/files/Displaced/ops/plan").body == "ops"
    expect new_address(meg, "/trees/ops/folders/Displaced") == "/trees/archive/folders/Displaced"
    expect files_in(meg, "ops") == ["Displaced 2/ops/plan=hr", "plan=legal"]
  })
}

test "a renamed file doesn't take over the link to one that had its new name" {
  with_server(() => {
    meg = log_in("meg")
    for name in ["sales", "ops", "archive"] { add_tree(meg, name) }
    upload_all(meg, "sales", ["plan=sales"])
    upload_all(meg, "ops", ["plan=ops", "plan%20(from%20sales)=last year's"])
    merge_with(meg, "ops", "archive", [("", "skip"), ("plan%20(from%20sales)", "keep_both")])
    merge_with(meg, "sales", "ops", [("", "keep_both")])
    expect follow(meg, "/trees/ops/files/plan%20(from%20sales)").body == "last year's"
    expect files_in(meg, "ops") == ["plan=ops", "plan (from sales 2)=sales"]
  })
}

test "a merge uses a name again once the file that its link led to is deleted" {
  with_server(() => {
    meg = log_in("meg")
    for name in ["sales", "ops", "archive"] { add_tree(meg, name) }
    upload_all(meg, "sales", ["plan=sales"])
    upload_all(meg, "ops", ["plan=ops", "plan%20(from%20sales)=last year's"])
    merge_with(meg, "ops", "archive", [("", "skip"), ("plan%20(from%20sales)", "keep_both")])
    expect meg.delete("/trees/archive/files/plan%20(from%20sales)").status() == 204
    merge_with(meg, "sales", "ops", [("", "keep_both")])
    expect files_in(meg, "ops") == ["plan=ops", "plan (from sales)=sales"]
  })
}

test "an old path works for a name that an address has to escape" {
  name = each("50% off?#&+.txt", "Résumé 日本", "a\\b;c", " ", "...", "%2F", "\"q\"")
  with_server(() => {
    meg = log_in("meg")
    for tree in ["a", "b"] { add_tree(meg, tree) }
    address = "/trees/a/files/{name.percent_encode()}/{name.percent_encode()}"
    expect meg.put(address, "hello", :text).status() == 201
    merge_with(meg, "a", "b", [("", "keep_both")])
    expect meg.get(new_address(meg, address)).body == "hello"
  })
}

// ## A folder that stays behind

const a_docs = "/trees/a/folders/docs"

// Returns the manager of a, b, c and z. Just `tree` has any files.
fn set_up_docs(tree: Str) -> TestClient {
  meg = log_in("meg")
  for name in ["a", "b", "c", "z"] { add_tree(meg, name) }
  upload_all(meg, tree, ["docs/a.txt=a", "docs/.DS_Store=litter"])
  meg
}

test "once a folder that stayed behind is deleted, its path is an ordinary old path" {
  with_server(() => {
    meg = set_up_docs("a")
    merge_with(meg, "a", "b", [("docs/.DS_Store", "skip")])
    expect names_in(meg, "a", "docs") == [".DS_Store"]
    delete_folder(add_member(meg, "ann"), "a", "docs")
    expect new_address(meg, a_docs) == "/trees/b/folders/docs"
    kill()
    start([])
    expect new_address(meg, a_docs) == "/trees/b/folders/docs"
    refusal = meg.put("/trees/a/files/docs/new.txt", "new", :text)
    expect refusal.status() == 409 and refusal.text_at("error") == "moved"

    onward = propose(meg, "b", "c")
    send(meg, onward, "docs", "Old")
    _ = apply_new_preview(meg, onward)
    expect new_address(meg, a_docs) == "/trees/c/folders/Old"
    delete_folder(meg, "c", "Old")
    expect meg.get(a_docs).status() == 404
    upload_all(meg, "a", ["docs/new.txt=new"])
  })
}

test "the old paths that led to a folder that stayed behind outlast it too" {
  with_server(() => {
    meg = set_up_docs("z")
    merge_with(meg, "z", "a", [("", "keep_both")])
    merge_with(meg, "a", "b", [("docs/.DS_Store", "skip")])
    expect new_address(meg, "/trees/z/folders/docs") == a_docs
    delete_folder(meg, "a", "docs")
    expect new_address(meg, "/trees/z/folders/docs") == "/trees/b/folders/docs"
  })
}

test "a folder that stayed behind twice leads to where the later merge showed it" {
  with_server(() => {
    meg = log_in("meg")
    for name in ["a", "b", "c"] { add_tree(meg, name) }
    upload_all(meg, "a", ["docs/x", "docs/y", "docs/junk"])
    merge_with(meg, "a", "b", [("docs/y", "skip"), ("docs/junk", "skip")])
    merge_with(meg, "a", "c", [("docs/junk", "skip")])
    expect meg.delete("/trees/a/files/docs/junk").status() == 204
    expect meg.delete(a_docs).status() == 204
    expect new_address(meg, a_docs) == "/trees/c/folders/docs"
    expect new_address(meg, "/trees/a/files/docs/x") == "/trees/b/files/docs/x"
  })
}

test "a folder that stayed behind leaves no link if its new one has been merged back into it" {
  with_server(() => {
    meg = set_up_docs("a")
    merge_with(meg, "a", "b", [("docs/.DS_Store", "skip")])
    merge_with(meg, "b", "a", [])
    delete_folder(meg, "a", "docs")
    expect meg.get(a_docs).status() == 404 and meg.get("/trees/b/folders/docs").status() == 404
    expect meg.put(a_docs, "").status() == 201
  })
}

test "of two folders that were merged into each other and stayed, the first to go leads to the other" {
  (first, second) = each(("a", "b"), ("b", "a"))
  with_server(() => {
    meg = set_up_docs("a")
    merge_with(meg, "a", "b", [("docs/.DS_Store", "skip")])
    merge_with(meg, "b", "a", [("docs/a.txt", "skip")])
    delete_folder(meg, first, "docs")
    expect new_address(meg, "/trees/{first}/folders/docs") == "/trees/{second}/folders/docs"
    delete_folder(meg, second, "docs")
    for tree in ["a", "b"] { expect meg.get("/trees/{tree}/folders/docs").status() == 404 }
  })
}

test "a root that stayed behind leaves no link when its tree is deleted" {
  with_server(() => {
    meg = set_up_mistake()
    merge_with(meg, "sales", "slaes", [("", "keep_both")])
    merge_with(meg, "slaes", "ops", [("memo.txt", "skip")])
    expect meg.delete("/trees/slaes/files/memo.txt").status() == 204
    expect_deleted(meg, "slaes")
    expect_never_existed(meg, "slaes")
    upload_all(meg, "sales", ["new=new"])
  })
}

// ## A root whose old path leads nowhere

// Merges a whole into b, and then deletes what its root became: a folder, or else b's own root.
fn lose_root(manager: TestClient, is_sent_to_a_folder: Bool) {
  for name in ["a", "b"] { add_tree(manager, name) }
  merge = propose(manager, "a", "b")
  if is_sent_to_a_folder {
    upload_all(manager, "a", ["f=f"])
    send(manager, merge, "", "Archive")
  }

  _ = apply_new_preview(manager, merge)
  expect answer_of(manager.put("/trees/a/files/", "x", :text)) == "moved"
  if is_sent_to_a_folder {
    delete_folder(manager, "b", "Archive")
  } else {
    expect_deleted(manager, "b")
  }
}

test "once a root's old path leads nowhere, it's listed as empty, and is in a file's way" {
  is_sent_to_a_folder = each(true, false)
  with_server(() => {
    meg = log_in("meg")
    lose_root(meg, is_sent_to_a_folder)
    refusal = meg.put("/trees/a/files/", "x", :text)
    expect refusal.status() == 409 and refusal.text_at("error") == "in_the_way"
    expect meg.get("/trees/a/folders/").status() == 200 and names_in(meg, "a", "") == []
    upload_all(meg, "a", ["g=g"])
    expect names_in(meg, "a", "") == ["g"]
  })
}

test "a tree whose root's old path leads nowhere answers as a new one does" {
  is_sent_to_a_folder = each(true, false)
  (method, kind, path) = (each("GET", "PUT", "DELETE"), each("files", "folders"), each("", "g/h"))
  with_server(() => {
    meg = log_in("meg")
    lose_root(meg, is_sent_to_a_folder)
    for name in ["new", "other"] { add_tree(meg, name) }
    answers = ["a", "new"].map(tree => {
      (merge, listed) = (propose(meg, tree, "other"), meg.get("/trees").body)
      [
        answer_of(meg.put("{merge}/choices/{path}", `{"choice":"skip"}`)),
        answer_of(try_sending(meg, merge, path, "there")),
        answer_of(meg.call(method, "/trees/{tree}/{kind}/{path}", "", :text)),
        if meg.get("/trees").body == listed { "unchanged" } else { "changed" },
      ] + names_in(meg, tree, "")
    })

    expect answers[0] == answers[1]
  })
}

test "a merge from a root whose old path leads nowhere has no items, and leaves no link" {
  with_server(() => {
    meg = log_in("meg")
    add_tree(meg, "c")
    lose_root(meg, is_sent_to_a_folder: false)
    shown = preview(meg, propose(meg, "a", "c"))
    expect meg.get("{shown}/items").int_at("items.size") == 0
    expect meg.post("{shown}/apply", "").status() == 200
    expect meg.get("/trees/a/folders/").status() == 200 and names_in(meg, "a", "") == []
    expect_deleted(meg, "a")
  })
}

// ## A source file at an old path of the target's

const old_link = "/trees/ops/files/docs/plan.txt"
const archived_plan = "/trees/archive/files/docs/plan.txt"

// Moves ops's plan to an archive, and gives sales one at the same path. Returns the manager.
fn set_up_old_link(sales_plan: Str = "sales plan") -> TestClient {
  meg = log_in("meg")
  for name in ["sales", "ops", "archive"] { add_tree(meg, name) }
  upload_all(meg, "ops", ["docs/plan.txt=ops plan", "live.txt"])
  merge_with(meg, "ops", "archive", [("", "skip"), ("docs", "keep_both")])
  upload_all(meg, "sales", ["docs/plan.txt={sales_plan}"])
  meg
}

test "a file at an old link is a clash that needs a choice, whatever it holds" {
  contents = each("sales plan", "ops plan")
  with_server(() => {
    meg = set_up_old_link(contents)
    merge = propose(meg, "sales", "ops")
    listed = meg.get("{merge}/clashes")
    expect lines_of(listed, "clashes", ["path", "kind"]) == ["docs/plan.txt | old_link"]
    expect listed.json_at("clashes.0.leads_to") == `{"tree":"archive","path":"docs/plan.txt"}`
    expect listed.int_at("clashes.0.source.size") == contents.size
    expect not listed.contains("target") and not listed.contains("governed_by")
    for filter in ["kind=old_link", "undecided=true"] {
      expect meg.get("{merge}/clashes?{filter}").body == listed.body
    }

    expect meg.get("{merge}/clashes?kind=differing").int_at("clashes.size") == 0
    refusal = meg.post("{merge}/previews", "")
    expect refusal.status() == 409 and refusal.text_at("error") == "undecided"
    expect refusal.text_at("tree") == "sales" and refusal.text_at("path") == "docs/plan.txt"

    choose(meg, merge, "docs", "skip")
    expect meg.get("{merge}/clashes").text_at("clashes.0.governed_by.at") == "docs"
    expect meg.get("{merge}/clashes?undecided=true").int_at("clashes.size") == 0
  })
}

test "a file that's renamed or displaced leaves the old link as it was" {
  (choice, fate) = each(
    ("keep_both", "renamed | docs/plan (from sales).txt"),
    ("prefer_target", "displaced | Displaced/sales/docs/plan.txt"),
  )
  with_server(() => {
    meg = set_up_old_link()
    merge = propose(meg, "sales", "ops")
    choose(meg, merge, "", choice)
    shown = preview(meg, merge)
    expect files_shown(meg, shown) == ["docs/plan.txt | {fate}"]
    expect meg.post("{shown}/apply", "").status() == 200
    expect new_address(meg, old_link) == archived_plan and follow(meg, old_link).body == "ops plan"
    expect follow(meg, "/trees/sales/files/docs/plan.txt").body == "sales plan"
    expect meg.get("/trees/ops/folders/docs").status() == 200
  })
}

test "a file that's preferred takes the old link over, and nothing is set aside" {
  with_server(() => {
    meg = set_up_old_link()
    merge = propose(meg, "sales", "ops")
    choose(meg, merge, "", "skip")
    choose(meg, merge, "docs/plan.txt", "prefer_source")
    shown = preview(meg, merge)
    expect files_shown(meg, shown) == ["docs/plan.txt | moved | docs/plan.txt"]
    expect meg.get("{shown}/set-aside").int_at("items.size") == 0
    expect meg.post("{shown}/apply", "").status() == 200
    expect meg.get(old_link).status() == 200 and meg.get(old_link).body == "sales plan"
    expect meg.get(archived_plan).body == "ops plan"
  })
}

test "a link whose file has been deleted is no clash" {
  with_server(() => {
    meg = set_up_old_link()
    expect meg.delete(archived_plan).status() == 204
    merge = propose(meg, "sales", "ops")
    expect meg.get("{merge}/clashes").int_at("clashes.size") == 0
    expect meg.post("{preview(meg, merge)}/apply", "").status() == 200
    expect files_in(meg, "ops") == ["docs/plan.txt=sales plan", "live.txt="]
  })
}

test "a preview still does what it showed if the link's file is then deleted from a third tree" {
  with_server(() => {
    meg = set_up_old_link()
    merge = propose(meg, "sales", "ops")
    choose(meg, merge, "", "keep_both")
    shown = preview(meg, merge)
    expect meg.delete(archived_plan).status() == 204
    expect meg.post("{shown}/apply", "").status() == 200
    expect files_in(meg, "ops") == ["docs/plan (from sales).txt=sales plan", "live.txt="]
  })
}

test "a file goes back to its own old path with no choice" {
  with_server(() => {
    meg = set_up_old_link()
    merge = propose(meg, "archive", "ops")
    expect meg.get("{merge}/clashes").int_at("clashes.size") == 0
    shown = preview(meg, merge)
    expect files_shown(meg, shown) == ["docs/plan.txt | moved | docs/plan.txt"]
    expect meg.post("{shown}/apply", "").status() == 200
    expect meg.get(old_link).status() == 200 and meg.get(old_link).body == "ops plan"
  })
}

test "a file at an old link that's below one of the target's files goes along with its folder" {
  with_server(() => {
    meg = set_up_old_link()
    upload_all(meg, "ops", ["docs=a file"])
    merge = propose(meg, "sales", "ops")
    expect lines_of(meg.get("{merge}/clashes"), "clashes", ["path", "kind"])
      == ["docs | folder_meets_file", "docs/plan.txt | old_link"]
    choose(meg, merge, "docs", "keep_both")
    shown = preview(meg, merge)
    expect files_shown(meg, shown) == ["docs/plan.txt | renamed | docs (from sales)/plan.txt"]
    expect meg.post("{shown}/apply", "").status() == 200
    expect follow(meg, old_link).body == "ops plan"
  })
}

// ## Listing a folder by its old path

const old_quotes = "/trees/sales/folders/quotes"

// Returns the names of the quotes from number `first` up to `end`, which is left out.
fn quotes(first: Int, end: Int) -> List<Text> {
  List.filled_by(end - first, i => "q{(first + i).zero_pad(3)}.pdf")
}

test "a long folder can be paged through by its old path, however many merges later" {
  set_time_limit(120s)
  with_server(() => {
    meg = log_in("meg")
    for tree in ["sales", "ops", "all"] { add_tree(meg, tree) }
    for name in quotes(0, 250) { upload_all(meg, "sales", ["quotes/{name}"]) }
    early = meg.get(old_quotes).text_at("next")
    merge_with(meg, "sales", "ops", [("", "keep_both")])
    expect names_on(pages_of(meg, old_quotes))
      == [quotes(0, 100), quotes(100, 200), quotes(200, 250)]
    expect names_on(pages_of(meg, old_quotes, 1_000)) == [quotes(0, 250)]
    expect lines_of(follow(meg, "{old_quotes}?limit=1"), "items", ["name"]) == ["q000.pdf"]
    expect follow(meg, "{old_quotes}?from={early}").body
      == meg.get("/trees/ops/folders/quotes?from={early}").body

    merge_with(meg, "ops", "all", [("", "keep_both")])
    pages = pages_of(meg, old_quotes, 120)
    expect names_on(pages) == [quotes(0, 120), quotes(120, 240), quotes(240, 250)]
    expect pages.all(page => page.text_at("tree") == "all")
  })
}

test "a tree's old root pages through the root that it joined" {
  with_server(() => {
    meg = log_in("meg")
    for tree in ["a", "b"] { add_tree(meg, tree) }
    upload_all(meg, "a", ["1", "2", "3"])
    upload_all(meg, "b", ["4"])
    merge_with(meg, "a", "b", [("", "keep_both")])
    expect names_on(pages_of(meg, "/trees/a/folders/", 3)) == [["1", "2", "3"], ["4"]]
  })
}

test "a renamed folder whose name has to be escaped can be paged through by its old path" {
  with_server(() => {
    meg = log_in("meg")
    for tree in ["c", "d"] { add_tree(meg, tree) }
    folder = "R&D 50% #1?".percent_encode()
    for name in ["x", "y", "é"] { upload_all(meg, "c", ["{folder}/{name.percent_encode()}"]) }
    upload_all(meg, "d", [folder])
    merge_with(meg, "c", "d", [("", "keep_both")])
    pages = pages_of(meg, "/trees/c/folders/{folder}", 1)
    expect names_on(pages) == [["x"], ["y"], ["é"]]
    expect pages.all(page => page.text_at("path") == "R&D 50% #1? (from c)")
  })
}

test "a redirect has no query unless a listing is paged, and a bad limit is refused" {
  with_server(() => {
    meg = log_in("meg")
    for tree in ["sales", "ops"] { add_tree(meg, tree) }
    upload_all(meg, "sales", ["quotes/q"])
    merge_with(meg, "sales", "ops", [("", "keep_both")])
    for query in ["", "?", "?utm_source=mail"] {
      expect new_address(meg, "{old_quotes}{query}") == "/trees/ops/folders/quotes"
    }

    expect new_address(meg, "/trees/sales/files/quotes/q?limit=1&from=x")
      == "/trees/ops/files/quotes/q"
    for limit in ["0", "1001", "-1", "x", ""] {
      expect meg.get("{old_quotes}?limit={limit}").status() == 400
    }
  })
}

// There are so few names that most trees clash. An upload is refused if a file is in its way.
fn upload_at_random(client: TestClient, tree: Str, edit rng: Rng) {
  names = ["a", "R&D 50% #1?", "é+;="]
  for _ in 0..6 {
    path = List.filled_by(1 + rng.below(3), _ => names[rng.below(3)].percent_encode()).join("/")
    expect client.put("/trees/{tree}/files/{path}", tree, :text).status() is 200 | 201 | 409
  }
}

// `address` may be old or present. Each of `cursors` is tried as a `from`, whatever it came from.
fn expect_paging_works(client: TestClient, address: Str, limit: Int, cursors: [Text]) {
  plain = client.get(address)
  present: Text = if plain.status() == 307 { plain.header("location") } else { address }
  names = lines_of(client.get(present), "items", ["name"])
  pages = pages_of(client, address, limit)
  expect names_on(pages).flat_map(page => page) == names
  expect pages.map(page => page.body) == pages_of(client, present, limit).map(page => page.body)
  for cursor in cursors {
    query = "?from={cursor.percent_encode()}"
    expect follow(client, address + query).body == client.get(present + query).body
  }
}

test "any path of any folder pages as its present one does, and shows each item once" (
  seed: u64,
  junk: Text,
) {
  set_time_limit(5m)
  with_server(() => {
    var rng = random.new(seed), addresses = Set<Text>()
    meg = log_in("meg")
    trees = ["p", "q", "r"]
    for tree in trees {
      add_tree(meg, tree)
      upload_at_random(meg, tree, edit rng)
    }

    for (source, target) in [("p", "q"), ("q", "r")] {
      addresses.extend(folders_in(meg, source) + folders_in(meg, target))
      early = json.parse(meg.get("/trees/{source}/folders/?limit=1").body).at("next").opt_text()
      merge = propose(meg, source, target)
      choose(meg, merge, "", ["keep_both", "prefer_source", "prefer_target"][rng.below(3)])
      if rng.below(4) == 0 and names_in(meg, source, "").has("a") {
        choose(meg, merge, "a", "skip")
      }

      expect meg.post("{preview(meg, merge)}/apply", "").status() == 200
      for address in addresses {
        expect_paging_works(meg, address, 1 + rng.below(3), [junk, early else ""])
      }
    }
  })
}

// ## An upload that's under way during a merge

fn is_just_merged(reply: Reply) -> Bool {
  reply.status() == 409 and reply.text_at("error") == "just_merged"
}

test "an upload is refused if a merge has put a file at its path meanwhile, and can be sent again" {
  with_server(() => {
    meg = set_up_plans("c's plan", [])
    ann = add_member(meg, "ann").with_header("idempotency-key", "once")
    onward = propose(meg, "d", "e")
    (reply, _) = upload_during(ann, d_plan, "d's plan", () => {
      merge_with(meg, "c", "d", [])
      _ = preview(meg, onward)
    })

    expect is_just_merged(reply)
    expect meg.get(d_plan).body == "c's plan"
    expect follow(meg, "/trees/c/files/plan").body == "c's plan"
    expect meg.get(onward).json_at("preview.is_stale") == "false"
    expect ann.put(d_plan, "d's plan", :text).status() == 200
    expect meg.get(d_plan).body == "d's plan"
  })
}

test "an upload is refused even if the merged file has since been deleted" {
  with_server(() => {
    meg = set_up_plans("c's plan", [])
    ann = add_member(meg, "ann")
    (reply, _) = upload_during(ann, d_plan, "d's plan", () => {
      merge_with(meg, "c", "d", [])
      expect meg.delete(d_plan).status() == 204
    })

    expect is_just_merged(reply)
    expect names_in(meg, "d", "") == []
    expect ann.put(d_plan, "d's plan", :text).status() == 201
  })
}

test "a failed condition comes before that refusal, and one that holds doesn't get round it" {
  (header, tags, code) =
    each(("if-none-match", "*", "bad_condition"), ("if-none-match", `"another"`, "just_merged"))
  with_server(() => {
    meg = set_up_plans("c's plan", [])
    (reply, _) = upload_during(
      meg.with_header(header, tags),
      d_plan,
      "d's plan",
      () => merge_with(meg, "c", "d", [("", "keep_both")]),
    )
    expect reply.text_at("error") == code and meg.get(d_plan).body == "c's plan"
  })
}

test "an upload goes ahead if the target's own file stays, and not if that gives way" {
  with_server(() => {
    (c_says, choice) = each(("c's plan", "prefer_source"), ("c's plan", "keep_both"), ("old", ""))
    meg = set_up_plans(c_says, ["plan=old"])
    merge = propose(meg, "c", "d")
    if choice != "" { choose(meg, merge, "", choice) }
    (reply, _) = upload_during(meg, d_plan, "d's plan", () => { _ = apply_new_preview(meg, merge) })
    expect if choice == "prefer_source" { is_just_merged(reply) } else { reply.status() == 200 }
    files: List<Text> = match choice {
      "prefer_source" => ["Displaced/d/plan=old", "plan=c's plan"]
      "keep_both" => ["plan=d's plan", "plan (from c)=c's plan"]
      else => ["plan=d's plan"]
    }

    expect files_in(meg, "d") == files
  })
}

type Event = merge(source: Text, target: Text, Wishes) | upload(Place, Text) | deletion(Place)

const racing_trees: List<Text> = ["p", "q", "r"]

// Returns an upload's answer in the model's words.
fn upload_answer(reply: Reply) -> Text {
  match reply.status() {
    200 => "existed"
    201 => "created"
    else => reply.text_at("error")
  }
}

fn file_address(place: Place) -> Text { "/trees/{place.0}/files/{escaped(place.1)}" }

fn random_upload(edit model: Model, edit rng: Rng) -> Event {
  (tree, depth, contents) = (racing_trees[rng.below(3)], 1 + rng.below(2), "{rng.below(2)}")
  path = random_path(edit rng, depth)
  _ = model.write(tree, path, contents)
  :upload((tree, path), contents)
}

// Makes the change in the model, and returns it. Most are merges, or are about what one has moved.
fn random_event(edit model: Model, edit rng: Rng) -> Event {
  if rng.below(3) == 0 and rng.choice(copy model.arrivals) is some(place) {
    if rng.below(2) == 0 {
      _ = model.write(place.0, place.1, "edited")
      return :upload(place, "edited")
    }

    _ = model.delete(place, :file)
    return :deletion(place)
  }

  var order = copy racing_trees, wishes = Wishes {}
  rng.shuffle(edit order)
  (source, target) = (order[0], order[1])
  at = copy rng.choice(model.paths_in(source)) else return random_upload(edit model, edit rng)
  wishes.chosen[""] = Choice.all[rng.below(3)]
  wishes.chosen[at] = Choice.all[rng.below(4)]
  if rng.below(3) == 0 { wishes.sent[at] = random_path(edit rng, 1) }
  if not model.colliding(source, target, wishes).is_empty() { wishes.sent = Map() }
  model.apply(source, target, model.forecast(source, target, wishes) else panic("all is chosen"))
  :merge(source, target, wishes)
}

fn Event.happen(self, manager: TestClient) {
  match self {
    :upload(place, contents) => _ = manager.put(file_address(place), contents, :text)
    :deletion(place) => _ = manager.delete(file_address(place))
    :merge(source, target, wishes) => {
      merge = propose(manager, source, target)
      for path, choice in wishes.chosen { choose(manager, merge, escaped(path), choice.name) }

      for path, to in wishes.sent { send(manager, merge, escaped(path), to) }

      _ = apply_new_preview(manager, merge)
    }
  }
}

// The model goes first, so that there can be an upload to every path that will have had a file.
test "whatever overtakes slow uploads, just those at a merged file's path are refused for it" (
  seed: u64,
) {
  set_time_limit(5m)
  var rng = random.new(seed), model = Model {}
  for tree in racing_trees { model.put(tree, "", none) }
  var earlier = List.filled_by(9, _ => random_upload(edit model, edit rng))
  if rng.below(2) == 0 { earlier.push(random_event(edit model, edit rng)) }
  at_first = copy model
  meanwhile = List.filled_by(1 + rng.below(4), _ => random_event(edit model, edit rng))

  // An upload that's refused before its body is read is never under way.
  places = Set.of(at_first.items.keys() + model.arrivals).keys().filter(((tree, path)) => {
    var trial = copy at_first
    trial.write(tree, path, "slow") is "created" | "existed"
  })

  answers = places.map(((tree, path)) => model.write(tree, path, "slow", at_first.arrivals.size))
  with_server(() => {
    meg = log_in("meg")
    for tree in racing_trees { add_tree(meg, tree) }
    for event in earlier { event.happen(meg) }
    (replies, _) = tasks.all(
      () => tasks.map_index(places.size, i => {
        meg.with_slow_body(10s + 1s * i).put(file_address(places[i]), "slow", :text)
      }),
      () => {
        _ = tasks.sleep(1s)
        for event in meanwhile { event.happen(meg) }
      },
    )

    for i, place in places {
      expect (place, upload_answer(replies[i])) == (place, answers[i])
    }

    for place, contents in model.items {
      if contents is some(text) {
        expect (place, meg.get(file_address(place)).body) == (place, text)
      }
    }
  })
}

// ## Races and failures

// A shorter run is tried in more orders, so these trees have only the file that's raced for.
fn set_up_small_preview() -> (TestClient, Text, Text) {
  meg = log_in("meg")
  for name in ["sales", "ops"] {
    add_tree(meg, name)
    upload_all(meg, name, ["logo=same"])
  }

  merge = propose(meg, "sales", "ops")
  (meg, merge, preview(meg, merge))
}

test "an upload that races an apply either stops it, or comes wholly after it" {
  tree = each("sales", "ops")
  with_server(() => {
    (meg, _, shown) = set_up_small_preview()
    (applied, uploaded) = simulate(only: [], () => {
      statuses = tasks.map_index(2, i => {
        if i == 0 {
          meg.post("{shown}/apply", "").status()
        } else {
          meg.put("/trees/{tree}/files/logo", "edited", :text).status()
        }
      })

      (statuses[0], statuses[1])
    })

    if applied == 409 {
      expect uploaded == 200 and meg.get("/trees/{tree}/files/logo").body == "edited"
      expect names_in(meg, "sales", "") == ["logo"]
    } else {
      expect applied == 200 and uploaded == if tree == "ops" { 200 } else { 409 }
      expect meg.get("/trees/ops/files/logo").body == if tree == "ops" { "edited" } else { "same" }
    }
  })
}

test "a file that's being uploaded again can be downloaded all the while" {
  with_server(() => {
    meg = log_in("meg")
    add_tree(meg, "ops")
    upload_all(meg, "ops", ["plan=first"])
    simulate(only: [], () => {
      sim.each_index(6, client => {
        for _ in 0..5 {
          if client < 2 {
            expect meg.put("/trees/ops/files/plan", "second", :text).status() == 200
          } else {
            expect meg.get("/trees/ops/files/plan").body is "first" | "second"
          }
        }
      })
    })
  })
}

// These are all the changes that free a file's contents.
test "a download that races a change gets the answer from before it, or the one from after" {
  (method, answer_after) = each(("PUT", "200 edited"), ("DELETE", "404"), ("POST", "307"))
  with_server(() => {
    (meg, _, shown) = set_up_small_preview()
    file = "/trees/sales/files/logo"
    address: Text = if method == "POST" { "{shown}/apply" } else { file }
    body = if method == "PUT" { "edited" } else { "" }
    simulate(only: [], () => sim.each_index(7, client => {
      if client == 0 {
        expect meg.call(method, address, body, :text).status() is 200 | 204
        return
      }

      for _ in 0..6 {
        reply = meg.get(file)
        answer = if reply.status() == 200 { "200 {reply.body}" } else { "{reply.status()}" }
        expect answer == "200 same" or answer == answer_after
      }
    }))
  })
}

test "a preview that races an upload either has the file, or can't be applied" {
  with_server(() => {
    (meg, merge, _) = set_up_small_preview()
    replies = simulate(only: [], () => {
      tasks.map_index(2, i => {
        if i == 0 {
          meg.put("/trees/sales/files/late", "x", :text)
        } else {
          meg.post("{merge}/previews", "")
        }
      })
    })

    expect replies[0].status() == 201
    expect replies[1].status() == 201 or replies[1].text_at("error") == "stale_preview"
    shown = "{merge}/previews/{meg.get(merge).text_at("preview.id")}"
    has_file = lines_of(meg.get("{shown}/items"), "items", ["path"]).has("late")
    expect meg.post("{shown}/apply", "").status() == if has_file { 200 } else { 409 }
  })
}

test "of an apply and a choice, a destination or a withdrawal that race, exactly one succeeds" {
  (method, path, body) = each(
    ("PUT", "/choices/logo", `{"choice":"skip"}`),
    ("PUT", "/destinations/logo", `{"to":"new logo"}`),
    ("DELETE", "", ""),
  )
  with_server(() => {
    (meg, merge, shown) = set_up_small_preview()
    statuses = simulate(
      only: [],
      () => tasks.all(
        () => meg.post("{shown}/apply", "").status(),
        () => meg.call(method, merge + path, body).status(),
      ),
    )

    expect statuses is (200, 409) | (409, 204) | (404, 204)
    expect (statuses.0 == 404) == (method == "DELETE" and statuses.1 == 204)
    expect meg.get("/trees/sales/files/logo").status() == if statuses.0 == 200 { 307 } else { 200 }
  })
}

test "of two merges that are applied at once in opposite directions, only one succeeds" {
  with_server(() => {
    (meg, _, forward) = set_up_small_preview()
    merge = propose(meg, "ops", "sales")
    choose(meg, merge, "", "keep_both")
    both = [forward, preview(meg, merge)]
    statuses =
      simulate(only: [], () => tasks.map(both, shown => meg.post("{shown}/apply", "").status()))
    expect statuses.sorted() == [200, 409]
  })
}

test "of a tree's deletion and an upload, a new folder or a proposal that race, exactly one succeeds" {
  (method, address, body, refusal) = each(
    ("PUT", "/trees/slaes/files/late", "late", "not_empty"),
    ("PUT", "/trees/slaes/folders/late", "", "not_empty"),
    ("POST", "/merges", `{"source":"sales","target":"slaes"}`, "in_use"),
  )
  with_server(() => {
    meg = set_up_mistake()
    (deletion, rival) = simulate(
      only: [],
      () => tasks.all(() => meg.delete("/trees/slaes"), () => meg.call(method, address, body)),
    )

    if rival.status() == 201 {
      expect deletion.status() == 409 and deletion.text_at("error") == refusal
      if refusal == "not_empty" { expect names_in(meg, "slaes", "") == ["late"] }
    } else {
      expect rival.status() == 404 and deletion.status() == 204
      add_tree(meg, "slaes")
      expect names_in(meg, "slaes", "") == [] and meg.get("/merges").int_at("merges.size") == 0
    }
  })
}

// Returns the manager, and the address of a preview that has over 10,000 items.
fn set_up_large_preview() -> (TestClient, Text) {
  meg = log_in("meg")
  for name in ["sales", "ops"] { add_tree(meg, name) }
  for i in 0..160 {
    expect meg.put("/trees/sales/folders/{i}{"/a".repeat(63)}", "").status() == 201
  }

  (meg, preview(meg, propose(meg, "sales", "ops")))
}

// The store would drop a long merge for a writer that was waiting there. Computing takes no
// simulated time, so slow/largest.py has the merge that really is long.
test "every kind of write waits outside the store for a large merge, and reads don't" {
  set_time_limit(5m)
  with_server(() => {
    (meg, large) = set_up_large_preview()
    for name in ["p", "q", "r", "s", "t", "v"] { add_tree(meg, name) }
    upload_all(meg, "p", ["a", "b"])
    (open, unwanted) = (propose(meg, "p", "q"), propose(meg, "p", "q"))
    (undrafted, small) = (propose(meg, "q", "t"), preview(meg, propose(meg, "r", "s")))
    choose(meg, open, "a", "skip")
    send(meg, open, "a", "e")
    (ann, bo) = (add_member(meg, "ann"), add_member(meg, "bo"))
    leaver = meg.post("/members", credentials("cy")).text_at("id")
    writes: List<(TestClient, Text, Text, Text)> = [
      (anonymous(), "POST", "/login", credentials("meg")),
      (ann, "POST", "/logout", ""),
      (bo, "PUT", "/password", `{"password":"bo password","new_password":"only bo knows"}`),
      (meg, "POST", "/members", credentials("di")),
      (meg, "DELETE", "/members/{leaver}", ""),
      (meg, "POST", "/trees", `{"name":"u"}`),
      (meg, "DELETE", "/trees/v", ""),
      (meg, "PUT", "/trees/p/folders/c", ""),
      (meg, "PUT", "/trees/p/files/d", ""),
      (meg, "DELETE", "/trees/p/files/b", ""),
      (meg, "POST", "/merges", `{"source":"q","target":"p"}`),
      (meg, "DELETE", unwanted, ""),
      (meg, "PUT", "{open}/choices/", `{"choice":"skip"}`),
      (meg, "DELETE", "{open}/choices/a", ""),
      (meg, "PUT", "{open}/destinations/", `{"to":"e"}`),
      (meg, "DELETE", "{open}/destinations/a", ""),
      (meg, "POST", "{undrafted}/previews", ""),
      (meg, "POST", "{small}/apply", ""),
    ]

    (applied, _) = tasks.all(
      () => meg.post("{large}/apply", "").status(),
      () => {
        _ = tasks.sleep(500ms)
        expect meg.get("/trees/sales/folders/").status() == 200
        sim.each_index(writes.size, i => {
          (client, method, address, body) = writes[i]
          expect client.call(method, address, body).status() is 200 | 201 | 204
          expect (method, address, meg.get("/trees/sales/folders/").status())
            == (method, address, 307)
        })
      },
    )

    expect applied == 200
  })
}

test "a write that waits for a large merge doesn't destroy a file that it brings" {
  set_time_limit(5m)
  with_server(() => {
    (meg, _) = set_up_large_preview()
    upload_all(meg, "sales", ["plan=sales", "rota=sales", "logo=same"])
    upload_all(meg, "ops", ["rota=ops", "logo=same"])
    merge = propose(meg, "sales", "ops")
    choose(meg, merge, "", "prefer_source")
    large = preview(meg, merge)
    writes = [("PUT", "plan"), ("DELETE", "plan"), ("DELETE", "rota"), ("DELETE", "logo")]
    (applied, answers) = tasks.all(
      () => meg.post("{large}/apply", "").status(),
      () => {
        _ = tasks.sleep(500ms)
        tasks.map(writes, ((method, path)) => {
          answer_of(meg.call(method, "/trees/ops/files/{path}", "", :text))
        })
      },
    )

    expect applied == 200 and answers == ["just_merged", "just_merged", "just_merged", "204"]
    for path in ["plan", "rota"] { expect meg.get("/trees/ops/files/{path}").body == "sales" }
    expect meg.delete("/trees/ops/files/rota").status() == 204
  })
}

test "a merge is large if its destinations need many folders, however few items it has" {
  set_time_limit(5m)
  with_server(() => {
    meg = log_in("meg")
    for name in ["sales", "ops", "hr"] { add_tree(meg, name) }
    merge = propose(meg, "sales", "ops")
    for i in 0..160 {
      expect meg.put("/trees/sales/folders/{i}", "").status() == 201
      send(meg, merge, "{i}", "{i}{"/a".repeat(63)}")
    }

    shown = preview(meg, merge)
    (applied, _) = tasks.all(
      () => meg.post("{shown}/apply", "").status(),
      () => {
        _ = tasks.sleep(500ms)
        expect meg.get("/trees/sales/folders/").status() == 200
        upload_all(meg, "hr", ["late"])
        expect meg.get("/trees/sales/folders/").status() == 307
      },
    )

    expect applied == 200
  })
}

test "writes go on after a large merge is refused, and a second one waits for the first" {
  set_time_limit(5m)
  with_server(() => {
    (meg, stale) = set_up_large_preview()
    upload_all(meg, "ops", ["late"])
    expect meg.post("{stale}/apply", "").text_at("error") == "stale_preview"
    both = List.filled_by(2, _ => preview(meg, propose(meg, "sales", "ops")))
    expect tasks.map(both, shown => meg.post("{shown}/apply", "").status()).sorted() == [200, 409]
    upload_all(meg, "ops", ["later"])
  })
}

// `simulate` tries a crash, a power loss, a full disk and a failed sync at each write in turn.
test "whatever fails, a merge is applied wholly or not at all, and can be retried" {
  set_time_limit(120s)
  with_server(() => {
    (meg, merge, shown) = set_up_preview()
    retrying = meg.with_header("idempotency-key", "once")
    reply = simulate(() => retrying.post("{shown}/apply", ""))
    if not meg.get(merge).contains("applied_at") {
      expect reply.end is not :status(200)
      expect files_in(meg, "ops") == ops_before and files_in(meg, "sales") == sales_before
    }

    expect retrying.post("{shown}/apply", "").status() == 200
    expect files_in(meg, "ops") == ops_after and files_in(meg, "sales") == ["docs/new=s1"]
    expect new_address(meg, "/trees/sales/files/logo") == "/trees/ops/files/logo"
  })
}

test "whatever fails, an upload is whole, and is kept if it was acknowledged" {
  set_time_limit(120s)
  with_server(() => {
    meg = log_in("meg")
    add_tree(meg, "ops")
    upload_all(meg, "ops", ["plan=first"])
    reply = simulate(() => meg.put("/trees/ops/files/plan", "second", :text))
    stored = meg.get("/trees/ops/files/plan").body
    expect stored == "second" or (stored == "first" and reply.end is not :status(200))
  })
}

test "whatever fails, a slow upload doesn't replace a file that a merge has just brought" {
  set_time_limit(120s)
  with_server(() => {
    meg = set_up_plans("c's plan", [])
    merge = propose(meg, "c", "d")
    shown = preview(meg, merge)
    (reply, _) = simulate(() => upload_during(meg, d_plan, "d's plan", () => {
      _ = meg.post("{shown}/apply", "")
    }))

    if meg.get(merge).contains("applied_at") {
      expect reply.end is not :status(200) and meg.get(d_plan).body == "c's plan"
    }
  })
}

test "whatever fails, a tree is whole or gone, and is gone if its deletion was acknowledged" {
  set_time_limit(120s)
  with_server(() => {
    meg = set_up_mistake()
    reply = simulate(() => meg.delete("/trees/slaes"))
    if tree_names(meg).has("slaes") {
      expect reply.end is not :status(204) and names_in(meg, "slaes", "") == []
    } else {
      expect_never_existed(meg, "slaes")
    }
  })
}

// ## Every route

// The next two tests find each route by themselves. This gives them something to work on.
fn set_up_department(name: Str) -> Customer {
  manager = log_in("meg")
  member = add_member(manager, name)
  leaver_id = manager.post("/members", credentials("{name}-leaver")).text_at("id")
  leaver = log_in("{name}-leaver")
  expect manager.delete("/members/{leaver_id}").status() == 204
  expect add_member(manager, "{name}-new")
      .put(
        "/password",
        json.object()
          .put("password", "{name}-new password")
          .put("new_password", "another password")
          .finish(),
      )
      .status()
    == 200

  for tree in ["{name}-from", "{name}-to"] {
    add_tree(manager, tree)
    upload_all(member, tree, ["docs/{name}={tree}", "spare=same"])
    expect member.put("/trees/{tree}/folders/empty", "").status() == 201
  }

  merge = propose(manager, "{name}-from", "{name}-to")
  choose(manager, merge, "docs", "prefer_source")
  send(manager, merge, "empty", "sent/empty")
  _ = preview(manager, merge)
  Customer {
    people: [manager, member],
    refused: [
      (member, "POST PUT DELETE /merges/*"),
      (member, "POST /trees"),
      (member, "DELETE /trees/:tree"),
      (member, "/members/*"),
      (leaver, "/* except /login /healthz"),
    ],
  }
}

test "each route refuses strangers, and those for managers refuse members" {
  set_time_limit(5m)
  access_test.run(with_server, set_up_department, [:shared("/*")])
}

test "no sequence of requests breaks a rule" (seed: request_search.Seed) {
  set_time_limit(5m)
  request_search.run(with_server, seed, set_up_department)
}
