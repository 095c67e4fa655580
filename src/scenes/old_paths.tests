// Where an old path leads, and what may take it.
import server/scenarios { anonymous, kill, start, TestClient }
import ../client {
  add_tree, choose, files_in, files_shown, follow, lines_of, log_in, merge_with, new_address,
  preview, propose, upload_all,
}
import ../main { with_server }
import ../set_ups { set_up_merge, set_up_preview }

with scenarios

// ## Following an old path

test "old paths lead to the new locations, whatever the outcome" {
  with_server(() => {
    (meg, _, shown) = set_up_preview()
    expect meg.post("{shown}/apply", "").status() == 200
    kill()
    start([])
    for (from, to) in [
      ("sales/files/notes", "ops/files/notes"),
      ("sales/files/logo", "ops/files/logo"),
      ("sales/files/docs/plan.txt", "ops/files/docs/plan%20%28from%20sales%29.txt"),
      ("sales/files/tax/2020", "ops/files/Displaced/sales/tax/2020"),
      ("sales/folders/tax", "ops/folders/Displaced/sales/tax"),
      ("ops/files/notes/may", "ops/files/Displaced/ops/notes/may"),
      ("ops/folders/notes", "ops/folders/Displaced/ops/notes"),
    ] {
      expect new_address(meg, "/trees/{from}") == "/trees/{to}"
      expect meg.get("/trees/{to}").status() == 200
    }

    expect meg.get("/trees/sales/files/docs/new").body == "s1"
    expect anonymous().get("/trees/sales/files/logo").status() == 401
  })
}

test "an old path follows its file through later merges, and back" {
  with_server(() => {
    meg = log_in("meg")
    for name in ["a", "b", "c"] {
      add_tree(meg, name)
      upload_all(meg, name, ["x={name}", "same=same"])
    }

    merge_with(meg, "a", "b", [("", "prefer_source")])
    merge_with(meg, "b", "c", [("", "prefer_target")])
    expect new_address(meg, "/trees/a/files/x") == "/trees/c/files/Displaced%202/b/x"
    expect meg.get("/trees/c/files/Displaced%202/b/x").body == "a"
    expect new_address(meg, "/trees/a/files/same") == "/trees/c/files/same"
    expect new_address(meg, "/trees/a/folders/") == "/trees/c/folders/"

    merge_with(meg, "c", "a", [("", "keep_both")])
    expect meg.get("/trees/a/files/same").body == "same"
    expect new_address(meg, "/trees/b/files/same") == "/trees/a/files/same"
    expect new_address(meg, "/trees/b/folders/") == "/trees/a/folders/"
  })
}

test "an old path can't be written until its file is deleted, and never leads to a stranger" {
  with_server(() => {
    (meg, _, shown) = set_up_preview()
    expect meg.post("{shown}/apply", "").status() == 200
    refusal = meg.put("/trees/sales/files/docs/plan.txt", "edited", :text)
    expect refusal.status() == 409 and refusal.text_at("error") == "moved"
    expect refusal.text_at("tree") == "ops"
      and refusal.text_at("path") == "docs/plan (from sales).txt"
    expect meg.put("/trees/sales/files/tax/2021", "", :text).text_at("error") == "moved"
    expect meg.delete("/trees/sales/files/logo").text_at("error") == "moved"

    expect meg.put("/trees/ops/files/logo", "edited", :text).status() == 200
    expect new_address(meg, "/trees/sales/files/logo") == "/trees/ops/files/logo"
    expect meg.delete("/trees/ops/files/logo").status() == 204
    upload_all(meg, "ops", ["logo=unrelated"])
    expect meg.get("/trees/sales/files/logo").status() == 404
    upload_all(meg, "sales", ["logo=new"])
  })
}

test "a file may take a moved folder's name, and the folder's links still work" {
  with_server(() => {
    meg = log_in("meg")
    for name in ["a", "b"] { add_tree(meg, name) }
    upload_all(meg, "a", ["docs/x", "keep"])
    merge_with(meg, "a", "b", [("keep", "skip")])
    upload_all(meg, "a", ["docs=a file"])
    expect meg.get("/trees/a/files/docs").body == "a file"
    expect new_address(meg, "/trees/a/folders/docs") == "/trees/b/folders/docs"
    expect new_address(meg, "/trees/a/files/docs/x") == "/trees/b/files/docs/x"
    refusal = meg.put("/trees/a/files/docs/y", "", :text)
    expect refusal.status() == 409 and refusal.text_at("error") == "moved"
  })
}

test "a tree that has been merged whole takes no upload, even at its root" {
  with_server(() => {
    (meg, _) = set_up_merge()
    merge_with(meg, "sales", "ops", [("", "keep_both")])
    for path in ["files/new", "folders/new", "folders/", "files/"] {
      refusal = meg.put("/trees/sales/{path}", "", :text)
      expect (path, refusal.status()) == (path, 409)
      expect refusal.text_at("error") == "moved" and refusal.text_at("tree") == "ops"
    }
  })
}

test "deleting a file that won doesn't bring back the one that it displaced" {
  with_server(() => {
    (meg, _) = set_up_merge()
    merge_with(meg, "sales", "ops", [("", "prefer_source")])
    expect meg.get("/trees/ops/files/docs/plan.txt").body == "s2"
    expect meg.delete("/trees/ops/files/docs/plan.txt").status() == 204
    expect meg.get("/trees/ops/files/docs/plan.txt").status() == 404
    expect meg.get("/trees/ops/files/Displaced/ops/docs/plan.txt").body == "o1"
  })
}

test "links to an archived Displaced folder outlast the next merge that displaces something" {
  with_server(() => {
    meg = log_in("meg")
    add_tree(meg, "archive")
    for name in ["ops", "hr", "legal"] {
      add_tree(meg, name)
      upload_all(meg, name, ["plan={name}"])
    }

    merge_with(meg, "hr", "ops", [("", "prefer_source")])
    merge_with(meg, "ops", "archive", [("", "skip"), ("Displaced", "keep_both")])
    merge_with(meg, "legal", "ops", [("", "prefer_source")])
    expect follow(meg, "/trees/ops/files/Displaced/ops/plan").body == "ops"
    expect new_address(meg, "/trees/ops/folders/Displaced") == "/trees/archive/folders/Displaced"
    expect files_in(meg, "ops") == ["Displaced 2/ops/plan=hr", "plan=legal"]
  })
}

test "a renamed file doesn't take over the link to one that had its new name" {
  with_server(() => {
    meg = log_in("meg")
    for name in ["sales", "ops", "archive"] { add_tree(meg, name) }
    upload_all(meg, "sales", ["plan=sales"])
    upload_all(meg, "ops", ["plan=ops", "plan%20(from%20sales)=last year's"])
    merge_with(meg, "ops", "archive", [("", "skip"), ("plan%20(from%20sales)", "keep_both")])
    merge_with(meg, "sales", "ops", [("", "keep_both")])
    expect follow(meg, "/trees/ops/files/plan%20(from%20sales)").body == "last year's"
    expect files_in(meg, "ops") == ["plan=ops", "plan (from sales 2)=sales"]
  })
}

test "a merge uses a name again once the file that its link led to is deleted" {
  with_server(() => {
    meg = log_in("meg")
    for name in ["sales", "ops", "archive"] { add_tree(meg, name) }
    upload_all(meg, "sales", ["plan=sales"])
    upload_all(meg, "ops", ["plan=ops", "plan%20(from%20sales)=last year's"])
    merge_with(meg, "ops", "archive", [("", "skip"), ("plan%20(from%20sales)", "keep_both")])
    expect meg.delete("/trees/archive/files/plan%20(from%20sales)").status() == 204
    merge_with(meg, "sales", "ops", [("", "keep_both")])
    expect files_in(meg, "ops") == ["plan=ops", "plan (from sales)=sales"]
  })
}

test "an old path works for a name that an address has to escape" {
  name = each("50% off?#&+.txt", "Résumé 日本", "a\\b;c", " ", "...", "%2F", "\"q\"")
  with_server(() => {
    meg = log_in("meg")
    for tree in ["a", "b"] { add_tree(meg, tree) }
    address = "/trees/a/files/{name.percent_encode()}/{name.percent_encode()}"
    expect meg.put(address, "hello", :text).status() == 201
    merge_with(meg, "a", "b", [("", "keep_both")])
    expect meg.get(new_address(meg, address)).body == "hello"
  })
}

// ## A source file at an old path of the target's

const old_link = "/trees/ops/files/docs/plan.txt"
const archived_plan = "/trees/archive/files/docs/plan.txt"

// Moves ops's plan to an archive, and gives sales one at the same path. Returns the manager.
fn set_up_old_link(sales_plan: Str = "sales plan") -> TestClient {
  meg = log_in("meg")
  for name in ["sales", "ops", "archive"] { add_tree(meg, name) }
  upload_all(meg, "ops", ["docs/plan.txt=ops plan", "live.txt"])
  merge_with(meg, "ops", "archive", [("", "skip"), ("docs", "keep_both")])
  upload_all(meg, "sales", ["docs/plan.txt={sales_plan}"])
  meg
}

test "a file at an old link is a clash that needs a choice, whatever it holds" {
  contents = each("sales plan", "ops plan")
  with_server(() => {
    meg = set_up_old_link(contents)
    merge = propose(meg, "sales", "ops")
    listed = meg.get("{merge}/clashes")
    expect lines_of(listed, "clashes", ["path", "kind"]) == ["docs/plan.txt | old_link"]
    expect listed.json_at("clashes.0.leads_to") == `{"tree":"archive","path":"docs/plan.txt"}`
    expect listed.int_at("clashes.0.source.size") == contents.size
    expect not listed.contains("target") and not listed.contains("governed_by")
    for filter in ["kind=old_link", "undecided=true"] {
      expect meg.get("{merge}/clashes?{filter}").body == listed.body
    }

    expect meg.get("{merge}/clashes?kind=differing").int_at("clashes.size") == 0
    refusal = meg.post("{merge}/previews", "")
    expect refusal.status() == 409 and refusal.text_at("error") == "undecided"
    expect refusal.text_at("tree") == "sales" and refusal.text_at("path") == "docs/plan.txt"

    choose(meg, merge, "docs", "skip")
    expect meg.get("{merge}/clashes").text_at("clashes.0.governed_by.at") == "docs"
    expect meg.get("{merge}/clashes?undecided=true").int_at("clashes.size") == 0
  })
}

test "a file that's renamed or displaced leaves the old link as it was" {
  (choice, fate) = each(
    ("keep_both", "renamed | docs/plan (from sales).txt"),
    ("prefer_target", "displaced | Displaced/sales/docs/plan.txt"),
  )
  with_server(() => {
    meg = set_up_old_link()
    merge = propose(meg, "sales", "ops")
    choose(meg, merge, "", choice)
    shown = preview(meg, merge)
    expect files_shown(meg, shown) == ["docs/plan.txt | {fate}"]
    expect meg.post("{shown}/apply", "").status() == 200
    expect new_address(meg, old_link) == archived_plan and follow(meg, old_link).body == "ops plan"
    expect follow(meg, "/trees/sales/files/docs/plan.txt").body == "sales plan"
    expect meg.get("/trees/ops/folders/docs").status() == 200
  })
}

test "a file that's preferred takes the old link over, and nothing is set aside" {
  with_server(() => {
    meg = set_up_old_link()
    merge = propose(meg, "sales", "ops")
    choose(meg, merge, "", "skip")
    choose(meg, merge, "docs/plan.txt", "prefer_source")
    shown = preview(meg, merge)
    expect files_shown(meg, shown) == ["docs/plan.txt | moved | docs/plan.txt"]
    expect meg.get("{shown}/set-aside").int_at("items.size") == 0
    expect meg.post("{shown}/apply", "").status() == 200
    expect meg.get(old_link).status() == 200 and meg.get(old_link).body == "sales plan"
    expect meg.get(archived_plan).body == "ops plan"
  })
}

test "a link whose file has been deleted is no clash" {
  with_server(() => {
    meg = set_up_old_link()
    expect meg.delete(archived_plan).status() == 204
    merge = propose(meg, "sales", "ops")
    expect meg.get("{merge}/clashes").int_at("clashes.size") == 0
    expect meg.post("{preview(meg, merge)}/apply", "").status() == 200
    expect files_in(meg, "ops") == ["docs/plan.txt=sales plan", "live.txt="]
  })
}

test "a preview still does what it showed if the link's file is then deleted from a third tree" {
  with_server(() => {
    meg = set_up_old_link()
    merge = propose(meg, "sales", "ops")
    choose(meg, merge, "", "keep_both")
    shown = preview(meg, merge)
    expect meg.delete(archived_plan).status() == 204
    expect meg.post("{shown}/apply", "").status() == 200
    expect files_in(meg, "ops") == ["docs/plan (from sales).txt=sales plan", "live.txt="]
  })
}

test "a file goes back to its own old path with no choice" {
  with_server(() => {
    meg = set_up_old_link()
    merge = propose(meg, "archive", "ops")
    expect meg.get("{merge}/clashes").int_at("clashes.size") == 0
    shown = preview(meg, merge)
    expect files_shown(meg, shown) == ["docs/plan.txt | moved | docs/plan.txt"]
    expect meg.post("{shown}/apply", "").status() == 200
    expect meg.get(old_link).status() == 200 and meg.get(old_link).body == "ops plan"
  })
}

test "a file at an old link that's below one of the target's files goes along with its folder" {
  with_server(() => {
    meg = set_up_old_link()
    upload_all(meg, "ops", ["docs=a file"])
    merge = propose(meg, "sales", "ops")
    expect lines_of(meg.get("{merge}/clashes"), "clashes", ["path", "kind"])
      == ["docs | folder_meets_file", "docs/plan.txt | old_link"]
    choose(meg, merge, "docs", "keep_both")
    shown = preview(meg, merge)
    expect files_shown(meg, shown) == ["docs/plan.txt | renamed | docs (from sales)/plan.txt"]
    expect meg.post("{shown}/apply", "").status() == 200
    expect follow(meg, old_link).body == "ops plan"
  })
}
