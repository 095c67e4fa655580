// Sending a branch to another place in the target, and finding where it belongs.
import server/scenarios { kill, start, TestClient }
import ../client {
  add_member, add_tree, all_lines, apply_new_preview, choose, escaped, files_in, files_shown,
  lines_of, log_in, merge_with, names_in, new_address, pages_of, preview, propose, send,
  try_sending, upload_all,
}
import ../main { with_server }

with scenarios

// ## Destinations

// Fills two trees that name one branch differently, and proposes to merge them. Returns the
// manager, and the merge's address.
fn set_up_branches() -> (TestClient, Text) {
  meg = log_in("meg")
  for name in ["sales", "ops"] { add_tree(meg, name) }
  upload_all(meg, "sales", [
    "Finance/1.pdf=one",
    "Finance/2.pdf=sales two",
    "Finance/Tax/vat.txt=vat",
    "memo.txt=memo",
  ])
  upload_all(meg, "ops", [
    "Accounts/1.pdf=one",
    "Accounts/2.pdf=ops two",
    "Backup/1.pdf=one",
    "readme.txt=hello",
  ])
  (meg, propose(meg, "sales", "ops"))
}

test "a manager sets, replaces and clears destinations, which members page through" {
  with_server(() => {
    (meg, merge) = set_up_branches()
    ann = add_member(meg, "ann")
    for (path, to) in [("memo.txt", "a"), ("Finance", "b"), ("", "Sales"), ("Finance", "")] {
      send(meg, merge, path, to)
    }

    pages = pages_of(ann, "{merge}/destinations", 2)
    expect pages.map(page => lines_of(page, "destinations", ["at", "to"]).join(", "))
      == [" | Sales, Finance | ", "memo.txt | a"]
    expect try_sending(ann, merge, "Finance", "c").status() == 403
    expect ann.delete("{merge}/destinations/Finance").status() == 403

    expect meg.delete("/trees/sales/files/memo.txt").status() == 204
    for path in ["", "memo.txt"] {
      expect meg.delete("{merge}/destinations/{path}").status() == 204
    }

    expect ann.get("{merge}/destinations").json_at("destinations") == `[{"at":"Finance","to":""}]`
  })
}

test "a destination has to be about something in the source, and have a valid path" {
  with_server(() => {
    (meg, merge) = set_up_branches()
    expect try_sending(meg, merge, "Accounts", "a").status() == 404
    expect meg.delete("{merge}/destinations/Finance").status() == 404
    expect try_sending(meg, "/merges/none", "Finance", "a").status() == 404
    expect meg.get("/merges/none/destinations").status() == 404
    expect meg.put("{merge}/destinations/Finance", `{}`).status() == 400
    for to in ["a//b", "a/../b", "/a", "a/", "a\nb", "a".repeat(1_025), "a/".repeat(64) + "a"] {
      refusal = try_sending(meg, merge, "Finance", to)
      expect (to, refusal.status(), refusal.text_at("error")) == (to, 400, "bad_path")
    }

    expect meg.get("{merge}/destinations").int_at("destinations.size") == 0
  })
}

test "a choice and a destination outlast their item, and count again if its path is used again" {
  with_server(() => {
    meg = log_in("meg")
    for name in ["a", "b"] { add_tree(meg, name) }
    upload_all(meg, "a", ["f=one"])
    upload_all(meg, "b", ["g=two"])
    merge = propose(meg, "a", "b")
    send(meg, merge, "f", "g")
    choose(meg, merge, "f", "keep_both")
    expect meg.delete("/trees/a/files/f").status() == 204
    expect meg.get("{merge}/choices").json_at("choices") == `[{"at":"f","choice":"keep_both"}]`
    expect meg.get("{merge}/destinations").json_at("destinations") == `[{"at":"f","to":"g"}]`
    expect lines_of(meg.get("{preview(meg, merge)}/items"), "items", ["path"]) == [""]

    upload_all(meg, "a", ["f=one"])
    expect files_shown(meg, preview(meg, merge)) == ["f | renamed | g (from a)"]
  })
}

test "a destination takes just the names that an address does" {
  set_time_limit(120s)
  with_server(() => {
    (meg, merge) = set_up_branches()
    pieces = ["", ".", "..", ";", "\\", "a", " ", "%2e"]
    names = pieces.flat_map(a => pieces.flat_map(b => pieces.map(c => "{a}{b}{c}")))
    for name in Set.of(names.filter(name => name != "")) {
      // This refusal is the library's, and comes before any route of ours is called.
      asked = meg.get("/trees/ops/folders/new/{name.percent_encode()}")
      is_unreachable = asked.text_at("error") == "odd_path"
      expect (name, try_sending(meg, merge, "Finance", "new/{name}").status())
        == (name, if is_unreachable { 400 } else { 204 })
    }
  })
}

fn clashes_of(client: TestClient, merge: Str) -> List<Text> {
  lines_of(client.get("{merge}/clashes"), "clashes", ["path", "kind", "lands_at"])
}

test "clashes are judged at the landing path" {
  with_server(() => {
    (meg, merge) = set_up_branches()
    expect clashes_of(meg, merge) == []
    send(meg, merge, "Finance", "Accounts")
    expect clashes_of(meg, merge) == [
      "Finance/1.pdf | identical | Accounts/1.pdf",
      "Finance/2.pdf | differing | Accounts/2.pdf",
    ]
    expect meg.get("{merge}/clashes").int_at("clashes.1.target.size") == "ops two".size

    refusal = meg.post("{merge}/previews", "")
    expect refusal.text_at("error") == "undecided" and refusal.text_at("path") == "Finance/2.pdf"

    // Choices are still made on the source's paths.
    choose(meg, merge, "Finance", "keep_both")
    expect meg.get("{merge}/clashes").text_at("clashes.1.governed_by.at") == "Finance"

    expect meg.delete("{merge}/destinations/Finance").status() == 204
    upload_all(meg, "sales", ["readme.txt=bye"])
    expect clashes_of(meg, merge) == ["readme.txt | differing | readme.txt"]
    send(meg, merge, "", "readme.txt")
    expect clashes_of(meg, merge) == [" | folder_meets_file | readme.txt"]
  })
}

test "a file that lands at an old link is a clash, and a folder just takes its old path" {
  with_server(() => {
    (meg, merge) = set_up_branches()
    add_tree(meg, "archive")
    merge_with(meg, "ops", "archive", [("", "skip"), ("Backup", "keep_both")])
    send(meg, merge, "Finance", "Backup")
    expect clashes_of(meg, merge) == ["Finance/1.pdf | old_link | Backup/1.pdf"]
    expect meg.get("{merge}/clashes").json_at("clashes.0.leads_to")
      == `{"tree":"archive","path":"Backup/1.pdf"}`

    choose(meg, merge, "", "keep_both")
    expect apply_new_preview(meg, merge).has("Finance/1.pdf | renamed | Backup/1 (from sales).pdf")
    expect new_address(meg, "/trees/ops/files/Backup/1.pdf") == "/trees/archive/files/Backup/1.pdf"
    expect meg.get("/trees/ops/folders/Backup").status() == 200
  })
}

fn expect_collision(manager: TestClient, merge: Str, involved: [Str]) {
  refusal = manager.post("{merge}/previews", "")
  expect refusal.status() == 409 and refusal.text_at("error") == "collision"
  expect refusal.text_at("tree") == "sales" and involved.has(refusal.text_at("path"))
}

test "two files that would land at one path collide, until one is skipped" {
  contents = each("memo", "one")
  with_server(() => {
    (meg, merge) = set_up_branches()
    expect meg.put("/trees/sales/files/memo.txt", contents, :text).status() == 200
    send(meg, merge, "Finance", "Accounts")
    send(meg, merge, "memo.txt", "Accounts/1.pdf")
    expect_collision(meg, merge, ["memo.txt", "Finance/1.pdf"])
    for choice in ["prefer_source", "prefer_target", "keep_both"] {
      choose(meg, merge, "", choice)
      expect_collision(meg, merge, ["memo.txt", "Finance/1.pdf"])
    }

    choose(meg, merge, "Finance/1.pdf", "skip")
    fate = if contents == "one" {
      "identical | Accounts/1.pdf"
    } else {
      "renamed | Accounts/1 (from sales).pdf"
    }

    expect files_shown(meg, preview(meg, merge)).has("memo.txt | {fate}")
  })
}

test "nothing can be sent below a file, and no file to the root or onto a folder's landing path" {
  (path, to, involved) = each(
    ("Finance", "memo.txt/old", "memo.txt Finance"),
    ("Finance", "readme.txt/old", "Finance"),
    ("memo.txt", "", "memo.txt"),
    ("memo.txt", "Finance/Tax", "memo.txt Finance/Tax"),
  )
  with_server(() => {
    (meg, merge) = set_up_branches()
    choose(meg, merge, "", "prefer_source")
    send(meg, merge, path, to)
    expect_collision(meg, merge, involved.words().list())
    choose(meg, merge, path, "skip")
    expect meg.post("{merge}/previews", "").status() == 201
  })
}

test "a file that's sent back to its own old path needs no choice, and any other file does" {
  with_server(() => {
    (meg, merge) = set_up_branches()
    send(meg, merge, "memo.txt", "note.txt")
    send(meg, merge, "Finance/2.pdf", "memo.txt")
    _ = apply_new_preview(meg, merge)

    back = propose(meg, "ops", "sales")
    expect clashes_of(meg, back) == ["memo.txt | old_link | memo.txt"]
    send(meg, back, "note.txt", "memo.txt")
    send(meg, back, "memo.txt", "Finance/2.pdf")
    expect clashes_of(meg, back) == []
    _ = apply_new_preview(meg, back)
    expect meg.get("/trees/sales/files/memo.txt").body == "memo"
    expect meg.get("/trees/sales/files/Finance/2.pdf").body == "sales two"
  })
}

test "each item follows its closest destination, and its old path leads to where it ended up" {
  with_server(() => {
    (meg, merge) = set_up_branches()
    send(meg, merge, "Finance", "Accounts")
    send(meg, merge, "Finance/Tax", "Legal/2026/Tax")
    choose(meg, merge, "Finance", "keep_both")
    _ = apply_new_preview(meg, merge)
    expect meg.get(merge).json_at("preview.source_files")
      == `{"moved":2,"identical":1,"renamed":1,"displaced":0,"skipped":0}`
    for (from, to) in [
      ("files/Finance/1.pdf", "files/Accounts/1.pdf"),
      ("files/Finance/2.pdf", "files/Accounts/2%20%28from%20sales%29.pdf"),
      ("files/Finance/Tax/vat.txt", "files/Legal/2026/Tax/vat.txt"),
      ("files/memo.txt", "files/memo.txt"),
      ("folders/Finance", "folders/Accounts"),
    ] {
      expect new_address(meg, "/trees/sales/{from}") == "/trees/ops/{to}"
    }

    for path in ["Finance", "Accounts/Tax"] {
      expect meg.get("/trees/ops/folders/{path}").status() == 404
    }
  })
}

test "a source file is displaced by its own path, and the target's by the landing path" {
  with_server(() => {
    (meg, merge) = set_up_branches()
    send(meg, merge, "Finance", "Accounts")
    choose(meg, merge, "", "prefer_target")
    expect files_shown(meg, preview(meg, merge))
      .has("Finance/2.pdf | displaced | Displaced/sales/Finance/2.pdf")

    choose(meg, merge, "", "prefer_source")
    choose(meg, merge, "Finance/Tax", "skip")
    expect apply_new_preview(meg, merge).has("Finance/2.pdf | moved | Accounts/2.pdf")
    expect meg.get("/trees/ops/files/Accounts/2.pdf").body == "sales two"
    expect meg.get("/trees/ops/files/Displaced/ops/Accounts/2.pdf").body == "ops two"
    expect files_in(meg, "sales") == ["Finance/Tax/vat.txt=vat"]
  })
}

test "the root can be sent to a new folder, or be displaced by a file" {
  (to, outcome, folder) =
    each(("Sales", "moved", "Sales"), ("readme.txt", "displaced", "Displaced/sales"))
  with_server(() => {
    (meg, merge) = set_up_branches()
    send(meg, merge, "", to)
    if outcome == "displaced" { choose(meg, merge, "", "prefer_target") }
    files = ["Finance/1.pdf", "Finance/2.pdf", "Finance/Tax/vat.txt", "memo.txt"]
    expect apply_new_preview(meg, merge)
      == files.map(path => "{path} | {outcome} | {folder}/{path}")
    expect new_address(meg, "/trees/sales/folders/") == "/trees/ops/folders/{folder}"
  })
}

test "folders that are sent to the root combine there" {
  with_server(() => {
    (meg, merge) = set_up_branches()
    for path in ["Finance", "Finance/Tax"] { send(meg, merge, path, "") }
    _ = apply_new_preview(meg, merge)
    expect names_in(meg, "ops", "")
      == ["1.pdf", "2.pdf", "Accounts", "Backup", "memo.txt", "readme.txt", "vat.txt"]
    expect new_address(meg, "/trees/sales/folders/Finance/Tax") == "/trees/ops/folders/"
  })
}

test "folders that are sent to one file's path share one new name" {
  with_server(() => {
    meg = log_in("meg")
    for name in ["a", "b"] { add_tree(meg, name) }
    upload_all(meg, "a", ["X/1", "Y/2"])
    upload_all(meg, "b", ["n"])
    merge = propose(meg, "a", "b")
    for folder in ["X", "Y"] { send(meg, merge, folder, "n") }
    choose(meg, merge, "", "keep_both")
    _ = apply_new_preview(meg, merge)
    renamed = "n%20%28from%20a%29"
    expect names_in(meg, "b", "") == ["n", "n (from a)"]
    expect names_in(meg, "b", renamed) == ["1", "2"]
    for folder in ["X", "Y"] {
      expect new_address(meg, "/trees/a/folders/{folder}") == "/trees/b/folders/{renamed}"
    }
  })
}

test "a made-up name avoids every landing path and the folders above it, skipped or not" {
  is_skipped = each(false, true)
  (to, choice, fate) = each(
    ("Accounts/2 (from sales).pdf", "keep_both", "renamed | Accounts/2 (from sales 2).pdf"),
    ("Displaced/memo.txt", "prefer_target", "displaced | Displaced 2/sales/Finance/2.pdf"),
  )
  with_server(() => {
    (meg, merge) = set_up_branches()
    send(meg, merge, "Finance", "Accounts")
    send(meg, merge, "memo.txt", to)
    choose(meg, merge, "", choice)
    if is_skipped { choose(meg, merge, "memo.txt", "skip") }
    files = apply_new_preview(meg, merge)
    expect files.has("Finance/2.pdf | {fate}")
    expect files.has(if is_skipped { "memo.txt | skipped" } else { "memo.txt | moved | {to}" })
  })
}

test "a destination makes a preview stale, survives a crash and stays on the record" {
  with_server(() => {
    (meg, merge) = set_up_branches()
    shown = preview(meg, merge)
    send(meg, merge, "memo.txt", "Notes/memo 2026.txt")
    expect meg.post("{shown}/apply", "").text_at("error") == "stale_preview"
    kill()
    start([])
    listed = `[{"at":"memo.txt","to":"Notes/memo 2026.txt"}]`
    expect meg.get("{merge}/destinations").json_at("destinations") == listed
    expect apply_new_preview(meg, merge).has("memo.txt | moved | Notes/memo 2026.txt")
    expect meg.get("{merge}/destinations").json_at("destinations") == listed
  })
}

test "there's no preview if a landing path would be too long or too deep" {
  to = each("a".repeat(1_013), "a/".repeat(62) + "a")
  with_server(() => {
    (meg, merge) = set_up_branches()
    send(meg, merge, "Finance", to)
    refusal = meg.post("{merge}/previews", "")
    expect refusal.text_at("error") == "path_too_long"
    expect refusal.text_at("path") == "Finance/Tax/vat.txt"
    choose(meg, merge, "Finance/Tax/vat.txt", "skip")
    expect apply_new_preview(meg, merge).has("Finance/1.pdf | moved | {to}/1.pdf")
  })
}

// ## Copies

test "copies are listed until their branch is sent where it belongs, whatever the choices" {
  with_server(() => {
    (meg, merge) = set_up_branches()
    ann = add_member(meg, "ann")
    listed = `{"copies":[{"path":"Finance/1.pdf","copy_at":"Accounts/1.pdf"}]}`
    expect ann.get("{merge}/copies").body == listed
    upload_all(meg, "sales", ["empty="])
    upload_all(meg, "ops", ["nothing="])
    choose(meg, merge, "", "skip")
    expect ann.get("{merge}/copies").body == listed

    // Any copy at the landing path will do, and not just the first.
    for to in ["Accounts", "Backup"] {
      send(meg, merge, "Finance", to)
      expect ann.get("{merge}/copies").int_at("copies.size") == 0
    }

    send(meg, merge, "Finance/1.pdf", "Accounts/2.pdf")
    expect ann.get("{merge}/copies").body == listed
    expect ann.get("/merges/none/copies").status() == 404
    expect ann.get("{merge}/copies?limit=0").status() == 400
  })
}

test "the copy that's shown is the target's first in byte order" {
  with_server(() => {
    (meg, merge) = set_up_branches()
    for path in ["é", "a/b", "a.b", "a b", "Z"] {
      upload_all(meg, "ops", ["{escaped(path)}=memo"])
      expect all_lines(meg, "{merge}/copies", "copies", ["path", "copy_at"])
        == ["Finance/1.pdf | Accounts/1.pdf", "memo.txt | {path}"]
    }
  })
}
