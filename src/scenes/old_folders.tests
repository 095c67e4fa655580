// The old paths of folders that stayed behind, and of roots.
import server/scenarios { kill, start, TestClient }
import ../client {
  add_member, add_tree, answer_of, apply_new_preview, delete_folder, expect_deleted,
  expect_never_existed, log_in, merge_with, names_in, new_address, preview, propose, send,
  try_sending, upload_all,
}
import ../main { with_server }
import ../set_ups { set_up_mistake }

with scenarios

// ## A folder that stays behind

const a_docs = "/trees/a/folders/docs"

// Returns the manager of a, b, c and z. Just `tree` has any files.
fn set_up_docs(tree: Str) -> TestClient {
  meg = log_in("meg")
  for name in ["a", "b", "c", "z"] { add_tree(meg, name) }
  upload_all(meg, tree, ["docs/a.txt=a", "docs/.DS_Store=litter"])
  meg
}

test "once a folder that stayed behind is deleted, its path is an ordinary old path" {
  with_server(() => {
    meg = set_up_docs("a")
    merge_with(meg, "a", "b", [("docs/.DS_Store", "skip")])
    expect names_in(meg, "a", "docs") == [".DS_Store"]
    delete_folder(add_member(meg, "ann"), "a", "docs")
    expect new_address(meg, a_docs) == "/trees/b/folders/docs"
    kill()
    start([])
    expect new_address(meg, a_docs) == "/trees/b/folders/docs"
    refusal = meg.put("/trees/a/files/docs/new.txt", "new", :text)
    expect refusal.status() == 409 and refusal.text_at("error") == "moved"

    onward = propose(meg, "b", "c")
    send(meg, onward, "docs", "Old")
    _ = apply_new_preview(meg, onward)
    expect new_address(meg, a_docs) == "/trees/c/folders/Old"
    delete_folder(meg, "c", "Old")
    expect meg.get(a_docs).status() == 404
    upload_all(meg, "a", ["docs/new.txt=new"])
  })
}

test "the old paths that led to a folder that stayed behind outlast it too" {
  with_server(() => {
    meg = set_up_docs("z")
    merge_with(meg, "z", "a", [("", "keep_both")])
    merge_with(meg, "a", "b", [("docs/.DS_Store", "skip")])
    expect new_address(meg, "/trees/z/folders/docs") == a_docs
    delete_folder(meg, "a", "docs")
    expect new_address(meg, "/trees/z/folders/docs") == "/trees/b/folders/docs"
  })
}

test "a folder that stayed behind twice leads to where the later merge showed it" {
  with_server(() => {
    meg = log_in("meg")
    for name in ["a", "b", "c"] { add_tree(meg, name) }
    upload_all(meg, "a", ["docs/x", "docs/y", "docs/junk"])
    merge_with(meg, "a", "b", [("docs/y", "skip"), ("docs/junk", "skip")])
    merge_with(meg, "a", "c", [("docs/junk", "skip")])
    expect meg.delete("/trees/a/files/docs/junk").status() == 204
    expect meg.delete(a_docs).status() == 204
    expect new_address(meg, a_docs) == "/trees/c/folders/docs"
    expect new_address(meg, "/trees/a/files/docs/x") == "/trees/b/files/docs/x"
  })
}

test "a folder that stayed behind leaves no link if its new one has been merged back into it" {
  with_server(() => {
    meg = set_up_docs("a")
    merge_with(meg, "a", "b", [("docs/.DS_Store", "skip")])
    merge_with(meg, "b", "a", [])
    delete_folder(meg, "a", "docs")
    expect meg.get(a_docs).status() == 404 and meg.get("/trees/b/folders/docs").status() == 404
    expect meg.put(a_docs, "").status() == 201
  })
}

test "of two folders that were merged into each other and stayed, the first to go leads to the other" {
  (first, second) = each(("a", "b"), ("b", "a"))
  with_server(() => {
    meg = set_up_docs("a")
    merge_with(meg, "a", "b", [("docs/.DS_Store", "skip")])
    merge_with(meg, "b", "a", [("docs/a.txt", "skip")])
    delete_folder(meg, first, "docs")
    expect new_address(meg, "/trees/{first}/folders/docs") == "/trees/{second}/folders/docs"
    delete_folder(meg, second, "docs")
    for tree in ["a", "b"] { expect meg.get("/trees/{tree}/folders/docs").status() == 404 }
  })
}

test "a root that stayed behind leaves no link when its tree is deleted" {
  with_server(() => {
    meg = set_up_mistake()
    merge_with(meg, "sales", "slaes", [("", "keep_both")])
    merge_with(meg, "slaes", "ops", [("memo.txt", "skip")])
    expect meg.delete("/trees/slaes/files/memo.txt").status() == 204
    expect_deleted(meg, "slaes")
    expect_never_existed(meg, "slaes")
    upload_all(meg, "sales", ["new=new"])
  })
}

// ## A root whose old path leads nowhere

// Merges a whole into b, and then deletes what its root became: a folder, or else b's own root.
fn lose_root(manager: TestClient, is_sent_to_a_folder: Bool) {
  for name in ["a", "b"] { add_tree(manager, name) }
  merge = propose(manager, "a", "b")
  if is_sent_to_a_folder {
    upload_all(manager, "a", ["f=f"])
    send(manager, merge, "", "Archive")
  }

  _ = apply_new_preview(manager, merge)
  expect answer_of(manager.put("/trees/a/files/", "x", :text)) == "moved"
  if is_sent_to_a_folder {
    delete_folder(manager, "b", "Archive")
  } else {
    expect_deleted(manager, "b")
  }
}

test "once a root's old path leads nowhere, it's listed as empty, and is in a file's way" {
  is_sent_to_a_folder = each(true, false)
  with_server(() => {
    meg = log_in("meg")
    lose_root(meg, is_sent_to_a_folder)
    refusal = meg.put("/trees/a/files/", "x", :text)
    expect refusal.status() == 409 and refusal.text_at("error") == "in_the_way"
    expect meg.get("/trees/a/folders/").status() == 200 and names_in(meg, "a", "") == []
    upload_all(meg, "a", ["g=g"])
    expect names_in(meg, "a", "") == ["g"]
  })
}

test "a tree whose root's old path leads nowhere answers as a new one does" {
  is_sent_to_a_folder = each(true, false)
  (method, kind, path) = (each("GET", "PUT", "DELETE"), each("files", "folders"), each("", "g/h"))
  with_server(() => {
    meg = log_in("meg")
    lose_root(meg, is_sent_to_a_folder)
    for name in ["new", "other"] { add_tree(meg, name) }
    answers = ["a", "new"].map(tree => {
      (merge, listed) = (propose(meg, tree, "other"), meg.get("/trees").body)
      [
        answer_of(meg.put("{merge}/choices/{path}", `{"choice":"skip"}`)),
        answer_of(try_sending(meg, merge, path, "there")),
        answer_of(meg.call(method, "/trees/{tree}/{kind}/{path}", "", :text)),
        if meg.get("/trees").body == listed { "unchanged" } else { "changed" },
      ] + names_in(meg, tree, "")
    })

    expect answers[0] == answers[1]
  })
}

test "a merge from a root whose old path leads nowhere has no items, and leaves no link" {
  with_server(() => {
    meg = log_in("meg")
    add_tree(meg, "c")
    lose_root(meg, is_sent_to_a_folder: false)
    shown = preview(meg, propose(meg, "a", "c"))
    expect meg.get("{shown}/items").int_at("items.size") == 0
    expect meg.post("{shown}/apply", "").status() == 200
    expect meg.get("/trees/a/folders/").status() == 200 and names_in(meg, "a", "") == []
    expect_deleted(meg, "a")
  })
}
