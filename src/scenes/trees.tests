// Adding and deleting trees.
import server/scenarios { anonymous, kill, start, TestClient }
import ../client {
  add_member, add_tree, apply_new_preview, choose, expect_deleted, expect_never_existed, files_in,
  follow, log_in, merge_with, names_in, new_address, preview, propose, send, tree_names, upload_all,
  upload_during,
}
import ../main { with_server }
import ../set_ups { set_up_mistake }

with scenarios

// ## Adding a tree

test "a manager adds trees, which survive a crash" {
  with_server(() => {
    meg = log_in("meg")
    for name in ["sales", "ops"] { add_tree(meg, name) }
    expect meg.post("/trees", `{"name":"ops"}`).status() == 409
    for name in ["", "Ops", "a/b", ".."] {
      expect meg.post("/trees", "\{\"name\":\"{name}\"}").status() == 400
    }

    kill()
    start([])
    first = meg.get("/trees?limit=1")
    expect first.text_at("trees.0.name") == "ops"
    expect meg.get("/trees?from={first.text_at("next")}").text_at("trees.0.name") == "sales"
    expect anonymous().get("/trees").status() == 401
  })
}

// ## Deleting a tree

// The list of trees has their versions, so it shows any change.
fn expect_kept(manager: TestClient, tree: Str, code: Str) {
  listed = manager.get("/trees").body
  refusal = manager.delete("/trees/{tree}")
  expect refusal.status() == 409 and refusal.text_at("error") == code
  expect manager.get("/trees").body == listed
}

test "a deleted tree answers as one that never existed, after a crash too" {
  with_server(() => {
    meg = set_up_mistake()
    expect_deleted(meg, "slaes")
    expect tree_names(meg) == ["ops", "sales"]
    expect_never_existed(meg, "slaes")
    kill()
    start([])
    expect tree_names(meg) == ["ops", "sales"]
    expect_never_existed(meg, "slaes")
  })
}

test "a deleted tree's name is free for a new one" {
  with_server(() => {
    meg = set_up_mistake()
    expect_deleted(meg, "slaes")
    add_tree(meg, "slaes")
    expect names_in(meg, "slaes", "") == []
    upload_all(meg, "slaes", ["a/b.txt=b"])
    expect files_in(meg, "slaes") == ["a/b.txt=b"]
    kill()
    start([])
    expect files_in(meg, "slaes") == ["a/b.txt=b"]
  })
}

test "a tree that holds a file or a folder isn't deleted" {
  with_server(() => {
    meg = set_up_mistake()
    expect_kept(meg, "sales", "not_empty")
    expect meg.get("/trees/sales/files/memo.txt").body == "memo"
    expect meg.delete("/trees/sales/files/memo.txt").status() == 204
    expect meg.put("/trees/sales/folders/Old", "").status() == 201
    expect_kept(meg, "sales", "not_empty")
    expect meg.delete("/trees/sales/folders/Old").status() == 204
    refusal = meg.delete("/trees/sales/folders/")
    expect refusal.status() == 409 and refusal.text_at("error") == "root"
    expect_deleted(meg, "sales")
  })
}

test "neither a refused deletion nor that of another tree makes a preview stale" {
  with_server(() => {
    meg = set_up_mistake()
    merge = propose(meg, "sales", "ops")
    shown = preview(meg, merge)
    expect_kept(meg, "ops", "in_use")
    expect_kept(meg, "sales", "not_empty")
    expect_deleted(meg, "slaes")
    expect meg.get(merge).json_at("preview.is_stale") == "false"
    expect meg.post("{shown}/apply", "").status() == 200
  })
}

test "a tree is in use until every proposal that has it is withdrawn" {
  with_server(() => {
    meg = set_up_mistake()
    for merge in [propose(meg, "slaes", "ops"), propose(meg, "slaes", "sales")] {
      expect_kept(meg, "slaes", "in_use")
      expect meg.delete(merge).status() == 204
    }

    expect_deleted(meg, "slaes")
  })
}

test "only a manager deletes a tree, and only one that exists" {
  with_server(() => {
    meg = set_up_mistake()
    expect add_member(meg, "ann").delete("/trees/slaes").status() == 403
    expect anonymous().delete("/trees/slaes").status() == 401
    expect tree_names(meg) == ["ops", "sales", "slaes"]
    refusal = meg.delete("/trees/nope")
    expect refusal.status() == 404 and refusal.text_at("error") == "not_found"
  })
}

test "an emptied tree is in use for as long as one of its old paths leads to another" {
  with_server(() => {
    meg = set_up_mistake()
    merge_with(meg, "sales", "ops", [("", "skip"), ("memo.txt", "keep_both")])
    expect_kept(meg, "sales", "in_use")
    expect meg.delete("/trees/sales").text_at("path") == "memo.txt"
    expect follow(meg, "/trees/sales/files/memo.txt").body == "memo"

    expect meg.delete("/trees/ops/files/memo.txt").status() == 204
    expect_deleted(meg, "sales")
    add_tree(meg, "sales")
    upload_all(meg, "sales", ["memo.txt=another"])
  })
}

test "a tree that was merged whole stays until its root's new home is deleted, and so does the record" {
  with_server(() => {
    meg = set_up_mistake()
    merge = propose(meg, "slaes", "ops")
    shown = preview(meg, merge)
    expect meg.post("{shown}/apply", "").status() == 200
    addresses = [merge, "{merge}/choices", "{merge}/destinations", "{shown}/items"]
    record = addresses.map(address => copy meg.get(address).body)
    expect_kept(meg, "slaes", "in_use")
    expect new_address(meg, "/trees/slaes/folders/") == "/trees/ops/folders/"

    expect_deleted(meg, "ops")
    add_tree(meg, "ops")
    expect meg.get("/trees/slaes/folders/").status() == 200 and names_in(meg, "slaes", "") == []
    expect_deleted(meg, "slaes")
    kill()
    start([])
    expect_never_existed(meg, "slaes")
    expect addresses.map(address => copy meg.get(address).body) == record
  })
}

test "old paths that went by way of a tree outlast it" {
  with_server(() => {
    meg = set_up_mistake()
    upload_all(meg, "slaes", ["memo.txt=memo"])
    merge_with(meg, "sales", "slaes", [("", "skip"), ("memo.txt", "keep_both")])
    merge_with(meg, "slaes", "ops", [("", "skip"), ("memo.txt", "keep_both")])

    // A stranger takes the link in slaes over, and ends it. The one in sales is still needed.
    upload_all(meg, "sales", ["stranger=x"])
    merge = propose(meg, "sales", "slaes")
    choose(meg, merge, "", "prefer_source")
    send(meg, merge, "stranger", "memo.txt")
    _ = apply_new_preview(meg, merge)
    expect meg.delete("/trees/slaes/files/memo.txt").status() == 204
    expect_deleted(meg, "slaes")
    expect new_address(meg, "/trees/sales/files/memo.txt") == "/trees/ops/files/memo.txt"
  })
}

test "an old path that only leads to the tree's own root doesn't keep it, or come back" {
  with_server(() => {
    meg = set_up_mistake()
    expect meg.put("/trees/slaes/folders/docs", "").status() == 201
    merge_with(meg, "slaes", "ops", [("", "keep_both")])
    back = propose(meg, "ops", "slaes")
    send(meg, back, "docs", "")
    _ = apply_new_preview(meg, back)
    expect new_address(meg, "/trees/slaes/folders/docs") == "/trees/slaes/folders/"

    expect_deleted(meg, "slaes")
    add_tree(meg, "slaes")
    upload_all(meg, "slaes", ["docs/a=a"])
  })
}

test "an old root that a later merge took over doesn't lead anywhere again" {
  with_server(() => {
    meg = set_up_mistake()
    add_tree(meg, "hr")
    merge_with(meg, "slaes", "ops", [("", "keep_both")])
    merge_with(meg, "hr", "slaes", [("", "keep_both")])
    expect_deleted(meg, "slaes")
    expect_never_existed(meg, "slaes")
  })
}

test "an upload that's under way when its tree is deleted gets 404, even if the name is used again" {
  is_replaced_meanwhile = each(false, true)
  with_server(() => {
    meg = set_up_mistake()
    ann = add_member(meg, "ann")
    (reply, _) = upload_during(ann, "/trees/slaes/files/late.txt", "a late upload", () => {
      expect_deleted(meg, "slaes")
      if is_replaced_meanwhile { add_tree(meg, "slaes") }
    })

    expect reply.status() == 404 and reply.text_at("error") == "not_found"
    if not is_replaced_meanwhile {
      expect tree_names(meg) == ["ops", "sales"]
      add_tree(meg, "slaes")
    }

    expect names_in(meg, "slaes", "") == []
  })
}

test "an upload that's under way is saved if its tree is only changed, or given a new root" {
  with_server(() => {
    meg = set_up_mistake()
    (reply, _) = upload_during(meg, "/trees/sales/files/late.txt", "late", () => {
      merge_with(meg, "sales", "ops", [("", "keep_both")])
      merge_with(meg, "ops", "sales", [("", "keep_both")])
    })

    expect reply.status() == 201 and files_in(meg, "sales") == ["late.txt=late", "memo.txt=memo"]
  })
}
