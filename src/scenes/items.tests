// Making, reading and deleting folders and files.
import tasks
import server/scenarios { anonymous, kill, start }
import ../client { add_member, add_tree, log_in, names_in, upload_all }
import ../main { with_server }

with scenarios

// ## Folders

test "members make, browse and delete folders" {
  with_server(() => {
    meg = log_in("meg")
    add_tree(meg, "ops")
    ann = add_member(meg, "ann")
    expect names_in(ann, "ops", "") == []
    for path in ["docs/old/2020", "docs/a%20b", "docs2"] {
      expect ann.put("/trees/ops/folders/{path}", "").status() == 201
    }

    expect ann.put("/trees/ops/folders/docs", "").status() == 204
    expect names_in(ann, "ops", "") == ["docs", "docs2"]
    expect names_in(ann, "ops", "docs") == ["a b", "old"]

    expect ann.delete("/trees/ops/folders/docs/old").text_at("error") == "not_empty"
    expect ann.delete("/trees/ops/folders/").text_at("error") == "root"
    expect ann.delete("/trees/ops/folders/docs/old/2020").status() == 204
    expect ann.get("/trees/ops/folders/docs/old/2020").status() == 404
    expect ann.put("/trees/none/folders/a", "").status() == 404
  })
}

test "a path that isn't plain is refused" {
  with_server(() => {
    meg = log_in("meg")
    add_tree(meg, "ops")
    for path in ["a/../b", "a/%2e%2e/b", "a//b", "a/", "a%0Ab", "a%2Fb", "%ff", "a".repeat(1_025)] {
      expect (path, meg.put("/trees/ops/folders/{path}", "").status()) == (path, 400)
    }

    expect names_in(meg, "ops", "") == []
  })
}

// ## Files

test "members upload, replace, download and delete files" {
  with_server(() => {
    meg = log_in("meg")
    add_tree(meg, "ops")
    ann = add_member(meg, "ann")
    upload_all(ann, "ops", ["docs/plan.txt=abc", "empty="])
    listed = meg.get("/trees/ops/folders/docs")
    expect listed.text_at("items.0.kind") == "file" and listed.int_at("items.0.file.size") == 3
    expect listed.text_at("items.0.file.sha256").starts_with("ba7816bf8f01cfea")

    binary: List<u8> = [0, 255, 13, 10]
    expect meg.call_with_bytes("PUT", "/trees/ops/files/docs/plan.txt", binary).status() == 200
    kill()
    start([])
    expect ann.get("/trees/ops/files/docs/plan.txt").bytes() == binary
    expect ann.get("/trees/ops/files/empty").body == ""
    expect anonymous().get("/trees/ops/files/empty").status() == 401

    expect ann.delete("/trees/ops/files/docs/plan.txt").status() == 204
    expect ann.get("/trees/ops/files/docs/plan.txt").status() == 404
    expect names_in(ann, "ops", "") == ["docs", "empty"]
  })
}

test "a file whose contents have been lost from the disk gets an error, and isn't waited for" {
  with_server(() => {
    meg = log_in("meg")
    add_tree(meg, "ops")
    upload_all(meg, "ops", ["plan=abc"])
    scenarios.main_host()
      .edit_disk(disk => disk.files.retain((path, _) => not path.contains("blobs/")))
    expect meg.get("/trees/ops/files/plan").status() == 503
  })
}

test "a path is a file or a folder, and never both" {
  with_server(() => {
    meg = log_in("meg")
    add_tree(meg, "ops")
    upload_all(meg, "ops", ["docs/plan=abc"])
    for path in ["files/", "files/docs", "files/docs/plan/a/b", "folders/docs/plan"] {
      expect meg.put("/trees/ops/{path}", "", :text).text_at("error") == "in_the_way"
    }

    for path in ["files/docs", "folders/docs/plan"] {
      expect meg.get("/trees/ops/{path}").status() == 404
      expect meg.delete("/trees/ops/{path}").status() == 404
    }
  })
}

test "when two uploads want one name for a file and a folder, only one succeeds" {
  with_server(() => {
    meg = log_in("meg")
    add_tree(meg, "ops")
    statuses = simulate(only: [], () => {
      tasks.map(["a", "a/b"], path => meg.put("/trees/ops/files/{path}", "x", :text).status())
    })

    expect statuses.sorted() == [201, 409]
  })
}
