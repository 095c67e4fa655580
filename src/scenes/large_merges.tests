// Writes that arrive while a large merge is applied.
import sim
import tasks
import server/scenarios { anonymous, TestClient }
import ../client {
  add_member, add_tree, answer_of, choose, credentials, log_in, preview, propose, send, upload_all,
}
import ../main { with_server }

with scenarios

// Returns the manager, and the address of a preview that has over 10,000 items.
fn set_up_large_preview() -> (TestClient, Text) {
  meg = log_in("meg")
  for name in ["sales", "ops"] { add_tree(meg, name) }
  for i in 0..160 {
    expect meg.put("/trees/sales/folders/{i}{"/a".repeat(63)}", "").status() == 201
  }

  (meg, preview(meg, propose(meg, "sales", "ops")))
}

// The store would drop a long merge for a writer that was waiting there. Computing takes no
// simulated time, so slow/largest.py has the merge that really is long.
test "every kind of write waits outside the store for a large merge, and reads don't" {
  set_time_limit(5m)
  with_server(() => {
    (meg, large) = set_up_large_preview()
    for name in ["p", "q", "r", "s", "t", "v"] { add_tree(meg, name) }
    upload_all(meg, "p", ["a", "b"])
    (open, unwanted) = (propose(meg, "p", "q"), propose(meg, "p", "q"))
    (undrafted, small) = (propose(meg, "q", "t"), preview(meg, propose(meg, "r", "s")))
    choose(meg, open, "a", "skip")
    send(meg, open, "a", "e")
    (ann, bo) = (add_member(meg, "ann"), add_member(meg, "bo"))
    leaver = meg.post("/members", credentials("cy")).text_at("id")
    writes: List<(TestClient, Text, Text, Text)> = [
      (anonymous(), "POST", "/login", credentials("meg")),
      (ann, "POST", "/logout", ""),
      (bo, "PUT", "/password", `{"password":"bo password","new_password":"only bo knows"}`),
      (meg, "POST", "/members", credentials("di")),
      (meg, "DELETE", "/members/{leaver}", ""),
      (meg, "POST", "/trees", `{"name":"u"}`),
      (meg, "DELETE", "/trees/v", ""),
      (meg, "PUT", "/trees/p/folders/c", ""),
      (meg, "PUT", "/trees/p/files/d", ""),
      (meg, "DELETE", "/trees/p/files/b", ""),
      (meg, "POST", "/merges", `{"source":"q","target":"p"}`),
      (meg, "DELETE", unwanted, ""),
      (meg, "PUT", "{open}/choices/", `{"choice":"skip"}`),
      (meg, "DELETE", "{open}/choices/a", ""),
      (meg, "PUT", "{open}/destinations/", `{"to":"e"}`),
      (meg, "DELETE", "{open}/destinations/a", ""),
      (meg, "POST", "{undrafted}/previews", ""),
      (meg, "POST", "{small}/apply", ""),
    ]

    (applied, _) = tasks.all(
      () => meg.post("{large}/apply", "").status(),
      () => {
        _ = tasks.sleep(500ms)
        expect meg.get("/trees/sales/folders/").status() == 200
        sim.each_index(writes.size, i => {
          (client, method, address, body) = writes[i]
          expect client.call(method, address, body).status() is 200 | 201 | 204
          expect (method, address, meg.get("/trees/sales/folders/").status())
            == (method, address, 307)
        })
      },
    )

    expect applied == 200
  })
}

test "a write that waits for a large merge doesn't destroy a file that it brings" {
  set_time_limit(5m)
  with_server(() => {
    (meg, _) = set_up_large_preview()
    upload_all(meg, "sales", ["plan=sales", "rota=sales", "logo=same"])
    upload_all(meg, "ops", ["rota=ops", "logo=same"])
    merge = propose(meg, "sales", "ops")
    choose(meg, merge, "", "prefer_source")
    large = preview(meg, merge)
    writes = [("PUT", "plan"), ("DELETE", "plan"), ("DELETE", "rota"), ("DELETE", "logo")]
    (applied, answers) = tasks.all(
      () => meg.post("{large}/apply", "").status(),
      () => {
        _ = tasks.sleep(500ms)
        tasks.map(writes, ((method, path)) => {
          answer_of(meg.call(method, "/trees/ops/files/{path}", "", :text))
        })
      },
    )

    expect applied == 200 and answers == ["just_merged", "just_merged", "just_merged", "204"]
    for path in ["plan", "rota"] { expect meg.get("/trees/ops/files/{path}").body == "sales" }
    expect meg.delete("/trees/ops/files/rota").status() == 204
  })
}

test "a merge is large if its destinations need many folders, however few items it has" {
  set_time_limit(5m)
  with_server(() => {
    meg = log_in("meg")
    for name in ["sales", "ops", "hr"] { add_tree(meg, name) }
    merge = propose(meg, "sales", "ops")
    for i in 0..160 {
      expect meg.put("/trees/sales/folders/{i}", "").status() == 201
      send(meg, merge, "{i}", "{i}{"/a".repeat(63)}")
    }

    shown = preview(meg, merge)
    (applied, _) = tasks.all(
      () => meg.post("{shown}/apply", "").status(),
      () => {
        _ = tasks.sleep(500ms)
        expect meg.get("/trees/sales/folders/").status() == 200
        upload_all(meg, "hr", ["late"])
        expect meg.get("/trees/sales/folders/").status() == 307
      },
    )

    expect applied == 200
  })
}

test "writes go on after a large merge is refused, and a second one waits for the first" {
  set_time_limit(5m)
  with_server(() => {
    (meg, stale) = set_up_large_preview()
    upload_all(meg, "ops", ["late"])
    expect meg.post("{stale}/apply", "").text_at("error") == "stale_preview"
    both = List.filled_by(2, _ => preview(meg, propose(meg, "sales", "ops")))
    expect tasks.map(both, shown => meg.post("{shown}/apply", "").status()).sorted() == [200, 409]
    upload_all(meg, "ops", ["later"])
  })
}
