// These tests run the real server on a simulated network, disk and clock.
import json
import sim
import tasks
import server/access_test { Customer }
import server/request_search
import server/scenarios { anonymous, Reply, TestClient }
import ./client {
  add_member, add_tree, answer_of, apply_new_preview, choose, credentials, expect_never_existed,
  files_in, follow, lines_of, log_in, manager_settings, merge_with, names_in, new_address, preview,
  propose, send, tree_names, upload_all, upload_during,
}
import ./set_ups {
  d_plan, ops_after, ops_before, sales_before, set_up_mistake, set_up_plans, set_up_preview,
}

with scenarios

pub fn with_server(scene: fn()) { scenarios.run(main, settings: manager_settings, scene) }

// Each manager is added as an earlier release did, until a restart sets EARLIER_RELEASE to "no".
pub fn with_earlier_release(scene: fn()) {
  settings = manager_settings + ["EARLIER_RELEASE=yes"]
  scenarios.run(main_after_earlier_release, settings: settings, scene)
}

// With EARLIER_RELEASE set, this first adds the manager as that did, with no rank.
fn main_after_earlier_release() -> u8 {
  if Env.get("EARLIER_RELEASE") == "yes" {
    add_unranked_manager() catch _ { return 1 }
  }

  main()
}

fn add_unranked_manager() {
  with saved_state.Store = database.open(store_options) {
    members.add_admin_from_env("MANAGER_NAME", "MANAGER_PASSWORD", database, manager_role)
    database.close()
  }
}

// ## An upload that's under way during a merge

fn is_just_merged(reply: Reply) -> Bool {
  reply.status() == 409 and reply.text_at("error") == "just_merged"
}

test "an upload is refused if a merge has put a file at its path meanwhile, and can be sent again" {
  with_server(() => {
    meg = set_up_plans("c's plan", [])
    ann = add_member(meg, "ann").with_header("idempotency-key", "once")
    onward = propose(meg, "d", "e")
    (reply, _) = upload_during(ann, d_plan, "d's plan", () => {
      merge_with(meg, "c", "d", [])
      _ = preview(meg, onward)
    })

    expect is_just_merged(reply)
    expect meg.get(d_plan).body == "c's plan"
    expect follow(meg, "/trees/c/files/plan").body == "c's plan"
    expect meg.get(onward).json_at("preview.is_stale") == "false"
    expect ann.put(d_plan, "d's plan", :text).status() == 200
    expect meg.get(d_plan).body == "d's plan"
  })
}

test "an upload is refused even if the merged file has since been deleted" {
  with_server(() => {
    meg = set_up_plans("c's plan", [])
    ann = add_member(meg, "ann")
    (reply, _) = upload_during(ann, d_plan, "d's plan", () => {
      merge_with(meg, "c", "d", [])
      expect meg.delete(d_plan).status() == 204
    })

    expect is_just_merged(reply)
    expect names_in(meg, "d", "") == []
    expect ann.put(d_plan, "d's plan", :text).status() == 201
  })
}

test "a failed condition comes before that refusal, and one that holds doesn't get round it" {
  (header, tags, code) =
    each(("if-none-match", "*", "bad_condition"), ("if-none-match", `"another"`, "just_merged"))
  with_server(() => {
    meg = set_up_plans("c's plan", [])
    (reply, _) = upload_during(
      meg.with_header(header, tags),
      d_plan,
      "d's plan",
      () => merge_with(meg, "c", "d", [("", "keep_both")]),
    )
    expect reply.text_at("error") == code and meg.get(d_plan).body == "c's plan"
  })
}

test "an upload goes ahead if the target's own file stays, and not if that gives way" {
  with_server(() => {
    (c_says, choice) = each(("c's plan", "prefer_source"), ("c's plan", "keep_both"), ("old", ""))
    meg = set_up_plans(c_says, ["plan=old"])
    merge = propose(meg, "c", "d")
    if choice != "" { choose(meg, merge, "", choice) }
    (reply, _) = upload_during(meg, d_plan, "d's plan", () => { _ = apply_new_preview(meg, merge) })
    expect if choice == "prefer_source" { is_just_merged(reply) } else { reply.status() == 200 }
    files: List<Text> = match choice {
      "prefer_source" => ["Displaced/d/plan=old", "plan=c's plan"]
      "keep_both" => ["plan=d's plan", "plan (from c)=c's plan"]
      else => ["plan=d's plan"]
    }

    expect files_in(meg, "d") == files
  })
}

// ## Races and failures

// A shorter run is tried in more orders, so these trees have only the file that's raced for.
fn set_up_small_preview() -> (TestClient, Text, Text) {
  meg = log_in("meg")
  for name in ["sales", "ops"] {
    add_tree(meg, name)
    upload_all(meg, name, ["logo=same"])
  }

  merge = propose(meg, "sales", "ops")
  (meg, merge, preview(meg, merge))
}

test "an upload that races an apply either stops it, or comes wholly after it" {
  tree = each("sales", "ops")
  with_server(() => {
    (meg, _, shown) = set_up_small_preview()
    (applied, uploaded) = simulate(only: [], () => {
      statuses = tasks.map_index(2, i => {
        if i == 0 {
          meg.post("{shown}/apply", "").status()
        } else {
          meg.put("/trees/{tree}/files/logo", "edited", :text).status()
        }
      })

      (statuses[0], statuses[1])
    })

    if applied == 409 {
      expect uploaded == 200 and meg.get("/trees/{tree}/files/logo").body == "edited"
      expect names_in(meg, "sales", "") == ["logo"]
    } else {
      expect applied == 200 and uploaded == if tree == "ops" { 200 } else { 409 }
      expect meg.get("/trees/ops/files/logo").body == if tree == "ops" { "edited" } else { "same" }
    }
  })
}

test "a file that's being uploaded again can be downloaded all the while" {
  with_server(() => {
    meg = log_in("meg")
    add_tree(meg, "ops")
    upload_all(meg, "ops", ["plan=first"])
    simulate(only: [], () => {
      sim.each_index(6, client => {
        for _ in 0..5 {
          if client < 2 {
            expect meg.put("/trees/ops/files/plan", "second", :text).status() == 200
          } else {
            expect meg.get("/trees/ops/files/plan").body is "first" | "second"
          }
        }
      })
    })
  })
}

// These are all the changes that free a file's contents.
test "a download that races a change gets the answer from before it, or the one from after" {
  (method, answer_after) = each(("PUT", "200 edited"), ("DELETE", "404"), ("POST", "307"))
  with_server(() => {
    (meg, _, shown) = set_up_small_preview()
    file = "/trees/sales/files/logo"
    address: Text = if method == "POST" { "{shown}/apply" } else { file }
    body = if method == "PUT" { "edited" } else { "" }
    simulate(only: [], () => sim.each_index(7, client => {
      if client == 0 {
        expect meg.call(method, address, body, :text).status() is 200 | 204
        return
      }

      for _ in 0..6 {
        reply = meg.get(file)
        answer = if reply.status() == 200 { "200 {reply.body}" } else { "{reply.status()}" }
        expect answer == "200 same" or answer == answer_after
      }
    }))
  })
}

test "a preview that races an upload either has the file, or can't be applied" {
  with_server(() => {
    (meg, merge, _) = set_up_small_preview()
    replies = simulate(only: [], () => {
      tasks.map_index(2, i => {
        if i == 0 {
          meg.put("/trees/sales/files/late", "x", :text)
        } else {
          meg.post("{merge}/previews", "")
        }
      })
    })

    expect replies[0].status() == 201
    expect replies[1].status() == 201 or replies[1].text_at("error") == "stale_preview"
    shown = "{merge}/previews/{meg.get(merge).text_at("preview.id")}"
    has_file = lines_of(meg.get("{shown}/items"), "items", ["path"]).has("late")
    expect meg.post("{shown}/apply", "").status() == if has_file { 200 } else { 409 }
  })
}

test "of an apply and a choice, a destination or a withdrawal that race, exactly one succeeds" {
  (method, path, body) = each(
    ("PUT", "/choices/logo", `{"choice":"skip"}`),
    ("PUT", "/destinations/logo", `{"to":"new logo"}`),
    ("DELETE", "", ""),
  )
  with_server(() => {
    (meg, merge, shown) = set_up_small_preview()
    statuses = simulate(
      only: [],
      () => tasks.all(
        () => meg.post("{shown}/apply", "").status(),
        () => meg.call(method, merge + path, body).status(),
      ),
    )

    expect statuses is (200, 409) | (409, 204) | (404, 204)
    expect (statuses.0 == 404) == (method == "DELETE" and statuses.1 == 204)
    expect meg.get("/trees/sales/files/logo").status() == if statuses.0 == 200 { 307 } else { 200 }
  })
}

test "of two merges that are applied at once in opposite directions, only one succeeds" {
  with_server(() => {
    (meg, _, forward) = set_up_small_preview()
    merge = propose(meg, "ops", "sales")
    choose(meg, merge, "", "keep_both")
    both = [forward, preview(meg, merge)]
    statuses =
      simulate(only: [], () => tasks.map(both, shown => meg.post("{shown}/apply", "").status()))
    expect statuses.sorted() == [200, 409]
  })
}

test "of a tree's deletion and an upload, a new folder or a proposal that race, exactly one succeeds" {
  (method, address, body, refusal) = each(
    ("PUT", "/trees/slaes/files/late", "late", "not_empty"),
    ("PUT", "/trees/slaes/folders/late", "", "not_empty"),
    ("POST", "/merges", `{"source":"sales","target":"slaes"}`, "in_use"),
  )
  with_server(() => {
    meg = set_up_mistake()
    (deletion, rival) = simulate(
      only: [],
      () => tasks.all(() => meg.delete("/trees/slaes"), () => meg.call(method, address, body)),
    )

    if rival.status() == 201 {
      expect deletion.status() == 409 and deletion.text_at("error") == refusal
      if refusal == "not_empty" { expect names_in(meg, "slaes", "") == ["late"] }
    } else {
      expect rival.status() == 404 and deletion.status() == 204
      add_tree(meg, "slaes")
      expect names_in(meg, "slaes", "") == [] and meg.get("/merges").int_at("merges.size") == 0
    }
  })
}

// Returns the manager, and the address of a preview that has over 10,000 items.
fn set_up_large_preview() -> (TestClient, Text) {
  meg = log_in("meg")
  for name in ["sales", "ops"] { add_tree(meg, name) }
  for i in 0..160 {
    expect meg.put("/trees/sales/folders/{i}{"/a".repeat(63)}", "").status() == 201
  }

  (meg, preview(meg, propose(meg, "sales", "ops")))
}

// The store would drop a long merge for a writer that was waiting there. Computing takes no
// simulated time, so slow/largest.py has the merge that really is long.
test "every kind of write waits outside the store for a large merge, and reads don't" {
  set_time_limit(5m)
  with_server(() => {
    (meg, large) = set_up_large_preview()
    for name in ["p", "q", "r", "s", "t", "v"] { add_tree(meg, name) }
    upload_all(meg, "p", ["a", "b"])
    (open, unwanted) = (propose(meg, "p", "q"), propose(meg, "p", "q"))
    (undrafted, small) = (propose(meg, "q", "t"), preview(meg, propose(meg, "r", "s")))
    choose(meg, open, "a", "skip")
    send(meg, open, "a", "e")
    (ann, bo) = (add_member(meg, "ann"), add_member(meg, "bo"))
    leaver = meg.post("/members", credentials("cy")).text_at("id")
    writes: List<(TestClient, Text, Text, Text)> = [
      (anonymous(), "POST", "/login", credentials("meg")),
      (ann, "POST", "/logout", ""),
      (bo, "PUT", "/password", `{"password":"bo password","new_password":"only bo knows"}`),
      (meg, "POST", "/members", credentials("di")),
      (meg, "DELETE", "/members/{leaver}", ""),
      (meg, "POST", "/trees", `{"name":"u"}`),
      (meg, "DELETE", "/trees/v", ""),
      (meg, "PUT", "/trees/p/folders/c", ""),
      (meg, "PUT", "/trees/p/files/d", ""),
      (meg, "DELETE", "/trees/p/files/b", ""),
      (meg, "POST", "/merges", `{"source":"q","target":"p"}`),
      (meg, "DELETE", unwanted, ""),
      (meg, "PUT", "{open}/choices/", `{"choice":"skip"}`),
      (meg, "DELETE", "{open}/choices/a", ""),
      (meg, "PUT", "{open}/destinations/", `{"to":"e"}`),
      (meg, "DELETE", "{open}/destinations/a", ""),
      (meg, "POST", "{undrafted}/previews", ""),
      (meg, "POST", "{small}/apply", ""),
    ]

    (applied, _) = tasks.all(
      () => meg.post("{large}/apply", "").status(),
      () => {
        _ = tasks.sleep(500ms)
        expect meg.get("/trees/sales/folders/").status() == 200
        sim.each_index(writes.size, i => {
          (client, method, address, body) = writes[i]
          expect client.call(method, address, body).status() is 200 | 201 | 204
          expect (method, address, meg.get("/trees/sales/folders/").status())
            == (method, address, 307)
        })
      },
    )

    expect applied == 200
  })
}

test "a write that waits for a large merge doesn't destroy a file that it brings" {
  set_time_limit(5m)
  with_server(() => {
    (meg, _) = set_up_large_preview()
    upload_all(meg, "sales", ["plan=sales", "rota=sales", "logo=same"])
    upload_all(meg, "ops", ["rota=ops", "logo=same"])
    merge = propose(meg, "sales", "ops")
    choose(meg, merge, "", "prefer_source")
    large = preview(meg, merge)
    writes = [("PUT", "plan"), ("DELETE", "plan"), ("DELETE", "rota"), ("DELETE", "logo")]
    (applied, answers) = tasks.all(
      () => meg.post("{large}/apply", "").status(),
      () => {
        _ = tasks.sleep(500ms)
        tasks.map(writes, ((method, path)) => {
          answer_of(meg.call(method, "/trees/ops/files/{path}", "", :text))
        })
      },
    )

    expect applied == 200 and answers == ["just_merged", "just_merged", "just_merged", "204"]
    for path in ["plan", "rota"] { expect meg.get("/trees/ops/files/{path}").body == "sales" }
    expect meg.delete("/trees/ops/files/rota").status() == 204
  })
}

test "a merge is large if its destinations need many folders, however few items it has" {
  set_time_limit(5m)
  with_server(() => {
    meg = log_in("meg")
    for name in ["sales", "ops", "hr"] { add_tree(meg, name) }
    merge = propose(meg, "sales", "ops")
    for i in 0..160 {
      expect meg.put("/trees/sales/folders/{i}", "").status() == 201
      send(meg, merge, "{i}", "{i}{"/a".repeat(63)}")
    }

    shown = preview(meg, merge)
    (applied, _) = tasks.all(
      () => meg.post("{shown}/apply", "").status(),
      () => {
        _ = tasks.sleep(500ms)
        expect meg.get("/trees/sales/folders/").status() == 200
        upload_all(meg, "hr", ["late"])
        expect meg.get("/trees/sales/folders/").status() == 307
      },
    )

    expect applied == 200
  })
}

test "writes go on after a large merge is refused, and a second one waits for the first" {
  set_time_limit(5m)
  with_server(() => {
    (meg, stale) = set_up_large_preview()
    upload_all(meg, "ops", ["late"])
    expect meg.post("{stale}/apply", "").text_at("error") == "stale_preview"
    both = List.filled_by(2, _ => preview(meg, propose(meg, "sales", "ops")))
    expect tasks.map(both, shown => meg.post("{shown}/apply", "").status()).sorted() == [200, 409]
    upload_all(meg, "ops", ["later"])
  })
}

// `simulate` tries a crash, a power loss, a full disk and a failed sync at each write in turn.
test "whatever fails, a merge is applied wholly or not at all, and can be retried" {
  set_time_limit(120s)
  with_server(() => {
    (meg, merge, shown) = set_up_preview()
    retrying = meg.with_header("idempotency-key", "once")
    reply = simulate(() => retrying.post("{shown}/apply", ""))
    if not meg.get(merge).contains("applied_at") {
      expect reply.end is not :status(200)
      expect files_in(meg, "ops") == ops_before and files_in(meg, "sales") == sales_before
    }

    expect retrying.post("{shown}/apply", "").status() == 200
    expect files_in(meg, "ops") == ops_after and files_in(meg, "sales") == ["docs/new=s1"]
    expect new_address(meg, "/trees/sales/files/logo") == "/trees/ops/files/logo"
  })
}

test "whatever fails, an upload is whole, and is kept if it was acknowledged" {
  set_time_limit(120s)
  with_server(() => {
    meg = log_in("meg")
    add_tree(meg, "ops")
    upload_all(meg, "ops", ["plan=first"])
    reply = simulate(() => meg.put("/trees/ops/files/plan", "second", :text))
    stored = meg.get("/trees/ops/files/plan").body
    expect stored == "second" or (stored == "first" and reply.end is not :status(200))
  })
}

test "whatever fails, a slow upload doesn't replace a file that a merge has just brought" {
  set_time_limit(120s)
  with_server(() => {
    meg = set_up_plans("c's plan", [])
    merge = propose(meg, "c", "d")
    shown = preview(meg, merge)
    (reply, _) = simulate(() => upload_during(meg, d_plan, "d's plan", () => {
      _ = meg.post("{shown}/apply", "")
    }))

    if meg.get(merge).contains("applied_at") {
      expect reply.end is not :status(200) and meg.get(d_plan).body == "c's plan"
    }
  })
}

test "whatever fails, a tree is whole or gone, and is gone if its deletion was acknowledged" {
  set_time_limit(120s)
  with_server(() => {
    meg = set_up_mistake()
    reply = simulate(() => meg.delete("/trees/slaes"))
    if tree_names(meg).has("slaes") {
      expect reply.end is not :status(204) and names_in(meg, "slaes", "") == []
    } else {
      expect_never_existed(meg, "slaes")
    }
  })
}

// ## Every route

// The next two tests find each route by themselves. This gives them something to work on.
fn set_up_department(name: Str) -> Customer {
  manager = log_in("meg")
  member = add_member(manager, name)
  leaver_id = manager.post("/members", credentials("{name}-leaver")).text_at("id")
  leaver = log_in("{name}-leaver")
  expect manager.delete("/members/{leaver_id}").status() == 204
  expect add_member(manager, "{name}-new")
      .put(
        "/password",
        json.object()
          .put("password", "{name}-new password")
          .put("new_password", "another password")
          .finish(),
      )
      .status()
    == 200

  for tree in ["{name}-from", "{name}-to"] {
    add_tree(manager, tree)
    upload_all(member, tree, ["docs/{name}={tree}", "spare=same"])
    expect member.put("/trees/{tree}/folders/empty", "").status() == 201
  }

  merge = propose(manager, "{name}-from", "{name}-to")
  choose(manager, merge, "docs", "prefer_source")
  send(manager, merge, "empty", "sent/empty")
  _ = preview(manager, merge)
  Customer {
    people: [manager, member],
    refused: [
      (member, "POST PUT DELETE /merges/*"),
      (member, "POST /trees"),
      (member, "DELETE /trees/:tree"),
      (member, "/members/*"),
      (leaver, "/* except /login /healthz"),
    ],
  }
}

test "each route refuses strangers, and those for managers refuse members" {
  set_time_limit(5m)
  access_test.run(with_server, set_up_department, [:shared("/*")])
}

test "no sequence of requests breaks a rule" (seed: request_search.Seed) {
  set_time_limit(5m)
  request_search.run(with_server, seed, set_up_department)
}
