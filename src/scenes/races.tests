// Requests that overlap.
import sim
import tasks
import server/scenarios { Reply, TestClient }
import ../client {
  add_member, add_tree, apply_new_preview, choose, files_in, follow, lines_of, log_in, merge_with,
  names_in, preview, propose, upload_all, upload_during,
}
import ../main { with_server }
import ../set_ups { d_plan, set_up_mistake, set_up_plans }

with scenarios

// ## An upload that's under way during a merge

fn is_just_merged(reply: Reply) -> Bool {
  reply.status() == 409 and reply.text_at("error") == "just_merged"
}

test "an upload is refused if a merge has put a file at its path meanwhile, and can be sent again" {
  with_server(() => {
    meg = set_up_plans("c's plan", [])
    ann = add_member(meg, "ann").with_header("idempotency-key", "once")
    onward = propose(meg, "d", "e")
    (reply, _) = upload_during(ann, d_plan, "d's plan", () => {
      merge_with(meg, "c", "d", [])
      _ = preview(meg, onward)
    })

    expect is_just_merged(reply)
    expect meg.get(d_plan).body == "c's plan"
    expect follow(meg, "/trees/c/files/plan").body == "c's plan"
    expect meg.get(onward).json_at("preview.is_stale") == "false"
    expect ann.put(d_plan, "d's plan", :text).status() == 200
    expect meg.get(d_plan).body == "d's plan"
  })
}

test "an upload is refused even if the merged file has since been deleted" {
  with_server(() => {
    meg = set_up_plans("c's plan", [])
    ann = add_member(meg, "ann")
    (reply, _) = upload_during(ann, d_plan, "d's plan", () => {
      merge_with(meg, "c", "d", [])
      expect meg.delete(d_plan).status() == 204
    })

    expect is_just_merged(reply)
    expect names_in(meg, "d", "") == []
    expect ann.put(d_plan, "d's plan", :text).status() == 201
  })
}

test "a failed condition comes before that refusal, and one that holds doesn't get round it" {
  (header, tags, code) =
    each(("if-none-match", "*", "bad_condition"), ("if-none-match", `"another"`, "just_merged"))
  with_server(() => {
    meg = set_up_plans("c's plan", [])
    (reply, _) = upload_during(
      meg.with_header(header, tags),
      d_plan,
      "d's plan",
      () => merge_with(meg, "c", "d", [("", "keep_both")]),
    )
    expect reply.text_at("error") == code and meg.get(d_plan).body == "c's plan"
  })
}

test "an upload goes ahead if the target's own file stays, and not if that gives way" {
  with_server(() => {
    (c_says, choice) = each(("c's plan", "prefer_source"), ("c's plan", "keep_both"), ("old", ""))
    meg = set_up_plans(c_says, ["plan=old"])
    merge = propose(meg, "c", "d")
    if choice != "" { choose(meg, merge, "", choice) }
    (reply, _) = upload_during(meg, d_plan, "d's plan", () => { _ = apply_new_preview(meg, merge) })
    expect if choice == "prefer_source" { is_just_merged(reply) } else { reply.status() == 200 }
    files: List<Text> = match choice {
      "prefer_source" => ["Displaced/d/plan=old", "plan=c's plan"]
      "keep_both" => ["plan=d's plan", "plan (from c)=c's plan"]
      else => ["plan=d's plan"]
    }

    expect files_in(meg, "d") == files
  })
}

// ## Requests that are sent at once

// A shorter run is tried in more orders, so these trees have only the file that's raced for.
fn set_up_small_preview() -> (TestClient, Text, Text) {
  meg = log_in("meg")
  for name in ["sales", "ops"] {
    add_tree(meg, name)
    upload_all(meg, name, ["logo=same"])
  }

  merge = propose(meg, "sales", "ops")
  (meg, merge, preview(meg, merge))
}

test "an upload that races an apply either stops it, or comes wholly after it" {
  tree = each("sales", "ops")
  with_server(() => {
    (meg, _, shown) = set_up_small_preview()
    (applied, uploaded) = simulate(only: [], () => {
      statuses = tasks.map_index(2, i => {
        if i == 0 {
          meg.post("{shown}/apply", "").status()
        } else {
          meg.put("/trees/{tree}/files/logo", "edited", :text).status()
        }
      })

      (statuses[0], statuses[1])
    })

    if applied == 409 {
      expect uploaded == 200 and meg.get("/trees/{tree}/files/logo").body == "edited"
      expect names_in(meg, "sales", "") == ["logo"]
    } else {
      expect applied == 200 and uploaded == if tree == "ops" { 200 } else { 409 }
      expect meg.get("/trees/ops/files/logo").body == if tree == "ops" { "edited" } else { "same" }
    }
  })
}

test "a file that's being uploaded again can be downloaded all the while" {
  with_server(() => {
    meg = log_in("meg")
    add_tree(meg, "ops")
    upload_all(meg, "ops", ["plan=first"])
    simulate(only: [], () => {
      sim.each_index(6, client => {
        for _ in 0..5 {
          if client < 2 {
            expect meg.put("/trees/ops/files/plan", "second", :text).status() == 200
          } else {
            expect meg.get("/trees/ops/files/plan").body is "first" | "second"
          }
        }
      })
    })
  })
}

// These are all the changes that free a file's contents.
test "a download that races a change gets the answer from before it, or the one from after" {
  (method, answer_after) = each(("PUT", "200 edited"), ("DELETE", "404"), ("POST", "307"))
  with_server(() => {
    (meg, _, shown) = set_up_small_preview()
    file = "/trees/sales/files/logo"
    address: Text = if method == "POST" { "{shown}/apply" } else { file }
    body = if method == "PUT" { "edited" } else { "" }
    simulate(only: [], () => sim.each_index(7, client => {
      if client == 0 {
        expect meg.call(method, address, body, :text).status() is 200 | 204
        return
      }

      for _ in 0..6 {
        reply = meg.get(file)
        answer = if reply.status() == 200 { "200 {reply.body}" } else { "{reply.status()}" }
        expect answer == "200 same" or answer == answer_after
      }
    }))
  })
}

test "a preview that races an upload either has the file, or can't be applied" {
  with_server(() => {
    (meg, merge, _) = set_up_small_preview()
    replies = simulate(only: [], () => {
      tasks.map_index(2, i => {
        if i == 0 {
          meg.put("/trees/sales/files/late", "x", :text)
        } else {
          meg.post("{merge}/previews", "")
        }
      })
    })

    expect replies[0].status() == 201
    expect replies[1].status() == 201 or replies[1].text_at("error") == "stale_preview"
    shown = "{merge}/previews/{meg.get(merge).text_at("preview.id")}"
    has_file = lines_of(meg.get("{shown}/items"), "items", ["path"]).has("late")
    expect meg.post("{shown}/apply", "").status() == if has_file { 200 } else { 409 }
  })
}

test "of an apply and a choice, a destination or a withdrawal that race, exactly one succeeds" {
  (method, path, body) = each(
    ("PUT", "/choices/logo", `{"choice":"skip"}`),
    ("PUT", "/destinations/logo", `{"to":"new logo"}`),
    ("DELETE", "", ""),
  )
  with_server(() => {
    (meg, merge, shown) = set_up_small_preview()
    statuses = simulate(
      only: [],
      () => tasks.all(
        () => meg.post("{shown}/apply", "").status(),
        () => meg.call(method, merge + path, body).status(),
      ),
    )

    expect statuses is (200, 409) | (409, 204) | (404, 204)
    expect (statuses.0 == 404) == (method == "DELETE" and statuses.1 == 204)
    expect meg.get("/trees/sales/files/logo").status() == if statuses.0 == 200 { 307 } else { 200 }
  })
}

test "of two merges that are applied at once in opposite directions, only one succeeds" {
  with_server(() => {
    (meg, _, forward) = set_up_small_preview()
    merge = propose(meg, "ops", "sales")
    choose(meg, merge, "", "keep_both")
    both = [forward, preview(meg, merge)]
    statuses =
      simulate(only: [], () => tasks.map(both, shown => meg.post("{shown}/apply", "").status()))
    expect statuses.sorted() == [200, 409]
  })
}

test "of a tree's deletion and an upload, a new folder or a proposal that race, exactly one succeeds" {
  (method, address, body, refusal) = each(
    ("PUT", "/trees/slaes/files/late", "late", "not_empty"),
    ("PUT", "/trees/slaes/folders/late", "", "not_empty"),
    ("POST", "/merges", `{"source":"sales","target":"slaes"}`, "in_use"),
  )
  with_server(() => {
    meg = set_up_mistake()
    (deletion, rival) = simulate(
      only: [],
      () => tasks.all(() => meg.delete("/trees/slaes"), () => meg.call(method, address, body)),
    )

    if rival.status() == 201 {
      expect deletion.status() == 409 and deletion.text_at("error") == refusal
      if refusal == "not_empty" { expect names_in(meg, "slaes", "") == ["late"] }
    } else {
      expect rival.status() == 404 and deletion.status() == 204
      add_tree(meg, "slaes")
      expect names_in(meg, "slaes", "") == [] and meg.get("/merges").int_at("merges.size") == 0
    }
  })
}
