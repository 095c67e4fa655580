// Crashes and disk faults.
import server/scenarios
import ../client {
  add_tree, expect_never_existed, files_in, log_in, names_in, new_address, preview, propose,
  tree_names, upload_all, upload_during,
}
import ../main { with_server }
import ../set_ups {
  d_plan, ops_after, ops_before, sales_before, set_up_mistake, set_up_plans, set_up_preview,
}

with scenarios

// `simulate` tries a crash, a power loss, a full disk and a failed sync at each write in turn.
test "whatever fails, a merge is applied wholly or not at all, and can be retried" {
  set_time_limit(120s)
  with_server(() => {
    (meg, merge, shown) = set_up_preview()
    retrying = meg.with_header("idempotency-key", "once")
    reply = simulate(() => retrying.post("{shown}/apply", ""))
    if not meg.get(merge).contains("applied_at") {
      expect reply.end is not :status(200)
      expect files_in(meg, "ops") == ops_before and files_in(meg, "sales") == sales_before
    }

    expect retrying.post("{shown}/apply", "").status() == 200
    expect files_in(meg, "ops") == ops_after and files_in(meg, "sales") == ["docs/new=s1"]
    expect new_address(meg, "/trees/sales/files/logo") == "/trees/ops/files/logo"
  })
}

test "whatever fails, an upload is whole, and is kept if it was acknowledged" {
  set_time_limit(120s)
  with_server(() => {
    meg = log_in("meg")
    add_tree(meg, "ops")
    upload_all(meg, "ops", ["plan=first"])
    reply = simulate(() => meg.put("/trees/ops/files/plan", "second", :text))
    stored = meg.get("/trees/ops/files/plan").body
    expect stored == "second" or (stored == "first" and reply.end is not :status(200))
  })
}

test "whatever fails, a slow upload doesn't replace a file that a merge has just brought" {
  set_time_limit(120s)
  with_server(() => {
    meg = set_up_plans("c's plan", [])
    merge = propose(meg, "c", "d")
    shown = preview(meg, merge)
    (reply, _) = simulate(() => upload_during(meg, d_plan, "d's plan", () => {
      _ = meg.post("{shown}/apply", "")
    }))

    if meg.get(merge).contains("applied_at") {
      expect reply.end is not :status(200) and meg.get(d_plan).body == "c's plan"
    }
  })
}

test "whatever fails, a tree is whole or gone, and is gone if its deletion was acknowledged" {
  set_time_limit(120s)
  with_server(() => {
    meg = set_up_mistake()
    reply = simulate(() => meg.delete("/trees/slaes"))
    if tree_names(meg).has("slaes") {
      expect reply.end is not :status(204) and names_in(meg, "slaes", "") == []
    } else {
      expect_never_existed(meg, "slaes")
    }
  })
}
