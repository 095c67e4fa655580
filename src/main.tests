// Runs the real server on a simulated network, disk and clock. The tests here try every route, and
// those in src/scenes/ take one subject each.
import json
import server/access_test { Customer }
import server/request_search
import server/scenarios
import ./client {
  add_member, add_tree, choose, credentials, log_in, manager_settings, preview, propose, send,
  upload_all,
}

with scenarios

pub fn with_server(scene: fn()) { scenarios.run(main, settings: manager_settings, scene) }

// Each manager is added as an earlier release did, until a restart sets EARLIER_RELEASE to "no".
pub fn with_earlier_release(scene: fn()) {
  settings = manager_settings + ["EARLIER_RELEASE=yes"]
  scenarios.run(main_after_earlier_release, settings: settings, scene)
}

// With EARLIER_RELEASE set, this first adds the manager as that did, with no rank.
fn main_after_earlier_release() -> u8 {
  if Env.get("EARLIER_RELEASE") == "yes" {
    add_unranked_manager() catch _ { return 1 }
  }

  main()
}

fn add_unranked_manager() {
  with saved_state.Store = database.open(store_options) {
    members.add_admin_from_env("MANAGER_NAME", "MANAGER_PASSWORD", database, manager_role)
    database.close()
  }
}

// ## Every route

// The next two tests find each route by themselves. This gives them something to work on.
fn set_up_department(name: Str) -> Customer {
  manager = log_in("meg")
  member = add_member(manager, name)
  leaver_id = manager.post("/members", credentials("{name}-leaver")).text_at("id")
  leaver = log_in("{name}-leaver")
  expect manager.delete("/members/{leaver_id}").status() == 204
  expect add_member(manager, "{name}-new")
      .put(
        "/password",
        json.object()
          .put("password", "{name}-new password")
          .put("new_password", "another password")
          .finish(),
      )
      .status()
    == 200

  for tree in ["{name}-from", "{name}-to"] {
    add_tree(manager, tree)
    upload_all(member, tree, ["docs/{name}={tree}", "spare=same"])
    expect member.put("/trees/{tree}/folders/empty", "").status() == 201
  }

  merge = propose(manager, "{name}-from", "{name}-to")
  choose(manager, merge, "docs", "prefer_source")
  send(manager, merge, "empty", "sent/empty")
  _ = preview(manager, merge)
  Customer {
    people: [manager, member],
    refused: [
      (member, "POST PUT DELETE /merges/*"),
      (member, "POST /trees"),
      (member, "DELETE /trees/:tree"),
      (member, "/members/*"),
      (leaver, "/* except /login /healthz"),
    ],
  }
}

test "each route refuses strangers, and those for managers refuse members" {
  set_time_limit(5m)
  access_test.run(with_server, set_up_department, [:shared("/*")])
}

test "no sequence of requests breaks a rule" (seed: request_search.Seed) {
  set_time_limit(5m)
  request_search.run(with_server, seed, set_up_department)
}
