// Members and managers: who may add and remove whom, and their passwords and sessions.
import tasks
import server/scenarios { anonymous, kill, start }
import ../client {
  add_member, add_tree, credentials, lines_of, log_in, names_in, preview, propose, upload_all,
  upload_during,
}
import ../main { with_earlier_release, with_server }
import ../set_ups { d_plan, set_up_plans }

with scenarios

test "only a manager adds members and trees" {
  with_server(() => {
    ann = add_member(log_in("meg"), "ann")
    expect ann.get("/trees").status() == 200
    expect ann.post("/trees", `{"name":"ops"}`).status() == 403
    expect ann.post("/members", credentials("bo")).status() == 403
    expect ann.get("/members").status() == 403
    expect anonymous().post("/members", credentials("bo")).status() == 401
  })
}

test "a member who is removed is shut out at once" {
  with_server(() => {
    meg = log_in("meg")
    id = meg.post("/members", credentials("ann")).text_at("id")
    ann = log_in("ann")
    expect meg.get("/members").int_at("members.size") == 2
    expect meg.delete("/members/{id}").status() == 204
    expect ann.get("/trees").status() == 401
    expect meg.delete("/members/{id}").status() == 404
  })
}

// Restarts the server with this MANAGER_NAME.
fn start_with_manager(name: Str) {
  start(["MANAGER_NAME={name}", "MANAGER_PASSWORD={name} password"])
}

fn id_of(name: Str) -> Text { anonymous().post("/login", credentials(name)).text_at("id") }

test "a new manager shuts out the one who has left, whose files and merges stay" {
  with_server(() => {
    meg = log_in("meg")
    for name in ["sales", "ops"] { add_tree(meg, name) }
    upload_all(meg, "sales", ["plan=meg's"])
    merge = propose(meg, "sales", "ops")

    start_with_manager("max")
    max = log_in("max")
    refusal = meg.delete("/members/{id_of("max")}")
    expect refusal.status() == 403 and refusal.text_at("error") == "outranked"
    expect max.delete("/members/{id_of("meg")}").status() == 204
    for _ in 0..2 {
      expect meg.get("/trees").status() == 401
      expect anonymous().post("/login", credentials("meg")).status() == 401
      start_with_manager("meg")
    }

    expect max.get("/trees/sales/files/plan").body == "meg's"
    expect max.post("{preview(max, merge)}/apply", "").status() == 200
  })
}

// Neither their names nor the clock are in the order that they were added.
test "a manager can remove any member or earlier manager, and nobody can remove anyone else" {
  set_time_limit(120s)
  people = [("meg", true), ("zoe", false), ("max", true), ("ann", false), ("abe", true)]
  (remover, leaver) = (each(0..people.size), each(0..people.size))
  with_server(() => {
    for (name, is_manager) in people {
      scenarios.move_clock(-24h)
      if is_manager { start_with_manager(name) } else { _ = add_member(log_in("meg"), name) }
    }

    clients = people.map(((name, _)) => log_in(name))
    may = people[remover].1 and (not people[leaver].1 or leaver < remover)
    expect clients[remover].delete("/members/{id_of(people[leaver].0)}").status()
      == if may { 204 } else { 403 }
    for i, client in clients {
      status = if may and i == leaver { 401 } else { 200 }
      expect client.get("/trees").status() == status
      expect anonymous().post("/login", credentials(people[i].0)).status() == status
    }
  })
}

test "managers whom an earlier release added rank in their order, and below a new one" {
  names = ["meg", "max", "abe"]
  (remover, leaver) = (each(0..3), each(0..3))
  with_earlier_release(() => {
    start_with_manager("max")
    scenarios.move_clock(-24h)
    start(["EARLIER_RELEASE=no"])
    start_with_manager("abe")
    expect log_in(names[remover]).delete("/members/{id_of(names[leaver])}").status()
      == if leaver < remover { 204 } else { 403 }
  })
}

test "of two managers who remove each other at once, the later one stays" {
  with_server(() => {
    start_with_manager("max")
    (meg, max) = (log_in("meg"), log_in("max"))
    (meg_id, max_id) = (id_of("meg"), id_of("max"))
    statuses = simulate(
      only: [],
      () => tasks.all(
        () => meg.delete("/members/{max_id}").status(),
        () => max.delete("/members/{meg_id}").status(),
      ),
    )

    expect statuses is (401 | 403, 204)
    expect lines_of(max.get("/members"), "members", ["name"]) == ["max"]
  })
}

test "an upload that's under way when its manager is removed isn't saved" {
  with_server(() => {
    meg = set_up_plans("c's plan", [])
    start_with_manager("max")
    max = log_in("max")
    (reply, _) = upload_during(meg, d_plan, "d's plan", () => {
      expect max.delete("/members/{id_of("meg")}").status() == 204
    })

    expect reply.status() == 401 and names_in(max, "d", "") == []
  })
}

test "a member replaces the password that the manager gave them" {
  with_server(() => {
    ann = add_member(log_in("meg"), "ann")
    change = `{"password":"ann password","new_password":"only ann knows"}`
    expect ann.put("/password", change).status() == 200
    expect anonymous().post("/login", credentials("ann")).status() == 401
    expect anonymous().post("/login", `{"name":"ann","password":"only ann knows"}`).status() == 200
  })
}

test "logging out ends just that session, after a restart too" {
  with_server(() => {
    first = add_member(log_in("meg"), "ann")
    second = log_in("ann")
    expect first.post("/logout", "").status() == 204
    expect first.get("/trees").status() == 401 and second.get("/trees").status() == 200
    kill()
    start([])
    expect first.get("/trees").status() == 401 and second.get("/trees").status() == 200
  })
}

test "a refusal by the library is a finished sentence" {
  with_server(() => {
    refusal = log_in("meg").post("/members", `{"name":"ann","password":"x"}`)
    expect refusal.text_at("error") == "bad_password"
    expect refusal.text_at("message").contains("8") and not refusal.text_at("message").has('{')
  })
}
