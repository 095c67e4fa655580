// These tests run the real server on a simulated network, disk and clock.
import server/scenarios { anonymous, kill, start }
import ./client { add_tree, log_in, manager_settings }

with scenarios

fn with_server(scene: fn()) { scenarios.run(main, settings: manager_settings, scene) }

// ## Trees

test "a manager adds trees, which survive a crash" {
  with_server(() => {
    meg = log_in("meg")
    for name in ["sales", "ops"] { add_tree(meg, name) }
    expect meg.post("/trees", `{"name":"ops"}`).status() == 409
    for name in ["", "Ops", "a/b", ".."] {
      expect meg.post("/trees", "\{\"name\":\"{name}\"}").status() == 400
    }

    kill()
    start([])
    first = meg.get("/trees?limit=1")
    expect first.text_at("trees.0.name") == "ops"
    expect meg.get("/trees?from={first.text_at("next")}").text_at("trees.0.name") == "sales"
    expect anonymous().get("/trees").status() == 401
  })
}
