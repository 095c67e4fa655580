// Runs the built server on real sockets and files: a merge, a kill, and then the old paths.
// slow/largest.py tries the largest sizes.
import exec
import json { Json }
import settings
import web

data Login is Json { name: Text, password: Text }
data Session is Json { token: Text }
data WithId is Json { id: Text }
data Previewed is Json { preview: WithId }

const files_per_tree = 200
const manager = Login { name: "meg", password: "a long password" }

// Starts the server, and waits until it says that it's ready.
fn start() -> exec.Child {
  program = settings.program("PROGRAM") else panic("PROGRAM isn't set")
  options = exec.Start {
    output: :pipe,
    error: :inherit,
    settings: [
      exec.EnvVar { name: "MANAGER_NAME", value: "meg" },
      exec.EnvVar { name: "MANAGER_PASSWORD", value: "a long password" },
    ],
    overrides: exec.any_environment(),
  }

  :started(server) = exec.start(program, options) else panic("the server didn't start")
  if Exec.stream(server, :output)?.next() is none { panic("the server didn't start") }
  server
}

fn merge_two_trees(api: web.Client) {
  for tree in ["sales", "ops"] {
    _ = api.post("/trees", :json(json.object().put("name", tree).finish()))
    for i in 0..files_per_tree {
      contents = "{tree} {i}"
      upload = web.Request { method: "PUT", body: :bytes("text/plain", contents) }
      _ = api.request("/trees/{tree}/files/docs/{i}.txt", upload)
    }
  }

  merge = api.post_json<WithId>("/merges", `{"source":"sales","target":"ops"}`).id
  choice = web.Request { method: "PUT", body: :json(`{"choice":"keep_both"}`) }
  _ = api.request("/merges/{merge}/choices/docs", choice)
  preview = api.post_json<Previewed>("/merges/{merge}/previews", `{}`).preview.id
  _ = api.post("/merges/{merge}/previews/{preview}/apply", :empty)
}

fn main() {
  url = settings.url("URL") else panic("URL isn't set")
  var api = web.Client { site: web.site(url) }, server = start()
  token = api.post_json<Session>("/login", json.encode(manager)).token
  api.auth = web.bearer_from_secret(copy token, url)
  merge_two_trees(api)

  _ = exec.stop(server, :kill, 0s)
  server = start()
  for i in 0..files_per_tree {
    file = api.request("/trees/sales/files/docs/{i}.txt", web.Request { max_redirects: 1 })
    if file.text() != "sales {i}" { panic("an old path doesn't lead to its file") }
  }

  if exec.stop(server, :term, 10s) is not :exited(0) { panic("the server didn't stop cleanly") }
}
