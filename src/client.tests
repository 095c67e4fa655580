// Steps that the tests of the whole server share.
import json
import tasks
import server/scenarios { Reply, TestClient, anonymous, as_user }

// ## Members

pub const manager_settings: List<Text> = ["MANAGER_NAME=meg", "MANAGER_PASSWORD=meg password"]

pub fn credentials(name: Str) -> Text {
  json.object().put("name", name).put("password", "{name} password").finish()
}

pub fn log_in(name: Str) -> TestClient {
  as_user(name).with_login(anonymous().post("/login", credentials(name)))
}

// Has the manager add a member, who then logs in.
pub fn add_member(manager: TestClient, name: Str) -> TestClient {
  expect manager.post("/members", credentials(name)).status() == 201
  log_in(name)
}

// ## Trees

pub fn add_tree(manager: TestClient, name: Str) {
  expect manager.post("/trees", json.object().put("name", name).finish()).status() == 201
}

pub fn tree_names(client: TestClient) -> List<Text> {
  lines_of(client.get("/trees"), "trees", ["name"])
}

pub fn expect_deleted(manager: TestClient, tree: Str) {
  expect manager.delete("/trees/{tree}").status() == 204
}

pub fn expect_never_existed(manager: TestClient, tree: Str) {
  answers = [tree, "nope"].map(name => {
    [
      manager.get("/trees/{name}/folders/"),
      manager.get("/trees/{name}/files/memo.txt"),
      manager.put("/trees/{name}/files/a.txt", "a", :text),
      manager.put("/trees/{name}/folders/a", ""),
      manager.delete("/trees/{name}/folders/"),
      manager.post("/merges", json.object().put("source", "sales").put("target", name).finish()),
      manager.delete("/trees/{name}"),
    ].map(reply => (reply.status(), reply.text_at("error"), reply.text_at("message")))
  })

  expect answers[0] == answers[1]
  expect answers[0].all(((status, code, _)) => status == 404 and code == "not_found")
}

// ## Files and folders

const path_bytes = ascii_set_where(byte => byte.is_letter() or byte.is_digit() or byte == '/')

// Returns a path as it's written in an address.
pub fn escaped(path: Str) -> Text { path.percent_encode(path_bytes) }

// Uploads new files, each given as "path=contents".
pub fn upload_all(client: TestClient, tree: Str, files: [Str]) {
  for file in files {
    (path, contents) = file.cut('=')
    expect client.put("/trees/{tree}/files/{path}", contents else "", :text).status() == 201
  }
}

// Uploads a file slowly, and calls `meanwhile` when half of it has been sent. Returns the upload's
// reply, and what `meanwhile` returned.
pub fn upload_during<T: Owned>(
  client: TestClient,
  address: Str,
  contents: Str,
  meanwhile: concurrent fn() -> T,
) -> (Reply, T) {
  tasks.all(
    () => client.with_slow_body(10s).put(address, contents, :text),
    () => {
      _ = tasks.sleep(5s)
      meanwhile()
    },
  )
}

// Deletes the files in a folder, and then the folder.
pub fn delete_folder(client: TestClient, tree: Str, folder: Str) {
  for name in names_in(client, tree, folder) {
    expect client.delete("/trees/{tree}/files/{folder}/{name}").status() == 204
  }

  expect client.delete("/trees/{tree}/folders/{folder}").status() == 204
}

// Returns the names in a folder.
pub fn names_in(client: TestClient, tree: Str, path: Str) -> List<Text> {
  folder = client.get("/trees/{tree}/folders/{path}")
  List.filled_by(folder.int_at("items.size"), i => folder.text_at("items.{i}.name"))
}

// Returns every file in a tree, as "path=contents".
pub fn files_in(client: TestClient, tree: Str, folder: Str = "") -> List<Text> {
  listing = client.get("/trees/{tree}/folders/{escaped(folder)}")
  var files = List<Text>()
  for i in 0..listing.int_at("items.size") {
    path = listing.text_at("items.{i}.path")
    if listing.text_at("items.{i}.kind") == "folder" {
      files.append(files_in(client, tree, path))
    } else {
      files.push("{path}={client.get("/trees/{tree}/files/{escaped(path)}").body}")
    }
  }

  files
}

// Returns the address of a folder, and of every folder below it.
pub fn folders_in(client: TestClient, tree: Str, folder: Str = "") -> List<Text> {
  address = "/trees/{tree}/folders/{escaped(folder)}"
  listing = client.get(address)
  var folders: List<Text> = [address]
  for i in 0..listing.int_at("items.size") {
    if listing.text_at("items.{i}.kind") == "folder" {
      folders.append(folders_in(client, tree, listing.text_at("items.{i}.path")))
    }
  }

  folders
}

// Returns the address that an old one leads to.
pub fn new_address(client: TestClient, address: Str) -> Text {
  reply = client.get(address)
  expect reply.status() == 307
  reply.header("location")
}

// Gets an address, and follows its redirect if there is one.
pub fn follow(client: TestClient, address: Str) -> Reply {
  reply = client.get(address)
  if reply.status() == 307 { client.get(reply.header("location")) } else { reply }
}

// ## Merges

// Returns the new merge's address.
pub fn propose(manager: TestClient, source: Str, target: Str) -> Text {
  body = json.object().put("source", source).put("target", target).finish()
  "/merges/{manager.post("/merges", body).text_at("id")}"
}

pub fn choose(manager: TestClient, merge: Str, path: Str, choice: Str) {
  body = json.object().put("choice", choice).finish()
  expect manager.put("{merge}/choices/{path}", body).status() == 204
}

pub fn try_sending(client: TestClient, merge: Str, path: Str, to: Str) -> Reply {
  client.put("{merge}/destinations/{path}", json.object().put("to", to).finish())
}

pub fn send(manager: TestClient, merge: Str, path: Str, to: Str) {
  expect try_sending(manager, merge, path, to).status() == 204
}

// Returns the new preview's address.
pub fn preview(manager: TestClient, merge: Str) -> Text {
  "{merge}/previews/{manager.post("{merge}/previews", "").text_at("preview.id")}"
}

// Returns a line for each file in a preview.
pub fn files_shown(client: TestClient, shown: Str) -> List<Text> {
  lines_of(client.get("{shown}/items"), "items", ["kind", "path", "outcome", "to"])
    .filter_map(line => copy try line.strip_prefix("file | "))
}

// Makes a preview and applies it. Returns a line for each file that it showed.
pub fn apply_new_preview(manager: TestClient, merge: Str) -> List<Text> {
  shown = preview(manager, merge)
  expect manager.post("{shown}/apply", "").status() == 200
  files_shown(manager, shown)
}

// Merges two trees, with the choices that are given by path.
pub fn merge_with(manager: TestClient, source: Str, target: Str, choices: [(Text, Text)]) {
  merge = propose(manager, source, target)
  for (path, choice) in choices { choose(manager, merge, path, choice) }
  _ = apply_new_preview(manager, merge)
}

// ## Replies and lists

// Returns the code of a refusal, or else the status.
pub fn answer_of(reply: Reply) -> Text {
  if reply.status() < 300 { "{reply.status()}" } else { reply.text_at("error") }
}

// Returns each page of a list, as a script would ask for them: always by the same address.
pub fn pages_of(
  client: TestClient,
  address: Str,
  limit: Int? = none,
  filters: [Text] = [],
) -> List<Reply> {
  var pages = List<Reply>(), from = List<Text>(), seen = Set<Text>()
  size: List<Text> = if limit is some(count) { ["limit={count}"] } else { [] }
  loop {
    query = (size + from + filters).join("&")
    page = follow(client, if query == "" { "{address}" } else { "{address}?{query}" })
    pages.push(page)
    next = json.parse(page.body).at("next").opt_text() else return pages
    expect not seen.has(next)  // Or the script would never end.
    seen.add(next)
    from = ["from={next}"]
  }
}

// Returns the names on each page.
pub fn names_on(pages: [Reply]) -> List<List<Text>> {
  pages.map(page => lines_of(page, "items", ["name"]))
}

// Returns a line for each entry of the list at `key`, with those of `fields` that the entry has.
pub fn lines_of(reply: Reply, key: Str, fields: [Str]) -> List<Text> {
  doc = json.parse(reply.body)
  var lines = List<Text>()
  for entry in doc.at(key).items() {
    lines.push(fields.filter_map(field => entry.at(field).as_text()).join(" | "))
  }

  lines
}

// Returns a line for each entry of a list, which it reads in short pages.
pub fn all_lines(
  client: TestClient,
  address: Str,
  key: Str,
  fields: [Str],
  filters: [Text] = [],
) -> List<Text> {
  pages_of(client, address, 3, filters).flat_map(page => lines_of(page, key, fields))
}
