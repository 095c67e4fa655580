// The routes for trees, and the items in them.
import json { Json }
import server/attachments
import server/http { Created, Reply, Request, Response, Rest, SignedIn, Staff, Stream }
import server/rules
import server/verbs { Verbs }
import ./conditions { Conditions }
import ./file_views { FileView, file_view }
import ./finding
import ./paging { Paging }
import ./pausing
import ./paths { Place }
import ./request_paths { path_in }
import ./state { database, Item, Kind, State, TreeName, Upload }
import ./trees
import ./writing { FileWrite }

const max_file_bytes = 4 << 30

pub fn add_routes(edit router: http.Router<Text>) {
  router.write("POST /trees", create)
  router.read("GET /trees", list)
  router.write("DELETE /trees/:tree", delete_tree)
  router.write("PUT /trees/:tree/folders/*", make_folder)
  router.read("GET /trees/:tree/folders/*", browse)
  router.write("DELETE /trees/:tree/folders/*", delete_folder)
  router.stream("GET /trees/:tree/files/*", download)
  router.write("DELETE /trees/:tree/files/*", delete_file)
  router.with(http.Options { max_body: max_file_bytes, stream_body: true }, group => {
    group.write_stream("PUT /trees/:tree/files/*", upload)
  })
}

// ## Trees

data NewTree is Json { name: TreeName }
data TreeView is Json { name: Text, version: Int }
data TreeList is Json { trees: List<TreeView>, next: Text? }

fn create(caller: Staff<Text>, request: Request, new: NewTree) -> Response {
  pausing.wait_for_turn()
  database.write(request, caller, (state, _) => {
    trees.add(edit state, new.name)
    Created(TreeView { name: new.name, version: trees.find(state, new.name).version }).respond()
  })
}

fn list(_: SignedIn<Text>, request: Request, paging: Paging) -> TreeList {
  database.read(request, state => {
    page = state.trees.all()
      .page(paging.from, paging.limit, (name, tree) => { TreeView { name, version: tree.version } })

    TreeList { trees: page.items, next: page.next }
  })
}

fn delete_tree(caller: Staff<Text>, request: Request, tree: Str) -> Response {
  pausing.wait_for_turn()
  database.write(request, caller, (state, _) => {
    trees.delete(edit state, tree)
    http.empty(204)
  })
}

// ## Folders and files

data ItemView is Json { name: Text, path: Text, kind: Kind, file: FileView? }
data FolderView is Json { tree: Text, path: Text, items: List<ItemView>, next: Text? }

fn item_view(path: Str, item: Item) -> ItemView {
  ItemView { name: paths.name(path), path, kind: item.kind(), file: file_view(item) }
}

// The redirect from an old path isn't cached, because another merge may move the item again.
const temporary_redirect = 307

fn address_of(place: Place, kind: Kind) -> Href {
  (tree, path) = place
  top: Href = if kind == :file { "/trees/{tree}/files/" } else { "/trees/{tree}/folders/" }
  if path == "" { top } else { Href.append_path(top, path) }
}

// A client follows a redirect just as it's written, so it has to say which page was asked for.
fn redirect_listing(place: Place, request: Request, paging: Paging) -> Response {
  to = address_of(place, :folder)
  if paging == Paging {} { return http.redirect(to, temporary_redirect) }
  http.redirect_with_query(to, request, temporary_redirect)
}

fn make_folder(caller: SignedIn<Text>, request: Request, tree: Str, rest: Rest) -> Response {
  path = path_in(rest)
  pausing.wait_for_turn()
  database.write(request, caller, (state, _) => {
    http.empty(if writing.add_folder(edit state, tree, path) { 201 } else { 204 })
  })
}

fn browse(_: SignedIn<Text>, request: Request, tree: Str, rest: Rest, paging: Paging) -> Response {
  path = path_in(rest)
  database.read(request, state => {
    if finding.moved_to(state, tree, path, :folder) is some(place) {
      return redirect_listing(place, request, paging)
    }

    finding.check_is_folder(state, tree, path)
    children = state.items.all_with_key(it => it.parent, (tree, path))
    page = children.page(paging.from, paging.limit, ((_, child), item) => item_view(child, item))
    http.json_of(200, FolderView { tree, path, items: page.items, next: page.next })
  })
}

// Call this before the request waits for anything.
fn begin_write(request: Request, tree: Str, rest: Rest) -> FileWrite {
  writing.begin(database.state(), tree, path_in(rest), Conditions {
    if_match: request.header_bytes("if-match"),
    if_none_match: request.header_bytes("if-none-match"),
  })
}

fn upload(caller: SignedIn<Text>, edit out: Stream, request: Request, tree: Str, rest: Rest) {
  write = begin_write(request, tree, rest)
  pausing.wait_for_turn()
  attachments.receive(
    request,
    rules.caller(caller),
    database.upload_folder(),
    max_file_bytes,
    edit out,
    database,
    (state, tx) => {
      writing.check_upload(state, write, :before_body)
      tx.user_id
    },
    (state, tx, file) => {
      is_new = writing.put_file(edit state, write, Upload { file, uploaded_at: tx.now })
      view = item_view(write.path, finding.file_at(state, tree, write.path))
      http.json_of(if is_new { 201 } else { 200 }, view)
    },
  )
}

type Whereabouts = here(Upload) | moved(Place)

fn find_file(state: State, tree: Str, path: Str) -> Whereabouts {
  if finding.moved_to(state, tree, path, :file) is some(place) { return :moved(place) }
  :here(finding.file_at(state, tree, path).upload else panic("a file has an upload"))
}

fn download(_: SignedIn<Text>, edit out: Stream, request: Request, tree: Str, rest: Rest) {
  path = path_in(rest)
  (folder, name) = (database.upload_folder(), paths.name(path))
  var found = database.read(request, state => find_file(state, tree, path))
  loop {
    stored = match found {
      :moved(place) => return out.send(http.redirect(address_of(place, :file), temporary_redirect))
      :here(upload) => copy upload.file
    }

    attachments.send(request, folder, stored, "application/octet-stream", name, edit out) catch e {
      if out.status() != 0 { fail e }

      // A change may have freed the contents before they were opened, so look again.
      found = database.read(request, state => find_file(state, tree, path))
      if found is :here(latest) and latest.file == stored { fail e }
      continue
    }

    return
  }
}

fn delete_folder(caller: SignedIn<Text>, request: Request, tree: Str, rest: Rest) -> Response {
  path = path_in(rest)
  pausing.wait_for_turn()
  database.write(request, caller, (state, _) => {
    writing.delete_folder(edit state, tree, path)
    http.empty(204)
  })
}

fn delete_file(caller: SignedIn<Text>, request: Request, tree: Str, rest: Rest) -> Response {
  write = begin_write(request, tree, rest)
  pausing.wait_for_turn()
  database.write(request, caller, (state, _) => {
    writing.delete_file(edit state, write)
    http.empty(204)
  })
}
