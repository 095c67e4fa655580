// The routes for trees, and the items in them.
import error
import json { Json }
import server/http { Created, Reply, Request, Response, Rest, SignedIn, Staff }
import server/verbs { Verbs }
import ./paging { Paging }
import ./paths
import ./state { database, Item, TreeName }
import ./trees

pub fn add_routes(edit router: http.Router<Text>) {
  router.write("POST /trees", create)
  router.read("GET /trees", list)
  router.write("PUT /trees/:tree/folders/*", make_folder)
  router.read("GET /trees/:tree/folders/*", browse)
  router.write("DELETE /trees/:tree/folders/*", delete_folder)
}

// Returns the path at the end of a request's address, or fails with 400.
pub fn path_in(rest: Rest) -> Str {
  if not paths.is_valid(rest.text) {
    fail error.bad_request(
      "A path has at most {paths.max_bytes} bytes and {paths.max_depth} names, and a name can't be empty, . or .., or hold a control character.",
      code: "bad_path",
    )
  }

  rest.text
}

// ## Trees

data NewTree is Json { name: TreeName }
data TreeView is Json { name: Text, version: Int }
data TreeList is Json { trees: List<TreeView>, next: Text? }

fn create(caller: Staff<Text>, request: Request, new: NewTree) -> Response {
  database.write(request, caller, (state, _) => {
    trees.add(edit state, new.name)
    Created(TreeView { name: new.name, version: trees.version(state, new.name) }).respond()
  })
}

fn list(_: SignedIn<Text>, request: Request, paging: Paging) -> TreeList {
  database.read(request, state => {
    page = state.trees.all()
      .page(paging.from, paging.limit, (name, tree) => { TreeView { name, version: tree.version } })

    TreeList { trees: page.items, next: page.next }
  })
}

// ## Folders

data ItemView is Json { name: Text, path: Text }
data FolderView is Json { tree: Text, path: Text, items: List<ItemView>, next: Text? }

fn item_view(path: Str, _item: Item) -> ItemView { ItemView { name: paths.name(path), path } }

fn make_folder(caller: SignedIn<Text>, request: Request, tree: Str, rest: Rest) -> Response {
  path = path_in(rest)
  database.write(request, caller, (state, _) => {
    http.empty(if trees.add_folder(edit state, tree, path) { 201 } else { 204 })
  })
}

fn browse(_: SignedIn<Text>, request: Request, tree: Str, rest: Rest, paging: Paging) -> Response {
  path = path_in(rest)
  database.read(request, state => {
    if not state.items.has((tree, path)) { fail error.not_found("There is no such folder.") }
    children = state.items.all_with_key(it => it.parent, (tree, path))
    page = children.page(paging.from, paging.limit, ((_, child), item) => item_view(child, item))
    http.json_of(200, FolderView { tree, path, items: page.items, next: page.next })
  })
}

fn delete_folder(caller: SignedIn<Text>, request: Request, tree: Str, rest: Rest) -> Response {
  path = path_in(rest)
  database.write(request, caller, (state, _) => {
    trees.remove_folder(edit state, tree, path)
    http.empty(204)
  })
}
