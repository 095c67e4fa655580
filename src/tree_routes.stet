// The routes that add trees and list them.
import error
import json { Json }
import server/http { Created, Reply, Request, Response, SignedIn, Staff }
import server/verbs { Verbs }
import ./paging { Paging }
import ./state { database, Tree, TreeName }

pub fn add_routes(edit router: http.Router<Text>) {
  router.write("POST /trees", create)
  router.read("GET /trees", list)
}

data NewTree is Json { name: TreeName }
data TreeView is Json { name: Text, version: Int }
data TreeList is Json { trees: List<TreeView>, next: Text? }

fn create(caller: Staff<Text>, request: Request, new: NewTree) -> Response {
  database.write(request, caller, (state, _) => {
    if state.trees.has(new.name) { fail error.conflict("A tree has that name.", code: "taken") }
    state.trees.insert(new.name, Tree {})
    Created(TreeView { name: new.name, version: 0 }).respond()
  })
}

fn list(_: SignedIn<Text>, request: Request, paging: Paging) -> TreeList {
  database.read(request, state => {
    page = state.trees.all()
      .page(paging.from, paging.limit, (name, tree) => { TreeView { name, version: tree.version } })

    TreeList { trees: page.items, next: page.next }
  })
}
