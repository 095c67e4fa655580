// The routes by which a manager merges two trees. Members can follow along.
import json { Json }
import server/http { Created, Reply, Request, Response, Rest, SignedIn, Staff }
import server/verbs { Verbs }
import ./choices { Choice, Ruling }
import ./clashes { Clash }
import ./merges
import ./paging { Paging }
import ./state { database, Merge, TreeName }
import ./tree_routes { FileView, file_view, path_in }

pub fn add_routes(edit router: http.Router<Text>) {
  router.write("POST /merges", propose)
  router.read("GET /merges", list)
  router.read("GET /merges/:id", show)
  router.write("DELETE /merges/:id", withdraw)
  router.read("GET /merges/:id/clashes", list_clashes)
  router.read("GET /merges/:id/choices", list_choices)
  router.write("PUT /merges/:id/choices/*", choose)
  router.write("DELETE /merges/:id/choices/*", clear_choice)
}

// ## Proposals

data Proposal is Json { source: TreeName, target: TreeName }
data MergeView is Json { id: Text, source: Text, target: Text, proposed_at: Moment }
data MergeList is Json { merges: List<MergeView>, next: Text? }

fn merge_view(id: Str, merge: Merge) -> MergeView {
  MergeView { id, source: merge.source, target: merge.target, proposed_at: merge.proposed_at }
}

fn propose(caller: Staff<Text>, request: Request, proposal: Proposal) -> Response {
  database.write(request, caller, (state, tx) => {
    id = tx.new_id()
    merge = Merge { source: proposal.source, target: proposal.target, proposed_at: tx.now }
    merges.propose(edit state, id, merge)
    Created(merge_view(id, merge)).respond()
  })
}

fn list(_: SignedIn<Text>, request: Request, paging: Paging) -> MergeList {
  database.read(request, state => {
    page = state.merges.all().page(paging.from, paging.limit, (id, merge) => merge_view(id, merge))
    MergeList { merges: page.items, next: page.next }
  })
}

fn show(_: SignedIn<Text>, id: Str) -> MergeView {
  merge_view(id, merges.find(database.state(), id))
}

fn withdraw(caller: Staff<Text>, request: Request, id: Str) -> Response {
  database.write(request, caller, (state, _) => {
    merges.withdraw(edit state, id)
    http.empty(204)
  })
}

// ## Clashes

data ClashFilter is http.Query { kind: Clash? = none }

// `source` and `target` are left out for a side that has a folder, and `governed_by` if no choice
// covers the path.
data ClashView is Json {
  path: Text,
  kind: Clash,
  source: FileView?,
  target: FileView?,
  governed_by: Ruling?,
}

data ClashList is Json { clashes: List<ClashView>, next: Text? }

// This compares the trees as they are now.
fn list_clashes(
  _: SignedIn<Text>,
  request: Request,
  id: Str,
  filter: ClashFilter,
  paging: Paging,
) -> ClashList {
  database.read(request, state => {
    merge = merges.find(state, id)
    chosen = merges.choices_of(state, id)
    page = state.items.all()
      .under(merge.source)
      .page(paging.from, paging.limit, ((_, path), ours) => {
        theirs = try state.items.get((merge.target, path))
        kind = try clashes.classify(ours.content(), theirs.content())
        if filter.kind is some(wanted) and kind != wanted { return none }
        ClashView {
          path,
          kind,
          source: file_view(ours),
          target: file_view(theirs),
          governed_by: choices.governing(chosen, path),
        }
      })

    ClashList { clashes: page.items, next: page.next }
  })
}

// ## Choices

data NewChoice is Json { choice: Choice }
data ChoiceList is Json { choices: List<Ruling>, next: Text? }

fn choose(caller: Staff<Text>, request: Request, id: Str, rest: Rest, new: NewChoice) -> Response {
  path = path_in(rest)
  database.write(request, caller, (state, _) => {
    merges.choose(edit state, id, path, new.choice)
    http.empty(204)
  })
}

fn clear_choice(caller: Staff<Text>, request: Request, id: Str, rest: Rest) -> Response {
  path = path_in(rest)
  database.write(request, caller, (state, _) => {
    merges.clear_choice(edit state, id, path)
    http.empty(204)
  })
}

fn list_choices(_: SignedIn<Text>, request: Request, id: Str, paging: Paging) -> ChoiceList {
  database.read(request, state => {
    _ = merges.find(state, id)
    rows = state.choices.all().under(id)
    page = rows.page(paging.from, paging.limit, ((_, at), choice) => Ruling { at, choice })
    ChoiceList { choices: page.items, next: page.next }
  })
}
