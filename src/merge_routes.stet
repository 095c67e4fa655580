// The routes by which a manager merges two trees. Members can follow along.
import json { Json }
import server/http { Created, Reply, Request, Response, Rest, SignedIn, Staff }
import server/verbs { Verbs }
import ./applying
import ./choices { Choice, Ruling }
import ./comparing { ClashFilter, ClashList, CopyList }
import ./destinations { Destination }
import ./merges
import ./paging { Paging }
import ./pausing
import ./planning { Outcome, Tally }
import ./previews
import ./request_paths { check_path, path_in }
import ./state { database, Kind, Merge, State, TreeName }

pub fn add_routes(edit router: http.Router<Text>) {
  router.write("POST /merges", propose)
  router.read("GET /merges", list)
  router.read("GET /merges/:id", show)
  router.read("GET /merges/:id/clashes", list_clashes)
  router.read("GET /merges/:id/copies", list_copies)
  router.read("GET /merges/:id/choices", list_choices)
  router.write("PUT /merges/:id/choices/*", choose)
  router.write("DELETE /merges/:id/choices/*", clear_choice)
  router.read("GET /merges/:id/destinations", list_destinations)
  router.write("PUT /merges/:id/destinations/*", send)
  router.write("DELETE /merges/:id/destinations/*", clear_destination)
  router.read("GET /merges/:id/previews/:preview/items", list_steps)
  router.read("GET /merges/:id/previews/:preview/set-aside", list_set_aside)

  // Each of these is one change, which may touch every item of two full trees. Other writers wait
  // for it, but only a manager can ask.
  router.with(http.Options { time_limit: 2m, cpu: 60s, memory: 4 << 30 }, group => {
    group.write("POST /merges/:id/previews", make_preview)
    group.write("POST /merges/:id/previews/:preview/apply", apply)
    group.write("DELETE /merges/:id", withdraw)
  })
}

// ## Proposals

data Proposal is Json { source: TreeName, target: TreeName }

data PreviewView is Json {
  id: Text,
  is_stale: Bool,
  source_files: Tally,
  target_items_set_aside: Int,
}

data MergeView is Json {
  id: Text,
  source: Text,
  target: Text,
  proposed_at: Moment,
  preview: PreviewView?,
  applied_at: Moment?,
}

data MergeList is Json { merges: List<MergeView>, next: Text? }

fn merge_view(state: State, id: Str) -> MergeView {
  merge = merges.find(state, id)
  preview = merge.preview.map(made => PreviewView {
    id: made.id,
    is_stale: merge.applied_at is none and made.basis != state.basis_of(merge),
    source_files: made.source_files,
    target_items_set_aside: made.target_items_set_aside,
  })

  MergeView {
    id,
    source: merge.source,
    target: merge.target,
    proposed_at: merge.proposed_at,
    preview,
    applied_at: merge.applied_at,
  }
}

fn propose(caller: Staff<Text>, request: Request, proposal: Proposal) -> Response {
  pausing.wait_for_turn()
  database.write(request, caller, (state, tx) => {
    id = tx.new_id()
    merge = Merge { source: proposal.source, target: proposal.target, proposed_at: tx.now }
    merges.propose(edit state, id, merge)
    Created(merge_view(state, id)).respond()
  })
}

fn list(_: SignedIn<Text>, request: Request, paging: Paging) -> MergeList {
  database.read(request, state => {
    page = state.merges.all().page(paging.from, paging.limit, (id, _) => merge_view(state, id))
    MergeList { merges: page.items, next: page.next }
  })
}

fn show(_: SignedIn<Text>, id: Str) -> MergeView { merge_view(database.state(), id) }

fn withdraw(caller: Staff<Text>, request: Request, id: Str) -> Response {
  pausing.wait_for_turn()
  database.write(request, caller, (state, _) => {
    merges.withdraw(edit state, id)
    http.empty(204)
  })
}

// ## Clashes and copies

fn list_clashes(
  _: SignedIn<Text>,
  request: Request,
  id: Str,
  filter: ClashFilter,
  paging: Paging,
) -> ClashList {
  database.read(request, state => comparing.list_clashes(state, id, filter, paging))
}

fn list_copies(_: SignedIn<Text>, request: Request, id: Str, paging: Paging) -> CopyList {
  database.read(request, state => comparing.list_copies(state, id, paging))
}

// ## Choices

data NewChoice is Json { choice: Choice }
data ChoiceList is Json { choices: List<Ruling>, next: Text? }

fn choose(caller: Staff<Text>, request: Request, id: Str, rest: Rest, new: NewChoice) -> Response {
  path = path_in(rest)
  pausing.wait_for_turn()
  database.write(request, caller, (state, _) => {
    merges.choose(edit state, id, path, new.choice)
    http.empty(204)
  })
}

fn clear_choice(caller: Staff<Text>, request: Request, id: Str, rest: Rest) -> Response {
  path = path_in(rest)
  pausing.wait_for_turn()
  database.write(request, caller, (state, _) => {
    merges.clear_choice(edit state, id, path)
    http.empty(204)
  })
}

fn list_choices(_: SignedIn<Text>, request: Request, id: Str, paging: Paging) -> ChoiceList {
  database.read(request, state => {
    _ = merges.find(state, id)
    rows = state.choices.all().under(id)
    page = rows.page(paging.from, paging.limit, ((_, at), choice) => Ruling { at, choice })
    ChoiceList { choices: page.items, next: page.next }
  })
}

// ## Destinations

data NewDestination is Json { to: Text }
data DestinationList is Json { destinations: List<Destination>, next: Text? }

fn send(
  caller: Staff<Text>,
  request: Request,
  id: Str,
  rest: Rest,
  new: NewDestination,
) -> Response {
  path = path_in(rest)
  check_path(new.to)
  pausing.wait_for_turn()
  database.write(request, caller, (state, _) => {
    merges.send(edit state, id, path, new.to)
    http.empty(204)
  })
}

fn clear_destination(caller: Staff<Text>, request: Request, id: Str, rest: Rest) -> Response {
  path = path_in(rest)
  pausing.wait_for_turn()
  database.write(request, caller, (state, _) => {
    merges.clear_destination(edit state, id, path)
    http.empty(204)
  })
}

fn list_destinations(
  _: SignedIn<Text>,
  request: Request,
  id: Str,
  paging: Paging,
) -> DestinationList {
  database.read(request, state => {
    _ = merges.find(state, id)
    rows = state.destinations.all().under(id)
    page = rows.page(paging.from, paging.limit, ((_, at), to) => Destination { at, to })
    DestinationList { destinations: page.items, next: page.next }
  })
}

// ## Previews

fn make_preview(caller: Staff<Text>, request: Request, id: Str) -> Response {
  draft = database.read(request, state => previews.draft(state, id))
  pausing.wait_for_turn()
  database.write(request, caller, (state, tx) => {
    previews.save(edit state, id, tx.new_id(), draft)
    Created(merge_view(state, id)).respond()
  })
}

// With the longest paths, this many take about 2 s to apply.
const max_items_without_pause = 10_000

fn apply(caller: Staff<Text>, request: Request, id: Str, preview: Str) -> Response {
  size = database.read(request, state => previews.item_count(state, id))
  if size > max_items_without_pause {
    return pausing.with_others_waiting(() => apply_now(caller, request, id, preview))
  }

  pausing.wait_for_turn()
  apply_now(caller, request, id, preview)
}

fn apply_now(caller: Staff<Text>, request: Request, id: Str, preview: Str) -> Response {
  database.write(request, caller, (state, tx) => {
    applying.apply(edit state, id, preview, tx.now)
    http.json_of(200, merge_view(state, id))
  })
}

data StepFilter is http.Query { outcome: Outcome? = none }
data StepView is Json { path: Text, kind: Kind, outcome: Outcome, to: Text?, governed_by: Ruling? }
data StepList is Json { items: List<StepView>, next: Text? }

fn list_steps(
  _: SignedIn<Text>,
  request: Request,
  id: Str,
  preview: Str,
  filter: StepFilter,
  paging: Paging,
) -> StepList {
  database.read(request, state => {
    _ = previews.find(state, id, preview)
    page = state.steps.all().under(id).page(paging.from, paging.limit, ((_, path), step) => {
      if filter.outcome is some(wanted) and step.outcome != wanted { return none }
      kind: Kind = if step.content == :folder { :folder } else { :file }
      StepView { path, kind, outcome: step.outcome, to: step.to, governed_by: step.governed_by }
    })

    StepList { items: page.items, next: page.next }
  })
}

data MoveView is Json { path: Text, to: Text }
data MoveList is Json { items: List<MoveView>, next: Text? }

fn list_set_aside(
  _: SignedIn<Text>,
  request: Request,
  id: Str,
  preview: Str,
  paging: Paging,
) -> MoveList {
  database.read(request, state => {
    _ = previews.find(state, id, preview)
    rows = state.set_aside.all().under(id)
    page = rows.page(paging.from, paging.limit, ((_, path), to) => MoveView { path, to })
    MoveList { items: page.items, next: page.next }
  })
}
