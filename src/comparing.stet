// Lists how a merge's two trees compare as they are now, a page at a time.
import json { Json }
import server/http
import ./choices { Choice, Ruling }
import ./clashes { Clash }
import ./destinations
import ./file_views { FileView, file_view }
import ./finding
import ./merges
import ./paging { Paging }
import ./state { State }
import ./trail { Trail }

// ## Clashes

pub data ClashFilter { kind: Clash? = none, undecided: Bool = false }
pub ClashFilter is http.Query

pub data PlaceView { tree: Text, path: Text }
pub PlaceView is Json

// `source` and `target` are left out for a side that has no file, and `governed_by` if no choice
// covers the path. Only an `old_link` has `leads_to`.
pub data ClashView {
  path: Text,
  lands_at: Text,
  kind: Clash,
  source: FileView?,
  target: FileView?,
  leads_to: PlaceView?,
  governed_by: Ruling?,
}

pub ClashView is Json

pub data ClashList { clashes: List<ClashView>, next: Text? }
pub ClashList is Json

pub fn list_clashes(state: State, id: Str, filter: ClashFilter, paging: Paging) -> ClashList {
  merge = merges.find_open(state, id)
  var chosen = Trail<Choice>(), sent = Trail<Text>()
  rows = state.items.all().under(merge.source)
  page = rows.page(paging.from, paging.limit, ((_, path), ours) => {
    sent.move_to(state.destinations, id, path)
    lands_at = destinations.landing_path(sent.rows, path)
    theirs = state.items.get((merge.target, lands_at))
    link = if theirs is none {
      finding.moved_to(state, merge.target, lands_at, :file)
    } else {
      none
    }

    is_linked_elsewhere = clashes.leads_elsewhere(link, merge.source, path)
    kind = try clashes.classify(ours.content(), theirs?.content(), is_linked_elsewhere)
    if filter.kind is some(wanted) and kind != wanted { return none }
    chosen.move_to(state.choices, id, path)
    governed_by = choices.governing(chosen.rows, path)
    if filter.undecided and not kind.is_undecided(governed_by) { return none }
    ClashView {
      path,
      lands_at,
      kind,
      source: file_view(ours),
      target: if theirs is some(item) { file_view(item) } else { none },
      leads_to: link.map(((tree, to)) => PlaceView { tree, path: to }),
      governed_by,
    }
  })

  ClashList { clashes: page.items, next: page.next }
}

// ## Copies

pub data CopyView { path: Text, copy_at: Text }
pub CopyView is Json

pub data CopyList { copies: List<CopyView>, next: Text? }
pub CopyList is Json

// Lists the source's files that the target has too, but not where they'd land.
pub fn list_copies(state: State, id: Str, paging: Paging) -> CopyList {
  merge = merges.find_open(state, id)
  firsts = first_files(state, merge.target)
  var sent = Trail<Text>()
  rows = state.items.all().under(merge.source)
  page = rows.page(paging.from, paging.limit, ((_, path), ours) => {
    first = try firsts.get(try ours.upload?.file.sha256)
    sent.move_to(state.destinations, id, path)
    theirs = state.items.get((merge.target, destinations.landing_path(sent.rows, path)))
    if theirs?.content() == ours.content() { return none }
    ((_, copy_at), _) = state.locate(first) else panic("the target has that file")
    CopyView { path, copy_at }
  })

  CopyList { copies: page.items, next: page.next }
}

// Returns the id of the first file with each SHA-256, in the order of paths. Empty files are left
// out. Ids take far less memory than a full tree's paths would.
fn first_files(state: State, tree: Str) -> Map<Text, Int> {
  var ids = Map<Text, Int>()
  for row in state.items.all().under(tree) {
    item = row.value()
    if item.upload is some(upload) and upload.file.blob.size > 0 {
      _ = ids.get_or_insert(upload.file.sha256, item.id)
    }
  }

  ids
}
