// A preview is a plan that's been saved, along with the versions of what it was made from.
import error
import ./finding
import ./listings { Listing }
import ./merges
import ./paths { Place }
import ./planning { Collision, Plan, Undecided }
import ./refusals
import ./state { Basis, Kind, max_items_per_tree, Merge, Preview, State }

pub data Draft { basis: Basis, plan: Plan }

// This only reads, so other writers needn't wait for it. `save` checks that it's still current.
pub fn draft(state: State, id: Str, max_items: Int = max_items_per_tree) -> Draft {
  // It's the plan for the stored trees, choices and destinations, and has their present versions.
  claim if succeeds {
    state.merges.row(id) is some(stored)
      and result.basis == state.basis_of(stored)
      and identical(
        result.plan,
        planning.plan(
          listing(state, stored.source).with_landings(merges.destinations_of(state, id)),
          listing(state, stored.target),
          merges.choices_of(state, id),
        ),
      )
  }

  merge = merges.find_open(state, id)
  source = listing(state, merge.source).with_landings(merges.destinations_of(state, id))
  target = listing(state, merge.target)
  plan = planning.plan(source, target, merges.choices_of(state, id)) catch refusal {
    fail match refusal {
      Collision(item) => refusals.conflict_at(
        "collision",
        "This item would land at the root, on or above another, or below one of the target's files.",
        merge.source,
        item.path,
      )
      Undecided(item) => refusals.conflict_at(
        "undecided",
        "No choice covers this conflict.",
        merge.source,
        item.path,
      )
    }
  }

  for path, step in plan.steps {
    if step.to is some(to) { check_fits(merge.source, path, to) }
  }

  for path, to in plan.set_aside { check_fits(merge.target, path, to) }
  if plan.size_afterward(target) > max_items {
    fail error.conflict("The target would have over {max_items} items.", code: "too_many_items")
  }

  Draft { basis: state.basis_of(merge), plan }
}

fn listing(state: State, tree: Str) -> Listing {
  claim result.name == tree and identical(result.old_paths, live_old_paths(state, tree))
  claim identical(result.file_links, file_links(state, tree))
  claim every path: Text {
    result.items.get(path) == state.items.row((tree, path))?.content()
  }

  var listed = Listing {
    name: tree,
    items: Map(),
    old_paths: live_old_paths(state, tree),
    file_links: file_links(state, tree),
  }

  for row in state.items.all().under(tree) {
    invariant every path: Text {
      listed.items.get(path)
        == if _rest.rows_left().has((tree, path)) {
          none
        } else {
          state.items.row((tree, path))?.content()
        }
    }

    listed.items[row.key().1] = row.value().content()
  }

  listed
}

fn live_old_paths(state: State, tree: Str) -> Set<Text> {
  claim every path: Text {
    every kind: Text {
      if state.old_paths.row((tree, path, kind)) is some(id) and state.locate(id) is not none {
        result.has(path)
      }
    }
  }

  var live = Set<Text>()
  for row in state.old_paths.all().under(tree) {
    invariant every path: Text {
      every kind: Text {
        if state.old_paths.row((tree, path, kind)) is some(id) and state.locate(id) is not none {
          live.has(path) or _rest.rows_left().has((tree, path, kind))
        }
      }
    }

    if state.locate(row.value()) is not none { live.add(row.key().1) }
  }

  live
}

fn file_links(state: State, tree: Str) -> Map<Text, Place> {
  claim every path: Text {
    result.get(path) == finding.moved_to(state, tree, path, :file)
  }

  var links = Map<Text, Place>()
  for row in state.old_paths.all().under(tree) {
    invariant every path: Text {
      links.get(path) == finding.moved_to(state, tree, path, :file)
        or (not links.has(path) and _rest.rows_left().has((tree, path, Kind.file.name)))
    }

    path = row.key().1
    if finding.moved_to(state, tree, path, :file) is some(place) { links[path] = place }
  }

  links
}

fn check_fits(tree: Str, path: Str, to: Str) {
  if not paths.is_within_limits(to) {
    fail refusals.conflict_at(
      "path_too_long",
      "This item's new path would be too long.",
      tree,
      path,
    )
  }
}

// The new preview takes the place of the merge's last one.
pub fn save(edit state: State, id: Str, preview_id: Str, made: Draft) {
  // What's saved is the whole of this plan, with nothing left of an earlier one.
  claim if succeeds {
    every path: Text { state.steps.row((id, path)) == made.plan.steps.get(path) }
  }

  claim if succeeds {
    every path: Text {
      state.set_aside.row((id, path)) == made.plan.set_aside.get(path)
    }
  }

  claim if succeeds {
    state.merges.row(id)?.preview is some(saved)
      and saved.id == preview_id
      and saved.basis == made.basis
      and saved.source_files == made.plan.tally()
      and saved.target_items_set_aside == made.plan.set_aside.size
  }

  var merge = merges.find_open(state, id)
  check_current(state, merge, made.basis)
  merges.discard_plan(edit state, id)
  for path, step in made.plan.steps { state.steps.insert((id, path), step) }
  for path, to in made.plan.set_aside { state.set_aside.insert((id, path), to) }
  merge.preview = Preview {
    id: preview_id,
    basis: made.basis,
    source_files: made.plan.tally(),
    target_items_set_aside: made.plan.set_aside.size,
  }

  state.merges.put(id, merge)
}

// Fails unless this is the merge's latest preview, since that's the only one that is kept.
pub fn find(state: State, id: Str, preview_id: Str) -> Preview {
  if merges.find(state, id).preview is some(preview) and preview.id == preview_id { return preview }
  fail error.conflict("That isn't this merge's latest preview.", code: "stale_preview")
}

// How many items the merge's latest preview lists, and how many folders its destinations may need.
pub fn item_count(state: State, id: Str) -> Int {
  var count = state.steps.count_under(id) + state.set_aside.count_under(id)
  for row in state.destinations.all().under(id) { count += row.value().count("/") }
  count
}

pub fn check_current(state: State, merge: Merge, basis: Basis) {
  if basis != state.basis_of(merge) {
    fail error.conflict(
      "A tree, a choice or a destination has changed. Make a new preview.",
      code: "stale_preview",
    )
  }
}
