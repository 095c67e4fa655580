// The rules on when a merge may be applied, and what it has to do. Those about its old paths are
// in links.stet.
part of state

// Whether `holds` is true of each merge that the change applies, given its id and its new row.
fn all_applied_merges(before: State, after: State, holds: fn(Str, Merge) -> Bool) -> Bool {
  after.merges.all_changes(before.merges, (id, _, now) => {
    merge = now else return true
    merge.applied_at is none or holds(id, merge)
  })
}

fn applies_a_merge(before: State, after: State) -> Bool {
  not all_applied_merges(before, after, (_, _) => false)
}

fn applies_only_current_previews(before: State, after: State) -> Bool {
  all_applied_merges(before, after, (id, _) => {
    before.merges.get(id) is some(open) and before.has_current_preview(open)
  })
}

// The routes use `basis_of`. This spells the test out, so that one slip can't fool both.
fn State.has_current_preview(self, merge: Merge) -> Bool {
  basis = merge.preview?.basis else return false
  basis.source == @trees.get(merge.source)?.version
    and basis.target == @trees.get(merge.target)?.version
    and basis.wishes == merge.wishes_version
}

fn merges_lose_nothing(before: State, after: State, is_applying: Bool) -> Bool {
  not is_applying or after.items.all_old_rows(before.items, item => {
    after.locate(item.id) is some((_, found)) and found.content() == item.content()
  })
}

fn merges_are_as_previewed(before: State, after: State) -> Bool {
  all_applied_merges(before, after, (id, merge) => {
    auditing.is_as_previewed(before, after, id, merge)
  })
}

fn arrivals_are_noted(before: State, after: State, is_applying: Bool) -> Bool {
  latest = after.merges_applied
  latest == before.merges_applied + (if is_applying { 1 } else { 0 })
    and after.arrivals.all_changes(before.arrivals, (_, _, number) => number == latest)
    and (not is_applying or after.items.all_changes(before.items, ((tree, path), _, now) => {
      now?.kind() != :file or after.arrivals.get(arrival_key(tree, path)) == latest
    }))
}
