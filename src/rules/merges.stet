// The rules on a merge's own rows: its proposal, choices, destinations and preview.
part of state

fn applied_merges_stay(before: State, after: State) -> Bool {
  after.merges.all_old_rows(before.merges, merge => merge.applied_at is none)
    and after.choices.all_changes(before.choices, ((id, _), _, _) => not before.is_applied(id))
    and after.destinations.all_changes(before.destinations, ((id, _), _, _) => {
      not before.is_applied(id)
    })
    and after.steps.all_changes(before.steps, ((id, _), _, _) => not before.is_applied(id))
    and after.set_aside.all_changes(before.set_aside, ((id, _), _, _) => not before.is_applied(id))
}

fn State.is_applied(self, id: Str) -> Bool { @merges.get(id)?.applied_at is not none }

fn merge_versions_rise(before: State, after: State) -> Bool {
  after.choices.all_changes(before.choices, ((id, _), _, choice) => {
    after.has_counted_edit(before, id, is_removal: choice is none)
  })
    and after.destinations.all_changes(before.destinations, ((id, _), _, to) => {
      after.has_counted_edit(before, id, is_removal: to is none)
    })
}

// A merge that's gone has no version to raise, and can only lose its rows.
fn State.has_counted_edit(self, before: State, id: Str, is_removal: Bool) -> Bool {
  merge = @merges.get(id) else return is_removal
  earlier = before.merges.get(id) else return true
  merge.wishes_version > earlier.wishes_version
}

// Without this, a stale preview's versions could match again.
fn basis_never_goes_back(before: State, after: State) -> Bool {
  after.merges.all_changes(before.merges, (_, earlier, merge) => {
    (some(was), some(now)) = (earlier, merge) else return true
    now.source == was.source
      and now.target == was.target
      and now.wishes_version >= was.wishes_version
  })
}

// A manager applies a preview by its id, so that has to stand for just what they were shown.
fn previews_stay(before: State, after: State) -> Bool {
  after.merges.all_changes(before.merges, (id, earlier, merge) => {
    merge?.preview == earlier?.preview or after.has_replaced_preview(before, id)
  })
    and after.steps.all_changes(before.steps, ((id, _), _, _) => {
      after.has_replaced_preview(before, id)
    })
    and after.set_aside.all_changes(before.set_aside, ((id, _), _, _) => {
      after.has_replaced_preview(before, id)
    })
}

fn State.has_replaced_preview(self, before: State, id: Str) -> Bool {
  @merges.get(id)?.preview?.id != before.merges.get(id)?.preview?.id
}
