// The rules that keep an old path leading to its item.
part of state

fn moves_leave_links(before: State, after: State, is_applying: Bool) -> Bool {
  if not is_applying { return true }
  after.items.all_changes(before.items, ((tree, path), earlier, _) => {
    item = earlier else return true
    after.old_paths.get((tree, path, item.kind().name)) == item.id
  })
}

// An old path's row is rewritten only as a later item leaves that path.
fn links_are_not_rewritten(before: State, after: State) -> Bool {
  after.joined.all_old_rows(before.joined, _ => false)
    and after.old_paths.all_changes(before.old_paths, ((tree, path, kind), _, id) => {
      item = before.items.get((tree, path)) else return false
      item.kind().name == kind and (id is none or id == item.id)
    })
}

fn only_merges_take_paths(before: State, after: State, is_applying: Bool) -> Bool {
  if is_applying { return true }
  after.joined.all_changes(before.joined, (id, _, into) => {
    into == before.heir_of(id) and after.items.find(it => it.id, id) is none
  })
    and after.items.all_changes(before.items, (place, _, now) => {
      item = now else return true
      before.may_hold(place, item)
    })
}

fn heirs_inherit(before: State, after: State, is_applying: Bool) -> Bool {
  after.left_behind.all_changes(before.left_behind, (id, _, into) => {
    if into is none { after.items.find(it => it.id, id) is none } else { is_applying }
  })
    and (is_applying or after.items.all_changes(before.items, ((tree, path), earlier, now) => {
      (some(folder), none) = (earlier, now) else return true
      heir = before.heir_of(folder.id) else return true
      after.joined.get(folder.id) == heir
        and after.old_paths.get((tree, path, Kind.folder.name)) == folder.id
    }))
}

fn made_up_names_are_free(before: State, after: State) -> Bool {
  all_applied_merges(before, after, (id, merge) => {
    given = auditing.given_paths(before, id, merge)
    after.items.all_changes(before.items, (place, _, arrived) => {
      item = arrived else return true
      given.has(place.1) or before.may_hold(place, item)
    })
  })
}

fn takeovers_are_chosen(before: State, after: State) -> Bool {
  all_applied_merges(before, after, (id, merge) => {
    after.items.all_changes(before.items, (place, _, arrived) => {
      item = arrived else return true
      item.is_folder()
        or not before.leads_to_another_file(place, item)
        or before.choice_for(id, merge, item) == :prefer_source
    })
  })
}

// Whether `place` is this item's own, or leads to no item at all.
fn State.may_hold(self, place: Place, item: Item) -> Bool {
  if @items.get(place) is some(holder) { return holder.id == item.id }
  id = @old_paths.get((place.0, place.1, item.kind().name)) else return true
  @locate(id) is none
}

// Returns the id that a folder which stayed behind is to join, if that leads to another folder.
fn State.heir_of(self, id: Int) -> Int? {
  into = try @left_behind.get(id)
  (_, found) = try @locate(into)
  if found.id == id { none } else { into }
}

fn State.leads_to_another_file(self, place: Place, file: Item) -> Bool {
  id = @old_paths.get((place.0, place.1, Kind.file.name)) else return false
  @locate(id) is some((_, linked)) and linked.id != file.id
}

// Returns the choice that the preview shows for `item`, or none if that isn't the source's.
fn State.choice_for(self, id: Str, merge: Merge, item: Item) -> Choice? {
  ((tree, path), _) = try @items.find(it => it.id, item.id)
  if tree == merge.source { @steps.get((id, path))?.governed_by?.choice } else { none }
}
