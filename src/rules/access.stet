// The rules on who may change what.
part of state

fn ranks_rise(before: State, after: State, is_manager: Bool, user_id: Str) -> Bool {
  after.manager_ranks.all_changes(before.manager_ranks, (id, earlier, rank) => {
    is_manager and id == user_id and earlier is none and rank == before.manager_ranks.size() + 1
  })
}

fn only_managers_add(before: State, after: State, is_manager: Bool) -> Bool {
  is_manager or after.trees.size() == before.trees.size()
}

fn only_managers_delete(before: State, after: State, is_manager: Bool) -> Bool {
  after.trees.all_changes(before.trees, (_, _, now) => now is not none or is_manager)
}

fn only_managers_merge(before: State, after: State, is_manager: Bool) -> Bool {
  after.merges.all_changes(before.merges, (_, _, _) => is_manager)
    and after.choices.all_changes(before.choices, (_, _, _) => is_manager)
    and after.destinations.all_changes(before.destinations, (_, _, _) => is_manager)
    and after.steps.all_changes(before.steps, (_, _, _) => is_manager)
    and after.set_aside.all_changes(before.set_aside, (_, _, _) => is_manager)
}
