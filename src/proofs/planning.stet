// Why the paths that a plan makes up are sound. Each is at or below a new name, which is the folder
// for losers or a renamed item's. No landing path is at or below a new name, and all that's above
// it holds one, so no new name is inside another, and nothing else lands inside one.
part of planning

spec fn has_no_slash_from(path: Str, start: Int) -> Bool {
  every i in 0..path.size { i < start or path[i] != '/' }
}

// Whether every folder above `new` is above `path` too.
spec fn is_beside(new: Str, path: Str) -> Bool {
  every branch: Text {
    if covers(branch, new) and branch != new and branch != "" {
      covers(branch, path) and branch != path
    }
  }
}

spec fn Names.is_sound(self, source: Listing, target: Listing, losers: Str) -> Bool {
  opaque
  @reserved.has(losers)
    and is_new(source, target, losers)
    and has_no_slash_from(losers, 0)
    and (every path in target.old_paths {
      every branch: Text {
        if covers(branch, path) { @reserved.has(branch) }
      }
    })
    and (every path, _ in source.items {
      every branch: Text {
        if covers(branch, source.landing(path)) {
          @reserved.has(branch) or source.items.has(branch)
        }
      }
    })
    and every path, new in @renames {
      @reserved.has(new)
        and new != losers
        and is_new(source, target, new)
        and is_beside(new, path)
        and every other, other_new in @renames { other == path or other_new != new }
    }
}

// Whether `step` has the path that `names` gives it.
spec fn is_named_by(
  names: Names,
  losers: Str,
  source: Listing,
  target: Listing,
  path: Str,
  step: Step,
) -> Bool {
  to = step.to else return step.outcome == :skipped
  lands_at = source.landing(path)
  match step.outcome {
    :displaced => if path == "" {
      to == "{losers}/{source.name}"
    } else {
      to == "{losers}/{source.name}/{path}"
    }
    :renamed => match encounter(source, target, path, step.content) {
      :conflict(at) => is_in_the_way(target, at, lands_at, step.content)
        and names.renames.get(at) is some(new)
        and to == new + lands_at[at.size..]
      :old_link => names.renames.get(lands_at) == to
      :free | :twin => false
    }
    :moved | :identical => to == lands_at
    :skipped => false
  }
}

// ## One step, and two

spec fn is_sound_step(
  names: Names,
  losers: Str,
  source: Listing,
  target: Listing,
  path: Str,
  step: Step,
) -> Bool {
  are_two_trees(source, target)
    and names.is_sound(source, target, losers)
    and source.items.get(path) == step.content
    and is_named_by(names, losers, source, target, path, step)
}

// Whether the first item is no file that's in the second one's way, unless one of them is skipped.
spec fn lands_clear(source: Listing, a: Str, first: Step, b: Str, second: Step) -> Bool {
  first.to is none
    or second.to is none
    or first.content == :folder
    or (source.landing(a) != "" and (a == b or not covers(source.landing(a), source.landing(b))))
}

// Whether `name` is new, and all that's above it but perhaps the root holds a landing path, and is
// no file in the target.
spec fn is_graft(source: Listing, target: Listing, name: Str) -> Bool {
  is_new(source, target, name) and every branch: Text {
    if covers(branch, name) and branch != name and branch != "" {
      holds_a_landing_path(source, branch) and target.items.get(branch) is not some(:file(_))
    }
  }
}

// The new name that a step's item goes to or below, if it's renamed or displaced.
spec fn graft_of(
  names: Names,
  losers: Str,
  source: Listing,
  target: Listing,
  path: Str,
  step: Step,
) -> Text {
  renamed = match encounter(source, target, path, step.content) {
    :conflict(at) => names.renames.get(at)
    else => names.renames.get(source.landing(path))
  }

  if step.outcome == :renamed and renamed is some(new) { new } else { losers }
}

proof fn below_a_graft_is_free(source: Listing, target: Listing, graft: Str, path: Str) {
  require are_two_trees(source, target), is_graft(source, target, graft), covers(graft, path)
  claim is_free(source, target, path)
}

proof fn step_is_grafted(
  names: Names,
  losers: Str,
  source: Listing,
  target: Listing,
  path: Str,
  step: Step,
) {
  require is_sound_step(names, losers, source, target, path, step)

  spec graft = graft_of(names, losers, source, target, path, step)
  claim if step.outcome is :renamed | :displaced {
    is_graft(source, target, graft)
      and is_beside(graft, source.landing(path))
      and step.to is some(to)
      and covers(graft, to)
      and is_free(source, target, to)
  }

  to = step.to else return
  if step.outcome is not :renamed | :displaced { return }
  prove is_beside(graft, source.landing(path))

  below_a_graft_is_free(source, target, graft, to)
}

proof fn steps_stay_apart(
  names: Names,
  losers: Str,
  source: Listing,
  target: Listing,
  a: Str,
  first: Step,
  b: Str,
  second: Step,
) {
  require is_sound_step(names, losers, source, target, a, first)
  require is_sound_step(names, losers, source, target, b, second)
  require lands_clear(source, a, first, b, second)
  claim if first.to is some(a_to) and second.to is some(b_to) and covers(a_to, b_to) {
    covers(course(source, a, first), course(source, b, second))
      and (first.content == :folder or a == b)
  }

  a_to = first.to else return
  b_to = second.to else return
  if not covers(a_to, b_to) { return }
  a_graft = graft_of(names, losers, source, target, a, first)
  b_graft = graft_of(names, losers, source, target, b, second)
  step_is_grafted(names, losers, source, target, a, first)
  step_is_grafted(names, losers, source, target, b, second)
  if first.outcome is :moved | :identical { return }

  // Both grafts are at or above `b_to`, and no graft is inside another, so they're the same one.
  prove second.outcome is :renamed | :displaced
  prove a_graft == b_graft
  prove first.outcome == second.outcome
  if first.outcome == :displaced {
    prove covers(a, b)
  } else {
    prove covers(source.landing(a), source.landing(b))
  }
}

proof fn steps_stay_together(
  names: Names,
  losers: Str,
  source: Listing,
  target: Listing,
  a: Str,
  first: Step,
  b: Str,
  second: Step,
) {
  require is_sound_step(names, losers, source, target, a, first)
  require is_sound_step(names, losers, source, target, b, second)
  require lands_clear(source, a, first, b, second), a != b or first == second
  claim goes_along(source, a, first, b, second)
}

proof fn step_avoids_set_aside(
  names: Names,
  losers: Str,
  source: Listing,
  target: Listing,
  path: Str,
  step: Step,
  theirs: Str,
  aside: Str,
) {
  require is_sound_step(names, losers, source, target, path, step)
  require aside == "{losers}/{target.name}/{theirs}"
  claim if step.to is some(to) {
    not covers(aside, to) and (to == "" or not covers(to, aside))
  }

  step_is_grafted(names, losers, source, target, path, step)
}

// ## A whole plan

proof fn new_paths_are_sound(
  made: Plan,
  names: Names,
  losers: Str,
  source: Listing,
  target: Listing,
) {
  require are_two_trees(source, target), names.is_sound(source, target, losers)
  require every path, step in made.steps {
    source.items.get(path) == step.content
      and is_named_by(names, losers, source, target, path, step)
  }

  require every path, to in made.set_aside { to == "{losers}/{target.name}/{path}" }
  require not made.set_aside.has("")
  require every a, first in made.steps {
    every b, second in made.steps { lands_clear(source, a, first, b, second) }
  }

  claim made.makes_up_free_paths(source, target)
  claim made.keeps_items_apart(source)
  claim made.keeps_folders_together(source)

  prove every path, step in made.steps {
    if step.outcome is :renamed | :displaced { step.to is some(to) and is_free(source, target, to) }
  } by {
    step_is_grafted(names, losers, source, target, path, step)
  }

  prove every a, first in made.steps {
    every b, second in made.steps {
      if first.to is some(a_to) and second.to is some(b_to) and covers(a_to, b_to) {
        covers(course(source, a, first), course(source, b, second))
          and (first.content == :folder or a == b)
      }
    }
  } by {
    steps_stay_apart(names, losers, source, target, a, first, b, second)
  }

  prove every a, first in made.steps {
    every b, second in made.steps { goes_along(source, a, first, b, second) }
  } by {
    steps_stay_together(names, losers, source, target, a, first, b, second)
  }

  prove every path, step in made.steps {
    every theirs, aside in made.set_aside {
      if step.to is some(to) {
        not covers(aside, to) and (to == "" or not covers(to, aside))
      }
    }
  } by {
    step_avoids_set_aside(names, losers, source, target, path, step, theirs, aside)
  }
}

// ## Conflicts and the list of clashes

// Returns the size of the folder above `path` that lands at `at`, which is above `landed`.
spec fn origin_of(path: Str, from: Str, to: Str, landed: Str, at: Str) -> Int {
  if at == to { from.size } else { path.size - (landed.size - at.size) }
}

proof fn folders_land_above(path: Str, from: Str, to: Str, landed: Str, at: Str) {
  require paths.is_rebased(path, from, to, landed), covers(to, at), covers(at, landed), at != landed
  require not path.starts_with("/")

  spec end = origin_of(path, from, to, landed, at)
  claim 0 <= end < path.size
    and (end == 0 or path[end] == '/')
    and covers(path[..end], path)
    and paths.is_rebased(path[..end], from, to, at)
}

// A conflict is either listed, or is below a folder that's listed as meeting a file.
proof fn conflict_is_listed(
  source: Listing,
  target: Listing,
  chosen: Choices,
  sent: Destinations,
  path: Str,
  content: Content,
) {
  require source.is_tree(), source.follows(sent), source.items.get(path) == content
  require conflicts(source, target, path, content), choices.governing(chosen, path) is none
  require not collides(source, target, chosen, path)
  require not (source.landings.has(path) and path.starts_with("/"))
  claim has_undecided_clash(source, target, chosen)

  if clash_at(source, target, path, content) is not none { return }
  lands_at = source.landing(path)
  at = target.file_above(lands_at) else return
  prove destinations.is_landing(sent, path, source.landings.get(path))
  if paths.closest(sent, path) is some(from) and source.landings.get(path) is some(landing) {
    folders_land_above(path, from, landing.sent_to, lands_at, at)
    folder = path[..origin_of(path, from, landing.sent_to, lands_at, at)]
    prove source.items.get(folder) == :folder
    prove paths.closest(sent, folder) == from
    folder_is_listed(source, target, chosen, path, folder)
  } else {
    prove source.items.get(at) == :folder
    prove paths.closest(sent, at) is none
    prove source.landing(at) == at
    folder_is_listed(source, target, chosen, path, at)
  }
}

proof fn folder_is_listed(
  source: Listing,
  target: Listing,
  chosen: Choices,
  path: Str,
  folder: Str,
) {
  require covers(folder, path), choices.governing(chosen, path) is none
  require source.items.get(folder) == :folder
  require target.items.get(source.landing(folder)) is some(:file(_))
  claim has_undecided_clash(source, target, chosen)
}
