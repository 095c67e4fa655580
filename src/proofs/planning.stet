// Why the paths that a plan makes up are sound. Each is at or below a new name, which is the folder
// for losers or a renamed item's. Neither tree has a new name, and the source has all that's above
// it, so no new name is inside another, and nothing that was there before is inside one.
part of planning

spec fn has_no_slash_from(path: Str, start: Int) -> Bool {
  every i in 0..path.size { i < start or path[i] != '/' }
}

// Whether every folder above `new` is above `path` too.
spec fn is_beside(new: Str, path: Str) -> Bool {
  every branch: Text {
    if covers(branch, new) and branch != new and branch != "" {
      covers(branch, path) and branch != path
    }
  }
}

spec fn Names.is_sound(self, source: Listing, target: Listing, losers: Str) -> Bool {
  opaque
  @reserved.has(losers)
    and is_new(source, target, losers)
    and has_no_slash_from(losers, 0)
    and (every path in target.old_paths {
      every branch: Text {
        if covers(branch, path) { @reserved.has(branch) }
      }
    })
    and every path, new in @renames {
      @reserved.has(new)
        and new != losers
        and is_new(source, target, new)
        and is_beside(new, path)
        and every other, other_new in @renames { other == path or other_new != new }
    }
}

// Whether `step` has the path that `names` gives it.
spec fn is_named_by(
  names: Names,
  losers: Str,
  source: Listing,
  target: Listing,
  path: Str,
  step: Step,
) -> Bool {
  to = step.to else return step.outcome == :skipped
  match step.outcome {
    :displaced => path != "" and to == "{losers}/{source.name}/{path}"
    :renamed => match encounter(source, target, path, step.content) {
      :conflict(at) => is_in_the_way(target, at, path, step.content)
        and names.renames.get(at) is some(new)
        and to == new + path[at.size..]
      :old_link => names.renames.get(path) == to
      :free | :twin => false
    }
    :moved | :identical => to == path
    :skipped => false
  }
}

// ## Paths

proof fn branches_nest(a: Str, b: Str, path: Str) {
  claim if covers(a, b) and covers(b, path) { covers(a, path) }
  claim if covers(a, path) and covers(b, path) { covers(a, b) or covers(b, a) }
}

proof fn folders_reach_up(listing: Listing, branch: Str, path: Str) {
  require every item, _ in listing.items {
    listing.items.get(paths.parent(item) else "") == :folder
  }

  require listing.items.has(path), covers(branch, path), branch != path
  decreases path.size
  claim listing.items.get(branch) == :folder

  if paths.parent(path) is some(parent) and parent != branch {
    folders_reach_up(listing, branch, parent)
  }
}

// ## One step, and two

spec fn is_sound_step(
  names: Names,
  losers: Str,
  source: Listing,
  target: Listing,
  path: Str,
  step: Step,
) -> Bool {
  are_two_trees(source, target)
    and names.is_sound(source, target, losers)
    and source.items.get(path) == step.content
    and is_named_by(names, losers, source, target, path, step)
}

// Whether `name` is new, and all that's above it but perhaps the root is a folder in the source,
// and no file in the target.
spec fn is_graft(source: Listing, target: Listing, name: Str) -> Bool {
  is_new(source, target, name) and every branch: Text {
    if covers(branch, name) and branch != name and branch != "" {
      source.items.get(branch) == :folder and target.items.get(branch) is not some(:file(_))
    }
  }
}

// The new name that a step's item goes to or below, if it's renamed or displaced.
spec fn graft_of(
  names: Names,
  losers: Str,
  source: Listing,
  target: Listing,
  path: Str,
  step: Step,
) -> Text {
  renamed = match encounter(source, target, path, step.content) {
    :conflict(at) => names.renames.get(at)
    else => names.renames.get(path)
  }

  if step.outcome == :renamed and renamed is some(new) { new } else { losers }
}

proof fn below_a_graft_is_free(source: Listing, target: Listing, graft: Str, path: Str) {
  require are_two_trees(source, target), is_graft(source, target, graft), covers(graft, path)
  claim is_free(source, target, path)
}

proof fn step_is_grafted(
  names: Names,
  losers: Str,
  source: Listing,
  target: Listing,
  path: Str,
  step: Step,
) {
  require is_sound_step(names, losers, source, target, path, step)

  spec graft = graft_of(names, losers, source, target, path, step)
  claim if step.outcome is :renamed | :displaced {
    is_graft(source, target, graft)
      and is_beside(graft, path)
      and step.to is some(to)
      and covers(graft, to)
      and is_free(source, target, to)
  }

  to = step.to else return
  if step.outcome == :displaced { below_a_graft_is_free(source, target, graft, to) }
}

proof fn steps_stay_apart(
  names: Names,
  losers: Str,
  source: Listing,
  target: Listing,
  a: Str,
  first: Step,
  b: Str,
  second: Step,
) {
  require is_sound_step(names, losers, source, target, a, first)
  require is_sound_step(names, losers, source, target, b, second)
  claim if first.to is some(a_to) and second.to is some(b_to) and covers(a_to, b_to) {
    covers(a, b)
  }

  a_to = first.to else return
  b_to = second.to else return
  if not covers(a_to, b_to) { return }
  a_graft = graft_of(names, losers, source, target, a, first)
  b_graft = graft_of(names, losers, source, target, b, second)
  step_is_grafted(names, losers, source, target, a, first)
  step_is_grafted(names, losers, source, target, b, second)
  if first.outcome is :moved | :identical { return }

  // Both grafts are at or above `b_to`, and no graft is inside another, so they're the same one.
  prove second.outcome is :renamed | :displaced
  branches_nest(a_graft, a_to, b_to)
  branches_nest(a_graft, b_graft, b_to)
  prove first.outcome == second.outcome
}

proof fn step_avoids_set_aside(
  names: Names,
  losers: Str,
  source: Listing,
  target: Listing,
  path: Str,
  step: Step,
  theirs: Str,
  aside: Str,
) {
  require is_sound_step(names, losers, source, target, path, step)
  require aside == "{losers}/{target.name}/{theirs}"
  claim if step.to is some(to) {
    not covers(aside, to) and (to == "" or not covers(to, aside))
  }

  step_is_grafted(names, losers, source, target, path, step)
}

// ## A whole plan

proof fn new_paths_are_sound(
  made: Plan,
  names: Names,
  losers: Str,
  source: Listing,
  target: Listing,
) {
  require are_two_trees(source, target), names.is_sound(source, target, losers)
  require every path, step in made.steps {
    source.items.get(path) == step.content
      and is_named_by(names, losers, source, target, path, step)
  }

  require every path, to in made.set_aside { to == "{losers}/{target.name}/{path}" }
  require not made.set_aside.has("")
  claim made.makes_up_free_paths(source, target)
  claim made.keeps_items_apart(source)
  claim made.keeps_folders_together(source)

  prove every path, step in made.steps {
    if step.outcome is :renamed | :displaced { step.to is some(to) and is_free(source, target, to) }
  } by {
    step_is_grafted(names, losers, source, target, path, step)
  }

  prove every a, first in made.steps {
    every b, second in made.steps {
      if first.to is some(a_to) and second.to is some(b_to) and covers(a_to, b_to) { covers(a, b) }
    }
  } by {
    steps_stay_apart(names, losers, source, target, a, first, b, second)
  }

  prove every a, first in made.steps {
    every b, second in made.steps {
      if covers(a, b) and first.outcome == second.outcome and first.to is some(a_to) {
        second.to is some(b_to) and b_to == a_to + b[a.size..]
      }
    }
  }

  prove every path, step in made.steps {
    every theirs, aside in made.set_aside {
      if step.to is some(to) {
        not covers(aside, to) and (to == "" or not covers(to, aside))
      }
    }
  } by {
    step_avoids_set_aside(names, losers, source, target, path, step, theirs, aside)
  }
}
