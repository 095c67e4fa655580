// What the claims on a plan mean, and the rules that follow from them. No code here is run.
part of planning

// What some of the claims take for granted of the two listings.
pub spec fn are_two_trees(source: Listing, target: Listing) -> Bool {
  source.is_tree()
    and target.is_tree()
    and source.name != target.name
    and not source.name.has('/')
    and not target.name.has('/')
}

// ## Outcomes

// Whether the target has something else where the item at `path` lands, or has a file where that
// needs a folder, or has a link there that a file would take over.
pub spec fn conflicts(source: Listing, target: Listing, path: Str, content: Content) -> Bool {
  lands_at = source.landing(path)
  if target.items.get(lands_at) is some(theirs) { return theirs != content }
  (content != :folder and links_to_another_file(source, target, path))
    or any at, theirs in target.items { theirs != :folder and covers(at, lands_at) }
}

// Whether the source's item at `path` lands on a link in the target, to any file but itself.
pub spec fn links_to_another_file(source: Listing, target: Listing, path: Str) -> Bool {
  target.file_links.get(source.landing(path)) is some(place)
    and not (place.0 == source.name and place.1 == path)
}

// Whether `step` is what its governing choice asks for.
pub spec fn obeys(step: Step, path: Str, source: Listing, target: Listing) -> Bool {
  (choice, lands_at) = (step.governed_by?.choice, source.landing(path))
  in_conflict = conflicts(source, target, path, step.content)
  is_twin = step.content != :folder and target.items.get(lands_at) == step.content
  match step.outcome {
    :skipped => choice == :skip and step.to is none
    :identical => choice != :skip and is_twin and step.to == lands_at
    :renamed => choice == :keep_both and in_conflict and step.to is not none
    :displaced => choice == :prefer_target and in_conflict and step.to is not none
    :moved => step.to == lands_at
      and if in_conflict { choice == :prefer_source } else { choice != :skip and not is_twin }
  }
}

pub spec fn Tally.count_of(self, outcome: Outcome) -> Int {
  match outcome {
    :moved => @moved
    :identical => @identical
    :renamed => @renamed
    :displaced => @displaced
    :skipped => @skipped
  }
}

// An item that's moved or identical ends at the path that its closest destination gives, or at its
// own if it has none.
pub proof fn items_end_where_they_were_sent(
  source: Listing,
  target: Listing,
  chosen: Choices,
  sent: Destinations,
) {
  require source.follows(sent)
  claim if plan(source, target, chosen) returns made {
    every path, step in made.steps {
      if step.outcome is :moved | :identical {
        step.to is some(to) and match paths.closest(sent, path) {
          none => to == path
          some(at) => sent.get(at) is some(sent_to) and paths.is_rebased(path, at, sent_to, to)
        }
      }
    }
  }
}

// ## Refusals

pub spec fn has_undecided_clash(source: Listing, target: Listing, chosen: Choices) -> Bool {
  any path, ours in source.items {
    clash_at(source, target, path, ours) is some(clash)
      and clash.is_undecided(choices.governing(chosen, path))
  }
}

// Unless there's a collision, a plan is refused just when the list of clashes has one that's
// undecided. That list leaves out what's inside a folder that meets a file, but a choice for the
// folder covers it.
pub proof fn refused_just_when_a_clash_is_undecided(
  source: Listing,
  target: Listing,
  chosen: Choices,
  sent: Destinations,
) {
  require source.is_tree(), source.follows(sent)
  require every path, _ in source.landings { not path.starts_with("/") }
  claim (plan(source, target, chosen) fails Collision(_))
    or (plan(source, target, chosen) fails _) == has_undecided_clash(source, target, chosen)

  prove every path, content in source.items {
    if conflicts(source, target, path, content)
        and choices.governing(chosen, path) is none
        and not collides(source, target, chosen, path) {
      has_undecided_clash(source, target, chosen)
    }
  } by {
    conflict_is_listed(source, target, chosen, sent, path, content)
  }
}

// ## The target's items

// Whether it's the target's item at `at` that stops `content` from being put at `path`.
pub spec fn is_in_the_way(target: Listing, at: Str, path: Str, content: Content) -> Bool {
  theirs = target.items.get(at) else return false
  if at == path { theirs != content } else { theirs != :folder and covers(at, path) }
}

// Whether the target's item at `at` is in the way of something that's moved.
pub spec fn is_beaten(target: Listing, steps: Map<Text, Step>, at: Str) -> Bool {
  any _, step in steps {
    step.outcome == :moved and step.to is some(to) and is_in_the_way(target, at, to, step.content)
  }
}

// Whether the target's item at `at` can stay where it is, once `step` has put an item at `to`.
pub spec fn is_unharmed(at: Str, theirs: Content, step: Step, to: Str) -> Bool {
  if at == to {
    return theirs == step.content and (theirs == :folder or step.outcome == :identical)
  }

  (theirs == :folder or not covers(at, to)) and (step.content == :folder or not covers(to, at))
}

// Whatever the destinations, nothing that stays in the target is overwritten, and an identical
// file's twin is among what stays. `keeps_items_apart` says the same of what's moved.
pub proof fn nothing_is_overwritten(source: Listing, target: Listing, chosen: Choices) {
  require are_two_trees(source, target)
  claim if plan(source, target, chosen) returns made {
    every _, step in made.steps {
      every at, theirs in target.items {
        if step.to is some(to) {
          if made.set_aside.has(at) {
            not (step.outcome == :identical and at == to)
          } else {
            is_unharmed(at, theirs, step, to)
          }
        }
      }
    }
  }
}

// ## New paths

// Whether neither tree has `name`, and no old path of the target's or landing path is at or below
// it.
pub spec fn is_new(source: Listing, target: Listing, name: Str) -> Bool {
  name != ""
    and not source.items.has(name)
    and not target.items.has(name)
    and (every path in target.old_paths { not covers(name, path) })
    and every path, _ in source.items { not covers(name, source.landing(path)) }
}

pub spec fn holds_a_landing_path(source: Listing, folder: Str) -> Bool {
  any path, _ in source.items {
    covers(folder, source.landing(path)) and folder != source.landing(path)
  }
}

// Whether `path` is new, and isn't below a file of the target's, and each folder above it is new
// too unless it's there to hold a landing path.
pub spec fn is_free(source: Listing, target: Listing, path: Str) -> Bool {
  is_new(source, target, path) and every branch: Text {
    if covers(branch, path) {
      target.items.get(branch) is not some(:file(_))
        and (branch == "" or is_new(source, target, branch) or holds_a_landing_path(source, branch))
    }
  }
}

pub spec fn Plan.makes_up_free_paths(self, source: Listing, target: Listing) -> Bool {
  opaque
  (every _, to in @set_aside { is_free(source, target, to) }) and every _, step in @steps {
    if step.outcome is :renamed | :displaced { step.to is some(to) and is_free(source, target, to) }
  }
}

// The path that an item's new one is made from.
pub spec fn course(source: Listing, path: Str, step: Step) -> Str {
  if step.outcome == :displaced { path } else { source.landing(path) }
}

// Whether an item ends up at or below another only if it was there before or has been sent there,
// or the other ends up at the root. Nothing else is given a file's path, or is put below one.
pub spec fn Plan.keeps_items_apart(self, source: Listing) -> Bool {
  opaque
  ours = every a, first in @steps {
    every b, second in @steps {
      if first.to is some(a_to) and second.to is some(b_to) and covers(a_to, b_to) {
        covers(course(source, a, first), course(source, b, second))
          and (first.content == :folder or a == b)
      }
    }
  }

  theirs = every a, a_to in @set_aside {
    every b, b_to in @set_aside {
      if covers(a_to, b_to) { covers(a, b) }
    }
  }

  ours and theirs and every _, step in @steps {
    every _, aside in @set_aside {
      if step.to is some(to) {
        not covers(aside, to) and (to == "" or not covers(to, aside))
      }
    }
  }
}

// Whether the item at `path` keeps its place inside `folder`, if it's in it and shares its fate.
pub spec fn goes_along(source: Listing, folder: Str, above: Step, path: Str, step: Step) -> Bool {
  (top, below) = (course(source, folder, above), course(source, path, step))
  folder_to = above.to else return true
  if not covers(top, below) or step.outcome != above.outcome { return true }
  step.to is some(to) and paths.is_rebased(below, top, folder_to, to)
}

// Whether what's in a folder goes along with it, in the source and among what's set aside.
pub spec fn Plan.keeps_folders_together(self, source: Listing) -> Bool {
  opaque
  ours = every folder, above in @steps {
    every path, step in @steps { goes_along(source, folder, above, path, step) }
  }

  ours and every folder, folder_to in @set_aside {
    every path, to in @set_aside {
      if covers(folder, path) { to == folder_to + path[folder.size..] }
    }
  }
}
