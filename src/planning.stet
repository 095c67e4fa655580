// Works out what a merge would do, from two listings and the choices. Nothing here uses the store.
part planning/counting, planning/naming, planning/spec, proofs/planning

import json { Json }
import ./choices { Choice, Choices, Ruling }
import ./clashes { Clash, Content }
import ./collisions { collides }
import ./destinations { Destinations }
import ./listings { Listing }
import ./paths { covers }

pub type Outcome = moved | identical | renamed | displaced | skipped
pub Outcome is Json

// What becomes of one source item. `to` is its path in the target, or none if it's skipped.
pub data Step { content: Content, outcome: Outcome, to: Text?, governed_by: Ruling? }

pub data Plan {
  steps: Map<Text, Step>,      // by path in the source
  set_aside: Map<Text, Text>,  // The target's items that give way, from old path to new.
}

// There's a conflict at `path`, and no choice covers it.
pub data Undecided { path: Text }

// The source's item at `path` can't land where it's been sent.
pub data Collision { path: Text }

// What a source item finds in the target. `at` is the path of the item that's in its way, which is
// its landing path, or else that of a file where it needs a folder. With `old_link`, no item is in
// its way, but its landing path leads to another file.
type Encounter = free | twin | conflict(at: Text) | old_link

fn clash_at(source: Listing, target: Listing, path: Str, content: Content) -> Clash? {
  lands_at = source.landing(path)
  is_linked_elsewhere = clashes.leads_elsewhere(target.file_links.get(lands_at), source.name, path)
  clashes.classify(content, target.items.get(lands_at), is_linked_elsewhere)
}

fn encounter(source: Listing, target: Listing, path: Str, content: Content) -> Encounter {
  spec there = source.landing(path)
  claim (result is :conflict(_) | :old_link) == conflicts(source, target, path, content)
  claim if result is :old_link {
    content != :folder and not target.items.has(there) and every at, theirs in target.items {
      if covers(at, there) { theirs == :folder }
    }
  }

  claim (result is :twin) == (content != :folder and target.items.get(there) == content)
  claim if result is :conflict(at) and target.items.has(there) { at == there }
  claim if result is :conflict(at) { is_in_the_way(target, at, there, content) }
  claim every at: Text {
    if target.is_tree() and is_in_the_way(target, at, there, content) { result == :conflict(at) }
  }

  (clash, lands_at) = (clash_at(source, target, path, content), source.landing(path))
  if target.items.has(lands_at) {
    if clash is none { return :free }
    return if clash == :identical { :twin } else { :conflict(lands_at) }
  }

  if target.file_above(lands_at) is some(at) { return :conflict(at) }
  if clash == :old_link { :old_link } else { :free }
}

table outcome_of(met: Encounter, choice: Choice?) -> Outcome? {
  _                         | some(:skip)          => :skipped
  :free                     | _                    => :moved
  :twin                     | _                    => :identical
  :conflict(_) or :old_link | some(:prefer_source) => :moved
  :conflict(_) or :old_link | some(:prefer_target) => :displaced
  :conflict(_) or :old_link | some(:keep_both)     => :renamed
  :conflict(_) or :old_link | none                 => none
}

pub fn plan(source: Listing, target: Listing, chosen: Choices) -> Plan {
  // Every source item has exactly one step, which follows the choice that was made closest to it.
  claim if succeeds {
    every path: Text { result.steps.get(path)?.content == source.items.get(path) }
  }

  claim if succeeds {
    every path, step in result.steps {
      step.governed_by == choices.governing(chosen, path) and obeys(step, path, source, target)
    }
  }

  // A collision is refused first, and takes a destination.
  claim if source.is_tree() {
    (fails Collision(_)) == any path, _ in source.items { collides(source, target, chosen, path) }
  }

  claim if fails Collision(found) {
    collides(source, target, chosen, found.path) and not source.landings.is_empty()
  }

  // The plan never guesses, and is never refused for any other reason.
  claim (fails Collision(_))
    or fails == any path, content in source.items {
      conflicts(source, target, path, content) and choices.governing(chosen, path) is none
    }

  // Whoever follows a link gets the same file as before, unless the manager preferred the one that
  // takes its path. A renamed or displaced file's path is made up, which is covered below.
  claim if succeeds {
    every path, step in result.steps {
      if step.content != :folder
          and step.outcome is :moved | :identical
          and links_to_another_file(source, target, path)
          and target.items.get(source.landing(path)) is not some(:file(_)) {
        choices.governing(chosen, path)?.choice == :prefer_source
      }
    }
  }

  // What's in the way of a moved item is set aside with all that's in it, and nothing else is.
  claim if succeeds and target.is_tree() {
    every theirs: Text {
      result.set_aside.has(theirs)
        == (target.items.has(theirs)
          and any at: Text { covers(at, theirs) and is_beaten(target, result.steps, at) })
    }
  }

  // The next two follow from that for a tree, but hold of any target. Nothing of its own is
  // disturbed unless the manager has preferred the source somewhere.
  claim if succeeds and not result.set_aside.is_empty() {
    any _, choice in chosen { choice == :prefer_source }
  }

  // A file that's moved never lands on something of the target's.
  claim if succeeds {
    every path, step in result.steps {
      if step.outcome == :moved
          and step.content != :folder
          and target.items.has(source.landing(path)) {
        result.set_aside.has(source.landing(path))
      }
    }
  }

  // The new paths are free and distinct, and what's in a folder goes along with it.
  claim if succeeds and are_two_trees(source, target) {
    result.makes_up_free_paths(source, target)
      and result.keeps_items_apart(source)
      and result.keeps_folders_together(source)
  }

  if collisions.find(source, target, chosen) is some(path) { fail Collision { path } }
  var names = Names { reserved: paths_to_avoid(source, target) }
  var steps = Map<Text, Step>(), overruled = Set<Text>()
  losers = names.reserve(source, target, "Displaced", "")
  for path, content in source.items {
    invariant every done, step in steps {
      step.governed_by == choices.governing(chosen, done) and obeys(step, done, source, target)
    }

    invariant every done, step in steps {
      if step.outcome == :moved
          and step.content != :folder
          and target.items.has(source.landing(done)) {
        overruled.has(source.landing(done))
      }
    }

    invariant every done: Text {
      steps.get(done)?.content == if _rest.has(done) { none } else { source.items.get(done) }
    }

    invariant overruled.is_empty() or any _, choice in chosen { choice == :prefer_source }
    invariant every at in overruled { is_beaten(target, steps, at) }
    invariant every done, step in steps {
      every at: Text {
        if target.is_tree()
            and step.outcome == :moved
            and is_in_the_way(target, at, source.landing(done), step.content) {
          overruled.has(at)
        }
      }
    }

    invariant if are_two_trees(source, target) { names.is_sound(source, target, losers) }
    invariant every done, step in steps {
      if are_two_trees(source, target) { is_named_by(names, losers, source, target, done, step) }
    }

    (governed_by, lands_at) = (choices.governing(chosen, path), source.landing(path))
    met = encounter(source, target, path, content)
    outcome = outcome_of(met, governed_by?.choice) else fail Undecided { path }
    to: Text? = match (outcome, met) {
      (:skipped, _) => none
      (:displaced, _) => paths.rebase(path, "", "{losers}/{source.name}")
      (:renamed, :conflict(at)) => {
        is_file = content != :folder and at == lands_at
        names.renamed(source, target, at, is_file) + lands_at[at.size..]
      }
      (:renamed, :old_link) => names.renamed(source, target, lands_at, is_file: true)
      else => lands_at
    }

    if outcome == :moved and met is :conflict(at) { overruled.add(at) }
    spec earlier = steps
    steps[path] = Step { content, outcome, to, governed_by }
    prove every done, step in earlier { steps.get(done) == step }
    prove every at: Text {
      if is_beaten(target, earlier, at) { is_beaten(target, steps, at) }
    }

    prove steps.get(path) is some(step) and step.outcome == outcome and step.content == content
    prove if outcome == :moved and met is :conflict(at) { is_beaten(target, steps, at) }
  }

  made = Plan { steps, set_aside: set_aside(target, overruled, "{losers}/{target.name}") }
  prove every path, step in made.steps {
    if step.to is not none { collisions.is_leaving(source, chosen, path) }
  }

  prove every a, first in made.steps {
    every b, second in made.steps {
      if source.is_tree() { lands_clear(source, a, first, b, second) }
    }
  }

  prove if are_two_trees(source, target) { not is_beaten(target, made.steps, "") }
  prove if are_two_trees(source, target) {
    made.makes_up_free_paths(source, target)
      and made.keeps_items_apart(source)
      and made.keeps_folders_together(source)
  } by {
    new_paths_are_sound(made, names, losers, source, target)
  }

  made
}

// A folder that gives way takes all that's in it along.
fn set_aside(target: Listing, overruled: Set<Text>, folder: Str) -> Map<Text, Text> {
  claim every path, to in result { to == "{folder}/{path}" }
  claim every path: Text {
    result.has(path) == (target.items.has(path) and any at in overruled { covers(at, path) })
  }

  var moves = Map<Text, Text>()
  for path, _ in target.items {
    if is_within_any(path, overruled) { moves[path] = "{folder}/{path}" }
  }

  moves
}

fn is_within_any(path: Str, branches: Set<Text>) -> Bool {
  claim result == any branch in branches { covers(branch, path) }

  var branch = path
  while not branches.has(branch) {
    invariant every other in branches {
      if covers(other, path) { covers(other, branch) }
    }

    branch = paths.parent(branch) else return false
  }

  true
}
