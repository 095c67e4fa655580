// Works out what a merge would do, from two listings and the choices. Nothing here uses the store.
part proofs/planning

import json { Json }
import ./choices { Choice, Choices, Ruling }
import ./clashes { Clash, Content }
import ./collisions { collides }
import ./destinations { Destinations }
import ./listings { Listing }
import ./paths { covers }

// What some of the claims take for granted of the two listings.
pub spec fn are_two_trees(source: Listing, target: Listing) -> Bool {
  source.is_tree()
    and target.is_tree()
    and source.name != target.name
    and not source.name.has('/')
    and not target.name.has('/')
}

pub type Outcome = moved | identical | renamed | displaced | skipped
pub Outcome is Json

// What becomes of one source item. `to` is its path in the target, or none if it's skipped.
pub data Step { content: Content, outcome: Outcome, to: Text?, governed_by: Ruling? }

pub data Plan {
  steps: Map<Text, Step>,      // by path in the source
  set_aside: Map<Text, Text>,  // The target's items that give way, from old path to new.
}

// How many source files have each outcome.
pub data Tally { moved: Int, identical: Int, renamed: Int, displaced: Int, skipped: Int }
pub Tally is Json

pub spec fn Tally.count_of(self, outcome: Outcome) -> Int {
  match outcome {
    :moved => @moved
    :identical => @identical
    :renamed => @renamed
    :displaced => @displaced
    :skipped => @skipped
  }
}

pub fn Plan.tally(self) -> Tally {
  claim result.moved + result.identical + result.renamed + result.displaced + result.skipped
    == @steps.count((_, step) => step.content is :file(_))

  claim every outcome: Outcome {
    result.count_of(outcome)
      == @steps.count((_, step) => step.content != :folder and step.outcome == outcome)
  }

  Tally {
    moved: @count_files(:moved),
    identical: @count_files(:identical),
    renamed: @count_files(:renamed),
    displaced: @count_files(:displaced),
    skipped: @count_files(:skipped),
  }
}

fn Plan.count_files(self, outcome: Outcome) -> Int {
  @steps.count((_, step) => step.content is :file(_) and step.outcome == outcome)
}

// How many items the target would have, counting the folders that are made along the way.
pub fn Plan.size_afterward(self, target: Listing) -> Int {
  var all = Set.of(target.items.keys().filter(path => not @set_aside.has(path)))
  for to in @steps.filter_map((_, step) => step.to) + @set_aside.values() {
    var path: Str = to
    while not all.has(path) {
      all.add(path)
      path = paths.parent(path) else break
    }
  }

  all.size
}

// There's a conflict at `path`, and no choice covers it.
pub data Undecided { path: Text }

// The source's item at `path` can't land where it's been sent.
pub data Collision { path: Text }

// What a source item finds in the target. `at` is the path of the item that's in its way, which is
// its landing path, or else that of a file where it needs a folder. With `old_link`, no item is in
// its way, but its landing path leads to another file.
type Encounter = free | twin | conflict(at: Text) | old_link

// Whether the target has something else where the item at `path` lands, or has a file where that
// needs a folder, or has a link there that a file would take over.
pub spec fn conflicts(source: Listing, target: Listing, path: Str, content: Content) -> Bool {
  lands_at = source.landing(path)
  if target.items.get(lands_at) is some(theirs) { return theirs != content }
  (content != :folder and links_to_another_file(source, target, path))
    or any at, theirs in target.items { theirs != :folder and covers(at, lands_at) }
}

// Whether the source's item at `path` lands on a link in the target, to any file but itself.
pub spec fn links_to_another_file(source: Listing, target: Listing, path: Str) -> Bool {
  target.file_links.get(source.landing(path)) is some(place)
    and not (place.0 == source.name and place.1 == path)
}

// Whether it's the target's item at `at` that stops `content` from being put at `path`.
pub spec fn is_in_the_way(target: Listing, at: Str, path: Str, content: Content) -> Bool {
  theirs = target.items.get(at) else return false
  if at == path { theirs != content } else { theirs != :folder and covers(at, path) }
}

fn clash_at(source: Listing, target: Listing, path: Str, content: Content) -> Clash? {
  lands_at = source.landing(path)
  is_linked_elsewhere = clashes.leads_elsewhere(target.file_links.get(lands_at), source.name, path)
  clashes.classify(content, target.items.get(lands_at), is_linked_elsewhere)
}

fn encounter(source: Listing, target: Listing, path: Str, content: Content) -> Encounter {
  spec there = source.landing(path)
  claim (result is :conflict(_) | :old_link) == conflicts(source, target, path, content)
  claim if result is :old_link {
    content != :folder and not target.items.has(there) and every at, theirs in target.items {
      if covers(at, there) { theirs == :folder }
    }
  }

  claim (result is :twin) == (content != :folder and target.items.get(there) == content)
  claim if result is :conflict(at) and target.items.has(there) { at == there }
  claim if result is :conflict(at) { is_in_the_way(target, at, there, content) }
  claim every at: Text {
    if target.is_tree() and is_in_the_way(target, at, there, content) { result == :conflict(at) }
  }

  (clash, lands_at) = (clash_at(source, target, path, content), source.landing(path))
  if target.items.has(lands_at) {
    if clash is none { return :free }
    return if clash == :identical { :twin } else { :conflict(lands_at) }
  }

  if target.file_above(lands_at) is some(at) { return :conflict(at) }
  if clash == :old_link { :old_link } else { :free }
}

table outcome_of(met: Encounter, choice: Choice?) -> Outcome? {
  _                         | some(:skip)          => :skipped
  :free                     | _                    => :moved
  :twin                     | _                    => :identical
  :conflict(_) or :old_link | some(:prefer_source) => :moved
  :conflict(_) or :old_link | some(:prefer_target) => :displaced
  :conflict(_) or :old_link | some(:keep_both)     => :renamed
  :conflict(_) or :old_link | none                 => none
}

// Whether `step` is what its governing choice asks for.
pub spec fn obeys(step: Step, path: Str, source: Listing, target: Listing) -> Bool {
  (choice, lands_at) = (step.governed_by?.choice, source.landing(path))
  in_conflict = conflicts(source, target, path, step.content)
  is_twin = step.content != :folder and target.items.get(lands_at) == step.content
  match step.outcome {
    :skipped => choice == :skip and step.to is none
    :identical => choice != :skip and is_twin and step.to == lands_at
    :renamed => choice == :keep_both and in_conflict and step.to is not none
    :displaced => choice == :prefer_target and in_conflict and step.to is not none
    :moved => step.to == lands_at
      and if in_conflict { choice == :prefer_source } else { choice != :skip and not is_twin }
  }
}

// Whether the target's item at `at` is in the way of something that's moved.
pub spec fn is_beaten(target: Listing, steps: Map<Text, Step>, at: Str) -> Bool {
  any _, step in steps {
    step.outcome == :moved and step.to is some(to) and is_in_the_way(target, at, to, step.content)
  }
}

// Whether neither tree has `name`, and no old path of the target's or landing path is at or below
// it.
pub spec fn is_new(source: Listing, target: Listing, name: Str) -> Bool {
  name != ""
    and not source.items.has(name)
    and not target.items.has(name)
    and (every path in target.old_paths { not covers(name, path) })
    and every path, _ in source.items { not covers(name, source.landing(path)) }
}

pub spec fn holds_a_landing_path(source: Listing, folder: Str) -> Bool {
  any path, _ in source.items {
    covers(folder, source.landing(path)) and folder != source.landing(path)
  }
}

// Whether `path` is new, and isn't below a file of the target's, and each folder above it is new
// too unless it's there to hold a landing path.
pub spec fn is_free(source: Listing, target: Listing, path: Str) -> Bool {
  is_new(source, target, path) and every branch: Text {
    if covers(branch, path) {
      target.items.get(branch) is not some(:file(_))
        and (branch == "" or is_new(source, target, branch) or holds_a_landing_path(source, branch))
    }
  }
}

pub spec fn Plan.makes_up_free_paths(self, source: Listing, target: Listing) -> Bool {
  opaque
  (every _, to in @set_aside { is_free(source, target, to) }) and every _, step in @steps {
    if step.outcome is :renamed | :displaced { step.to is some(to) and is_free(source, target, to) }
  }
}

// The path that an item's new one is made from.
pub spec fn course(source: Listing, path: Str, step: Step) -> Str {
  if step.outcome == :displaced { path } else { source.landing(path) }
}

// Whether an item ends up at or below another only if it was there before or has been sent there,
// or the other ends up at the root. Nothing else is given a file's path, or is put below one.
pub spec fn Plan.keeps_items_apart(self, source: Listing) -> Bool {
  opaque
  ours = every a, first in @steps {
    every b, second in @steps {
      if first.to is some(a_to) and second.to is some(b_to) and covers(a_to, b_to) {
        covers(course(source, a, first), course(source, b, second))
          and (first.content == :folder or a == b)
      }
    }
  }

  theirs = every a, a_to in @set_aside {
    every b, b_to in @set_aside {
      if covers(a_to, b_to) { covers(a, b) }
    }
  }

  ours and theirs and every _, step in @steps {
    every _, aside in @set_aside {
      if step.to is some(to) {
        not covers(aside, to) and (to == "" or not covers(to, aside))
      }
    }
  }
}

// Whether the item at `path` keeps its place inside `folder`, if it's in it and shares its fate.
pub spec fn goes_along(source: Listing, folder: Str, above: Step, path: Str, step: Step) -> Bool {
  (top, below) = (course(source, folder, above), course(source, path, step))
  folder_to = above.to else return true
  if not covers(top, below) or step.outcome != above.outcome { return true }
  step.to is some(to) and paths.is_rebased(below, top, folder_to, to)
}

// Whether what's in a folder goes along with it, in the source and among what's set aside.
pub spec fn Plan.keeps_folders_together(self, source: Listing) -> Bool {
  opaque
  ours = every folder, above in @steps {
    every path, step in @steps { goes_along(source, folder, above, path, step) }
  }

  ours and every folder, folder_to in @set_aside {
    every path, to in @set_aside {
      if covers(folder, path) { to == folder_to + path[folder.size..] }
    }
  }
}

pub fn plan(source: Listing, target: Listing, chosen: Choices) -> Plan {
  // Every source item has exactly one step, which follows the choice that was made closest to it.
  claim if succeeds {
    every path: Text { result.steps.get(path)?.content == source.items.get(path) }
  }

  claim if succeeds {
    every path, step in result.steps {
      step.governed_by == choices.governing(chosen, path) and obeys(step, path, source, target)
    }
  }

  // A collision is refused first, and takes a destination.
  claim if source.is_tree() {
    (fails Collision(_)) == any path, _ in source.items { collides(source, target, chosen, path) }
  }

  claim if fails Collision(found) {
    collides(source, target, chosen, found.path) and not source.landings.is_empty()
  }

  // The plan never guesses, and is never refused for any other reason.
  claim (fails Collision(_))
    or fails == any path, content in source.items {
      conflicts(source, target, path, content) and choices.governing(chosen, path) is none
    }

  // Whoever follows a link gets the same file as before, unless the manager preferred the one that
  // takes its path. A renamed or displaced file's path is made up, which is covered below.
  claim if succeeds {
    every path, step in result.steps {
      if step.content != :folder
          and step.outcome is :moved | :identical
          and links_to_another_file(source, target, path)
          and target.items.get(source.landing(path)) is not some(:file(_)) {
        choices.governing(chosen, path)?.choice == :prefer_source
      }
    }
  }

  // Nothing of the target's is disturbed unless the manager has preferred the source somewhere.
  claim if succeeds and not result.set_aside.is_empty() {
    any _, choice in chosen { choice == :prefer_source }
  }

  // A file that's moved never lands on something of the target's.
  claim if succeeds {
    every path, step in result.steps {
      if step.outcome == :moved
          and step.content != :folder
          and target.items.has(source.landing(path)) {
        result.set_aside.has(source.landing(path))
      }
    }
  }

  // Nor does a folder land on a file, or anything below one. What's in the way is set aside with
  // all that's in it, and nothing else is.
  claim if succeeds and target.is_tree() {
    every theirs: Text {
      result.set_aside.has(theirs)
        == (target.items.has(theirs)
          and any at: Text { covers(at, theirs) and is_beaten(target, result.steps, at) })
    }
  }

  // The new paths are free and distinct, and what's in a folder goes along with it.
  claim if succeeds and are_two_trees(source, target) {
    result.makes_up_free_paths(source, target)
      and result.keeps_items_apart(source)
      and result.keeps_folders_together(source)
  }

  if collisions.find(source, target, chosen) is some(path) { fail Collision { path } }
  var names = Names { reserved: paths_to_avoid(source, target) }
  var steps = Map<Text, Step>(), overruled = Set<Text>()
  losers = names.reserve(source, target, "Displaced", "")
  for path, content in source.items {
    invariant every done, step in steps {
      step.governed_by == choices.governing(chosen, done) and obeys(step, done, source, target)
    }

    invariant every done, step in steps {
      if step.outcome == :moved
          and step.content != :folder
          and target.items.has(source.landing(done)) {
        overruled.has(source.landing(done))
      }
    }

    invariant every done: Text {
      steps.get(done)?.content == if _rest.has(done) { none } else { source.items.get(done) }
    }

    invariant overruled.is_empty() or any _, choice in chosen { choice == :prefer_source }
    invariant every at in overruled { is_beaten(target, steps, at) }
    invariant every done, step in steps {
      every at: Text {
        if target.is_tree()
            and step.outcome == :moved
            and is_in_the_way(target, at, source.landing(done), step.content) {
          overruled.has(at)
        }
      }
    }

    invariant if are_two_trees(source, target) { names.is_sound(source, target, losers) }
    invariant every done, step in steps {
      if are_two_trees(source, target) { is_named_by(names, losers, source, target, done, step) }
    }

    (governed_by, lands_at) = (choices.governing(chosen, path), source.landing(path))
    met = encounter(source, target, path, content)
    outcome = outcome_of(met, governed_by?.choice) else fail Undecided { path }
    to: Text? = match (outcome, met) {
      (:skipped, _) => none
      (:displaced, _) => paths.rebase(path, "", "{losers}/{source.name}")
      (:renamed, :conflict(at)) => {
        is_file = content != :folder and at == lands_at
        names.renamed(source, target, at, is_file) + lands_at[at.size..]
      }
      (:renamed, :old_link) => names.renamed(source, target, lands_at, is_file: true)
      else => lands_at
    }

    if outcome == :moved and met is :conflict(at) { overruled.add(at) }
    spec earlier = steps
    steps[path] = Step { content, outcome, to, governed_by }
    prove every done, step in earlier { steps.get(done) == step }
    prove every at: Text {
      if is_beaten(target, earlier, at) { is_beaten(target, steps, at) }
    }

    prove steps.get(path) is some(step) and step.outcome == outcome and step.content == content
    prove if outcome == :moved and met is :conflict(at) { is_beaten(target, steps, at) }
  }

  made = Plan { steps, set_aside: set_aside(target, overruled, "{losers}/{target.name}") }
  prove every path, step in made.steps {
    if step.to is not none { collisions.is_leaving(source, chosen, path) }
  }

  prove every a, first in made.steps {
    every b, second in made.steps {
      if source.is_tree() { lands_clear(source, a, first, b, second) }
    }
  }

  prove if are_two_trees(source, target) { not is_beaten(target, made.steps, "") }
  prove if are_two_trees(source, target) {
    made.makes_up_free_paths(source, target)
      and made.keeps_items_apart(source)
      and made.keeps_folders_together(source)
  } by {
    new_paths_are_sound(made, names, losers, source, target)
  }

  made
}

// Unless there's a collision, a plan is refused just when the list of clashes has one that's
// undecided. That list leaves out what's inside a folder that meets a file, but a choice for the
// folder covers it.
pub proof fn refused_just_when_a_clash_is_undecided(
  source: Listing,
  target: Listing,
  chosen: Choices,
  sent: Destinations,
) {
  require source.is_tree(), source.follows(sent)
  require every path, _ in source.landings { not path.starts_with("/") }
  claim (plan(source, target, chosen) fails Collision(_))
    or (plan(source, target, chosen) fails _) == has_undecided_clash(source, target, chosen)

  prove every path, content in source.items {
    if conflicts(source, target, path, content)
        and choices.governing(chosen, path) is none
        and not collides(source, target, chosen, path) {
      has_undecided_clash(source, target, chosen)
    }
  } by {
    conflict_is_listed(source, target, chosen, sent, path, content)
  }
}

pub spec fn has_undecided_clash(source: Listing, target: Listing, chosen: Choices) -> Bool {
  any path, ours in source.items {
    clash_at(source, target, path, ours) is some(clash)
      and clash.is_undecided(choices.governing(chosen, path))
  }
}

// An item that's moved or identical ends at the path that its closest destination gives, or at its
// own if it has none.
pub proof fn items_end_where_they_were_sent(
  source: Listing,
  target: Listing,
  chosen: Choices,
  sent: Destinations,
) {
  require source.follows(sent)
  claim if plan(source, target, chosen) returns made {
    every path, step in made.steps {
      if step.outcome is :moved | :identical {
        step.to is some(to) and match paths.closest(sent, path) {
          none => to == path
          some(at) => sent.get(at) is some(sent_to) and paths.is_rebased(path, at, sent_to, to)
        }
      }
    }
  }
}

// Whether the target's item at `at` can stay where it is, once `step` has put an item at `to`.
pub spec fn is_unharmed(at: Str, theirs: Content, step: Step, to: Str) -> Bool {
  if at == to {
    return theirs == step.content and (theirs == :folder or step.outcome == :identical)
  }

  (theirs == :folder or not covers(at, to)) and (step.content == :folder or not covers(to, at))
}

// Whatever the destinations, nothing that stays in the target is overwritten, and an identical
// file's twin is among what stays. `keeps_items_apart` says the same of what's moved.
pub proof fn nothing_is_overwritten(source: Listing, target: Listing, chosen: Choices) {
  require are_two_trees(source, target)
  claim if plan(source, target, chosen) returns made {
    every _, step in made.steps {
      every at, theirs in target.items {
        if step.to is some(to) {
          if made.set_aside.has(at) {
            not (step.outcome == :identical and at == to)
          } else {
            is_unharmed(at, theirs, step, to)
          }
        }
      }
    }
  }
}

// A folder that gives way takes all that's in it along.
fn set_aside(target: Listing, overruled: Set<Text>, folder: Str) -> Map<Text, Text> {
  claim every path, _ in target.items {
    if overruled.has(path) { result.has(path) }
  }

  claim if overruled.is_empty() { result.is_empty() }
  claim every path, to in result { to == "{folder}/{path}" }
  claim every path: Text {
    result.has(path) == (target.items.has(path) and any at in overruled { covers(at, path) })
  }

  var moves = Map<Text, Text>()
  for path, _ in target.items {
    if is_within_any(path, overruled) { moves[path] = "{folder}/{path}" }
  }

  moves
}

fn is_within_any(path: Str, branches: Set<Text>) -> Bool {
  claim if branches.has(path) { result }
  claim result == any branch in branches { covers(branch, path) }

  var branch = path
  while not branches.has(branch) {
    invariant every other in branches {
      if covers(other, path) { covers(other, branch) }
    }

    branch = paths.parent(branch) else return false
  }

  true
}

// Returns what a made-up name has to avoid, besides the items of both trees.
fn paths_to_avoid(source: Listing, target: Listing) -> Set<Text> {
  claim every branch: Text {
    result.has(branch)
      == ((any path in target.old_paths { covers(branch, path) })
        or any _, landing in source.landings { covers(branch, landing.path) })
  }

  var taken = copy target.old_paths
  for _, landing in source.landings { taken.add(landing.path) }
  prove every path in target.old_paths { taken.has(path) }
  prove every _, landing in source.landings { taken.has(landing.path) }
  prove every path in taken {
    target.old_paths.has(path) or any _, landing in source.landings { landing.path == path }
  }

  paths.with_folders_above(taken)
}

// `reserved` has the paths that a plan has made up, and those at or above an old path or a landing
// path. `renames` has a new path for each landing path whose item is kept beside the target's, so
// that everything in a renamed folder stays together.
type Names { reserved: Set<Text>, renames: Map<Text, Text> = Map() }

// Returns `stem` and `ending` as a path that nothing else has, with a number between if need be.
fn Names.reserve(edit self, source: Listing, target: Listing, stem: Str, ending: Str) -> Text {
  claim not source.items.has(result) and not target.items.has(result)
  claim not (old @reserved).has(result) and identical(@renames, old @renames)
  claim every path: Text {
    @reserved.has(path) == (path == result or (old @reserved).has(path))
  }

  claim result.starts_with(stem)
  claim if not ending.has('/') { has_no_slash_from(result, stem.size) }

  var path = stem + ending, number = 1
  while source.items.has(path) or target.items.has(path) or @reserved.has(path) {
    number += 1
    path = "{stem} {number}{ending}"
  }

  @reserved.add(path)
  path
}

// Turns "plan.txt" into "plan (from sales).txt".
fn Names.renamed(edit self, source: Listing, target: Listing, path: Str, is_file: Bool) -> Text {
  claim @renames.get(path) == result
  claim every other, known in old @renames { @renames.get(other) == known }
  claim every losers: Text {
    if (old self).is_sound(source, target, losers) and not source.name.has('/') {
      @is_sound(source, target, losers)
    }
  }

  if @renames.get(path) is some(known) { return known }
  extension = if is_file { paths.extension(path) } else { "" }
  stem = path[..path.size - extension.size]
  new_path = @reserve(source, target, "{stem} (from {source.name}", "){extension}")

  // The label has no slash, so the item stays in its folder.
  prove if not source.name.has('/') { is_beside(new_path, path) }

  @renames[path] = new_path
  new_path
}
