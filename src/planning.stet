// Works out what a merge would do, from two listings and the choices. Nothing here uses the store.
part proofs/planning

import json { Json }
import ./choices { Choice, Choices, Ruling }
import ./clashes { Clash, Content }
import ./collisions { collides }
import ./destinations { Landing }
import ./paths { covers }
import ./state { Place }

// All that a plan needs to know about a tree.
pub data Listing {
  name: Text,
  items: Map<Text, Content>,             // by path
  old_paths: Set<Text> = Set(),          // those of either kind that still lead to an item
  file_links: Map<Text, Place> = Map(),  // where a request for a file is sent instead, by old path
  landings: Map<Text, Landing> = Map(),  // for each item that a destination covers, by path
}

// Returns the landing path of the source's item at `path`.
pub fn Listing.landing(self, path: Str) -> Str {
  if @landings.get(path) is some(landing) { landing.path } else { path }
}

// Returns the path of the highest file that `path` is below.
pub fn Listing.file_above(self, path: Str) -> Str? {
  claim if result is some(at) {
    @items.get(at) is some(:file(_)) and covers(at, path) and at != path
  }

  claim every at, content in @items {
    if content != :folder and covers(at, path) and at != path {
      result is some(highest) and highest.size <= at.size
    }
  }

  for end in 0..path.size {
    invariant every at, content in @items {
      if at.size < end and covers(at, path) { content == :folder }
    }

    if end > 0 and path[end] != '/' { continue }
    if @items.get(path[..end]) is some(:file(_)) { return path[..end] }
  }

  none
}

// Whether all that's above each item is listed, as a folder.
pub spec fn Listing.is_tree(self) -> Bool {
  @items.get("") is not some(:file(_)) and every path, _ in @items {
    every branch: Text {
      if covers(branch, path) and branch != path { @items.get(branch) == :folder }
    }
  }
}

// That follows from what `State.rules` checks, which is that every item but the root is in a
// folder.
pub proof fn items_in_folders_make_a_tree(listing: Listing) {
  require every path, _ in listing.items {
    listing.items.get(paths.parent(path) else "") == :folder
  }

  claim listing.is_tree()

  prove every path, _ in listing.items {
    every branch: Text {
      if covers(branch, path) and branch != path { listing.items.get(branch) == :folder }
    }
  } by {
    folders_reach_up(listing, branch, path)
  }
}

// What some of the claims take for granted of the two listings.
pub spec fn are_two_trees(source: Listing, target: Listing) -> Bool {
  source.is_tree()
    and target.is_tree()
    and source.name != target.name
    and not source.name.has('/')
    and not target.name.has('/')
}

pub type Outcome = moved | identical | renamed | displaced | skipped
pub Outcome is Json

// What becomes of one source item. `to` is its path in the target, or none if it's skipped.
pub data Step { content: Content, outcome: Outcome, to: Text?, governed_by: Ruling? }

pub data Plan {
  steps: Map<Text, Step>,      // by path in the source
  set_aside: Map<Text, Text>,  // The target's items that give way, from old path to new.
}

// How many source files have each outcome.
pub data Tally { moved: Int, identical: Int, renamed: Int, displaced: Int, skipped: Int }
pub Tally is Json

pub spec fn Tally.count_of(self, outcome: Outcome) -> Int {
  match outcome {
    :moved => @moved
    :identical => @identical
    :renamed => @renamed
    :displaced => @displaced
    :skipped => @skipped
  }
}

pub fn Plan.tally(self) -> Tally {
  claim result.moved + result.identical + result.renamed + result.displaced + result.skipped
    == @steps.count((_, step) => step.content is :file(_))

  claim every outcome: Outcome {
    result.count_of(outcome)
      == @steps.count((_, step) => step.content != :folder and step.outcome == outcome)
  }

  Tally {
    moved: @count_files(:moved),
    identical: @count_files(:identical),
    renamed: @count_files(:renamed),
    displaced: @count_files(:displaced),
    skipped: @count_files(:skipped),
  }
}

fn Plan.count_files(self, outcome: Outcome) -> Int {
  @steps.count((_, step) => step.content is :file(_) and step.outcome == outcome)
}

// How many items the target would have, counting the folders that are made along the way.
pub fn Plan.size_afterward(self, target: Listing) -> Int {
  var all = Set.of(target.items.keys().filter(path => not @set_aside.has(path)))
  for to in @steps.filter_map((_, step) => step.to) + @set_aside.values() {
    var path: Str = to
    while not all.has(path) {
      all.add(path)
      path = paths.parent(path) else break
    }
  }

  all.size
}

// There's a conflict at `path`, and no choice covers it.
pub data Undecided { path: Text }

// The source's item at `path` can't land where it's been sent.
pub data Collision { path: Text }

// What a source item finds in the target. `at` is the path of the item that's in its way, which is
// its own path, or else that of a file where it needs a folder. With `old_link`, no item is in its
// way, but its path leads to another file.
type Encounter = free | twin | conflict(at: Text) | old_link

// Whether the target has something else at `path`, or has a file where `path` needs a folder, or
// has a link there that a file would take over.
pub spec fn conflicts(source: Listing, target: Listing, path: Str, content: Content) -> Bool {
  if target.items.get(path) is some(theirs) { return theirs != content }
  (content != :folder and links_to_another_file(source, target, path))
    or any at, theirs in target.items { theirs != :folder and covers(at, path) }
}

// Whether `path` is a link in the target, to a file that isn't the source's at `path`.
pub spec fn links_to_another_file(source: Listing, target: Listing, path: Str) -> Bool {
  target.file_links.get(path) is some(place) and not (place.0 == source.name and place.1 == path)
}

// Whether it's the target's item at `at` that stops `content` from being put at `path`.
pub spec fn is_in_the_way(target: Listing, at: Str, path: Str, content: Content) -> Bool {
  theirs = target.items.get(at) else return false
  if at == path { theirs != content } else { theirs != :folder and covers(at, path) }
}

fn clash_at(source: Listing, target: Listing, path: Str, content: Content) -> Clash? {
  is_linked_elsewhere = clashes.leads_elsewhere(target.file_links.get(path), source.name, path)
  clashes.classify(content, target.items.get(path), is_linked_elsewhere)
}

fn encounter(source: Listing, target: Listing, path: Str, content: Content) -> Encounter {
  claim (result is :conflict(_) | :old_link) == conflicts(source, target, path, content)
  claim if result is :old_link {
    content != :folder and not target.items.has(path) and every at, theirs in target.items {
      if covers(at, path) { theirs == :folder }
    }
  }

  claim (result is :twin) == (content != :folder and target.items.get(path) == content)
  claim if result is :conflict(at) and target.items.has(path) { at == path }
  claim if result is :conflict(at) { is_in_the_way(target, at, path, content) }
  claim every at: Text {
    if target.is_tree() and is_in_the_way(target, at, path, content) { result == :conflict(at) }
  }

  clash = clash_at(source, target, path, content)
  if target.items.has(path) {
    if clash is none { return :free }
    return if clash == :identical { :twin } else { :conflict(path) }
  }

  if target.file_above(path) is some(at) { return :conflict(at) }
  if clash == :old_link { :old_link } else { :free }
}

table outcome_of(met: Encounter, choice: Choice?) -> Outcome? {
  _                         | some(:skip)          => :skipped
  :free                     | _                    => :moved
  :twin                     | _                    => :identical
  :conflict(_) or :old_link | some(:prefer_source) => :moved
  :conflict(_) or :old_link | some(:prefer_target) => :displaced
  :conflict(_) or :old_link | some(:keep_both)     => :renamed
  :conflict(_) or :old_link | none                 => none
}

// Whether `step` is what its governing choice asks for.
pub spec fn obeys(step: Step, path: Str, source: Listing, target: Listing) -> Bool {
  choice = step.governed_by?.choice
  in_conflict = conflicts(source, target, path, step.content)
  is_twin = step.content != :folder and target.items.get(path) == step.content
  match step.outcome {
    :skipped => choice == :skip and step.to is none
    :identical => choice != :skip and is_twin and step.to == path
    :renamed => choice == :keep_both and in_conflict and step.to is not none
    :displaced => choice == :prefer_target and in_conflict and step.to is not none
    :moved => step.to == path
      and if in_conflict { choice == :prefer_source } else { choice != :skip and not is_twin }
  }
}

// Whether the target's item at `at` is in the way of something that's moved.
pub spec fn is_beaten(target: Listing, steps: Map<Text, Step>, at: Str) -> Bool {
  any path, step in steps {
    step.outcome == :moved and is_in_the_way(target, at, path, step.content)
  }
}

// Whether neither tree has anything at `path`, or a file above it, and neither it nor a folder
// above it is one of the target's old paths, unless one of the trees has that folder.
pub spec fn is_free(source: Listing, target: Listing, path: Str) -> Bool {
  not source.items.has(path) and not target.items.has(path) and every branch: Text {
    if covers(branch, path) {
      source.items.get(branch) is not some(:file(_))
        and target.items.get(branch) is not some(:file(_))
        and (branch == ""
          or source.items.has(branch)
          or target.items.has(branch)
          or not target.old_paths.has(branch))
    }
  }
}

pub spec fn Plan.makes_up_free_paths(self, source: Listing, target: Listing) -> Bool {
  opaque
  (every _, to in @set_aside { is_free(source, target, to) }) and every _, step in @steps {
    if step.outcome is :renamed | :displaced { step.to is some(to) and is_free(source, target, to) }
  }
}

// Whether an item ends up at or below another only if it was there before, or the other is the
// root. So no two are given one path, and none is put below a file.
pub spec fn Plan.keeps_items_apart(self) -> Bool {
  opaque
  ours = every a, first in @steps {
    every b, second in @steps {
      if first.to is some(a_to) and second.to is some(b_to) and covers(a_to, b_to) { covers(a, b) }
    }
  }

  theirs = every a, a_to in @set_aside {
    every b, b_to in @set_aside {
      if covers(a_to, b_to) { covers(a, b) }
    }
  }

  ours and theirs and every _, step in @steps {
    every _, aside in @set_aside {
      if step.to is some(to) {
        not covers(aside, to) and (to == "" or not covers(to, aside))
      }
    }
  }
}

// Whether an item that shares the fate of a folder above it keeps its place inside that folder.
pub spec fn Plan.keeps_folders_together(self) -> Bool {
  opaque
  ours = every folder, above in @steps {
    every path, step in @steps {
      if covers(folder, path) and step.outcome == above.outcome and above.to is some(folder_to) {
        step.to is some(to) and to == folder_to + path[folder.size..]
      }
    }
  }

  ours and every folder, folder_to in @set_aside {
    every path, to in @set_aside {
      if covers(folder, path) { to == folder_to + path[folder.size..] }
    }
  }
}

pub fn plan(source: Listing, target: Listing, chosen: Choices) -> Plan {
  // Every source item has exactly one step, which follows the choice that was made closest to it.
  claim if succeeds {
    every path: Text { result.steps.get(path)?.content == source.items.get(path) }
  }

  claim if succeeds {
    every path, step in result.steps {
      step.governed_by == choices.governing(chosen, path) and obeys(step, path, source, target)
    }
  }

  // A collision is refused first, and takes a destination.
  claim if source.is_tree() {
    (fails Collision(_)) == any path, _ in source.items { collides(source, target, chosen, path) }
  }

  claim if fails Collision(found) {
    collides(source, target, chosen, found.path) and not source.landings.is_empty()
  }

  // The plan never guesses, and is never refused for any other reason.
  claim (fails Collision(_))
    or fails == any path, content in source.items {
      conflicts(source, target, path, content) and choices.governing(chosen, path) is none
    }

  // Whoever follows a link gets the same file as before, unless the manager preferred the one that
  // takes its path. A renamed or displaced file's path is made up, which is covered below.
  claim if succeeds {
    every path, step in result.steps {
      if step.content != :folder
          and step.outcome is :moved | :identical
          and links_to_another_file(source, target, path)
          and target.items.get(path) is not some(:file(_)) {
        choices.governing(chosen, path)?.choice == :prefer_source
      }
    }
  }

  // Nothing of the target's is disturbed unless the manager has preferred the source somewhere.
  claim if succeeds and not result.set_aside.is_empty() {
    any _, choice in chosen { choice == :prefer_source }
  }

  // A file that keeps its path never lands on something of the target's.
  claim if succeeds {
    every path, step in result.steps {
      if step.outcome == :moved and step.content != :folder and target.items.has(path) {
        result.set_aside.has(path)
      }
    }
  }

  // Nor does a folder land on a file, or anything below one. What's in the way is set aside with
  // all that's in it, and nothing else is.
  claim if succeeds and target.is_tree() {
    every theirs: Text {
      result.set_aside.has(theirs)
        == (target.items.has(theirs)
          and any at: Text { covers(at, theirs) and is_beaten(target, result.steps, at) })
    }
  }

  // The new paths are free and distinct, and what's in a folder goes along with it.
  claim if succeeds and are_two_trees(source, target) {
    result.makes_up_free_paths(source, target)
      and result.keeps_items_apart()
      and result.keeps_folders_together()
  }

  if collisions.find(source, target, chosen) is some(path) { fail Collision { path } }
  var names = Names { reserved: with_folders_above(target.old_paths) }
  var steps = Map<Text, Step>(), overruled = Set<Text>()
  losers = names.reserve(source, target, "Displaced", "")
  for path, content in source.items {
    invariant every done, step in steps {
      if step.outcome == :moved and step.content != :folder and target.items.has(done) {
        overruled.has(done)
      }
    }

    invariant every done: Text {
      steps.get(done)?.content == if _rest.has(done) { none } else { source.items.get(done) }
    }

    invariant overruled.is_empty() or any _, choice in chosen { choice == :prefer_source }
    invariant every at in overruled { is_beaten(target, steps, at) }
    invariant every done, step in steps {
      every at: Text {
        if target.is_tree()
            and step.outcome == :moved
            and is_in_the_way(target, at, done, step.content) {
          overruled.has(at)
        }
      }
    }

    invariant if are_two_trees(source, target) { names.is_sound(source, target, losers) }
    invariant every done, step in steps {
      if are_two_trees(source, target) { is_named_by(names, losers, source, target, done, step) }
    }

    governed_by = choices.governing(chosen, path)
    met = encounter(source, target, path, content)
    outcome = outcome_of(met, governed_by?.choice) else fail Undecided { path }
    to: Text? = match (outcome, met) {
      (:skipped, _) => none
      (:displaced, _) => "{losers}/{source.name}/{path}"
      (:renamed, :conflict(at)) => names.renamed(source, target, at) + path[at.size..]
      (:renamed, :old_link) => names.renamed(source, target, path)
      else => path
    }

    if outcome == :moved and met is :conflict(at) { overruled.add(at) }
    spec earlier = steps
    steps[path] = Step { content, outcome, to, governed_by }
    prove every done, step in earlier { steps.get(done) == step }
    prove every at: Text {
      if is_beaten(target, earlier, at) { is_beaten(target, steps, at) }
    }

    prove steps.get(path) is some(step) and step.outcome == outcome and step.content == content
    prove if outcome == :moved and met is :conflict(at) { is_beaten(target, steps, at) }
  }

  made = Plan { steps, set_aside: set_aside(target, overruled, "{losers}/{target.name}") }
  prove if are_two_trees(source, target) {
    made.makes_up_free_paths(source, target)
      and made.keeps_items_apart()
      and made.keeps_folders_together()
  } by {
    new_paths_are_sound(made, names, losers, source, target)
  }

  made
}

// A plan is refused just when the list of clashes has one that's undecided. That list leaves out
// what's inside a folder that meets a file, but a choice for the folder covers it.
pub proof fn refused_just_when_a_clash_is_undecided(
  source: Listing,
  target: Listing,
  chosen: Choices,
) {
  require source.is_tree()
  claim (plan(source, target, chosen) fails _) == any path, ours in source.items {
    clash_at(source, target, path, ours) is some(clash)
      and clash.is_undecided(choices.governing(chosen, path))
  }
}

// A folder that gives way takes all that's in it along.
fn set_aside(target: Listing, overruled: Set<Text>, folder: Str) -> Map<Text, Text> {
  claim every path, _ in target.items {
    if overruled.has(path) { result.has(path) }
  }

  claim if overruled.is_empty() { result.is_empty() }
  claim every path, to in result { to == "{folder}/{path}" }
  claim every path: Text {
    result.has(path) == (target.items.has(path) and any at in overruled { covers(at, path) })
  }

  var moves = Map<Text, Text>()
  for path, _ in target.items {
    if is_within_any(path, overruled) { moves[path] = "{folder}/{path}" }
  }

  moves
}

fn is_within_any(path: Str, branches: Set<Text>) -> Bool {
  claim if branches.has(path) { result }
  claim result == any branch in branches { covers(branch, path) }

  var branch = path
  while not branches.has(branch) {
    invariant every other in branches {
      if covers(other, path) { covers(other, branch) }
    }

    branch = paths.parent(branch) else return false
  }

  true
}

fn with_folders_above(items: Set<Text>) -> Set<Text> {
  claim every branch: Text {
    result.has(branch) == any path in items { covers(branch, path) }
  }

  var all = Set<Text>()
  for path in items { add_with_folders_above(edit all, path) }
  all
}

fn add_with_folders_above(edit all: Set<Text>, path: Str) {
  claim every branch: Text {
    all.has(branch) == ((old all).has(branch) or covers(branch, path))
  }

  for end in 0..path.size + 1 {
    invariant every branch: Text {
      all.has(branch) == ((old all).has(branch) or (covers(branch, path) and branch.size < end))
    }

    if 0 < end < path.size and path[end] != '/' { continue }
    all.add(path[..end])
  }
}

// `reserved` has the paths that a plan has made up, and those that would break an old link.
// `renames` has a path for each source item that's kept beside the target's, so that everything in
// a renamed folder stays together.
type Names { reserved: Set<Text>, renames: Map<Text, Text> = Map() }

// Returns `stem` and `ending` as a path that nothing else has, with a number between if need be.
fn Names.reserve(edit self, source: Listing, target: Listing, stem: Str, ending: Str) -> Text {
  claim not source.items.has(result) and not target.items.has(result)
  claim not (old @reserved).has(result) and identical(@renames, old @renames)
  claim every path: Text {
    @reserved.has(path) == (path == result or (old @reserved).has(path))
  }

  claim result.starts_with(stem)
  claim if not ending.has('/') { has_no_slash_from(result, stem.size) }

  var path = stem + ending, number = 1
  while source.items.has(path) or target.items.has(path) or @reserved.has(path) {
    number += 1
    path = "{stem} {number}{ending}"
  }

  @reserved.add(path)
  path
}

// Turns "plan.txt" into "plan (from sales).txt".
fn Names.renamed(edit self, source: Listing, target: Listing, path: Str) -> Text {
  claim @renames.get(path) == result
  claim every other, known in old @renames { @renames.get(other) == known }
  claim every losers: Text {
    if (old self).is_sound(source, target, losers) and not source.name.has('/') {
      @is_sound(source, target, losers)
    }
  }

  if @renames.get(path) is some(known) { return known }
  extension = if source.items.get(path) == :folder { "" } else { paths.extension(path) }
  stem = path[..path.size - extension.size]
  new_path = @reserve(source, target, "{stem} (from {source.name}", "){extension}")

  // The label has no slash, so the item stays in its folder.
  prove if not source.name.has('/') { is_beside(new_path, path) }

  @renames[path] = new_path
  new_path
}
