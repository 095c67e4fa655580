// Works out what a merge would do, from two listings and the choices. Nothing here uses the store.
import json { Json }
import ./choices { Choice, Choices, Ruling }
import ./clashes { Content }
import ./paths

// A tree's name, and all of its items by path.
pub data Listing { name: Text, items: Map<Text, Content> }

pub type Outcome = moved | identical | renamed | displaced | skipped
pub Outcome is Json

// What becomes of one source item. `to` is its path in the target, or none if it's skipped.
pub data Step { content: Content, outcome: Outcome, to: Text?, governed_by: Ruling? }

pub data Plan {
  steps: Map<Text, Step>,      // by path in the source
  set_aside: Map<Text, Text>,  // The target's items that give way, from old path to new.
}

// How many source files have each outcome.
pub data Tally { moved: Int, identical: Int, renamed: Int, displaced: Int, skipped: Int }
pub Tally is Json

pub fn Plan.tally(self) -> Tally {
  Tally {
    moved: @count_files(:moved),
    identical: @count_files(:identical),
    renamed: @count_files(:renamed),
    displaced: @count_files(:displaced),
    skipped: @count_files(:skipped),
  }
}

fn Plan.count_files(self, outcome: Outcome) -> Int {
  @steps.count((_, step) => step.content is :file(_) and step.outcome == outcome)
}

// How many items the target would have, counting the folders that are made along the way.
pub fn Plan.size_afterward(self, target: Listing) -> Int {
  var all = Set.of(target.items.keys().filter(path => not @set_aside.has(path)))
  for to in @steps.filter_map((_, step) => step.to) + @set_aside.values() {
    var path: Str = to
    while not all.has(path) {
      all.add(path)
      path = paths.parent(path) else break
    }
  }

  all.size
}

// There's a conflict at `path`, and no choice covers it.
pub data Undecided { path: Text }

// What a source item finds in the target. `at` is the path of the item that's in its way, which is
// its own path, or else that of a file where it needs a folder.
type Encounter = free | twin | conflict(at: Text)

fn encounter(target: Listing, path: Str, content: Content) -> Encounter {
  if target.items.get(path) is some(theirs) {
    clash = clashes.classify(content, theirs) else return :free
    return if clash == :identical { :twin } else { :conflict(path) }
  }

  var above = path
  while paths.parent(above) is some(parent) {
    if target.items.get(parent) is some(theirs) {
      return if theirs == :folder { :free } else { :conflict(parent) }
    }

    above = parent
  }

  :free
}

table outcome_of(met: Encounter, choice: Choice?) -> Outcome? {
  _            | some(:skip)          => :skipped
  :free        | _                    => :moved
  :twin        | _                    => :identical
  :conflict(_) | some(:prefer_source) => :moved
  :conflict(_) | some(:prefer_target) => :displaced
  :conflict(_) | some(:keep_both)     => :renamed
  :conflict(_) | none                 => none
}

pub fn plan(source: Listing, target: Listing, chosen: Choices) -> Plan {
  var names = Names {}, steps = Map<Text, Step>(), overruled = Set<Text>()
  losers = names.reserve(source, target, "Displaced", "")
  for path, content in source.items {
    governed_by = choices.governing(chosen, path)
    met = encounter(target, path, content)
    outcome = outcome_of(met, governed_by?.choice) else fail Undecided { path }
    to: Text? = match (outcome, met) {
      (:skipped, _) => none
      (:displaced, _) => "{losers}/{source.name}/{path}"
      (:renamed, :conflict(at)) => names.renamed(source, target, at) + path[at.size..]
      else => path
    }

    if outcome == :moved and met is :conflict(at) { overruled.add(at) }
    steps[path] = Step { content, outcome, to, governed_by }
  }

  Plan { steps, set_aside: set_aside(target, overruled, "{losers}/{target.name}") }
}

// A folder that gives way takes all that's in it along.
fn set_aside(target: Listing, overruled: Set<Text>, folder: Str) -> Map<Text, Text> {
  var moves = Map<Text, Text>()
  for path, _ in target.items {
    if is_within_any(path, overruled) { moves[path] = "{folder}/{path}" }
  }

  moves
}

fn is_within_any(path: Str, branches: Set<Text>) -> Bool {
  var branch = path
  while not branches.has(branch) { branch = paths.parent(branch) else return false }
  true
}

// The paths that a plan has made up. `renames` has one for each source item that's kept beside the
// target's, so that everything in a renamed folder stays together.
type Names { reserved: Set<Text> = Set(), renames: Map<Text, Text> = Map() }

// Returns `stem` and `ending` as a path that nothing else has, with a number between if need be.
fn Names.reserve(edit self, source: Listing, target: Listing, stem: Str, ending: Str) -> Text {
  var path = stem + ending, number = 1
  while source.items.has(path) or target.items.has(path) or @reserved.has(path) {
    number += 1
    path = "{stem} {number}{ending}"
  }

  @reserved.add(path)
  path
}

// Turns "plan.txt" into "plan (from sales).txt".
fn Names.renamed(edit self, source: Listing, target: Listing, path: Str) -> Text {
  if @renames.get(path) is some(known) { return known }
  extension = if source.items.get(path) == :folder { "" } else { paths.extension(path) }
  stem = path[..path.size - extension.size]
  new_path = @reserve(source, target, "{stem} (from {source.name}", "){extension}")
  @renames[path] = new_path
  new_path
}
