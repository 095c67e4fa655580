// A slow, plain model of the trees and their merges, written from SPEC.md, NOTES.md and README.md.
// It calls none of the real code, and takes no answer from it.
import ./choices { Choice }
import ./planning { Outcome }
import ./state { Kind, Place }

pub data Model {
  items: Map<Place, Text?> = Map(),  // A file's contents, or none for a folder.
  links: Map<Place, Place> = Map(),  // From a file's old place to where it is now.
  folder_links: Map<Place, Place> = Map(),
}

fn is_at_or_below(path: Str, branch: Str) -> Bool {
  branch == "" or "{path}/".starts_with("{branch}/")
}

pub fn Model.paths_in(self, tree: Str) -> List<Text> {
  @items.keys().filter(place => place.0 == tree).map(place => place.1)
}

pub fn Model.file_at(self, place: Place) -> Text? { try @items.get(place) }

pub fn Model.put(edit self, tree: Str, path: Str, contents: Text?) {
  @items[(tree, "")] = none
  for at, byte in path.bytes {
    if byte == '/' { @items[(tree, path[..at])] = none }
  }

  @items[(tree, path)] = contents
}

pub fn Model.kind_at(self, place: Place) -> Kind? {
  if (try @items.get(place)) is none { :folder } else { :file }
}

// Returns where a request for a file or a folder at `place` is sent instead.
pub fn Model.redirect(self, place: Place, kind: Kind) -> Place? {
  if @kind_at(place) == kind { return none }
  if kind == :file { @links.get(place) } else { @folder_links.get(place) }
}

// ## Members' changes

// Uploads a file, or makes a folder if there are no contents. Returns "created", "existed" or the
// code of a refusal.
pub fn Model.write(edit self, tree: Str, path: Str, contents: Text?) -> Text {
  if @redirect((tree, ""), :folder) is not none { return "moved" }
  var needed = Map<Place, Kind>()
  for at, byte in path.bytes {
    if byte == '/' { needed[(tree, path[..at])] = :folder }
  }

  needed[(tree, path)] = if contents is none { :folder } else { :file }
  if needed.any((place, kind) => @redirect(place, kind) is not none) { return "moved" }
  if needed.any((place, kind) => @kind_at(place) is some(found) and found != kind) {
    return "in_the_way"
  }

  existed = @items.has((tree, path))
  @put(tree, path, contents)
  if existed { "existed" } else { "created" }
}

// Returns "deleted" or the code of a refusal.
pub fn Model.delete(edit self, place: Place, kind: Kind) -> Text {
  (tree, path) = place
  if @redirect(place, kind) is not none { return "moved" }
  if @kind_at(place) != kind { return "not_found" }
  if path == "" { return "root" }
  if @paths_in(tree).any(other => other.starts_with("{path}/")) { return "not_empty" }
  _ = @items.swap_remove(place)
  edit links = if kind == :file { @links } else { @folder_links }
  links.retain((from, to) => from != place and to != place)
  "deleted"
}

// ## Merges

// Whether a source item and a target item can't both keep their paths.
fn Model.collide(self, ours: Place, theirs: Place) -> Bool {
  (our_file, their_file) = (@file_at(ours), @file_at(theirs))
  if ours.1 == theirs.1 { return our_file != their_file }
  (our_file is not none and is_at_or_below(theirs.1, ours.1))
    or (their_file is not none and is_at_or_below(ours.1, theirs.1))
}

fn Model.rivals(self, ours: Place, target: Str) -> List<Text> {
  @paths_in(target).filter(path => @collide(ours, (target, path)))
}

// Whether a source file's path is vacant in the target, and leads from there to some other file.
fn Model.meets_link(self, ours: Place, target: Str) -> Bool {
  @file_at(ours) is not none
    and not @items.has((target, ours.1))
    and @links.get((target, ours.1)) is some(to)
    and to != ours
}

// Returns the path and the kind of each clash, in order.
pub fn Model.clashes(self, source: Str, target: Str) -> List<(Text, Text)> {
  var found = List<(Text, Text)>()
  for path in @paths_in(source).sorted() {
    if @meets_link((source, path), target) { found.push((path, "old_link")) }
    if not @items.has((target, path)) { continue }
    kind = match (@file_at((source, path)), @file_at((target, path))) {
      (none, none) => continue
      (none, some(_)) => "folder_meets_file"
      (some(_), none) => "file_meets_folder"
      (some(ours), some(theirs)) => if ours == theirs { "identical" } else { "differing" }
    }

    found.push((path, kind))
  }

  found
}

// Returns where the choice that governs `path` was made.
pub fn closest(chosen: Map<Text, Choice>, path: Str) -> Text? {
  chosen.keys().filter(at => is_at_or_below(path, at)).max_by(at => at.size)
}

fn Model.outcome(self, ours: Place, target: Str, chosen: Map<Text, Choice>) -> Outcome? {
  choice = closest(chosen, ours.1).map(at => chosen[at])
  if choice == :skip { return :skipped }
  if @rivals(ours, target).is_empty() and not @meets_link(ours, target) {
    is_twin = @file_at(ours) is not none and @items.has((target, ours.1))
    return if is_twin { :identical } else { :moved }
  }

  match try choice {
    :keep_both => :renamed
    :prefer_target => :displaced
    else => :moved
  }
}

// What a preview should show.
pub data Forecast {
  steps: Map<Text, (Outcome, Text?)> = Map(),  // Each source item's outcome and new path.
  set_aside: Map<Text, Text> = Map(),
}

// Returns none if a conflict has no choice.
pub fn Model.forecast(self, source: Str, target: Str, chosen: Map<Text, Choice>) -> Forecast? {
  var forecast = Forecast {}
  var taken = @paths_in(source) + @paths_in(target)
  for (tree, path) in @links.keys() + @folder_links.keys() {
    if tree == target { taken.push(path) }
  }

  var renames = Map<Text, Text>()
  losers = first_free(taken, number => "Displaced{number}")
  for path in @paths_in(source).sorted() {
    outcome = try @outcome((source, path), target, chosen)
    rivals = @rivals((source, path), target)
    to: Text? = match outcome {
      :skipped => none
      :moved | :identical => path
      :displaced => "{losers}/{source}/{path}"
      :renamed => {
        top = rivals.min_by(rival => rival.size) else path
        if not renames.has(top) {
          renames[top] =
            first_free(taken, number => @labeled((source, top), " (from {source}{number})"))
          taken.push(renames[top])
        }

        renames[top] + path.trim_prefix(top)
      }
    }

    forecast.steps[path] = (outcome, to)
    if outcome == :moved {
      for rival in rivals { forecast.set_aside[rival] = "{losers}/{target}/{rival}" }
    }
  }

  forecast
}

fn first_free(taken: [Text], numbered: fn(Str) -> Text) -> Text {
  var name = numbered(""), number = 1
  while taken.any(path => is_at_or_below(path, name)) {
    number += 1
    name = numbered(" {number}")
  }

  name
}

// The label goes before a file's extension, and otherwise at the end.
fn Model.labeled(self, place: Place, label: Str) -> Text {
  (stem, ending) = place.1.cut_last('.')
  is_hidden = stem == "" or stem.ends_with("/")
  if @file_at(place) is not none
      and ending is some(extension)
      and not extension.has('/')
      and not is_hidden {
    "{stem}{label}.{extension}"
  } else {
    "{place.1}{label}"
  }
}

pub fn Model.apply(edit self, source: Str, target: Str, forecast: Forecast) {
  var moves = Map<Place, Place>()
  for path, (_, new_path) in forecast.steps {
    if new_path is some(to) { moves[(source, path)] = (target, to) }
  }

  for path, to in forecast.set_aside { moves[(target, path)] = (target, to) }
  @carry_out(moves)
}

// All of the moves happen at once. A folder stays behind if something that stays is in it.
fn Model.carry_out(edit self, moves: Map<Place, Place>) {
  before = copy self
  @items.retain((place, _) => not moves.has(place))
  for (tree, path), contents in copy @items { @put(tree, path, contents) }
  gone = Set.of(moves.keys().filter(place => not @items.has(place)))
  for from, to in before.folder_links {
    if gone.has(to) { @folder_links[from] = moves[to] }
  }

  for from, to in before.links { @links[from] = moves.get(to) else to }
  for from, (tree, path) in moves {
    @put(tree, path, before.file_at(from))
    if before.file_at(from) is not none {
      @links[from] = (tree, path)
    } else if gone.has(from) {
      @folder_links[from] = (tree, path)
    }
  }
}
