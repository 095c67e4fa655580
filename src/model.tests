// A slow, plain model of the trees and their merges, written from SPEC.md, NOTES.md and README.md.
// It calls none of the real code, and takes no answer from it.
import ./choices { Choice }
import ./paths { Place }
import ./planning { Outcome }
import ./state { Kind }

pub data Model {
  items: Map<Place, Text?> = Map(),  // A file's contents, or none for a folder.
  links: Map<Place, Place> = Map(),  // From a file's old place to where it is now.
  folder_links: Map<Place, Place> = Map(),
  // From a folder that stayed to the one it was merged into.
  left_behind: Map<Place, Place> = Map(),
  proposals: Map<Text, List<Text>> = Map(),  // The trees of each merge that's still open.
  arrivals: List<Place> = [],                // Where merges have put files, oldest first.
}

pub fn is_at_or_below(path: Str, branch: Str) -> Bool {
  branch == "" or "{path}/".starts_with("{branch}/")
}

pub fn Model.paths_in(self, tree: Str) -> List<Text> {
  @items.keys().filter(place => place.0 == tree).map(place => place.1)
}

pub fn Model.file_at(self, place: Place) -> Text? { try @items.get(place) }

pub fn Model.put(edit self, tree: Str, path: Str, contents: Text?) {
  @items[(tree, "")] = none
  for at, byte in path.bytes {
    if byte == '/' { @items[(tree, path[..at])] = none }
  }

  @items[(tree, path)] = contents
}

pub fn Model.kind_at(self, place: Place) -> Kind? {
  if (try @items.get(place)) is none { :folder } else { :file }
}

// A tree has a root, as a new one does, unless that has moved and is still there.
fn Model.has_root_at(self, place: Place) -> Bool {
  place.1 == "" and @redirect(place, :folder) is none
}

// Returns where a request for a file or a folder at `place` is sent instead.
pub fn Model.redirect(self, place: Place, kind: Kind) -> Place? {
  if @kind_at(place) == kind { return none }
  if kind == :file { @links.get(place) } else { @folder_links.get(place) }
}

// ## Members' changes

// Uploads a file, or makes a folder if there are no contents. Returns "created", "existed" or the
// code of a refusal. A slow upload gives the number of `arrivals` that there were when it began.
pub fn Model.write(edit self, tree: Str, path: Str, contents: Text?, began: Int? = none) -> Text {
  if @redirect((tree, ""), :folder) is not none { return "moved" }
  var needed = Map<Place, Kind>()
  for at, byte in path.bytes {
    if byte == '/' { needed[(tree, path[..at])] = :folder }
  }

  needed[(tree, path)] = if contents is none { :folder } else { :file }
  if needed.any((place, kind) => @redirect(place, kind) is not none) { return "moved" }
  if needed.any((place, kind) => @kind_at(place) is some(found) and found != kind) {
    return "in_the_way"
  }

  if @has_root_at((tree, path)) {
    return if contents is none { "existed" } else { "in_the_way" }
  }

  if began is some(seen) and @arrivals[seen..].has((tree, path)) { return "just_merged" }
  existed = @items.has((tree, path))
  @put(tree, path, contents)
  if existed { "existed" } else { "created" }
}

// Returns "deleted" or the code of a refusal.
pub fn Model.delete(edit self, place: Place, kind: Kind) -> Text {
  (tree, path) = place
  if @redirect(place, kind) is not none { return "moved" }
  if kind == :folder and @has_root_at(place) { return "root" }
  if @kind_at(place) != kind { return "not_found" }
  if @paths_in(tree).any(other => other.starts_with("{path}/")) { return "not_empty" }
  _ = @items.swap_remove(place)
  if @left_behind.swap_remove(place) is some(heir) and heir != place {
    for from, to in copy @folder_links {
      if to == place { @folder_links[from] = heir }
    }

    for from, to in copy @left_behind {
      if to == place { @left_behind[from] = heir }
    }

    @folder_links[place] = heir
    return "deleted"
  }

  @left_behind.retain((_, to) => to != place)
  edit links = if kind == :file { @links } else { @folder_links }
  links.retain((from, to) => from != place and to != place)
  "deleted"
}

// ## Deleting a tree

// Returns "deleted" or the code of a refusal.
pub fn Model.delete_tree(edit self, tree: Str) -> Text {
  if @paths_in(tree).any(path => path != "") { return "not_empty" }
  if @proposals.any((_, both) => both.has(tree)) { return "in_use" }
  for from in @links.keys() + @folder_links.keys() {
    leads_out = Kind.all.any(kind => @redirect(from, kind) is some(to) and to.0 != tree)
    if from.0 == tree and leads_out { return "in_use" }
  }

  @items.retain((place, _) => place.0 != tree)
  @links.retain((from, to) => from.0 != tree and to.0 != tree)
  @folder_links.retain((from, to) => from.0 != tree and to.0 != tree)
  @left_behind.retain((_, to) => to.0 != tree)
  "deleted"
}

// ## Merges

// What the manager has asked for, by path in the source.
pub data Wishes { chosen: Map<Text, Choice> = Map(), sent: Map<Text, Text> = Map() }

// Returns where the choice or the destination that governs `path` was set.
pub fn closest<V>(by_path: Map<Text, V>, path: Str) -> Text? {
  by_path.keys().filter(at => is_at_or_below(path, at)).max_by(at => at.size)
}

fn Wishes.choice(self, path: Str) -> Choice? { closest(@chosen, path).map(at => @chosen[at]) }

fn names_of(path: Str) -> List<Text> {
  path.split('/').filter(name => name != "").map(name => copy name)
}

pub fn Wishes.landing(self, path: Str) -> Text {
  at = closest(@sent, path) else return path
  (names_of(@sent[at]) + names_of(path)[names_of(at).size..]).join("/")
}

// Whether a source item and a target item can't both be where they're meant to.
fn Model.are_rivals(self, ours: Place, lands_at: Str, theirs: Place) -> Bool {
  (our_file, their_file) = (@file_at(ours), @file_at(theirs))
  if lands_at == theirs.1 { return our_file != their_file }
  (our_file is not none and is_at_or_below(theirs.1, lands_at))
    or (their_file is not none and is_at_or_below(lands_at, theirs.1))
}

fn Model.rivals(self, ours: Place, there: Place) -> List<Text> {
  @paths_in(there.0).filter(path => @are_rivals(ours, there.1, (there.0, path)))
}

// Whether a source file lands at a vacant path, which leads to some other file.
fn Model.meets_link(self, ours: Place, there: Place) -> Bool {
  @file_at(ours) is not none
    and not @items.has(there)
    and @links.get(there) is some(to)
    and to != ours
}

// Returns the path and the kind of each clash, in order.
pub fn Model.clashes(self, source: Str, target: Str, wishes: Wishes) -> List<(Text, Text)> {
  var found = List<(Text, Text)>()
  for path in @paths_in(source).sorted() {
    there: Place = (target, wishes.landing(path))
    if @meets_link((source, path), there) { found.push((path, "old_link")) }
    if not @items.has(there) { continue }
    kind = match (@file_at((source, path)), @file_at(there)) {
      (none, none) => continue
      (none, some(_)) => "folder_meets_file"
      (some(_), none) => "file_meets_folder"
      (some(ours), some(theirs)) => if ours == theirs { "identical" } else { "differing" }
    }

    found.push((path, kind))
  }

  found
}

// Returns the path of each source file that has a copy elsewhere, and that of the first copy.
pub fn Model.copies(self, source: Str, target: Str, wishes: Wishes) -> List<(Text, Text)> {
  var found = List<(Text, Text)>()
  for path in @paths_in(source).sorted() {
    contents = @file_at((source, path)) else continue
    holders = @paths_in(target).filter(theirs => @file_at((target, theirs)) == contents)
    if contents != "" and not holders.has(wishes.landing(path)) and holders.min() is some(first) {
      found.push((path, first))
    }
  }

  found
}

// Returns the source's items that are involved in a collision.
pub fn Model.colliding(self, source: Str, target: Str, wishes: Wishes) -> Set<Text> {
  leaving = @paths_in(source).filter(path => wishes.choice(path) != :skip)
  landings = Map.of(leaving, path => (path, wishes.landing(path)))
  their_files = @paths_in(target).filter(path => @file_at((target, path)) is not none)
  var involved = Set<Text>()
  for path, lands_at in landings {
    if closest(wishes.sent, path) is some(at)
        and their_files.any(file => wishes.sent[at].starts_with("{file}/")) {
      involved.add(path)
    }

    if @file_at((source, path)) is none { continue }
    if lands_at == "" { involved.add(path) }
    for other, below in landings {
      if other != path and is_at_or_below(below, lands_at) { involved.extend([path, other]) }
    }
  }

  involved
}

fn Model.outcome(self, ours: Place, there: Place, choice: Choice?) -> Outcome? {
  if choice == :skip { return :skipped }
  if @rivals(ours, there).is_empty() and not @meets_link(ours, there) {
    is_twin = @file_at(ours) is not none and @items.has(there)
    return if is_twin { :identical } else { :moved }
  }

  match try choice {
    :keep_both => :renamed
    :prefer_target => :displaced
    else => :moved
  }
}

// What a preview should show.
pub data Forecast {
  steps: Map<Text, (Outcome, Text?)> = Map(),  // Each source item's outcome and new path.
  set_aside: Map<Text, Text> = Map(),
}

// Returns none if a conflict has no choice. There mustn't be a collision.
pub fn Model.forecast(self, source: Str, target: Str, wishes: Wishes) -> Forecast? {
  var forecast = Forecast {}
  var taken = @paths_in(source) + @paths_in(target)
  taken.append(@paths_in(source).map(path => wishes.landing(path)))
  for (tree, path) in @links.keys() + @folder_links.keys() {
    if tree == target { taken.push(path) }
  }

  var renames = Map<Text, Text>()
  losers = first_free(taken, number => "Displaced{number}")
  for path in @paths_in(source).sorted() {
    lands_at = wishes.landing(path)
    outcome = try @outcome((source, path), (target, lands_at), wishes.choice(path))
    rivals = @rivals((source, path), (target, lands_at))
    to: Text? = match outcome {
      :skipped => none
      :moved | :identical => lands_at
      :displaced => "{losers}/{source}/{path}".trim_suffix("/")
      :renamed => {
        top = rivals.min_by(rival => rival.size) else lands_at
        is_file = top == lands_at and @file_at((source, path)) is not none
        if not renames.has(top) {
          renames[top] =
            first_free(taken, number => labeled(top, is_file, " (from {source}{number})"))
          taken.push(renames[top])
        }

        renames[top] + lands_at.trim_prefix(top)
      }
    }

    forecast.steps[path] = (outcome, to)
    if outcome == :moved {
      for rival in rivals { forecast.set_aside[rival] = "{losers}/{target}/{rival}" }
    }
  }

  forecast
}

fn first_free(taken: [Text], numbered: fn(Str) -> Text) -> Text {
  var name = numbered(""), number = 1
  while taken.any(path => is_at_or_below(path, name)) {
    number += 1
    name = numbered(" {number}")
  }

  name
}

// The label goes before a file's extension, and otherwise at the end.
fn labeled(path: Str, is_file: Bool, label: Str) -> Text {
  (stem, ending) = path.cut_last('.')
  is_hidden = stem == "" or stem.ends_with("/")
  if is_file and ending is some(extension) and not extension.has('/') and not is_hidden {
    "{stem}{label}.{extension}"
  } else {
    "{path}{label}"
  }
}

pub fn Model.apply(edit self, source: Str, target: Str, forecast: Forecast) {
  var moves = Map<Place, Place>()
  for path, (_, new_path) in forecast.steps {
    if new_path is some(to) { moves[(source, path)] = (target, to) }
  }

  for path, to in forecast.set_aside { moves[(target, path)] = (target, to) }
  for from, to in moves {
    has_twin = from.0 == source and forecast.steps[from.1].0 == :identical
    if @kind_at(from) == :file and not has_twin { @arrivals.push(to) }
  }

  @carry_out(moves)
}

// All of the moves happen at once. A folder stays behind if something that stays is in it.
fn Model.carry_out(edit self, moves: Map<Place, Place>) {
  before = copy self
  @items.retain((place, _) => not moves.has(place))
  for (tree, path), contents in copy @items { @put(tree, path, contents) }
  gone = Set.of(moves.keys().filter(place => not @items.has(place)))
  for from, to in before.folder_links {
    if gone.has(to) { @folder_links[from] = moves[to] }
  }

  for from, to in before.left_behind {
    if gone.has(to) { @left_behind[from] = moves[to] }
  }

  @left_behind.retain((from, _) => not gone.has(from))
  for from, to in before.links { @links[from] = moves.get(to) else to }
  for from, (tree, path) in moves {
    @put(tree, path, before.file_at(from))
    if before.file_at(from) is not none {
      @links[from] = (tree, path)
    } else if gone.has(from) {
      @folder_links[from] = (tree, path)
    } else if from.1 != "" {
      @left_behind[from] = (tree, path)
    }
  }
}
