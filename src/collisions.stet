// Destinations that can't be followed, whatever the manager prefers.
import ./choices { Choices }
import ./paths { covers }
import ./planning { Listing }

// Whether the source has an item at `path` that isn't skipped.
pub fn is_leaving(source: Listing, chosen: Choices, path: Str) -> Bool {
  source.items.has(path) and choices.governing(chosen, path)?.choice != :skip
}

// Whether the item at `path` is a file that would land at the root, or at or above another item, or
// has been sent below one of the target's files.
pub spec fn collides(source: Listing, target: Listing, chosen: Choices, path: Str) -> Bool {
  buries_another = any other, _ in source.items {
    other != path
      and is_leaving(source, chosen, other)
      and covers(source.landing(path), source.landing(other))
  }

  is_below_a_file = source.landings.get(path)?.sent_to is some(to)
    and any at, theirs in target.items { theirs != :folder and covers(at, to) and at != to }

  is_file = source.items.get(path) != :folder
  is_leaving(source, chosen, path)
    and (is_below_a_file or (is_file and (source.landing(path) == "" or buries_another)))
}

// Returns the path of a source item that collides.
pub fn find(source: Listing, target: Listing, chosen: Choices) -> Text? {
  claim if result is some(path) { collides(source, target, chosen, path) }
  claim if result is none and source.is_tree() {
    every path, _ in source.items { not collides(source, target, chosen, path) }
  }

  claim if source.landings.is_empty() { result is none }

  if source.landings.is_empty() { return none }
  leaving = source.items.keys().filter(path => is_leaving(source, chosen, path))
  var files = Map<Text, Text>()  // The path of the file that lands at each key.
  for path in leaving {
    if source.landings.get(path) is some(landing)
        and target.file_above(landing.sent_to) is not none {
      return path
    }

    if source.items.get(path) == :folder { continue }
    lands_at = source.landing(path)
    if lands_at == "" or files.has(lands_at) { return path }
    files[lands_at] = path
  }

  for path in leaving {
    lands_at = source.landing(path)
    needs_folder = if source.items.get(path) == :folder {
      lands_at
    } else {
      paths.parent(lands_at) else continue
    }

    if paths.closest(files, needs_folder) is some(at) { return files[at] }
  }

  none
}
