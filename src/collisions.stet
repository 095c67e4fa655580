// Destinations that can't be followed, whatever the manager prefers.
import ./choices { Choices }
import ./listings { Listing }
import ./paths { covers }

// Whether the source has an item at `path` that isn't skipped.
pub fn is_leaving(source: Listing, chosen: Choices, path: Str) -> Bool {
  source.items.has(path) and choices.governing(chosen, path)?.choice != :skip
}

// Whether the `to` of the item's closest destination is below one of the target's files.
pub spec fn is_sent_below_a_file(source: Listing, target: Listing, path: Str) -> Bool {
  source.landings.get(path)?.sent_to is some(to)
    and any at, theirs in target.items { theirs != :folder and covers(at, to) and at != to }
}

// Whether the item at `path` is a file that would land at the root, or at or above another item, or
// has been sent below one of the target's files.
pub spec fn collides(source: Listing, target: Listing, chosen: Choices, path: Str) -> Bool {
  buries_another = any other, _ in source.items {
    other != path
      and is_leaving(source, chosen, other)
      and covers(source.landing(path), source.landing(other))
  }

  is_file = source.items.get(path) != :folder
  is_leaving(source, chosen, path)
    and (is_sent_below_a_file(source, target, path)
      or (is_file and (source.landing(path) == "" or buries_another)))
}

// Returns the path of a source item that collides.
pub fn find(source: Listing, target: Listing, chosen: Choices) -> Text? {
  claim if result is some(path) { collides(source, target, chosen, path) }
  claim if result is none and source.is_tree() {
    every path, _ in source.items { not collides(source, target, chosen, path) }
  }

  claim if source.landings.is_empty() { result is none }

  if source.landings.is_empty() { return none }
  leaving = source.items.keys().filter(path => is_leaving(source, chosen, path))
  prove every path in leaving { is_leaving(source, chosen, path) }
  prove every path, _ in source.items {
    if is_leaving(source, chosen, path) { leaving.has(path) }
  }

  var files = Map<Text, Text>()  // The path of the file that lands at each key.
  for done, path in leaving {
    invariant every at, file in files {
      at != ""
        and source.landing(file) == at
        and source.items.get(file) != :folder
        and is_leaving(source, chosen, file)
        and leaving[..done].has(file)
    }

    invariant every i in 0..done {
      not is_sent_below_a_file(source, target, leaving[i])
        and (source.items.get(leaving[i]) == :folder
          or files.get(source.landing(leaving[i])) == leaving[i])
    }

    sent_to = source.landings.get(path)?.sent_to
    if sent_to is some(to) and target.file_above(to) is not none { return path }
    if source.items.get(path) == :folder { continue }
    lands_at = source.landing(path)
    prove not leaving[..done].has(path)
    if lands_at == "" or files.has(lands_at) { return path }
    files[lands_at] = path
  }

  for done, path in leaving {
    invariant every i in 0..done {
      every at, file in files {
        file == leaving[i] or not covers(at, source.landing(leaving[i]))
      }
    }

    lands_at = source.landing(path)
    is_folder = source.items.get(path) == :folder
    needed_folder = if is_folder { lands_at } else { paths.parent(lands_at) else continue }
    if paths.closest(files, needed_folder) is some(at) {
      prove files[at] != path and covers(at, lands_at)
      return files[at]
    }
  }

  none
}
