// The names that a plan makes up.
part of planning

// `reserved` has the paths that a plan has made up, and those at or above an old path or a landing
// path. `renames` has a new path for each landing path whose item is kept beside the target's, so
// that everything in a renamed folder stays together.
type Names { reserved: Set<Text>, renames: Map<Text, Text> = Map() }

// Returns what a made-up name has to avoid, besides the items of both trees.
fn paths_to_avoid(source: Listing, target: Listing) -> Set<Text> {
  claim every branch: Text {
    result.has(branch)
      == ((any path in target.old_paths { covers(branch, path) })
        or any _, landing in source.landings { covers(branch, landing.path) })
  }

  var taken = copy target.old_paths
  for _, landing in source.landings { taken.add(landing.path) }
  prove every path in target.old_paths { taken.has(path) }
  prove every _, landing in source.landings { taken.has(landing.path) }
  prove every path in taken {
    target.old_paths.has(path) or any _, landing in source.landings { landing.path == path }
  }

  paths.with_folders_above(taken)
}

// Returns `stem` and `ending` as a path that nothing else has, with a number between if need be.
fn Names.reserve(edit self, source: Listing, target: Listing, stem: Str, ending: Str) -> Text {
  claim not source.items.has(result) and not target.items.has(result)
  claim not (old @reserved).has(result) and identical(@renames, old @renames)
  claim every path: Text {
    @reserved.has(path) == (path == result or (old @reserved).has(path))
  }

  claim result.starts_with(stem)
  claim if not ending.has('/') { has_no_slash_from(result, stem.size) }

  var path = stem + ending, number = 1
  while source.items.has(path) or target.items.has(path) or @reserved.has(path) {
    number += 1
    path = "{stem} {number}{ending}"
  }

  @reserved.add(path)
  path
}

// Turns "plan.txt" into "plan (from sales).txt".
fn Names.renamed(edit self, source: Listing, target: Listing, path: Str, is_file: Bool) -> Text {
  claim @renames.get(path) == result
  claim every other, known in old @renames { @renames.get(other) == known }
  claim every losers: Text {
    if (old self).is_sound(source, target, losers) and not source.name.has('/') {
      @is_sound(source, target, losers)
    }
  }

  if @renames.get(path) is some(known) { return known }
  extension = if is_file { paths.extension(path) } else { "" }
  stem = path[..path.size - extension.size]
  new_path = @reserve(source, target, "{stem} (from {source.name}", "){extension}")

  // The label has no slash, so the item stays in its folder.
  prove if not source.name.has('/') { is_beside(new_path, path) }

  @renames[path] = new_path
  new_path
}
