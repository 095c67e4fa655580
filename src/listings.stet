// A tree as a plan sees it.
import ./clashes { Content }
import ./destinations { Destinations, Landing }
import ./paths { covers, Place }

// All that a plan needs to know about a tree.
pub data Listing {
  name: Text,
  items: Map<Text, Content>,             // by path
  old_paths: Set<Text> = Set(),          // those of either kind that still lead to an item
  file_links: Map<Text, Place> = Map(),  // where a request for a file is sent instead, by old path
  landings: Map<Text, Landing> = Map(),  // for each item that a destination covers, by path
}

// Whether each item's landing is the one that its closest destination gives.
pub spec fn Listing.follows(self, sent: Destinations) -> Bool {
  every path, _ in @items { destinations.is_landing(sent, path, @landings.get(path)) }
}

pub fn Listing.with_landings(take self, sent: Destinations) -> Listing {
  claim result.follows(sent)
    and identical(result, Listing { ..old self, landings: result.landings })
  claim if sent.is_empty() { result.landings.is_empty() }

  var landings = Map<Text, Landing>()
  for path, _ in @items {
    invariant every done, _ in @items {
      if _rest.has(done) {
        not landings.has(done)
      } else {
        destinations.is_landing(sent, done, landings.get(done))
      }
    }

    if destinations.landing(sent, path) is some(landing) { landings[path] = landing }
  }

  Listing { ..self, landings }
}

// Returns the landing path of the source's item at `path`.
pub fn Listing.landing(self, path: Str) -> Str {
  if @landings.get(path) is some(landing) { landing.path } else { path }
}

// Returns the path of the highest file that `path` is below.
pub fn Listing.file_above(self, path: Str) -> Str? {
  claim if result is some(at) {
    @items.get(at) is some(:file(_)) and covers(at, path) and at != path
  }

  claim every at, content in @items {
    if content != :folder and covers(at, path) and at != path {
      result is some(highest) and highest.size <= at.size
    }
  }

  for end in 0..path.size {
    if end > 0 and path[end] != '/' { continue }
    if @items.get(path[..end]) is some(:file(_)) { return path[..end] }
  }

  none
}

// Whether all that's above each item is listed, as a folder.
pub spec fn Listing.is_tree(self) -> Bool {
  @items.get("") is not some(:file(_)) and every path, _ in @items {
    every branch: Text {
      if covers(branch, path) and branch != path { @items.get(branch) == :folder }
    }
  }
}

// That follows from what `State.rules` checks, which is that every item but the root is in a
// folder.
pub proof fn items_in_folders_make_a_tree(listing: Listing) {
  require every path, _ in listing.items {
    listing.items.get(paths.parent(path) else "") == :folder
  }

  claim listing.is_tree()

  prove every path, _ in listing.items {
    every branch: Text {
      if covers(branch, path) and branch != path { listing.items.get(branch) == :folder }
    }
  } by {
    folders_reach_up(listing, branch, path)
  }
}

proof fn folders_reach_up(listing: Listing, branch: Str, path: Str) {
  require every item, _ in listing.items {
    listing.items.get(paths.parent(item) else "") == :folder
  }

  require listing.items.has(path), covers(branch, path), branch != path
  decreases path.size
  claim listing.items.get(branch) == :folder

  if paths.parent(path) is some(parent) and parent != branch {
    folders_reach_up(listing, branch, parent)
  }
}
