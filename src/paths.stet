// Paths inside a tree, such as "docs/plan.txt". The root's path is "". Names are compared byte by
// byte, and never reach the server's own file system.

// A tree's name, and a path inside it.
pub type Place = (Text, Text)

pub const max_bytes = 1_024
pub const max_depth = 64

pub fn is_within_limits(path: Str) -> Bool {
  path.size <= max_bytes and path.count("/") < max_depth
}

pub fn is_valid(path: Str) -> Bool {
  path == "" or (is_within_limits(path) and path.split('/').all(name => is_valid_name(name)))
}

// The server's library refuses an address with `.` or `..` between these, so nobody could ask for
// an item with such a name.
const lookalike_slashes = ascii_set(";\\")

fn is_valid_name(name: Str) -> Bool {
  name != ""
    and name.split_in(lookalike_slashes).all(part => part != "." and part != "..")
    and name.bytes.all(byte => byte >= ' ' and byte != 127)
}

// Returns none for the root.
pub fn parent(path: Str) -> Str? {
  if path == "" { return none }
  path[..path.find_last('/') else 0]
}

pub fn name(path: Str) -> Str {
  if path.find_last('/') is some(slash) { path[slash + 1..] } else { path }
}

// Whether `branch` is the item at `path`, or a folder above it.
pub spec fn covers(branch: Str, path: Str) -> Bool {
  branch == "" or branch == path or (path.starts_with(branch) and path[branch.size] == '/')
}

pub fn is_at_or_below(path: Str, branch: Str) -> Bool {
  claim result == covers(branch, path)

  rest = path.strip_prefix(branch) else return false
  branch == "" or rest == "" or rest.starts_with("/")
}

// Whether `new` is `to`, followed by what comes after `from` in `path`.
pub spec fn is_rebased(path: Str, from: Str, to: Str, new: Str) -> Bool {
  if not covers(from, path) { return false }
  if from == path { return new == to }
  match (from == "", to == "") {
    (true, true) => new == path
    (true, false) => new == "{to}/{path}"
    (false, true) => path == "{from}/{new}"
    (false, false) => new == to + path[from.size..]
  }
}

// Returns what `path` becomes if `from`, which is at or above it, is moved to `to`.
pub fn rebase(path: Str, from: Str, to: Str) -> Text {
  claim if covers(from, path) { is_rebased(path, from, to, result) }

  if from == path { return to }
  rest = if from == "" { path } else { path[from.size + 1..] }
  if to == "" { rest } else { "{to}/{rest}" }
}

// Returns the key that's closest to `path`, of those at or above it.
pub fn closest<V>(by_path: Map<Text, V>, path: Str) -> Str? {
  claim if result is some(at) { by_path.has(at) and covers(at, path) }
  claim every branch, _ in by_path {
    if covers(branch, path) { result is some(at) and at.size >= branch.size }
  }

  if by_path.is_empty() { return none }
  for end in reverse 0..path.size + 1 {
    if 0 < end < path.size and path[end] != '/' { continue }
    if by_path.has(path[..end]) { return path[..end] }
  }

  none
}

pub fn with_folders_above(items: Set<Text>) -> Set<Text> {
  claim every branch: Text {
    result.has(branch) == any path in items { covers(branch, path) }
  }

  var all = Set<Text>()
  for path in items {
    // Once it meets a folder that's there already, so are all of those above.
    spec earlier = all
    var branch: Str = path
    while not all.has(branch) {
      invariant covers(branch, path) and every other: Text {
        all.has(other) == (earlier.has(other) or (covers(other, path) and other.size > branch.size))
      }

      all.add(branch)
      branch = parent(branch) else break
    }
  }

  all
}

// Returns the end of the name from its last dot, or "" if it has no dot but a leading one.
pub fn extension(path: Str) -> Str {
  if name(path).find_last('.') is some(dot) and dot > 0 { name(path)[dot..] } else { "" }
}

expect extension("a/b.tar.gz") == ".gz" and extension(each("a.b/c", "a/.profile", "")) == ""
expect parent("a/b/c") == "a/b" and parent("a") == "" and parent("") is none
expect name("a/b/c.txt") == "c.txt" and name("a") == "a"

expect is_valid(
  each("", "a", "a b/ü.txt", "...", ".git/x", "a".repeat(1_024), "a/".repeat(63) + "a")
)

expect not is_valid(each("/a", "a/", "a//b", "a/../b", ".", "a\nb", "a".repeat(1_025)))
expect not is_valid("a/".repeat(64) + "a")
expect not is_valid(each("..;", "a\\..\\b", "a/b;.")) and is_valid("a;b\\...")
