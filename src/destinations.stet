// Where the manager has sent the source's branches, and so where each item lands in the target.
import json { Json }
import ./paths

// The destinations for one merge, from a path in the source to one in the target.
pub type Destinations = Map<Text, Text>

// The source's item at `at` is to land at `to` in the target, and what's in it below that.
pub data Destination { at: Text, to: Text }
pub Destination is Json

// `sent_to` is the `to` of an item's closest destination, and `path` is its landing path.
pub data Landing { sent_to: Text, path: Text }

// Whether `landing` is what the closest destination gives `path`.
pub spec fn is_landing(sent: Destinations, path: Str, landing: Landing?) -> Bool {
  at = paths.closest(sent, path) else return landing is none
  landing is some(given)
    and sent.get(at) == given.sent_to
    and paths.is_rebased(path, at, given.sent_to, given.path)
}

// Returns none if no destination covers `path`, so that the item lands at its own path.
pub fn landing(sent: Destinations, path: Str) -> Landing? {
  claim is_landing(sent, path, result)

  at = try paths.closest(sent, path)
  Landing { sent_to: sent[at], path: paths.rebase(path, at, sent[at]) }
}

pub fn landing_path(sent: Destinations, path: Str) -> Text { landing(sent, path)?.path else path }

test "an item lands at its closest destination, followed by the rest of its path" {
  sent: Destinations = Map.of_pairs([("a", "x/y"), ("a/b", ""), ("a/b/c", "a")])
  (path, lands_at) = each(
    ("", ""),
    ("ab/c", "ab/c"),
    ("a", "x/y"),
    ("a/bc/é", "x/y/bc/é"),
    ("a/b", ""),
    ("a/b/d/e", "d/e"),
    ("a/b/c/d", "a/d"),
  )
  expect landing_path(sent, path) == lands_at
}

expect landing_path(Map.of_pairs([("", "x")]), "") == "x"
expect landing_path(Map.of_pairs([("", "x")]), "a/b") == "x/a/b"
expect landing_path(Map.of_pairs([("", "")]), "a/b") == "a/b"
