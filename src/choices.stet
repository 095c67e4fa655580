// The manager's choices, and which of them governs an item.
import json { Json }

pub type Choice = keep_both | prefer_source | prefer_target | skip
pub Choice is Json

// The choices for one merge, by the path in the source at which each was made.
pub type Choices = Map<Text, Choice>

// A choice, and the path at which it was made.
pub data Ruling { at: Text, choice: Choice }
pub Ruling is Json

// Whether `branch` is the item at `path`, or a folder above it.
pub spec fn covers(branch: Str, path: Str) -> Bool {
  branch == "" or branch == path or (path.starts_with(branch) and path[branch.size] == '/')
}

// Returns the choice that was made closest to `path`.
pub fn governing(choices: Choices, path: Str) -> Ruling? {
  claim if result is some(ruling) {
    choices.get(ruling.at) == ruling.choice and covers(ruling.at, path)
  }

  claim every branch, _ in choices {
    if covers(branch, path) { result is some(ruling) and ruling.at.size >= branch.size }
  }

  for end in reverse 0..path.size + 1 {
    if 0 < end < path.size and path[end] != '/' { continue }
    if choices.get(path[..end]) is some(choice) { return Ruling { at: path[..end], choice } }
  }

  none
}

test "the closest choice governs, and a name that only starts alike isn't covered" {
  choices: Choices = Map.of_pairs([("a/b/c", :skip), ("", :keep_both), ("a", :prefer_source)])
  expect governing(choices, "a/b/c") == Ruling { at: "a/b/c", choice: :skip }
  expect governing(choices, "a/b/c/é")?.at == "a/b/c"
  expect governing(choices, "a/b/cd")?.at == "a"
  expect governing(choices, "a/b")?.at == "a"
  expect governing(choices, "ab")?.at == ""
  expect governing(Map(), "a") is none
}
