// The manager's choices, and which of them governs an item.
import json { Json }
import ./paths { covers }

pub type Choice = keep_both | prefer_source | prefer_target | skip
pub Choice is Json

// The choices for one merge, by the path in the source at which each was made.
pub type Choices = Map<Text, Choice>

// A choice, and the path at which it was made.
pub data Ruling { at: Text, choice: Choice }
pub Ruling is Json

// Returns the choice that was made closest to `path`.
pub fn governing(choices: Choices, path: Str) -> Ruling? {
  claim if result is some(ruling) {
    choices.get(ruling.at) == ruling.choice and covers(ruling.at, path)
  }

  claim every branch, _ in choices {
    if covers(branch, path) { result is some(ruling) and ruling.at.size >= branch.size }
  }

  at = try paths.closest(choices, path)
  Ruling { at, choice: choices[at] }
}

test "the closest choice governs, and a name that only starts alike isn't covered" {
  choices: Choices = Map.of_pairs([("a/b/c", :skip), ("", :keep_both), ("a", :prefer_source)])
  expect governing(choices, "a/b/c") == Ruling { at: "a/b/c", choice: :skip }
  expect governing(choices, "a/b/c/é")?.at == "a/b/c"
  expect governing(choices, "a/b/cd")?.at == "a"
  expect governing(choices, "a/b")?.at == "a"
  expect governing(choices, "ab")?.at == ""
  expect governing(Map(), "a") is none
}
