// The store makes one change at a time, so a rival can only come between a merge's three stages:
// drafting a preview, saving it and applying it. A simulation samples those orders, and this test
// tries them all.
import ./applying
import ./fakes { delete_file, upload }
import ./trees
import ./writing

type Rival =
  | upload
  | overwrite
  | deletion
  | new_folder
  | choice
  | cleared_choice
  | destination
  | cleared_destination
  | other_merge

fn propose(edit state: State, id: Str, source: Str, target: Str) {
  merges.propose(edit state, id, Merge { source, target, proposed_at: Moment.epoch() })
  merges.choose(edit state, id, "", :keep_both)
}

fn Rival.act(self, edit state: State, tree: Str) {
  match self {
    :upload => _ = upload(edit state, tree, "late", "new")
    :overwrite => _ = upload(edit state, tree, "logo", "edited")
    :deletion => delete_file(edit state, tree, "logo")
    :new_folder => _ = writing.add_folder(edit state, tree, "late")
    :choice => merges.choose(edit state, "m", "logo", :skip)
    :cleared_choice => merges.clear_choice(edit state, "m", "")
    :destination => merges.send(edit state, "m", "logo", "new logo")
    :cleared_destination => merges.clear_destination(edit state, "m", "")
    :other_merge => {
      propose(edit state, "other", "legal", tree)
      save(edit state, "other", "p", draft(state, "other"))
      applying.apply(edit state, "other", "p", Moment.epoch())
    }
  }
}

test "a rival change stops a merge at its next stage, unless it came first or is to another tree" {
  (rival, tree) = (each(Rival.all), each("sales", "ops", "hr"))
  comes_before = each("draft", "save", "apply")
  var state = State {}
  for name in ["sales", "ops", "hr", "legal"] {
    trees.add(edit state, name)
    _ = upload(edit state, name, "logo", "same")
  }

  propose(edit state, "m", "sales", "ops")
  if rival == :cleared_destination { merges.send(edit state, "m", "", "Sales") }
  matters = tree != "hr" or rival is :choice | :cleared_choice | :destination | :cleared_destination

  if comes_before == "draft" { rival.act(edit state, tree) }
  made = draft(state, "m")

  if comes_before == "save" {
    rival.act(edit state, tree)
    if matters {
      expect save(edit state, "m", "p", made) fails error.Error { status: 409, .. }
      return
    }
  }

  save(edit state, "m", "p", made)

  if comes_before == "apply" {
    rival.act(edit state, tree)
    if matters {
      expect applying.apply(edit state, "m", "p", Moment.epoch()) fails error.Error {
        status: 409,
        ..,
      }

      return
    }
  }

  applying.apply(edit state, "m", "p", Moment.epoch())
  left: List<Text> = if rival == :choice { ["", "logo"] } else { [] }
  expect listing(state, "sales").items.keys() == left
}
