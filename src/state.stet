// The stored data, and the rules that every change to it has to follow.
import server/saved_state { Tx }
import server/store

pub const manager_role = 1

// A tree's name goes into addresses and file names, so it's kept plain.
pub type TreeName = Text
  where 1 <= it.size <= 64 and it.bytes.all(byte => byte is 'a'..='z' | '0'..='9' | '-' | '_'),
    "must be 1 to 64 lower-case letters, digits, hyphens or underscores"

// `version` goes up whenever anything in the tree changes.
pub data Tree { version: Int = 0 }

pub type State {
  pub trees: store.Table<Text, Tree> = store.Table(),  // by name
}

pub State is store.Tables

pub const database = saved_state.Database<State>.new()

pub State is saved_state.Stored {
  keeps_members = true

  fn rules(before: State, after: State, edit tx: Tx) {
    // A new table won't compile until it's listed here. Give it a rule, or write `name: _`.
    State { trees } = after
    is_manager = tx.role >= manager_role

    only_managers_add = is_manager or trees.size() == before.trees.size()
    tx.guard_rule("only a manager can add a tree", only_managers_add)
  }
}
