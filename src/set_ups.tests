// Trees and merges that tests in several files begin with.
import server/scenarios { TestClient }
import ./client { add_tree, choose, log_in, preview, propose, upload_all }

// ## A merge with every kind of clash

// Fills two trees that have every kind of clash, and proposes to merge them. Returns the manager,
// and the merge's address.
pub fn set_up_merge() -> (TestClient, Text) {
  meg = log_in("meg")
  for name in ["sales", "ops"] { add_tree(meg, name) }
  upload_all(meg, "sales", [
    "docs/new=s1", "docs/plan.txt=s2", "logo=same", "notes=s3", "tax/2020=s4",
  ])
  upload_all(meg, "ops", ["docs/plan.txt=o1", "logo=same", "notes/may=o2", "rota=o3", "tax=o4"])
  (meg, propose(meg, "sales", "ops"))
}

// Settles the conflicts of `set_up_merge`, so that there's a file with each outcome.
pub fn choose_one_of_each(meg: TestClient, merge: Str) {
  choose(meg, merge, "", "prefer_target")
  choose(meg, merge, "docs", "skip")
  choose(meg, merge, "docs/plan.txt", "keep_both")
  choose(meg, merge, "notes", "prefer_source")
}

// Returns the manager, and the addresses of the merge and its preview.
pub fn set_up_preview() -> (TestClient, Text, Text) {
  (meg, merge) = set_up_merge()
  choose_one_of_each(meg, merge)
  (meg, merge, preview(meg, merge))
}

// The files of that preview's trees, before and after it's applied.
pub const sales_before: List<Text> = [
  "docs/new=s1", "docs/plan.txt=s2", "logo=same", "notes=s3", "tax/2020=s4",
]

pub const ops_before: List<Text> = [
  "docs/plan.txt=o1", "logo=same", "notes/may=o2", "rota=o3", "tax=o4",
]

pub const ops_after: List<Text> = [
  "Displaced/ops/notes/may=o2",
  "Displaced/sales/tax/2020=s4",
  "docs/plan (from sales).txt=s2",
  "docs/plan.txt=o1",
  "logo=same",
  "notes=s3",
  "rota=o3",
  "tax=o4",
]

// ## A tree that was added by mistake

// Returns the manager of sales, which has a memo, and of ops and slaes, which are empty.
pub fn set_up_mistake() -> TestClient {
  meg = log_in("meg")
  for name in ["sales", "ops", "slaes"] { add_tree(meg, name) }
  upload_all(meg, "sales", ["memo.txt=memo"])
  meg
}

// ## Two trees that both want a plan

pub const d_plan = "/trees/d/files/plan"

// Returns the manager of c, whose plan says `c_says`, of d, which has `d_files`, and of e.
pub fn set_up_plans(c_says: Str, d_files: [Str]) -> TestClient {
  meg = log_in("meg")
  for name in ["c", "d", "e"] { add_tree(meg, name) }
  upload_all(meg, "c", ["plan={c_says}"])
  upload_all(meg, "d", d_files)
  meg
}
