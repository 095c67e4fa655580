// A merge's life, from its proposal to its record.
import server/scenarios { kill, start }
import ../client {
  add_member, add_tree, choose, files_in, lines_of, names_in, preview, propose, try_sending,
  upload_all,
}
import ../main { with_server }
import ../set_ups { choose_one_of_each, ops_after, set_up_merge, set_up_preview }

with scenarios

// ## Proposing a merge

test "a proposal lists identical files, differing files, and files that meet folders" {
  with_server(() => {
    (meg, merge) = set_up_merge()
    expect lines_of(meg.get("{merge}/clashes"), "clashes", ["path", "kind"]) == [
      "docs/plan.txt | differing",
      "logo | identical",
      "notes | file_meets_folder",
      "tax | folder_meets_file",
    ]

    identical = meg.get("{merge}/clashes?kind=identical")
    expect lines_of(identical, "clashes", ["path"]) == ["logo"]
    expect identical.int_at("clashes.0.target.size") == 4

    next = meg.get("{merge}/clashes?limit=3").text_at("next")
    expect lines_of(meg.get("{merge}/clashes?from={next}"), "clashes", ["path"]) == ["tax"]
  })
}

test "only a manager proposes or withdraws a merge, of two trees that exist" {
  with_server(() => {
    (meg, merge) = set_up_merge()
    ann = add_member(meg, "ann")
    expect ann.post("/merges", `{"source":"sales","target":"ops"}`).status() == 403
    expect meg.post("/merges", `{"source":"ops","target":"ops"}`).status() == 400
    expect meg.post("/merges", `{"source":"none","target":"ops"}`).status() == 404
    expect meg.post("/merges", `{"source":"ops","target":"none"}`).status() == 404
    expect lines_of(ann.get("/merges"), "merges", ["source", "target"]) == ["sales | ops"]

    expect ann.delete(merge).status() == 403
    expect meg.delete(merge).status() == 204
    expect ann.get(merge).status() == 404
  })
}

// ## Choices

test "each clash shows the closest choice, and a cleared choice leaves the next one in charge" {
  with_server(() => {
    (meg, merge) = set_up_merge()
    choose(meg, merge, "docs/plan.txt", "prefer_source")
    expect not meg.get("{merge}/clashes?kind=file_meets_folder").contains("governed_by")
    choose(meg, merge, "docs", "skip")
    choose(meg, merge, "", "keep_both")
    clashes = meg.get("{merge}/clashes")
    expect clashes.text_at("clashes.0.governed_by.choice") == "prefer_source"
    expect clashes.text_at("clashes.2.governed_by.choice") == "keep_both"

    expect meg.delete("{merge}/choices/docs/plan.txt").status() == 204
    expect meg.get("{merge}/clashes").text_at("clashes.0.governed_by.at") == "docs"
    expect lines_of(meg.get("{merge}/choices"), "choices", ["at", "choice"])
      == [" | keep_both", "docs | skip"]
  })
}

test "a choice has to be a manager's, and about something in the source" {
  with_server(() => {
    (meg, merge) = set_up_merge()
    expect add_member(meg, "ann").put("{merge}/choices/docs", `{"choice":"skip"}`).status() == 403
    expect meg.put("{merge}/choices/rota", `{"choice":"skip"}`).status() == 404
    expect meg.put("{merge}/choices/docs", `{"choice":"both"}`).status() == 400
    expect meg.delete("{merge}/choices/docs").status() == 404
  })
}

// ## Previews

test "a preview accounts for every source file, and changes nothing" {
  with_server(() => {
    (meg, merge) = set_up_merge()
    choose_one_of_each(meg, merge)
    before = meg.get("/trees").body
    shown = preview(meg, merge)
    expect lines_of(meg.get("{shown}/items"), "items", ["path", "kind", "outcome", "to"]) == [
      " | folder | moved | ",
      "docs | folder | skipped",
      "docs/new | file | skipped",
      "docs/plan.txt | file | renamed | docs/plan (from sales).txt",
      "logo | file | identical | logo",
      "notes | file | moved | notes",
      "tax | folder | displaced | Displaced/sales/tax",
      "tax/2020 | file | displaced | Displaced/sales/tax/2020",
    ]

    expect lines_of(meg.get("{shown}/set-aside"), "items", ["path", "to"])
      == ["notes | Displaced/ops/notes", "notes/may | Displaced/ops/notes/may"]
    expect lines_of(meg.get("{shown}/items?outcome=moved"), "items", ["path"]) == ["", "notes"]
    expect meg.get(merge).json_at("preview.source_files")
      == `{"moved":1,"identical":1,"renamed":1,"displaced":1,"skipped":1}`
    expect meg.get("/trees").body == before
  })
}

test "there's no preview until every conflict has a choice" {
  with_server(() => {
    (meg, merge) = set_up_merge()
    choose(meg, merge, "docs", "keep_both")
    refusal = meg.post("{merge}/previews", "")
    expect refusal.status() == 409 and refusal.text_at("error") == "undecided"
    expect refusal.text_at("path") == "notes"
    expect lines_of(meg.get("{merge}/clashes?undecided=true"), "clashes", ["path"])
      == ["notes", "tax"]
  })
}

test "there's no preview if a new path would be too long to ask for" {
  with_server(() => {
    (meg, merge) = set_up_merge()
    long = "a".repeat(1_020)
    for tree in ["sales", "ops"] { upload_all(meg, tree, ["{long}={tree}"]) }
    for choice in ["keep_both", "prefer_source", "prefer_target"] {
      choose(meg, merge, "", choice)
      refusal = meg.post("{merge}/previews", "")
      expect refusal.text_at("error") == "path_too_long" and refusal.text_at("path") == long
    }

    choose(meg, merge, long, "skip")
    expect meg.post("{merge}/previews", "").status() == 201
  })
}

// ## Applying

test "applying does what the preview showed, once, and keeps the record" {
  with_server(() => {
    (meg, merge, shown) = set_up_preview()
    items = meg.get("{shown}/items").body
    expect add_member(meg, "ann").post("{shown}/apply", "").status() == 403
    expect meg.post("{shown}/apply", "").is_time_near("applied_at", 0s)
    kill()
    start([])
    expect files_in(meg, "ops") == ops_after
    expect files_in(meg, "sales") == ["docs/new=s1"] and names_in(meg, "sales", "") == ["docs"]
    expect meg.get("{shown}/items").body == items

    for refusal in [
      meg.post("{shown}/apply", ""),
      meg.post("{merge}/previews", ""),
      meg.put("{merge}/choices/docs", `{"choice":"skip"}`),
      meg.delete("{merge}/choices/docs"),
      try_sending(meg, merge, "docs", "papers"),
      meg.delete("{merge}/destinations/docs"),
      meg.get("{merge}/copies"),
      meg.delete(merge),
    ] {
      expect refusal.text_at("error") == "already_applied"
    }
  })
}

test "a preview can't be applied once either tree has changed" {
  tree = each("sales", "ops")
  (method, path) = each(
    ("PUT", "files/extra"),
    ("PUT", "files/logo"),
    ("DELETE", "files/logo"),
    ("PUT", "folders/extra"),
  )
  with_server(() => {
    (meg, merge, shown) = set_up_preview()
    expect meg.get(merge).json_at("preview.is_stale") == "false"
    expect meg.call(method, "/trees/{tree}/{path}", "", :text).status() < 300
    expect meg.get(merge).json_at("preview.is_stale") == "true"
    expect meg.post("{shown}/apply", "").text_at("error") == "stale_preview"

    // A new preview works, and doesn't bring the old one back.
    fresh = preview(meg, merge)
    expect meg.post("{shown}/apply", "").text_at("error") == "stale_preview"
    expect meg.post("{fresh}/apply", "").status() == 200
  })
}

test "a preview goes stale when a choice changes, or another merge touches its trees" {
  with_server(() => {
    (meg, merge, shown) = set_up_preview()
    choose(meg, merge, "docs", "keep_both")
    expect meg.post("{shown}/apply", "").text_at("error") == "stale_preview"
    second = preview(meg, merge)
    expect meg.delete("{merge}/choices/docs").status() == 204
    expect meg.post("{second}/apply", "").text_at("error") == "stale_preview"

    third = preview(meg, merge)
    add_tree(meg, "hr")
    upload_all(meg, "hr", ["staff=h1"])
    expect meg.get(merge).json_at("preview.is_stale") == "false"
    expect meg.post("{preview(meg, propose(meg, "hr", "ops"))}/apply", "").status() == 200
    expect meg.post("{third}/apply", "").text_at("error") == "stale_preview"
  })
}
