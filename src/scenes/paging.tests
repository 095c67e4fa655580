// Listing a folder by its old path.
import json
import random { Rng }
import server/scenarios { TestClient }
import ../client {
  add_tree, choose, folders_in, follow, lines_of, log_in, merge_with, names_in, names_on,
  new_address, pages_of, preview, propose, upload_all,
}
import ../main { with_server }

with scenarios

const old_quotes = "/trees/sales/folders/quotes"

// Returns the names of the quotes from number `first` up to `end`, which is left out.
fn quotes(first: Int, end: Int) -> List<Text> {
  List.filled_by(end - first, i => "q{(first + i).zero_pad(3)}.pdf")
}

test "a long folder can be paged through by its old path, however many merges later" {
  set_time_limit(120s)
  with_server(() => {
    meg = log_in("meg")
    for tree in ["sales", "ops", "all"] { add_tree(meg, tree) }
    for name in quotes(0, 250) { upload_all(meg, "sales", ["quotes/{name}"]) }
    early = meg.get(old_quotes).text_at("next")
    merge_with(meg, "sales", "ops", [("", "keep_both")])
    expect names_on(pages_of(meg, old_quotes))
      == [quotes(0, 100), quotes(100, 200), quotes(200, 250)]
    expect names_on(pages_of(meg, old_quotes, 1_000)) == [quotes(0, 250)]
    expect lines_of(follow(meg, "{old_quotes}?limit=1"), "items", ["name"]) == ["q000.pdf"]
    expect follow(meg, "{old_quotes}?from={early}").body
      == meg.get("/trees/ops/folders/quotes?from={early}").body

    merge_with(meg, "ops", "all", [("", "keep_both")])
    pages = pages_of(meg, old_quotes, 120)
    expect names_on(pages) == [quotes(0, 120), quotes(120, 240), quotes(240, 250)]
    expect pages.all(page => page.text_at("tree") == "all")
  })
}

test "a tree's old root pages through the root that it joined" {
  with_server(() => {
    meg = log_in("meg")
    for tree in ["a", "b"] { add_tree(meg, tree) }
    upload_all(meg, "a", ["1", "2", "3"])
    upload_all(meg, "b", ["4"])
    merge_with(meg, "a", "b", [("", "keep_both")])
    expect names_on(pages_of(meg, "/trees/a/folders/", 3)) == [["1", "2", "3"], ["4"]]
  })
}

test "a renamed folder whose name has to be escaped can be paged through by its old path" {
  with_server(() => {
    meg = log_in("meg")
    for tree in ["c", "d"] { add_tree(meg, tree) }
    folder = "R&D 50% #1?".percent_encode()
    for name in ["x", "y", "é"] { upload_all(meg, "c", ["{folder}/{name.percent_encode()}"]) }
    upload_all(meg, "d", [folder])
    merge_with(meg, "c", "d", [("", "keep_both")])
    pages = pages_of(meg, "/trees/c/folders/{folder}", 1)
    expect names_on(pages) == [["x"], ["y"], ["é"]]
    expect pages.all(page => page.text_at("path") == "R&D 50% #1? (from c)")
  })
}

test "a redirect has no query unless a listing is paged, and a bad limit is refused" {
  with_server(() => {
    meg = log_in("meg")
    for tree in ["sales", "ops"] { add_tree(meg, tree) }
    upload_all(meg, "sales", ["quotes/q"])
    merge_with(meg, "sales", "ops", [("", "keep_both")])
    for query in ["", "?", "?utm_source=mail"] {
      expect new_address(meg, "{old_quotes}{query}") == "/trees/ops/folders/quotes"
    }

    expect new_address(meg, "/trees/sales/files/quotes/q?limit=1&from=x")
      == "/trees/ops/files/quotes/q"
    for limit in ["0", "1001", "-1", "x", ""] {
      expect meg.get("{old_quotes}?limit={limit}").status() == 400
    }
  })
}

// There are so few names that most trees clash. An upload is refused if a file is in its way.
fn upload_at_random(client: TestClient, tree: Str, edit rng: Rng) {
  names = ["a", "R&D 50% #1?", "é+;="]
  for _ in 0..6 {
    path = List.filled_by(1 + rng.below(3), _ => names[rng.below(3)].percent_encode()).join("/")
    expect client.put("/trees/{tree}/files/{path}", tree, :text).status() is 200 | 201 | 409
  }
}

// `address` may be old or present. Each of `cursors` is tried as a `from`, whatever it came from.
fn expect_paging_works(client: TestClient, address: Str, limit: Int, cursors: [Text]) {
  plain = client.get(address)
  present: Text = if plain.status() == 307 { plain.header("location") } else { address }
  names = lines_of(client.get(present), "items", ["name"])
  pages = pages_of(client, address, limit)
  expect names_on(pages).flat_map(page => page) == names
  expect pages.map(page => page.body) == pages_of(client, present, limit).map(page => page.body)
  for cursor in cursors {
    query = "?from={cursor.percent_encode()}"
    expect follow(client, address + query).body == client.get(present + query).body
  }
}

test "any path of any folder pages as its present one does, and shows each item once" (
  seed: u64,
  junk: Text,
) {
  set_time_limit(5m)
  with_server(() => {
    var rng = random.new(seed), addresses = Set<Text>()
    meg = log_in("meg")
    trees = ["p", "q", "r"]
    for tree in trees {
      add_tree(meg, tree)
      upload_at_random(meg, tree, edit rng)
    }

    for (source, target) in [("p", "q"), ("q", "r")] {
      addresses.extend(folders_in(meg, source) + folders_in(meg, target))
      early = json.parse(meg.get("/trees/{source}/folders/?limit=1").body).at("next").opt_text()
      merge = propose(meg, source, target)
      choose(meg, merge, "", ["keep_both", "prefer_source", "prefer_target"][rng.below(3)])
      if rng.below(4) == 0 and names_in(meg, source, "").has("a") {
        choose(meg, merge, "a", "skip")
      }

      expect meg.post("{preview(meg, merge)}/apply", "").status() == 200
      for address in addresses {
        expect_paging_works(meg, address, 1 + rng.below(3), [junk, early else ""])
      }
    }
  })
}
