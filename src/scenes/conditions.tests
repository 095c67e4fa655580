// If-Match and If-None-Match, on uploads and deletions.
import codec
import sha256
import sim
import tasks
import server/scenarios { TestClient }
import ../client {
  add_tree, follow, log_in, merge_with, preview, propose, upload_all, upload_during,
}
import ../main { with_server }

with scenarios

const note = "/trees/ops/files/n.txt"

fn tag_of(contents: Str) -> Text { "\"{codec.hex(sha256.sha256(contents))}\"" }

fn if_match(client: TestClient, contents: Str) -> TestClient {
  client.with_header("if-match", tag_of(contents))
}

// Returns the manager of a tree whose note says "one".
fn set_up_note() -> TestClient {
  meg = log_in("meg")
  for name in ["ops", "archive"] { add_tree(meg, name) }
  expect meg.with_header("if-none-match", "*").put(note, "one", :text).status() == 201
  meg
}

test "an upload or a deletion whose condition fails changes nothing" {
  with_server(() => {
    meg = set_up_note()
    expect meg.with_header("if-none-match", "*").put(note, "one", :text).status() == 412
    expect if_match(meg, "one").put(note, "two", :text).status() == 200
    merge = propose(meg, "ops", "archive")
    _ = preview(meg, merge)
    expect if_match(meg, "one").put(note, "three", :text).status() == 412
    expect if_match(meg, "one").delete(note).status() == 412
    expect meg.get(note).body == "two" and meg.get(merge).json_at("preview.is_stale") == "false"

    expect if_match(meg, "two").delete(note).status() == 204
    expect if_match(meg, "two").delete(note).status() == 404
    expect meg.with_header("if-match", "*").put(note, "four", :text).status() == 412
  })
}

test "a tag without its quotes names no file, and any upload that's saved makes a preview stale" {
  with_server(() => {
    meg = log_in("meg")
    for name in ["a", "b"] { add_tree(meg, name) }
    upload_all(meg, "a", ["docs/f=one"])
    merge = propose(meg, "a", "b")
    _ = preview(meg, merge)
    (file, bare) = ("/trees/a/files/docs/f", codec.hex(sha256.sha256("one")))
    expect meg.put("/trees/a/folders/docs", "").status() == 204
    expect meg.with_header("if-match", bare).put(file, "one", :text).status() == 412
    expect meg.get(merge).json_at("preview.is_stale") == "false"
    expect meg.with_header("if-none-match", bare).put(file, "one", :text).status() == 200
    expect meg.get(merge).json_at("preview.is_stale") == "true"
  })
}

test "of two uploads with one tag that both begin before either ends, only one is saved" {
  with_server(() => {
    meg = set_up_note()
    slow = if_match(meg, "one").with_slow_body(2s)
    edits = ["two", "three"]
    statuses =
      simulate(only: [], () => tasks.map(edits, text => slow.put(note, text, :text).status()))
    expect statuses.sorted() == [200, 412]
    expect meg.get(note).body == edits[if statuses[0] == 200 { 0 } else { 1 }]
  })
}

test "the other refusals come before a failed condition, and folders ignore conditions" {
  with_server(() => {
    meg = set_up_note()
    wrong = if_match(meg, "something else")
    expect wrong.put("{note}/below", "", :text).text_at("error") == "in_the_way"
    expect wrong.put("/trees/none/files/n.txt", "", :text).status() == 404
    expect wrong.put("/trees/ops/folders/docs", "").status() == 201
    expect wrong.delete("/trees/ops/files/docs").status() == 404
    expect wrong.delete("/trees/ops/folders/docs").status() == 204

    merge_with(meg, "ops", "archive", [("", "keep_both")])
    for client in [wrong, if_match(meg, "one"), meg.with_header("if-match", "*")] {
      for refusal in [client.put(note, "two", :text), client.delete(note)] {
        expect refusal.status() == 409 and refusal.text_at("error") == "moved"
      }
    }
  })
}

// What either header may hold, and whether that names a file which says "one". HTTP compares tags
// strongly for If-Match, and weakly for If-None-Match.
data Tags { text: Text, names_strongly: Bool, names_weakly: Bool }

fn every_kind_of_tags() -> List<Tags?> {
  (right, wrong) = (tag_of("one"), tag_of("two"))
  var all: List<Tags?> = [none]
  for text in ["*", right, "\"a,b\" , {wrong},{right}", "{wrong}, ".repeat(50) + right] {
    all.push(Tags { text, names_strongly: true, names_weakly: true })
  }

  all.push(Tags { text: "W/{right}", names_strongly: false, names_weakly: true })
  for text in [wrong, "{wrong}, \"*\"", `"a,*,b"`] {
    all.push(Tags { text, names_strongly: false, names_weakly: false })
  }

  all
}

test "a write goes ahead just if both of its conditions hold, and otherwise changes nothing" {
  set_time_limit(120s)
  (method, exists, status) =
    each(("PUT", true, 200), ("PUT", false, 201), ("DELETE", true, 204), ("DELETE", false, 404))
  with_server(() => {
    meg = set_up_note()
    for must_match in every_kind_of_tags() {
      for must_not_match in every_kind_of_tags() {
        _ = if exists { meg.put(note, "one", :text) } else { meg.delete(note) }

        // No other condition counts.
        var client = meg.with_header("if-unmodified-since", "Fri, 01 Jan 2010 00:00:00 GMT")
        var holds = true
        if must_match is some(tags) {
          client = client.with_header("if-match", tags.text)
          holds = exists and tags.names_strongly
        }

        if must_not_match is some(tags) {
          client = client.with_header("if-none-match", tags.text)
          holds = holds and not (exists and tags.names_weakly)
        }

        before = (meg.get("/trees").body, meg.get(note).body)
        sent = (must_match?.text, must_not_match?.text)
        expect (sent, client.call(method, note, "", :text).status())
          == (sent, if holds or status == 404 { status } else { 412 })
        if not holds {
          expect (meg.get("/trees").body, meg.get(note).body) == before
        }
      }
    }
  })
}

test "an upload's condition is judged as it's saved, whatever overtakes it" {
  (header, rival, status) = each(
    ("if-match", "PUT", 412),
    ("if-match", "DELETE", 412),
    ("if-match", "merge", 409),
    ("if-none-match", "PUT", 412),
  )
  with_server(() => {
    meg = set_up_note()
    if header == "if-none-match" { expect meg.delete(note).status() == 204 }
    tags: Text = if header == "if-match" { tag_of("one") } else { "*" }
    guarded = meg.with_header(header, tags)
    (reply, left_by_rival) = upload_during(guarded, note, "a slow edit", () => {
      if rival == "merge" {
        merge_with(meg, "ops", "archive", [("", "keep_both")])
      } else {
        expect meg.call(rival, note, "", :text).status() < 300
      }

      (meg.get("/trees").body, follow(meg, note).body)
    })

    expect reply.status() == status
    expect (meg.get("/trees").body, follow(meg, note).body) == left_by_rival
  })
}

test "a download's ETag isn't the file's tag, as README.md warns" {
  with_server(() => {
    meg = set_up_note()
    guarded = meg.with_header("if-match", meg.get(note).header("etag"))
    refusal = guarded.put(note, "two", :text)
    expect refusal.status() == 412 and refusal.text_at("error") == "bad_condition"
  })
}

test "members who save with the tag of what they downloaded never lose each other's edits" {
  with_server(() => {
    meg = set_up_note()
    names = ["ann", "bo", "cy"]
    simulate(only: [], () => sim.each_index(names.size, i => {
      // A try only fails because someone else has saved, which each of them does once.
      for _ in names {
        seen = meg.get(note).body
        status = if_match(meg, seen).put(note, "{seen} {names[i]}", :text).status()
        if status == 200 { return }
        expect status == 412
      }
    }))

    expect meg.get(note).body.words().list().sorted() == ["ann", "bo", "cy", "one"]
  })
}
