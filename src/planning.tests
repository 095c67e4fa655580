// Each item is "path=contents" for a file, or "path" for a folder. The folders above it are
// implied.
fn listing(name: Str, items: [Str]) -> Listing {
  var all = Map<Text, Content>()
  all[""] = :folder
  for item in items {
    (path, contents) = item.cut('=')
    for at, byte in path.bytes {
      if byte == '/' { all[path[..at]] = :folder }
    }

    all[path] = if contents is some(hash) { :file(hash) } else { :folder }
  }

  Listing { name, items: all }
}

// Returns a line for each source file, and then one for each of the target's items that gives way.
fn planned(source: [Str], target: [Str], chosen: [(Text, Choice)]) -> List<Text> {
  made = plan(listing("sales", source), listing("ops", target), Map.of_pairs(chosen))
  var lines = List<Text>()
  for path, step in made.steps {
    if step.content != :folder { lines.push("{path}: {step.outcome} {step.to else "-"}") }
  }

  for path, to in made.set_aside { lines.push("{path}: set aside {to}") }
  lines
}

test "files that don't conflict ignore every choice but skip" {
  choice = each(Choice.keep_both, :prefer_source, :prefer_target)
  expect planned(["d/a=1", "b=2"], ["d/c=3", "b=2"], [("", choice)])
    == ["d/a: moved d/a", "b: identical b"]
  expect planned(["d/a=1", "b=2"], ["b=2"], [("", :skip)]) == ["d/a: skipped -", "b: skipped -"]
}

test "each choice settles two files that differ" {
  expect planned(["a.txt=1"], ["a.txt=2"], []) fails Undecided { path: "a.txt" }
  expect planned(["a.txt=1"], ["a.txt=2"], [("", :keep_both)])
    == ["a.txt: renamed a (from sales).txt"]
  expect planned(["a=1"], ["a=2"], [("", :prefer_target)]) == ["a: displaced Displaced/sales/a"]
  expect planned(["a=1"], ["a=2"], [("", :prefer_source)])
    == ["a: moved a", "a: set aside Displaced/ops/a"]
}

test "a file that's preferred to a folder sets all of it aside" {
  expect planned(["a=1"], ["a/b=2", "ab=3"], [("a", :prefer_source)])
    == ["a: moved a", "a: set aside Displaced/ops/a", "a/b: set aside Displaced/ops/a/b"]
}

test "inside a folder that meets a file, each item follows its own choice" {
  chosen: List<(Text, Choice)> = [
    ("v1.0", :keep_both),
    ("v1.0/b", :skip),
    ("v1.0/c", :prefer_target),
    ("v1.0/d", :prefer_source),
  ]
  expect planned(["v1.0/x/a=1", "v1.0/b=2", "v1.0/c=3", "v1.0/d=4"], ["v1.0=5"], chosen) == [
    "v1.0/x/a: renamed v1.0 (from sales)/x/a",
    "v1.0/b: skipped -",
    "v1.0/c: displaced Displaced/sales/v1.0/c",
    "v1.0/d: moved v1.0/d",
    "v1.0: set aside Displaced/ops/v1.0",
  ]
}

test "an empty folder that meets a file needs a choice too" {
  expect planned(["a"], ["a=1"], []) fails Undecided { path: "a" }
}

test "a name that's made up is free in both trees" {
  expect planned(["a=1", "a (from sales)=2"], ["a=3", "a (from sales 2)"], [("", :keep_both)])
    == ["a: renamed a (from sales 3)", "a (from sales): moved a (from sales)"]
  expect planned(["a=1", "Displaced 2"], ["a=2", "Displaced=3"], [("", :prefer_target)])
    == ["a: displaced Displaced 3/sales/a"]
}

test "two items that would be given one name get different ones" {
  (file, folder) = ("a.b (from sales)", "a (from sales).b")
  expect planned(["{file}=1", "{folder}/c=2"], ["{file}=3", "{folder}=4"], [("", :keep_both)]) == [
    "{file}: renamed a (from sales).b (from sales)",
    "{folder}/c: renamed a (from sales).b (from sales 2)/c",
  ]
}
