// Loads lists that are given as a name and the names that it includes. Ann's is "a", "gone" has no
// file and "unknown" isn't in the index. Returns the files that were read, and the problems.
fn loaded(lists: [(Str, Str)]) -> (List<Text>, List<Text>) {
  var rows: Text = "http://x.example/a | a | Ann\nhttp://x.example/gone | gone\n"
  for (name, _) in lists { rows.add("http://x.example/{name} | {name}\n") }

  var opened = List<Text>()
  library = load(index.read("index", rows), Moves.new(), file => {
    opened.push(file)
    (_, included) = lists.first_where(list => list.0 == file) else fail io.error("gone", :missing)
    outlines = included.words().map(name => "<outline type='include' url='{name}'/>\n")
    "<opml>{outlines.join("")}</opml>".into_bytes()
  })

  (opened, library.problems.map(problem => problem.text()))
}

test "a list that's included twice is read once, and is no circle" {
  expect loaded([("a", "b c b"), ("b", "d"), ("c", "d"), ("d", ""), ("unused", "unused")])
    == (["a", "b", "c", "d"], [])
}

test "each include on a circle is reported, and the others are still followed" {
  expect loaded([("a", "b"), ("b", "c"), ("c", "b d"), ("d", "d")])
    == (
      ["a", "b", "c", "d"],
      [
        "b:1: circular include: c leads back to this list",
        "c:1: circular include: b leads back to this list",
        "d:1: circular include: d leads back to this list",
      ],
    )
}

test "a missing list is reported, and the others are still read" {
  expect loaded([("a", "gone unknown b"), ("b", "")])
    == (
      ["a", "gone", "b"],
      [
        "a:2: the included list http://x.example/unknown isn't in the index",
        "gone: can't be read: no such file or folder",
      ],
    )
}

test "a failing disk isn't taken for a missing list" {
  lists = index.read("index", "http://x.example/a | a | Ann")
  expect load(lists, Moves.new(), _ => fail io.error("a", :other)) fails io.Error {
    reason: :other,
    ..,
  }
}
