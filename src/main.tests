// These tests run the real main on a simulated machine.
import server/scenarios {
  CommandResult, check_concurrent, read_file, remove_file, run_command, write_file,
}

const saved_index = """
  https://ann.example/all.opml | ann.opml | Ann
  https://bob.example/all.opml | bob.opml | Bob
  https://ann.example/sky.opml | more/sky.opml
  """

const ann = """
  <opml><body>
    <outline text="Tech"><outline text="Bits & Bytes" htmlUrl="http://www.bits.example"/></outline>
    <outline text="Sky" type="include" url="sky.opml"/>
  </body></opml>
  """

const bob =
  `<opml><outline text="Computers"><outline url="https://bits.example/#top"/></outline></opml>`

const sky = `<opml><outline text="Moon" url="https://moon.example/?a=1&b=2"/></opml>`
const all_seeds = "https://bits.example/\nhttps://moon.example/?a=1&b=2\n"

fn with_tool(scene: fn()) {
  files: List<(Str, [u8])> = [
    ("saved/index.txt", saved_index),
    ("saved/ann.opml", ann),
    ("saved/bob.opml", bob),
    ("saved/more/sky.opml", sky),
    ("aliases.txt", "Technology | Tech | Computers"),
  ]

  scenarios.run(main, autostart: false, files: files, scene)
}

test "the lists are woven into an outline and seeds" with scenarios {
  with_tool(() => {
    expect run_command("saved out --aliases aliases.txt")
      == CommandResult { stderr: "weave: wrote 2 sites from 2 curators, with 0 problems\n" }
    expect read_file("out/seeds.txt") == all_seeds
    expect read_file("out/directory.opml") == """
      <?xml version="1.0" encoding="UTF-8"?>
      <opml version="2.0">
        <head>
          <title>Blogroll directory</title>
        </head>
        <body>
          <outline text="Sky">
            <outline text="Moon" type="link" url="https://moon.example/?a=1&amp;b=2" recommendedBy="Ann"/>
          </outline>
          <outline text="Technology">
            <outline text="Bits &amp; Bytes" type="link" url="https://bits.example/" recommendedBy="Ann | Bob"/>
          </outline>
        </body>
      </opml>

      """
  })
}

test "a circle and a missing copy are reported, and the other links are written" with scenarios {
  with_tool(() => {
    remove_file("saved/bob.opml")
    write_file("saved/more/sky.opml", sky.replace("<opml>", "<opml><outline url='all.opml'/>"))
    expect run_command("saved out") == CommandResult {
      exit_code: 1,
      stderr: """
        weave: bob.opml: can't be read: no such file or folder
        weave: ann.opml:3: circular include: more/sky.opml leads back to this list
        weave: more/sky.opml:1: circular include: ann.opml leads back to this list
        weave: wrote 2 sites from 2 curators, with 3 problems

        """,
    }

    expect read_file("out/seeds.txt") == "http://www.bits.example/\nhttps://moon.example/?a=1&b=2\n"
  })
}

test "a list can't send control characters to the terminal" with scenarios {
  with_tool(() => {
    write_file("saved/bob.opml", "<opml><outline url='x:\u{1b}[2J\nweave: ok'/></opml>")
    lines = run_command("saved out").stderr.lines().map(line => copy line)
    expect lines.size == 2 and not lines[0].has_controls()
  })
}

fn refusal(message: Str) -> CommandResult {
  CommandResult { exit_code: 2, stderr: "weave: {message}\n" }
}

test "nothing is written if the index or the alias list can't be used" with scenarios {
  with_tool(() => {
    expect run_command("nowhere out") == refusal("nowhere/index.txt: no such file or folder")
    expect run_command("saved out --aliases x") == refusal("x: no such file or folder")
    write_file("aliases.txt", "Tech |")
    expect run_command("saved out --aliases aliases.txt")
      == refusal("aliases.txt:1: a folder's name is missing")
    write_file("saved/index.txt", "ann | ann.opml | Ann")
    expect run_command("saved out") == refusal(`index.txt:1: "ann" isn't an http or https address`)
    expect run_command("saved").exit_code == 2
    expect read_file("out/directory.opml") is none and read_file("out/seeds.txt") is none
  })
}

test "output that can't be written is exit code 3" with scenarios {
  with_tool(() => {
    write_file("out/directory.opml/in the way", "")
    stderr = "weave: can't write the output: out/directory.opml: it's a folder\n"
    expect run_command("saved out") == CommandResult { exit_code: 3, stderr }
  })
}

test "an input is never overwritten" with scenarios {
  with_tool(() => {
    write_file("out/seeds.txt", "Sky | Space")
    expect run_command("saved out --aliases ./out/seeds.txt")
      == refusal("seeds.txt: this is one of the inputs, so choose another OUT folder")
    expect read_file("out/seeds.txt") == "Sky | Space"

    // This copy is in the index, though nothing includes it.
    write_file("saved/index.txt", "{saved_index}\nhttps://cy.example/ | more/directory.opml")
    write_file("saved/more/directory.opml", sky)
    expect run_command("saved saved/more")
      == refusal("directory.opml: this is one of the inputs, so choose another OUT folder")
    expect read_file("saved/more/directory.opml") == sky

    // Writing beside the inputs is fine, and so is replacing earlier output.
    for _ in 0..2 { expect run_command("saved saved").exit_code == 0 }
  })
}

test "two runs at once leave both files from one of them" with scenarios {
  with_tool(() => {
    write_file("other/index.txt", "https://cy.example/ | cy.opml | Cy")
    write_file("other/cy.opml", sky)
    check_concurrent("saved out", "other out")
  })
}

test "whatever fails, each output is the old one or the new one" with scenarios {
  with_tool(() => {
    expect run_command("saved whole").exit_code == 0
    write_file("out/directory.opml", "old")
    write_file("out/seeds.txt", "old")

    exit_code = simulate(() => run_command("saved out")).exit_code
    for name in ["directory.opml", "seeds.txt"] {
      written = read_file("out/{name}")
      is_new = written == read_file("whole/{name}")
      if exit_code == 0 { expect is_new } else { expect is_new or written == "old" }
    }
  })
}

// What follows is a slow, plain model of the rules. It calls none of the program's code.

// Every list is in the index, in this order.
table ListName | curator: Str {
  ann          | "Ann"
  bob          | "Bob"
  cy           | "Cy"
  club         | ""
  guild        | ""
}

// `merged` is the folder that the alias list and the rules on case make of `written`.
table FolderName | written: Str | merged: Str {
  top            | ""           | ""
  tech           | "Tech"       | "Technology/"
  computers      | "COMPUTERS"  | "Technology/"
  food           | "Food"       | "Food/"
  sky            | "Sky"        | "Sky/"
}

table Spelling | written: Str                         | site: Str {
  plain        | "https://s.example/a"                | "https://s.example/a"
  messy        | "HTTPS://S.example:443/x/../%61#top" | "https://s.example/a"
  capital      | "https://s.example/A"                | "https://s.example/A"
  query        | "https://s.example/a?b&c"            | "https://s.example/a?b&c"
  escaped      | "https://s.example/a?b&amp;c"        | "https://s.example/a?b&c"
}

type Target = site(Spelling) | include(ListName)
data Entry { list: ListName, folder: FolderName, target: Target }

fn model_path(outer: Str, folder: FolderName) -> Text {
  if outer.ends_with(folder.merged) { outer } else { "{outer}{folder.merged}" }
}

// Returns the site and the folder of each of a curator's listings, in the order that they count.
fn model_listings(entries: [Entry], own: ListName) -> List<(Text, Text)> {
  var lists: List<(ListName, Text)> = [(own, "")], listings = List<(Text, Text)>()
  for turn in 0..ListName.all.size {
    (list, outer) = copy lists.get(turn) else break
    for entry in entries.filter(entry => entry.list == list) {
      path = model_path(outer, entry.folder)
      match entry.target {
        :site(spelling) => listings.push((spelling.site, path))
        :include(next) => if next.curator == "" and lists.all(each => each.0 != next) {
          lists.push((next, path))
        }
      }
    }
  }

  listings
}

// Returns a line for each site, with its folder and credits.
fn model_directory(entries: [Entry]) -> List<Text> {
  var lines = List<Text>()
  for site in Set.of(Spelling.all.map(spelling => spelling.site)) {
    var credits = List<Str>(), votes = List<Text>()
    for own in [ListName.ann, :bob, :cy] {
      paths = model_listings(entries, own).filter(each => each.0 == site).map(each => copy each.1)
      if not paths.is_empty() { credits.push(own.curator) }
      if paths.first_where(path => path != "") is some(path) { votes.push(path) }
    }

    winner = votes.first_where(vote => {
      votes.all(other => votes.count(each => each == other) <= votes.count(each => each == vote))
    })

    if not credits.is_empty() { lines.push("{winner else ""} {site} {credits.join(" | ")}") }
  }

  lines.sorted()
}

fn model_leads_to(entries: [Entry], from: ListName, to: ListName) -> Bool {
  var seen = Set.of([from])
  for _ in ListName.all {
    for entry in entries {
      if seen.has(entry.list) and entry.target is :include(next) { seen.add(next) }
    }
  }

  seen.has(to)
}

fn model_circle_count(entries: [Entry]) -> Int {
  entries.count(entry => {
    entry.target is :include(next)
      and model_leads_to(entries, next, entry.list)
      and [ListName.ann, :bob, :cy].any(own => model_leads_to(entries, own, entry.list))
  })
}

fn save_lists(entries: [Entry]) {
  rows = ListName.all.map(list => "https://x.example/{list.name} | {list.name} | {list.curator}")
  write_file("saved/index.txt", rows.join("\n"))
  for list in ListName.all {
    outlines = entries.filter(entry => entry.list == list).map(entry => {
      inner = match entry.target {
        :site(spelling) => "<outline url='{spelling.written}'/>"
        :include(next) => "<outline type='include' url='{next.name}'/>"
      }

      "<outline text='{entry.folder.written}'>{inner}</outline>"
    })

    write_file("saved/{list.name}", "<opml>{outlines.join("\n")}</opml>")
  }
}

// Reads the written outline back into the model's lines.
fn written_directory(outline: Str) -> List<Text> {
  var path = List<Text>(), lines = List<Text>()
  for line in outline.lines() {
    match line.trim().split('"').list() {
      ["<outline text=", name, ">"] => path.push("{name}/")
      ["</outline>"] => _ = path.pop()
      [_, _, _, "link", _, site, _, credits, "/>"] =>
        lines.push("{path.join("")} {site.replace("&amp;", "&")} {credits}")
      else => {}
    }
  }

  lines.sorted()
}

test "the whole command agrees with a plain model" (entries: List<Entry>) with scenarios {
  with_tool(() => {
    save_lists(entries)
    result = run_command("saved out --aliases aliases.txt")

    expected = model_directory(entries)
    expect written_directory(read_file("out/directory.opml") else panic("no outline")) == expected
    expect read_file("out/seeds.txt")
      == expected.map(line => "{line.split(' ').list()[1]}\n").sorted().join("")

    circles = model_circle_count(entries)
    expect result.stderr.count("circular include") == circles
    expect result.exit_code == if circles == 0 { 0 } else { 1 }
  })
}
