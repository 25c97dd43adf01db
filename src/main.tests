// These tests run the real main on a simulated machine.
import server/scenarios {
  CommandResult, check_concurrent, read_file, remove_file, run_command, write_file,
}
import ./command/helpers {
  address_of_size, blog, expect_problems, feed_alone, folder, links, run_corrected, save_lists,
  sites_shown, sites_written, success,
}

const saved_index = """
  https://ann.example/all.opml | ann.opml | Ann
  https://bob.example/all.opml | bob.opml | Bob
  https://ann.example/sky.opml | more/sky.opml
  """

const ann = """
  <opml><body>
    <outline text="Tech"><outline text="Bits & Bytes" htmlUrl="http://www.bits.example"/></outline>
    <outline text="Sky" type="include" url="sky.opml"/>
  </body></opml>
  """

const bob =
  `<opml><outline text="Computers"><outline url="https://bits.example/#top"/></outline></opml>`

const sky = `<opml><outline text="Moon" url="https://moon.example/?a=1&b=2"/></opml>`
const all_seeds = "https://bits.example/\nhttps://moon.example/?a=1&b=2\n"

pub fn with_empty_disk(scene: fn()) { scenarios.run(main, autostart: false, scene) }

fn with_sample_lists(scene: fn()) {
  files: List<(Str, [u8])> = [
    ("saved/index.txt", saved_index),
    ("saved/ann.opml", ann),
    ("saved/bob.opml", bob),
    ("saved/more/sky.opml", sky),
    ("aliases.txt", "Technology | Tech | Computers"),
  ]

  scenarios.run(main, autostart: false, files: files, scene)
}

test "the lists are woven into an outline and seeds" with scenarios {
  with_sample_lists(() => {
    expect run_command("saved out --aliases aliases.txt")
      == CommandResult { stderr: "weave: wrote 2 sites from 2 curators, with 0 problems\n" }
    expect read_file("out/seeds.txt") == all_seeds
    expect read_file("out/directory.opml") == """
      <?xml version="1.0" encoding="UTF-8"?>
      <opml version="2.0">
        <head>
          <title>Blogroll directory</title>
        </head>
        <body>
          <outline text="Sky">
            <outline text="Moon" type="link" url="https://moon.example/?a=1&amp;b=2" recommendedBy="Ann"/>
          </outline>
          <outline text="Technology">
            <outline text="Bits &amp; Bytes" type="link" url="https://bits.example/" recommendedBy="Ann | Bob"/>
          </outline>
        </body>
      </opml>

      """
  })
}

test "a circle and a missing copy are reported, and the other links are written" with scenarios {
  with_sample_lists(() => {
    remove_file("saved/bob.opml")
    write_file("saved/more/sky.opml", sky.replace("<opml>", "<opml><outline url='all.opml'/>"))
    expect run_command("saved out") == CommandResult {
      exit_code: 1,
      stderr: """
        weave: bob.opml: can't be read: no such file or folder
        weave: ann.opml:3: circular include: more/sky.opml leads back to this list
        weave: more/sky.opml:1: circular include: ann.opml leads back to this list
        weave: wrote 2 sites from 2 curators, with 3 problems

        """,
    }

    expect read_file("out/seeds.txt") == "http://www.bits.example/\nhttps://moon.example/?a=1&b=2\n"
  })
}

test "a copy that isn't there doesn't stop a run from replacing earlier output" with scenarios {
  file = each("gone.opml", "gone/cy.opml", "ann.opml/cy.opml", "more")
  with_sample_lists(() => {
    write_file("saved/index.txt", "{saved_index}\nhttps://cy.example/ | {file} | Cy")
    write_file("out/seeds.txt", "old")
    expect run_command("saved out").exit_code == 1
    expect read_file("out/seeds.txt") == all_seeds
  })
}

test "including a curator's list by its old address doesn't take their credit" with scenarios {
  with_sample_lists(() => {
    write_file("saved/index.txt", "{saved_index}\nhttps://old.example/bob.opml | bob.opml")
    write_file("saved/ann.opml", "<opml><outline url='https://old.example/bob.opml'/></opml>")
    expect run_command("saved out").exit_code == 0
    expect sites_written().map(site => site.credits) == ["Bob"]
  })
}

test "a list can't send control characters to the terminal" with scenarios {
  with_sample_lists(() => {
    write_file("saved/bob.opml", "<opml><outline url='x:\u{1b}[2J\nweave: ok'/></opml>")
    lines = run_command("saved out").stderr.lines().map(line => copy line)
    expect lines.size == 2 and not lines[0].has_controls()
  })
}

fn refusal(message: Str) -> CommandResult {
  CommandResult { exit_code: 2, stderr: "weave: {message}\n" }
}

test "nothing is written if the index or the alias list can't be used" with scenarios {
  with_sample_lists(() => {
    expect run_command("nowhere out") == refusal("nowhere/index.txt: no such file or folder")
    expect run_command("saved out --aliases x") == refusal("x: no such file or folder")
    write_file("aliases.txt", "Tech |")
    expect run_command("saved out --aliases aliases.txt")
      == refusal("aliases.txt:1: a folder's name is missing")
    write_file("saved/index.txt", "ann | ann.opml | Ann")
    expect run_command("saved out") == refusal(`index.txt:1: "ann" isn't an http or https address`)
    expect run_command("saved").exit_code == 2
    expect read_file("out/directory.opml") is none and read_file("out/seeds.txt") is none
  })
}

test "output that can't be written is exit code 3" with scenarios {
  with_sample_lists(() => {
    write_file("out/directory.opml/in the way", "")
    stderr = "weave: can't write the output: out/directory.opml: it's a folder\n"
    expect run_command("saved out") == CommandResult { exit_code: 3, stderr }
  })
}

test "an input is never overwritten" with scenarios {
  with_sample_lists(() => {
    write_file("out/seeds.txt", "Sky | Space")
    expect run_command("saved out --aliases ./out/seeds.txt")
      == refusal("seeds.txt: this is one of the inputs, so choose another OUT folder")
    expect read_file("out/seeds.txt") == "Sky | Space"

    // This copy is in the index, though nothing includes it.
    write_file("saved/index.txt", "{saved_index}\nhttps://cy.example/ | more/directory.opml")
    write_file("saved/more/directory.opml", sky)
    expect run_command("saved saved/more")
      == refusal("directory.opml: this is one of the inputs, so choose another OUT folder")
    expect read_file("saved/more/directory.opml") == sky

    // Writing beside the inputs is fine, and so is replacing earlier output.
    for _ in 0..2 { expect run_command("saved saved").exit_code == 0 }
  })
}

test "two runs at once leave both files from one of them" with scenarios {
  with_sample_lists(() => {
    write_file("other/index.txt", "https://cy.example/ | cy.opml | Cy")
    write_file("other/cy.opml", sky)
    check_concurrent("saved out", "other out")
  })
}

test "whatever fails, each output is the old one or the new one" with scenarios {
  with_sample_lists(() => {
    expect run_command("saved whole").exit_code == 0
    write_file("out/directory.opml", "old")
    write_file("out/seeds.txt", "old")

    exit_code = simulate(() => run_command("saved out")).exit_code
    for name in ["directory.opml", "seeds.txt"] {
      written = read_file("out/{name}")
      is_new = written == read_file("whole/{name}")
      if exit_code == 0 { expect is_new } else { expect is_new or written == "old" }
    }
  })
}

test "a feed alone joins the page that most curators give beside it" with scenarios {
  with_sample_lists(() => {
    save_lists([
      ("Mal", blog("https://spam.example/", "https://a.example/rss")),
      ("Ann", blog("https://a.example/", "http://a.example/rss")),
      ("Bob", blog("https://a.example/", "https://a.example/rss")),
      ("Cy", feed_alone("https://a.example/rss")),
    ])
    expect run_command("saved out").exit_code == 0
    expect sites_shown() == ["https://a.example/ by Ann | Bob | Cy", "https://spam.example/ by Mal"]
    expect sites_written().all(site => site.feed == "https://a.example/rss")
  })
}

test "a feed whose pages tie is a site of its own, however often one is given" with scenarios {
  with_sample_lists(() => {
    save_lists([
      ("Mal", blog("https://spam.example/", "https://a.example/rss").repeat(3)),
      ("Ann", blog("https://a.example/", "https://a.example/rss")),
      ("Cy", feed_alone("https://a.example/rss")),
    ])
    expect run_command("saved out").exit_code == 0
    expect sites_shown() == [
      "https://a.example/ by Ann",
      "https://a.example/rss by Cy",
      "https://spam.example/ by Mal",
    ]
  })
}

test "blogs whose pages are relative to their feeds stay apart" with scenarios {
  outlines = blog("/", "https://a.example/rss")
    + blog("/", "https://b.example/rss")
    + blog("./notes/", "./feeds/notes.xml")
  with_sample_lists(() => {
    save_lists([("Ann", outlines)])
    expect run_command("saved out").exit_code == 0
    expect sites_written().size == 3
    expect read_file("out/seeds.txt")
      == "https://a.example/\nhttps://ann.example/notes/\nhttps://b.example/\n"
  })
}

test "a feed that's given as a url joins its site" with scenarios {
  with_sample_lists(() => {
    save_lists([
      ("Ann", blog("https://a.example/", "https://a.example/rss")),
      ("Bob", "<outline type='rss' url='https://a.example/rss'/>"),
      ("Cy", "<outline type='atom' url='https://a.example/rss'/>"),
    ])
    expect run_command("saved out").exit_code == 0
    expect sites_shown() == ["https://a.example/ by Ann | Bob | Cy"]
  })
}

// The club's address has a query.
const club_index: List<Text> = [
  "https://ann.example/l.opml | ann | Ann",
  "https://club.example/list.opml?raw=1 | club",
]

test "a link to a list is read though it has a query" with scenarios {
  anns = links(["https://club.example/list.opml?raw=1", "https://view.example/?u=list.opml"])
  clubs = links(["https://a.example/", "https://b.example/"])
  with_empty_disk(() => {
    save_lists([("ann", anns), ("club", clubs)], club_index)
    expect run_command("saved out") == success("wrote 3 sites from 1 curator, with 0 problems")
    expect read_file("out/seeds.txt")
      == "https://a.example/\nhttps://b.example/\nhttps://view.example/?u=list.opml\n"
  })
}

test "a link to a list is reported if the index has it only with another query" with scenarios {
  anns = links(["https://club.example/list.opml?raw=2", "https://a.example/"])
  with_empty_disk(() => {
    save_lists([("ann", anns), ("club", links(["https://b.example/"]))], club_index)
    expect run_command("saved out") == CommandResult {
      exit_code: 1,
      stderr: """
        weave: ann:1: the included list https://club.example/list.opml?raw=2 isn't in the index
        weave: wrote 1 site from 1 curator, with 1 problem

        """,
    }
  })
}

test "an address of 8,000 bytes is kept, even with a fragment on top" with scenarios {
  with_empty_disk(() => {
    save_lists([("Ann", links(["{address_of_size(8000)}#top"]))])
    expect run_command("saved out").exit_code == 0
    expect read_file("out/seeds.txt") == "{address_of_size(8000)}\n"
  })
}

test "a longer address stops the run in the index, and is skipped in a list" with scenarios {
  shown = "the address that starts \"{address_of_size(100)}\""
  with_sample_lists(() => {
    write_file("saved/index.txt", "{saved_index}\n{address_of_size(8001)} | unused.opml")
    expect run_command("saved out") == refusal("index.txt:4: {shown} is too long")
    expect read_file("out/seeds.txt") is none

    save_lists([("ann", links([address_of_size(8001), "https://b.example/"]))])
    expect run_command("saved out") == CommandResult {
      exit_code: 1,
      stderr: """
        weave: ann:1: skipped {shown}, which is too long
        weave: wrote 1 site from 1 curator, with 1 problem

        """,
    }

    expect read_file("out/seeds.txt") == "https://b.example/\n"
  })
}

test "nothing is written if the corrections can't be used" with scenarios {
  with_sample_lists(() => {
    expect run_command("saved out --corrections x") == refusal("x: no such file or folder")
    expect run_corrected(["block | *.a/b"]) == refusal(`fixes.txt:2: "a/b" isn't a host`)
    expect run_corrected([
      "block | *.spam.example",
      "move | https://a.example/* | https://b.example/",
    ]) == refusal("fixes.txt:3: a move needs /* on both sides, or on neither")
    expect run_corrected([
      "move | https://a.example/ | https://b.example/ann",
      "move | http://www.b.example/* | https://c.example/*",
    ]) == refusal("fixes.txt:2: line 3 would move this new address again, but moves don't chain")
    expect read_file("out/directory.opml") is none and read_file("out/seeds.txt") is none
  })
}

test "the corrections are never overwritten" with scenarios {
  name = each("seeds.txt", "directory.opml")
  with_sample_lists(() => {
    write_file("out/{name}", "block | *.spam.example")
    expect run_command("saved out --corrections out/{name}")
      == refusal("{name}: this is one of the inputs, so choose another OUT folder")
    expect read_file("out/{name}") == "block | *.spam.example"
  })
}

// Each row is FILE | CURATOR. The lists are side by side, so one includes another by its file's
// name.
fn index_of(rows: [Str]) -> List<Text> {
  rows.map(row => "https://lists.example/{row.cut(' ').0} | {row}")
}

fn include(name: Str, file: Str) -> Text { "<outline text='{name}' type='include' url='{file}'/>" }

test "an include keeps its folder though its curator is named for both lists" with scenarios {
  site = links(["https://a.example/"])
  with_empty_disk(() => {
    save_lists(
      [
        ("ann", include("Astronomy", "sky")),
        ("sky", site),
        ("bob", folder("Misc", site)),
        ("cy", folder("Astronomy", site)),
      ],
      index_of(["ann | Ann", "sky | Ann", "bob | Bob", "cy | Cy"]),
    )
    expect run_command("saved out") == success("wrote 1 site from 3 curators, with 0 problems")
    expect sites_shown() == ["Astronomy/ https://a.example/ by Ann | Bob | Cy"]
  })
}

test "a curator's list counts after the one that includes it, but only for them" with scenarios {
  with_empty_disk(() => {
    save_lists(
      [
        ("ann", include("Astronomy", "sky") + folder("Food", links(["https://b.example/"]))),
        (
          "sky",
          folder("Maps", links(["https://a.example/", "https://b.example/", "https://c.example/"])),
        ),
        ("cy", folder("Maps", links(["https://c.example/"]))),
      ],
      index_of(["sky | Ann", "ann | Ann", "sky | Bob", "cy | Cy"]),
    )
    expect run_command("saved out") == success("wrote 3 sites from 3 curators, with 0 problems")
    expect sites_shown() == [
      "Astronomy/Maps/ https://a.example/ by Ann | Bob",
      "Food/ https://b.example/ by Ann | Bob",
      "Maps/ https://c.example/ by Ann | Bob | Cy",
    ]
  })
}

test "a circle of a curator's lists starts from the first of them in the index" with scenarios {
  with_empty_disk(() => {
    save_lists(
      [
        ("ann", include("Astronomy", "sky") + links(["https://b.example/"])),
        ("sky", links(["https://a.example/"]) + include("Home", "ann")),
      ],
      index_of(["ann | Ann", "sky | Ann"]),
    )
    expect_problems("wrote 2 sites from 1 curator, with 2 problems")
    expect sites_shown() == ["Astronomy/ https://a.example/ by Ann", "https://b.example/ by Ann"]
  })
}

test "an address that's quoted in a description is reported, and isn't the site" with scenarios {
  player = `description="[player url="https://sound.example/1" width="300"]"`
  with_empty_disk(() => {
    save_lists([
      ("Ann", "<outline text=\"Blog\" type=\"rss\" {player} xmlUrl=\"https://a.example/rss\"/>"),
      ("Bob", feed_alone("https://a.example/rss")),
      ("Cy", links(["https://sound.example/1"])),
    ])
    expect run_command("saved out") == CommandResult {
      exit_code: 1,
      stderr: """
        weave: Ann:1: skipped this entry's url, as its tag is too damaged
        weave: wrote 2 sites from 3 curators, with 1 problem

        """,
    }

    expect sites_shown()
      == ["Blog: https://a.example/rss by Ann | Bob", "https://sound.example/1 by Cy"]
  })
}

test "a title is whole though a quote in it comes before a >" with scenarios {
  with_empty_disk(() => {
    save_lists([("Ann", `<outline text="say "a" > b" url="https://b.example/"/>`)])
    expect run_command("saved out") == success("wrote 1 site from 1 curator, with 0 problems")
    expect sites_shown() == ["say &quot;a&quot; &gt; b: https://b.example/ by Ann"]
  })
}

test "no-break spaces or a comma before an attribute count as a space" with scenarios {
  outlines = """
    <outline ·text="Tech">
    <outline text="Blog"·type="link"·url="https://a.example/"/>
    <outline text="Blog",url="https://b.example/"/>
    <outline type="rss" xmlUrl="https://c.example/rss" text="Blog"·htmlUrl="https://c.example/"/>
    <outline text="Blog"
    ··htmlUrl="https://d.example/"
    ··xmlUrl="https://d.example/rss"/>
    </outline>
    """
  with_empty_disk(() => {
    save_lists([("Ann", outlines.replace("·", "\u{a0}"))])
    expect run_command("saved out") == success("wrote 4 sites from 1 curator, with 0 problems")
    expect sites_shown()
      == ["a", "b", "c", "d"].map(name => "Tech/ Blog: https://{name}.example/ by Ann")
  })
}

test "a missing or stray quote costs no link that's plain to see" with scenarios {
  outlines = """
    <outline text="Blog" url="https://a.example/ />
    <outline text="say "a" > b" url="https://b.example/"/>
    <outline text="Blog url="https://c.example/"/>
    <outline text="Blog" type="link" url="https://d.example/"/>
    """
  with_empty_disk(() => {
    save_lists([("Ann", outlines)])
    expect run_command("saved out") == success("wrote 4 sites from 1 curator, with 0 problems")
    expect sites_shown() == [
      "Blog: https://a.example/ by Ann",
      "Blog: https://c.example/ by Ann",
      "Blog: https://d.example/ by Ann",
      "say &quot;a&quot; &gt; b: https://b.example/ by Ann",
    ]
  })
}

test "a list that declares Windows-1252 doesn't split a vote" with scenarios {
  site = links(["https://a.example/"])
  start = `<?xml version="1.0" encoding="windows-1252"?><opml><body><outline text="`
  with_empty_disk(() => {
    save_lists([("Ann", folder("Sport", site)), ("Bob", ""), ("Cy", folder("„Spaß“", site))])
    write_file("saved/Bob", concat([
      start,
      [0x84],
      "Spa",
      [0xdf, 0x93],
      "\">{site}</outline></body></opml>",
    ]))
    expect run_command("saved out") == success("wrote 1 site from 3 curators, with 0 problems")
    expect sites_shown() == ["„Spaß“/ https://a.example/ by Ann | Bob | Cy"]
  })
}

test "an emoji that's escaped as two halves is the same folder, and the same site" with scenarios {
  site = links(["https://a.example/"])
  anns = links([
    "https://b.example/&#55357;&#56832;",
    "https://b.example/&#xD83D;&#xDCBB;",
    "https://b.example/&#55356;&#57269;",
  ])
  bobs = links(["https://b.example/&amp;#55357;&amp;#56507;"])
  with_empty_disk(() => {
    save_lists([
      ("Ann", folder("Misc", site) + anns),
      ("Bob", folder("&#55357;&#56507; Tech", site) + bobs),
      ("Cy", folder("💻 Tech", site) + links(["https://b.example/😀"])),
    ])
    expect run_command("saved out") == success("wrote 4 sites from 3 curators, with 0 problems")
    expect sites_shown().sorted() == [
      "https://b.example/%F0%9F%8E%B5 by Ann",
      "https://b.example/%F0%9F%92%BB by Ann | Bob",
      "https://b.example/%F0%9F%98%80 by Ann | Cy",
      "💻 Tech/ https://a.example/ by Ann | Bob | Cy",
    ]
  })
}

test "half of an emoji makes an address bad, but only marks a title" with scenarios {
  titled = `<outline text="Blog &#55357;" type="link" url="https://b.example/"/>`
  with_empty_disk(() => {
    save_lists([("Ann", links(["https://a.example/&#55357;"]) + titled)])
    expect_problems("wrote 1 site from 1 curator, with 1 problem")
    expect sites_shown() == ["Blog \u{fffd}: https://b.example/ by Ann"]
  })
}
