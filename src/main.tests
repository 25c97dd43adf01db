// These tests run the real main on a simulated machine.
import server/scenarios {
  CommandResult, check_concurrent, read_file, remove_file, run_command, write_file,
}
import ./command/helpers {
  address_of_size, blog, expect_problems, feed_alone, folder, links, run_corrected, save_lists,
  sites_shown, sites_written, success,
}
import ./command/model

const saved_index = """
  https://ann.example/all.opml | ann.opml | Ann
  https://bob.example/all.opml | bob.opml | Bob
  https://ann.example/sky.opml | more/sky.opml
  """

const ann = """
  <opml><body>
    <outline text="Tech"><outline text="Bits & Bytes" htmlUrl="http://www.bits.example"/></outline>
    <outline text="Sky" type="include" url="sky.opml"/>
  </body></opml>
  """

const bob =
  `<opml><outline text="Computers"><outline url="https://bits.example/#top"/></outline></opml>`

const sky = `<opml><outline text="Moon" url="https://moon.example/?a=1&b=2"/></opml>`
const all_seeds = "https://bits.example/\nhttps://moon.example/?a=1&b=2\n"

pub fn with_empty_disk(scene: fn()) { scenarios.run(main, autostart: false, scene) }

fn with_sample_lists(scene: fn()) {
  files: List<(Str, [u8])> = [
    ("saved/index.txt", saved_index),
    ("saved/ann.opml", ann),
    ("saved/bob.opml", bob),
    ("saved/more/sky.opml", sky),
    ("aliases.txt", "Technology | Tech | Computers"),
  ]

  scenarios.run(main, autostart: false, files: files, scene)
}

test "the lists are woven into an outline and seeds" with scenarios {
  with_sample_lists(() => {
    expect run_command("saved out --aliases aliases.txt")
      == CommandResult { stderr: "weave: wrote 2 sites from 2 curators, with 0 problems\n" }
    expect read_file("out/seeds.txt") == all_seeds
    expect read_file("out/directory.opml") == """
      <?xml version="1.0" encoding="UTF-8"?>
      <opml version="2.0">
        <head>
          <title>Blogroll directory</title>
        </head>
        <body>
          <outline text="Sky">
            <outline text="Moon" type="link" url="https://moon.example/?a=1&amp;b=2" recommendedBy="Ann"/>
          </outline>
          <outline text="Technology">
            <outline text="Bits &amp; Bytes" type="link" url="https://bits.example/" recommendedBy="Ann | Bob"/>
          </outline>
        </body>
      </opml>

      """
  })
}

test "a circle and a missing copy are reported, and the other links are written" with scenarios {
  with_sample_lists(() => {
    remove_file("saved/bob.opml")
    write_file("saved/more/sky.opml", sky.replace("<opml>", "<opml><outline url='all.opml'/>"))
    expect run_command("saved out") == CommandResult {
      exit_code: 1,
      stderr: """
        weave: bob.opml: can't be read: no such file or folder
        weave: ann.opml:3: circular include: more/sky.opml leads back to this list
        weave: more/sky.opml:1: circular include: ann.opml leads back to this list
        weave: wrote 2 sites from 2 curators, with 3 problems

        """,
    }

    expect read_file("out/seeds.txt") == "http://www.bits.example/\nhttps://moon.example/?a=1&b=2\n"
  })
}

test "a copy that isn't there doesn't stop a run from replacing earlier output" with scenarios {
  file = each("gone.opml", "gone/cy.opml", "ann.opml/cy.opml", "more")
  with_sample_lists(() => {
    write_file("saved/index.txt", "{saved_index}\nhttps://cy.example/ | {file} | Cy")
    write_file("out/seeds.txt", "old")
    expect run_command("saved out").exit_code == 1
    expect read_file("out/seeds.txt") == all_seeds
  })
}

test "including a curator's list by its old address doesn't take their credit" with scenarios {
  with_sample_lists(() => {
    write_file("saved/index.txt", "{saved_index}\nhttps://old.example/bob.opml | bob.opml")
    write_file("saved/ann.opml", "<opml><outline url='https://old.example/bob.opml'/></opml>")
    expect run_command("saved out").exit_code == 0
    expect sites_written().map(site => site.credits) == ["Bob"]
  })
}

test "a list can't send control characters to the terminal" with scenarios {
  with_sample_lists(() => {
    write_file("saved/bob.opml", "<opml><outline url='x:\u{1b}[2J\nweave: ok'/></opml>")
    lines = run_command("saved out").stderr.lines().map(line => copy line)
    expect lines.size == 2 and not lines[0].has_controls()
  })
}

fn refusal(message: Str) -> CommandResult {
  CommandResult { exit_code: 2, stderr: "weave: {message}\n" }
}

test "nothing is written if the index or the alias list can't be used" with scenarios {
  with_sample_lists(() => {
    expect run_command("nowhere out") == refusal("nowhere/index.txt: no such file or folder")
    expect run_command("saved out --aliases x") == refusal("x: no such file or folder")
    write_file("aliases.txt", "Tech |")
    expect run_command("saved out --aliases aliases.txt")
      == refusal("aliases.txt:1: a folder's name is missing")
    write_file("saved/index.txt", "ann | ann.opml | Ann")
    expect run_command("saved out") == refusal(`index.txt:1: "ann" isn't an http or https address`)
    expect run_command("saved").exit_code == 2
    expect read_file("out/directory.opml") is none and read_file("out/seeds.txt") is none
  })
}

test "output that can't be written is exit code 3" with scenarios {
  with_sample_lists(() => {
    write_file("out/directory.opml/in the way", "")
    stderr = "weave: can't write the output: out/directory.opml: it's a folder\n"
    expect run_command("saved out") == CommandResult { exit_code: 3, stderr }
  })
}

test "an input is never overwritten" with scenarios {
  with_sample_lists(() => {
    write_file("out/seeds.txt", "Sky | Space")
    expect run_command("saved out --aliases ./out/seeds.txt")
      == refusal("seeds.txt: this is one of the inputs, so choose another OUT folder")
    expect read_file("out/seeds.txt") == "Sky | Space"

    // This copy is in the index, though nothing includes it.
    write_file("saved/index.txt", "{saved_index}\nhttps://cy.example/ | more/directory.opml")
    write_file("saved/more/directory.opml", sky)
    expect run_command("saved saved/more")
      == refusal("directory.opml: this is one of the inputs, so choose another OUT folder")
    expect read_file("saved/more/directory.opml") == sky

    // Writing beside the inputs is fine, and so is replacing earlier output.
    for _ in 0..2 { expect run_command("saved saved").exit_code == 0 }
  })
}

test "two runs at once leave both files from one of them" with scenarios {
  with_sample_lists(() => {
    write_file("other/index.txt", "https://cy.example/ | cy.opml | Cy")
    write_file("other/cy.opml", sky)
    check_concurrent("saved out", "other out")
  })
}

test "whatever fails, each output is the old one or the new one" with scenarios {
  with_sample_lists(() => {
    expect run_command("saved whole").exit_code == 0
    write_file("out/directory.opml", "old")
    write_file("out/seeds.txt", "old")

    exit_code = simulate(() => run_command("saved out")).exit_code
    for name in ["directory.opml", "seeds.txt"] {
      written = read_file("out/{name}")
      is_new = written == read_file("whole/{name}")
      if exit_code == 0 { expect is_new } else { expect is_new or written == "old" }
    }
  })
}

test "a feed alone joins the page that most curators give beside it" with scenarios {
  with_sample_lists(() => {
    save_lists([
      ("Mal", blog("https://spam.example/", "https://a.example/rss")),
      ("Ann", blog("https://a.example/", "http://a.example/rss")),
      ("Bob", blog("https://a.example/", "https://a.example/rss")),
      ("Cy", feed_alone("https://a.example/rss")),
    ])
    expect run_command("saved out").exit_code == 0
    expect sites_shown() == ["https://a.example/ by Ann | Bob | Cy", "https://spam.example/ by Mal"]
    expect sites_written().all(site => site.feed == "https://a.example/rss")
  })
}

test "a feed whose pages tie is a site of its own, however often one is given" with scenarios {
  with_sample_lists(() => {
    save_lists([
      ("Mal", blog("https://spam.example/", "https://a.example/rss").repeat(3)),
      ("Ann", blog("https://a.example/", "https://a.example/rss")),
      ("Cy", feed_alone("https://a.example/rss")),
    ])
    expect run_command("saved out").exit_code == 0
    expect sites_shown() == [
      "https://a.example/ by Ann",
      "https://a.example/rss by Cy",
      "https://spam.example/ by Mal",
    ]
  })
}

test "blogs whose pages are relative to their feeds stay apart" with scenarios {
  outlines = blog("/", "https://a.example/rss")
    + blog("/", "https://b.example/rss")
    + blog("./notes/", "./feeds/notes.xml")
  with_sample_lists(() => {
    save_lists([("Ann", outlines)])
    expect run_command("saved out").exit_code == 0
    expect sites_written().size == 3
    expect read_file("out/seeds.txt")
      == "https://a.example/\nhttps://ann.example/notes/\nhttps://b.example/\n"
  })
}

test "a feed that's given as a url joins its site" with scenarios {
  with_sample_lists(() => {
    save_lists([
      ("Ann", blog("https://a.example/", "https://a.example/rss")),
      ("Bob", "<outline type='rss' url='https://a.example/rss'/>"),
      ("Cy", "<outline type='atom' url='https://a.example/rss'/>"),
    ])
    expect run_command("saved out").exit_code == 0
    expect sites_shown() == ["https://a.example/ by Ann | Bob | Cy"]
  })
}

// The club's address has a query.
const club_index: List<Text> = [
  "https://ann.example/l.opml | ann | Ann",
  "https://club.example/list.opml?raw=1 | club",
]

test "a link to a list is read though it has a query" with scenarios {
  anns = links(["https://club.example/list.opml?raw=1", "https://view.example/?u=list.opml"])
  clubs = links(["https://a.example/", "https://b.example/"])
  with_empty_disk(() => {
    save_lists([("ann", anns), ("club", clubs)], club_index)
    expect run_command("saved out") == success("wrote 3 sites from 1 curator, with 0 problems")
    expect read_file("out/seeds.txt")
      == "https://a.example/\nhttps://b.example/\nhttps://view.example/?u=list.opml\n"
  })
}

test "a link to a list is reported if the index has it only with another query" with scenarios {
  anns = links(["https://club.example/list.opml?raw=2", "https://a.example/"])
  with_empty_disk(() => {
    save_lists([("ann", anns), ("club", links(["https://b.example/"]))], club_index)
    expect run_command("saved out") == CommandResult {
      exit_code: 1,
      stderr: """
        weave: ann:1: the included list https://club.example/list.opml?raw=2 isn't in the index
        weave: wrote 1 site from 1 curator, with 1 problem

        """,
    }
  })
}

test "an address of 8,000 bytes is kept, even with a fragment on top" with scenarios {
  with_empty_disk(() => {
    save_lists([("Ann", links(["{address_of_size(8000)}#top"]))])
    expect run_command("saved out").exit_code == 0
    expect read_file("out/seeds.txt") == "{address_of_size(8000)}\n"
  })
}

test "a longer address stops the run in the index, and is skipped in a list" with scenarios {
  shown = "the address that starts \"{address_of_size(100)}\""
  with_sample_lists(() => {
    write_file("saved/index.txt", "{saved_index}\n{address_of_size(8001)} | unused.opml")
    expect run_command("saved out") == refusal("index.txt:4: {shown} is too long")
    expect read_file("out/seeds.txt") is none

    save_lists([("ann", links([address_of_size(8001), "https://b.example/"]))])
    expect run_command("saved out") == CommandResult {
      exit_code: 1,
      stderr: """
        weave: ann:1: skipped {shown}, which is too long
        weave: wrote 1 site from 1 curator, with 1 problem

        """,
    }

    expect read_file("out/seeds.txt") == "https://b.example/\n"
  })
}

test "blocked sites leave both outputs, as does a folder that's left empty" with scenarios {
  junk = folder("Junk", links(["https://spam.example/", "http://x.spam.example:8080/a"]))
  anns =
    links(["https://notspam.example/", "http://www.video.example", "https://video.example/@ann"])
  bobs =
    links(["http://www.spam.example", "https://host.example/~mal", "https://host.example/~malcolm"])
  with_empty_disk(() => {
    save_lists([("Ann", junk + anns), ("Bob", bobs)])
    expect run_corrected([
      "block | *.spam.example",
      "block | https://video.example/",
      "block | https://host.example/~mal/*",
      "block | *.unlisted.example",
    ]) == success("wrote 3 sites from 2 curators, with 0 problems, and blocked 4 sites")

    left = "https://host.example/~malcolm\nhttps://notspam.example/\nhttps://video.example/@ann\n"
    expect read_file("out/seeds.txt") == left
    expect sites_written().map(site => "{site.address}\n").join("") == left
    expect read_file("out/directory.opml")?.contains("Junk") == false
  })
}

test "a blocked feed still joins its site, and no other feed takes its place" with scenarios {
  with_empty_disk(() => {
    save_lists([
      ("Ann", blog("https://a.example/", "https://spam.example/a")),
      ("Bob", blog("https://a.example/", "https://a.example/rss")),
      (
        "Cy",
        folder("Sky", feed_alone("https://spam.example/a") + feed_alone("https://spam.example/b")),
      ),
    ])
    expect run_corrected(["block | *.spam.example"])
      == success("wrote 1 site from 3 curators, with 0 problems, and blocked 1 site")
    expect sites_written() == [
      model.Site {
        folder: "Sky/",
        address: "https://a.example/",
        feed: "",
        credits: "Ann | Bob | Cy",
      },
    ]
  })
}

test "a moved site's feeds, credits and votes join those of its new address" with scenarios {
  stale = blog("http://www.old.example/blog", "http://old.example/blog/rss")
  with_empty_disk(() => {
    save_lists([
      ("Ann", folder("Food", stale + links(["https://new.example/"]))),
      ("Bob", folder("Tech", links(["https://new.example/index.html"]))),
      ("Cy", folder("Tech", feed_alone("https://new.example/rss"))),
    ])
    expect run_corrected([
      "move | https://old.example/blog/* | https://new.example/*",
      "move | https://new.example/index.html | https://new.example/",
    ]) == success("wrote 1 site from 3 curators, with 0 problems, and blocked 0 sites")
    expect sites_written() == [
      model.Site {
        folder: "Tech/",
        address: "https://new.example/",
        feed: "https://new.example/rss",
        credits: "Ann | Bob | Cy",
      },
    ]
  })
}

test "the closest move applies, and keeps path case and queries apart" with scenarios {
  paths: List<Str> = ["blog/A", "blog/a", "blog/a?p=1", "blogs", "Blog/a", "blog/shop/x", "blog/me"]
  with_empty_disk(() => {
    save_lists([
      ("Ann", paths.map(path => links(["https://old.example/{path}"])).join("")),
      ("Bob", links(["https://new.example/a", "https://shop.example/x", "https://me.example/"])),
    ])
    expect run_corrected([
      "move | https://old.example/blog/* | https://new.example/*",
      "move | https://old.example/blog/shop/* | https://shop.example/*",
      "move | https://old.example/blog/me | https://me.example/",
    ]) == success("wrote 7 sites from 2 curators, with 0 problems, and blocked 0 sites")
    expect sites_shown() == [
      "https://me.example/ by Ann | Bob",
      "https://new.example/A by Ann",
      "https://new.example/a by Ann | Bob",
      "https://new.example/a?p=1 by Ann",
      "https://old.example/Blog/a by Ann",
      "https://old.example/blogs by Ann",
      "https://shop.example/x by Ann | Bob",
    ]
  })
}

test "blocks apply after moving and merging, and not to includes" with scenarios {
  anns = blog("https://spam.example/", "https://feeds.example/spam")
    + blog("https://a.example/", "https://spam.example/a.rss")
    + links(["https://spam.example/kim"])
  bobs = feed_alone("https://feeds.example/spam")
    + "<outline text='Club' type='include' url='https://spam.example/l.opml'/>"
  with_empty_disk(() => {
    save_lists(
      [("ann", anns), ("bob", bobs), ("spam", links(["https://b.example/"]))],
      [
        "https://ann.example/all.opml | ann | Ann",
        "https://bob.example/all.opml | bob | Bob",
        "https://spam.example/l.opml | spam",
      ],
    )
    expect run_corrected([
      "block | *.spam.example",
      "move | https://spam.example/kim | https://kim.example/",
    ]) == success("wrote 3 sites from 2 curators, with 0 problems, and blocked 1 site")
    expect read_file("out/seeds.txt")
      == "https://a.example/\nhttps://b.example/\nhttps://kim.example/\n"
    expect sites_written().map(site => site.feed) == ["", "", ""]
  })
}

test "a move follows resolving, and neither changes an include nor makes one" with scenarios {
  with_sample_lists(() => {
    bobs = blog("/", "https://feeds.example/rss") + links(["/me"])
    write_file("saved/bob.opml", "<opml>{bobs}</opml>")
    expect run_corrected([
      "move | https://ann.example/* | https://gone.example/*",
      "move | https://bob.example/all.opml | https://gone.example/all.opml",
      "move | https://bob.example/me | https://me.example/",
      "move | https://feeds.example/rss | https://other.example/rss",
      "move | https://bits.example/ | https://bits.example/l.opml",
    ]).exit_code == 0
    expect sites_shown() == [
      "Sky/ Moon: https://moon.example/?a=1&b=2 by Ann",
      "Tech/ Bits & Bytes: https://bits.example/l.opml by Ann",
      "https://feeds.example/ by Bob",
      "https://me.example/ by Bob",
    ]
    expect sites_written().any(site => site.feed == "https://other.example/rss")
  })
}

test "an address that a move makes too long is skipped and reported" with scenarios {
  (long, short) = (address_of_size(8000), "https://a.example/")
  outlines = each(links([long, short]), blog(long, short), blog(short, long))
  line = "move | https://a.example/* | https://ab.example/*"
  with_empty_disk(() => {
    save_lists([("Ann", outlines)])
    expect run_corrected([line]) == CommandResult {
      exit_code: 1,
      stderr: """
        weave: Ann:1: skipped the address that starts "{address_of_size(100)}", which is too long
        weave: wrote 1 site from 1 curator, with 1 problem, and blocked 0 sites

        """,
    }

    expect read_file("out/seeds.txt") == "https://ab.example/\n"

    save_lists([("Ann", links([address_of_size(7999)]))])
    expect run_corrected([line]).exit_code == 0
    expect sites_written().map(site => site.address.size) == [8000]
  })
}

test "the blocked sites are counted, be they none or all" with scenarios {
  with_sample_lists(() => {
    expect run_corrected([])
      == success("wrote 2 sites from 2 curators, with 0 problems, and blocked 0 sites")
    expect run_corrected(["block | *.example"])
      == success("wrote 0 sites from 2 curators, with 0 problems, and blocked 2 sites")
    expect read_file("out/seeds.txt") == "" and sites_written().is_empty()
  })
}

test "nothing is written if the corrections can't be used" with scenarios {
  with_sample_lists(() => {
    expect run_command("saved out --corrections x") == refusal("x: no such file or folder")
    expect run_corrected(["block | *.a/b"]) == refusal(`fixes.txt:2: "a/b" isn't a host`)
    expect run_corrected([
      "block | *.spam.example",
      "move | https://a.example/* | https://b.example/",
    ]) == refusal("fixes.txt:3: a move needs /* on both sides, or on neither")
    expect run_corrected([
      "move | https://a.example/ | https://b.example/ann",
      "move | http://www.b.example/* | https://c.example/*",
    ]) == refusal("fixes.txt:2: line 3 would move this new address again, but moves don't chain")
    expect read_file("out/directory.opml") is none and read_file("out/seeds.txt") is none
  })
}

test "the corrections are never overwritten" with scenarios {
  name = each("seeds.txt", "directory.opml")
  with_sample_lists(() => {
    write_file("out/{name}", "block | *.spam.example")
    expect run_command("saved out --corrections out/{name}")
      == refusal("{name}: this is one of the inputs, so choose another OUT folder")
    expect read_file("out/{name}") == "block | *.spam.example"
  })
}

// Returns the lines of the seed list, less any "https://".
fn seeds_written() -> List<Text> {
  seeds = read_file("out/seeds.txt") else panic("no seeds")
  seeds.lines().map(line => copy line.trim_prefix("https://"))
}

test "feeds are sorted among the pages, but only with --feeds" with scenarios {
  anns = blog("https://z.example/", "https://feeds.example/z") + links(["https://b.example/"])
  with_empty_disk(() => {
    save_lists([
      ("Ann", folder("Tech", anns)),
      ("Bob", blog("https://a.example/", "https://a.example/rss")),
    ])
    expect run_command("saved out") == success("wrote 3 sites from 2 curators, with 0 problems")
    expect seeds_written() == ["a.example/", "b.example/", "z.example/"]
    outline = read_file("out/directory.opml")

    expect run_command("saved out --feeds")
      == success("wrote 3 sites and 2 feeds from 2 curators, with 0 problems")
    expect seeds_written()
      == ["a.example/", "a.example/rss", "b.example/", "feeds.example/z", "z.example/"]
    expect read_file("out/directory.opml") == outline
  })
}

test "only the feed that a merged site keeps is seeded" with scenarios {
  with_empty_disk(() => {
    save_lists([
      ("Ann", blog("https://a.example/", "http://a.example/rss")),
      ("Bob", blog("https://a.example/", "https://a.example/atom")),
      ("Cy", feed_alone("https://a.example/rss")),
    ])
    expect run_command("saved out --feeds")
      == success("wrote 1 site and 1 feed from 3 curators, with 0 problems")
    expect seeds_written() == ["a.example/", "a.example/rss"]
  })
}

test "a feed that several sites share gets one line" with scenarios {
  anns = blog("https://a.example/ann", "http://a.example/rss")
    + blog("https://a.example/bob", "https://www.a.example/rss/")
  with_empty_disk(() => {
    save_lists([("Ann", anns), ("Bob", blog("https://a.example/cy", "https://a.example/rss"))])
    expect run_command("saved out --feeds")
      == success("wrote 3 sites and 1 feed from 2 curators, with 0 problems")
    expect seeds_written() == ["a.example/ann", "a.example/bob", "a.example/cy", "a.example/rss"]
  })
}

test "feeds that differ in path case or query each get a line" with scenarios {
  anns = blog("https://a.example/ann", "https://a.example/rss")
    + blog("https://a.example/bob", "https://a.example/RSS")
    + blog("https://a.example/cy", "https://a.example/rss?by=cy")
  with_empty_disk(() => {
    save_lists([("Ann", anns)])
    expect run_command("saved out --feeds")
      == success("wrote 3 sites and 3 feeds from 1 curator, with 0 problems")
    expect seeds_written() == [
      "a.example/RSS", "a.example/ann", "a.example/bob", "a.example/cy", "a.example/rss",
      "a.example/rss?by=cy",
    ]
  })
}

test "a feed is seeded as it's moved, unless it or its site is blocked" with scenarios {
  anns = blog("https://old.example/", "https://old.example/rss")
    + blog("https://b.example/", "https://ads.example/b")
    + blog("https://spam.example/", "https://feeds.example/spam")
  with_empty_disk(() => {
    save_lists([("Ann", anns)])
    write_file(
      "fixes.txt",
      """
        move | https://old.example/* | https://new.example/*
        block | *.ads.example
        block | https://spam.example/
        """,
    )
    expect run_command("saved out --corrections fixes.txt --feeds")
      == success("wrote 2 sites and 1 feed from 1 curator, with 0 problems, and blocked 1 site")
    expect seeds_written() == ["b.example/", "new.example/", "new.example/rss"]
  })
}

test "the feeds are counted even if none is added" with scenarios {
  with_empty_disk(() => {
    save_lists([
      ("Ann", blog("https://a.example/", "ftp://a.example/rss") + links(["https://b.example/"])),
    ])
    result = run_command("saved out --feeds")
    expect result.exit_code == 1
    expect result.stderr.lines().last()
      == "weave: wrote 2 sites and 0 feeds from 1 curator, with 1 problem"
    expect seeds_written() == ["a.example/", "b.example/"]
  })
}

test "a feed that's a site too keeps that site's line, and adds none" with scenarios {
  bobs = blog("https://b.example/", "https://b.example/rss")
  with_empty_disk(() => {
    save_lists([
      ("Ann", feed_alone("https://a.example/rss") + links(["http://www.b.example/rss/"])),
      ("Bob", bobs),
    ])
    expect run_command("saved out --feeds")
      == success("wrote 3 sites and 0 feeds from 2 curators, with 0 problems")
    expect seeds_written() == ["http://www.b.example/rss/", "a.example/rss", "b.example/"]
  })
}

// Each row is FILE | CURATOR. The lists are side by side, so one includes another by its file's
// name.
fn index_of(rows: [Str]) -> List<Text> {
  rows.map(row => "https://lists.example/{row.cut(' ').0} | {row}")
}

fn include(name: Str, file: Str) -> Text { "<outline text='{name}' type='include' url='{file}'/>" }

test "an include keeps its folder though its curator is named for both lists" with scenarios {
  site = links(["https://a.example/"])
  with_empty_disk(() => {
    save_lists(
      [
        ("ann", include("Astronomy", "sky")),
        ("sky", site),
        ("bob", folder("Misc", site)),
        ("cy", folder("Astronomy", site)),
      ],
      index_of(["ann | Ann", "sky | Ann", "bob | Bob", "cy | Cy"]),
    )
    expect run_command("saved out") == success("wrote 1 site from 3 curators, with 0 problems")
    expect sites_shown() == ["Astronomy/ https://a.example/ by Ann | Bob | Cy"]
  })
}

test "a curator's list counts after the one that includes it, but only for them" with scenarios {
  with_empty_disk(() => {
    save_lists(
      [
        ("ann", include("Astronomy", "sky") + folder("Food", links(["https://b.example/"]))),
        (
          "sky",
          folder("Maps", links(["https://a.example/", "https://b.example/", "https://c.example/"])),
        ),
        ("cy", folder("Maps", links(["https://c.example/"]))),
      ],
      index_of(["sky | Ann", "ann | Ann", "sky | Bob", "cy | Cy"]),
    )
    expect run_command("saved out") == success("wrote 3 sites from 3 curators, with 0 problems")
    expect sites_shown() == [
      "Astronomy/Maps/ https://a.example/ by Ann | Bob",
      "Food/ https://b.example/ by Ann | Bob",
      "Maps/ https://c.example/ by Ann | Bob | Cy",
    ]
  })
}

test "a circle of a curator's lists starts from the first of them in the index" with scenarios {
  with_empty_disk(() => {
    save_lists(
      [
        ("ann", include("Astronomy", "sky") + links(["https://b.example/"])),
        ("sky", links(["https://a.example/"]) + include("Home", "ann")),
      ],
      index_of(["ann | Ann", "sky | Ann"]),
    )
    expect_problems("wrote 2 sites from 1 curator, with 2 problems")
    expect sites_shown() == ["Astronomy/ https://a.example/ by Ann", "https://b.example/ by Ann"]
  })
}

test "an address that's quoted in a description is reported, and isn't the site" with scenarios {
  player = `description="[player url="https://sound.example/1" width="300"]"`
  with_empty_disk(() => {
    save_lists([
      ("Ann", "<outline text=\"Blog\" type=\"rss\" {player} xmlUrl=\"https://a.example/rss\"/>"),
      ("Bob", feed_alone("https://a.example/rss")),
      ("Cy", links(["https://sound.example/1"])),
    ])
    expect run_command("saved out") == CommandResult {
      exit_code: 1,
      stderr: """
        weave: Ann:1: skipped this entry's url, as its tag is too damaged
        weave: wrote 2 sites from 3 curators, with 1 problem

        """,
    }

    expect sites_shown()
      == ["Blog: https://a.example/rss by Ann | Bob", "https://sound.example/1 by Cy"]
  })
}

test "a title is whole though a quote in it comes before a >" with scenarios {
  with_empty_disk(() => {
    save_lists([("Ann", `<outline text="say "a" > b" url="https://b.example/"/>`)])
    expect run_command("saved out") == success("wrote 1 site from 1 curator, with 0 problems")
    expect sites_shown() == ["say &quot;a&quot; &gt; b: https://b.example/ by Ann"]
  })
}

test "no-break spaces or a comma before an attribute count as a space" with scenarios {
  outlines = """
    <outline ·text="Tech">
    <outline text="Blog"·type="link"·url="https://a.example/"/>
    <outline text="Blog",url="https://b.example/"/>
    <outline type="rss" xmlUrl="https://c.example/rss" text="Blog"·htmlUrl="https://c.example/"/>
    <outline text="Blog"
    ··htmlUrl="https://d.example/"
    ··xmlUrl="https://d.example/rss"/>
    </outline>
    """
  with_empty_disk(() => {
    save_lists([("Ann", outlines.replace("·", "\u{a0}"))])
    expect run_command("saved out") == success("wrote 4 sites from 1 curator, with 0 problems")
    expect sites_shown()
      == ["a", "b", "c", "d"].map(name => "Tech/ Blog: https://{name}.example/ by Ann")
  })
}

test "a missing or stray quote costs no link that's plain to see" with scenarios {
  outlines = """
    <outline text="Blog" url="https://a.example/ />
    <outline text="say "a" > b" url="https://b.example/"/>
    <outline text="Blog url="https://c.example/"/>
    <outline text="Blog" type="link" url="https://d.example/"/>
    """
  with_empty_disk(() => {
    save_lists([("Ann", outlines)])
    expect run_command("saved out") == success("wrote 4 sites from 1 curator, with 0 problems")
    expect sites_shown() == [
      "Blog: https://a.example/ by Ann",
      "Blog: https://c.example/ by Ann",
      "Blog: https://d.example/ by Ann",
      "say &quot;a&quot; &gt; b: https://b.example/ by Ann",
    ]
  })
}

test "a list that declares Windows-1252 doesn't split a vote" with scenarios {
  site = links(["https://a.example/"])
  start = `<?xml version="1.0" encoding="windows-1252"?><opml><body><outline text="`
  with_empty_disk(() => {
    save_lists([("Ann", folder("Sport", site)), ("Bob", ""), ("Cy", folder("„Spaß“", site))])
    write_file("saved/Bob", concat([
      start,
      [0x84],
      "Spa",
      [0xdf, 0x93],
      "\">{site}</outline></body></opml>",
    ]))
    expect run_command("saved out") == success("wrote 1 site from 3 curators, with 0 problems")
    expect sites_shown() == ["„Spaß“/ https://a.example/ by Ann | Bob | Cy"]
  })
}

test "an emoji that's escaped as two halves is the same folder, and the same site" with scenarios {
  site = links(["https://a.example/"])
  anns = links([
    "https://b.example/&#55357;&#56832;",
    "https://b.example/&#xD83D;&#xDCBB;",
    "https://b.example/&#55356;&#57269;",
  ])
  bobs = links(["https://b.example/&amp;#55357;&amp;#56507;"])
  with_empty_disk(() => {
    save_lists([
      ("Ann", folder("Misc", site) + anns),
      ("Bob", folder("&#55357;&#56507; Tech", site) + bobs),
      ("Cy", folder("💻 Tech", site) + links(["https://b.example/😀"])),
    ])
    expect run_command("saved out") == success("wrote 4 sites from 3 curators, with 0 problems")
    expect sites_shown().sorted() == [
      "https://b.example/%F0%9F%8E%B5 by Ann",
      "https://b.example/%F0%9F%92%BB by Ann | Bob",
      "https://b.example/%F0%9F%98%80 by Ann | Cy",
      "💻 Tech/ https://a.example/ by Ann | Bob | Cy",
    ]
  })
}

test "half of an emoji makes an address bad, but only marks a title" with scenarios {
  titled = `<outline text="Blog &#55357;" type="link" url="https://b.example/"/>`
  with_empty_disk(() => {
    save_lists([("Ann", links(["https://a.example/&#55357;"]) + titled)])
    expect_problems("wrote 1 site from 1 curator, with 1 problem")
    expect sites_shown() == ["Blog \u{fffd}: https://b.example/ by Ann"]
  })
}
