// The whole command on lists with damaged tags, old encodings or odd escapes.
import server/scenarios { CommandResult, read_file, remove_file, run_command, write_file }
import ../main { with_empty_disk }
import ./helpers { expect_problems, feed_alone, folder, links, save_lists, sites_shown, success }

test "a cut list, a missing one and an entry with no address cost no other link" with scenarios {
  cys = "<outline text='Blog' type='RSS'/>" + links(["https://c.example/"])
  with_empty_disk(() => {
    save_lists([("Ann", ""), ("Bob", ""), ("Cy", cys)])
    write_file("saved/Ann", "<opml><body>{links(["https://a.example/"])}")
    remove_file("saved/Bob")
    expect_problems("wrote 2 sites from 3 curators, with 3 problems")
    expect sites_shown() == ["https://a.example/ by Ann", "https://c.example/ by Cy"]
  })
}

test "an address that's quoted in a description is reported, and isn't the site" with scenarios {
  player = `description="[player url="https://sound.example/1" width="300"]"`
  with_empty_disk(() => {
    save_lists([
      ("Ann", "<outline text=\"Blog\" type=\"rss\" {player} xmlUrl=\"https://a.example/rss\"/>"),
      ("Bob", feed_alone("https://a.example/rss")),
      ("Cy", links(["https://sound.example/1"])),
    ])
    expect run_command("saved out") == CommandResult {
      exit_code: 1,
      stderr: """
        weave: Ann:1: skipped this entry's url, as its tag is too damaged
        weave: wrote 2 sites from 3 curators, with 1 problem

        """,
    }

    expect sites_shown()
      == ["Blog: https://a.example/rss by Ann | Bob", "https://sound.example/1 by Cy"]
  })
}

test "a title is whole though a quote in it comes before a >" with scenarios {
  with_empty_disk(() => {
    save_lists([("Ann", `<outline text="say "a" > b" url="https://b.example/"/>`)])
    expect run_command("saved out") == success("wrote 1 site from 1 curator, with 0 problems")
    expect sites_shown() == ["say &quot;a&quot; &gt; b: https://b.example/ by Ann"]
  })
}

test "no-break spaces or a comma before an attribute count as a space" with scenarios {
  outlines = """
    <outline ·text="Tech">
    <outline text="Blog"·type="link"·url="https://a.example/"/>
    <outline text="Blog",url="https://b.example/"/>
    <outline type="rss" xmlUrl="https://c.example/rss" text="Blog"·htmlUrl="https://c.example/"/>
    <outline text="Blog"
    ··htmlUrl="https://d.example/"
    ··xmlUrl="https://d.example/rss"/>
    </outline>
    """
  with_empty_disk(() => {
    save_lists([("Ann", outlines.replace("·", "\u{a0}"))])
    expect run_command("saved out") == success("wrote 4 sites from 1 curator, with 0 problems")
    expect sites_shown()
      == ["a", "b", "c", "d"].map(name => "Tech/ Blog: https://{name}.example/ by Ann")
  })
}

test "a missing or stray quote costs no link that's plain to see" with scenarios {
  outlines = """
    <outline text="Blog" url="https://a.example/ />
    <outline text="say "a" > b" url="https://b.example/"/>
    <outline text="Blog url="https://c.example/"/>
    <outline text="Blog" type="link" url="https://d.example/"/>
    """
  with_empty_disk(() => {
    save_lists([("Ann", outlines)])
    expect run_command("saved out") == success("wrote 4 sites from 1 curator, with 0 problems")
    expect sites_shown() == [
      "Blog: https://a.example/ by Ann",
      "Blog: https://c.example/ by Ann",
      "Blog: https://d.example/ by Ann",
      "say &quot;a&quot; &gt; b: https://b.example/ by Ann",
    ]
  })
}

test "values with no quotes, or with quotes inside them, are read whole" with scenarios {
  outlines = """
    <outline text=Old Web>
    <outline text=A, b url=https://a.example/w=1,h=2 />
    <outline text='Ann's blog' url='https://b.example/'/>
    <outline text="The "Best" Blog" description="<a href="/x">y</a>" url="https://c.example/"/>
    </outline>
    """
  with_empty_disk(() => {
    save_lists([("Ann", outlines)])
    expect run_command("saved out") == success("wrote 3 sites from 1 curator, with 0 problems")
    expect sites_shown() == [
      "Old Web/ A, b: https://a.example/w=1,h=2 by Ann",
      "Old Web/ Ann's blog: https://b.example/ by Ann",
      "Old Web/ The &quot;Best&quot; Blog: https://c.example/ by Ann",
    ]
  })
}

test "a list that declares Windows-1252 doesn't split a vote" with scenarios {
  site = links(["https://a.example/"])
  start = `<?xml version="1.0" encoding="windows-1252"?><opml><body><outline text="`
  with_empty_disk(() => {
    save_lists([("Ann", folder("Sport", site)), ("Bob", ""), ("Cy", folder("„Spaß“", site))])
    write_file("saved/Bob", concat([
      start,
      [0x84],
      "Spa",
      [0xdf, 0x93],
      "\">{site}</outline></body></opml>",
    ]))
    expect run_command("saved out") == success("wrote 1 site from 3 curators, with 0 problems")
    expect sites_shown() == ["„Spaß“/ https://a.example/ by Ann | Bob | Cy"]
  })
}

test "an emoji that's escaped as two halves is the same folder, and the same site" with scenarios {
  site = links(["https://a.example/"])
  anns = links([
    "https://b.example/&#55357;&#56832;",
    "https://b.example/&#xD83D;&#xDCBB;",
    "https://b.example/&#55356;&#57269;",
  ])
  bobs = links(["https://b.example/&amp;#55357;&amp;#56507;"])
  with_empty_disk(() => {
    save_lists([
      ("Ann", folder("Misc", site) + anns),
      ("Bob", folder("&#55357;&#56507; Tech", site) + bobs),
      ("Cy", folder("💻 Tech", site) + links(["https://b.example/😀"])),
    ])
    expect run_command("saved out") == success("wrote 4 sites from 3 curators, with 0 problems")
    expect sites_shown().sorted() == [
      "https://b.example/%F0%9F%8E%B5 by Ann",
      "https://b.example/%F0%9F%92%BB by Ann | Bob",
      "https://b.example/%F0%9F%98%80 by Ann | Cy",
      "💻 Tech/ https://a.example/ by Ann | Bob | Cy",
    ]
  })
}

test "half of an emoji makes an address bad, but only marks a title" with scenarios {
  titled = `<outline text="Blog &#55357;" type="link" url="https://b.example/"/>`
  with_empty_disk(() => {
    save_lists([("Ann", links(["https://a.example/&#55357;"]) + titled)])
    expect_problems("wrote 1 site from 1 curator, with 1 problem")
    expect sites_shown() == ["Blog \u{fffd}: https://b.example/ by Ann"]
  })
}

test "a report shows half of an emoji as a reference, wherever an address has it" with scenarios {
  outlines = """
    <outline text="Blog" type="link" url="https://a.example/#&#55357;"/>
    <outline type="rss" htmlUrl="https://b.example/&amp;#xDCBB;" xmlUrl="https://b.example/rss"/>
    <outline text="Blog" type="link" url="https://c.example/&#xFFFD;"/>
    <outline text="More" type="include" url="&#55357;.opml"/>
    """
  with_empty_disk(() => {
    save_lists([("Ann", outlines)])
    expect run_command("saved out") == CommandResult {
      exit_code: 1,
      stderr: """
        weave: Ann:1: skipped "https://a.example/#&#55357;", which isn't a web address
        weave: Ann:2: skipped "https://b.example/&#56507;", which isn't a web address
        weave: Ann:4: skipped "&#55357;.opml", which isn't a web address
        weave: wrote 2 sites from 1 curator, with 3 problems

        """,
    }

    expect read_file("out/seeds.txt") == "https://b.example/rss\nhttps://c.example/%EF%BF%BD\n"
  })
}
