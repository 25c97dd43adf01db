// The whole command with --feeds.
import server/scenarios { read_file, run_command, write_file }
import ../main { with_empty_disk }
import ./helpers { blog, feed_alone, folder, links, save_lists, success }

// Returns the lines of the seed list, less any "https://".
fn seeds_written() -> List<Text> {
  seeds = read_file("out/seeds.txt") else panic("no seeds")
  seeds.lines().map(line => copy line.trim_prefix("https://"))
}

test "feeds are sorted among the pages, but only with --feeds" with scenarios {
  anns = blog("https://z.example/", "https://feeds.example/z") + links(["https://b.example/"])
  with_empty_disk(() => {
    save_lists([
      ("Ann", folder("Tech", anns)),
      ("Bob", blog("https://a.example/", "https://a.example/rss")),
    ])
    expect run_command("saved out") == success("wrote 3 sites from 2 curators, with 0 problems")
    expect seeds_written() == ["a.example/", "b.example/", "z.example/"]
    outline = read_file("out/directory.opml")

    expect run_command("saved out --feeds")
      == success("wrote 3 sites and 2 feeds from 2 curators, with 0 problems")
    expect seeds_written()
      == ["a.example/", "a.example/rss", "b.example/", "feeds.example/z", "z.example/"]
    expect read_file("out/directory.opml") == outline
  })
}

test "only the feed that a merged site keeps is seeded" with scenarios {
  with_empty_disk(() => {
    save_lists([
      ("Ann", blog("https://a.example/", "http://a.example/rss")),
      ("Bob", blog("https://a.example/", "https://a.example/atom")),
      ("Cy", feed_alone("https://a.example/rss")),
    ])
    expect run_command("saved out --feeds")
      == success("wrote 1 site and 1 feed from 3 curators, with 0 problems")
    expect seeds_written() == ["a.example/", "a.example/rss"]
  })
}

test "a feed that several sites share gets one line" with scenarios {
  anns = blog("https://a.example/ann", "http://a.example/rss")
    + blog("https://a.example/bob", "https://www.a.example/rss/")
  with_empty_disk(() => {
    save_lists([("Ann", anns), ("Bob", blog("https://a.example/cy", "https://a.example/rss"))])
    expect run_command("saved out --feeds")
      == success("wrote 3 sites and 1 feed from 2 curators, with 0 problems")
    expect seeds_written() == ["a.example/ann", "a.example/bob", "a.example/cy", "a.example/rss"]
  })
}

test "feeds that differ in path case or query each get a line" with scenarios {
  anns = blog("https://a.example/ann", "https://a.example/rss")
    + blog("https://a.example/bob", "https://a.example/RSS")
    + blog("https://a.example/cy", "https://a.example/rss?by=cy")
  with_empty_disk(() => {
    save_lists([("Ann", anns)])
    expect run_command("saved out --feeds")
      == success("wrote 3 sites and 3 feeds from 1 curator, with 0 problems")
    expect seeds_written() == [
      "a.example/RSS", "a.example/ann", "a.example/bob", "a.example/cy", "a.example/rss",
      "a.example/rss?by=cy",
    ]
  })
}

test "a feed that's a site too keeps that site's line, and adds none" with scenarios {
  bobs = blog("https://b.example/", "https://b.example/rss")
  with_empty_disk(() => {
    save_lists([
      ("Ann", feed_alone("https://a.example/rss") + links(["http://www.b.example/rss/"])),
      ("Bob", bobs),
    ])
    expect run_command("saved out --feeds")
      == success("wrote 3 sites and 0 feeds from 2 curators, with 0 problems")
    expect seeds_written() == ["http://www.b.example/rss/", "a.example/rss", "b.example/"]
  })
}

test "a feed is seeded as it's moved, unless it or its site is blocked" with scenarios {
  anns = blog("https://old.example/", "https://old.example/rss")
    + blog("https://b.example/", "https://ads.example/b")
    + blog("https://spam.example/", "https://feeds.example/spam")
  with_empty_disk(() => {
    save_lists([("Ann", anns)])
    write_file(
      "fixes.txt",
      """
        move | https://old.example/* | https://new.example/*
        block | *.ads.example
        block | https://spam.example/
        """,
    )
    expect run_command("saved out --corrections fixes.txt --feeds")
      == success("wrote 2 sites and 1 feed from 1 curator, with 0 problems, and blocked 1 site")
    expect seeds_written() == ["b.example/", "new.example/", "new.example/rss"]
  })
}

test "the feeds are counted even if none is added" with scenarios {
  with_empty_disk(() => {
    save_lists([
      ("Ann", blog("https://a.example/", "ftp://a.example/rss") + links(["https://b.example/"])),
    ])
    result = run_command("saved out --feeds")
    expect result.exit_code == 1
    expect result.stderr.lines().last()
      == "weave: wrote 2 sites and 0 feeds from 1 curator, with 1 problem"
    expect seeds_written() == ["a.example/", "b.example/"]
  })
}
