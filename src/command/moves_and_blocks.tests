// The whole command with --corrections.
import server/scenarios { CommandResult, read_file }
import ../main { with_empty_disk }
import ./helpers {
  address_of_size, blog, feed_alone, folder, links, run_corrected, save_lists, sites_shown,
  sites_written, success,
}
import ./model

test "a moved site's feeds, credits and votes join those of its new address" with scenarios {
  stale = blog("http://www.old.example/blog", "http://old.example/blog/rss")
  with_empty_disk(() => {
    save_lists([
      ("Ann", folder("Food", stale + links(["https://new.example/"]))),
      ("Bob", folder("Tech", links(["https://new.example/index.html"]))),
      ("Cy", folder("Tech", feed_alone("https://new.example/rss"))),
    ])
    expect run_corrected([
      "move | https://old.example/blog/* | https://new.example/*",
      "move | https://new.example/index.html | https://new.example/",
    ]) == success("wrote 1 site from 3 curators, with 0 problems, and blocked 0 sites")
    expect sites_written() == [
      model.Site {
        folder: "Tech/",
        address: "https://new.example/",
        feed: "https://new.example/rss",
        credits: "Ann | Bob | Cy",
      },
    ]
  })
}

test "the closest move applies, and keeps path case and queries apart" with scenarios {
  paths: List<Str> = ["blog/A", "blog/a", "blog/a?p=1", "blogs", "Blog/a", "blog/shop/x", "blog/me"]
  with_empty_disk(() => {
    save_lists([
      ("Ann", paths.map(path => links(["https://old.example/{path}"])).join("")),
      ("Bob", links(["https://new.example/a", "https://shop.example/x", "https://me.example/"])),
    ])
    expect run_corrected([
      "move | https://old.example/blog/* | https://new.example/*",
      "move | https://old.example/blog/shop/* | https://shop.example/*",
      "move | https://old.example/blog/me | https://me.example/",
    ]) == success("wrote 7 sites from 2 curators, with 0 problems, and blocked 0 sites")
    expect sites_shown() == [
      "https://me.example/ by Ann | Bob",
      "https://new.example/A by Ann",
      "https://new.example/a by Ann | Bob",
      "https://new.example/a?p=1 by Ann",
      "https://old.example/Blog/a by Ann",
      "https://old.example/blogs by Ann",
      "https://shop.example/x by Ann | Bob",
    ]
  })
}

test "a move follows resolving, and neither changes an include nor makes one" with scenarios {
  anns = folder("Tech", "<outline text='Bits & Bytes' htmlUrl='http://www.bits.example'/>")
    + "<outline text='Sky' type='include' url='sky.opml'/>"
  bobs = blog("/", "https://feeds.example/rss") + links(["/me"])
  with_empty_disk(() => {
    save_lists(
      [("ann", anns), ("bob", bobs), ("sky", links(["https://moon.example/?a=1&b=2"]))],
      [
        "https://ann.example/all.opml | ann | Ann",
        "https://bob.example/all.opml | bob | Bob",
        "https://ann.example/sky.opml | sky",
      ],
    )
    expect run_corrected([
      "move | https://ann.example/* | https://gone.example/*",
      "move | https://bob.example/all.opml | https://gone.example/all.opml",
      "move | https://bob.example/me | https://me.example/",
      "move | https://feeds.example/rss | https://other.example/rss",
      "move | https://bits.example/ | https://bits.example/l.opml",
    ]).exit_code == 0
    expect sites_shown() == [
      "Sky/ https://moon.example/?a=1&b=2 by Ann",
      "Tech/ Bits & Bytes: https://bits.example/l.opml by Ann",
      "https://feeds.example/ by Bob",
      "https://me.example/ by Bob",
    ]
    expect sites_written().any(site => site.feed == "https://other.example/rss")
  })
}

test "an address that a move makes too long is skipped and reported" with scenarios {
  (long, short) = (address_of_size(8000), "https://a.example/")
  outlines = each(links([long, short]), blog(long, short), blog(short, long))
  line = "move | https://a.example/* | https://ab.example/*"
  with_empty_disk(() => {
    save_lists([("Ann", outlines)])
    expect run_corrected([line]) == CommandResult {
      exit_code: 1,
      stderr: """
        weave: Ann:1: skipped the address that starts "{address_of_size(100)}", which is too long
        weave: wrote 1 site from 1 curator, with 1 problem, and blocked 0 sites

        """,
    }

    expect read_file("out/seeds.txt") == "https://ab.example/\n"

    save_lists([("Ann", links([address_of_size(7999)]))])
    expect run_corrected([line]).exit_code == 0
    expect sites_written().map(site => site.address.size) == [8000]
  })
}

test "blocked sites leave both outputs, as does a folder that's left empty" with scenarios {
  junk = folder("Junk", links(["https://spam.example/", "http://x.spam.example:8080/a"]))
  anns =
    links(["https://notspam.example/", "http://www.video.example", "https://video.example/@ann"])
  bobs =
    links(["http://www.spam.example", "https://host.example/~mal", "https://host.example/~malcolm"])
  with_empty_disk(() => {
    save_lists([("Ann", junk + anns), ("Bob", bobs)])
    expect run_corrected([
      "block | *.spam.example",
      "block | https://video.example/",
      "block | https://host.example/~mal/*",
      "block | *.unlisted.example",
    ]) == success("wrote 3 sites from 2 curators, with 0 problems, and blocked 4 sites")

    left = "https://host.example/~malcolm\nhttps://notspam.example/\nhttps://video.example/@ann\n"
    expect read_file("out/seeds.txt") == left
    expect sites_written().map(site => "{site.address}\n").join("") == left
    expect read_file("out/directory.opml")?.contains("Junk") == false
  })
}

test "a blocked feed still joins its site, and no other feed takes its place" with scenarios {
  with_empty_disk(() => {
    save_lists([
      ("Ann", blog("https://a.example/", "https://spam.example/a")),
      ("Bob", blog("https://a.example/", "https://a.example/rss")),
      (
        "Cy",
        folder("Sky", feed_alone("https://spam.example/a") + feed_alone("https://spam.example/b")),
      ),
    ])
    expect run_corrected(["block | *.spam.example"])
      == success("wrote 1 site from 3 curators, with 0 problems, and blocked 1 site")
    expect sites_written() == [
      model.Site {
        folder: "Sky/",
        address: "https://a.example/",
        feed: "",
        credits: "Ann | Bob | Cy",
      },
    ]
  })
}

test "blocks apply after moving and merging, and not to includes" with scenarios {
  anns = blog("https://spam.example/", "https://feeds.example/spam")
    + blog("https://a.example/", "https://spam.example/a.rss")
    + links(["https://spam.example/kim"])
  bobs = feed_alone("https://feeds.example/spam")
    + "<outline text='Club' type='include' url='https://spam.example/l.opml'/>"
  with_empty_disk(() => {
    save_lists(
      [("ann", anns), ("bob", bobs), ("spam", links(["https://b.example/"]))],
      [
        "https://ann.example/all.opml | ann | Ann",
        "https://bob.example/all.opml | bob | Bob",
        "https://spam.example/l.opml | spam",
      ],
    )
    expect run_corrected([
      "block | *.spam.example",
      "move | https://spam.example/kim | https://kim.example/",
    ]) == success("wrote 3 sites from 2 curators, with 0 problems, and blocked 1 site")
    expect read_file("out/seeds.txt")
      == "https://a.example/\nhttps://b.example/\nhttps://kim.example/\n"
    expect sites_written().map(site => site.feed) == ["", "", ""]
  })
}

test "the blocked sites are counted, be they none or all" with scenarios {
  with_empty_disk(() => {
    save_lists([
      ("Ann", folder("Tech", links(["http://www.bits.example", "https://moon.example/?a=1&b=2"]))),
      ("Bob", folder("Computers", links(["https://bits.example/#top"]))),
    ])
    expect run_corrected([])
      == success("wrote 2 sites from 2 curators, with 0 problems, and blocked 0 sites")
    expect run_corrected(["block | *.example"])
      == success("wrote 0 sites from 2 curators, with 0 problems, and blocked 2 sites")
    expect read_file("out/seeds.txt") == "" and sites_written().is_empty()
  })
}
