// The whole command on entries that give a feed: which site each one stands for.
import server/scenarios { read_file, run_command }
import ../main { with_empty_disk }
import ./helpers { blog, feed_alone, save_lists, sites_shown, sites_written }

test "a feed alone joins the page that most curators give beside it" with scenarios {
  with_empty_disk(() => {
    save_lists([
      ("Mal", blog("https://spam.example/", "https://a.example/rss")),
      ("Ann", blog("https://a.example/", "http://a.example/rss")),
      ("Bob", blog("https://a.example/", "https://a.example/rss")),
      ("Cy", feed_alone("https://a.example/rss")),
    ])
    expect run_command("saved out").exit_code == 0
    expect sites_shown() == ["https://a.example/ by Ann | Bob | Cy", "https://spam.example/ by Mal"]
    expect sites_written().all(site => site.feed == "https://a.example/rss")
  })
}

test "a feed whose pages tie is a site of its own, however often one is given" with scenarios {
  with_empty_disk(() => {
    save_lists([
      ("Mal", blog("https://spam.example/", "https://a.example/rss").repeat(3)),
      ("Ann", blog("https://a.example/", "https://a.example/rss")),
      ("Cy", feed_alone("https://a.example/rss")),
    ])
    expect run_command("saved out").exit_code == 0
    expect sites_shown() == [
      "https://a.example/ by Ann",
      "https://a.example/rss by Cy",
      "https://spam.example/ by Mal",
    ]
  })
}

test "a feed that's given as a url joins its site" with scenarios {
  with_empty_disk(() => {
    save_lists([
      ("Ann", blog("https://a.example/", "https://a.example/rss")),
      ("Bob", "<outline type='rss' url='https://a.example/rss'/>"),
      ("Cy", "<outline type='atom' url='https://a.example/rss'/>"),
    ])
    expect run_command("saved out").exit_code == 0
    expect sites_shown() == ["https://a.example/ by Ann | Bob | Cy"]
  })
}

test "blogs whose pages are relative to their feeds stay apart" with scenarios {
  outlines = blog("/", "https://a.example/rss")
    + blog("/", "https://b.example/rss")
    + blog("./notes/", "./feeds/notes.xml")
  with_empty_disk(() => {
    save_lists([("Ann", outlines)])
    expect run_command("saved out").exit_code == 0
    expect sites_written().size == 3
    expect read_file("out/seeds.txt")
      == "https://a.example/\nhttps://ann.example/notes/\nhttps://b.example/\n"
  })
}
