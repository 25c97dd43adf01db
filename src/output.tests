import ./aliases
import ./blogroll { Link }
import ./folders { FolderId, Tree }

fn Woven.file(edit self, path: Str, title: Str, page: Str, curator: Size, feed: Str = "") {
  var folder: FolderId? = none
  for name in path.words() { folder = @tree.enter(folder, name, aliases.empty()) }
  link = Link {
    title,
    page: address.parse(page),
    feed: if feed.is_empty() { none } else { address.parse(feed) },
  }

  @directory.add(link, curator, folder)
}

fn sample() -> Woven {
  var woven = Woven { directory: Directory.new(), tree: Tree.new() }
  woven.file("", "", "http://top.example", 0)
  woven.file("Tech", "Zed", "http://z.example/?a&b", 0)
  woven.file("Tech", `a "<b>"`, "http://a.example", 0, "http://a.example/rss")
  woven.file("Tech Old Web", "Web", "http://w.example", 0)
  woven.file("art&craft", "Art", "http://art.example", 1)
  woven.file("Outvoted Inner", "Zed", "http://z.example/?a&b", 1)
  woven
}

test "the outline is sorted, escaped and credited, and has no empty folder" {
  expect outline(sample(), ["Ann", "Bob & Co"]) == """
    <?xml version="1.0" encoding="UTF-8"?>
    <opml version="2.0">
      <head>
        <title>Blogroll directory</title>
      </head>
      <body>
        <outline text="art&amp;craft">
          <outline text="Art" type="link" url="http://art.example/" recommendedBy="Bob &amp; Co"/>
        </outline>
        <outline text="Tech">
          <outline text="Old">
            <outline text="Web">
              <outline text="Web" type="link" url="http://w.example/" recommendedBy="Ann"/>
            </outline>
          </outline>
          <outline text="a &quot;&lt;b&gt;&quot;" type="rss" htmlUrl="http://a.example/" xmlUrl="http://a.example/rss" recommendedBy="Ann"/>
          <outline text="Zed" type="link" url="http://z.example/?a&amp;b" recommendedBy="Ann | Bob &amp; Co"/>
        </outline>
        <outline text="http://top.example/" type="link" url="http://top.example/" recommendedBy="Ann"/>
      </body>
    </opml>

    """
}

test "the seeds are each site's address, once" {
  expect seeds(sample().directory, with_feeds: false).text == """
    http://a.example/
    http://art.example/
    http://top.example/
    http://w.example/
    http://z.example/?a&b

    """
  expect seeds(Directory.new(), with_feeds: each(false, true)) == Seeds { text: "", feed_count: 0 }
}
