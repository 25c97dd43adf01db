fn link(title: Str, page: Str, feed: Str = "") -> Link {
  Link {
    title,
    page: address.parse(page),
    feed: if feed.is_empty() { none } else { address.parse(feed) },
  }
}

test "the spellings of a site become one entry that credits each curator once" {
  var directory = Directory.new()
  directory.add(link("", "http://www.a.example"), 0, 5)
  directory.add(link("First", "https://a.example/#top", "https://a.example/rss"), 0, 6)
  directory.add(link("Second", "https://www.a.example/", "https://a.example/atom"), 1, none)

  [site] = directory.sites.values() else panic("expected one site")
  expect site.link == link("First", "https://a.example/", "https://a.example/rss")
  expect site.ballot.votes.keys() == [0, 1]
  expect site.ballot.winner() == 5
}

test "addresses that differ in path case or query are separate entries" {
  var directory = Directory.new()
  for path in ["blog", "Blog", "blog?a=1", "blog?a=2", "blog?A=1", "blog/"] {
    directory.add(link("", "https://a.example/{path}"), 0, none)
  }

  expect directory.sites.size == 5
}

test "of a shared feed's spellings, https wins, and then the first in alphabetical order" {
  best_first: List<Str> = [
    "https://www.z.example/rss?a",
    "https://z.example/rss/?a",
    "https://z.example/rss?a",
    "http://www.z.example/rss?a",
    "http://z.example/rss?a",
  ]
  (first, second) = (each(0..5), each(0..5))
  var directory = Directory.new()
  directory.add(link("", "https://a.example/", best_first[first]), 0, none)
  directory.add(link("", "https://b.example/", best_first[second]), 0, none)

  expect directory.extra_feeds().map((_, feed) => feed.text()) == [best_first[min(first, second)]]
}
