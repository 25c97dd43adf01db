// What the entries of a sound list mean. Damage and encodings are tested in reading/.
import ./reading/helpers { body, read_body }

// Kinds of entry

test "sites are read with their folders, titles and feeds" {
  expect body("""
    <outline text="Tech">
      <outline title=" Old  Web "><outline text="A" htmlUrl="http://a.example" xmlUrl="http://a.example/rss"/></outline>
      <outline><outline text="" title="B" type="link" url="b.example"/></outline>
    </outline>
    <outline text="C" htmlUrl=" " xmlUrl="/rss"><outline text="D" url="http://d.example"/></outline>
    """)
    == [
      "Tech/Old Web/A: http://a.example/ + http://a.example/rss",
      "Tech/B: http://b.example/",
      "C: https://ann.example/rss + https://ann.example/rss",
      "D: http://d.example/",
    ]
}

test "an outline that's commented out is skipped with its children" {
  expect body("""
    <outline isComment="true" url="a.example"><outline url="b.example"/></outline>
    <outline isComment="false" text="C" url="c.example"/>
    """)
    == ["C: http://c.example/"]
}

test "a folder needs no address, even if it's empty or has a link's type" {
  expect body(
    "<outline text='E' xmlUrl=''/><outline type='rss' text='F'><outline url='a.example'/></outline>"
  ) == ["F/: http://a.example/"]
}

test "a link with no address is reported" {
  expect body(`<outline type="link" text="A" href="https://a.example/"/>`)
    == ["ann.opml:1: skipped this entry, as it has no url, htmlUrl or xmlUrl"]
}

test "whatever has a link's type is a site, holds one, or is reported" {
  (kind, name) = (each("link", "RSS", "atom"), each("url", "xmlUrl", "href", "htmUrl"))
  ending = each("/>", ">\n</outline>", "><outline url='b.example'/></outline>")
  expect body("<outline type='{kind}' text='A' {name}='{each("a.example", " ")}'{ending}") != []
}

// Includes

test "an include's text is the folder for what it includes" {
  expect body("""
    <outline text="Sky"><outline text="Stars" type="Include" url="stars"/></outline>
    <outline type="link" url="http://bob.example/all.OPML"/>
    """)
    == ["Sky/Stars/ < https://ann.example/stars", " < http://bob.example/all.OPML"]
}

test "a link to a list is an include even with a fragment" {
  expect body(`<outline url="sky.opml#top"/>`) == [" < https://ann.example/sky.opml"]
}

test "a link means what its normal form does" {
  path = each("sky.opml", "sky%2Eopml", "sky.op\nml", "sky.opml/..", "sky.html", "get?sky.opml")
  written = "https://a.example/{path}{each("", "#", "#top", "#b.opml", "\u{a0}")}"
  normal = address.parse(written)
  expect body("<outline url='{written}'/>") == body("<outline url='{normal.text()}'/>")
}

test "a link's path alone makes it an include, and its query is kept" (pieces: List<QueryPiece>) {
  drawn = pieces.map(piece => piece.normal).join("")
  for query in ["", "?{drawn}", "?{drawn}.opml"] {
    for (path, is_list) in [
      ("a.opml", true),
      ("b/A.OPML", true),
      ("", false),
      ("opml", false),
      ("a.opml/b", false),
    ] {
      link = "https://a.example/{path}{query}"
      expect body("<outline url=\"{link.replace("&", "&amp;")}\"/>")
        == [if is_list { " < {link}" } else { ": {link}" }]
    }
  }
}

// Pages and feeds

test "a url is a page beside an xmlUrl, or for any other type" {
  for kind in ["", "link", "url", "rss2"] {
    expect body("<outline type='{kind}' url='a.example'/>") == [": http://a.example/"]
  }

  for kind in ["", "link", "rss", "atom"] {
    expect body("<outline type='{kind}' url='a.example' xmlUrl='b.example'/>")
      == [": http://a.example/ + http://b.example/"]
  }
}

test "the url of a feed's entry is read just as an xmlUrl, if it has none" {
  kind = each("rss", "atom", "RSS", " Atom ")
  start = "<outline type='{kind}' {each("", "htmlUrl='b.example'", "htmlUrl='/'", "htmlUrl='N/A'")}"
  feed = each("https://a.example/rss", "/rss", "a.example/all.opml", "mailto:a@a.example", " ")
  for blank in ["", "xmlUrl=' '"] {
    expect body("{start} url='{feed}' {blank}/>") == body("{start} xmlUrl='{feed}'/>")
  }
}

fn page_of(attributes: Str) -> Text {
  list = read_body("<outline {attributes}/>", saved_from: "https://ann.example/lists/all.opml")
  [listing] = list.listings else panic("no site")
  listing.link.page.text()
}

test "a relative htmlUrl is on its feed's site, however the feed names its host" {
  (start, origin) = each(
    ("https://a.example", "https://a.example"),
    (" HTTP://me@A.example:81", "http://a.example:81"),
    ("feed://a.example", "http://a.example"),
    ("feed:https://a.example", "https://a.example"),
    ("//a.example", "https://a.example"),
    (`\\a.example`, "https://a.example"),
    ("a.example", "http://a.example"),
    ("192.0.2.1:81", "http://192.0.2.1:81"),
  )
  feed = "xmlUrl='{start}/blog/feeds/rss?v=2'"
  for (page, path) in [
    ("/", "/"),
    ("./", "/blog/feeds/"),
    ("../", "/blog/"),
    ("me.html", "/blog/feeds/me.html"),
    ("?as=html", "/blog/feeds/rss?as=html"),
  ] {
    expect page_of("htmlUrl='{page}' {feed}") == "{origin}{path}"
  }

  expect page_of("htmlUrl='//b.example' {feed}") == "{origin.cut(':').0}://b.example/"
}

test "a feed that's bad or names no host has no bearing on its page" {
  page = "htmlUrl='{each("/", "./", "../", "me.html", "?as=html", "//b.example")}'"
  feed =
    each("/a/b/rss", "./a/rss", "a/rss.xml", "?as=rss", "ftp://a.example/", "//", "me@a.example")
  expect page_of("{page} xmlUrl='{feed}'") == page_of(page)
}

test "a feed has no bearing on a url, or on an htmlUrl that names its host" {
  page =
    each("url='./'", "htmlUrl=' ' url='/'", "htmlUrl='b.example'", "htmlUrl='http://b.example'")
  expect page_of("{page} xmlUrl='https://a.example/rss'") == page_of(page)
}

// Paths and queries

test "a query that looks like a reference isn't taken for one" {
  expect body("""
    <outline text="A" url="https://a.example/?a=1&amp;copy;=2"/>
    <outline text="&amp;copy;" url="https://a.example/?a=1©=2"/>
    <outline type="include" url="list?a=1&amp;copy;=2"/>
    """)
    == [
      "A: https://a.example/?a=1&copy;=2",
      "©: https://a.example/?a=1%C2%A9=2",
      " < https://ann.example/list?a=1&copy;=2",
    ]
}

// `normal` is what stands for `given` in a seed.
table QueryPiece | given: Str | normal: Str {
  ampersand      | "&"        | "&"
  copyright_name | "copy;"    | "copy;"
  less_name      | "&lt;"     | "&lt;"
  copyright      | "©"        | "%C2%A9"
  less           | "<"        | "%3C"
  quote          | `"`        | "%22"
  apostrophe     | "'"        | "'"
  small          | "a"        | "a"
  capital        | "A"        | "A"
  escape         | "%61"      | "%61"
  equals         | "="        | "="
  plus           | "+"        | "+"
  question       | "?"        | "?"
  slash          | "/"        | "/"
  up             | "/../"     | "/../"
  other_site     | "http://B" | "http://B"
}

// Returns the page and the feed that are read from a well-formed list with this address for both.
fn read_back(given: Str) -> (Address, Address?) {
  escaped = given.replace("&", "&amp;").replace("<", "&lt;").replace(`"`, "&quot;")
  blogroll = read_body("<outline htmlUrl=\"{escaped}\" xmlUrl=\"{escaped}\"/>")
  expect blogroll.problems == [] and blogroll.listings.size == 1
  (blogroll.listings[0].link.page, blogroll.listings[0].link.feed)
}

// address.stet proves that sites with different paths or queries stay apart from here on.
test "a site has the path case and the query that its list gives" (
  capitals: List<Bool>,
  query: List<QueryPiece>,
) {
  path = "/" + capitals.map(is_capital => if is_capital { "A" } else { "a" }).join("")
  (page, feed) = read_back("https://a.example{path}?{query.map(piece => piece.given).join("")}")
  expect page.path == path
  expect page.query == query.map(piece => piece.normal).join("")
  expect feed == page
}

// Addresses that are bad or too long

test "a bad address is reported, and the entry's other address is used" {
  expect body("""
    <outline text="A" url="mailto:a@a.example"/>
    <outline text="B" htmlUrl="http://" xmlUrl="http://b.example/rss"/>
    <outline type="include"/>
    """)
    == [
      "B: http://b.example/rss + http://b.example/rss",
      `ann.opml:1: skipped "mailto:a@a.example", which isn't a web address`,
      `ann.opml:2: skipped "http://", which isn't a web address`,
      `ann.opml:3: skipped "", which isn't a web address`,
    ]
}

// Each row starts an address, and is `normal` once it's read.
table LongStart | written: Str                             | normal: Str {
  plain         | "https://a.example/"                     | "https://a.example/"
  shrinking     | "feed:https://me@a.example:443/b/../%61" | "https://a.example/a"
  growing       | "münchen.de:8080/é b?é"                  | "http://xn--mnchen-3ya.de:8080/%C3%A9%20b?%C3%A9"
  relative      | "./"                                     | "https://ann.example/"
  list          | "a,b.opml?"                              | "https://ann.example/a,b.opml?"
}

test "an address is too long just if its normal form is, wherever it's given" {
  start = each(LongStart.all)
  name = each("url", "type='include' url", "htmlUrl", "xmlUrl", "type='rss' url")

  // It's no site's address.
  if start == :list and name is not "url" | "type='include' url" { return }

  filler = "x".repeat(8000 - start.normal.size)
  [kept] = body("<outline {name}='{start.written}{filler}'/>") else panic("expected one link")
  expect kept.ends_with(" {start.normal}{filler}")

  shown = "{start.written}{filler}".first_chars(100)
  expect body("<outline {name}='{start.written}{filler}x'/>")
    == ["ann.opml:1: skipped the address that starts \"{shown}\", which is too long"]
}

test "an address that's too long costs its entry what any bad one does" {
  entry = each(
    "htmlUrl='*' xmlUrl='a.example'",
    "htmlUrl='/' xmlUrl='*'",
    "url='a.example' xmlUrl='*'",
    "type='include' url='*'",
  )
  outline = "<outline text='A' {entry}><outline url='b.example'/></outline>"
  long = each("http://{"a".repeat(8000)}.example", "/{"é".repeat(1400)}")
  found = body(outline.replace("*", long))
  expect found[..found.size - 1] + [`ann.opml:1: skipped "x:", which isn't a web address`]
    == body(outline.replace("*", "x:"))
  expect found.last()
    == "ann.opml:1: skipped the address that starts \"{long.first_chars(100)}\", which is too long"
}
