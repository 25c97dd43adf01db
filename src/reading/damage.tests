// Reading a damaged list: which links are kept, and what's reported.
import ../address { Address }
import ./helpers { Piece, body, contents, joined, read_body, read_list }

// The attributes that make a link, with | between them.
table LinkKind | attributes: Str {
  page         | `url="https://a.example/"`
  query        | `url="https://a.example/A b?c&amp;d="`
  feed         | `type="rss"|htmlUrl="https://a.example/"|xmlUrl="https://a.example/rss"`
  include      | `type="include"|url="https://a.example/list"`
}

// Returns the tag with `title` as it is, before or after the attributes of the link.
fn tag_for(kind: LinkKind, title: Str, is_title_first: Bool, quote: Str) -> Text {
  link = kind.attributes.replace("|", " ").replace(`"`, quote)
  text = "text={quote}{title}{quote}"
  if is_title_first { "<outline {text} {link}/>" } else { "<outline {link} {text}/>" }
}

// Returns the addresses in a list with this one tag, or none if a problem is reported.
fn unreported_links(tag: Str) -> (List<(Address, Address?)>, List<Address>)? {
  blogroll = read_body(tag)
  if not blogroll.problems.is_empty() { return none }
  (
    blogroll.listings.map(listing => (listing.link.page, listing.link.feed)),
    blogroll.includes.map(each => each.address),
  )
}

fn is_kept_or_reported(damaged: Str, kind: LinkKind) -> Bool {
  meant = unreported_links(tag_for(kind, "a", true, `"`)) else panic("a sound tag was reported")
  (unreported_links(damaged) else meant) == meant
}

// Damage to the file

test "damage is reported, and the links around it are kept" {
  site = `<outline text="A" url="a.example"/>`
  expect body("</outline>{site}")
    == ["A: http://a.example/", "ann.opml:1: this </outline> closes nothing"]
  expect body("<outline text=\"B/>{site}")
    == ["A: http://a.example/", "ann.opml:1: this tag never ends, so part of it may be lost"]
  expect body("\n<outline text='F'>{site}") == [
    "F/A: http://a.example/",
    "ann.opml:2: an outline from here on is never closed, so folders may be wrong",
  ]
  expect contents("<opml>{site}<!-- </opml>")
    == ["A: http://a.example/", "ann.opml: the file ends before </opml>, so links may be missing"]
  expect contents("<html>Not found</html>")
    == ["ann.opml: this isn't OPML, as it has no <opml> tag"]
}

const sample = """
  <?xml version="1.0"?><opml><!-- é --><body><outline text='Café &amp;amp; "tea"'>
  <outline text="<a href="x">é</a>" htmlUrl="https://u@bücher.example:81/%7e/../é?a&b#c" xmlUrl=/é />
  <outline type="include" url="é.opml"/></outline></body></opml>
  """

test "a file that's cut short or has a wrong byte never causes a panic" {
  expect read_list(sample).listings.size == 1
  for at in 0..sample.size {
    expect not read_list(sample.bytes[..at]).problems.is_empty() or at == sample.size - 1
    for byte in "\"'<>/=&%: é".bytes {
      var damaged = copy sample.bytes
      damaged[at] = byte
      expect read_list(damaged).listings.size <= 2
    }
  }
}

test "a comment that runs into the next one is reported" {
  expect body("<!-- old\n<outline url='a.example'/><!-- new -->")
    == ["ann.opml:1: this comment runs into another, so links may be missing"]
}

test "however a comment or CDATA ends, the site after it is kept or a problem is reported" {
  site = "<outline url='a.example'/>"
  before = "{each("<!--", "<![CDATA[")} a {each("-->", "]]>", "->", "]>", ">", "")}"
  found = body("{before}{site}{each("", "<!-- b -->", "<![CDATA[b]]>")}")
  expect found == body(site) or found.any(line => line.ends_with("so links may be missing"))
}

test "an address in the head isn't a lost link" {
  expect contents("<opml><head><x:icon url='a.png'/></head></opml>") == []
}

test "a head changes nothing that's read or reported, even if it isn't closed" {
  inside = each("", "<x:icon url='a.png'/>", "<title>My xmlUrl='s</title>", "<docs>?url=a</docs>")
  head = each("<head>{inside}</head>", "<HEAD>{inside}<body>", "<head/>")
  outlines = each("<outline url='a.example'/>", "<outlin url='a.example'/>")
  expect contents("<opml>{head}{outlines}</opml>") == body(outlines)
}

// Slips in a tag's punctuation

test "a damaged tag's own link is kept if it's plain to see" {
  for (outline, title) in [
    (`<outline text="if a<b then c=" url="https://a.example/"/>`, "if a<b then c="),
    (`<outline text="a" url=https://a.example/"/>`, "a"),
    (`<outline url=https://a.example/' text=a'/>`, "a"),
    (`<outline url="https://a.example/ text="a"/>`, "a"),
  ] {
    expect body(outline) == ["{title}: https://a.example/"]
  }

  expect body(`<outline text='A' url='https://a.example/Ann's'/>`) == ["A: https://a.example/Ann's"]
}

test "a link that's in doubt is reported, and makes no seed" {
  for outline in [
    `<outline url="https://a.example/""/>`,
    `<outline url="https://a.example/" new text="a"/>`,
    `<outline url="https://a.example/' text="a"/>`,
    `<outline url=https://a.example/my page"/>`,
    `<outline url="https://a.example/my page?a=""/>`,
    `<outline text="a" url "https://a.example/"/>`,
    `<outline text="a"/>b" url="https://a.example/"/>`,
    `<outlin url="https://a.example/"/>`,
    `<outlineurl="https://a.example/"/>`,
  ] {
    expect body("\n{outline}")
      == ["ann.opml:2: skipped this entry's url, as its tag is too damaged"]
  }
}

test "if a tag's punctuation slips, its link is kept right or reported" {
  kind = each(LinkKind.all)
  tag = tag_for(kind, each("", "a", "Ann's b", "a<b c=", `a "b" c`), each(true, false), `"`)

  // A slip inside a link's value would only make it a sound tag for another address.
  var damaged = List<Text>()
  for at, byte in tag.bytes {
    is_in_value = tag[..at].cut_last('"') is (before, some(_)) and before.ends_with("rl=")
    if byte.is_letter() or (is_in_value and byte != '"') { continue }
    for slip in ["", `""`, "'", if byte == ' ' { " new " } else { tag[at..at + 1].repeat(2) }] {
      damaged.push("{tag[..at]}{slip}{tag[at + 1..]}")
    }
  }

  expect damaged.filter(each => not is_kept_or_reported(each, kind)) == []
}

test "a folder's name isn't cut short or lost in silence" {
  inside = `<outline text="A" url="a.example"/></outline>`
  expect body("<outline text=Old Web>{inside}") == ["Old Web/A: http://a.example/"]
  expect body("<outline text 'Old Web'>{inside}")
    == ["A: http://a.example/", "ann.opml:1: skipped this entry's text, as its tag is too damaged"]
}

test "if a folder's tag lacks punctuation, its sites are filed right or it's reported" {
  (name, value) =
    each(("text", "Web"), ("text", "Old  Web & AC/DC"), ("title", "Ann's é"), ("isComment", "true"))
  (before, after) = each(("", ""), (`id="1" `, ""), ("", ` id="1"`), ("", " id=1"))
  inside = `<outline text="A" url="a.example"/></outline>`
  meant = body("<outline {name}=\"{value}\">{inside}")

  attribute = "{name}{each("=\"", "=", "\"", " \"")}{value}{each("\"", "")}"
  found = body("<outline {before}{attribute}{after}>{inside}")
  expect found == meant or found.any(line => line.starts_with("ann.opml:1: "))
}

// Quotes and markup in a title or a description

test "whatever a title holds, its link is kept right or reported" (title: List<Piece>) {
  for kind in LinkKind.all {
    for (is_title_first, quote) in [(true, `"`), (true, "'"), (false, `"`), (false, "'")] {
      tag = tag_for(kind, joined(title), is_title_first, quote)
      expect is_kept_or_reported(tag, kind)
    }
  }
}

test "a title with no quote in it costs its link nothing" (title: List<Piece>, kind: LinkKind) {
  text = joined(title.filter(piece => piece != :quote))
  expect unreported_links(tag_for(kind, text, true, `"`))
    == unreported_links(tag_for(kind, "a", true, `"`))
}

// What free text may hold. Each piece's quotes come in pairs.
table Phrase | text: Str                                  | is_address: Bool {
  word       | " Ann's"                                   | false
  quotation  | ` "a"`                                     | false
  sentence   | ` "(a) b, c?"`                             | false
  greater    | " >"                                       | false
  tag_end    | "/>"                                       | false
  html       | ` <a href="/x" id="">y</a>`                | false
  comment    | "<!--more-->"                              | false
  bracket    | " [player"                                 | false
  end        | "]"                                        | false
  width      | ` width="300"`                             | false
  nested     | ` name="The "Best" Song"`                  | false
  url        | ` url="https://sound.example/1"`           | true
  page       | ` htmlUrl="https://sound.example/?id=a=="` | true
  forum      | ` [url="https://sound.example/1"]`         | true
  feed       | ` xmlUrl="/rss"`                           | true
}

test "free text whose quotes pair up means what it would if they were escaped" (
  phrases: List<Phrase>,
  kind: LinkKind,
) {
  raw = phrases.map(phrase => phrase.text).join("").trim_start()
  link = kind.attributes.replace("|", " ")
  for tag in [
    "<outline text=\"*\" {link}/>",
    "<outline {link} text=\"*\"/>",
    "<outline text=\"A\" description=\"*\" {link}/>",
    "<outline text=\"A\" {link} description=\"*\"></outline>",
    "<outline text=\"*\"><outline {link}/></outline>",
  ] {
    meant = body(tag.replace("*", raw.replace(`"`, "&quot;")))
    found = body(tag.replace("*", raw))
    expect found.filter(line => not line.starts_with("ann.opml:1: ")) == meant
    expect (found != meant) == phrases.any(phrase => phrase.is_address)
  }
}

// A missing closing quote

test "a tag that lacks a title's closing quote keeps its link, whatever else is quoted" {
  link = each(LinkKind.all).attributes.replace("|", " ")
  other = each("", ` id=""`, ` id=" a "`, ` description="The "Best" Song"`, ` description="Ann's"`)
  quote = each(`"`, "'")
  for rest in [" {link}{other}/>", "{other} {link}/>"] {
    expect body("<outline text=\"Blog{rest}".replace(`"`, quote))
      == body("<outline text=\"Blog\" {link}/>")
  }
}

test "an address that lacks only its closing quote means what it would with it" {
  quote = each(`"`, "'")
  name = each("url", "xmlUrl", "type='include' url", "xmlUrl='b.example' htmlUrl")
  start = "<outline text='A' {name}={quote}https://a.example/{each("", "a/", "?a=1,b&amp;c=")}"
  for ending in [" />", "/>", " ></outline>", "\n/>", " id={quote}1{quote}/>"] {
    for next in ["", "\n<outline url='c.example'/>", " <!-- was url={quote}d.example{quote} -->"] {
      expect body("{start}{ending}{next}") == body("{start}{quote}{ending}{next}")
    }
  }
}

test "a last address that may hold more than itself is still reported" {
  more = each("”", "’", "&quot;", "'", " new", " text=A", "?a>b")
  found = body("<outline url=\"https://a.example/a{more} />")
  expect not found.is_empty() and found.all(line => line.starts_with("ann.opml:1: "))
}

// Commas and odd spaces

test "whatever parts a tag's attributes, it means what it does with spaces" {
  gap = each("\u{a0}", "\u{a0}\u{a0}", "\n\u{a0}", "\u{202f}", ",", ", ", " ,", ",\u{a0}")
  link = each(LinkKind.all).attributes
  title = each(`text="A, b"`, `text="a "b" > c"`, `text="A b`, "text=A, b", `text='A's'`, "id=1")
  for tag in [
    "<outline|{title}|{link}/>",
    "<outline|{link}|{title}|id='2'/>",
    "<outline|{title}|{link.replace(`"`, "")}/>",
    "<outline|{title}|id=\"2\"><outline|{link}/></outline>",
    "<outline {link} <outline|{title}|{link}/>",
    "<outlin|{link}/>",
  ] {
    spaces = if gap.has('\n') { "\n" } else { " " }  // A problem has to stay on its line.
    expect body(tag.replace("|", gap)) == body(tag.replace("|", spaces))
  }
}

test "a comma that's part of a value stays in it" {
  quote = each(`"`, "'", "")
  path = each("a,b", "a,,b", "w=1,h=2", "?at=1,2&b=,")
  expect body("<outline text={quote}A,b{quote} url={quote}https://a.example/{path}c{quote} id=1/>")
    == ["A,b: https://a.example/{path}c"]
}
