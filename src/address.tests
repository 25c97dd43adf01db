fn normal(written: Str) -> Text {
  parse(written).text() catch :not_web { "refused" }
}

test normal {
  "HTTP://Example.COM"                   => "http://example.com/"
  "  https://example.com./a#top\n"       => "https://example.com/a"
  "http://example.com:80/"               => "http://example.com/"
  "https://example.com:443/"             => "https://example.com/"
  "https://example.com:80/"              => "https://example.com:80/"
  "https://ann:secret@example.com/"      => "https://example.com/"
  "https://example.com/a/./b/../C"       => "https://example.com/a/C"
  "https://example.com/%7eann/%2f%c3%a9" => "https://example.com/~ann/%2F%C3%A9"
  "https://example.com/café au lait"     => "https://example.com/caf%C3%A9%20au%20lait"
  "https://example.com/100%"             => "https://example.com/100%25"
  "https://example.com/long\n/line"      => "https://example.com/long/line"
  `https:\\example.com\a`                => "https://example.com/a"
  "https://example.com?B=%7e&a=1/../"    => "https://example.com/?B=%7e&a=1/../"
  "https://München.de:8443/ü"            => "https://xn--mnchen-3ya.de:8443/%C3%BC"
  "https://пример.рф:8443"               => "https://xn--e1afmkfd.xn--p1ai:8443/"
  "https://例え。jp/"                    => "https://xn--r8jz45g.jp/"
  "https://example.com\u{200b}"          => "https://example.com/"
  "https://example.com”"                 => "refused"
  "https://example..com/"                => "refused"
  "https://example.com/@ann"             => "https://example.com/@ann"
  "http://[::1]:8080"                    => "http://[::1]:8080/"
  "feed://example.com/rss"               => "http://example.com/rss"
  "feed:https://example.com/rss"         => "https://example.com/rss"
  ""                                     => "refused"
  "https://"                             => "refused"
  "https://exa mple.com/"                => "refused"
  "https://example.com:99999/"           => "refused"
  "http://https://example.com/"          => "refused"
  "ftp://example.com/"                   => "refused"
  "mailto:ann@example.com"               => "refused"
  "javascript:go('http://example.com/')" => "refused"
}

fn resolved(written: Str) -> Text {
  base = parse("https://ann.example/lists/all.opml?v=2")
  resolve(base, written).text() catch :not_web { "refused" }
}

test resolved {
  "http://bob.example"           => "http://bob.example/"
  "feed:https://bob.example/rss" => "https://bob.example/rss"
  "//bob.example/a"              => "https://bob.example/a"
  "bob.example"                  => "http://bob.example/"
  "www.bob.example:8080/a?b"     => "http://www.bob.example:8080/a?b"
  "more.opml"                    => "https://ann.example/lists/more.opml"
  "My Friends.OPML"              => "https://ann.example/lists/My%20Friends.OPML"
  "v1.2/more"                    => "https://ann.example/lists/v1.2/more"
  "../café/"                     => "https://ann.example/caf%C3%A9/"
  "/about"                       => "https://ann.example/about"
  "?v=3"                         => "https://ann.example/lists/all.opml?v=3"
  "#"                            => "refused"
  "mailto:bob@bob.example"       => "refused"
}

test "filler isn't taken for a site" {
  base = parse("https://ann.example/all.opml")
  for written in ["none", "N/A", "bob@bob.example"] {
    expect resolve_site(base, written) fails :not_web
  }

  for written in ["/blog", "about.html", "bob.example/@bob", "http://localhost"] {
    expect site_for(written) != "refused"
  }
}

fn site_for(written: Str) -> Text {
  base = parse("https://ann.example/all.opml")
  resolve_site(base, written).text() catch :not_web { "refused" }
}

test site_for {
  "?feed=rss"                    => "https://ann.example/all.opml?feed=rss"
  "Coming soon."                 => "refused"
  "http//bob.example/"           => "refused"
  "https%3A%2F%2Fbob.example%2F" => "refused"
  "192.0.2.1/blog"               => "http://192.0.2.1/blog"
  "bob.xn--p1ai"                 => "http://bob.xn--p1ai/"
  "blog.jsp"                     => "https://ann.example/blog.jsp"
}

const hosts: List<Text> = [
  "bob.example", "Bob.Example.", "bob.example:81", "192.0.2.1", "bob.xn--p1ai", "उदाहरण.भारत",
  "例え。jp",
]

const paths: List<Text> = ["", "/", "/a/b.html", "?a=b.html", "#a@b"]

test "an address means the same without its scheme" {
  written = each(hosts) + each(paths)
  expect site_for(written) == parse("http://{written}").text()
}

test "a mangled address is its own site or none" {
  written = each(hosts) + each(paths)
  whole = "http://{written}"
  for mangled in [
    "http//{written}",
    "http/{written}",
    "see {written}",
    "“{written}”",
    whole.percent_encode(),
  ] {
    expect site_for(mangled) == "refused" or site_for(mangled) == normal(whole)
  }
}

test "punctuation doesn't make a site of filler" {
  filler = each("none", "N/A", "n.a", "Coming soon", "??")
  expect site_for("{filler}{each("", ".", "...", "?", ": sorry", "#1.5")}") == "refused"
}

test "a relative path is a page beside its list" {
  start = each("", "/", "./", "../")
  path = each("a.html", "My%20Page.HTM", "blog/é.xhtml", "index.php/blog", "v1.2/a.cfm?b")
  expect site_for("{start}{path}") == normal("https://ann.example/{path}")
}

fn is_one_site(a: Str, b: Str) -> Bool { parse(a).identity() == parse(b).identity() }

test is_one_site {
  "http://example.com", "https://WWW.example.com/#top"       => true
  "https://example.com/blog", "https://example.com/blog/"    => true
  "https://example.com/~ann", "https://example.com/%7Eann"   => true
  "https://example.com/Blog", "https://example.com/blog"     => false
  "https://example.com/%42log", "https://example.com/blog"   => false
  "https://example.com/a%2Fb", "https://example.com/a/b"     => false
  "https://example.com/?u=ann", "https://example.com/?u=Ann" => false
  "https://example.com/?a&b", "https://example.com/?b&a"     => false
  "https://example.com/?a", "https://example.com/?a/"        => false
  "https://example.com/?", "https://example.com/"            => false
  "https://example.com:8443/", "https://example.com/"        => false
  "https://blog.example.com/", "https://example.com/"        => false
  "https://www.com/", "https://com/"                         => false
}

// A browser goes to the same host for each of these (UTS 46).
test "a host is the same whatever its dots, and whatever is invisible in it" {
  host = each("www.example.com", "münchen.de", "例え.jp", "i❤.ws")
  typed = host.replace(".", each(".", "。", "．", "｡")).char_list()
  for at in 0..=typed.size {
    for unseen in ["", "\u{ad}", "\u{200b}", "\u{2060}", "\u{fe0f}", "\u{feff}"] {
      pasted = "{Text.from_chars(typed[..at])}{unseen}{Text.from_chars(typed[at..])}"
      expect normal("http://{pasted}/") == normal("http://{host}/")
    }
  }
}

test "stray punctuation is never part of a host" {
  for mark in `"'<>();&*!“”‘’„«»「」【】`.chars {
    expect normal("http://{mark}a.example/") == "refused"
    expect normal("http://a.example{mark}") == "refused"
  }
}

table Piece   | text: Str {
  slash       | "/"
  dot         | "."
  percent     | "%"
  escaped_dot | "%2e"
  digits      | "41"
  letter      | "a"
  accent      | "é"
  space       | " "
  question    | "?"
  hash        | "#"
  bar         | "|"
}

test "an address in normal form stays as it is" (pieces: List<Piece>) {
  once = normal("https://example.com/{pieces.map(piece => piece.text).join("")}")
  expect once.starts_with("https://example.com/")
  expect normal(once) == once
}

table AnyPiece     | text: Str {
  name             | "a"
  www              | "www."
  dot              | "."
  colon            | ":"
  digits           | "81"
  slash            | "/"
  question         | "?"
  at               | "@"
  bracketed        | "[::1]"
  bracket          | "]"
  line_break       | "\n"
  escaped_break    | "%0a"
  escaped_question | "%3f"
  wide_question    | "\u{ff1f}"
}

// This also tries the `where` of Address, which would panic.
test "any address that's accepted reads back from its seed" (pieces: List<AnyPiece>) {
  for start in ["http://", "https://a.example"] {
    accepted = parse(start + pieces.map(piece => piece.text).join("")) catch _ { continue }
    expect parse(accepted.text()) == accepted
  }
}
