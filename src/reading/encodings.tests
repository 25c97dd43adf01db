// Reading a list whose characters are in an old encoding, or are escaped.
import ./helpers { body, contents }

// Returns a list that has `name` as a folder, as a title and in an address.
fn list_with(start: Str, name: [u8]) -> List<u8> {
  concat([
    "{start}<opml><outline text='",
    name,
    "'><outline text='",
    name,
    "' url='https://a.example/",
    name,
    "'/></outline></opml>",
  ])
}

// Encodings

test "an encoding that can't be read is reported, if it matters" {
  for (encoding, title, expected) in [
    ("KOI8-R", u8(0xe1), 1),
    ("KOI8-R", 'a', 0),
    ("ISO-8859-1", 0xe1, 0),
  ] {
    found =
      contents(concat(["<?xml version='1.0' encoding = '{encoding}'?><opml>", [title], "</opml>"]))
    expect found == List.filled(
      expected,
      "ann.opml: its KOI8-R was read as Windows-1252, so convert it to UTF-8",
    )
  }
}

// Characters of Windows-1252 whose bytes would start, continue or break a character of UTF-8.
table Windows | text: Str | byte: u8 {
  letter      | "a"       | 'a'
  euro        | "€"       | 0x80
  low_quote   | "„"       | 0x84
  high_quote  | "“"       | 0x93
  no_break    | "\u{a0}"  | 0xa0
  copyright   | "©"       | 0xa9
  guillemet   | "»"       | 0xbb
  a_tilde     | "Ã"       | 0xc3
  sharp_s     | "ß"       | 0xdf
  e_acute     | "é"       | 0xe9
  eth         | "ð"       | 0xf0
}

test "a list that declares Windows-1252 reads as its UTF-8 copy, unless it's UTF-8 too" (
  name: List<Windows>,
) {
  (bytes, text) = (name.map(each => each.byte), name.map(each => each.text).join(""))
  for start in [
    `<?xml version="1.0" encoding="windows-1252"?>`,
    "<?xml version='1.0' encoding='Windows-1252' standalone='yes'?>",
    "<?xml version='1.0'\nencoding\n=\t'ISO-8859-1'?>",
    "\n<?xml encoding='latin1'?>",
    "\u{feff}<?xml encoding='windows-1252'?>",
  ] {
    expect contents(list_with(start, bytes)) == contents(list_with("", bytes.utf8() else text))
    expect contents(list_with(start, text)) == contents(list_with("", text))
  }
}

test "any other list may mix UTF-8 with Windows-1252" {
  start =
    each("", "<?xml version='1.0'?>", "<?xml encoding='UTF-8'?>", "<!-- encoding='latin1' -->")
  expect contents(list_with(start, concat(["é ", [0xe9]]))) == contents(list_with("", "é é"))
}

// Escaped emoji

// The ways to write a character's number.
table Escape | start: Str | radix: Int | end: Str {
  decimal    | "&#"       | 10         | ";"
  padded     | "&#00"     | 10         | ";"
  hex        | "&#x"      | 16         | ";"
  capital    | "&#X"      | 16         | ";"
  unended    | "&#"       | 10         | ""
  twice      | "&amp;#"   | 10         | ";"
  twice_hex  | "&#38;#x"  | 16         | ";"
}

fn Escape.of(self, code: Int) -> Text { "{@start}{code.to_radix(@radix, 0)}{@end}" }

// Each emoji is a pair of these.
type HighHalf = Int where 0xd800 <= it <= 0xdbff
type LowHalf = Int where 0xdc00 <= it <= 0xdfff

test "a character reads the same whether it's escaped whole, as two halves, or not at all" (
  characters: List<(HighHalf, Escape, LowHalf, Escape)>,
) {
  var plain = "", whole = "", halves = ""
  for (high, first, low, second) in characters {
    code = 0x10000 + (high - 0xd800) * 0x400 + (low - 0xdc00)
    plain.push_char(Char.of(u32(code)) else panic("not a character"))
    whole.add(first.of(code))
    halves.add(first.of(high) + second.of(low))
  }

  expect contents(list_with("", whole)) == contents(list_with("", plain))
  expect contents(list_with("", halves)) == contents(list_with("", plain))
}

test "a lone half is a mark in a name, and costs an address what any bad one does" (
  high: HighHalf,
  low: LowHalf,
  escape: Escape,
) {
  (first, second) = (escape.of(high), escape.of(low))
  for (written, name) in [
    (first, "?"),
    (second, "?"),
    (second + first, "??"),
    ("{first}-{second}", "?-?"),
    ("{first}&#45;{second}", "?-?"),
    ("{first}&#55357;&#56507;{second}", "?💻?"),
  ] {
    expect body("<outline text='{written}' url='a.example'/>")
      == ["{name.replace("?", "\u{fffd}")}: http://a.example/"]

    for entry in [
      "url='*'",
      "url='*#top'",
      "url='*.opml'",
      "type='include' url='*'",
      "htmlUrl='*' xmlUrl='a.example'",
      "htmlUrl='/' xmlUrl='*'",
    ] {
      outline = "<outline text='A' {entry}><outline url='b.example'/></outline>"
      found = body(outline.replace("*", "https://a.example/{written}"))
      bad = body(outline.replace("*", "x:"))
      expect found.size == bad.size and found[..found.size - 1] == bad[..bad.size - 1]
      expect found[found.size - 1].starts_with(`ann.opml:1: skipped "https://a.example/`)
    }
  }
}

test "an address is bad too if decoding it leaves a reference to a half" {
  written = each("&amp;&#x23;55357&#x3b;", "&&num;55357;", "&amp;#55357&semi;")
  expect body("<outline url='a.example/{written}'/>")
    == [`ann.opml:1: skipped "a.example/&#55357;", which isn't a web address`]
}

test "an address may hold the replacement character itself" {
  expect body("<outline url='a.example/{each("\u{fffd}", "&#xFFFD;", "%EF%BF%BD")}'/>")
    == [": http://a.example/%EF%BF%BD"]
}
