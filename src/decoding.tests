test unescape {
  "&lt;a&gt; &quot;b&quot; &apos;c&apos; &amp; d" => `<a> "b" 'c' & d`
  "&#233;&#xE9;&eacute;"                          => "ééé"
  "Ann&#146;s"                                    => "Ann’s"
  "Tom & Jerry && AT&T &"                         => "Tom & Jerry && AT&T &"
  "Tom &amp;amp; Jerry&amp;#8217;s"               => "Tom & Jerry’s"
  "?a=1&#038;amp;b=2"                             => "?a=1&b=2"
  "?a=1&copy=2&reg_id=3&para"                     => "?a=1&copy=2&reg_id=3&para"
  "&notice; &unknown; &#; &;"                     => "&notice; &unknown; &#; &;"
  "&#0;&#xD800;&#99999999999999999999;"           => "\u{fffd}\u{fffd}\u{fffd}"
}

test unescape_address {
  "?a&#38b=1"                 => "?a&b=1"
  "?a=1&b=2&amp;c=3"          => "?a=1&b=2&c=3"
  "?a=1&amp;amp;b=2"          => "?a=1&b=2"
  "?a=1&amp;#038;b&#038;amp;" => "?a=1&b&"
  "/caf&eacute;/&amp;#233;"   => "/café/é"
  "?a=1&amp;copy;=2"          => "?a=1&copy;=2"
  "?a=1&amp;amp;copy;=2"      => "?a=1&copy;=2"
  "?a=1&notice;"              => "?a=1&notice;"
}

test "a character's number means the same without its semicolon, unless it was escaped" {
  (code, after) = (each(32..256), each("", "s=1", "&t;", "/é"))
  for number in ["#{code}", "#0{code}", "#x{code.hex(2)}"] {
    expect unescape_address("?a&{number}{after}") == unescape_address("?a&{number};{after}")
    expect unescape("a&{number}{after}") == unescape("a&{number};{after}")
    expect unescape_address("?a&amp;{number}{after}") == "?a&{number}{after}"
  }
}

test "each encoding is read" {
  expect to_text("café") == "café"
  expect to_text("\u{feff}café") == "café"
  expect to_text([0xff, 0xfe, 'a', 0, 0x3d, 0xd8, 0x00, 0xde]) == "a😀"
  expect to_text([0xfe, 0xff, 0, 'a', 0, 0xe9, 0]) == "aé\u{fffd}"
  expect to_text([0x80, 0x93, 0xe9, 0x94, 0xc3, 0xa9, 0x9f]) == "€“é”éŸ"
}

test "a list that declares ISO-8859-1 has no UTF-8 in it" {
  start = `<?xml version="1.0" encoding="ISO-8859-1"?>`
  expect to_text(concat([start, [0xab, 0xa0], "Sant", [0xe9, 0xa0, 0xbb]]))
    == "{start}«\u{a0}Santé\u{a0}»"
}
