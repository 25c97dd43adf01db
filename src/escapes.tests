fn in_words(value: Str) -> Text { unescape(value, :words).text }
fn in_address(value: Str) -> Text { unescape(value, :address).text }

test in_words {
  "&lt;a&gt; &quot;b&quot; &apos;c&apos; &amp; d" => `<a> "b" 'c' & d`
  "&#233;&#xE9;&eacute;"                          => "ééé"
  "Ann&#146;s"                                    => "Ann’s"
  "Tom & Jerry && AT&T &"                         => "Tom & Jerry && AT&T &"
  "Tom &amp;amp; Jerry&amp;#8217;s"               => "Tom & Jerry’s"
  "?a=1&#038;amp;b=2"                             => "?a=1&b=2"
  "?a=1&copy=2&reg_id=3&para"                     => "?a=1&copy=2&reg_id=3&para"
  "&notice; &unknown; &#; &;"                     => "&notice; &unknown; &#; &;"
  "&#0;&#xD800;&#99999999999999999999;"           => "\u{fffd}\u{fffd}\u{fffd}"
}

test in_address {
  "?a&#38b=1"                 => "?a&b=1"
  "?a=1&b=2&amp;c=3"          => "?a=1&b=2&c=3"
  "?a=1&amp;amp;b=2"          => "?a=1&b=2"
  "?a=1&amp;#038;b&#038;amp;" => "?a=1&b&"
  "/caf&eacute;/&amp;#233;"   => "/café/é"
  "?a=1&amp;copy;=2"          => "?a=1&copy;=2"
  "?a=1&amp;amp;copy;=2"      => "?a=1&copy;=2"
  "?a=1&notice;"              => "?a=1&notice;"
}

test "a character's number means the same without its semicolon, unless it was escaped" {
  (code, after) = (each(32..256), each("", "s=1", "&t;", "/é"))
  for number in ["#{code}", "#0{code}", "#x{code.hex(2)}"] {
    expect in_address("?a&{number}{after}") == in_address("?a&{number};{after}")
    expect in_words("a&{number}{after}") == in_words("a&{number};{after}")
    expect in_address("?a&amp;{number}{after}") == "?a&{number}{after}"
  }
}

test "in words, a number means what it does in HTML" {
  for start in [0, 0xd700, 0xdf00, 0xfd00, 0xff00, 0x10ff00, 0xffffff00] {
    for code in start..start + 0x200 {
      expect in_words("&#{code};") == html.parse_reference("#{code};", true)?.0
    }
  }
}

fn has_lone_half(value: Str) -> Bool { unescape(value, :address).has_lone_half }

test has_lone_half {
  "/&#55357;"          => true
  "/&#56507;&#55357;"  => true
  "/&#55357;-&#56507;" => true
  "/&#55357;&#56507;"  => false
  "/&#xFFFD;"          => false
}
