fn is_blocked(block: Str, written: Str) -> Bool {
  read("fixes", "block | {block}").blocks.cover(address.parse(written).identity())
}

test is_blocked {
  "HTTP://www.A.example:80/x/../%7Emal#top", "https://a.example/~mal/" => true
  "https://a.example/", "https://a.example/@ann"             => false
  "https://a.example/~mal/*", "https://a.example/~mal?p=1"   => true
  "https://a.example/~mal/*#top", "https://a.example/~mal/a" => true
  "https://a.example/~mal/*", "https://a.example/~malcolm"   => false
  "https://a.example/%2a", "https://a.example/b"             => false
  "*.spam.example", "https://spam.example/"                  => true
  "*.Spam.Example.", "http://www.a.b.spam.example:8080/c?d"  => true
  "*.spam.example", "https://notspam.example/"               => false
  "*.spam.example", "https://spam.example.org/spam.example"  => false
  "*.spam.example", "https://spam.example@a.example/"        => false
  "*.München.de", "https://a.xn--mnchen-3ya.de/"             => true
  "*.example", "https://a.example/"                          => true
  "*.www.a.example", "https://www.a.example/"                => true
  "*.www.a.example", "https://a.example/"                    => true
  "*.www.a.example", "https://blog.a.example/"               => false
  "*.www.com", "https://com/"                                => false
}

fn mistake_in(text: Str) -> Text {
  _ = read("fixes", text) catch problem { return problem.text() }
  ""
}

test "comments, blank lines, spacing and a repeated block are no mistake" {
  text = "# Mine\r\n\r\nblock|*.a.example\r\n\t block \u{a0}|  *.a.example \r\n"
  expect mistake_in(text) == "" and mistake_in("") == ""
  expect mistake_in("{text}block | a.example")
    == `fixes:5: "a.example" isn't an http or https address`
}

test "a line needs a known word and the right number of fields" {
  line = each("ban | http://a", "Block | http://a", "block http://a", "block", "block | http://a |")
  expect mistake_in(line) == "fixes:1: expected block | ADDRESS"
}

test "an address has to be whole, and within the limit" {
  written = each("", "/blog", "//a.example/", "ftp://a.example/", "*", "https://*.a.example/")
  expect mistake_in("block | {written}") == "fixes:1: \"{written}\" isn't an http or https address"
  expect mistake_in("block | {"http://a/".pad_end(8000, 'x')}") == ""
  expect mistake_in("block | {"http://a/".pad_end(8001, 'x')}").ends_with("is too long")
}

test "only a host can follow a leading star" {
  host =
    each("", "a.example/", "a.example/*", "a:80", "a?b", "a#b", "a@b", `a\b`, "*.a", "a b", ".a")
  expect mistake_in("block | *.{host}") == "fixes:1: \"{host}\" isn't a host"
}

test "any other star is refused, even where normalizing would drop it" {
  rest = each("a/b*", "a/*/", "a/*/*", "a/**", "a/?b=/*", "a/#/*", "a/*#*", "*@a/", "a/*/../b")
  expect mistake_in("block | http://{rest}").starts_with("fixes:1: a * can only end a path")
}

test "a query can't follow a star" {
  expect mistake_in("block | http://a/*?{each("", "p=1")}") == "fixes:1: a query can't follow /*"
}
