fn is_blocked(block: Str, written: Str) -> Bool {
  read("fixes", "block | {block}").blocks.cover(address.parse(written).identity())
}

test is_blocked {
  "HTTP://www.A.example:80/x/../%7Emal#top", "https://a.example/~mal/" => true
  "https://a.example/", "https://a.example/@ann"             => false
  "https://a.example/~mal/*", "https://a.example/~mal?p=1"   => true
  "https://a.example/~mal/*#top", "https://a.example/~mal/a" => true
  "https://a.example/~mal/*", "https://a.example/~malcolm"   => false
  "https://a.example/%2a", "https://a.example/b"             => false
  "*.spam.example", "https://spam.example/"                  => true
  "*.Spam.Example.", "http://www.a.b.spam.example:8080/c?d"  => true
  "*.spam.example", "https://notspam.example/"               => false
  "*.spam.example", "https://spam.example.org/spam.example"  => false
  "*.spam.example", "https://spam.example@a.example/"        => false
  "*.München.de", "https://a.xn--mnchen-3ya.de/"             => true
  "*.example", "https://a.example/"                          => true
  "*.www.a.example", "https://www.a.example/"                => true
  "*.www.a.example", "https://a.example/"                    => true
  "*.www.a.example", "https://blog.a.example/"               => false
  "*.www.com", "https://com/"                                => false
}

fn mistake_in(text: Str) -> Text {
  _ = read("fixes", text) catch problem { return problem.text() }
  ""
}

test "comments, blank lines, spacing and a repeated block are no mistake" {
  text = "# Mine\r\n\r\nblock|*.a.example\r\n\t block \u{a0}|  *.a.example \r\n"
  expect mistake_in(text) == "" and mistake_in("") == ""
  expect mistake_in("{text}block | a.example")
    == `fixes:5: "a.example" isn't an http or https address`
}

test "a line needs a known word and the right number of fields" {
  line = each(
    "ban | http://a",
    "Block | http://a",
    "block http://a",
    "block",
    "block | http://a |",
    "move | http://a",
    "move | http://a | http://b | http://c",
  )
  expect mistake_in(line) == "fixes:1: expected move | OLD | NEW, or block | ADDRESS"
}

test "an address has to be whole, and within the limit" {
  written = each("", "/blog", "//a.example/", "ftp://a.example/", "*", "https://*.a.example/")
  expect mistake_in("block | {written}") == "fixes:1: \"{written}\" isn't an http or https address"
  expect mistake_in("block | {"http://a/".pad_end(8000, 'x')}") == ""
  expect mistake_in("block | {"http://a/".pad_end(8001, 'x')}").ends_with("is too long")
}

test "only a host can follow a leading star" {
  host =
    each("", "a.example/", "a.example/*", "a:80", "a?b", "a#b", "a@b", `a\b`, "*.a", "a b", ".a")
  expect mistake_in("block | *.{host}") == "fixes:1: \"{host}\" isn't a host"
}

test "any other star is refused, even where normalizing would drop it" {
  rest = each("a/b*", "a/*/", "a/*/*", "a/**", "a/?b=/*", "a/#/*", "a/*#*", "*@a/", "a/*/../b")
  expect mistake_in("block | http://{rest}").starts_with("fixes:1: a * can only end a path")
}

test "a query can't follow a star" {
  expect mistake_in("block | http://a/*?{each("", "p=1")}") == "fixes:1: a query can't follow /*"
}

const some_moves = """
  move | https://old.example/blog/*      | https://new.example/*
  move | https://old.example/blog/shop/* | http://www.shop.example:81/s/*
  move | https://old.example/blog/shop   | https://shop.example?home
  move | https://new.example/index.html  | https://new.example/
  """

fn moved(written: Str) -> Text {
  read("fixes", some_moves).moves.apply(address.parse(written)).text()
}

test moved {
  "http://www.old.example/blog"         => "https://new.example/"
  "https://old.example/blog?p=1"        => "https://new.example/?p=1"
  "https://old.example/blog/A/é/?"      => "https://new.example/A/%C3%A9/?"
  "https://old.example/blog/blog/*"     => "https://new.example/blog/*"
  "https://old.example/blog//a.example" => "https://new.example//a.example"
  "http://old.example/blogs"            => "http://old.example/blogs"
  "https://old.example/blog/shop/x"     => "http://www.shop.example:81/s/x"
  "https://old.example/blog/shop?p=1"   => "http://www.shop.example:81/s/?p=1"
  "https://old.example/blog/shop/"      => "https://shop.example/?home"
}

test "an address moves only once" {
  expect moved("https://old.example/blog/index.html") == "https://new.example/index.html"
  expect moved("https://new.example/index.html") == "https://new.example/"
}

test "a move has a star on both sides or neither, and no domain" {
  expect mistake_in(each("move | http://a/* | http://b/", "move | http://a/ | http://b/*"))
    == "fixes:1: a move needs /* on both sides, or on neither"
  expect mistake_in(each("move | *.a | http://b/*", "move | http://b/* | *.a"))
    == `fixes:1: "*.a" isn't an http or https address`
  expect mistake_in("move | http://a/* | http://b/*?c") == "fixes:1: a query can't follow /*"
}

test "two moves can't have the same OLD, however it's spelled" {
  star = each("", "/*")
  again = "move | https://WWW.a.example/%61{star} | http://{each("b", "c")}{star}"
  expect mistake_in("move | http://a.example/a{star} | http://b{star}\n{again}")
    == "fixes:2: this address is already moved on line 1"
  expect mistake_in("move | http://a/a | http://b\nmove | http://a/a/* | http://c/*") == ""
}

fn chain(from: Int, to: Int) -> Text {
  "fixes:{from}: line {to} would move this new address again, but moves don't chain"
}

test "no OLD may match a NEW, not even its own" {
  expect mistake_in("move | http://a | http://b/c\nmove | http://b/* | http://c/*") == chain(1, 2)
  expect mistake_in("move | http://b/c | http://c\nmove | http://a/* | http://b/c/*") == chain(2, 1)
  expect mistake_in("move | http://a | https://a") == chain(1, 1)
  expect mistake_in("move | http://a/* | http://a/blog/*") == chain(1, 1)
  expect mistake_in("move | http://a/blog/* | http://a/*") == ""
  expect mistake_in("move | http://a | http://b\nblock | http://a\nblock | http://b") == ""
}
