test "a curator may have several lists, and a list several curators" {
  index = read(
    "index.txt",
    """
      https://ann.example/a.opml | ann.opml | Ann Lee
      https://sky.example/s.opml | ./old copies/sky.opml
      https://ann.example/b.opml | both.opml | Bob
      https://ann.example/b.opml | both.opml | ann  LEE
      https://ann.example/b.opml | both.opml | Bob
      """,
  )
  expect index.curators == ["Ann Lee", "Bob"]
  expect index.lists.map(list => list.file) == ["ann.opml", "old copies/sky.opml", "both.opml"]
  expect index.lists.map(list => list.curators) == [[0], [], [1, 0]]
}

test "a list is found under any spelling of its address" {
  index = read("index.txt", "https://ann.example/a.opml | ann.opml | Ann")
  expect index.find(address.parse("http://www.ANN.example/x/../a.opml#top")) == 0
  expect index.find(address.parse("https://ann.example/A.opml")) is none
  expect index.find(address.parse("https://ann.example/a.opml?v=2")) is none
}

fn mistake_in(text: Str) -> Text {
  _ = read("i", text) catch problem { return problem.text() }
  "none"
}

test mistake_in {
  "http://a.example | ../a | Ann"                      => `i:1: "../a" isn't a path inside the index's folder`
  "http://a.example | /a | Ann"                        => `i:1: "/a" isn't a path inside the index's folder`
  "http://a.example a.opml"                            => "i:1: expected ADDRESS | FILE, or ADDRESS | FILE | CURATOR"
  "http://a.example | | Ann"                           => "i:1: expected ADDRESS | FILE, or ADDRESS | FILE | CURATOR"
  "http://a.example | a | b | c"                       => "i:1: expected ADDRESS | FILE, or ADDRESS | FILE | CURATOR"
  "\na.opml | a | Ann"                                 => `i:2: "a.opml" isn't an http or https address`
  "http://a.example | a | Ann\nhttps://a.example/ | b" => "i:2: this address is already saved as a"
  "http://a.example | a |"                             => "i: no line names a curator, so there's no list to start from"
}
