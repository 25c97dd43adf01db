import ./reading/helpers { Piece, joined }

// Shows each outline tag as its attributes and its ending.
fn outlines(text: Str) -> Text {
  var shown = List<Text>()
  for found in find_all(text) {
    if found.tag is :outline(attributes, ending) {
      shown.push(attributes.map((name, value) => "{name}=[{value.text}] ").join("") + ending.name)
    }
  }

  shown.join(", ")
}

test "well-formed tags are read as XML reads them" {
  expect outlines(`<outline text = "a > b" xmlUrl='say "x"' ><outline/>`)
    == `text=[a > b] xmlurl=[say "x"] open, closed`
  expect outlines(`<outline url="/?a=" text="b c=" title="&lt;&amp;"/>`)
    == `url=[/?a=] text=[b c=] title=[<&] closed`
  expect outlines(`<!-- <outline a="1"/> --><![CDATA[<outline b="2"/>]]><outlines c="3"/>`) == ""
}

test outlines {
  `<OUTLINE Text="a" text="b" / >`                  => `text=[a] closed`
  `<outline text="a < b & c" url="u"/>`             => `text=[a < b & c] url=[u] closed`
  `<outline text="a <b" url="u"/>`                  => `text=[a <b] url=[u] closed`
  `<outline text="The "Best" Blog" url="u"/>`       => `text=[The "Best" Blog] url=[u] closed`
  `<outline text=""Best"" url="u"/>`                => `text=["Best"] url=[u] closed`
  `<outline text="I "really" <3 you" url="u"/>`     => `text=[I "really" <3 you] url=[u] closed`
  `<outline text='Ann's blog' url='u'/>`            => `text=[Ann's blog] url=[u] closed`
  `<outline a="<a href="x" id="">y</a>" url="u"/>`  => `a=[<a href="x" id="">y</a>] url=[u] closed`
  `<outline text="Ann url="u"/>`                    => `text=[Ann] url=[u] closed`
  `<outline text="12" <3 url="u"/>`                 => `text=[12" <3] url=[u] closed`
  `<outline text="12" or 7" > a" url="u"/>`         => `text=[12" or 7" > a] url=[u] closed`
  `<outline text="a"url="u"/>`                      => `text=[a] url=[u] closed`
  `<outline new text="a" type=rss url=http://u/a/>` => `text=[a] type=[rss] url=[http://u/a] closed`
  `<outline url="u" <outline url="v"/>`             => `url=[u] broken, url=[v] closed`
  `<outline url="u" text="a/><outline url="v"/>`    => `url=[u] broken, url=[v] closed`
  `<outline text="a" url="http://cut`               => `text=[a] broken`
  `<outline text="a" url=http://cut`                => `text=[a] broken`
}

test "each tag has its line" {
  expect find_all("<?xml version='1.0'?>\n<opml>\n<body><outline\n>\r\n</outline></body></opml>")
    == [
      Located { line: 2, tag: :opml_start },
      Located { line: 3, tag: :outline(Attributes(), :open) },
      Located { line: 5, tag: :outline_end },
      Located { line: 5, tag: :opml_end },
    ]
}

test "any properly escaped value is read exactly" (pieces: List<Piece>) {
  value = joined(pieces)
  escaped = value.replace("&", "&amp;").replace("<", "&lt;").replace(`"`, "&quot;")
  expect outlines("<outline a=\"{escaped}\" b=\"{escaped}\"/>") == "a=[{value}] b=[{value}] closed"
}

test "no mistake in one tag harms the next" (pieces: List<Piece>) {
  expect outlines("<outline {joined(pieces)}<outline url=\"u\"/>").ends_with(", url=[u] closed")
}
