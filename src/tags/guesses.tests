fn guessed(name: Str, written: Str) -> Text? { Guesser(written).guess(name, written)?.value }

test "the quotes in free text are paired off before its first likely end is tried" {
  written = `"[player url="/a"]" id="1"/>`
  expect up_to_likely_end(written[1..], '"')?.value == "[player"
  expect guessed("description", written) == `[player url="/a"]`
}

test "an address ends with its tag before its first likely end is tried" {
  written = `"/a /><!-- was url="/b" -->`
  expect up_to_likely_end(written[1..], '"')?.value == "/a /><!-- was"
  expect guessed("url", written) == "/a"
}

test trailing_name {
  "Ann url=", false  => ("Ann ", "url")
  "[x:url=", false   => ("[", "x:url")
  "Ann url", false   => none
  "Ann url =", false => none
  "Ann url= ", false => none
  "Ann url = ", true => ("Ann ", "url")
  "Ann, =", true     => none
}
