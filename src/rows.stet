// The format of the index, aliases and corrections: a row on each line, with | between its fields.
import unicode
import ./decoding

pub data Row { line: Int, fields: List<Text> } where fields.size > 0

// Skips blank lines, and those that start with #.
pub fn read(bytes: [u8]) -> List<Row> {
  var rows = List<Row>()
  text = decoding.to_text(bytes).replace("\r\n", "\n").replace("\r", "\n")
  for at, line in text.lines() {
    content = unicode.trim(line)
    if content.is_empty() or content.starts_with("#") { continue }
    rows.push(Row {
      line: at + 1,
      fields: content.split('|').map(field => copy unicode.trim(field)),
    })
  }

  rows
}

expect read("\u{feff}# note\r\n\r\n a | C# |\r\nb")
  == [Row { line: 3, fields: ["a", "C#", ""] }, Row { line: 4, fields: ["b"] }]

test "the kind of line end changes no row" {
  text = "# note\n\na | b\nc\n"
  expect read(text.replace("\n", each("\r\n", "\r"))) == read(text)
}
