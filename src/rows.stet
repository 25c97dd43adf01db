// The format of the index, aliases and corrections: a row on each line, with | between its fields.
import unicode
import ./decoding
import ./problem { Problem }

pub data Row { line: Int, fields: List<Text> } where fields.size > 0

// What's wrong with a row.
pub data Mistake { message: Text }

// Stops at the first mistake, and fails with it as a Problem on that row's line of `file`.
pub fn for_each(file: Str, bytes: [u8], handle: fn(Row) fails Mistake) {
  for row in read(bytes) {
    handle(row) catch mistake {
      fail Problem { file, line: row.line, message: mistake.message }
    }
  }
}

// Skips blank lines, and those that start with #.
fn read(bytes: [u8]) -> List<Row> {
  var rows = List<Row>()
  text = decoding.to_text(bytes).replace("\r\n", "\n").replace("\r", "\n")
  for at, line in text.lines() {
    content = unicode.trim(line)
    if content.is_empty() or content.starts_with("#") { continue }
    rows.push(Row {
      line: at + 1,
      fields: content.split('|').map(field => copy unicode.trim(field)),
    })
  }

  rows
}

expect read("\u{feff}# note\r\n\r\n a | C# |\r\nb")
  == [Row { line: 3, fields: ["a", "C#", ""] }, Row { line: 4, fields: ["b"] }]

test "the kind of line end changes no row" {
  text = "# note\n\na | b\nc\n"
  expect read(text.replace("\n", each("\r\n", "\r"))) == read(text)
}
