// Turns a file's bytes into text, forgiving the usual mistakes in its encoding.

// What Windows-1252 has for the bytes from 0x80 to 0x9f. Its other bytes are their own code points.
const windows_characters: List<Char> =
  "€\u{81}‚ƒ„…†‡ˆ‰Š‹Œ\u{8d}Ž\u{8f}\u{90}‘’“”•–—˜™š›œ\u{9d}žŸ".char_list()

const windows_encodings: List<Text> = ["iso-8859-1", "latin1", "windows-1252"]
const known_encodings: List<Text> = windows_encodings + ["utf-8", "us-ascii"]
const quotes = ascii_set(`"'`)
const before_value = ascii_set(" \t\r\n=\"'")

// Reads UTF-16 if a byte-order mark says so, and otherwise UTF-8 or Windows-1252.
pub fn to_text(bytes: [u8]) -> Text {
  match bytes {
    [0xff, 0xfe, ..] => from_utf16(bytes[2..], (unit) => unit.le16(0))
    [0xfe, 0xff, ..] => from_utf16(bytes[2..], (unit) => unit.be16(0))
    [0xef, 0xbb, 0xbf, ..] => from_utf8_or_windows(bytes[3..])
    else => from_utf8_or_windows(bytes)
  }
}

// Returns the encoding that a file declares, if `to_text` may have misread the file for lack of it.
pub fn unknown_encoding(bytes: [u8]) -> Text? {
  if bytes.utf8() is not none { return none }
  name = try declared_encoding(bytes)
  if known_encodings.has(name.lower_ascii()) { none } else { name }
}

fn declared_encoding(bytes: [u8]) -> Text? {
  declaration = (try bytes.trim_start().strip_prefix("<?xml")).cut('>').0
  value = (try declaration.cut_bytes("encoding").1).trim_start_chars(before_value)
  value[..value.find_in(quotes) else value.size].utf8_lossy()
}

fn from_utf16(bytes: [u8], read_unit: fn([u8]) -> u16?) -> Text {
  Text.from_utf16(bytes.chunks(2).map(unit => read_unit(unit) else 0xfffd))
}

// Valid UTF-8 wins over a declaration, which often outlives a file's being converted.
fn from_utf8_or_windows(bytes: [u8]) -> Text {
  if bytes.utf8() is some(valid) { return valid }
  if declared_encoding(bytes) is some(name) and windows_encodings.has(name.lower_ascii()) {
    return Text.from_chars(bytes.map(byte => windows_character(byte)))
  }

  // Old blogrolls often mix the two.
  var text = "", at = 0
  while at < bytes.size {
    (character, size) = bytes.decode_char(at) else (windows_character(bytes[at]), 1)
    text.push_char(character)
    at += size
  }

  text
}

pub fn windows_character(byte: u8) -> Char {
  if byte is 0x80..=0x9f { windows_characters[byte - 0x80] } else { Char(byte) }
}
