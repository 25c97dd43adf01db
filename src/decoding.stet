// Turns a saved copy's bytes and references into text, forgiving the usual mistakes.
import html

// What Windows-1252 has for the bytes from 0x80 to 0x9f. Its other bytes are their own code points.
const windows_characters: List<Char> =
  "€\u{81}‚ƒ„…†‡ˆ‰Š‹Œ\u{8d}Ž\u{8f}\u{90}‘’“”•–—˜™š›œ\u{9d}žŸ".char_list()

const windows_encodings: List<Text> = ["iso-8859-1", "latin1", "windows-1252"]
const known_encodings: List<Text> = windows_encodings + ["utf-8", "us-ascii"]
const quotes = ascii_set(`"'`)
const before_value = ascii_set(" \t\r\n=\"'")
const reference_name = ascii_set_where(c => c is 'a'..='z' | 'A'..='Z' | '0'..='9' | '#')

// Reads UTF-16 if a byte-order mark says so, and otherwise UTF-8 or Windows-1252.
pub fn to_text(bytes: [u8]) -> Text {
  match bytes {
    [0xff, 0xfe, ..] => from_utf16(bytes[2..], (unit) => unit.le16(0))
    [0xfe, 0xff, ..] => from_utf16(bytes[2..], (unit) => unit.be16(0))
    [0xef, 0xbb, 0xbf, ..] => from_utf8_or_windows(bytes[3..])
    else => from_utf8_or_windows(bytes)
  }
}

// Returns the encoding that a file declares, if `to_text` may have misread the file for lack of it.
pub fn unknown_encoding(bytes: [u8]) -> Text? {
  if bytes.utf8() is not none { return none }
  name = try declared_encoding(bytes)
  if known_encodings.has(name.lower_ascii()) { none } else { name }
}

fn declared_encoding(bytes: [u8]) -> Text? {
  declaration = (try bytes.trim_start().strip_prefix("<?xml")).cut('>').0
  value = (try declaration.cut_bytes("encoding").1).trim_start_chars(before_value)
  value[..value.find_in(quotes) else value.size].utf8_lossy()
}

fn from_utf16(bytes: [u8], read_unit: fn([u8]) -> u16?) -> Text {
  Text.from_utf16(bytes.chunks(2).map(unit => read_unit(unit) else 0xfffd))
}

// Valid UTF-8 wins over a declaration, which often outlives a file's being converted.
fn from_utf8_or_windows(bytes: [u8]) -> Text {
  if bytes.utf8() is some(valid) { return valid }
  if declared_encoding(bytes) is some(name) and windows_encodings.has(name.lower_ascii()) {
    return Text.from_chars(bytes.map(byte => windows_character(byte)))
  }

  // Old blogrolls often mix the two.
  var text = "", at = 0
  while at < bytes.size {
    (character, size) = bytes.decode_char(at) else (windows_character(bytes[at]), 1)
    text.push_char(character)
    at += size
  }

  text
}

fn windows_character(byte: u8) -> Char {
  if byte is 0x80..=0x9f { windows_characters[byte - 0x80] } else { Char(byte) }
}

// Decodes the references of XML and HTML, even ones that were escaped twice, as in &amp;eacute;.
// An ampersand that starts no reference stands for itself. Two halves of a UTF-16 pair are their
// character, and a lone one is U+FFFD.
pub fn unescape(value: Str) -> Text {
  unescape_where(value, _ => true, halves => Text.from_utf16(halves))
}

// Like `unescape`, but a query may really hold a name such as &copy;, and decoding that would make
// it another site's. So only an ampersand or a character's number is taken to be escaped twice.
// U+FFFD would make another site too, so a lone half stays a reference, for `has_lone_half` to
// find.
pub fn unescape_address(value: Str) -> Text {
  unescape_where(
    value,
    reference => reference.starts_with("amp;") or reference.starts_with("#"),
    halves => {
      text = Text.from_utf16(halves)
      if text.contains("\u{fffd}") { halves.map(half => "&#{half};").join("") } else { text }
    },
  )
}

// Whether an address from `unescape_address` has half of a character in it.
pub fn has_lone_half(address: Str) -> Bool {
  escaped = address.cut('&').1 else return false
  escaped.split('&')
    .any(piece => piece.cut(';') is (name, some(_)) and half_named(name) is not none)
}

// `may_decode_again` is given the text that follows an ampersand which was itself escaped.
// `join_halves` is given each run of references to halves.
fn unescape_where(
  value: Str,
  may_decode_again: fn(Str) -> Bool,
  join_halves: fn([u16]) -> Text,
) -> Text {
  (start, some(escaped)) = value.cut('&') else return value
  var text: Text = start, halves = List<u16>()
  for piece in escaped.split('&') {
    var meaning: Text = "&", rest = piece, half: u16? = none
    var next = leading_number(rest) else leading_reference(rest)
    while next is some((decoded, after)) {
      meaning = decoded
      half = half_named(rest[..rest.size - after.size].trim_suffix(";"))
      rest = after
      if meaning != "&" or not may_decode_again(rest) { break }
      next = leading_reference(rest)
    }

    if half is some(unit) {
      halves.push(unit)
      if rest.is_empty() { continue }
    }

    text.add(join_halves(halves))
    halves.clear()
    if half is none { text.add(meaning) }
    text.add(rest)
  }

  text.add(join_halves(halves))
  text
}

// Returns the half of a UTF-16 pair that a name such as #55357 or #xD83D stands for.
fn half_named(name: Str) -> u16? {
  digits = try name.strip_prefix("#")
  is_hex = digits.get(0) is some('x' | 'X')
  code = try if is_hex { digits[1..].parse_digits(16) } else { digits.parse_digits(10) }
  if code is 0xd800..=0xdfff { u16(code) } else { none }
}

// Returns the meaning of the reference that follows an ampersand, and the text after it. Unlike a
// browser, this insists on the semicolon, or the query ?a=1&reg_id=2 would become ?a=1®_id=2.
fn leading_reference(text: Str) -> (Text, Str)? {
  (name, some(after)) = text.cut(';') else return none
  if not name.bytes.all(c => reference_name.has(c)) { return none }
  (meaning, size) = try html.parse_reference("{name};", true)
  if size == name.size + 1 { (meaning, after) } else { none }
}

// A number needs no semicolon. Left as it is, its # would cut off the rest of an address.
fn leading_number(text: Str) -> (Text, Str)? {
  if not text.starts_with("#") { return none }
  (meaning, size) = try html.parse_reference(text, true)
  (meaning, text[size..])
}
