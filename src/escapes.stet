// Decodes the references of XML and HTML in an attribute's value, forgiving the usual mistakes.
import html
import ./decoding

// What a value is for, which decides how boldly it's decoded.
pub type Usage = words | address

// What a reference stands for. An emoji is often written as the two halves of a UTF-16 pair.
type Meaning = characters(Text) | half(u16)

const letters_and_digits = ascii_set_where(c => c is 'a'..='z' | 'A'..='Z' | '0'..='9')
const decimal_digits = ascii_set("0123456789")
const hex_digits = ascii_set("0123456789abcdefABCDEF")

// An ampersand that starts no reference stands for itself.
pub fn unescape(value: Str, usage: Usage) -> Text {
  (start, some(escaped)) = value.cut('&') else return value
  var text: Text = start, halves = List<u16>()
  for piece in escaped.split('&') {
    (meaning, rest) = innermost_reference(piece, usage)
    match meaning {
      :half(half) => {
        halves.push(half)
        if not rest.is_empty() { add_halves(edit text, edit halves, usage) }
      }
      :characters(characters) => {
        add_halves(edit text, edit halves, usage)
        text.add(characters)
      }
    }

    text.add(rest)
  }

  add_halves(edit text, edit halves, usage)
  text
}

// Adds halves that were side by side, and empties their list. In words, a lone half is U+FFFD. That
// would make an address another site's, so there it stays a reference.
fn add_halves(edit text: Text, edit halves: List<u16>, usage: Usage) {
  if halves.is_empty() { return }

  joined = Text.from_utf16(halves)
  if usage is :address and joined.contains("\u{fffd}") {
    for half in halves { text.add("&#{half};") }
  } else {
    text.add(joined)
  }

  halves.clear()
}

// Whether an unescaped address has half of a character in it.
pub fn has_lone_half(text: Str) -> Bool {
  escaped = text.cut('&').1 else return false
  escaped.split('&')
    .any(piece => leading_number(piece, needs_semicolon: true) is some((:half(_), _)))
}

// Returns the meaning of what follows an ampersand, and the text after that. It may have been
// escaped again, as in &amp;eacute;.
fn innermost_reference(text: Str, usage: Usage) -> (Meaning, Str) {
  // A number needs no semicolon. Left as it is, its # would cut off the rest of an address.
  var found = leading_number(text, needs_semicolon: false)
    else leading_name(text)
    else return (:characters("&"), text)
  while found is (:characters("&"), rest) and may_be_escaped_again(rest, usage) {
    found = leading_number(rest, needs_semicolon: true) else leading_name(rest) else break
  }

  found
}

// A query may really hold a name such as &copy;, and decoding that would make it another site's.
fn may_be_escaped_again(text: Str, usage: Usage) -> Bool {
  usage is :words or text.starts_with("amp;") or text.starts_with("#")
}

// Reads a number such as #233; or #xE9;. Apart from a half, it means what it does in HTML.
fn leading_number(text: Str, needs_semicolon: Bool) -> (Meaning, Str)? {
  number = try text.strip_prefix("#")
  is_hex = number.get(0) is some('x' | 'X')
  digits = if is_hex { number[1..] } else { number }
  after = digits.trim_start_chars(if is_hex { hex_digits } else { decimal_digits })
  if after.size == digits.size or (needs_semicolon and not after.starts_with(";")) { return none }

  meaning: Meaning = match digits[..digits.size - after.size].parse_digits(
    if is_hex { 16 } else { 10 }
  ) {
    some(code) if code is 0xd800..=0xdfff => :half(u16(code))
    some(code) if code is 1..=0xff => :characters("{decoding.windows_character(u8(code))}")
    some(code) if code is 0x100..=0x10ffff => :characters("{Char(u32(code))}")
    else => :characters("\u{fffd}")
  }

  (meaning, after.trim_prefix(";"))
}

// Unlike a browser, this insists on the semicolon, or ?a=1&reg_id=2 would become ?a=1®_id=2.
fn leading_name(text: Str) -> (Meaning, Str)? {
  after = try text.trim_start_chars(letters_and_digits).strip_prefix(";")
  reference = text[..text.size - after.size]
  (characters, size) = try html.parse_reference(reference, true)
  if size == reference.size { (:characters(characters), after) } else { none }
}
