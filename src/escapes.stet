// Decodes the references of XML and HTML in an attribute's value, forgiving the usual mistakes.
import html
import ./decoding

// What a value is for, which decides how boldly it's decoded.
pub type Usage = words | address

// A lone half is half of an emoji, with no partner. It's shown as U+FFFD in words, and by its
// number in an address, so that a report can point to it.
pub data Unescaped { text: Text, has_lone_half: Bool = false }

// What a reference stands for. An emoji is often written as the two halves of a UTF-16 pair.
type Meaning = characters(Text) | half(u16)

const letters_and_digits = ascii_set_where(c => c is 'a'..='z' | 'A'..='Z' | '0'..='9')
const decimal_digits = ascii_set("0123456789")
const hex_digits = ascii_set("0123456789abcdefABCDEF")

// An ampersand that starts no reference stands for itself.
pub fn unescape(value: Str, usage: Usage) -> Unescaped {
  (start, some(escaped)) = value.cut('&') else return Unescaped { text: value }
  var unescaped = Unescaped { text: start }, halves = List<u16>()
  for piece in escaped.split('&') {
    (meaning, rest) = innermost_reference(piece, usage)
    match meaning {
      :half(half) => {
        halves.push(half)
        if not rest.is_empty() { unescaped.add_halves(edit halves, usage) }
      }
      :characters(characters) => {
        unescaped.add_halves(edit halves, usage)
        unescaped.text.add(characters)
      }
    }

    unescaped.text.add(rest)
  }

  unescaped.add_halves(edit halves, usage)
  if usage is :address and has_undecoded_half(unescaped.text) { unescaped.has_lone_half = true }
  unescaped
}

// Adds halves that were side by side, and empties their list.
fn Unescaped.add_halves(edit self, edit halves: List<u16>, usage: Usage) {
  if halves.is_empty() { return }

  var shown = Text.from_utf16(halves)
  if shown.contains("\u{fffd}") {
    @has_lone_half = true
    if usage is :address { shown = halves.map(half => "&#{half};").join("") }
  }

  @text.add(shown)
  halves.clear()
}

// If the marks of a half's reference were escaped one by one, as in &amp;&#35;55357;, decoding only
// gets as far as that reference, so the half is never joined to a partner.
fn has_undecoded_half(text: Str) -> Bool {
  escaped = text.cut('&').1 else return false
  escaped.split('&')
    .any(piece => leading_number(piece, needs_semicolon: true) is some((:half(_), _)))
}

// Returns the meaning of what follows an ampersand, and the text after that. It may have been
// escaped again, as in &amp;eacute;.
fn innermost_reference(text: Str, usage: Usage) -> (Meaning, Str) {
  // A number needs no semicolon. Left as it is, its # would cut off the rest of an address.
  var found = leading_number(text, needs_semicolon: false)
    else leading_name(text)
    else return (:characters("&"), text)
  while found is (:characters("&"), rest) and may_be_escaped_again(rest, usage) {
    found = leading_number(rest, needs_semicolon: true) else leading_name(rest) else break
  }

  found
}

// A query may really hold a name such as &copy;, and decoding that would make it another site's.
fn may_be_escaped_again(text: Str, usage: Usage) -> Bool {
  usage is :words or text.starts_with("amp;") or text.starts_with("#")
}

// Reads a number such as #233; or #xE9;. Apart from a half, it means what it does in HTML.
fn leading_number(text: Str, needs_semicolon: Bool) -> (Meaning, Str)? {
  number = try text.strip_prefix("#")
  is_hex = number.get(0) is some('x' | 'X')
  digits = if is_hex { number[1..] } else { number }
  after = digits.trim_start_chars(if is_hex { hex_digits } else { decimal_digits })
  if after.size == digits.size or (needs_semicolon and not after.starts_with(";")) { return none }

  code_point = digits[..digits.size - after.size].parse_digits(if is_hex { 16 } else { 10 })
  meaning: Meaning = match code_point {
    some(code) if code is 0xd800..=0xdfff => :half(u16(code))
    some(code) if code is 1..=0xff => :characters("{decoding.windows_character(u8(code))}")
    some(code) if code is 0x100..=0x10ffff => :characters("{Char(u32(code))}")
    else => :characters("\u{fffd}")
  }

  (meaning, after.trim_prefix(";"))
}

// Unlike a browser, this insists on the semicolon, or ?a=1&reg_id=2 would become ?a=1®_id=2.
fn leading_name(text: Str) -> (Meaning, Str)? {
  after = try text.trim_start_chars(letters_and_digits).strip_prefix(";")
  reference = text[..text.size - after.size]
  (characters, size) = try html.parse_reference(reference, true)
  if size == reference.size { (:characters(characters), after) } else { none }
}
