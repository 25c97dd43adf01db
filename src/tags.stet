// Finds the tags of an OPML file, even if it isn't well-formed XML.
//
// No tag is allowed to run past the start of the next outline tag, so a mistake in one entry can't
// swallow the entries after it.
import scan
import ./decoding

// An outline's attributes, by their names in lower case, with their references decoded.
pub type Attributes = Map<Text, Text>

pub type Tag = outline(Attributes, Ending) | outline_end | opml_start | opml_end

// How an outline's tag ends: with `>`, with `/>`, or not at all.
pub type Ending = open | closed | broken

pub data Located { line: Int, tag: Tag }

const address_names: List<Text> = ["url", "htmlurl", "xmlurl"]

const spaces = ascii_set(" \t\r\n")
const name_end = ascii_set(" \t\r\n=<>/\"'")
const unquoted_end = ascii_set(" \t\r\n>")

pub fn find_all(text: Str) -> List<Located> {
  lines = scan.LineIndex.new(text)
  var input = scan.new(text), found = List<Located>()
  loop {
    _ = input.eat_until('<')
    start = input.offset()
    if not input.eat("<") { return found }
    if read_tag(edit input) is some(tag) { found.push(Located { line: lines.line_at(start), tag }) }
  }
}

// Reads on from just after a `<`. Returns none for markup that has no bearing on the links.
fn read_tag(edit input: scan.Scanner) -> Tag? {
  for (opening, closing) in [("!--", "-->"), ("![CDATA[", "]]>")] {
    if input.eat(opening) {
      _ = input.eat_until_text(closing)
      return none
    }
  }

  is_end = input.eat("/")
  match input.eat_until_one_of(name_end).lower_ascii() {
    "opml" => if is_end { :opml_end } else { :opml_start }
    "outline" => if is_end { :outline_end } else { read_outline(edit input) }
    else => none
  }
}

fn read_outline(edit input: scan.Scanner) -> Tag {
  var source = before_next_outline(input.rest), attributes = Attributes()
  available = source.size
  ending = read_attributes(edit source, edit attributes)
  _ = input.eat(input.rest[..available - source.size])
  :outline(attributes, ending)
}

fn before_next_outline(text: Str) -> Str {
  var input = scan.new(text)
  loop {
    _ = input.eat_until('<')
    start = input.offset()
    if not input.eat("<") { return text }
    _ = input.eat("/")
    if input.eat_until_one_of(name_end).equals_no_case_ascii("outline") { return text[..start] }
  }
}

// Moves `source` past what it reads. Of two attributes with one name, the first counts.
fn read_attributes(edit source: Str, edit attributes: Attributes) -> Ending {
  loop {
    source = source.trim_start()
    if tag_ending(source) is some((ending, rest)) {
      source = rest
      return ending
    }

    (name, after_name) = split_name(source)
    if after_name.trim_start().strip_prefix("=") is some(after_equals) {
      (value, rest) = split_value(after_equals.trim_start()) else return :broken
      key = name.lower_ascii()
      _ = attributes.get_or_insert(key, decoded(key, value))
      source = rest
    } else {
      source = source[max(name.size, 1)..]  // This is a stray word, quote or slash.
    }
  }
}

fn decoded(name: Str, value: Str) -> Text {
  if address_names.has(name) { decoding.unescape_address(value) } else { decoding.unescape(value) }
}

// If the tag ends at the start of `source`, returns how, and what follows it.
fn tag_ending(source: Str) -> (Ending, Str)? {
  if source.strip_prefix(">") is some(rest) { return (:open, rest) }
  after_slash = source.trim_prefix("/").trim_start()
  if after_slash.strip_prefix(">") is some(rest) { return (:closed, rest) }
  if after_slash.is_empty() or after_slash.starts_with("<") { return (:broken, after_slash) }
  none
}

fn split_name(source: Str) -> (Str, Str) {
  name = source.cut_in(name_end).0
  (name, source[name.size..])
}

// Returns the value at the start of `source` and what follows it, or none if it never ends.
fn split_value(source: Str) -> (Str, Str)? {
  first = try source.get(0)
  if first is '"' | '\'' { return split_quoted(source[1..], first) }

  word = source.cut_in(unquoted_end).0
  if word.size == source.size { return none }
  value = if source[word.size] == '>' { word.trim_suffix("/") } else { word }
  (value, source[value.size..])
}

// A quote only ends a value if the rest of the tag can follow it, so quotes that should have been
// escaped are kept. In well-formed XML, that's always the first quote.
fn split_quoted(source: Str, quote: u8) -> (Str, Str)? {
  var is_in_html_tag = false, is_in_html_value = false
  for at, byte in source.bytes {
    if byte == '<' {
      is_in_html_tag = source.get(at + 1) is some(next) and next.is_letter()
    }

    if byte == '>' { is_in_html_tag = false }
    if byte != quote { continue }

    (value, rest) = (source[..at], source[at + 1..])
    if is_in_html_value or (is_in_html_tag and value.ends_with("=")) {
      is_in_html_value = not is_in_html_value  // As in description="<a href="…">".
    } else if can_follow_value(rest) {
      return (value, rest)
    } else if last_attribute_start(value) is some(start) {
      return (source[..start], source[start..])  // The closing quote was left out.
    }
  }

  none
}

fn can_follow_value(rest: Str) -> Bool {
  trimmed = rest.trim_start()
  if trimmed.starts_with("<") { return trimmed.starts_with("</body") }
  if tag_ending(trimmed) is not none { return true }

  (name, after_name) = split_name(trimmed)
  value = after_name.trim_start().strip_prefix("=") else return false
  is_quoted = value.trim_start().get(0) is some('"' | '\'')
  not name.is_empty() and (is_quoted or trimmed.size < rest.size)
}

// If `value` ends like the start of another attribute, as `Ann url=` does, returns where that is.
fn last_attribute_start(value: Str) -> Size? {
  before_equals = try value.strip_suffix("=")
  start = try before_equals.bytes.find_last_where(byte => name_end.has(byte))
  if spaces.has(value[start]) and start + 1 < before_equals.size { start } else { none }
}
