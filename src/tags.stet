// Finds the tags of an OPML file, even if it isn't well-formed XML.
//
// No tag is allowed to run past the start of the next outline tag, so a mistake in one entry can't
// swallow the entries after it. One that leaves the entry's own link in doubt is reported.
import scan
import unicode
import ./decoding

// An outline's attributes, by their names in lower case, with their references decoded.
pub type Attributes = Map<Text, Text>

pub type Tag =
  | outline(Attributes, Ending)
  | outline_end
  | opml_start
  | opml_end
  | unclosed_comment
  // the name of one that a link or a folder needs, and that couldn't be read
  | lost_attribute(Text)

// How an outline's tag ends: with `>`, with `/>`, or not at all.
pub type Ending = open | closed | broken

pub data Located { line: Int, tag: Tag }

const address_names: List<Text> = ["url", "htmlurl", "xmlurl"]

// A wrong guess at one of these would change or lose a link, and not just its title.
const link_names: List<Text> = address_names + ["type", "iscomment"]

const title_names: List<Text> = ["text", "title"]
const known_names: List<Text> = link_names + title_names

const quotes = ascii_set(`"'`)

// An address that ends in one of these has a wrong closing quote, and not a missing one.
const false_quotes: List<Text> = ["“", "”", "‘", "’", "»", "\u{2033}", "&quot;"]

const name_part = ascii_set_where(c => c is 'a'..='z' | 'A'..='Z' | '0'..='9' | ':' | '-' | '_')
const markup = ascii_set(" \t\r\n<>\"")
const before_quotation = ascii_set("([\{>:\"'")
const after_quotation = ascii_set(")]}<>/.\"'")

pub fn find_all(text: Str) -> List<Located> {
  lines = scan.LineIndex.new(text)
  var input = scan.new(text), found = List<Located>(), is_in_head = false
  loop {
    // An address between tags belongs to one that's misspelled, or that seemed to end too soon.
    skipped_start = input.offset()
    for (at, name) in names_given(input.eat_until('<'), address_names) {
      if is_in_head { break }
      found.push(Located { line: lines.line_at(skipped_start + at), tag: :lost_attribute(name) })
    }

    start = input.offset()
    if not input.eat("<") { return found }

    var lost = Set<Text>()
    tag = read_tag(edit input, edit lost, edit is_in_head) else continue
    line = lines.line_at(start)
    found.push(Located { line, tag })
    for name in lost { found.push(Located { line, tag: :lost_attribute(name) }) }
  }
}

// Reads on from just after a `<`. Returns none for markup that has no bearing on the links.
fn read_tag(edit input: scan.Scanner, edit lost: Set<Text>, edit is_in_head: Bool) -> Tag? {
  for (opening, closing) in [("!--", "-->"), ("![CDATA[", "]]>")] {
    if input.eat(opening) {
      skipped = input.eat_until_text(closing)
      return if skipped.contains("<{opening}") { :unclosed_comment } else { none }
    }
  }

  is_end = input.eat("/")
  written = split_name(input.rest).0
  _ = input.eat(written)
  name = written.lower_ascii()
  if name is "head" | "body" | "outline" {
    is_in_head = name == "head" and not is_end and input.rest.starts_with(">")
  }

  if name.strip_prefix("outline") is some(joined) and address_names.has(joined) {
    return :lost_attribute(joined)  // The space was left out.
  }

  match name {
    "opml" => if is_end { :opml_end } else { :opml_start }
    "outline" => if is_end { :outline_end } else { read_outline(edit input, edit lost) }
    else => none
  }
}

fn read_outline(edit input: scan.Scanner, edit lost: Set<Text>) -> Tag {
  source = before_next_outline(input.rest)
  (tag, size) = read_sound(source) else read_damaged(source, edit lost)
  _ = input.eat(source[..size])
  tag
}

fn before_next_outline(text: Str) -> Str {
  var input = scan.new(text)
  loop {
    _ = input.eat_until('<')
    start = input.offset()
    if not input.eat("<") { return text }
    _ = input.eat("/")
    if split_name(input.rest).0.equals_no_case_ascii("outline") { return text[..start] }
  }
}

// Returns the tag and its size, if its quotes and names are as XML has them. It then takes no
// guess, whatever its values hold.
fn read_sound(source: Str) -> (Tag, Size)? {
  var rest = source, attributes = Attributes()
  loop {
    trimmed = skip_gap(rest)
    if tag_ending(trimmed) is some((ending, after)) and ending is not :broken {
      return (:outline(attributes, ending), source.size - after.size)
    }

    (name, after_name) = split_name(trimmed)
    key = name.lower_ascii()
    if trimmed.size == rest.size or key.is_empty() or attributes.has(key) { return none }

    quoted = try after_equals(after_name)
    quote = try quoted.get(0)
    if quote is not '"' | '\'' { return none }
    (value, after_value) = quoted[1..].cut(quote)
    rest = try after_value
    attributes[key] = decoded(key, value)
  }
}

// Returns a guess at the tag, and its size. Adds to `lost` what the guess may have cost the link.
fn read_damaged(source: Str, edit lost: Set<Text>) -> (Tag, Size) {
  var rest = source, attributes = Attributes()
  ending = read_attributes(edit rest, edit attributes, edit lost)
  size = source.size - rest.size

  // One value may have swallowed another. A tag that never ends is reported for that.
  if ending is not :broken {
    has_title = title_names.any(name => attributes.has(name))
    needed = if has_title { link_names } else { known_names }
    for (_, name) in names_given(source[..size], needed) {
      if not attributes.has(name) { lost.add(name) }
    }
  }

  (:outline(attributes, ending), size)
}

// Returns where `text` seems to give a value to one of `names`, and to which.
fn names_given(text: Str, names: [Text]) -> List<(Size, Text)> {
  var given = List<(Size, Text)>(), rest = skip_gap(text)
  while not rest.is_empty() {
    (word, after) = split_name(rest)
    if names.first_where(name => name.equals_no_case_ascii(word)) is some(name)
        and skip_spaces(after).get(0) is some('=' | '"' | '\'') {
      given.push((text.size - rest.size, name))
    }

    rest = skip_gap(rest[max(word.size, 1)..])
  }

  given
}

// Moves `source` past what it reads. Of two attributes with one name, the first counts.
fn read_attributes(edit source: Str, edit attributes: Attributes, edit lost: Set<Text>) -> Ending {
  paired = paired_values(source)
  loop {
    source = skip_gap(source)
    if tag_ending(source) is some((ending, rest)) {
      source = rest
      return ending
    }

    (name, after_name) = split_name(source)
    if after_equals(after_name) is some(written) {
      key = name.lower_ascii()
      (value, rest) = if paired.get(written.size) is some(size) and not link_names.has(key) {
        lost.extend(addresses_quoted(written[1..size + 1], written[0]))
        (written[1..size + 1], written[size + 2..])
      } else {
        split_value(written, key) else return :broken
      }

      meaning = decoded(key, value)
      is_doubtful =
        not is_whole(written, value, rest) or (attributes.get(key) else meaning) != meaning
      if is_doubtful and link_names.has(key) {
        lost.add(key)
      } else {
        _ = attributes.get_or_insert(key, meaning)
      }

      source = rest
    } else {
      source = source[max(name.size, 1)..]  // This is a stray word, quote or slash.
    }
  }
}

// Finds the values in which quotes pair up, as brackets do. Such a value ends at the first quote
// that's left over and that the rest of the tag can follow. Returns each one's size, by how much of
// `source` is left at its opening quote. Going backward finds them all in one pass.
fn paired_values(source: Str) -> Map<Size, Size> {
  var sizes = Map<Size, Size>()
  for quote in `"'`.bytes {
    // For each closing quote that has no partner yet, where a value that gets that far would end.
    var ends = List<Size?>()
    for at, byte in reverse source.bytes {
      if byte != quote { continue }

      (before, after) = (source[..at], source[at + 1..])
      later = ends.last() else none
      if later is some(end) { sizes[source.size - at] = end - at - 1 }
      if opens_quotation(before, after) {
        _ = ends.pop()
      } else if can_follow_value(after) {
        // A > is only text if a quote is left over beyond it.
        ends.push(if tag_ending(skip_spaces(after)) is none { at } else { later else at })
      } else if quote == '"' or not after[0].is_letter() {  // That would be an apostrophe.
        ends.push(later)
      }
    }
  }

  sizes
}

// Whether a quote between these looks like the start of an attribute's value or of quoted words.
fn opens_quotation(before: Str, after: Str) -> Bool {
  if before.strip_suffix("=") is some(named) {
    start = named.trim_end_chars(name_part)
    return start.size < named.size and may_precede_quotation(start)
  }

  may_precede_quotation(before)
    and after.get(0) is some(next)
    and not after_quotation.has(next)
    and skip_gap(after).size == after.size
    and not can_follow_value(after)
}

fn may_precede_quotation(text: Str) -> Bool {
  before_gap(text).size < text.size
    or (text.bytes.last() is some(last) and before_quotation.has(last))
}

// Returns the names of the addresses that a value gives between quotes like its own.
fn addresses_quoted(value: Str, quote: u8) -> List<Text> {
  (before_last, some(_)) = value.cut_last(quote) else return []
  before_last.split(quote).filter_map(piece => {
    named = (try piece.trim_end().strip_suffix("=")).trim_end()
    name = named[named.trim_end_chars(name_part).size..].lower_ascii()
    if address_names.has(name) { name } else { none }
  })
}

// Whether the `value` that was split from `written` is surely all of the value, and no more. Unless
// it's simply in quotes, it has to be one word, with nothing stray after it.
fn is_whole(written: Str, value: Str, rest: Str) -> Bool {
  quote = written[0]
  if quotes.has(quote) and written.size - rest.size == value.size + 2 and not value.has(quote) {
    return true
  }

  word = value.trim()
  word.find_in(markup) is none
    and word.split('\'').all(part => not part.is_empty())
    and can_follow_value(rest)
}

fn decoded(name: Str, value: Str) -> Text {
  if address_names.has(name) { decoding.unescape_address(value) } else { decoding.unescape(value) }
}

// If the tag ends at the start of `source`, returns how, and what follows it.
fn tag_ending(source: Str) -> (Ending, Str)? {
  if source.strip_prefix(">") is some(rest) { return (:open, rest) }
  after_slash = source.trim_prefix("/").trim_start()
  if after_slash.strip_prefix(">") is some(rest) { return (:closed, rest) }
  if after_slash.is_empty() or after_slash.starts_with("<") { return (:broken, after_slash) }
  none
}

// What may come before an attribute. Text that's pasted from a web page has no-break spaces.
fn is_gap(c: Char) -> Bool { c.is_space() or c == ',' }

fn skip_spaces(text: Str) -> Str { unicode.split_prefix_where(text, c => c.is_space()).1 }
fn skip_gap(text: Str) -> Str { unicode.split_prefix_where(text, c => is_gap(c)).1 }
fn before_gap(text: Str) -> Str { unicode.split_suffix_where(text, c => is_gap(c)).0 }

fn split_name(source: Str) -> (Str, Str) {
  unicode.split_prefix_where(
    source,
    c => not is_gap(c) and c is not '=' | '<' | '>' | '/' | '"' | '\'',
  )
}

// Returns the text from the start of a value on, if what follows a name gives it one.
fn after_equals(after_name: Str) -> Str? {
  skip_spaces(try skip_spaces(after_name).strip_prefix("="))
}

// Returns the value at the start of `source` and what follows it, or none if it never ends.
fn split_value(source: Str, name: Str) -> (Str, Str)? {
  from source

  first = try source.get(0)
  if first is '"' | '\'' {
    if link_names.has(name) and split_unclosed(source[1..], first) is some(split) { return split }
    return split_quoted(source[1..], first)
  }

  // Without quotes a value is one word, but a title runs on until the rest of the tag can follow.
  var end = try word_end(source)
  while title_names.has(name) and not can_follow_value(source[end..]) {
    next = skip_gap(source[end..])
    end = source.size - next.size + (try word_end(next))
  }

  value = if source[end] == '>' { source[..end].trim_suffix("/") } else { source[..end] }
  (value.trim_suffix(`"`).trim_suffix("'"), source[value.size..])  // It may lack its first quote.
}

// Addresses often hold commas, so one only ends a word if a space or another attribute plainly
// follows.
fn word_end(source: Str) -> Size? {
  var rest = source
  loop {
    rest = unicode.split_prefix_where(rest, c => not is_gap(c) and c != '>').1
    if rest.is_empty() { return none }

    after_commas = rest.trim_start_chars(",")
    (name, after_name) = split_name(after_commas)
    is_attribute = after_equals(after_name) is some(value)
      and (value.get(0) is some('"' | '\'') or known_names.has(name.lower_ascii()))
    if rest[0] != ',' or is_attribute or skip_gap(after_commas).size < after_commas.size {
      return source.size - rest.size
    }

    rest = after_commas
  }
}

// Splits off a value that has no closing quote, if its tag plainly ends right after it.
fn split_unclosed(source: Str, quote: u8) -> (Str, Str)? {
  (unquoted, after_quote) = source.cut(quote)
  (in_tag, some(_)) = unquoted.cut('>') else return none
  next = source[in_tag.size + 1..].trim_start()
  if not (next.is_empty() or next.starts_with("<")) { return none }
  if after_quote is some(rest) and can_follow_value(rest) { return none }

  value = in_tag.trim_suffix("/").trim_end()
  if false_quotes.any(mark => value.ends_with(mark)) { return none }
  (value, source[value.size..])
}

// A quote only ends a value if the rest of the tag can follow it, so quotes that should have been
// escaped are kept.
fn split_quoted(source: Str, quote: u8) -> (Str, Str)? {
  var is_in_html_tag = false, is_in_html_value = false
  for at, byte in source.bytes {
    if byte == '<' {
      is_in_html_tag = source.get(at + 1) is some(next) and next.is_letter()
    }

    if byte == '>' { is_in_html_tag = false }
    if byte != quote { continue }

    (value, rest) = (source[..at], source[at + 1..])
    if is_in_html_value or (is_in_html_tag and value.ends_with("=")) {
      is_in_html_value = not is_in_html_value  // As in description="<a href="…">".
    } else if can_follow_value(rest) {
      return (value, rest)
    } else if last_attribute_start(value) is some(start) {
      return (source[..start], source[start..])  // The closing quote was left out.
    }
  }

  none
}

fn can_follow_value(rest: Str) -> Bool {
  next = skip_spaces(rest)
  if next.starts_with("<") { return next.starts_with("</body") }
  if tag_ending(next) is not none { return true }

  trimmed = skip_gap(next)
  (name, after_name) = split_name(trimmed)
  value = after_equals(after_name) else return false
  is_quoted = value.get(0) is some('"' | '\'')
  is_name = not name.is_empty() and name.bytes.all(byte => name_part.has(byte))
  is_name and (is_quoted or trimmed.size < rest.size)
}

// If `value` ends like the start of another attribute, as `Ann url=` does, returns where that is.
fn last_attribute_start(value: Str) -> Size? {
  before_equals = try value.strip_suffix("=")
  before_name = before_equals.trim_end_chars(name_part)
  start = before_gap(before_name).size
  if start < before_name.size < before_equals.size { start } else { none }
}
