// Guesses where a value ends, in a tag whose quotes can't be trusted.
import unicode
import ./syntax {
  address_names, after_equals, before_gap, is_gap, known_names, link_names, skip_gap, skip_spaces,
  split_name, tag_ending, title_names,
}

const quotes = ascii_set(`"'`)
const name_part = ascii_set_where(c => c is 'a'..='z' | 'A'..='Z' | '0'..='9' | ':' | '-' | '_')
const markup = ascii_set(" \t\r\n<>\"")
const before_quotation = ascii_set("([\{>:\"'")
const after_quotation = ascii_set(")]}<>/.\"'")

// An address that ends in one of these has a wrong closing quote, and not a missing one.
const false_quotes: List<Text> = ["“", "”", "‘", "’", "»", "\u{2033}", "&quot;"]

// Returns the value at the start of `source` and what follows it, or none if it never ends.
pub fn split_value(source: Str, name: Str) -> (Str, Str)? {
  from source

  first = try source.get(0)
  if first is '"' | '\'' {
    if link_names.has(name) and split_unclosed(source[1..], first) is some(split) { return split }
    return split_quoted(source[1..], first)
  }

  // Without quotes a value is one word, but a title runs on until the rest of the tag can follow.
  var end = try word_end(source)
  while title_names.has(name) and not can_follow_value(source[end..]) {
    next = skip_gap(source[end..])
    end = source.size - next.size + (try word_end(next))
  }

  value = if source[end] == '>' { source[..end].trim_suffix("/") } else { source[..end] }
  (value.trim_suffix(`"`).trim_suffix("'"), source[value.size..])  // It may lack its first quote.
}

// Whether the `value` that was split from `written` is surely all of the value, and no more. Unless
// it's simply in quotes, it has to be one word, with nothing stray after it.
pub fn is_whole(written: Str, value: Str, rest: Str) -> Bool {
  quote = written[0]
  if quotes.has(quote) and written.size - rest.size == value.size + 2 and not value.has(quote) {
    return true
  }

  word = value.trim()
  word.find_in(markup) is none
    and word.split('\'').all(part => not part.is_empty())
    and can_follow_value(rest)
}

// Finds the values in which quotes pair up, as brackets do. Such a value ends at the first quote
// that's left over and that the rest of the tag can follow. Returns each one's size, by how much of
// `source` is left at its opening quote. Going backward finds them all in one pass.
pub fn paired_values(source: Str) -> Map<Size, Size> {
  var sizes = Map<Size, Size>()
  for quote in `"'`.bytes {
    // For each closing quote that has no partner yet, where a value that gets that far would end.
    var ends = List<Size?>()
    for at, byte in reverse source.bytes {
      if byte != quote { continue }

      (before, after) = (source[..at], source[at + 1..])
      later = ends.last() else none
      if later is some(end) { sizes[source.size - at] = end - at - 1 }
      if opens_quotation(before, after) {
        _ = ends.pop()
      } else if can_follow_value(after) {
        // A > is only text if a quote is left over beyond it.
        ends.push(if tag_ending(skip_spaces(after)) is none { at } else { later else at })
      } else if quote == '"' or not after[0].is_letter() {  // That would be an apostrophe.
        ends.push(later)
      }
    }
  }

  sizes
}

// Whether a quote between these looks like the start of an attribute's value or of quoted words.
fn opens_quotation(before: Str, after: Str) -> Bool {
  if trailing_name(before) is some((before_name, _)) { return may_precede_quotation(before_name) }

  may_precede_quotation(before)
    and after.get(0) is some(next)
    and not after_quotation.has(next)
    and skip_gap(after).size == after.size
    and not can_follow_value(after)
}

fn may_precede_quotation(text: Str) -> Bool {
  before_gap(text).size < text.size
    or (text.bytes.last() is some(last) and before_quotation.has(last))
}

// Returns the names of the addresses that a value gives between quotes like its own.
pub fn addresses_quoted(value: Str, quote: u8) -> List<Text> {
  (before_last, some(_)) = value.cut_last(quote) else return []
  before_last.split(quote).filter_map(piece => {
    name = (try trailing_name(piece, allows_spaces: true)).1.lower_ascii()
    if address_names.has(name) { name } else { none }
  })
}

// Splits off a value that has no closing quote, if its tag plainly ends right after it.
fn split_unclosed(source: Str, quote: u8) -> (Str, Str)? {
  (unquoted, after_quote) = source.cut(quote)
  (in_tag, some(_)) = unquoted.cut('>') else return none
  next = source[in_tag.size + 1..].trim_start()
  if not (next.is_empty() or next.starts_with("<")) { return none }
  if after_quote is some(rest) and can_follow_value(rest) { return none }

  value = in_tag.trim_suffix("/").trim_end()
  if false_quotes.any(mark => value.ends_with(mark)) { return none }
  (value, source[value.size..])
}

// A quote only ends a value if the rest of the tag can follow it, so quotes that should have been
// escaped are kept.
fn split_quoted(source: Str, quote: u8) -> (Str, Str)? {
  var is_in_html_tag = false, is_in_html_value = false
  for at, byte in source.bytes {
    if byte == '<' {
      is_in_html_tag = source.get(at + 1) is some(next) and next.is_letter()
    }

    if byte == '>' { is_in_html_tag = false }
    if byte != quote { continue }

    (value, rest) = (source[..at], source[at + 1..])
    if is_in_html_value or (is_in_html_tag and value.ends_with("=")) {
      is_in_html_value = not is_in_html_value  // As in description="<a href="…">".
    } else if can_follow_value(rest) {
      return (value, rest)
    } else if last_attribute_start(value) is some(start) {
      return (source[..start], source[start..])  // The closing quote was left out.
    }
  }

  none
}

// If `value` ends like the start of another attribute, as `Ann url=` does, returns where that is.
fn last_attribute_start(value: Str) -> Size? {
  (before_name, _) = try trailing_name(value)
  start = before_gap(before_name).size
  if start < before_name.size { start } else { none }
}

// Addresses often hold commas, so one only ends a word if a space or another attribute plainly
// follows.
fn word_end(source: Str) -> Size? {
  var rest = source
  loop {
    rest = unicode.split_prefix_where(rest, c => not is_gap(c) and c != '>').1
    if rest.is_empty() { return none }

    after_commas = rest.trim_start_chars(",")
    (name, after_name) = split_name(after_commas)
    is_attribute = after_equals(after_name) is some(value)
      and (value.get(0) is some('"' | '\'') or known_names.has(name.lower_ascii()))
    if rest[0] != ',' or is_attribute or skip_gap(after_commas).size < after_commas.size {
      return source.size - rest.size
    }

    rest = after_commas
  }
}

fn can_follow_value(rest: Str) -> Bool {
  next = skip_spaces(rest)
  if next.starts_with("<") { return next.starts_with("</body") }
  if tag_ending(next) is not none { return true }

  trimmed = skip_gap(next)
  (name, after_name) = split_name(trimmed)
  value = after_equals(after_name) else return false
  is_quoted = value.get(0) is some('"' | '\'')
  is_name = not name.is_empty() and name.bytes.all(byte => name_part.has(byte))
  is_name and (is_quoted or trimmed.size < rest.size)
}

// If `text` ends with a name and an =, returns what comes before that name, and the name.
// `allows_spaces` lets spaces stand on either side of the =.
fn trailing_name(text: Str, allows_spaces: Bool = false) -> (Str, Str)? {
  named = if allows_spaces {
    (try text.trim_end().strip_suffix("=")).trim_end()
  } else {
    try text.strip_suffix("=")
  }

  before = named.trim_end_chars(name_part)
  if before.size < named.size { (before, named[before.size..]) } else { none }
}
