// Guesses where a value ends, in a tag whose quotes can't be trusted.
import unicode
import ./syntax {
  address_names, after_equals, before_gap, is_gap, known_names, link_names, skip_gap, skip_spaces,
  split_name, tag_ending, title_names,
}

const name_part = ascii_set_where(c => c is 'a'..='z' | 'A'..='Z' | '0'..='9' | ':' | '-' | '_')
const markup = ascii_set(" \t\r\n<>\"")
const before_quotation = ascii_set("([\{>:\"'")
const after_quotation = ascii_set(")]}<>/.\"'")

// An address that ends in one of these has a wrong closing quote, and not a missing one.
const false_quotes: List<Text> = ["“", "”", "‘", "’", "»", "\u{2033}", "&quot;"]

// Where a value seems to end, and how. `rest` is what follows the value and any closing quote.
pub data Guess {
  value: Str,
  rest: Str,
  closing_quote: u8? = none,
  // the names of any addresses that were taken to be part of the value, and so aren't links
  quoted_addresses: List<Text> = [],
}

// What's worked out once for a tag, so that guessing at all of its values takes linear time.
pub type Guesser { paired_sizes: Map<Size, Size> }

pub fn Guesser.new(source: Str) -> Guesser { Guesser { paired_sizes: paired_values(source) } }

// Chooses among the ways to end a value. `written` is what's left of the tag's source where the
// value of `name` starts. Returns none if the value never ends.
pub fn Guesser.guess(self, name: Str, written: Str) -> Guess? {
  from written

  first = try written.get(0)
  if first is not '"' | '\'' { return unquoted(written, may_run_on: title_names.has(name)) }

  surer = if link_names.has(name) {
    // A link's attribute holds no markup, so the end of the tag ends it too. Looking for a quote
    // first would run past that, into whatever follows the tag.
    up_to_tag_end(written[1..], first)
  } else {
    // Free text may hold markup, or quote an attribute, as in "[player url="…"]". The first likely
    // end would be just before that url, which would then become the site.
    @up_to_unpaired_quote(written)
  }

  surer else up_to_likely_end(written[1..], first)
}

// Whether this is surely all of the value, and no more. Unless it's simply in quotes, it has to be
// one word, with nothing stray after it.
pub fn Guess.is_whole(self) -> Bool {
  if @closing_quote is some(quote) and not @value.has(quote) { return true }

  word = @value.trim()
  word.find_in(markup) is none
    and word.split('\'').all(part => not part.is_empty())
    and can_follow_value(@rest)
}

// Without quotes a value is one word, but a title runs on until the rest of the tag can follow.
fn unquoted(source: Str, may_run_on: Bool) -> Guess? {
  var rest = try after_word(source)
  while may_run_on and not can_follow_value(rest) { rest = try after_word(skip_gap(rest)) }

  words = source[..source.size - rest.size]
  in_tag = if rest.starts_with(">") { words.trim_suffix("/") } else { words }
  value = in_tag.trim_suffix(`"`).trim_suffix("'")  // It may only lack its first quote.
  Guess { value, rest: source[in_tag.size..] }
}

// Addresses often hold commas, so one only ends a word if a space or another attribute plainly
// follows.
fn after_word(source: Str) -> Str? {
  var rest = source
  loop {
    rest = unicode.split_prefix_where(rest, c => not is_gap(c) and c != '>').1
    if rest.is_empty() { return none }

    after_commas = rest.trim_start_chars(",")
    (name, after_name) = split_name(after_commas)
    is_attribute = after_equals(after_name) is some(value)
      and (value.get(0) is some('"' | '\'') or known_names.has(name.lower_ascii()))
    if rest[0] != ',' or is_attribute or skip_gap(after_commas).size < after_commas.size {
      return rest
    }

    rest = after_commas
  }
}

// Finds a value that has no closing quote, if its tag plainly ends right after it.
fn up_to_tag_end(source: Str, quote: u8) -> Guess? {
  (unquoted, after_quote) = source.cut(quote)
  (in_tag, some(_)) = unquoted.cut('>') else return none
  next = source[in_tag.size + 1..].trim_start()
  if not (next.is_empty() or next.starts_with("<")) { return none }
  if after_quote is some(rest) and can_follow_value(rest) { return none }

  value = in_tag.trim_suffix("/").trim_end()
  if false_quotes.any(mark => value.ends_with(mark)) { return none }
  Guess { value, rest: source[value.size..] }
}

// Finds a value whose own quotes pair up. `written` starts with its opening quote.
fn Guesser.up_to_unpaired_quote(self, written: Str) -> Guess? {
  from written

  size = try @paired_sizes.get(written.size)
  (quote, value, rest) = (written[0], written[1..size + 1], written[size + 2..])
  Guess { value, rest, closing_quote: quote, quoted_addresses: addresses_quoted(value, quote) }
}

// Finds the values in which quotes pair up, as brackets do. Such a value ends at the first quote
// that's left over and that the rest of the tag can follow. Returns each one's size, by how much of
// `source` is left at its opening quote. Going backward finds them all in one pass.
fn paired_values(source: Str) -> Map<Size, Size> {
  var sizes = Map<Size, Size>()
  for quote in `"'`.bytes {
    // For each closing quote that has no partner yet, where a value that gets that far would end.
    var ends = List<Size?>()
    for at, byte in reverse source.bytes {
      if byte != quote { continue }

      (before, after) = (source[..at], source[at + 1..])
      later = ends.last() else none
      if later is some(end) { sizes[source.size - at] = end - at - 1 }
      if opens_quotation(before, after) {
        _ = ends.pop()
      } else if can_follow_value(after) {
        // A > is only text if a quote is left over beyond it.
        ends.push(if tag_ending(skip_spaces(after)) is none { at } else { later else at })
      } else if quote == '"' or not after[0].is_letter() {  // That would be an apostrophe.
        ends.push(later)
      }
    }
  }

  sizes
}

// Whether a quote between these looks like the start of an attribute's value or of quoted words.
fn opens_quotation(before: Str, after: Str) -> Bool {
  if trailing_name(before) is some((before_name, _)) { return may_precede_quotation(before_name) }

  may_precede_quotation(before)
    and after.get(0) is some(next)
    and not after_quotation.has(next)
    and skip_gap(after).size == after.size
    and not can_follow_value(after)
}

fn may_precede_quotation(text: Str) -> Bool {
  before_gap(text).size < text.size
    or (text.bytes.last() is some(last) and before_quotation.has(last))
}

// Returns the names of the addresses that a value gives between quotes like its own.
fn addresses_quoted(value: Str, quote: u8) -> List<Text> {
  (before_last, some(_)) = value.cut_last(quote) else return []
  before_last.split(quote).filter_map(piece => {
    name = (try trailing_name(piece, allows_spaces: true)).1.lower_ascii()
    if address_names.has(name) { name } else { none }
  })
}

// A quote only ends a value if the rest of the tag can follow it, so quotes that should have been
// escaped are kept.
fn up_to_likely_end(source: Str, quote: u8) -> Guess? {
  var is_in_html_tag = false, is_in_html_value = false
  for at, byte in source.bytes {
    if byte == '<' {
      is_in_html_tag = source.get(at + 1) is some(next) and next.is_letter()
    }

    if byte == '>' { is_in_html_tag = false }
    if byte != quote { continue }

    (value, rest) = (source[..at], source[at + 1..])
    if is_in_html_value or (is_in_html_tag and value.ends_with("=")) {
      is_in_html_value = not is_in_html_value  // As in description="<a href="…">".
    } else if can_follow_value(rest) {
      return Guess { value, rest, closing_quote: quote }
    } else if last_attribute_start(value) is some(start) {
      return Guess { value: source[..start], rest: source[start..] }  // It lacks its closing quote.
    }
  }

  none
}

// If `value` ends like the start of another attribute, as `Ann url=` does, returns where that is.
fn last_attribute_start(value: Str) -> Size? {
  (before_name, _) = try trailing_name(value)
  start = before_gap(before_name).size
  if start < before_name.size { start } else { none }
}

fn can_follow_value(rest: Str) -> Bool {
  next = skip_spaces(rest)
  if next.starts_with("<") { return next.starts_with("</body") }
  if tag_ending(next) is not none { return true }

  trimmed = skip_gap(next)
  (name, after_name) = split_name(trimmed)
  value = after_equals(after_name) else return false
  is_quoted = value.get(0) is some('"' | '\'')
  is_name = not name.is_empty() and name.bytes.all(byte => name_part.has(byte))
  is_name and (is_quoted or trimmed.size < rest.size)
}

// If `text` ends with a name and an =, returns what comes before that name, and the name.
// `allows_spaces` lets spaces stand on either side of the =.
fn trailing_name(text: Str, allows_spaces: Bool = false) -> (Str, Str)? {
  named = if allows_spaces {
    (try text.trim_end().strip_suffix("=")).trim_end()
  } else {
    try text.strip_suffix("=")
  }

  before = named.trim_end_chars(name_part)
  if before.size < named.size { (before, named[before.size..]) } else { none }
}
