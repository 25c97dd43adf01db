// The parts of a tag that are read alike whether it's sound or damaged.
import unicode

// How an outline's tag ends: with `>`, with `/>`, or not at all.
pub type Ending = open | closed | broken

pub const address_names: List<Text> = ["url", "htmlurl", "xmlurl"]

// A wrong guess at one of these would change or lose a link, and not just its title.
pub const link_names: List<Text> = address_names + ["type", "iscomment"]

pub const title_names: List<Text> = ["text", "title"]
pub const known_names: List<Text> = link_names + title_names

// If the tag ends at the start of `source`, returns how, and what follows it.
pub fn tag_ending(source: Str) -> (Ending, Str)? {
  if source.strip_prefix(">") is some(rest) { return (:open, rest) }
  after_slash = source.trim_prefix("/").trim_start()
  if after_slash.strip_prefix(">") is some(rest) { return (:closed, rest) }
  if after_slash.is_empty() or after_slash.starts_with("<") { return (:broken, after_slash) }
  none
}

// What may come before an attribute. Text that's pasted from a web page has no-break spaces.
pub fn is_gap(c: Char) -> Bool { c.is_space() or c == ',' }

pub fn skip_spaces(text: Str) -> Str { unicode.split_prefix_where(text, c => c.is_space()).1 }
pub fn skip_gap(text: Str) -> Str { unicode.split_prefix_where(text, c => is_gap(c)).1 }
pub fn before_gap(text: Str) -> Str { unicode.split_suffix_where(text, c => is_gap(c)).0 }

pub fn split_name(source: Str) -> (Str, Str) {
  unicode.split_prefix_where(
    source,
    c => not is_gap(c) and c is not '=' | '<' | '>' | '/' | '"' | '\'',
  )
}

// Returns the text from the start of a value on, if what follows a name gives it one.
pub fn after_equals(after_name: Str) -> Str? {
  skip_spaces(try skip_spaces(after_name).strip_prefix("="))
}

// Returns where `text` seems to give a value to one of `names`, and to which.
pub fn names_given(text: Str, names: [Text]) -> List<(Size, Text)> {
  var given = List<(Size, Text)>(), rest = skip_gap(text)
  while not rest.is_empty() {
    (word, after) = split_name(rest)
    if names.first_where(name => name.equals_no_case_ascii(word)) is some(name)
        and skip_spaces(after).get(0) is some('=' | '"' | '\'') {
      given.push((text.size - rest.size, name))
    }

    rest = skip_gap(rest[max(word.size, 1)..])
  }

  given
}
