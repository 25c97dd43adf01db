// Reads the attributes of one outline tag: exactly if the tag is sound, and otherwise by guessing.
import ../escapes { Unescaped }
import ./guesses { Guesser }
import ./syntax {
  Ending, address_names, after_equals, known_names, link_names, names_given, skip_gap, split_name,
  tag_ending, title_names,
}

// An outline's attributes, by their names in lower case, with their references decoded.
pub type Attributes = Map<Text, Unescaped>

// `size` is how much of the source the tag takes up.
pub data Outline { attributes: Attributes, ending: Ending, size: Size }

// `source` starts just after the tag's name. Adds to `lost` the name of each attribute that a link
// or a folder needs, and that's too damaged to use.
pub fn read(source: Str, edit lost: Set<Text>) -> Outline {
  read_sound(source) else read_damaged(source, edit lost)
}

// Reads a tag whose quotes and names are as XML has them. That takes no guess, whatever its values
// hold.
fn read_sound(source: Str) -> Outline? {
  var rest = source, attributes = Attributes()
  loop {
    trimmed = skip_gap(rest)
    if tag_ending(trimmed) is some((ending, after)) and ending is not :broken {
      return Outline { attributes, ending, size: source.size - after.size }
    }

    (name, after_name) = split_name(trimmed)
    key = name.lower_ascii()
    if trimmed.size == rest.size or key.is_empty() or attributes.has(key) { return none }

    quoted = try after_equals(after_name)
    quote = try quoted.get(0)
    if quote is not '"' | '\'' { return none }
    (value, after_value) = quoted[1..].cut(quote)
    rest = try after_value
    attributes[key] = decoded(key, value)
  }
}

fn read_damaged(source: Str, edit lost: Set<Text>) -> Outline {
  var rest = source, attributes = Attributes()
  ending = guess_attributes(edit rest, edit attributes, edit lost)
  size = source.size - rest.size

  // One value may have swallowed another. A tag that never ends is reported for that.
  if ending is not :broken {
    has_title = title_names.any(name => attributes.has(name))
    needed = if has_title { link_names } else { known_names }
    for (_, name) in names_given(source[..size], needed) {
      if not attributes.has(name) { lost.add(name) }
    }
  }

  Outline { attributes, ending, size }
}

// Moves `source` past what it reads. Of two attributes with one name, the first counts.
fn guess_attributes(edit source: Str, edit attributes: Attributes, edit lost: Set<Text>) -> Ending {
  guesser = Guesser(source)
  loop {
    source = skip_gap(source)
    if tag_ending(source) is some((ending, rest)) {
      source = rest
      return ending
    }

    (name, after_name) = split_name(source)
    written = after_equals(after_name) else {
      source = source[max(name.size, 1)..]  // This is a stray word, quote or slash.
      continue
    }

    key = name.lower_ascii()
    guess = guesser.guess(key, written) else return :broken
    lost.extend(guess.quoted_addresses)

    meaning = decoded(key, guess.value)
    has_rival = attributes.get(key) is some(earlier) and earlier.text != meaning.text
    if link_names.has(key) and (has_rival or not guess.is_whole()) {
      lost.add(key)
    } else {
      _ = attributes.get_or_insert(key, meaning)
    }

    source = guess.rest
  }
}

fn decoded(name: Str, value: Str) -> Unescaped {
  escapes.unescape(value, if address_names.has(name) { :address } else { :words })
}
