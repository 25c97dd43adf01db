// Finds the tags of an OPML file, even if it isn't well-formed XML.
//
// No tag is allowed to run past the start of the next outline tag, so a mistake in one entry can't
// swallow the entries after it. One that leaves the entry's own link in doubt is reported.
import scan
import ./tags/attributes { Attributes }
import ./tags/syntax { Ending, address_names, names_given, split_name }

pub type Tag =
  | outline(Attributes, Ending)
  | outline_end
  | opml_start
  | opml_end
  | unclosed_comment
  // the name of one that a link or a folder needs, and that couldn't be read
  | lost_attribute(Text)

pub data Located { line: Int, tag: Tag }

pub fn find_all(text: Str) -> List<Located> {
  lines = scan.LineIndex.new(text)
  var input = scan.new(text), found = List<Located>(), is_in_head = false
  loop {
    // An address between tags belongs to one that's misspelled, or that seemed to end too soon.
    skipped_start = input.offset()
    for (at, name) in names_given(input.eat_until('<'), address_names) {
      if is_in_head { break }
      found.push(Located { line: lines.line_at(skipped_start + at), tag: :lost_attribute(name) })
    }

    start = input.offset()
    if not input.eat("<") { return found }

    var lost = Set<Text>()
    tag = read_tag(edit input, edit lost, edit is_in_head) else continue
    line = lines.line_at(start)
    found.push(Located { line, tag })
    for name in lost { found.push(Located { line, tag: :lost_attribute(name) }) }
  }
}

// Reads on from just after a `<`. Returns none for markup that has no bearing on the links.
fn read_tag(edit input: scan.Scanner, edit lost: Set<Text>, edit is_in_head: Bool) -> Tag? {
  for (opening, closing) in [("!--", "-->"), ("![CDATA[", "]]>")] {
    if input.eat(opening) {
      skipped = input.eat_until_text(closing)
      return if skipped.contains("<{opening}") { :unclosed_comment } else { none }
    }
  }

  is_end = input.eat("/")
  written = split_name(input.rest).0
  _ = input.eat(written)
  name = written.lower_ascii()
  if name is "head" | "body" | "outline" {
    is_in_head = name == "head" and not is_end and input.rest.starts_with(">")
  }

  if name.strip_prefix("outline") is some(joined) and address_names.has(joined) {
    return :lost_attribute(joined)  // The space was left out.
  }

  match name {
    "opml" => if is_end { :opml_end } else { :opml_start }
    "outline" => if is_end { :outline_end } else { read_outline(edit input, edit lost) }
    else => none
  }
}

fn read_outline(edit input: scan.Scanner, edit lost: Set<Text>) -> Tag {
  source = before_next_outline(input.rest)
  outline = attributes.read(source, edit lost)
  _ = input.eat(source[..outline.size])
  :outline(outline.attributes, outline.ending)
}

fn before_next_outline(text: Str) -> Str {
  var input = scan.new(text)
  loop {
    _ = input.eat_until('<')
    start = input.offset()
    if not input.eat("<") { return text }
    _ = input.eat("/")
    if split_name(input.rest).0.equals_no_case_ascii("outline") { return text[..start] }
  }
}
