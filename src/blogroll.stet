// Reads one saved OPML file into its folders, sites and includes.
import ./address { Address }
import ./decoding
import ./moves { Moves }
import ./names
import ./problem { Problem }
import ./tags
import ./tags/attributes { Attributes }
import ./tags/syntax { Ending }

// A position in a Blogroll's `folders`, or none for its top level.
pub type Place = Size?

pub data Folder { parent: Place, name: Text }

// If only a feed was given, `page` is that feed's address too.
pub data Link { title: Text, page: Address, feed: Address? }

pub data Listing { place: Place, link: Link }
pub data Include { place: Place, line: Int, address: Address }

// Each list is in the file's order, so a folder comes after its parent.
pub data Blogroll {
  folders: List<Folder> = [],
  listings: List<Listing> = [],
  includes: List<Include> = [],
  problems: List<Problem> = [],
}

// An outline whose end tag is still to come, and where its children go.
data OpenOutline { line: Int, place: Place, is_comment: Bool }

type Reader {
  file: Str,
  base: Address,
  moves: read Moves,
  open: List<OpenOutline> = [],
  blogroll: Blogroll = Blogroll {},
}

// `base` is the address that `file` was saved from. Whatever can't be read becomes a problem, and
// the rest is kept.
pub fn read(file: Str, base: Address, bytes: [u8], moves: Moves = Moves.new()) -> Blogroll {
  var reader = Reader { file, base, moves }, has_started = false, has_ended = false
  if decoding.unknown_encoding(bytes) is some(encoding) {
    reader.report(none, "its {encoding} was read as Windows-1252, so convert it to UTF-8")
  }

  all_found = tags.find_all(decoding.to_text(bytes))
  for at, found in all_found {
    match found.tag {
      :opml_start => has_started = true
      :opml_end => has_ended = true
      :outline(attributes, ending) => {
        is_empty = ending is :closed or all_found.get(at + 1)?.tag is some(:outline_end)
        reader.start_outline(found.line, attributes, ending, is_empty)
      }
      :outline_end => if reader.open.pop() is none {
        reader.report(found.line, "this </outline> closes nothing")
      }
      :unclosed_comment =>
        reader.report(found.line, "this comment runs into another, so links may be missing")
      :lost_attribute(name) =>
        reader.report(found.line, "skipped this entry's {name}, as its tag is too damaged")
    }
  }

  if not has_started {
    reader.report(none, "this isn't OPML, as it has no <opml> tag")
  } else if not has_ended {
    reader.report(none, "the file ends before </opml>, so links may be missing")
  } else if reader.open.last()?.line is some(line) {
    reader.report(line, "an outline from here on is never closed, so folders may be wrong")
  }

  reader.blogroll
}

fn Reader.report(edit self, line: Int?, message: Str) {
  @blogroll.problems.push(Problem { file: @file, line, message })
}

fn Reader.start_outline(
  edit self,
  line: Int,
  attributes: Attributes,
  ending: Ending,
  is_empty: Bool,
) {
  if ending is :broken {
    @report(line, "this tag never ends, so part of it may be lost")
  }

  parent = @open.last() else OpenOutline { line, place: none, is_comment: false }
  is_comment =
    parent.is_comment or (value_of(attributes, ["iscomment"]) else "").equals_no_case_ascii("true")
  if is_empty and not is_comment and lacks_address(attributes) {
    @report(line, "skipped this entry, as it has no url, htmlUrl or xmlUrl")
  }

  place = if is_comment { parent.place } else { @add_entry(line, parent.place, attributes) }
  if ending is :open { @open.push(OpenOutline { line, place, is_comment }) }
}

// Returns the place for the entry's children. A site isn't a folder, so its children go beside it.
fn Reader.add_entry(edit self, line: Int, place: Place, attributes: Attributes) -> Place {
  title = names.tidy(value_of(attributes, ["text", "title"]) else "")
  if @is_include(attributes) {
    inside = @add_folder(place, title)
    written = value_of(attributes, ["url", "xmlurl", "htmlurl"]) else ""
    list = address.resolve(@base, written) catch refusal {
      @report_skipped(line, written, refusal)
      return inside
    }

    @blogroll.includes.push(Include { place: inside, line, address: list })
    return inside
  }

  (written_page, written_feed) = page_and_feed(attributes)
  if written_page is none and written_feed is none { return @add_folder(place, title) }

  page = if written_page is some(written) {
    @resolve_site(line, written, @feed_as_base(attributes))
  } else {
    none
  }

  feed = if written_feed is some(written) { @resolve_site(line, written) } else { none }
  if (page else feed) is some(site) {
    @blogroll.listings.push(Listing { place, link: Link { title, page: site, feed } })
  }

  place
}

// An outline with no name adds no level.
fn Reader.add_folder(edit self, parent: Place, name: Str) -> Place {
  if name.is_empty() { return parent }
  @blogroll.folders.push(Folder { parent, name })
  @blogroll.folders.size - 1
}

// Returns the entry's feed, if its page starts from there and not from the list's address.
fn Reader.feed_as_base(self, attributes: Attributes) -> Address? {
  page = try value_of(attributes, ["htmlurl"])
  feed = try page_and_feed(attributes).1
  if not address.is_relative(page) or not address.names_host(feed) { return none }
  address.resolve_site(@base, feed) catch _ { return none }
}

// Only pages and feeds come this way, so an include is never moved.
fn Reader.resolve_site(edit self, line: Int, written: Str, base: Address? = none) -> Address? {
  @moves.apply(address.resolve_site(base else @base, written)) catch refusal {
    @report_skipped(line, written, refusal)
    return none
  }
}

fn Reader.report_skipped(edit self, line: Int, written: Str, refusal: address.Refusal) {
  match refusal {
    :not_web => @report(line, "skipped \"{written}\", which isn't a web address")
    :too_long => @report(line, "skipped {address.by_its_start(written)}, which is too long")
  }
}

// As in OPML 2.0, a link to an .opml file is an include too. Its query has no say in that.
fn Reader.is_include(self, attributes: Attributes) -> Bool {
  match (value_of(attributes, ["type"]) else "link").lower_ascii() {
    "include" => true
    "link" => value_of(attributes, ["url"]) is some(written)
      and (address.resolve(@base, written).path.lower_ascii().ends_with(".opml") catch _ { false })
    else => false
  }
}

// Returns them as they're written. The url of a feed's entry stands in for a missing xmlUrl.
fn page_and_feed(attributes: Attributes) -> (Str?, Str?) {
  feed = value_of(attributes, ["xmlurl"])
  if feed is none and (value_of(attributes, ["type"]) else "").lower_ascii() is "rss" | "atom" {
    (value_of(attributes, ["htmlurl"]), value_of(attributes, ["url"]))
  } else {
    (value_of(attributes, ["htmlurl", "url"]), feed)
  }
}

fn lacks_address(attributes: Attributes) -> Bool {
  (value_of(attributes, ["type"]) else "").lower_ascii() is "link" | "rss" | "atom"
    and value_of(attributes, ["url", "htmlurl", "xmlurl"]) is none
}

// Returns the first of these attributes that isn't missing or blank.
fn value_of(attributes: Attributes, choices: [Str]) -> Str? {
  for name in choices {
    if attributes.get(name) is some(value) and not value.is_blank() { return value.trim() }
  }

  none
}
