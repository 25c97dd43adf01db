// Reads one saved OPML file into its folders, sites and includes.
import ./address { Address }
import ./decoding
import ./entries { Kind, Written, kind_of, title_of }
import ./moves { Moves }
import ./problem { Problem }
import ./tags
import ./tags/attributes { Attributes }
import ./tags/syntax { Ending }

// A position in a Blogroll's `folders`, or none for its top level.
pub type Place = Size?

pub data Folder { parent: Place, name: Text }

// If only a feed was given, `page` is that feed's address too.
pub data Link { title: Text, page: Address, feed: Address? }

pub data Listing { place: Place, link: Link }
pub data Include { place: Place, line: Int, address: Address }

// Each list is in the file's order, so a folder comes after its parent.
pub data Blogroll {
  folders: List<Folder> = [],
  listings: List<Listing> = [],
  includes: List<Include> = [],
  problems: List<Problem> = [],
}

// An outline whose end tag is still to come, and where its children go.
data OpenOutline { line: Int, place: Place, is_comment: Bool }

type Reader {
  file: Str,
  base: Address,
  moves: read Moves,
  open: List<OpenOutline> = [],
  blogroll: Blogroll = Blogroll {},
}

// `base` is the address that `file` was saved from. Whatever can't be read becomes a problem, and
// the rest is kept.
pub fn read(file: Str, base: Address, bytes: [u8], moves: Moves = Moves.new()) -> Blogroll {
  var reader = Reader { file, base, moves }, has_started = false, has_ended = false
  if decoding.unknown_encoding(bytes) is some(encoding) {
    reader.report(none, "its {encoding} was read as Windows-1252, so convert it to UTF-8")
  }

  all_found = tags.find_all(decoding.to_text(bytes))
  for at, found in all_found {
    match found.tag {
      :opml_start => has_started = true
      :opml_end => has_ended = true
      :outline(attributes, ending) => {
        is_empty = ending is :closed or all_found.get(at + 1)?.tag is some(:outline_end)
        reader.start_outline(found.line, attributes, ending, is_empty)
      }
      :outline_end => if reader.open.pop() is none {
        reader.report(found.line, "this </outline> closes nothing")
      }
      :unclosed_comment =>
        reader.report(found.line, "this comment runs into another, so links may be missing")
      :lost_attribute(name) =>
        reader.report(found.line, "skipped this entry's {name}, as its tag is too damaged")
    }
  }

  if not has_started {
    reader.report(none, "this isn't OPML, as it has no <opml> tag")
  } else if not has_ended {
    reader.report(none, "the file ends before </opml>, so links may be missing")
  } else if reader.open.last()?.line is some(line) {
    reader.report(line, "an outline from here on is never closed, so folders may be wrong")
  }

  reader.blogroll
}

fn Reader.report(edit self, line: Int?, message: Str) {
  @blogroll.problems.push(Problem { file: @file, line, message })
}

fn Reader.start_outline(
  edit self,
  line: Int,
  attributes: Attributes,
  ending: Ending,
  is_empty: Bool,
) {
  if ending is :broken {
    @report(line, "this tag never ends, so part of it may be lost")
  }

  parent = @open.last() else OpenOutline { line, place: none, is_comment: false }
  kind = if parent.is_comment { Kind.comment } else { kind_of(attributes, @base) }
  if is_empty and kind is :link_without_address {
    @report(line, "skipped this entry, as it has no url, htmlUrl or xmlUrl")
  }

  place = @add_entry(line, parent.place, kind, attributes)
  if ending is :open {
    @open.push(OpenOutline { line, place, is_comment: kind is :comment })
  }
}

// Returns the place for the entry's children. A site isn't a folder, so its children go beside it.
fn Reader.add_entry(
  edit self,
  line: Int,
  place: Place,
  kind: Kind,
  attributes: Attributes,
) -> Place {
  match kind {
    :comment => place
    :folder | :link_without_address => @add_folder(place, title_of(attributes))
    :include(written) => {
      inside = @add_folder(place, title_of(attributes))
      @add_include(line, inside, written)
      inside
    }
    :site(site) => {
      @add_site(line, place, title_of(attributes), site)
      place
    }
  }
}

// An outline with no name adds no level.
fn Reader.add_folder(edit self, parent: Place, name: Str) -> Place {
  if name.is_empty() { return parent }
  @blogroll.folders.push(Folder { parent, name })
  @blogroll.folders.size - 1
}

fn Reader.add_include(edit self, line: Int, place: Place, written: Written) {
  list = address.resolve(@base, written.as_address()) catch refusal {
    @report_skipped(line, written.text, refusal)
    return
  }

  @blogroll.includes.push(Include { place, line, address: list })
}

// The feed is resolved first, as the page may start from it. Only then is either one moved.
fn Reader.add_site(edit self, line: Int, place: Place, take title: Text, site: entries.Site) {
  given_feed = resolve_site(@base, site.feed)
  given_page = match given_feed {
    :good(_, base) if site.starts_from_feed => resolve_site(base, site.page)
    else => resolve_site(@base, site.page)
  }

  moved_page = given_page.moved(@moves)
  moved_feed = given_feed.moved(@moves)
  if moved_page is :bad(written, refusal) { @report_skipped(line, written, refusal) }
  if moved_feed is :bad(written, refusal) { @report_skipped(line, written, refusal) }

  feed = moved_feed.if_good()
  page = moved_page.if_good() else feed else return
  @blogroll.listings.push(Listing { place, link: Link { title, page, feed } })
}

fn Reader.report_skipped(edit self, line: Int, written: Str, refusal: address.Refusal) {
  match refusal {
    :not_web => @report(line, "skipped \"{written}\", which isn't a web address")
    :too_long => @report(line, "skipped {address.by_its_start(written)}, which is too long")
  }
}

// What came of resolving a site's page or feed. The text is as it's written, for a report.
type Resolved = absent | good(Str, Address) | bad(Str, address.Refusal)

fn resolve_site(base: Address, given: Written?) -> Resolved {
  from given

  written = given else return :absent
  resolved = address.resolve_site(base, written.as_address()) catch refusal {
    return :bad(written.text, refusal)
  }

  :good(written.text, resolved)
}

// Only pages and feeds come this way, so an include is never moved.
fn Resolved.moved(take self, moves: Moves) -> Resolved {
  match take self {
    :good(written, given) => {
      moved = moves.apply(given) catch refusal { return :bad(written, refusal) }
      :good(written, moved)
    }
    other => other
  }
}

fn Resolved.if_good(take self) -> Address? {
  :good(_, found) = take self else return none
  found
}
