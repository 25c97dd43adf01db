// What the tests of reading one list share.
import ../address
import ../blogroll { Blogroll, Place }

const anns_address = "https://ann.example/all.opml"

pub fn read_list(bytes: [u8], saved_from: Str = anns_address) -> Blogroll {
  blogroll.read("ann.opml", address.parse(saved_from), bytes)
}

// Reads a list that's sound, apart from any damage in these outlines.
pub fn read_body(outlines: Str, saved_from: Str = anns_address) -> Blogroll {
  read_list("<opml><body>{outlines}</body></opml>", saved_from)
}

pub fn contents(bytes: [u8]) -> List<Text> { shown(read_list(bytes)) }
pub fn body(outlines: Str) -> List<Text> { shown(read_body(outlines)) }

// Shows the sites, then the includes, and then the problems.
fn shown(list: Blogroll) -> List<Text> {
  sites = list.listings.map(listing => {
    feed = if listing.link.feed is some(known) { " + {known.text()}" } else { "" }
    "{path_of(list, listing.place)}{listing.link.title}: {listing.link.page.text()}{feed}"
  })

  sites
    + list.includes.map(each => "{path_of(list, each.place)} < {each.address.text()}")
    + list.problems.map(problem => problem.text())
}

fn path_of(list: Blogroll, place: Place) -> Text {
  folder = list.folders[place else return ""]
  "{path_of(list, folder.parent)}{folder.name}/"
}

// What a value, or the rest of a tag, may hold that could be taken for markup.
pub table Piece  | text: Str {
  quote          | `"`
  apostrophe     | "'"
  less           | "<"
  greater        | ">"
  slash          | "/"
  equals         | "="
  space          | " "
  letter         | "a"
  accent         | "é"
  ampersand      | "&"
  html_tag       | "<a"
  html_attribute | " b="
  tag_end        | "/>"
}

pub fn joined(pieces: [Piece]) -> Text { pieces.map(piece => piece.text).join("") }
