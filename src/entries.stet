// What an outline's attributes make it: a folder, a site, an include or a comment.
import ./address { Address }
import ./names
import ./tags/attributes { Attributes }

// The addresses here are as they're written, so they may be relative or bad.
pub type Kind =
  | comment
  | folder
  // It has a link's type but no address. That's a mistake if it's empty, and else a folder.
  | link_without_address
  | include(Str?)
  | site(Site)

// At least one of `page` and `feed` is given.
pub data Site {
  page: Str?,
  feed: Str?,
  // whether a relative page starts from the feed, if that's good, and not from the list's address
  starts_from_feed: Bool,
}

// `base` is the address of the entry's own list.
pub fn kind_of(attributes: Attributes, base: Address) -> Kind {
  from attributes

  if word_of(attributes, "iscomment") == "true" { return :comment }

  url = value_of(attributes, "url")
  html_url = value_of(attributes, "htmlurl")
  xml_url = value_of(attributes, "xmlurl")
  has_address = url is not none or html_url is not none or xml_url is not none
  match word_of(attributes, "type") {
    "include" => :include(url else xml_url else html_url)
    "link" | "" if url is some(written) and is_list(base, written) => :include(url)
    "link" | "rss" | "atom" if not has_address => :link_without_address
    _ if not has_address => :folder
    "rss" | "atom" if xml_url is none => :site(site_of(html_url, url: none, feed: url))
    else => :site(site_of(html_url, url, feed: xml_url))
  }
}

pub fn title_of(attributes: Attributes) -> Text {
  names.tidy(value_of(attributes, "text") else value_of(attributes, "title") else "")
}

// As in OPML 2.0, a link to an .opml file is an include too. Its query has no say in that.
fn is_list(base: Address, written: Str) -> Bool {
  address.resolve(base, written).path.lower_ascii().ends_with(".opml") catch _ { false }
}

fn site_of(html_url: Str?, url: Str?, feed: Str?) -> Site {
  starts_from_feed = html_url is not none and feed is some(written) and address.names_host(written)
  Site { page: html_url else url, feed, starts_from_feed }
}

// Returns none if the attribute is missing or blank.
fn value_of(attributes: Attributes, name: Str) -> Str? {
  from attributes

  value = try attributes.get(name)
  if value.is_blank() { none } else { value.trim() }
}

// Returns the attribute in lower case, or "" if it's missing or blank.
fn word_of(attributes: Attributes, name: Str) -> Text {
  (value_of(attributes, name) else "").lower_ascii()
}
