// What an outline's attributes make it: a folder, a site, an include or a comment.
import ./address { Address }
import ./names
import ./tags/attributes { Attributes }

// A value as its entry gives it. An address may still be relative or bad.
pub data Written { text: Str, has_lone_half: Bool = false }

// Fails if there's half of a character in it, since any stand-in would make it another site's.
pub fn Written.as_address(self) -> Str {
  if @has_lone_half { fail address.Refusal.not_web }
  @text
}

pub type Kind =
  | comment
  | folder
  // It has a link's type but no address. That's a mistake if it's empty, and else a folder.
  | link_without_address
  | include(Written)
  | site(Site)

// At least one of `page` and `feed` is given.
pub data Site {
  page: Written?,
  feed: Written?,
  // whether a relative page starts from the feed, if that's good, and not from the list's address
  starts_from_feed: Bool,
}

// `base` is the address of the entry's own list.
pub fn kind_of(attributes: Attributes, base: Address) -> Kind {
  from attributes

  if word_of(attributes, "iscomment") == "true" { return :comment }

  url = value_of(attributes, "url")
  html_url = value_of(attributes, "htmlurl")
  xml_url = value_of(attributes, "xmlurl")
  has_address = url is not none or html_url is not none or xml_url is not none
  match word_of(attributes, "type") {
    "include" => :include(url else xml_url else html_url else Written { text: "" })
    "link" | "" if url is some(written) and is_list(base, written) => :include(written)
    "link" | "rss" | "atom" if not has_address => :link_without_address
    _ if not has_address => :folder
    "rss" | "atom" if xml_url is none => :site(site_of(html_url, url: none, feed: url))
    else => :site(site_of(html_url, url, feed: xml_url))
  }
}

pub fn title_of(attributes: Attributes) -> Text {
  names.tidy(value_of(attributes, "text")?.text else value_of(attributes, "title")?.text else "")
}

// As in OPML 2.0, a link to an .opml file is an include too. Its query has no say in that.
fn is_list(base: Address, written: Written) -> Bool {
  list = address.resolve(base, written.as_address()) catch _ { return false }
  list.path.lower_ascii().ends_with(".opml")
}

fn site_of(html_url: Written?, url: Written?, feed: Written?) -> Site {
  starts_from_feed =
    html_url is not none and feed is some(written) and address.names_host(written.text)
  Site { page: html_url else url, feed, starts_from_feed }
}

// Returns none if the attribute is missing or blank.
fn value_of(attributes: Attributes, name: Str) -> Written? {
  from attributes

  value = try attributes.get(name)
  if value.text.is_blank() { return none }
  Written { text: value.text.trim(), has_lone_half: value.has_lone_half }
}

// Returns the attribute in lower case, or "" if it's missing or blank.
fn word_of(attributes: Attributes, name: Str) -> Text {
  (value_of(attributes, name)?.text else "").lower_ascii()
}
