// Web addresses: their normal form, and which of them name the same site.
part proofs/address

import unicode
import url
import ./punycode

// An http or https address in normal form. It has no user name, password or fragment.
pub type Address {
  pub readonly is_secure: Bool,
  pub readonly host: Text,
  pub readonly port: u16?,
  pub readonly path: Text,
  pub readonly query: Text?,
}
  // No part holds what would end it, so the text is one line, and reads back only one way.
  where not host.has('\n')
    and not path.has('\n')
    and not (query else "").has('\n')
    and not host.has('/')
    and not host.has('?')
    and (not host.has(':') or host.ends_with("]"))
    and path.starts_with("/")
    and not path.has('?')
  // So no output has a longer one, and no list can make an address slow to copy or compare.
  claim @spelled().size <= 8_000

// What all the spellings of one site's address have in common.
pub data Identity { host: Text, port: u16?, path: Text, query: Text? }

// Why some text was refused as an address.
pub type Refusal = not_web | too_long

const max_size = 8_000  // This is in bytes, once an address is normalized.
const max_chars_shown = 100

const authority_end = ascii_set("/?")

const host_end = ascii_set(":/?")

// None of these is a top-level domain.
const file_extensions: List<Text> = [
  "asp", "aspx", "atom", "cfm", "cgi", "gif", "gmi", "htm", "html", "jpeg", "jpg", "json", "jsp",
  "opml", "pdf", "php", "php3", "phtml", "png", "rdf", "rss", "shtml", "txt", "xhtml", "xml",
]

const not_in_file_names = ascii_set(`"&,/:;<>@`)

const unreserved =
  ascii_set_where(c => c is 'a'..='z' | 'A'..='Z' | '0'..='9' | '-' | '.' | '_' | '~')

// Fails unless `written` is a whole http or https address.
pub fn parse(written: Str) -> Address {
  (scheme, some(rest)) = cleaned(written).cut_text("://") else fail Refusal.not_web
  is_secure = match scheme.lower_ascii() {
    "https" => true
    "http" | "feed" | "feed:http" => false
    "feed:https" => true
    else => fail Refusal.not_web
  }

  authority = rest.cut_in(authority_end).0
  host_onward = if authority.cut_last('@') is (user, some(_)) {
    rest.trim_prefix("{user}@")
  } else {
    rest
  }

  host = host_onward.cut_in(host_end).0
  ascii_host = punycode.host_to_ascii(host) else fail Refusal.not_web
  repaired =
    url.repair("http://{ascii_host}{host_onward.trim_prefix(host)}") else fail Refusal.not_web
  parts = url.parse(repaired) else fail Refusal.not_web
  normal_host = parts.normalized_host() else fail Refusal.not_web
  if normal_host is "http" | "https" { fail Refusal.not_web }  // The scheme was written twice.

  default_port: u16 = if is_secure { 443 } else { 80 }
  port = if parts.port == default_port { none } else { parts.port }
  path = url.remove_dot_segments(with_normal_escapes(parts.path))
  Address(is_secure, normal_host, port, if path.is_empty() { "/" } else { path }, parts.query)
}

fn Address.new(
  is_secure: Bool,
  take host: Text,
  port: u16?,
  take path: Text,
  query: Str?,
) -> Address {
  var size = (if is_secure { "https://" } else { "http://" }).size + host.size + path.size
  if port is some(number) { size += ":{number}".size }
  if query is some(text) { size += "?".size + text.size }
  if size > max_size { fail Refusal.too_long }

  Address { is_secure, host, port, path, query }
}

// `rest` and `query` have to come from another address, so that they're in normal form.
pub fn Address.followed_by(self, rest: Str, query: Str?) -> Address {
  Address(@is_secure, @host, @port, "{@path}{rest}", query)
}

pub fn Refusal.message(self, written: Str) -> Text {
  match self {
    :not_web => "\"{written}\" isn't an http or https address"
    :too_long => "{by_its_start(written)} is too long"
  }
}

// Names an address that's too long for a message to quote.
pub fn by_its_start(written: Str) -> Text {
  "the address that starts \"{written.first_chars(max_chars_shown)}\""
}

// Reads an address that may be relative to `base`. One that lacks only its scheme, such as
// example.com/blog, is taken as its author meant it.
pub fn resolve(base: Address, written: Str) -> Address {
  reference = cleaned(written)
  if reference.is_empty() { fail Refusal.not_web }
  if starts_with_host(reference) { return parse("http://{reference}") }
  if has_scheme(reference) { return parse(reference) }
  if reference.starts_with("//") { return parse("{base.scheme()}:{reference}") }

  kept_path = match reference[0] {
    '/' => ""
    '?' => base.path
    else => "{base.path.cut_last('/').0}/"
  }

  parse("{base.origin()}{kept_path}{reference}")
}

// Like `resolve`, but refuses what isn't plainly an address. Almost any text is a relative one, so
// "none" or a mangled address would otherwise make a seed that nobody recommended.
pub fn resolve_site(base: Address, written: Str) -> Address {
  resolved = resolve(base, written)
  reference = cleaned(written)
  if reference.cut_in(authority_end).0.has('@') { fail Refusal.not_web }  // It's a mail address.
  if not (has_scheme(reference) or starts_with_host(reference) or is_plainly_relative(reference)) {
    fail Refusal.not_web
  }

  resolved
}

// Whether `resolve` takes nothing from its base, except perhaps the scheme.
pub fn names_host(written: Str) -> Bool {
  reference = cleaned(written)
  has_scheme(reference) or starts_with_host(reference) or reference.starts_with("//")
}

fn has_scheme(reference: Str) -> Bool { reference.cut_in(authority_end).0.has(':') }

// Tells /blog, ../blog and blog/about.html from N/A and http//example.com/about.html.
fn is_plainly_relative(reference: Str) -> Bool {
  (path, query) = reference.cut('?')
  if path.is_empty() { return (query else "").has('=') }

  first = path.cut('/').0
  if first is "" | "." | ".." { return true }
  first.lower_ascii() is not "http" | "https"
    and first.percent_decode() is some(name)
    and name.find_in(not_in_file_names) is none
    and path.split('/').any(each => is_file_name(each))
}

fn is_file_name(name: Str) -> Bool {
  name.cut_last('.').1 is some(ending) and file_extensions.has(ending.lower_ascii())
}

// Tells example.com/blog from about.html and ../blog.
fn starts_with_host(reference: Str) -> Bool {
  (written, port) = reference.cut_in(authority_end).0.cut(':')
  host = written.trim_suffix(".").replace("。", ".").lower_ascii()
  (name, some(ending)) = host.cut_last('.') else return false
  is_word = ending.size >= 2 and ending.bytes.all(c => c.is_letter() or c >= 0x80)
  is_ipv4 = name.count(".") == 2 and ending.to_u64() is not none
  not name.is_empty()
    and (is_word or is_ipv4 or ending.starts_with("xn--"))
    and not is_file_name(host)
    and (port else "").bytes.all(c => c.is_digit())
}

// Drops the fragment, and mends what a browser would: surrounding spaces, line breaks and tabs, and
// backslashes that stand for slashes.
fn cleaned(written: Str) -> Text {
  unbroken = unicode.trim(written.cut('#').0).replace("\n", "").replace("\r", "").replace("\t", "")
  (before_query, query) = unbroken.cut('?')
  slashed = before_query.replace("\\", "/")
  if query is some(text) { "{slashed}?{text}" } else { slashed }
}

// Decodes the escapes that were never needed, and writes the others in upper case.
fn with_normal_escapes(path: Str) -> Text {
  (start, some(escaped)) = path.cut('%') else return path
  var normal: Text = start
  for piece in escaped.split('%') {
    digits = piece.first_bytes(2)
    byte = u8(digits.parse_digits(16) else panic("a parsed path has only whole escapes"))
    if unreserved.has(byte) {
      normal.push_char(Char(byte))
    } else {
      normal.add("%{digits.upper_ascii()}")
    }

    normal.add(piece.trim_prefix(digits))
  }

  normal
}

fn Address.scheme(self) -> Str {
  if @is_secure { "https" } else { "http" }
}

fn Address.origin(self) -> Text {
  port = if @port is some(number) { ":{number}" } else { "" }
  "{@scheme()}://{@host}{port}"
}

pub spec fn Address.spelled(self) -> [u8] {
  claim not result.has('\n')

  (if @is_secure { "https://".bytes } else { "http://".bytes })
    + @authority()
    + @path.bytes
    + @query_part()
}

spec fn Address.authority(self) -> [u8] {
  claim not result.has('/') and not result.has('?') and not result.has('\n')

  if @port is some(number) { @host.bytes + [':'] + signed_decimal(number) } else { @host.bytes }
}

spec fn Address.query_part(self) -> [u8] {
  if @query is some(text) { ['?'] + text.bytes } else { [] }
}

pub fn Address.text(self) -> Text {
  claim result.bytes == @spelled()

  query = if @query is some(text) { "?{text}" } else { "" }
  "{@origin()}{@path}{query}"
}

// The scheme, a leading "www." and a trailing slash don't make another site.
pub fn Address.identity(self) -> Identity {
  host = if @host.strip_prefix("www.") is some(rest) and rest.has('.') { rest } else { @host[..] }
  Identity { host, port: @port, path: @path.trim_suffix("/"), query: @query }
}

// Two addresses are only one site if they have the same query, and the same path byte for byte,
// apart from a trailing slash.
pub proof fn path_and_query_tell_sites_apart(a: Address, b: Address) {
  claim if a.identity() == b.identity() { a.query == b.query }
  claim if a.identity() == b.identity() {
    a.path == b.path or a.path.bytes == b.path.bytes + ['/'] or b.path.bytes == a.path.bytes + ['/']
  }
}

// Nor are two servers ever one site, apart from a leading "www.". The scheme makes no difference.
pub proof fn host_and_port_tell_sites_apart(a: Address, b: Address) {
  claim if a.identity() == b.identity() { a.port == b.port }
  claim if a.identity() == b.identity() {
    a.host == b.host
      or a.host.bytes == "www.".bytes + b.host.bytes
      or b.host.bytes == "www.".bytes + a.host.bytes
  }

  claim if a.host == b.host and a.port == b.port and a.path == b.path and a.query == b.query {
    a.identity() == b.identity()
  }
}
