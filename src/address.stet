// Web addresses: their normal form, and which of them name the same site.
import unicode
import url

// An http or https address in normal form. It has no user name, password or fragment.
pub data Address { is_secure: Bool, host: Text, port: u16?, path: Text, query: Text? }

// What all the spellings of one site's address have in common.
pub data Identity { host: Text, port: u16?, path: Text, query: Text? }

const unreserved =
  ascii_set_where(c => c is 'a'..='z' | 'A'..='Z' | '0'..='9' | '-' | '.' | '_' | '~')

// Returns none unless `written` is a whole http or https address.
pub fn parse(written: Str) -> Address? {
  (scheme, some(rest)) = cleaned(written).cut_text("://") else return none
  is_secure = match scheme.lower_ascii() {
    "https" => true
    "http" | "feed" | "feed:http" => false
    "feed:https" => true
    else => return none
  }

  repaired = try url.repair("http://{rest}")
  parts = try url.parse(repaired)
  default_port: u16 = if is_secure { 443 } else { 80 }
  path = url.remove_dot_segments(with_normal_escapes(parts.path))
  Address {
    is_secure,
    host: try parts.normalized_host(),
    port: if parts.port == default_port { none } else { parts.port },
    path: if path.is_empty() { "/" } else { path },
    query: parts.query,
  }
}

// Drops the fragment, and mends what a browser would: surrounding spaces, line breaks and tabs, and
// backslashes that stand for slashes.
fn cleaned(written: Str) -> Text {
  unbroken = unicode.trim(written.cut('#').0).replace("\n", "").replace("\r", "").replace("\t", "")
  (before_query, query) = unbroken.cut('?')
  slashed = before_query.replace("\\", "/")
  if query is some(text) { "{slashed}?{text}" } else { slashed }
}

// Decodes the escapes that were never needed, and writes the others in upper case.
fn with_normal_escapes(path: Str) -> Text {
  (start, some(escaped)) = path.cut('%') else return path
  var normal: Text = start
  for piece in escaped.split('%') {
    digits = piece.first_bytes(2)
    byte = u8(digits.parse_digits(16) else panic("a parsed path has only whole escapes"))
    if unreserved.has(byte) {
      normal.push_char(Char(byte))
    } else {
      normal.add("%{digits.upper_ascii()}")
    }

    normal.add(piece.trim_prefix(digits))
  }

  normal
}

pub fn Address.text(self) -> Text {
  scheme = if @is_secure { "https" } else { "http" }
  port = if @port is some(number) { ":{number}" } else { "" }
  query = if @query is some(text) { "?{text}" } else { "" }
  "{scheme}://{@host}{port}{@path}{query}"
}

// The scheme, a leading "www." and a trailing slash don't make another site.
pub fn Address.identity(self) -> Identity {
  host = if @host.strip_prefix("www.") is some(rest) and rest.has('.') { rest } else { @host[..] }
  Identity { host, port: @port, path: @path.trim_suffix("/"), query: @query }
}

// Two addresses are only one site if they have the same query, and the same path byte for byte,
// apart from a trailing slash.
pub proof fn path_and_query_tell_sites_apart(a: Address, b: Address) {
  claim if a.identity() == b.identity() { a.query == b.query }
  claim if a.identity() == b.identity() {
    a.path == b.path or a.path.bytes == b.path.bytes + ['/'] or b.path.bytes == a.path.bytes + ['/']
  }
}
