// A slow, plain model of moves and blocks, which comparisons.tests holds the whole command to.
// It calls none of the program's code.
import random { Rng }
import ./model { pick }

// `start` and `has_slash` are only spelling, and don't make another site.
pub data Url {
  start: Text,
  host: Text,
  port: Text,
  names: List<Text>,
  has_slash: Bool,
  query: Text,
}

pub type Rule = move(Url, Url, has_star: Bool) | block(Url, has_star: Bool) | block_domain(Text)

const starts: List<Text> = ["http://", "https://", "https://www."]
const hosts: List<Text> = ["a.example", "b.a.example", "ba.example"]
const path_names: List<Text> = ["a", "a", "A", "ab"]

pub fn draw_url(edit rng: Rng) -> Url {
  Url {
    start: pick(edit rng, starts),
    host: pick(edit rng, hosts),
    port: if rng.below(8) == 0 { ":81" } else { "" },
    names: List.filled_by(rng.below(3), _ => pick(edit rng, path_names)),
    has_slash: rng.below(2) == 0,
    query: if rng.below(6) == 0 { "?a" } else { "" },
  }
}

pub fn draw_rule(edit rng: Rng) -> Rule {
  match rng.below(8) {
    0 => :block_domain(pick(edit rng, hosts))
    1..=3 => :block(draw_url(edit rng), rng.below(2) == 0)
    else => :move(draw_url(edit rng), draw_url(edit rng), rng.below(2) == 0)
  }
}

pub fn Url.text(self) -> Text {
  slash = if @has_slash and not @names.is_empty() { "/" } else { "" }
  "{@start}{@host}{@port}/{@names.join("/")}{slash}{@query}"
}

pub fn Url.site(self) -> Text { Url { ..self, start: "", has_slash: false }.text() }

fn Url.written(self, has_star: Bool) -> Text {
  if has_star { Url { ..self, has_slash: true, query: "" }.text() + "*" } else { @text() }
}

pub fn Rule.line(self) -> Text {
  match self {
    :move(from, to, has_star) => "move | {from.written(has_star)} | {to.written(has_star)}"
    :block(url, has_star) => "block | {url.written(has_star)}"
    :block_domain(host) => "block | *.{host}"
  }
}

fn Url.matches(self, has_star: Bool, url: Url) -> Bool {
  if url.host != @host or url.port != @port { return false }
  if has_star { return url.names.first_items(@names.size) == @names }
  url.names == @names and url.query == @query
}

data Move { from: Url, to: Url, has_star: Bool }

fn moves_in(rules: [Rule]) -> List<Move> {
  rules.filter_map(rule => {
    :move(from, to, has_star) = rule else return none
    Move { from, to: Url { ..to, query: if has_star { "" } else { to.query } }, has_star }
  })
}

pub fn are_refused(rules: [Rule]) -> Bool {
  moves = moves_in(rules)
  moves.any(move => {
    repeats = moves.count(other => {
      other.has_star == move.has_star
        and other.from.matches(move.has_star, move.from)
        and move.from.matches(move.has_star, other.from)
    })

    repeats > 1 or moves.any(other => other.from.matches(other.has_star, move.to))
  })
}

pub fn moved(url: Url, rules: [Rule]) -> Url {
  matching = moves_in(rules).filter(move => move.from.matches(move.has_star, url))
  best = matching.max_by(move => (not move.has_star, move.from.names.size)) else return url
  if not best.has_star { return best.to }

  rest = url.names[best.from.names.size..]
  has_slash = url.has_slash or rest.is_empty()
  Url { ..best.to, names: best.to.names + rest, has_slash, query: url.query }
}

pub fn is_blocked(url: Url, rules: [Rule]) -> Bool {
  rules.any(rule => match rule {
    :move(_, _, _) => false
    :block(blocked, has_star) => blocked.matches(has_star, url)
    :block_domain(host) => ".{url.host}".ends_with(".{host}")
  })
}
