// The addresses that corrections name, and which sites each of them matches.
import ./address { Identity }

// `has_star` says that the address ended in /*, and then `site` is what came before the star.
pub data Pattern { site: Identity, has_star: Bool }

pub spec fn Pattern.matches(self, site: Identity) -> Bool {
  if not @has_star { return site == @site }

  site.host == @site.host
    and site.port == @site.port
    and @site.query is none
    and (site.path == @site.path or (@site.path.bytes + ['/']).is_prefix_of(site.path.bytes))
}

// An exact address wins, and otherwise the longer path.
pub spec fn Pattern.beats(self, other: Pattern) -> Bool {
  other.has_star and (not @has_star or @site.path.size > other.site.path.size)
}

pub type Patterns {
  pub readonly members: Set<Pattern> = Set(),
  // Only paths of these sizes are looked up, or a deep one would cost the square of its length.
  is_starred_size: List<Bool> = [],
}
  claim every pattern in @members {
    if pattern.has_star { @is_starred_size.get(pattern.site.path.size) == true }
  }

pub fn Patterns.new() -> Patterns {
  claim result.members.is_empty()

  Patterns {}
}

pub fn Patterns.add(edit self, pattern: Pattern) {
  claim every each: Pattern {
    @members.has(each) == ((old @members).has(each) or each == pattern)
  }

  if pattern.has_star {
    @is_starred_size.grow_to(pattern.site.path.size + 1, false)
    @is_starred_size[pattern.site.path.size] = true
  }

  @members.add(pattern)
}

pub fn Patterns.best_match(self, site: Identity) -> Pattern? {
  claim if result is some(best) { @members.has(best) and best.matches(site) }
  claim every other in @members {
    if other.matches(site) {
      result is some(best) and (best == other or best.beats(other))
    }
  }

  var pattern = Pattern { site, has_star: false }
  if @members.has(pattern) { return pattern }

  pattern.has_star = true
  pattern.site.query = none
  for size in reverse 0..site.path.size + 1 {
    if (size == site.path.size or site.path[size] == '/') and @is_starred_size.get(size) == true {
      pattern.site.path.truncate(size)
      if @members.has(pattern) { return pattern }
    }
  }

  none
}
