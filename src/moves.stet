// Gives the sites and feeds that have moved their new addresses.
import ./address { Address, Identity }
import ./patterns { Pattern, Patterns }

// A destination is a move's NEW, less any star.
pub type Moves { origins: Patterns, pub readonly destinations: Map<Pattern, Address> = Map() }
  claim every origin: Pattern { @origins.members.has(origin) == @destinations.has(origin) }

pub fn Moves.new() -> Moves {
  claim result.destinations.is_empty()

  Moves { origins: Patterns.new() }
}

pub fn Moves.add(edit self, origin: Pattern, destination: Address) {
  claim @destinations.get(origin) == destination
  claim every other: Pattern {
    other == origin or @destinations.get(other) == (old @destinations).get(other)
  }

  @origins.add(origin)
  @destinations[origin] = destination
}

// Returns the OLD of the move that applies to a site.
pub fn Moves.origin_for(self, site: Identity) -> Pattern? {
  claim if result is some(best) { @destinations.has(best) and best.matches(site) }
  claim every other, _ in @destinations {
    if other.matches(site) {
      result is some(best) and (best == other or best.beats(other))
    }
  }

  @origins.best_match(site)
}

// Fails if the new address is too long.
pub fn Moves.apply(self, take given: Address) -> Address {
  claim if @origin_for(given.identity()) is some(origin) {
    if origin.has_star {
      fails or is_rebased(result, given, origin.site.path, @destinations[origin])
    } else {
      succeeds and result == @destinations[origin]
    }
  } else {
    succeeds and result == given
  }

  if @destinations.is_empty() { return given }  // This saves working out each identity.

  origin = @origin_for(given.identity()) else return given
  if not origin.has_star { return @destinations[origin] }

  rest = given.path.trim_prefix(origin.site.path).trim_prefix("/")
  @destinations[origin].followed_by(rest, given.query)
}

// Whether `moved` is `destination`, then what follows `from` and its slash in `given`.
spec fn is_rebased(moved: Address, given: Address, from: [u8], destination: Address) -> Bool {
  rest = given.path.bytes[min(from.size + 1, given.path.size)..]
  moved.is_secure == destination.is_secure
    and moved.host == destination.host
    and moved.port == destination.port
    and moved.path.bytes == destination.path.bytes + rest
    and moved.query == given.query
}

// Whether both choose the same OLD and NEW for a site, or neither moves it.
pub spec fn Moves.agree_with(self, other: Moves, site: Identity) -> Bool {
  @origin_for(site) == other.origin_for(site)
    and if @origin_for(site) is some(origin) {
      @destinations.get(origin) == other.destinations.get(origin)
    }
}

pub proof fn equal_moves_agree(a: Moves, b: Moves, site: Identity) {
  require every origin, destination in a.destinations { b.destinations.get(origin) == destination }
  require every origin, destination in b.destinations { a.destinations.get(origin) == destination }
  claim a.agree_with(b, site)
}
