// What the lists say, in the terms of weave.stet's claims.
import ./address { Identity }
import ./aliases { Aliases }
import ./blogroll { Blogroll, Folder, Link, Place }
import ./feeds { Pages }
import ./folders { name_and_key, path_inside }
import ./index { ListId }
import ./library { SavedCopy }
import ./reach { Via }

// One listing: the site that it means, and the path of its folder, which is empty at the top level.
pub spec data Filing { site: Identity, path: List<Text> }

// What every curator's listings are read from.
pub data Sources { copies: [SavedCopy], aliases: read Aliases, pages: Pages }

// A list that a curator reaches, and how.
pub type Reached = MapEntry<ListId, Via?>

// A feed that's given alone means its page, if it has one.
pub spec fn site_meant(link: Link, pages: Pages) -> Identity {
  given = link.page.identity()
  if link.feed?.identity() == given and pages.get(given) is some(page) {
    page.identity()
  } else {
    given
  }
}

pub spec fn has_site(list: Blogroll, site: Identity, pages: Pages) -> Bool {
  list.listings.any(listing => site_meant(listing.link, pages) == site)
}

// The path of a place in a list whose top level goes in `top`.
pub spec fn path_at(place: Place, folders: [Folder], top: [Text], aliases: Aliases) -> [Text] {
  decreases (place else -1) + 1

  at = place else return top
  folder = folders.get(at) else return top
  if (folder.parent else -1) >= at { return top }

  outer = path_at(folder.parent, folders, top, aliases)
  (_, key) = name_and_key(folder.name, aliases) else return outer
  path_inside(outer, key)
}

// The path that a list's top level goes in, which is that of the include that reached it.
pub spec fn top_of(list: ListId, reached: [Reached], sources: Sources) -> [Text] {
  last = reached.last() else return []
  before = reached[..reached.size - 1]
  if last.key != list { return top_of(list, before, sources) }

  via = last.value else return []
  outer = sources.copies.get(via.list) else return []
  path_at(via.place, outer.blogroll.folders, top_of(via.list, before, sources), sources.aliases)
}

pub spec fn filings_in(list: Blogroll, top: [Text], sources: Sources) -> [Filing] {
  list.listings.map(listing => Filing {
    site: site_meant(listing.link, sources.pages),
    path: path_at(listing.place, list.folders, top, sources.aliases),
  })
}

// All of a curator's listings, in the order that they count.
pub spec fn filings_from(reached: [Reached], sources: Sources) -> [Filing] {
  last = reached.last() else return []
  before = filings_from(reached[..reached.size - 1], sources)
  saved = sources.copies.get(last.key) else return before
  before + filings_in(saved.blogroll, top_of(last.key, reached, sources), sources)
}

// The first folder that a site is filed in, or the empty path if there's none.
pub spec fn first_path(filings: [Filing], site: Identity) -> [Text] {
  last = filings.last() else return []
  before = first_path(filings[..filings.size - 1], site)
  if before.is_empty() and last.site == site { last.path } else { before }
}
