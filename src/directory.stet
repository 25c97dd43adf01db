// The sites of all the lists, with their duplicates merged.
import ./address { Address, Identity }
import ./ballot { Ballot }
import ./blocks { Blocks }
import ./blogroll { Link }
import ./folders { FolderId }
import ./index { CuratorId }

pub data Site { link: Link, ballot: Ballot }

pub type Directory { pub readonly sites: Map<Identity, Site> = Map() }
  // A site is kept under its own address, so no two entries are the same site.
  claim every identity, site in @sites { site.link.page.identity() == identity }

pub fn Directory.new() -> Directory {
  claim result.sites.is_empty()

  Directory {}
}

pub spec fn Directory.credits(self, site: Identity, curator: CuratorId) -> Bool {
  @sites.get(site) is some(entry) and entry.ballot.votes.has(curator)
}

pub spec fn Directory.vote(self, site: Identity, curator: CuratorId) -> FolderId? {
  entry = try @sites.get(site)
  try entry.ballot.votes.get(curator)
}

pub fn Directory.add(edit self, link: Link, curator: CuratorId, folder: FolderId?) {
  // This curator is credited for this site. No other credit is added, and none is lost.
  claim every site: Identity {
    every other: CuratorId {
      @credits(site, other)
        == ((old self).credits(site, other) or (site == link.page.identity() and other == curator))
    }
  }

  // The only vote that can change is this curator's on this site, and only if it wasn't cast yet.
  claim every site: Identity {
    every other: CuratorId {
      if site == link.page.identity()
          and other == curator
          and (old self).vote(site, other) is none {
        @vote(site, other) == folder
      } else {
        @vote(site, other) == (old self).vote(site, other)
      }
    }
  }

  edit site = @sites.get_or_insert(link.page.identity(), Site { link, ballot: Ballot.new() })
  merge(edit site.link, link)
  site.ballot.record(curator, folder)
}

pub fn Directory.remove_blocked(edit self, blocks: Blocks) {
  claim @is_left_of(old self, blocks)

  @sites.retain((identity, _) => not blocks.cover(identity))
  for _, edit site in @sites {
    if site.link.feed is some(feed) and blocks.cover(feed.identity()) { site.link.feed = none }
  }
}

// Whether this has just the sites of `whole` that aren't blocked, and each differs only by losing
// a blocked feed.
pub spec fn Directory.is_left_of(self, whole: Directory, blocks: Blocks) -> Bool {
  every identity: Identity {
    @sites.has(identity) == (whole.sites.has(identity) and not blocks.cover(identity))
      and if @sites.get(identity) is some(site) and whole.sites.get(identity) is some(before) {
        is_feed_blocked = before.link.feed is some(feed) and blocks.cover(feed.identity())
        site.link.page == before.link.page
          and site.link.title == before.link.title
          and identical(site.ballot, before.ballot)
          and if is_feed_blocked {
            site.link.feed is none
          } else {
            site.link.feed == before.link.feed
          }
      }
  }
}

pub spec fn Directory.has_feed(self, feed: Address) -> Bool {
  any _, site in @sites { site.link.feed == feed }
}

// Returns one spelling of each feed that isn't a site of the directory too.
pub fn Directory.extra_feeds(self) -> Map<Identity, Address> {
  // Each is spelled as some site has it.
  claim every identity, feed in result {
    feed.identity() == identity and not @sites.has(identity) and @has_feed(feed)
  }

  // None is left out, and no site has a spelling that should have won.
  claim every _, site in @sites {
    if site.link.feed is some(feed) and not @sites.has(feed.identity()) {
      result.get(feed.identity()) is some(chosen)
        and (chosen.is_secure or not feed.is_secure)
        and (chosen.is_secure != feed.is_secure or not feed.spelled().less(chosen.spelled()))
    }
  }

  var feeds = Map<Identity, Address>()
  for _, site in @sites {
    feed = site.link.feed else continue
    identity = feed.identity()
    if @sites.has(identity) { continue }

    edit kept = feeds.get_or_insert(identity, feed)
    if is_preferred(feed, kept) { kept = feed }
  }

  feeds
}

// Of two spellings, https wins, and then the first in alphabetical order.
fn is_preferred(spelling: Address, rival: Address) -> Bool {
  if spelling.is_secure == rival.is_secure {
    spelling.text() < rival.text()
  } else {
    spelling.is_secure
  }
}

// Keeps the first title, address and feed, except that https replaces http. The address is always
// one that a curator gave, since a site needn't answer at its other spellings.
fn merge(edit kept: Link, later: Link) {
  claim kept.page == (old kept).page or kept.page == later.page
  claim kept.feed == (old kept).feed or kept.feed == later.feed

  // The feed is still the first, and is on https if either link has it so.
  claim kept.feed?.identity() == ((old kept).feed else later.feed)?.identity()
  claim every given in [(old kept).feed, later.feed] {
    if given?.is_secure == true and given?.identity() == kept.feed?.identity() {
      kept.feed?.is_secure == true
    }
  }

  if kept.title.is_empty() { kept.title = later.title }
  if later.page.is_secure and not kept.page.is_secure { kept.page = later.page }
  feed = later.feed else return
  if kept.feed is some(first) {
    if feed.is_secure and not first.is_secure and feed.identity() == first.identity() {
      kept.feed = feed
    }
  } else {
    kept.feed = feed
  }
}
