// Which page a feed belongs to, for the curators who give only the feed.
import ./address { Identity }
import ./blogroll { Link, Listing }
import ./index { ListId }
import ./library { SavedCopy }
import ./reach { is_reachable }

// A feed, and another address that's given as its page.
pub data Pairing { feed: Identity, page: Identity }

// Whether more curators give this page for the feed than any other. `owns` has each curator's own
// lists.
pub spec fn is_most_given(copies: [SavedCopy], owns: [List<ListId>], pairing: Pairing) -> Bool {
  support(copies, owns, pairing) > 0 and every rival: Pairing {
    if rival.feed == pairing.feed and rival.page != pairing.page {
      support(copies, owns, rival) < support(copies, owns, pairing)
    }
  }
}

// This counts curators, so neither their order nor a repeated entry can change it.
spec fn support(copies: [SavedCopy], owns: [List<ListId>], pairing: Pairing) -> Int {
  owns.count(own => gives(copies, own, pairing))
}

spec fn gives(copies: [SavedCopy], own: [ListId], pairing: Pairing) -> Bool {
  any list in 0..copies.size {
    is_reachable(copies, own, list) and has_pairing(copies[list].blogroll.listings, pairing)
  }
}

spec fn has_pairing(listings: [Listing], pairing: Pairing) -> Bool {
  listings.any(listing => is_paired(listing.link, pairing))
}

spec fn is_paired(link: Link, pairing: Pairing) -> Bool {
  link.feed?.identity() == pairing.feed
    and link.page.identity() == pairing.page
    and pairing.page != pairing.feed
}
