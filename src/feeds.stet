// Which page a feed belongs to, for the curators who give only the feed.
import ./address { Address, Identity }
import ./blogroll { Link, Listing }
import ./index { ListId }
import ./library { SavedCopy }
import ./reach { is_reachable, lists_credited }

// A feed, and another address that's given as its page.
pub data Pairing { feed: Identity, page: Identity }

// The page that each feed belongs to.
pub type Pages = Map<Identity, Address>

// The most curators that any page of a feed has so far, and that page, unless there's a tie.
data Lead { count: Int, page: Identity? }

// `owns` has each curator's own lists. A page is spelled as it's first given beside its feed.
pub fn pages_by_feed(copies: [SavedCopy], owns: [List<ListId>]) -> Pages {
  claim every pairing: Pairing {
    (result.get(pairing.feed)?.identity() == pairing.page) == is_most_given(copies, owns, pairing)
  }

  leads = leads_by_feed(count_curators(copies, owns))
  var pages = Pages()
  for list, saved_copy in copies {
    for at, listing in saved_copy.blogroll.listings {
      invariant every feed, page in pages { leads.get(feed)?.page == page.identity() }
      invariant every each: Pairing {
        is_seen = copies[..list].any(earlier => has_pairing(earlier.blogroll.listings, each))
          or has_pairing(saved_copy.blogroll.listings[..at], each)
        if is_seen and leads.get(each.feed)?.page == each.page { pages.has(each.feed) }
      }

      if pairing_of(listing.link) is some(pairing)
          and leads.get(pairing.feed)?.page == pairing.page {
        _ = pages.get_or_insert(pairing.feed, listing.link.page)
      }
    }
  }

  pages
}

fn count_curators(copies: [SavedCopy], owns: [List<ListId>]) -> Map<Pairing, Int> {
  claim every pairing: Pairing {
    (result.get(pairing) else 0) == support(copies, owns, pairing)
  }

  var counts = Map<Pairing, Int>()
  for curator, own in owns {
    invariant every each: Pairing {
      (counts.get(each) else 0) == support(copies, owns[..curator], each)
    }

    given = pairings_given(copies, own)
    for pairing in given {
      invariant every each: Pairing {
        (counts.get(each) else 0)
          == support(copies, owns[..curator], each)
            + (if gives(copies, own, each) and not _rest.has(each) { 1 } else { 0 })
      }

      counts.increment(pairing)
    }
  }

  counts
}

// Returns the pairings in the lists that one curator is credited for.
fn pairings_given(copies: [SavedCopy], own: [ListId]) -> Set<Pairing> {
  claim every pairing: Pairing { result.has(pairing) == gives(copies, own, pairing) }

  lists = lists_credited(copies, own)
  var pairings = Set<Pairing>()
  for done, list in lists {
    for at, listing in copies[list].blogroll.listings {
      invariant every each: Pairing {
        pairings.has(each)
          == (lists[..done].any(
            earlier => earlier < copies.size
              and has_pairing(copies[earlier].blogroll.listings, each)
          ) or has_pairing(copies[list].blogroll.listings[..at], each))
      }

      if pairing_of(listing.link) is some(pairing) { pairings.add(pairing) }
    }
  }

  pairings
}

fn pairing_of(link: Link) -> Pairing? {
  claim every each: Pairing { (result == each) == is_paired(link, each) }

  pairing = Pairing { feed: (try link.feed).identity(), page: link.page.identity() }
  if pairing.page == pairing.feed { none } else { pairing }
}

fn leads_by_feed(counts: Map<Pairing, Int>) -> Map<Identity, Lead> {
  claim every pairing: Pairing {
    (result.get(pairing.feed)?.page == pairing.page)
      == ((counts.get(pairing) else 0) > 0 and every rival, count in counts {
        if rival.feed == pairing.feed and rival.page != pairing.page { count < counts[pairing] }
      })
  }

  var leads = Map<Identity, Lead>()
  for pairing, count in counts {
    invariant every seen, had in counts {
      _rest.has(seen)
        or (leads.get(seen.feed) is some(lead)
          and had <= lead.count
          and (had < lead.count or (lead.page else seen.page) == seen.page))
    }

    invariant every feed, lead in leads {
      if lead.page is some(page) {
        lead.count > 0
          and counts.get(Pairing { feed, page }) == lead.count
          and not _rest.has(Pairing { feed, page })
      } else {
        lead.count == 0
          or (lead.count > 0 and any a, x in counts {
            any b, y in counts {
              a != b and a.feed == feed and b.feed == feed and x == lead.count and y == lead.count
            }
          })
      }
    }

    edit lead = leads.get_or_insert(pairing.feed, Lead { count: 0, page: none })
    if count > lead.count {
      lead = Lead { count, page: pairing.page }
    } else if count == lead.count {
      lead.page = none
    }
  }

  leads
}

// Whether more curators give this page for the feed than any other.
pub spec fn is_most_given(copies: [SavedCopy], owns: [List<ListId>], pairing: Pairing) -> Bool {
  support(copies, owns, pairing) > 0 and every rival: Pairing {
    if rival.feed == pairing.feed and rival.page != pairing.page {
      support(copies, owns, rival) < support(copies, owns, pairing)
    }
  }
}

// This counts curators, so neither their order nor a repeated entry can change it.
spec fn support(copies: [SavedCopy], owns: [List<ListId>], pairing: Pairing) -> Int {
  owns.count(own => gives(copies, own, pairing))
}

spec fn gives(copies: [SavedCopy], own: [ListId], pairing: Pairing) -> Bool {
  any list in 0..copies.size {
    is_reachable(copies, own, list) and has_pairing(copies[list].blogroll.listings, pairing)
  }
}

spec fn has_pairing(listings: [Listing], pairing: Pairing) -> Bool {
  listings.any(listing => is_paired(listing.link, pairing))
}

spec fn is_paired(link: Link, pairing: Pairing) -> Bool {
  link.feed?.identity() == pairing.feed
    and link.page.identity() == pairing.page
    and pairing.page != pairing.feed
}
