// Files every curator's links in one directory.
import ./address { Address, Identity }
import ./aliases { Aliases }
import ./blogroll { Link, Listing, Place }
import ./directory { Directory }
import ./folders { FolderId, Tree }
import ./index { Index, ListId }
import ./library { SavedCopy }
import ./reach

pub data Woven { directory: Directory, tree: Tree }

// The directory's folders that stand for one list's top level, and for each of its own folders.
data Placement { top: FolderId?, folders: List<FolderId?> = [] }

fn Placement.of_place(self, place: Place) -> FolderId? {
  if place is some(folder) { @folders[folder] } else { @top }
}

pub fn weave(index: Index, copies: [SavedCopy], aliases: Aliases) -> Woven {
  pages = pages_by_feed(copies)
  var woven = Woven { directory: Directory.new(), tree: Tree.new() }
  for curator, own in reach.own_lists(index) {
    var placements = Map<ListId, Placement>()
    for list, via in reach.lists_reached(copies, own) {
      contents = copies[list].blogroll
      top = if via is some(include) {
        placements[include.list].of_place(include.place)
      } else {
        none
      }

      var placement = Placement { top }
      for folder in contents.folders {
        placement.folders.push(
          woven.tree.enter(placement.of_place(folder.parent), folder.name, aliases)
        )
      }

      for listing in contents.listings {
        woven.directory.add(
          with_page(listing.link, pages),
          curator,
          placement.of_place(listing.place),
        )
      }

      placements[list] = placement
    }
  }

  woven
}

fn is_feed_only(link: Link) -> Bool { link.feed?.identity() == link.page.identity() }

// Returns the first page that's given beside each feed.
fn pages_by_feed(copies: [SavedCopy]) -> Map<Identity, Address> {
  claim every feed: Identity { result.get(feed) == first_page(copies, feed) }

  var pages = Map<Identity, Address>()
  for list, saved_copy in copies {
    invariant every feed: Identity { pages.get(feed) == first_page(copies[..list], feed) }

    for at, listing in saved_copy.blogroll.listings {
      invariant every feed: Identity {
        pages.get(feed)
          == (first_page(copies[..list], feed)
            else first_page_in(saved_copy.blogroll.listings[..at], feed))
      }

      if listing.link.feed is some(feed) and not is_feed_only(listing.link) {
        _ = pages.get_or_insert(feed.identity(), listing.link.page)
      }
    }
  }

  pages
}

spec fn first_page(copies: [SavedCopy], feed: Identity) -> Address? {
  last = try copies.last()
  first_page(copies[..copies.size - 1], feed) else first_page_in(last.blogroll.listings, feed)
}

spec fn first_page_in(listings: [Listing], feed: Identity) -> Address? {
  last = (try listings.last()).link
  is_beside = last.feed?.identity() == feed and last.page.identity() != feed
  first_page_in(listings[..listings.size - 1], feed) else if is_beside { last.page } else { none }
}

// A curator who gives only a feed means the site that others give that feed for.
fn with_page(link: Link, pages: Map<Identity, Address>) -> Link {
  if is_feed_only(link) and pages.get(link.page.identity()) is some(page) {
    Link { ..link, page }
  } else {
    link
  }
}
