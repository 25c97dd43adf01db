// Files every curator's links in one directory.
import ./address { Address, Identity }
import ./aliases { Aliases }
import ./blogroll { Link, Place }
import ./directory { Directory }
import ./folders { FolderId, Tree }
import ./index { CuratorId, Index, ListId }
import ./library { SavedCopy }

pub data Woven { directory: Directory, tree: Tree }

// The include through which a curator's list was first reached.
data Via { list: ListId, place: Place }

// The directory's folders that stand for one list's top level, and for each of its own folders.
data Placement { top: FolderId?, folders: List<FolderId?> = [] }

fn Placement.of_place(self, place: Place) -> FolderId? {
  if place is some(folder) { @folders[folder] } else { @top }
}

pub fn weave(index: Index, copies: [SavedCopy], aliases: Aliases) -> Woven {
  pages = pages_by_feed(copies)
  var woven = Woven { directory: Directory.new(), tree: Tree.new() }
  for curator, own in own_lists(index) {
    var placements = Map<ListId, Placement>()
    for list, via in lists_reached(copies, own) {
      contents = copies[list].blogroll
      top = if via is some(include) {
        placements[include.list].of_place(include.place)
      } else {
        none
      }

      var placement = Placement { top }
      for folder in contents.folders {
        placement.folders.push(
          woven.tree.enter(placement.of_place(folder.parent), folder.name, aliases)
        )
      }

      for listing in contents.listings {
        woven.directory.add(
          with_page(listing.link, pages),
          curator,
          placement.of_place(listing.place),
        )
      }

      placements[list] = placement
    }
  }

  woven
}

// Returns each curator's own lists.
fn own_lists(index: Index) -> List<List<ListId>> {
  var own = List.filled(index.curators.size, List<ListId>())
  for list, saved in index.lists {
    for curator in saved.curators { own[curator].push(list) }
  }

  own
}

// Returns the lists that a curator is credited for: their own, and then those that they include,
// nearest first. A list that has a curator speaks only for that curator.
fn lists_reached(copies: [SavedCopy], own: [ListId]) -> Map<ListId, Via?> {
  // Circle or no circle, no included list is left out.
  claim every list in own { result.has(list) }
  claim every list, _ in result { are_followed(copies, list, result) }

  // Nobody is credited for another curator's list.
  claim every list, _ in result { own.has(list) or has_no_curator(copies, list) }

  var reached = Map<ListId, Via?>(), done = 0
  for list in own { reached[list] = none }
  while done < reached.size {
    list = copy reached.key_at(done)
    for seen, inclusion in copies[list].inclusions {
      invariant done < reached.size and reached.key_at(done) == list
      invariant every at in 0..done { are_followed(copies, reached.key_at(at), reached) }
      invariant every earlier in copies[list].inclusions[..seen] {
        reached.has(earlier.list) or not has_no_curator(copies, earlier.list)
      }

      if not copies[inclusion.list].has_curator and not reached.has(inclusion.list) {
        reached[inclusion.list] = Via { list, place: inclusion.place }
      }
    }

    done += 1
  }

  reached
}

spec fn has_no_curator(copies: [SavedCopy], list: ListId) -> Bool {
  list < copies.size and not copies[list].has_curator
}

// Whether all that `list` includes is reached, apart from lists that have a curator.
spec fn are_followed(copies: [SavedCopy], list: ListId, reached: Map<ListId, Via?>) -> Bool {
  list < copies.size and every inclusion in copies[list].inclusions {
    reached.has(inclusion.list) or not has_no_curator(copies, inclusion.list)
  }
}

fn is_feed_only(link: Link) -> Bool { link.feed?.identity() == link.page.identity() }

// Returns the first page that's given beside each feed.
fn pages_by_feed(copies: [SavedCopy]) -> Map<Identity, Address> {
  var pages = Map<Identity, Address>()
  for saved_copy in copies {
    for listing in saved_copy.blogroll.listings {
      if listing.link.feed is some(feed) and not is_feed_only(listing.link) {
        _ = pages.get_or_insert(feed.identity(), listing.link.page)
      }
    }
  }

  pages
}

// A curator who gives only a feed means the site that others give that feed for.
fn with_page(link: Link, pages: Map<Identity, Address>) -> Link {
  if is_feed_only(link) and pages.get(link.page.identity()) is some(page) {
    Link { ..link, page }
  } else {
    link
  }
}
