// Files every curator's links in one directory.
part proofs/weave

import ./address { Identity }
import ./aliases { Aliases }
import ./blocks { Blocks }
import ./blogroll { Link, Place }
import ./directory { Directory }
import ./feeds { Pages, Pairing, is_most_given, pages_by_feed }
import ./filings {
  Filing, Reached, Sources, filings_from, filings_in, first_path, has_site, path_at, top_of,
}
import ./folders { FolderId, Tree, has_folder, path_of }
import ./index { CuratorId, Index, ListId }
import ./library { SavedCopy }
import ./reach { Via, is_reachable, lists_reached, own_lists }

pub data Woven { directory: Directory, tree: Tree }

// Whether the curator is credited for just the sites of `filings`, and votes for the first folder
// of each.
pub spec fn Woven.records(self, curator: CuratorId, filings: [Filing]) -> Bool {
  every site: Identity {
    @directory.credits(site, curator) == filings.any(filing => filing.site == site)
      and has_folder(@tree.folders, @directory.vote(site, curator))
      and path_of(@tree.folders, @directory.vote(site, curator)) == first_path(filings, site)
  }
}

// Whether every vote is for a folder of the tree.
pub spec fn Woven.is_whole(self) -> Bool {
  every site: Identity {
    every curator: CuratorId { has_folder(@tree.folders, @directory.vote(site, curator)) }
  }
}

// Whether this differs from `before` only by new folders, and by one curator's credits and votes.
spec fn Woven.extends(self, before: Woven, curator: CuratorId) -> Bool {
  before.tree.folders.is_prefix_of(@tree.folders) and every site: Identity {
    every other: CuratorId {
      other == curator
        or (@directory.credits(site, other) == before.directory.credits(site, other)
          and @directory.vote(site, other) == before.directory.vote(site, other))
    }
  }
}

// The directory's folders that stand for one list's top level, and for each of its own folders.
data Placement { top: FolderId?, folders: List<FolderId?> = [] }

fn Placement.of_place(self, place: Place) -> FolderId? {
  if place is some(folder) { @folders[folder] } else { @top }
}

// Whether each place so far has the folder that `written` means by it.
spec fn Placement.is_right(
  self,
  tree: Tree,
  written: [blogroll.Folder],
  top: [Text],
  aliases: Aliases,
) -> Bool {
  has_folder(tree.folders, @top)
    and path_of(tree.folders, @top) == top
    and every at, id in @folders {
      has_folder(tree.folders, id)
        and path_of(tree.folders, id) == path_at(at, written, top, aliases)
    }
}

pub fn weave(index: Index, copies: [SavedCopy], aliases: Aliases) -> Woven {
  spec given = Sources { copies, aliases, pages: pages_by_feed(copies, own_lists(index)) }

  // A site's credits name everyone who lists it, or includes a list that does, and nobody else.
  claim every curator, own in own_lists(index) {
    every site: Identity {
      result.directory.credits(site, curator) == any list in 0..copies.size {
        is_reachable(copies, own, list) and has_site(copies[list].blogroll, site, given.pages)
      }
    }
  } by {
    credits_follow_includes(result, curator, own, lists_reached(copies, own), given)
  }

  // A feed that's given alone counts for a page just if more curators give that one than any other.
  claim every pairing: Pairing {
    (given.pages.get(pairing.feed)?.identity() == pairing.page)
      == is_most_given(copies, own_lists(index), pairing)
  }

  claim every curator: CuratorId { curator < index.curators.size or result.records(curator, []) }

  // Each curator's vote is for the first folder that those lists file the site in.
  claim every curator, own in own_lists(index) {
    result.records(curator, filings_from(lists_reached(copies, own).entry_list(), given))
  }

  claim result.is_whole()

  owns = own_lists(index)
  sources = Sources { copies, aliases, pages: pages_by_feed(copies, owns) }
  var woven = Woven { directory: Directory.new(), tree: Tree.new() }
  for curator, own in owns {
    invariant every done in 0..curator {
      woven.records(done, filings_from(lists_reached(copies, owns[done]).entry_list(), sources))
    }

    invariant every later: CuratorId { later < curator or woven.records(later, []) }

    woven.add_curator(curator, lists_reached(copies, own).entry_list(), sources)
  }

  woven
}

pub fn Woven.without(take self, blocks: Blocks) -> Woven {
  // No blocked address is left, as a site or as a feed.
  claim every _, site in result.directory.sites {
    not blocks.cover(site.link.page.identity())
      and not (site.link.feed is some(feed) and blocks.cover(feed.identity()))
  }

  // Nothing else changes.
  claim result.directory.is_left_of(@directory, blocks) and identical(result.tree, @tree)
  claim if @is_whole() { result.is_whole() }

  var kept = self
  kept.directory.remove_blocked(blocks)
  kept
}

fn Woven.add_curator(edit self, curator: CuratorId, reached: [Reached], sources: Sources) {
  proved require @records(curator, [])
  claim @records(curator, filings_from(reached, sources))
  claim @extends(old self, curator)

  var placements = Map<ListId, Placement>()
  for at, entry in reached {
    invariant @records(curator, filings_from(reached[..at], sources))
    invariant @extends(old self, curator)
    invariant are_right(placements, @tree, reached[..at], sources)

    contents = sources.copies[entry.key].blogroll
    top = if entry.value is some(via) { placements[via.list].of_place(via.place) } else { none }
    spec top_path = top_of(entry.key, reached[..at + 1], sources)
    prove reached[..at + 1][..at] == reached[..at]
    prove has_folder(@tree.folders, top) and path_of(@tree.folders, top) == top_path

    spec before = self
    spec so_far = filings_from(reached[..at], sources)
    placement = place_folders(edit @tree, contents.folders, top, sources.aliases)
    proof record_is_kept(before, self, curator, so_far)
    proof placements_are_kept(placements, before.tree, @tree, reached[..at], sources)

    spec tree = @tree
    spec filings = filings_in(contents, top_path, sources)
    for seen, listing in contents.listings {
      invariant @records(curator, so_far + filings[..seen])
      invariant @extends(old self, curator) and identical(@tree, tree)

      spec earlier = self
      link = with_page(listing.link, sources.pages)
      folder = placement.of_place(listing.place)
      prove filings[seen].site == link.page.identity()
      prove has_folder(@tree.folders, folder)
        and filings[seen].path == path_of(@tree.folders, folder)
      @directory.add(link, curator, folder)
      proof is_recorded(earlier, self, curator, so_far + filings[..seen], filings[seen], folder)
      prove so_far + filings[..seen + 1] == so_far + filings[..seen] + [filings[seen]]
    }

    placements[entry.key] = placement
  }
}

fn place_folders(
  edit tree: Tree,
  written: [blogroll.Folder],
  top: FolderId?,
  aliases: Aliases,
) -> Placement {
  proved require has_folder(tree.folders, top)
  claim result.is_right(tree, written, path_of((old tree).folders, top), aliases)
  claim (old tree).folders.is_prefix_of(tree.folders)

  spec top_path = path_of(tree.folders, top)
  var placement = Placement { top }
  for at, folder in written {
    invariant placement.folders.size == at and placement.is_right(tree, written, top_path, aliases)

    spec before = tree
    id = tree.enter(placement.of_place(folder.parent), folder.name, aliases)
    proof placement_is_kept(placement, before, tree, written, top_path, aliases)
    prove path_of(tree.folders, id) == path_at(at, written, top_path, aliases)
    placement.folders.push(id)
  }

  placement
}

fn is_feed_only(link: Link) -> Bool { link.feed?.identity() == link.page.identity() }

// A curator who gives only a feed means the site that most curators give that feed for.
fn with_page(link: Link, pages: Pages) -> Link {
  if is_feed_only(link) and pages.get(link.page.identity()) is some(page) {
    Link { ..link, page }
  } else {
    link
  }
}
