// The lemmas behind weave.stet's claims.
part of weave

proof fn record_is_kept(before: Woven, after: Woven, curator: CuratorId, filings: [Filing]) {
  require before.records(curator, filings), before.tree.folders.is_prefix_of(after.tree.folders)
  require every site: Identity {
    after.directory.credits(site, curator) == before.directory.credits(site, curator)
      and after.directory.vote(site, curator) == before.directory.vote(site, curator)
  }

  claim after.records(curator, filings)

  prove every site: Identity {
    path_of(after.tree.folders, before.directory.vote(site, curator)) == first_path(filings, site)
  } by {
    folders.path_is_kept(
      before.tree.folders,
      after.tree.folders,
      before.directory.vote(site, curator),
    )
  }
}

proof fn placement_is_kept(
  placement: Placement,
  before: Tree,
  after: Tree,
  written: [blogroll.Folder],
  top: [Text],
  aliases: Aliases,
) {
  require placement.is_right(before, written, top, aliases),
    before.folders.is_prefix_of(after.folders)
  claim placement.is_right(after, written, top, aliases)

  folders.path_is_kept(before.folders, after.folders, placement.top)
}

proof fn is_recorded(
  before: Woven,
  after: Woven,
  curator: CuratorId,
  so_far: [Filing],
  filing: Filing,
  folder: FolderId?,
) {
  require before.records(curator, so_far), identical(after.tree, before.tree)
  require has_folder(after.tree.folders, folder), filing.path == path_of(after.tree.folders, folder)
  require every site: Identity {
    had = before.directory.vote(site, curator)
    after.directory.credits(site, curator)
        == (before.directory.credits(site, curator) or site == filing.site)
      and after.directory.vote(site, curator)
        == if site == filing.site and had is none { folder } else { had }
  }

  claim after.records(curator, so_far + [filing])
}

proof fn credits_follow_includes(
  woven: Woven,
  curator: CuratorId,
  own: [ListId],
  reached: Map<ListId, Via?>,
  sources: Sources,
) {
  require every list: ListId { reached.has(list) == is_reachable(sources.copies, own, list) }
  require woven.records(curator, filings_from(reached.entry_list(), sources))
  claim every site: Identity {
    woven.directory.credits(site, curator) == any list in 0..sources.copies.size {
      is_reachable(sources.copies, own, list)
        and has_site(sources.copies[list].blogroll, site, sources.pages)
    }
  } by {
    sites_of_filings(reached.entry_list(), sources, site)
  }
}

proof fn sites_of_filings(reached: [Reached], sources: Sources, site: Identity) {
  claim filings_from(reached, sources).any(filing => filing.site == site) == reached.any(entry => {
    entry.key < sources.copies.size
      and has_site(sources.copies[entry.key].blogroll, site, sources.pages)
  })

  decreases reached.size

  if reached.last() is some(last) { sites_of_filings(reached[..reached.size - 1], sources, site) }
}

// Whether each list so far has the right placement.
spec fn are_right(
  placements: Map<ListId, Placement>,
  tree: Tree,
  reached: [Reached],
  sources: Sources,
) -> Bool {
  every list, placement in placements {
    sources.copies.get(list) is some(saved)
      and placement.is_right(
        tree,
        saved.blogroll.folders,
        top_of(list, reached, sources),
        sources.aliases,
      )
  }
}

proof fn placements_are_kept(
  placements: Map<ListId, Placement>,
  before: Tree,
  after: Tree,
  reached: [Reached],
  sources: Sources,
) {
  require are_right(placements, before, reached, sources),
    before.folders.is_prefix_of(after.folders)
  claim are_right(placements, after, reached, sources)

  prove every list, placement in placements {
    written = sources.copies[list].blogroll.folders
    placement.is_right(after, written, top_of(list, reached, sources), sources.aliases)
  }
}
