// Who recommended one site, and the vote on its folder.
import ./folders { FolderId }
import ./index { CuratorId }

// Each curator has one entry, in the order that they came. It's none while they've only listed the
// site outside any folder.
pub type Ballot { pub readonly votes: Map<CuratorId, FolderId?> = Map() }

pub fn Ballot.new() -> Ballot {
  claim result.votes.is_empty()

  Ballot {}
}

// How many curators filed the site in `folder`.
pub spec fn Ballot.support(self, folder: FolderId) -> Int {
  @votes.values().count(vote => vote == folder)
}

pub fn Ballot.record(edit self, curator: CuratorId, folder: FolderId?) {
  // The curator is credited, and their vote is for the first folder that they name.
  claim @votes.has(curator)
  claim if (old @votes).get(curator) is some(some(first)) {
    @votes[curator] == first
  } else {
    @votes[curator] == folder
  }

  claim every other: CuratorId {
    other == curator or @votes.get(other) == (old @votes).get(other)
  }

  // Listing a site again can't sway the vote.
  claim if (old @votes).get(curator) is some(some(_)) {
    every any_folder: FolderId { @support(any_folder) == (old self).support(any_folder) }
  }

  edit vote = @votes.get_or_insert(curator, none)
  if vote is none { vote = folder }
}

// Returns none if nobody filed the site. A tie goes to the folder of the earliest curator.
pub fn Ballot.winner(self) -> FolderId? {
  claim (result is none) == @votes.values().all(vote => vote is none)
  claim if result is some(chosen) {
    @support(chosen) > 0 and every other: FolderId { @support(other) <= @support(chosen) }
  }

  votes = @votes.values()
  var counts = Map<FolderId, Int>()
  for at, vote in votes {
    invariant every folder: FolderId {
      (counts.get(folder) else 0) == votes[..at].count(each => each == folder)
    }

    invariant every _, count in counts { count > 0 }

    if vote is some(folder) { counts.increment(folder) }
  }

  counts.entry_list().min_by(entry => -entry.value)?.key
}
