// Which lists each curator is credited for.
part proofs/reach

import ./blogroll { Place }
import ./index { CuratorId, Index, ListId }
import ./library { SavedCopy }

// The include through which a curator's list was first reached.
pub data Via { list: ListId, place: Place }

// Returns each curator's own lists.
pub fn own_lists(index: Index) -> List<List<ListId>> {
  claim result.size == index.curators.size
  claim every curator, lists in result {
    every list: ListId { lists.has(list) == is_own(index, curator, list) }
  }

  var own = List.filled(index.curators.size, List<ListId>())
  for list, saved in index.lists {
    for at, curator in saved.curators {
      invariant every each, lists in own {
        every other: ListId {
          lists.has(other)
            == ((other < list and is_own(index, each, other))
              or (other == list and saved.curators[..at].has(each)))
        }
      }

      own[curator].push(list)
    }
  }

  own
}

spec fn is_own(index: Index, curator: CuratorId, list: ListId) -> Bool {
  index.lists.get(list) is some(saved) and saved.curators.has(curator)
}

// Returns the lists that a curator is credited for: their own, and then those that they include,
// nearest first. A list that has a curator speaks only for that curator.
pub fn lists_reached(copies: [SavedCopy], own: [ListId]) -> Map<ListId, Via?> {
  // Circle or no circle, no included list is left out.
  claim every list in own { result.has(list) }
  claim every list, _ in result { are_followed(copies, list, result) }

  // Nobody is credited for another curator's list.
  claim every list, _ in result { own.has(list) or has_no_curator(copies, list) }

  // Nor for a list that they never include.
  claim every list: ListId { result.has(list) == is_reachable(copies, own, list) }

  // Each list is their own, or comes after a list that really includes it.
  claim are_explained(copies, own, result.entry_list())

  // Only a circle can keep a list that they include out of every include's folder.
  claim if has_no_circle(copies, own) {
    every list, via in result { (via is not none) == is_included(copies, own, list) }
  }

  var reached = Map<ListId, Via?>(), done = 0
  for at, list in own {
    invariant every earlier in own[..at] { reached.has(earlier) }
    invariant are_explained(copies, own, reached.entry_list())

    if not reached.has(list) { reached[list] = none }
  }

  while done < reached.size {
    list = copy reached.key_at(done)
    for seen, inclusion in copies[list].inclusions {
      invariant every each in own { reached.has(each) }
      invariant done < reached.size and reached.key_at(done) == list
      invariant every at in 0..done { are_followed(copies, reached.key_at(at), reached) }
      invariant every earlier in copies[list].inclusions[..seen] {
        reached.has(earlier.list) or not has_no_curator(copies, earlier.list)
      }

      if not copies[inclusion.list].has_curator and not reached.has(inclusion.list) {
        spec before = reached.entry_list()
        prove before[done].key == list
        reached[inclusion.list] = Via { list, place: inclusion.place }
        prove reached.entry_list()[..reached.size - 1] == before
        prove reached.entry_list().last() == MapEntry<ListId, Via?> {
          key: inclusion.list,
          value: Via { list, place: inclusion.place },
        }
      }
    }

    done += 1
  }

  proof reaches_exactly(copies, own, reached)
  reached
}

// Whether `list` is one of `own`, or some chain of includes leads from them to it.
pub spec fn is_reachable(copies: [SavedCopy], own: [ListId], list: ListId) -> Bool {
  any steps: Size { is_within(copies, own, list, steps) }
}

// A chain only goes into lists that have no curator.
spec fn is_within(copies: [SavedCopy], own: [ListId], list: ListId, steps: Size) -> Bool {
  decreases steps

  own.has(list)
    or (steps > 0 and has_no_curator(copies, list) and any from in 0..copies.size {
      copies[from].inclusions.any(inclusion => inclusion.list == list)
        and is_within(copies, own, from, steps - 1)
    })
}

// Whether any list that the curator is credited for includes `list`.
spec fn is_included(copies: [SavedCopy], own: [ListId], list: ListId) -> Bool {
  any from in 0..copies.size {
    is_reachable(copies, own, from) and includes(copies, from, list)
  }
}

spec fn includes(copies: [SavedCopy], from: ListId, list: ListId) -> Bool {
  from < copies.size and copies[from].inclusions.any(inclusion => inclusion.list == list)
}

// Whether the curator's lists can be given depths, so that each is deeper than any that includes
// it.
spec fn has_no_circle(copies: [SavedCopy], own: [ListId]) -> Bool {
  any depths: [Size] { are_depths(copies, own, depths) }
}

spec fn are_depths(copies: [SavedCopy], own: [ListId], depths: [Size]) -> Bool {
  depths.size == copies.size and every from in 0..copies.size {
    every list in 0..copies.size {
      if is_reachable(copies, own, from)
          and is_reachable(copies, own, list)
          and includes(copies, from, list) {
        depths[from] < depths[list]
      }
    }
  }
}

pub spec fn are_explained(
  copies: [SavedCopy],
  own: [ListId],
  reached: [MapEntry<ListId, Via?>],
) -> Bool {
  last = reached.last() else return true
  before = reached[..reached.size - 1]
  are_explained(copies, own, before)
    and if last.value is some(via) {
      not own.has(last.key)
        and has_no_curator(copies, last.key)
        and before.any(earlier => earlier.key == via.list)
        and via.list < copies.size
        and copies[via.list].inclusions.any(
          each => each.list == last.key and each.place == via.place
        )
    } else {
      own.has(last.key)
    }
}

spec fn has_no_curator(copies: [SavedCopy], list: ListId) -> Bool {
  list < copies.size and not copies[list].has_curator
}

// Whether all that `list` includes is reached, apart from lists that have a curator.
spec fn are_followed(copies: [SavedCopy], list: ListId, reached: Map<ListId, Via?>) -> Bool {
  list < copies.size and every inclusion in copies[list].inclusions {
    reached.has(inclusion.list) or not has_no_curator(copies, inclusion.list)
  }
}
