// Which lists each curator is credited for.
part proofs/reach

import ./blogroll { Place }
import ./index { CuratorId, Index, ListId }
import ./library { SavedCopy }

// The include through which a curator's list was first reached.
pub data Via { list: ListId, place: Place }

// Returns each curator's own lists.
pub fn own_lists(index: Index) -> List<List<ListId>> {
  claim result.size == index.curators.size
  claim every curator, lists in result {
    every list: ListId { lists.has(list) == is_own(index, curator, list) }
  }

  var own = List.filled(index.curators.size, List<ListId>())
  for list, saved in index.lists {
    for at, curator in saved.curators {
      invariant every each, lists in own {
        every other: ListId {
          lists.has(other)
            == ((other < list and is_own(index, each, other))
              or (other == list and saved.curators[..at].has(each)))
        }
      }

      own[curator].push(list)
    }
  }

  own
}

spec fn is_own(index: Index, curator: CuratorId, list: ListId) -> Bool {
  index.lists.get(list) is some(saved) and saved.curators.has(curator)
}

// Returns the lists that a curator is credited for: their own, and those that they include. A list
// that has a curator speaks only for that curator.
pub fn lists_credited(copies: [SavedCopy], own: [ListId]) -> List<ListId> {
  claim every list: ListId { result.has(list) == is_reachable(copies, own, list) }

  walk(copies, own, own).keys()
}

// Returns the same lists in the order that they count, each with the include that it goes under.
pub fn lists_reached(copies: [SavedCopy], own: [ListId]) -> Map<ListId, Via?> {
  // Circle or no circle, no included list is left out.
  claim every list in own { result.has(list) }
  claim every list, _ in result { are_followed(copies, own, list, result) }

  // Nobody is credited for another curator's list.
  claim every list, _ in result { may_credit(copies, own, list) }

  // Nor for a list that they never include.
  claim every list: ListId { result.has(list) == is_reachable(copies, own, list) }

  // Each list is their own, or comes after a list that really includes it.
  claim are_explained(copies, own, result.entry_list())

  // Only a circle can keep a list that they include out of every include's folder.
  claim if has_no_circle(copies, own) {
    every list, via in result { (via is not none) == is_included(copies, own, list) }
  }

  // Most curators include none of their own lists, and need no second walk.
  from_all = walk(copies, own, own)
  starts = outermost(copies, own, from_all.keys())
  if starts == own { from_all } else { walk(copies, own, starts) }
}

// Returns those of a curator's own lists that none of the `credited` ones includes.
fn outermost(copies: [SavedCopy], own: [ListId], credited: [ListId]) -> List<ListId> {
  proved require every list: ListId { credited.has(list) == is_reachable(copies, own, list) }
  claim every list: ListId {
    result.has(list) == (own.has(list) and not is_included(copies, own, list))
  }

  var left = Set.of(own)
  for done, from in credited {
    for seen, inclusion in copies[from].inclusions {
      invariant every list: ListId {
        left.has(list)
          == (own.has(list)
            and not credited[..done].any(earlier => includes(copies, earlier, list))
            and not copies[from].inclusions[..seen].any(earlier => earlier.list == list))
      }

      _ = left.swap_remove(inclusion.list)
    }
  }

  own.filter(list => left.has(list))
}

// Goes from `starts` through the lists that they include, nearest first. If that leaves some of
// `own` unreached, it goes on from the first of those.
fn walk(copies: [SavedCopy], own: [ListId], starts: [ListId]) -> Map<ListId, Via?> {
  proved require every list in starts { own.has(list) }
  claim every list in own { result.has(list) }
  claim every list, _ in result { are_followed(copies, own, list, result) }
  claim every list, _ in result { may_credit(copies, own, list) }
  claim every list: ListId { result.has(list) == is_reachable(copies, own, list) }
  claim are_explained(copies, own, result.entry_list())
  claim every list, via in result {
    via is none or any from, _ in result { includes(copies, from, list) }
  }

  claim if are_enough(copies, own, starts) {
    every list, via in result { via is not none or starts.has(list) }
  }

  own_set = Set.of(own)
  var reached = Map<ListId, Via?>(), done = 0, checked = 0
  for at, list in starts {
    invariant every earlier in starts[..at] { reached.has(earlier) }
    invariant every each, via in reached { via is none and starts.has(each) }
    invariant are_explained(copies, own, reached.entry_list())

    if not reached.has(list) { reached[list] = none }
  }

  while done < reached.size or checked < own.size {
    invariant done <= reached.size and checked <= own.size
    invariant every each in starts { reached.has(each) }
    invariant every each in own[..checked] { reached.has(each) }
    invariant every at in 0..done { are_followed(copies, own, reached.key_at(at), reached) }
    invariant are_explained(copies, own, reached.entry_list())
    invariant if are_enough(copies, own, starts) {
      every each, via in reached { via is not none or starts.has(each) }
    }

    if done == reached.size {
      proof only_circles_are_left(copies, own, starts, reached)
      if not reached.has(own[checked]) { reached[own[checked]] = none }
      checked += 1
      continue
    }

    list = copy reached.key_at(done)
    for seen, inclusion in copies[list].inclusions {
      invariant done < reached.size and reached.key_at(done) == list
      invariant every at in 0..done { are_followed(copies, own, reached.key_at(at), reached) }
      invariant every earlier in copies[list].inclusions[..seen] {
        reached.has(earlier.list) or not may_credit(copies, own, earlier.list)
      }

      if not reached.has(inclusion.list)
          and (not copies[inclusion.list].has_curator or own_set.has(inclusion.list)) {
        spec before = reached.entry_list()
        prove before[done].key == list
        reached[inclusion.list] = Via { list, place: inclusion.place }
        prove reached.entry_list()[..reached.size - 1] == before
        prove reached.entry_list().last() == MapEntry<ListId, Via?> {
          key: inclusion.list,
          value: Via { list, place: inclusion.place },
        }
      }
    }

    done += 1
  }

  proof reaches_exactly(copies, own, reached)
  reached
}

// Whether `list` is one of `own`, or some chain of includes leads from them to it.
pub spec fn is_reachable(copies: [SavedCopy], own: [ListId], list: ListId) -> Bool {
  any steps: Size { is_within(copies, own, list, steps) }
}

// A chain only goes into lists that have no curator.
spec fn is_within(copies: [SavedCopy], own: [ListId], list: ListId, steps: Size) -> Bool {
  decreases steps

  own.has(list)
    or (steps > 0 and has_no_curator(copies, list) and any from in 0..copies.size {
      copies[from].inclusions.any(inclusion => inclusion.list == list)
        and is_within(copies, own, from, steps - 1)
    })
}

// Whether any list that the curator is credited for includes `list`.
spec fn is_included(copies: [SavedCopy], own: [ListId], list: ListId) -> Bool {
  any from in 0..copies.size {
    is_reachable(copies, own, from) and includes(copies, from, list)
  }
}

spec fn includes(copies: [SavedCopy], from: ListId, list: ListId) -> Bool {
  from < copies.size and copies[from].inclusions.any(inclusion => inclusion.list == list)
}

// Whether the curator's lists can be given depths, so that each is deeper than any that includes
// it.
spec fn has_no_circle(copies: [SavedCopy], own: [ListId]) -> Bool {
  any depths: [Size] { are_depths(copies, own, depths) }
}

spec fn are_depths(copies: [SavedCopy], own: [ListId], depths: [Size]) -> Bool {
  depths.size == copies.size and every from in 0..copies.size {
    every list in 0..copies.size {
      if is_reachable(copies, own, from)
          and is_reachable(copies, own, list)
          and includes(copies, from, list) {
        depths[from] < depths[list]
      }
    }
  }
}

pub spec fn are_explained(
  copies: [SavedCopy],
  own: [ListId],
  reached: [MapEntry<ListId, Via?>],
) -> Bool {
  last = reached.last() else return true
  before = reached[..reached.size - 1]
  are_explained(copies, own, before)
    and if last.value is some(via) {
      may_credit(copies, own, last.key)
        and before.any(earlier => earlier.key == via.list)
        and via.list < copies.size
        and copies[via.list].inclusions.any(
          each => each.list == last.key and each.place == via.place
        )
    } else {
      own.has(last.key)
    }
}

spec fn has_no_curator(copies: [SavedCopy], list: ListId) -> Bool {
  list < copies.size and not copies[list].has_curator
}

spec fn may_credit(copies: [SavedCopy], own: [ListId], list: ListId) -> Bool {
  own.has(list) or has_no_curator(copies, list)
}

// Whether all that `list` includes is reached, apart from other curators' lists.
spec fn are_followed(
  copies: [SavedCopy],
  own: [ListId],
  list: ListId,
  reached: Map<ListId, Via?>,
) -> Bool {
  list < copies.size and every inclusion in copies[list].inclusions {
    reached.has(inclusion.list) or not may_credit(copies, own, inclusion.list)
  }
}
