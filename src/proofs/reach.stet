// The lemmas behind reach.stet's claims.
part of reach

proof fn reaches_exactly(copies: [SavedCopy], own: [ListId], reached: Map<ListId, Via?>) {
  require every list in own { reached.has(list) }
  require every list, _ in reached { are_followed(copies, own, list, reached) }
  require are_explained(copies, own, reached.entry_list())
  claim every list: ListId { reached.has(list) == is_reachable(copies, own, list) }

  have_chains(copies, own, reached.entry_list(), reached.size)
  prove every list: ListId {
    every steps: Size {
      if is_within(copies, own, list, steps) { reached.has(list) }
    }
  } by {
    chain_is_followed(copies, own, reached, list, steps)
  }
}

proof fn have_chains(
  copies: [SavedCopy],
  own: [ListId],
  reached: [MapEntry<ListId, Via?>],
  steps: Size,
) {
  require are_explained(copies, own, reached), reached.size <= steps
  claim every entry in reached { is_within(copies, own, entry.key, steps) }
  decreases reached.size

  if reached.size > 0 {
    have_chains(copies, own, reached[..reached.size - 1], steps)
    have_chains(copies, own, reached[..reached.size - 1], steps - 1)
  }
}

proof fn chain_is_followed(
  copies: [SavedCopy],
  own: [ListId],
  reached: Map<ListId, Via?>,
  list: ListId,
  steps: Size,
) {
  require every each in own { reached.has(each) }
  require every each, _ in reached { are_followed(copies, own, each, reached) }
  claim if is_within(copies, own, list, steps) { reached.has(list) }
  decreases steps

  if steps > 0 {
    prove every from in 0..copies.size {
      if is_within(copies, own, from, steps - 1) { reached.has(from) }
    } by {
      chain_is_followed(copies, own, reached, from, steps - 1)
    }
  }
}

// Whether a walk from `starts` is sure to reach all of a curator's lists.
spec fn are_enough(copies: [SavedCopy], own: [ListId], starts: [ListId]) -> Bool {
  has_no_circle(copies, own) and every list in own {
    list < copies.size and (starts.has(list) or is_included(copies, own, list))
  }
}

proof fn only_circles_are_left(
  copies: [SavedCopy],
  own: [ListId],
  starts: [ListId],
  reached: Map<ListId, Via?>,
) {
  require every each in starts { reached.has(each) }
  require every each, _ in reached { are_followed(copies, own, each, reached) }
  claim every list in own {
    if are_enough(copies, own, starts) { reached.has(list) }
  }

  prove every depths: [Size] {
    every list in own {
      if are_depths(copies, own, depths) and are_enough(copies, own, starts) { reached.has(list) }
    }
  } by {
    is_reached_from_above(copies, own, starts, reached, depths, list)
  }
}

proof fn is_reached_from_above(
  copies: [SavedCopy],
  own: [ListId],
  starts: [ListId],
  reached: Map<ListId, Via?>,
  depths: [Size],
  list: ListId,
) {
  require every each in starts { reached.has(each) }
  require every each, _ in reached { are_followed(copies, own, each, reached) }
  require are_depths(copies, own, depths), are_enough(copies, own, starts)
  require list < copies.size, is_reachable(copies, own, list)
  claim reached.has(list)
  decreases depths.get(list) else 0

  if starts.has(list) { return }
  prove may_credit(copies, own, list) and is_included(copies, own, list)
  prove every from in 0..copies.size {
    if is_reachable(copies, own, from) and includes(copies, from, list) { reached.has(from) }
  } by {
    is_reached_from_above(copies, own, starts, reached, depths, from)
  }
}
