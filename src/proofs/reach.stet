// The lemmas behind reach.stet's claims.
part of reach

proof fn reaches_exactly(copies: [SavedCopy], own: [ListId], reached: Map<ListId, Via?>) {
  require every list in own { reached.has(list) }
  require every list, _ in reached { are_followed(copies, list, reached) }
  require are_explained(copies, own, reached.entry_list())
  claim every list: ListId { reached.has(list) == is_reachable(copies, own, list) }

  have_chains(copies, own, reached.entry_list(), reached.size)
  prove every list: ListId {
    every steps: Size {
      if is_within(copies, own, list, steps) { reached.has(list) }
    }
  } by {
    chain_is_followed(copies, own, reached, list, steps)
  }
}

proof fn have_chains(
  copies: [SavedCopy],
  own: [ListId],
  reached: [MapEntry<ListId, Via?>],
  steps: Size,
) {
  require are_explained(copies, own, reached), reached.size <= steps
  claim every entry in reached { is_within(copies, own, entry.key, steps) }
  decreases reached.size

  if reached.size > 0 {
    have_chains(copies, own, reached[..reached.size - 1], steps)
    have_chains(copies, own, reached[..reached.size - 1], steps - 1)
  }
}

proof fn chain_is_followed(
  copies: [SavedCopy],
  own: [ListId],
  reached: Map<ListId, Via?>,
  list: ListId,
  steps: Size,
) {
  require every each in own { reached.has(each) }
  require every each, _ in reached { are_followed(copies, each, reached) }
  claim if is_within(copies, own, list, steps) { reached.has(list) }
  decreases steps

  if steps > 0 {
    prove every from in 0..copies.size {
      if is_within(copies, own, from, steps - 1) { reached.has(from) }
    } by {
      chain_is_followed(copies, own, reached, from, steps - 1)
    }
  }
}
