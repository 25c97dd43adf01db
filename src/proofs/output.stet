// The lemmas behind output.stet's claims.
part of output

proof fn addresses_differ(seeded: [Address], addresses: [Text]) {
  require addresses.size == seeded.size
  require every at, text in addresses { text.bytes == seeded[at].spelled() }
  require every a in 0..seeded.size {
    every b in 0..seeded.size { a == b or seeded[a].identity() != seeded[b].identity() }
  }

  claim every text in addresses { addresses.count_of(text) == 1 }

  prove every a in 0..addresses.size {
    every b in 0..addresses.size { a == b or addresses[a] != addresses[b] }
  } by {
    address.text_tells_addresses_apart(seeded[a], seeded[b])
  }
}

proof fn one_more_line(before: [u8], line: [u8], after: [u8], lines: [[u8]]) {
  require before.parts('\n') == lines + [""], not line.has('\n'), after == before + line + ['\n']
  require before.is_empty() or before.last() == '\n'
  claim after.parts('\n') == lines + [line] + [""]

  if not before.is_empty() {
    earlier = before[..before.size - 1]
    prove before == earlier + ['\n'] + "" and after == earlier + ['\n'] + (line + ['\n'] + "")
  }
}

proof fn is_on_one_line(addresses: [Text], lines: [Text], wanted: [u8]) {
  require every text in addresses { addresses.count_of(text) == 1 }
  require is_permutation(lines, addresses), addresses.any(each => each.bytes == wanted)
  claim lines.map(each => each.bytes).count_of(wanted) == 1
}

proof fn is_only_line(seeded: [Address], addresses: [Text], lines: [Text], wanted: Address) {
  require addresses.size == seeded.size, is_permutation(lines, addresses)
  require every at, text in addresses { text.bytes == seeded[at].spelled() }
  claim if lines.map(each => each.bytes).has(wanted.spelled()) { seeded.has(wanted) }

  prove every seed in seeded {
    if seed.spelled() == wanted.spelled() { seed == wanted }
  } by {
    address.text_tells_addresses_apart(seed, wanted)
  }
}
