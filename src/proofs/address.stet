// Lemmas about the text of an address.
part of address

// Two addresses are never written alike.
pub proof fn text_tells_addresses_apart(a: Address, b: Address) {
  claim if a.spelled() == b.spelled() { a == b }

  if a.spelled() == b.spelled() {
    prove a.spelled()[4] == (if a.is_secure { 's' } else { ':' })
    prove b.spelled()[4] == (if b.is_secure { 's' } else { ':' })
    start = if a.is_secure { 8 } else { 7 }
    (after_a, after_b) = (a.path.bytes + a.query_part(), b.path.bytes + b.query_part())
    prove a.spelled()[start..] == a.authority() + after_a
    prove b.spelled()[start..] == b.authority() + after_b
    end_alike(a.authority(), after_a, b.authority(), after_b, '/')
    end_alike(a.path, a.query_part(), b.path, b.query_part(), '?')
    prove a.query == b.query by {
      if a.query is some(first) and b.query is some(second) {
        prove first.bytes == a.query_part()[1..] and second.bytes == b.query_part()[1..]
      }
    }

    authorities_differ(a, b)
  }
}

// Two parts that each end at the first `mark`, or at the end, are the same part.
proof fn end_alike(a: [u8], after_a: [u8], b: [u8], after_b: [u8], mark: u8) {
  require a + after_a == b + after_b, not a.has(mark), not b.has(mark)
  require (after_a.first() else mark) == mark, (after_b.first() else mark) == mark
  claim a == b and after_a == after_b

  if a.size < b.size { prove (a + after_a)[a.size] == b[a.size] }
  if b.size < a.size { prove (b + after_b)[b.size] == a[b.size] }
  prove a == (a + after_a)[..a.size] and b == (b + after_b)[..b.size]
  prove after_a == (a + after_a)[a.size..] and after_b == (b + after_b)[b.size..]
}

proof fn authorities_differ(a: Address, b: Address) {
  require a.authority() == b.authority()
  claim a.host == b.host and a.port == b.port

  port_is_last(a)
  port_is_last(b)
  if a.port is some(first) and b.port is some(second) {
    whole = a.authority()
    if a.host.size < b.host.size {
      prove whole[b.host.size] == signed_decimal(first)[b.host.size - a.host.size - 1]
    }

    if b.host.size < a.host.size {
      prove whole[a.host.size] == signed_decimal(second)[a.host.size - b.host.size - 1]
    }

    prove a.host.bytes == whole[..a.host.size] and b.host.bytes == whole[..b.host.size]
    prove signed_decimal(first) == whole[a.host.size + 1..]
      and signed_decimal(second) == whole[b.host.size + 1..]
    prove parsed_int(signed_decimal(first)) == first
      and parsed_int(signed_decimal(second)) == second
  }
}

proof fn port_is_last(address: Address) {
  claim (address.port is not none)
    == (address.authority().has(':') and address.authority().last() != ']')
}
