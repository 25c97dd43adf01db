// Lemmas about the text of an address.
part of address

// Two addresses are never written alike.
pub proof fn text_tells_addresses_apart(a: Address, b: Address) {
  claim if a.spelled() == b.spelled() { a == b }

  if a.spelled() == b.spelled() {
    // The fifth byte settles the scheme, and the next slash after it ends the host and port.
    prove a.spelled()[4] == (if a.is_secure { 's' } else { ':' })
    (after_a, after_b) = (a.path.bytes + a.query_part(), b.path.bytes + b.query_part())
    end_alike(a.authority(), after_a, b.authority(), after_b, '/')
  }
}

// Two parts that each end at the first `mark`, or at the end, are the same part.
proof fn end_alike(a: [u8], after_a: [u8], b: [u8], after_b: [u8], mark: u8) {
  require a + after_a == b + after_b, not a.has(mark), not b.has(mark)
  require (after_a.first() else mark) == mark, (after_b.first() else mark) == mark
  claim a == b and after_a == after_b
}
