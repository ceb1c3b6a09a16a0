test "a patch holds only what changed" {
  patch = between("section 12 of the act", "section 12A of the act")
  expect patch.head == 10 and patch.middle == "A".bytes and patch.tail == 11
}

test "a patch that's read from a record rebuilds the page" (
  address: Address,
  before: List<u8>,
  after: List<u8>,
) {
  var record = List<u8>()
  put(edit record, address, between(before, after))
  var input = cursor.new(record)
  expect read(edit input) is some((found, patch))
    and found == address
    and patch.apply(before) == after
  expect input.is_at_end()

  var cut_short = cursor.new(record[..record.size - 1])
  expect read(edit cut_short) is none
}
