fn node(number: Int, inside: [u8] = []) -> List<u8> {
  var bytes = entry(:node, :clause, number, "n{number}")
  bytes.extend(inside)
  bytes.store_le16(0, u16(bytes.size))
  bytes
}

fn sample() -> List<u8> { node(1, node(2, node(3)) + node(4, proxy(2))) + node(5) }

test "the layout, worked by hand" {
  expect entry(:node, :section, 258, "Hi") == [16, 0, 16, 0, 1, 3, 2, 1, 0, 0, 0, 0, 0, 0, 'H', 'i']
  expect proxy(258) == [9, 0, 9, 0, 0, 2, 1, 0, 0]
}

test "an id and a page number aren't mistaken for each other" {
  bytes = sample()
  expect find_id(bytes, 2) == 16 and find_proxy(bytes, 2) == 64
  expect find_id(bytes, 6) is none and find_proxy(bytes, 3) is none
  expect text(bytes, 16) == "n2".bytes and kind(bytes, 16) == :clause
}

test "an entry's siblings and branch are found" {
  bytes = sample()
  expect siblings(bytes, 48) == Run { owner: 0, start: 16, end: 73 }
  expect branch(bytes, 16) == Run { owner: 0, start: 16, end: 48 }
  expect siblings(bytes, 73) == top(bytes)
}

test "the owner tells apart the gaps that share an offset" {
  for (owner, expected) in [
    (some(32), node(1, node(2, node(3, node(9))) + node(4, proxy(2))) + node(5)),
    (some(16), node(1, node(2, node(3) + node(9)) + node(4, proxy(2))) + node(5)),
    (some(0), node(1, node(2, node(3)) + node(9) + node(4, proxy(2))) + node(5)),
  ] {
    var bytes = sample()
    splice(edit bytes, Run { owner, start: 48, end: 48 }, node(9))
    expect bytes == expected
  }
}

test "a branch is replaced by a proxy, and removed" {
  var bytes = sample()
  splice(edit bytes, branch(bytes, 16), proxy(7))
  expect bytes == node(1, concat([proxy(7), node(4, proxy(2))])) + node(5)
  splice(edit bytes, branch(bytes, 0), [])
  expect bytes == node(5)
}
