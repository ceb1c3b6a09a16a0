fn joined(branches: [Fragment]) -> Fragment {
  Fragment { bytes: Frozen.of(branches.flat_map(branch => copy branch.bytes.value)) }
}

fn node(number: Int, children: [Fragment] = []) -> Fragment {
  var bytes = copy entry(:node, :clause, number, "n{number}").bytes.value
  bytes.extend(joined(children).bytes.value)
  bytes.store_le16(0, u16(bytes.size))
  Fragment { bytes: Frozen.of(bytes) }
}

// The nodes are at the offsets 0, 16, 32, 48 and 73, and the proxy is at 64.
fn sample(first_branch: Fragment = node(2, [node(3)])) -> Fragment {
  joined([node(1, [first_branch, node(4, [proxy(2)])]), node(5)])
}

fn spliced(content: Fragment, run: Run, branches: Fragment) -> Fragment {
  var bytes = copy content.bytes.value
  splice(edit bytes, run, branches)
  expect is_well_formed(bytes)
  Fragment { bytes: Frozen.of(bytes) }
}

test "the layout, worked by hand" {
  expect entry(:node, :section, 258, "Hi").bytes.value
    == [16, 0, 16, 0, 1, 3, 2, 1, 0, 0, 0, 0, 0, 0, 'H', 'i']
  expect proxy(258).bytes.value == [9, 0, 9, 0, 0, 2, 1, 0, 0]
}

test "an id and a page number aren't mistaken for each other" {
  content = sample()
  expect content.find_id(2) == 16 and content.find_proxy(2) == 64
  expect content.find_id(6) is none and content.find_proxy(3) is none
  expect content.text(16) == "n2".bytes and content.kind(16) == :clause
}

test "an entry's siblings and branch are found" {
  content = sample()
  expect content.siblings(48) == Run { owner: 0, start: 16, end: 73 }
  expect content.branch(16) == Run { owner: 0, start: 16, end: 48 }
  expect content.siblings(73) == content.top()
}

test "the owner tells apart the gaps that share an offset" {
  for (owner, expected) in [
    (32, node(2, [node(3, [node(9)])])),
    (16, node(2, [node(3), node(9)])),
    (0, joined([node(2, [node(3)]), node(9)])),
  ] {
    expect spliced(sample(), Run { owner, start: 48, end: 48 }, node(9)) == sample(expected)
  }
}

test "a branch is replaced by a proxy, and removed" {
  content = spliced(sample(), sample().branch(16), proxy(7))
  expect content == sample(proxy(7))
  expect spliced(content, content.branch(0), empty()) == node(5)
}

test "bytes that aren't whole branches are refused" {
  expect is_well_formed(sample().bytes.value) and is_well_formed([])
  expect not is_well_formed([0]) and not is_well_formed("t") and not is_well_formed("I\0")
  expect not is_well_formed(List.filled(20, u8(0)))
  for size in 1..73 { expect not is_well_formed(sample().bytes.value[..size]) }
}

test "if a damaged fragment is accepted, all of it can be read" {
  for offset in 0..sample().size() {
    for byte in [u8(0), 1, 5, 9, 14, 16, 25, 32, 57, 255] {
      var bytes = copy sample().bytes.value
      bytes[offset] = byte
      if not is_well_formed(bytes) { continue }

      content = in_page(Frozen.of(bytes))
      var at = 0
      while at < content.size() {
        expect content.branch_end(at) <= content.siblings(at).end
        if content.role(at) != :proxy { _ = (content.kind(at), content.id(at), content.text(at)) }
        at = content.entry_end(at)
      }
    }
  }
}
