import random

// A branch whose own entry has this size.
fn branch(size: Int, inside: [u8] = []) -> List<u8> {
  var bytes = copy fragment.entry(:node, :clause, 1, "x".repeat(size - 14)).bytes.value
  bytes.extend(inside)
  bytes.store_le16(0, u16(bytes.size))
  bytes
}

fn content_of(take bytes: List<u8>) -> Fragment {
  expect fragment.is_well_formed(bytes)
  fragment.in_page(Frozen.of(bytes))
}

test "siblings are parted near the middle, or late if they're being appended to" {
  bytes = branch(20).repeat(21)
  expect choose(content_of(bytes), 400, false) == :beside(200)
  expect choose(content_of(bytes), 400, true) == :beside(320)
}

test "a large section stays whole if its siblings can be parted from it" {
  section = branch(20, branch(20).repeat(14))
  expect choose(content_of(section + branch(20).repeat(6)), 400, false) == :beside(300)
}

test "a lone part gives up its sections together" {
  sections = branch(20, branch(20).repeat(3)).repeat(5)
  bytes = branch(20, branch(20) + branch(20, sections))
  expect choose(content_of(bytes), 400, false) == :below(Run { owner: 40, start: 60, end: 460 })
}

test "a chain is cut in the middle" {
  var bytes = List<u8>()
  for _ in 0..21 { bytes = branch(20, bytes) }
  expect choose(content_of(bytes), 400, false) == :below(Run { owner: 200, start: 220, end: 420 })
}

test "any fragment has a cut that's worth a page" (seed: Int, is_appending: Bool) {
  var rng = random.new(seed), bytes = List<u8>()
  while bytes.size <= 400 {
    size = [14, 20, 60, 100][rng.below(4)]
    bytes = match rng.below(3) {
      0 => branch(size, bytes)
      1 => branch(size) + bytes
      else => bytes + branch(size)
    }
  }

  match choose(content_of(bytes), 400, is_appending) {
    :beside(at) =>
      expect content_of(bytes).siblings(at).owner is none and 100 <= at <= bytes.size - 100
    :below(run) => {
      expect run.owner is some(owner) and run == content_of(bytes).children(owner)
      expect run.size() >= 100
    }
  }
}
