import ../device { Area }

const here = Address { area: :fragments, index: 7 }

type Payload = List<u8> where it.size <= 256 - header_size

test "a block reads back as it was written" (address: Address, epoch: u64, payload: Payload) {
  bytes = seal(address, epoch, payload, 256)
  expect bytes.size == 256
  expect unseal(address, bytes) == :intact(Block { epoch, payload })
}

test "any flipped bit in a full block is noticed" {
  sealed = seal(here, 3, List.filled_by(256 - header_size, i => u8(i)), 256)
  for bit in 0..256 * 8 {
    var bytes = copy sealed
    bytes[bit / 8] ^= u8(1) << (bit % 8)
    expect unseal(here, bytes) == :unreadable
  }
}

test "a block in the wrong place, or one of zeros, is unreadable" {
  sealed = seal(here, 3, "text", 256)
  expect unseal(Address { ..here, index: 8 }, sealed) == :unreadable
  expect unseal(Address { ..here, area: :homes }, sealed) == :unreadable
  expect unseal(Address { area: :log, index: 0 }, List.filled(256, u8(0))) == :unreadable
}

test "a block of the editions doesn't pass for a nearby block of any area" {
  kept = Address { area: :editions, index: 7 }
  other = Address { area: each(Area.all), index: each(5..10) }
  expect (unseal(other, seal(kept, 3, "text", 256)) == :unreadable) == (other != kept)
}
