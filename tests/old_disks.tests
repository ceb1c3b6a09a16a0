// Disks that each version of the package wrote. Don't regenerate their listings.

import codec
import statutes/device { Address, Area, BlockSize, Device }
import statutes/simulated_disk { SimulatedDisk }

// Each line has a block's area, its index and its bytes, without the zeros at the end. The disk has
// proxies, a long text and free pages, and its log has a repeal and a move.
pub const format_1: [u8] = embed "format_1.txt"

// This disk's log has one amendment, and a checkpoint has written the first of its pages.
pub const format_2: [u8] = embed "format_2.txt"

// This one has five editions, a long text from a rewording, and free pages that the editions need.
// Its log has another rewording.
pub const format_3: [u8] = embed "format_3.txt"

// This one has blocks of 4,096 bytes. Its log has the statutes A, B and C, and edition 1 has A.
pub const format_3_large_blocks: [u8] = embed "format_3_large_blocks.txt"

// This one has two editions. The first has lost a page, whose block has been used again.
pub const format_4: [u8] = embed "format_4.txt"

pub fn disk_from(listing: [u8], block_size: BlockSize = 256) -> SimulatedDisk? {
  var disk = SimulatedDisk.new(block_size)
  for line in (try listing.utf8()).lines() {
    words = line.words().list()
    address = Address { area: try Area.from_name(words[0]), index: try words[1].to_int() }
    var block = try codec.from_base64(words[2])
    if block.size > block_size { return none }
    block.grow_to(block_size, 0)
    with Device = edit disk { Device.write(address, block) }
  }

  disk
}

pub fn format_1_disk() -> SimulatedDisk { disk_from(format_1) else panic("the listing is valid") }

pub fn earlier_disks() -> List<SimulatedDisk> {
  [(format_1, 256), (format_2, 256), (format_3, 256), (format_3_large_blocks, 4096)].map(
    ((listing, block_size)) => disk_from(listing, block_size) else panic("the listing is valid")
  )
}
