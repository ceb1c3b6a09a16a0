// The disk that a store is kept on. simulated_disk.stet provides one.

pub module

// The smallest block has room for a few nodes. The largest keeps a fragment's sizes within 16 bits,
// even while it has overflowed.
pub type BlockSize = Int where 256 <= it <= 16_384

// A disk has six areas, each of which grows as a file would. The watermark has only one block.
//
// Their order is part of the format on disk, so a new one has to go last. An area's position is in
// each block's checksum (storage/block.stet), in the log's records (storage/patch.stet) and in the
// keys of the editions' index (storage/editions.stet), which have room for eight areas.
pub type Area = log | fragments | homes | parents | watermark | editions

// Tells a disk apart from every other that the program uses. It isn't stored on the disk.
pub type DiskId = distinct Int

pub data Address { area: Area, index: Size }

// The disk didn't carry out a request. A write that fails may still have changed its block.
pub data DeviceFailed {}

DeviceFailed is Shown {
  fn text(self) -> Text { "the disk failed" }
}

// Until `sync` succeeds, a power cut may leave anything at all in a block that has been written.
// It has to leave every other block alone.
pub port Device {
  // A Store asks this before it uses the disk, so it should be quick. Every provider of one disk
  // has to give the same answer for as long as a Store is open on it, even after a power cut.
  id() -> DiskId

  // This has to be the size that the disk was written with.
  block_size() -> BlockSize

  // Returns what was last written to a block, or none if nothing ever was.
  read(address: Address) -> List<u8>? fails DeviceFailed

  write(address: Address, take block: List<u8>) fails DeviceFailed

  // Makes all that `read` would return safe from a power cut.
  sync() fails DeviceFailed
}
