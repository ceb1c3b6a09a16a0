// Every block on the disk has the same frame, in little-endian order:
//
//   4 bytes   the CRC-32C of the block's address and of the rest of the frame
//   2 bytes   the payload's size
//   8 bytes   the log's epoch when the block was written
//   the rest  the payload, and then zeros that the CRC doesn't cover

import crc
import ../device { Address, BlockSize, Device }
import ./errors { StorageError }

pub const header_size = 14

pub data Block { epoch: u64, payload: List<u8> }

pub type Found = blank | unreadable | intact(Block)

// All that a disk holds at some moment. Only claims use it.
pub type Disk = Map<Address, List<u8>>

// Each read so far has returned what this disk holds.
pub spec fn was_read_from(disk: Disk) -> Bool {
  every Device.read(address) returned bytes { disk.get(address) == bytes }
}

// Each block that's been written so far is on this disk.
pub spec fn was_written_to(disk: Disk) -> Bool {
  every Device.write(address, bytes) returned _ { disk.get(address) == bytes }
}

pub spec fn found_on(disk: Disk, address: Address) -> Found {
  opaque
  if disk.get(address) is some(bytes) { unseal(address, bytes) } else { :blank }
}

pub spec fn is_on(disk: Disk, address: Address, epoch: u64, payload: [u8]) -> Bool {
  found_on(disk, address) is :intact(found) and found.epoch == epoch and found.payload == payload
}

pub fn load(address: Address) -> Found {
  claim every disk: Disk {
    if succeeds and was_read_from(disk) { result == found_on(disk, address) }
  }

  claim if fails { fails StorageError.disk_failed and Device.read failed _ }

  unseal(address, read_sealed(address) else return :blank)
}

// A frame can be intact in a block that has been read with the wrong size, so this tests both.
pub fn is_intact_with_size(address: Address, block_size: BlockSize) -> Bool {
  bytes = read_sealed(address) else return false
  bytes.size == block_size and unseal(address, bytes) is :intact(_)
}

fn read_sealed(address: Address) -> List<u8>? {
  Device.read(address) catch _ { fail StorageError.disk_failed }
}

pub fn store(address: Address, epoch: u64, payload: [u8], block_size: BlockSize) {
  require header_size + payload.size <= block_size

  claim every disk: Disk {
    if succeeds and was_written_to(disk) { is_on(disk, address, epoch, payload) }
  }

  proof a_block_reads_back(address, epoch, payload, block_size)
  Device.write(address, seal(address, epoch, payload, block_size))
}

pub fn seal(address: Address, epoch: u64, payload: [u8], block_size: BlockSize) -> List<u8> {
  require header_size + payload.size <= block_size

  var bytes = List<u8>()
  bytes.reserve_exact(block_size)
  bytes.put_le32(0)
  bytes.put_le16(u16(payload.size))
  bytes.put_le64(epoch)
  bytes.extend(payload)
  bytes.store_le32(0, checksum(address, bytes[4..]))
  bytes.grow_to(block_size, 0)
  bytes
}

fn unseal(address: Address, take bytes: List<u8>) -> Found {
  claim never panics

  if bytes.size < header_size { return :unreadable }
  end = header_size + Int(bytes.load_le16(4))
  if end > bytes.size or bytes.load_le32(0) != checksum(address, bytes[4..end]) {
    return :unreadable
  }

  epoch = bytes.load_le64(6)
  bytes.truncate(end)
  bytes.remove_range(0, header_size)
  :intact(Block { epoch, payload: bytes })
}

pub proof fn a_block_reads_back(address: Address, epoch: u64, payload: [u8], size: BlockSize) {
  require header_size + payload.size <= size

  claim unseal(address, seal(address, epoch, payload, size)) is :intact(found)
    and found.epoch == epoch
    and found.payload == payload
}

// Including the address catches a block that was written to the wrong place. The factor is from
// when there were four areas, so the watermark counts as having the same place as the second label.
// The editions have places above all the others.
fn checksum(address: Address, bytes: [u8]) -> u32 {
  first_place = if address.area == :editions { 1 << 62 } else { Int(address.area) }
  place = u64(first_place + address.index * 4)
  crc.crc32c(crc.crc32c(0, place.le_bytes()), bytes)
}
