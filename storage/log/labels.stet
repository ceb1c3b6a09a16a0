// Blocks 0 and 1 of the log take turns to hold the label that names the current epoch, so a torn
// label leaves the previous one.
//
// A label's payload is a text that names the format, and then the disk's block size (2 bytes).
// Block 0 is in the same place whatever size it's read with, so a wrong one is noticed there.
// Formats 1 to 3 had only the text.

part of log

const label_text = "statutes, format 4"

const earlier_label_texts: List<Text> = [
  "statutes, format 1", "statutes, format 2", "statutes, format 3",
]

// It's lower than any that a label names.
const no_epoch: u64 = 0

// The block size is none in the earlier formats.
data Label { epoch: u64, block_size: u16? }

fn label_address(epoch: u64) -> Address { address_of(Int(epoch % 2)) }

// The epoch that the label in this block names, or 0 if it has none.
spec fn label_on(disk: Disk, index: Size) -> u64 {
  if found_on(disk, address_of(index)) is :intact(label) { label.epoch } else { 0 }
}

// The block size that the label in this block gives, if it's in today's format.
spec fn block_size_on(disk: Disk, index: Size) -> u16? {
  :intact(label) = found_on(disk, address_of(index)) else return none
  if label.payload.starts_with(label_text) { label.payload.le16(label_text.size) } else { none }
}

fn label_payload(block_size: BlockSize) -> List<u8> {
  concat([label_text, u16(block_size).le_bytes()])
}

// Returns none if the block is blank or unreadable, and fails if it's in an unknown format.
fn read_label(address: Address) -> Label? {
  :intact(found) = block.load(address) else return none
  if earlier_label_texts.any(text => found.payload == text.bytes) {
    return Label { epoch: found.epoch, block_size: none }
  }

  stated = found.payload.strip_prefix(label_text)?.le16(0) else fail StorageError.damaged(address)
  Label { epoch: found.epoch, block_size: stated }
}

// Fails if the label's disk was written with another size. If the label doesn't say, finding that
// out reads up to three blocks.
fn Label.check_block_size(self, block_size: BlockSize) {
  is_own_size = if @block_size is some(stated) {
    stated == block_size
  } else {
    probe_for(block_size)
  }

  if not is_own_size { fail StorageError.wrong_block_size }
}

// Whether the disk has an intact block of this size. With a wrong size, only the first block of
// an area can be found. With the right one, power cuts leave at least one of the last two of these,
// since the root's page is only written while the log has a record.
fn probe_for(block_size: BlockSize) -> Bool {
  witnesses = [
    address_of(1),
    address_of(first_record_index),
    Address { area: :fragments, index: 1 },
  ]
  witnesses.any(address => block.is_intact_with_size(address, block_size))
}

// The epoch of the label at this address, or `no_epoch` if it can't be read. It fails for a label
// whose format is unknown, or whose disk has another block size.
fn checked_epoch(address: Address, block_size: BlockSize) -> u64 {
  label = read_label(address) else return no_epoch
  label.check_block_size(block_size)
  label.epoch
}

// Forgets every record. If it fails, the log mustn't be used again.
pub fn Log.start_epoch(edit self) fails StorageError {
  // What the caller has written in place of the records has to be safe before they're gone.
  claim before Device.write(_, _) { Device.sync returned _ }

  // The current label is left alone, in case the new one is torn.
  claim before Device.write(address, _) {
    address.area == :log and address.index < 2 and address.index != Int(old @epoch % 2)
  }

  claim if succeeds { @epoch == old @epoch + 1 and Device.write returned _ }
  claim if succeeds {
    after Device.write(_, _) returned _ { Device.sync returned _ }
  }

  claim every disk: Disk {
    if succeeds and was_written_to(disk) { label_on(disk, Int(@epoch % 2)) == @epoch }
  }

  claim if succeeds { @size() == 0 and @records == [] }

  label = label_payload(@block_size)
  {
    Device.sync()
    block.store(label_address(@epoch + 1), @epoch + 1, label, @block_size)
    Device.sync()
  } catch _ {
    fail StorageError.disk_failed
  }

  @epoch += 1
  @next_index = first_record_index
  @records = proof_only([])
}

// Fails if someone else has started an epoch, since recovery would ignore this log's records. It
// also fails if the other label can't be read, since that may be where they started it.
pub fn Log.check_is_current(self) fails StorageError {
  // It only succeeds if the disk still has a label from before this log's time.
  claim every disk: Disk {
    if succeeds and was_read_from(disk) {
      any index in 0..2 { 0 < label_on(disk, index) < @epoch }
    }
  }

  // An empty log has no record to show its epoch, so that has to be the one that recovery would
  // find.
  claim every disk: Disk {
    if succeeds and was_read_from(disk) and @size() == 0 {
      max(label_on(disk, 0), label_on(disk, 1)) == @epoch
    }
  }

  other_address = label_address(@epoch + 1)
  other = checked_epoch(other_address, @block_size)
  if other == no_epoch { fail StorageError.damaged(other_address) }
  if other >= @epoch { fail StorageError.superseded }

  // Once there's a record, carrying on is safer, since the next checkpoint writes a good label.
  own_address = label_address(@epoch)
  if @size() == 0 and checked_epoch(own_address, @block_size) != @epoch {
    fail StorageError.damaged(own_address)
  }
}

// Fails if either label can't be read. Even this log's own would stop commits after a checkpoint.
pub fn Log.check_labels(self) fails StorageError {
  for address in [address_of(0), address_of(1)] {
    if checked_epoch(address, @block_size) == no_epoch { fail StorageError.damaged(address) }
  }
}
