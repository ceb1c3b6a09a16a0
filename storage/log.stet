// A write-ahead log, whose records are each wholly present or wholly absent after a power cut.
//
// The log is emptied by starting a new epoch. Blocks 0 and 1 take turns to hold the label that
// names the current epoch, so a torn label leaves the previous one. Records follow, each in blocks
// of its own. No block is written twice in an epoch, so a torn write can't harm an earlier record.
//
// A label's payload is a text that names the format, and then the disk's block size (2 bytes).
// Block 0 is in the same place whatever size it's read with, so a wrong one is noticed there.
// Formats 1 to 3 had only the text.
//
// A record block's payload has the index of its record's first block (8 bytes), whether it's the
// record's last block (1 byte), and then its share of the record.
//
// A last record that has rotted looks like one that a power cut tore, and is dropped. That's only
// safe while none of its pages is in its own block. So before any is, the watermark records how far
// the log reaches, and recovery refuses a log that ends sooner. It's a block with the log's epoch,
// whose payload is the index that follows the last record (8 bytes). Format 1 had no watermark, and
// was otherwise the same.

import ../device { Address, BlockSize, Device }
import ./block { Disk, found_on, was_read_from, was_written_to }
import ./errors { StorageError }

part proofs/log

const label_text = "statutes, format 4"

const earlier_label_texts: List<Text> = [
  "statutes, format 1", "statutes, format 2", "statutes, format 3",
]

const watermark_address = Address { area: :watermark, index: 0 }
const first_record_index = 2
const record_header_size = 9

// The epoch is 0 for a disk that has never had a label.
pub type Log {
  block_size: BlockSize,
  pub readonly epoch: u64,
  next_index: Size,

  // Those that have been read or appended in this epoch, oldest first.
  pub readonly records: ProofOnly<List<Record>> = proof_only([]),
}

fn address_of(index: Size) -> Address { Address { area: :log, index } }

fn label_address(epoch: u64) -> Address { address_of(Int(epoch % 2)) }

// The epoch that the label in this block names, or 0 if it has none.
spec fn label_on(disk: Disk, index: Size) -> u64 {
  if found_on(disk, address_of(index)) is :intact(label) { label.epoch } else { 0 }
}

// The block size that the label in this block gives, if it's in today's format.
spec fn block_size_on(disk: Disk, index: Size) -> u16? {
  :intact(label) = found_on(disk, address_of(index)) else return none
  if label.payload.starts_with(label_text) { label.payload.le16(label_text.size) } else { none }
}

// The index that this disk's watermark says an epoch's records reach.
spec fn watermark_on(disk: Disk, epoch: u64) -> Int {
  if found_on(disk, watermark_address) is :intact(found)
      and found.epoch == epoch
      and found.payload.le_i64(0) is some(end) {
    end
  } else {
    first_record_index
  }
}

// A record, and the index that follows its last block.
pub spec data Record { bytes: List<u8>, end: Int }

// What the blocks from `index` on hold of the record that starts at `first`, if none is missing.
spec fn record_on(disk: Disk, epoch: u64, first: Int, index: Int) -> Record? {
  decreases Size.largest() + 1 - index

  claim if result is some(record) { index < record.end <= Size.largest() + 1 }

  if not 0 <= index <= Size.largest() { return none }
  :intact(found) = found_on(disk, address_of(index)) else return none
  if found.epoch != epoch or found.payload.size < 9 or found.payload.le_i64(0) != first {
    return none
  }

  if found.payload[8] == 1 { return Record { bytes: found.payload[9..], end: index + 1 } }
  rest = try record_on(disk, epoch, first, index + 1)
  Record { bytes: found.payload[9..] + rest.bytes, end: rest.end }
}

// The whole record that this disk has where the log has got to.
pub spec fn Log.next_record_on(self, disk: Disk) -> Record? {
  record_on(disk, @epoch, @next_index, @next_index)
}

// Where the record after the first `count` begins.
spec fn Log.index_after(self, count: Int) -> Int {
  if 0 < count <= @records.size { @records[count - 1].end } else { first_record_index }
}

// Whether this disk has the log's records, one after another.
pub spec fn Log.is_on(self, disk: Disk) -> Bool {
  @next_index == @index_after(@records.size) and every i, record in @records {
    record_on(disk, @epoch, @index_after(i), @index_after(i)) == record
  }
}

// Whether the log has every record that this disk's watermark covers.
pub spec fn Log.reaches_watermark_on(self, disk: Disk) -> Bool {
  @next_index >= watermark_on(disk, @epoch)
}

// Finds the start of the log. There may be part of a record after the ones that `read_record`
// returns, so the caller has to start a new epoch before it appends anything.
pub fn Log.open() -> Log fails StorageError {
  claim before Device.read(_) { Device.sync returned _ }
  claim if succeeds { result.size() == 0 and result.records == [] }
  claim every disk: Disk {
    if succeeds and was_read_from(disk) {
      result.epoch == max(label_on(disk, 0), label_on(disk, 1))
    }
  }

  // It writes nothing, and only succeeds if neither label gives another block size.
  claim Device.write never called
  claim every disk: Disk {
    if succeeds and was_read_from(disk) {
      every index in 0..2 {
        if block_size_on(disk, index) is some(size) { Device.block_size returned size }
      }
    }
  }

  // If only the program stopped, some of what's about to be read could still be lost.
  Device.sync() catch _ { fail StorageError.disk_failed }

  block_size = Device.block_size()
  epoch = max(labeled_epoch(address_of(0), block_size), labeled_epoch(address_of(1), block_size))

  // A new disk can have a torn first label, but nothing else.
  if epoch == 0
      and [0, first_record_index].any(index => block.load(address_of(index)) is not :blank) {
    fail StorageError.damaged(label_address(1))
  }

  Log { block_size, epoch, next_index: first_record_index }
}

// Returns 0 if there's no label at this address.
fn labeled_epoch(address: Address, block_size: BlockSize) -> u64 {
  :intact(label) = block.load(address) else return 0
  is_own_size = if earlier_label_texts.any(text => label.payload == text.bytes) {
    has_blocks_of(block_size)
  } else {
    stated = label.payload.strip_prefix(label_text)?.le16(0) else fail StorageError.damaged(address)
    stated == block_size
  }

  if not is_own_size { fail StorageError.wrong_block_size }
  label.epoch
}

// Tests a disk whose label doesn't give its block size. With a wrong size, only the first block of
// an area can be found. With the right one, power cuts leave at least one of the last two of these,
// since the root's page is only written while the log has a record.
fn has_blocks_of(block_size: BlockSize) -> Bool {
  witnesses = [
    address_of(1),
    address_of(first_record_index),
    Address { area: :fragments, index: 1 },
  ]
  witnesses.any(address => block.is_intact_with_size(address, block_size))
}

// Returns none at the end of the log.
pub fn Log.read_record(edit self) -> List<u8>? {
  // A record that's whole on the disk is returned, unless the disk fails. Nothing else is.
  claim every disk: Disk {
    if was_read_from(disk) {
      if (old self).next_record_on(disk) is some(whole) {
        if succeeds {
          result == whole.bytes and @next_index == whole.end
        } else {
          Device.read failed _
        }
      } else {
        fails or (result is none and @next_index == old @next_index)
      }
    }
  }

  claim every disk: Disk {
    if succeeds and was_read_from(disk) and result is none { @reaches_watermark_on(disk) }
  }

  claim @epoch == old @epoch
  claim if succeeds {
    @records
      == old @records
        + if result is some(bytes) { [Record { bytes, end: @next_index }] } else { [] }
  }

  var record = List<u8>(), index = @next_index, first_unreadable: Size? = none
  loop {
    invariant every disk: Disk {
      if was_read_from(disk) {
        if first_unreadable is none {
          @next_record_on(disk) == prefixed(record, record_on(disk, @epoch, @next_index, index))
        } else {
          @next_record_on(disk) is none
        }
      }
    }

    match block.load(address_of(index)) {
      :blank => break
      :unreadable => first_unreadable = first_unreadable else index
      :intact(found) => {
        if found.epoch < @epoch { break }
        if found.epoch > @epoch { fail StorageError.damaged(label_address(found.epoch)) }

        // A later record is only begun once this one is synced, so no power cut explains this.
        if found.payload.le_i64(0) != @next_index {
          fail StorageError.damaged(address_of(first_unreadable else index))
        }

        record.extend(found.payload[record_header_size..])
        if found.payload[8] == 1 and first_unreadable is none {
          @next_index = index + 1
          @records = proof_only(@records + [Record { bytes: record, end: @next_index }])
          return record
        }
      }
    }

    index += 1
  }

  if @next_index < @watermark() {
    fail StorageError.damaged(address_of(first_unreadable else index))
  }

  none
}

// The index that this epoch's records are known to reach.
fn Log.watermark(self) -> Int {
  :intact(found) = block.load(watermark_address) else return first_record_index
  if found.epoch < @epoch { return first_record_index }
  if found.epoch > @epoch { fail StorageError.damaged(label_address(found.epoch)) }
  found.payload.le_i64(0) else fail StorageError.damaged(watermark_address)
}

// Whether the watermark covers every record, as it always does if there are none.
pub fn Log.is_watermarked(self) -> Bool {
  claim every disk: Disk {
    if succeeds and was_read_from(disk) { result == (watermark_on(disk, @epoch) >= @next_index) }
  }

  @watermark() >= @next_index
}

// Makes the watermark cover every record. The caller has to sync it.
pub fn Log.write_watermark(self) {
  claim if succeeds { Device.write returned _ }
  claim every disk: Disk {
    if succeeds and was_written_to(disk) { watermark_on(disk, @epoch) == @next_index }
  }

  var payload = List<u8>()
  payload.put_le_i64(@next_index)
  block.store(watermark_address, @epoch, payload, @block_size)
}

// The number of blocks that this epoch's records take.
pub fn Log.size(self) -> Int { @next_index - first_record_index }

// Once this returns, the record survives any power cut. If it fails, the log mustn't be used again.
pub fn Log.append(edit self, record: [u8]) fails StorageError {
  require not record.is_empty()

  claim if succeeds { Device.write returned _ }
  claim if succeeds {
    after Device.write(_, _) returned _ { Device.sync returned _ }
  }

  claim before Device.write(address, _) {
    address.area == :log and address.index >= old @next_index
  }

  claim if fails { fails StorageError.in_doubt }

  // Each write has a block of its own, and a disk that has them all has just this record there.
  claim before Device.write(address, _) {
    address.index == old @next_index + Device.write.calls.size
  }

  claim every disk: Disk {
    if succeeds and was_written_to(disk) {
      (old self).next_record_on(disk) == Record { bytes: record, end: @next_index }
    }
  }

  claim @epoch == old @epoch
  claim if succeeds {
    @records == old @records + [Record { bytes: record, end: @next_index }]
  }

  claim every disk: Disk {
    if succeeds and (old self).is_on(disk) and was_written_to(disk) { @is_on(disk) }
  }

  first_index = @next_index
  share = @block_size - block.header_size - record_header_size
  var payload = List<u8>()
  var start = 0
  while start < record.size {
    invariant every disk: Disk {
      if was_written_to(disk) {
        (old self).next_record_on(disk)
          == if start < record.size {
            prefixed(record[..start], record_on(disk, @epoch, first_index, @next_index))
          } else {
            some(Record { bytes: record, end: @next_index })
          }
      }
    }

    end = min(start + share, record.size)
    payload.clear()
    payload.put_le_i64(first_index)
    payload.push(u8(end == record.size))
    payload.extend(record[start..end])

    block.store(address_of(@next_index), @epoch, payload, @block_size) catch _ {
      fail StorageError.in_doubt
    }

    @next_index += 1
    start = end
  }

  Device.sync() catch _ { fail StorageError.in_doubt }
  @records = proof_only(@records + [Record { bytes: record, end: @next_index }])
}

// Forgets every record. If it fails, the log mustn't be used again.
pub fn Log.start_epoch(edit self) fails StorageError {
  // What the caller has written in place of the records has to be safe before they're gone.
  claim before Device.write(_, _) { Device.sync returned _ }

  // The current label is left alone, in case the new one is torn.
  claim before Device.write(address, _) {
    address.area == :log and address.index < 2 and address.index != Int(old @epoch % 2)
  }

  claim if succeeds { @epoch == old @epoch + 1 and Device.write returned _ }
  claim if succeeds {
    after Device.write(_, _) returned _ { Device.sync returned _ }
  }

  claim every disk: Disk {
    if succeeds and was_written_to(disk) { label_on(disk, Int(@epoch % 2)) == @epoch }
  }

  claim if succeeds { @size() == 0 and @records == [] }

  label = concat([label_text, u16(@block_size).le_bytes()])
  {
    Device.sync()
    block.store(label_address(@epoch + 1), @epoch + 1, label, @block_size)
    Device.sync()
  } catch _ {
    fail StorageError.disk_failed
  }

  @epoch += 1
  @next_index = first_record_index
  @records = proof_only([])
}

// Fails if someone else has started an epoch, since recovery would ignore this log's records. It
// also fails if the other label can't be read, since that may be where they started it.
pub fn Log.check_is_current(self) fails StorageError {
  // It only succeeds if the disk still has a label from before this log's time.
  claim every disk: Disk {
    if succeeds and was_read_from(disk) {
      any index in 0..2 { 0 < label_on(disk, index) < @epoch }
    }
  }

  // An empty log has no record to show its epoch, so that has to be the one that recovery would
  // find.
  claim every disk: Disk {
    if succeeds and was_read_from(disk) and @size() == 0 {
      max(label_on(disk, 0), label_on(disk, 1)) == @epoch
    }
  }

  other_address = label_address(@epoch + 1)
  other = labeled_epoch(other_address, @block_size)
  if other == 0 { fail StorageError.damaged(other_address) }
  if other >= @epoch { fail StorageError.superseded }

  // Once there's a record, carrying on is safer, since the next checkpoint writes a good label.
  own_address = label_address(@epoch)
  if @size() == 0 and labeled_epoch(own_address, @block_size) != @epoch {
    fail StorageError.damaged(own_address)
  }
}

// Fails if either label can't be read. Even this log's own would stop commits after a checkpoint.
pub fn Log.check_labels(self) fails StorageError {
  for address in [address_of(0), address_of(1)] {
    if labeled_epoch(address, @block_size) == 0 { fail StorageError.damaged(address) }
  }
}

// Recovery reads back the records that were appended, whole and in order. It may lack some from the
// end, but none of the first `synced`. `written` is the disk as it would be if every append had
// finished, and `found` is what a power cut has left.
pub proof fn recovery_reads_what_was_appended(
  writer: Log,
  written: Disk,
  synced: Size,
  reader: Log,
  found: Disk,
) {
  require writer.is_on(written), writer.next_record_on(written) is none
  require reader.is_on(found), reader.next_record_on(found) is none, reader.epoch == writer.epoch
  require synced <= writer.records.size
  require survives(written, found, writer.epoch, writer.index_after(synced))

  claim reader.records.is_prefix_of(writer.records) and reader.records.size >= synced

  agree(
    writer,
    written,
    reader,
    found,
    writer.index_after(synced),
    min(reader.records.size, writer.records.size),
  )
  if reader.records.size > writer.records.size {
    is_as_written(
      written,
      found,
      writer.epoch,
      writer.index_after(synced),
      writer.next_index,
      writer.next_index,
    )
  }

  if reader.records.size < synced {
    ascends(writer, written, reader.records.size + 1, synced)
    is_kept(
      written,
      found,
      writer.epoch,
      writer.index_after(synced),
      reader.next_index,
      reader.next_index,
    )
  }
}

// However many record blocks have rotted, recovery either fails or has each record that the
// watermark covers. It can't stop at a point before the one that the pages' own blocks have
// reached.
pub proof fn recovery_has_what_the_watermark_covers(
  writer: Log,
  written: Disk,
  covered: Size,
  reader: Log,
  found: Disk,
) {
  require writer.is_on(written), covered <= writer.records.size
  require watermark_on(found, writer.epoch) == writer.index_after(covered)
  require survives(written, found, writer.epoch, first_record_index)
  require reader.is_on(found), reader.reaches_watermark_on(found), reader.epoch == writer.epoch

  claim writer.records[..covered].is_prefix_of(reader.records)

  agree(writer, written, reader, found, first_record_index, min(reader.records.size, covered))
  if reader.records.size < covered { ascends(writer, written, reader.records.size + 1, covered) }
}

// The record blocks before `end` are as they were written. Each later one is too, or else it isn't
// an intact block of this epoch.
spec fn survives(written: Disk, found: Disk, epoch: u64, end: Int) -> Bool {
  every index: Size {
    index < first_record_index
      or found_on(found, address_of(index)) == found_on(written, address_of(index))
      or (index >= end
        and not (found_on(found, address_of(index)) is :intact(other) and other.epoch == epoch))
  }
}
