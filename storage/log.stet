// A write-ahead log, whose records are each wholly present or wholly absent after a power cut.
//
// The log is emptied by starting a new epoch. Blocks 0 and 1 have the labels that name it, which
// are in log/labels.stet. Records follow, each in blocks of its own. No block is written twice in
// an epoch, so a torn write can't harm an earlier record. log/watermark.stet tells a torn last
// record from a rotten one, where that matters.
//
// A record block's payload has the index of its record's first block (8 bytes), whether it's the
// record's last block (1 byte), and then its share of the record.

import ../device { Address, BlockSize, Device }
import ./block { Disk, found_on, was_read_from, was_written_to }
import ./errors { StorageError }

part log/labels
part log/watermark
part proofs/log

const first_record_index = 2
const record_header_size = 9

// The epoch is 0 for a disk that has never had a label.
pub type Log {
  block_size: BlockSize,
  pub readonly epoch: u64,
  next_index: Size,

  // Those that have been read or appended in this epoch, oldest first.
  pub readonly records: ProofOnly<List<Record>> = proof_only([]),
}

fn address_of(index: Size) -> Address { Address { area: :log, index } }

// A record, and the index that follows its last block.
pub spec data Record { bytes: List<u8>, end: Int }

// What the blocks from `index` on hold of the record that starts at `first`, if none is missing.
spec fn record_on(disk: Disk, epoch: u64, first: Int, index: Int) -> Record? {
  decreases Size.largest() + 1 - index

  claim if result is some(record) { index < record.end <= Size.largest() + 1 }

  if not 0 <= index <= Size.largest() { return none }
  :intact(found) = found_on(disk, address_of(index)) else return none
  if found.epoch != epoch or found.payload.size < 9 or found.payload.le_i64(0) != first {
    return none
  }

  if found.payload[8] == 1 { return Record { bytes: found.payload[9..], end: index + 1 } }
  rest = try record_on(disk, epoch, first, index + 1)
  Record { bytes: found.payload[9..] + rest.bytes, end: rest.end }
}

// The whole record that this disk has where the log has got to.
pub spec fn Log.next_record_on(self, disk: Disk) -> Record? {
  record_on(disk, @epoch, @next_index, @next_index)
}

// Where the record after the first `count` begins.
spec fn Log.index_after(self, count: Int) -> Int {
  if 0 < count <= @records.size { @records[count - 1].end } else { first_record_index }
}

// Whether this disk has the log's records, one after another.
pub spec fn Log.is_on(self, disk: Disk) -> Bool {
  @next_index == @index_after(@records.size) and every i, record in @records {
    record_on(disk, @epoch, @index_after(i), @index_after(i)) == record
  }
}

// Finds the start of the log. There may be part of a record after the ones that `read_record`
// returns, so the caller has to start a new epoch before it appends anything.
pub fn Log.open() -> Log fails StorageError {
  claim before Device.read(_) { Device.sync returned _ }
  claim if succeeds { result.size() == 0 and result.records == [] }
  claim every disk: Disk {
    if succeeds and was_read_from(disk) {
      result.epoch == max(label_on(disk, 0), label_on(disk, 1))
    }
  }

  // It writes nothing, and only succeeds if neither label gives another block size.
  claim Device.write never called
  claim every disk: Disk {
    if succeeds and was_read_from(disk) {
      every index in 0..2 {
        if block_size_on(disk, index) is some(size) { Device.block_size returned size }
      }
    }
  }

  // If only the program stopped, some of what's about to be read could still be lost.
  Device.sync() catch _ { fail StorageError.disk_failed }

  block_size = Device.block_size()
  epoch = max(checked_epoch(address_of(0), block_size), checked_epoch(address_of(1), block_size))

  // A new disk can have a torn first label, but nothing else.
  if epoch == no_epoch
      and [0, first_record_index].any(index => block.load(address_of(index)) is not :blank) {
    fail StorageError.damaged(label_address(1))
  }

  Log { block_size, epoch, next_index: first_record_index }
}

// Returns none at the end of the log.
pub fn Log.read_record(edit self) -> List<u8>? {
  // A record that's whole on the disk is returned, unless the disk fails. Nothing else is.
  claim every disk: Disk {
    if was_read_from(disk) {
      if (old self).next_record_on(disk) is some(whole) {
        if succeeds {
          result == whole.bytes and @next_index == whole.end
        } else {
          Device.read failed _
        }
      } else {
        fails or (result is none and @next_index == old @next_index)
      }
    }
  }

  claim every disk: Disk {
    if succeeds and was_read_from(disk) and result is none { @reaches_watermark_on(disk) }
  }

  claim @epoch == old @epoch
  claim if succeeds {
    @records
      == old @records
        + if result is some(bytes) { [Record { bytes, end: @next_index }] } else { [] }
  }

  var record = List<u8>(), index = @next_index, first_unreadable: Size? = none
  loop {
    invariant every disk: Disk {
      if was_read_from(disk) {
        if first_unreadable is none {
          @next_record_on(disk) == prefixed(record, record_on(disk, @epoch, @next_index, index))
        } else {
          @next_record_on(disk) is none
        }
      }
    }

    match block.load(address_of(index)) {
      :blank => break
      :unreadable => first_unreadable = first_unreadable else index
      :intact(found) => {
        if found.epoch < @epoch { break }
        if found.epoch > @epoch { fail StorageError.damaged(label_address(found.epoch)) }

        // A later record is only begun once this one is synced, so no power cut explains this.
        if found.payload.le_i64(0) != @next_index {
          fail StorageError.damaged(address_of(first_unreadable else index))
        }

        record.extend(found.payload[record_header_size..])
        if found.payload[8] == 1 and first_unreadable is none {
          @next_index = index + 1
          @records = proof_only(@records + [Record { bytes: record, end: @next_index }])
          return record
        }
      }
    }

    index += 1
  }

  if @next_index < @watermark() {
    fail StorageError.damaged(address_of(first_unreadable else index))
  }

  none
}

// The number of blocks that this epoch's records take.
pub fn Log.size(self) -> Int { @next_index - first_record_index }

// Once this returns, the record survives any power cut. If it fails, the log mustn't be used again.
pub fn Log.append(edit self, record: [u8]) fails StorageError {
  require not record.is_empty()

  claim if succeeds { Device.write returned _ }
  claim if succeeds {
    after Device.write(_, _) returned _ { Device.sync returned _ }
  }

  claim before Device.write(address, _) {
    address.area == :log and address.index >= old @next_index
  }

  claim if fails { fails StorageError.in_doubt }

  // Each write has a block of its own, and a disk that has them all has just this record there.
  claim before Device.write(address, _) {
    address.index == old @next_index + Device.write.calls.size
  }

  claim every disk: Disk {
    if succeeds and was_written_to(disk) {
      (old self).next_record_on(disk) == Record { bytes: record, end: @next_index }
    }
  }

  claim @epoch == old @epoch
  claim if succeeds {
    @records == old @records + [Record { bytes: record, end: @next_index }]
  }

  claim every disk: Disk {
    if succeeds and (old self).is_on(disk) and was_written_to(disk) { @is_on(disk) }
  }

  first_index = @next_index
  share = @block_size - block.header_size - record_header_size
  var payload = List<u8>()
  var start = 0
  while start < record.size {
    invariant every disk: Disk {
      if was_written_to(disk) {
        (old self).next_record_on(disk)
          == if start < record.size {
            prefixed(record[..start], record_on(disk, @epoch, first_index, @next_index))
          } else {
            some(Record { bytes: record, end: @next_index })
          }
      }
    }

    end = min(start + share, record.size)
    payload.clear()
    payload.put_le_i64(first_index)
    payload.push(u8(end == record.size))
    payload.extend(record[start..end])

    block.store(address_of(@next_index), @epoch, payload, @block_size) catch _ {
      fail StorageError.in_doubt
    }

    @next_index += 1
    start = end
  }

  Device.sync() catch _ { fail StorageError.in_doubt }
  @records = proof_only(@records + [Record { bytes: record, end: @next_index }])
}

// Recovery reads back the records that were appended, whole and in order. It may lack some from the
// end, but none of the first `synced`. `written` is the disk as it would be if every append had
// finished, and `found` is what a power cut has left.
pub proof fn recovery_reads_what_was_appended(
  writer: Log,
  written: Disk,
  synced: Size,
  reader: Log,
  found: Disk,
) {
  require writer.is_on(written), writer.next_record_on(written) is none
  require reader.is_on(found), reader.next_record_on(found) is none, reader.epoch == writer.epoch
  require synced <= writer.records.size
  require survives(written, found, writer.epoch, writer.index_after(synced))

  claim reader.records.is_prefix_of(writer.records) and reader.records.size >= synced

  agree(
    writer,
    written,
    reader,
    found,
    writer.index_after(synced),
    min(reader.records.size, writer.records.size),
  )
  if reader.records.size > writer.records.size {
    is_as_written(
      written,
      found,
      writer.epoch,
      writer.index_after(synced),
      writer.next_index,
      writer.next_index,
    )
  }

  if reader.records.size < synced {
    ascends(writer, written, reader.records.size + 1, synced)
    is_kept(
      written,
      found,
      writer.epoch,
      writer.index_after(synced),
      reader.next_index,
      reader.next_index,
    )
  }
}

// However many record blocks have rotted, recovery either fails or has each record that the
// watermark covers. It can't stop at a point before the one that the pages' own blocks have
// reached.
pub proof fn recovery_has_what_the_watermark_covers(
  writer: Log,
  written: Disk,
  covered: Size,
  reader: Log,
  found: Disk,
) {
  require writer.is_on(written), covered <= writer.records.size
  require watermark_on(found, writer.epoch) == writer.index_after(covered)
  require survives(written, found, writer.epoch, first_record_index)
  require reader.is_on(found), reader.reaches_watermark_on(found), reader.epoch == writer.epoch

  claim writer.records[..covered].is_prefix_of(reader.records)

  agree(writer, written, reader, found, first_record_index, min(reader.records.size, covered))
  if reader.records.size < covered { ascends(writer, written, reader.records.size + 1, covered) }
}

// The record blocks before `end` are as they were written. Each later one is too, or else it isn't
// an intact block of this epoch.
spec fn survives(written: Disk, found: Disk, epoch: u64, end: Int) -> Bool {
  every index: Size {
    index < first_record_index
      or found_on(found, address_of(index)) == found_on(written, address_of(index))
      or (index >= end
        and not (found_on(found, address_of(index)) is :intact(other) and other.epoch == epoch))
  }
}
