// A write-ahead log, whose records are each wholly present or wholly absent after a power cut.
//
// The log is emptied by starting a new epoch. Blocks 0 and 1 take turns to hold the label that
// names the current epoch, so a torn label leaves the previous one. Records follow, each in blocks
// of its own. No block is written twice in an epoch, so a torn write can't harm an earlier record.
//
// A record block's payload has the index of its record's first block (8 bytes), whether it's the
// record's last block (1 byte), and then its share of the record.

import ../device { Address, BlockSize, Device }
import ./block
import ./errors { StorageError }

const label_text = "statutes, format 1"
const first_record_index = 2
const record_header_size = 9

// The epoch is 0 for a disk that has never had a label.
pub type Log { block_size: BlockSize, pub readonly epoch: u64, next_index: Size }

fn address_of(index: Size) -> Address { Address { area: :log, index } }

fn label_address(epoch: u64) -> Address { address_of(Int(epoch % 2)) }

// Passes each complete record to `replay`, oldest first. There may be part of another after them,
// so the caller has to start a new epoch before it appends anything.
pub fn Log.recover(replay: fn([u8]) fails StorageError) -> Log fails StorageError {
  // If only the program stopped, some of what's about to be read could still be lost.
  Device.sync() catch _ { fail StorageError.disk_failed }

  epoch = max(labeled_epoch(address_of(0)), labeled_epoch(address_of(1)))

  // A new disk can have a torn first label, but nothing else.
  if epoch == 0
      and [0, first_record_index].any(index => block.load(address_of(index)) is not :blank) {
    fail StorageError.damaged(label_address(1))
  }

  var log = Log { block_size: Device.block_size(), epoch, next_index: first_record_index }
  while log.read_record() is some(record) { replay(record) }
  log
}

// Returns 0 if there's no label at this address.
fn labeled_epoch(address: Address) -> u64 {
  :intact(label) = block.load(address) else return 0
  if label.payload != label_text.bytes { fail StorageError.damaged(address) }
  label.epoch
}

// Returns none at the end of the log.
fn Log.read_record(edit self) -> List<u8>? {
  var record = List<u8>(), index = @next_index, first_unreadable: Size? = none
  loop {
    match block.load(address_of(index)) {
      :blank => return none
      :unreadable => first_unreadable = first_unreadable else index
      :intact(found) => {
        if found.epoch < @epoch { return none }
        if found.epoch > @epoch { fail StorageError.damaged(label_address(found.epoch)) }

        // A later record is only begun once this one is synced, so no power cut explains this.
        if found.payload.le_i64(0) != @next_index {
          fail StorageError.damaged(address_of(first_unreadable else index))
        }

        record.extend(found.payload[record_header_size..])
        if found.payload[8] == 1 and first_unreadable is none {
          @next_index = index + 1
          return record
        }
      }
    }

    index += 1
  }
}

// The number of blocks that this epoch's records take.
pub fn Log.size(self) -> Int { @next_index - first_record_index }

// Once this returns, the record survives any power cut. If it fails, the log mustn't be used again.
pub fn Log.append(edit self, record: [u8]) fails StorageError {
  require not record.is_empty()

  claim if succeeds { Device.write returned _ }
  claim if succeeds {
    after Device.write(_, _) returned _ { Device.sync returned _ }
  }

  claim before Device.write(address, _) {
    address.area == :log and address.index >= old @next_index
  }

  claim if fails { fails StorageError.in_doubt }

  first_index = @next_index
  share = @block_size - block.header_size - record_header_size
  var payload = List<u8>()
  for start in 0..record.size by share {
    end = min(start + share, record.size)
    payload.clear()
    payload.put_le_i64(first_index)
    payload.push(u8(end == record.size))
    payload.extend(record[start..end])

    address = address_of(@next_index)
    Device.write(address, block.seal(address, @epoch, payload, @block_size)) catch _ {
      fail StorageError.in_doubt
    }

    @next_index += 1
  }

  Device.sync() catch _ { fail StorageError.in_doubt }
}

// Forgets every record. If it fails, the log mustn't be used again.
pub fn Log.start_epoch(edit self) fails StorageError {
  // What the caller has written in place of the records has to be safe before they're gone.
  claim before Device.write(_, _) { Device.sync returned _ }

  // The current label is left alone, in case the new one is torn.
  claim before Device.write(address, _) {
    address.area == :log and address.index < 2 and address.index != Int(old @epoch % 2)
  }

  claim if succeeds { @epoch == old @epoch + 1 and Device.write returned _ }
  claim if succeeds {
    after Device.write(_, _) returned _ { Device.sync returned _ }
  }

  address = label_address(@epoch + 1)
  {
    Device.sync()
    Device.write(address, block.seal(address, @epoch + 1, label_text, @block_size))
    Device.sync()
  } catch _ {
    fail StorageError.disk_failed
  }

  @epoch += 1
  @next_index = first_record_index
}

// Fails if someone else has started an epoch, since recovery would ignore this log's records.
pub fn Log.check_is_current(self) fails StorageError {
  if labeled_epoch(label_address(@epoch + 1)) > @epoch { fail StorageError.superseded }
}
