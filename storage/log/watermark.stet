// A last record that has rotted looks like one that a power cut tore, and is dropped. That's only
// safe while none of its pages is in its own block. So before any is, the watermark records how far
// the log reaches, and recovery refuses a log that ends sooner. It's a block with the log's epoch,
// whose payload is the index that follows the last record (8 bytes). Format 1 had no watermark, and
// was otherwise the same as format 2.

part of log

const watermark_address = Address { area: :watermark, index: 0 }

// The index that this disk's watermark says an epoch's records reach.
spec fn watermark_on(disk: Disk, epoch: u64) -> Int {
  if found_on(disk, watermark_address) is :intact(found)
      and found.epoch == epoch
      and found.payload.le_i64(0) is some(end) {
    end
  } else {
    first_record_index
  }
}

// Whether the log has every record that this disk's watermark covers.
pub spec fn Log.reaches_watermark_on(self, disk: Disk) -> Bool {
  @next_index >= watermark_on(disk, @epoch)
}

// The index that this epoch's records are known to reach.
fn Log.watermark(self) -> Int {
  :intact(found) = block.load(watermark_address) else return first_record_index
  if found.epoch < @epoch { return first_record_index }
  if found.epoch > @epoch { fail StorageError.damaged(label_address(found.epoch)) }
  found.payload.le_i64(0) else fail StorageError.damaged(watermark_address)
}

// Whether the watermark covers every record, as it always does if there are none.
pub fn Log.is_watermarked(self) -> Bool {
  claim every disk: Disk {
    if succeeds and was_read_from(disk) { result == (watermark_on(disk, @epoch) >= @next_index) }
  }

  @watermark() >= @next_index
}

// Makes the watermark cover every record. The caller has to sync it.
pub fn Log.write_watermark(self) {
  claim if succeeds { Device.write returned _ }
  claim every disk: Disk {
    if succeeds and was_written_to(disk) { watermark_on(disk, @epoch) == @next_index }
  }

  var payload = List<u8>()
  payload.put_le_i64(@next_index)
  block.store(watermark_address, @epoch, payload, @block_size)
}
