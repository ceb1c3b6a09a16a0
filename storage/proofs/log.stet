// The steps behind log.stet's claims.

part of log

spec fn prefixed(start: [u8], rest: Record?) -> Record? {
  record = try rest
  Record { bytes: start + record.bytes, end: record.end }
}

proof fn is_as_written(written: Disk, found: Disk, epoch: u64, end: Int, first: Int, index: Int) {
  require survives(written, found, epoch, end), index >= first_record_index
  require record_on(found, epoch, first, index) is not none
  decreases Size.largest() + 1 - index

  claim record_on(found, epoch, first, index) == record_on(written, epoch, first, index)

  if record_on(found, epoch, first, index + 1) is not none {
    is_as_written(written, found, epoch, end, first, index + 1)
  }
}

proof fn is_kept(written: Disk, found: Disk, epoch: u64, end: Int, first: Int, index: Int) {
  require survives(written, found, epoch, end), index >= first_record_index
  require record_on(written, epoch, first, index) is some(record) and record.end <= end
  decreases Size.largest() + 1 - index

  claim record_on(found, epoch, first, index) == record_on(written, epoch, first, index)

  if record_on(written, epoch, first, index + 1) is some(rest) and rest.end <= end {
    is_kept(written, found, epoch, end, first, index + 1)
  }
}

proof fn ascends(log: Log, disk: Disk, from: Int, to: Int) {
  require log.is_on(disk), 0 <= from <= to <= log.records.size
  decreases to

  claim log.index_after(from) <= log.index_after(to)

  if from < to { ascends(log, disk, from, to - 1) }
}

proof fn agree(writer: Log, written: Disk, reader: Log, found: Disk, end: Int, count: Int) {
  require writer.is_on(written), reader.is_on(found), reader.epoch == writer.epoch
  require survives(written, found, writer.epoch, end)
  require 0 <= count <= min(reader.records.size, writer.records.size)
  decreases count

  claim reader.records[..count] == writer.records[..count]
  claim reader.index_after(count) == writer.index_after(count) >= first_record_index

  if count > 0 {
    agree(writer, written, reader, found, end, count - 1)
    start = reader.index_after(count - 1)
    is_as_written(written, found, writer.epoch, end, start, start)
  }
}
