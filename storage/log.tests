import ../simulated_disk { Fate, SimulatedDisk }

fn record_of(byte: u8, size: Size) -> List<u8> { List.filled(size, byte) }

// Returns a disk whose log has these records, in its first epoch.
fn disk_with(records: [List<u8>]) -> (SimulatedDisk, Log) {
  var disk = SimulatedDisk.new(256)
  log = with Device = edit disk {
    var fresh = Log.open()
    fresh.start_epoch()
    for record in records { fresh.append(record) }
    fresh
  }

  (disk, log)
}

fn recovered(edit disk: SimulatedDisk) -> List<List<u8>> {
  var records = List<List<u8>>()
  with Device = edit disk {
    var log = Log.open()
    while log.read_record() is some(record) { records.push(record) }
  }

  records
}

test "records come back in order, whether or not they end at a block's edge" {
  records = [1, 232, 233, 234, 466, 1000].map(size => record_of(u8(size % 256), size))
  var (disk, _) = disk_with(records)
  disk.cut_power_with(_ => :lost)
  expect recovered(edit disk) == records
}

test "a record that wasn't synced counts only if all of its blocks were kept" {
  var (disk, log) = disk_with([record_of(1, 10)])
  disk.fail_after(3)
  with Device = edit disk { expect log.append(record_of(2, 3 * 233)) fails :in_doubt }

  fates = [each(Fate.all), each(Fate.all), each(Fate.all)]
  disk.cut_power_with(address => fates[address.index - 3])
  if fates.all(fate => fate == :kept) {
    expect recovered(edit disk) == [record_of(1, 10), record_of(2, 3 * 233)]
  } else {
    expect recovered(edit disk) == [record_of(1, 10)]
  }
}

test "a record that was recovered survives the next power cut" {
  var (disk, log) = disk_with([])
  disk.fail_after(1)
  with Device = edit disk { expect log.append("only written") fails :in_doubt }
  disk.resume()
  expect recovered(edit disk).size == 1
  disk.cut_power_with(_ => :lost)
  expect recovered(edit disk).size == 1
}

test "an earlier epoch's records aren't replayed" {
  var (disk, log) = disk_with([record_of(1, 10), record_of(2, 10)])
  with Device = edit disk {
    log.start_epoch()
    log.append(record_of(3, 10))
  }

  expect recovered(edit disk) == [record_of(3, 10)]
}

test "damage before the last record isn't mistaken for the end of the log" {
  var (disk, _) = disk_with([record_of(1, 400), record_of(2, 10)])
  index = each(1, 2, 3)
  expect disk.flip_bit(address_of(index), 130)
  expect recovered(edit disk) fails :damaged(address) and address.index == index
}

test "damage to the last record is reported once the watermark covers it" {
  var (disk, log) = disk_with([record_of(1, 10), record_of(2, 400)])
  with Device = edit disk {
    expect not log.is_watermarked()
    log.write_watermark()
    Device.sync()
    expect log.is_watermarked()
  }

  index = each(3, 4)
  expect disk.flip_bit(address_of(index), 130)
  expect recovered(edit disk) fails :damaged(address) and address == address_of(index)
}

test "damage to the latest label isn't mistaken for an earlier epoch" {
  var (disk, log) = disk_with([])
  with Device = edit disk {
    log.start_epoch()
    log.append("in the second epoch")
  }

  expect disk.flip_bit(address_of(0), 130)
  expect recovered(edit disk) fails :damaged(Address { area: :log, index: 0 })
}

test "a log notices that another has taken over" {
  var (disk, log) = disk_with([])
  with Device = edit disk {
    log.start_epoch()  // An open store has written both labels.
    log.check_is_current()
    for _ in 0..3 {
      var other = Log.open()
      other.start_epoch()
      expect log.check_is_current() fails :superseded
    }
  }
}

test "a label in another format is refused" {
  var (disk, _) = disk_with([])
  with Device = edit disk { block.store(address_of(0), 2, "statutes, format 5", 256) }
  expect recovered(edit disk) fails :damaged(Address { area: :log, index: 0 })
}
