const first = Address { area: :log, index: 0 }

fn block_of(byte: u8) -> List<u8> { List.filled(256, byte) }

// The first block has a synced write of ones, and then an unsynced write of twos.
fn disk_with_unsynced_write() -> SimulatedDisk {
  var disk = SimulatedDisk.new(256)
  with Device = edit disk {
    Device.write(first, block_of(1))
    Device.sync()
    Device.write(first, block_of(2))
  }

  disk
}

fn first_block(edit disk: SimulatedDisk) -> List<u8>? {
  with Device = edit disk { Device.read(first) }
}

test "a read gets the latest write, and each request is counted" {
  var disk = disk_with_unsynced_write()
  expect first_block(edit disk) == block_of(2)
  with Device = edit disk {
    expect Device.read(Address { area: :homes, index: 0 }) is none
  }

  expect disk.counts == Counts { reads: 2, writes: 2, syncs: 1 }
}

test "a power cut keeps, loses, tears or garbles an unsynced write" {
  var disk = disk_with_unsynced_write()
  fate = each(Fate.all)
  disk.cut_power_with(_ => fate)
  block = try first_block(edit disk)
  match fate {
    :kept => expect block == block_of(2)
    :lost => expect block == block_of(1)
    :torn => expect block == block_of(2)[..128] + block_of(1)[128..]
    :garbled => expect block.count(byte => byte == 1 or byte == 2) < 16
  }
}

test "a power cut leaves a synced write alone" (seed: Int) {
  var disk = disk_with_unsynced_write()
  with Device = edit disk { Device.sync() }
  disk.cut_power(seed)
  expect first_block(edit disk) == block_of(2)
}

test "a disk that has failed does nothing until it resumes" {
  var disk = disk_with_unsynced_write()
  disk.fail_after(1)
  with Device = edit disk {
    Device.write(first, block_of(3))
    expect Device.sync() fails DeviceFailed {}
    expect Device.write(first, block_of(4)) fails DeviceFailed {}
    expect Device.read(first) fails DeviceFailed {}
  }

  disk.resume()
  expect first_block(edit disk) == block_of(3)
  disk.cut_power_with(_ => :lost)
  expect first_block(edit disk) == block_of(1)
}
