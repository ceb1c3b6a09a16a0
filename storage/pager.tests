import ../simulated_disk { SimulatedDisk }

const small = Options { cache_pages: 1, log_blocks: 4 }

fn page_at(index: Size) -> Address { Address { area: :fragments, index } }

fn is_well_formed(_address: Address, bytes: [u8]) -> Bool { not bytes.has(0xff) }

// Opens a pager that has three pages, which start empty.
fn open_three() -> Pager {
  Pager.open(small, is_well_formed, (edit pager) => {
    for index in 0..3 { pager.put(page_at(index), Frozen.of([])) }
  })
}

// Each round adds its number to the end of all three pages, 20 times.
fn commit_round(edit pager: Pager, round: u8) {
  for index in 0..3 {
    pager.change(page_at(index), (edit bytes) => bytes.grow_by(20, round))
  }

  pager.commit()
}

fn has_rounds(edit pager: Pager, rounds: Int) -> Bool {
  expected = List.filled_by(20 * rounds, i => u8(i / 20))
  [0, 1, 2].all(index => pager.read(page_at(index)).value == expected)
}

test "a draft can be read, and is gone once it's rolled back" with Device = SimulatedDisk.new(256) {
  var pager = open_three()
  commit_round(edit pager, 0)
  pager.change(page_at(1), (edit bytes) => bytes.clear())
  expect pager.read(page_at(1)).value.is_empty()
  pager.roll_back()
  expect has_rounds(edit pager, 1)
}

test "wherever the power is cut, each commit is whole and none is lost" (seed: Int) {
  for requests in 0..100 {
    var disk = SimulatedDisk.new(256), committed = 0, is_in_doubt = false
    disk.fail_after(requests)
    with Device = edit disk {
      {
        var pager = open_three()
        for round in 0..10 {
          commit_round(edit pager, u8(round))
          committed += 1
        }
      } catch e {
        is_in_doubt = e == :in_doubt
      }
    }

    disk.cut_power(seed ^ requests)
    with Device = edit disk {
      var pager = open_three()
      expect has_rounds(edit pager, committed)
        or (is_in_doubt and has_rounds(edit pager, committed + 1))
    }

    if requests == 99 { expect committed == 10 }
  }
}

test "nothing more is written after a write has failed" with Device = SimulatedDisk.new(256) {
  var pager = open_three()
  Device.fail_after(1)
  expect commit_round(edit pager, 0) fails :disk_failed
  Device.resume()
  pager.roll_back()
  pager.put(page_at(0), Frozen.of([1]))
  Device.fail_after(2)  // The labels are read, but the record's write fails.
  expect pager.commit() fails :in_doubt
  Device.resume()
  expect pager.commit() fails :needs_reopening
  expect pager.checkpoint() fails :needs_reopening
}

test "a pager that's been superseded can't commit, or read newer pages"
    with Device = SimulatedDisk.new(256) {
  var first = open_three(), second = open_three()
  commit_round(edit second, 0)
  second.checkpoint()
  expect first.read(page_at(0)) fails :superseded
  first.put(page_at(0), Frozen.of([9]))
  expect first.commit() fails :superseded
  var third = open_three()
  expect has_rounds(edit third, 1)
}

test "a damaged page is reported" with Device = SimulatedDisk.new(256) {
  var pager = open_three()
  expect Device.flip_bit(page_at(0), 3)
  expect pager.read(page_at(0)) fails :damaged(address) and address == page_at(0)
}

test "a malformed page is reported, whether it's in the log or its own block" {
  with Device = SimulatedDisk.new(256) {
    var pager = open_three()
    pager.put(page_at(0), Frozen.of([0xff]))
    pager.commit()
    expect open_three() fails :damaged(address) and address == page_at(0)

    pager.checkpoint()
    pager = open_three()
    expect pager.read(page_at(0)) fails :damaged(address) and address == page_at(0)
  }
}

test "a store that has lost its log isn't formatted again" {
  var disk = SimulatedDisk.new(256), without_log = SimulatedDisk.new(256)
  first_page = with Device = edit disk {
    var pager = open_three()
    commit_round(edit pager, 0)
    pager.checkpoint()
    try Device.read(page_at(0))
  }

  with Device = edit without_log {
    Device.write(page_at(0), first_page)
    expect open_three() fails :damaged(_)
  }
}

test "a record that makes no sense is reported" with Device = SimulatedDisk.new(256) {
  // It has no such area, or is cut short, or keeps a byte of a page that has none.
  var pager = open_three()
  pager.log.append(each<List<u8>>([9, 0, 0, 0, 0], [1, 0, 0, 0, 5], [1, 0, 1, 0, 0]))
  expect open_three() fails :damaged(Address { area: :log, .. })
}
