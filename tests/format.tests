// Claims and other tests only show that the store can read what it writes today. This shows that it
// can still read a disk that an earlier version wrote.

import codec
import statutes { NodeId, Store, root }
import statutes/device { Address, Area, Device }
import statutes/simulated_disk { SimulatedDisk }
import ./helpers { outline }

// Each line has a block's area, its index and its bytes, without the zeros at the end. The disk has
// proxies, a long text and free pages, and its log has a repeal and a move.
const format_1: [u8] = embed "format_1.txt"

// This disk's log has one amendment, and a checkpoint has written the first of its pages.
const format_2: [u8] = embed "format_2.txt"

fn disk_from(listing: [u8]) -> SimulatedDisk? {
  var disk = SimulatedDisk.new(256)
  for line in (try listing.utf8()).lines() {
    words = line.words().list()
    address = Address { area: try Area.from_name(words[0]), index: try words[1].to_int() }
    var block = try codec.from_base64(words[2])
    if block.size > 256 { return none }
    block.grow_to(256, 0)
    with Device = edit disk { Device.write(address, block) }
  }

  disk
}

pub fn format_1_disk() -> SimulatedDisk { disk_from(format_1) else panic("the listing is valid") }

test "a disk in format 1 can be read and amended" with Device = format_1_disk() {
  var store = Store.open()
  sections = List.filled_by(20, n => "{n}").join(" ")
  expect outline(edit store) == "({"bee ".repeat(20)} Act({sections}))"
  expect store.children(root).map(node => node.kind) == [:section, :statute]
  census = store.audit()
  expect census.nodes == 23 and census.free_pages > 0
  expect store.amend((edit draft) => draft.insert(:last_in(root), :statute, "New")) == NodeId(46)
}

test "a disk in format 2 can be recovered, and its watermark still counts" {
  var disk = try disk_from(format_2)
  with Device = edit disk { Device.sync() }
  var worn = copy disk
  with Device = edit disk {
    var store = Store.open()
    expect outline(edit store) == "(Act(Hives))"
  }

  record = Address { area: :log, index: 2 }
  expect worn.flip_bit(record, 200)
  with Device = edit worn {
    expect Store.open() fails :damaged(address) and address == record
  }
}
