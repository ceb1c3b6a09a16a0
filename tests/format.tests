// Claims and other tests only show that the store can read what it writes today. This shows that it
// can still read a disk that an earlier version wrote.

import codec
import statutes { NodeId, Store, root }
import statutes/device { Address, Area, BlockSize, Device }
import statutes/simulated_disk { SimulatedDisk }
import ./helpers { empty_memory, outline, publish }
import ./model { contents }

// Each line has a block's area, its index and its bytes, without the zeros at the end. The disk has
// proxies, a long text and free pages, and its log has a repeal and a move.
const format_1: [u8] = embed "format_1.txt"

// This disk's log has one amendment, and a checkpoint has written the first of its pages.
const format_2: [u8] = embed "format_2.txt"

// This one has five editions, a long text from a rewording, and free pages that the editions need.
// Its log has another rewording.
const format_3: [u8] = embed "format_3.txt"

// This one has blocks of 4,096 bytes. Its log has the statutes A, B and C, and edition 1 has A.
pub const format_3_large_blocks: [u8] = embed "format_3_large_blocks.txt"

// This one has two editions. The first has lost a page, whose block has been used again.
const format_4: [u8] = embed "format_4.txt"

pub fn disk_from(listing: [u8], block_size: BlockSize = 256) -> SimulatedDisk? {
  var disk = SimulatedDisk.new(block_size)
  for line in (try listing.utf8()).lines() {
    words = line.words().list()
    address = Address { area: try Area.from_name(words[0]), index: try words[1].to_int() }
    var block = try codec.from_base64(words[2])
    if block.size > block_size { return none }
    block.grow_to(block_size, 0)
    with Device = edit disk { Device.write(address, block) }
  }

  disk
}

pub fn format_1_disk() -> SimulatedDisk { disk_from(format_1) else panic("the listing is valid") }

pub fn earlier_disks() -> List<SimulatedDisk> {
  [(format_1, 256), (format_2, 256), (format_3, 256), (format_3_large_blocks, 4096)].map(
    ((listing, block_size)) => disk_from(listing, block_size) else panic("the listing is valid")
  )
}

test "a disk in format 1 can be read and amended" with Device = format_1_disk() {
  var store = Store.open()
  sections = List.filled_by(20, n => "{n}").join(" ")
  expect outline(edit store) == "({"bee ".repeat(20)} Act({sections}))"
  expect store.children(root).map(node => node.kind) == [:section, :statute]
  census = store.audit()
  expect census.nodes == 23 and census.free_pages > 0
  expect store.amend((edit draft) => draft.insert(:last_in(root), :statute, "New")) == NodeId(46)
}

test "a disk in format 2 can be recovered, and its watermark still counts" {
  var disk = try disk_from(format_2)
  with Device = edit disk { Device.sync() }
  var worn = copy disk
  with Device = edit disk {
    var store = Store.open()
    expect outline(edit store) == "(Act(Hives))"
  }

  record = Address { area: :log, index: 2 }
  expect worn.flip_bit(record, 200)
  with Device = edit worn {
    expect Store.open() fails :damaged(address) and address == record
  }
}

test "a disk in an earlier format has no editions, and can be given one" {
  var disk = try disk_from(if each(1, 2) == 1 { format_1 } else { format_2 })
  var other = SimulatedDisk.new(256)
  with Device = edit other { _ = Store.open() }
  var store = with Device = edit disk { Store.open() }
  with Device = edit disk {
    expect store.editions() == []
    before = contents(edit store).lines
    publish(edit store, 1)

    // This is long enough to take all of the free pages.
    text = "new ".repeat(1000)
    store.amend((edit draft) => draft.reword(before[1].id, text))
    store = Store.open()
    expect store.node(before[1].id).text == text
    expect contents(edit store).editions.map(edition => edition.lines) == [before]
    expect store.audit_as_at(1).nodes == before.size
    empty_memory(edit store)
  }

  with Device = edit other { expect outline(edit store, as_at: 1) fails :wrong_disk }
  with Device = edit disk { expect store.node(root, as_at: 1).id == root }
}

test "a disk in format 3 keeps its editions when it's amended" {
  with Device = try disk_from(format_3) {
    var store = Store.open()
    (hives, bees) = ("hive ".repeat(20), "bee ".repeat(150))
    expect outline(edit store) == "(Law({hives}))" and store.audit().free_pages > 0

    store.amend((edit draft) => draft.insert(:last_in(root), :statute, "new ".repeat(1000)))
    expect store.editions() == [-1, 2, 3, 4, 5]
    expect outline(edit store, as_at: 1) == "(Act(Hives {bees}))"
    expect outline(edit store, as_at: 5) == "(Act({hives} {bees}))"
  }
}

test "a branch can be revived from an edition that an earlier version published" {
  with Device = try disk_from(format_3) {
    var store = Store.open()
    before = contents(edit store)
    edition = before.editions[each(0..5)]
    act = edition.lines[1].id
    store.amend((edit draft) => {
      draft.repeal(act)
      draft.revive(act, edition.date, :last_in(root))
    })

    store = Store.open()
    found = contents(edit store)
    expect found.lines == edition.lines and found.editions == before.editions
    expect store.audit().nodes == edition.lines.size
  }
}

test "a disk in format 4 still knows which page an edition has lost" {
  with Device = try disk_from(format_4) {
    var store = Store.open()
    hives = "hive ".repeat(80)
    expect outline(edit store) == "(Act {hives} Law)" and store.audit().nodes == 4
    expect outline(edit store, as_at: 2) == "(Act {hives})"
    expect store.node(NodeId(2), as_at: 1).text == "Act"
    expect outline(edit store, as_at: 1) fails :damaged(Address { area: :fragments, index: 2 })
  }
}
