// Claims and other tests only show that the store can read what it writes today. This shows that it
// can still read a disk that an earlier version wrote.

import codec
import statutes { NodeId, Store, root }
import statutes/device { Address, Device }
import statutes/simulated_disk { SimulatedDisk }
import ./helpers { empty_memory, outline, publish }
import ./model { contents }
import ./old_disks { disk_from, format_1, format_1_disk, format_2, format_3, format_4 }

test "a disk in format 1 can be read and amended" with Device = format_1_disk() {
  var store = Store.open()
  sections = List.filled_by(20, n => "{n}").join(" ")
  expect outline(edit store) == "({"bee ".repeat(20)} Act({sections}))"
  expect store.children(root).map(node => node.kind) == [:section, :statute]
  census = store.audit()
  expect census.nodes == 23 and census.free_pages > 0
  expect store.amend((edit draft) => draft.insert(:last_in(root), :statute, "New")) == NodeId(46)
}

test "a disk in format 2 can be recovered, and its watermark still counts" {
  var disk = try disk_from(format_2)
  with Device = edit disk { Device.sync() }
  var worn = copy disk
  with Device = edit disk {
    var store = Store.open()
    expect outline(edit store) == "(Act(Hives))"
  }

  record = Address { area: :log, index: 2 }
  expect worn.flip_bit(record, 200)
  with Device = edit worn {
    expect Store.open() fails :damaged(address) and address == record
  }
}

test "a disk in an earlier format has no editions, and can be given one" {
  var disk = try disk_from(if each(1, 2) == 1 { format_1 } else { format_2 })
  var other = SimulatedDisk.new(256)
  with Device = edit other { _ = Store.open() }
  var store = with Device = edit disk { Store.open() }
  with Device = edit disk {
    expect store.editions() == []
    before = contents(edit store).lines
    publish(edit store, 1)

    // This is long enough to take all of the free pages.
    text = "new ".repeat(1000)
    store.amend((edit draft) => draft.reword(before[1].id, text))
    store = Store.open()
    expect store.node(before[1].id).text == text
    expect contents(edit store).editions.map(edition => edition.lines) == [before]
    expect store.audit_as_at(1).nodes == before.size
    empty_memory(edit store)
  }

  with Device = edit other { expect outline(edit store, as_at: 1) fails :wrong_disk }
  with Device = edit disk { expect store.node(root, as_at: 1).id == root }
}

test "a disk in format 3 keeps its editions when it's amended" {
  with Device = try disk_from(format_3) {
    var store = Store.open()
    (hives, bees) = ("hive ".repeat(20), "bee ".repeat(150))
    expect outline(edit store) == "(Law({hives}))" and store.audit().free_pages > 0

    store.amend((edit draft) => draft.insert(:last_in(root), :statute, "new ".repeat(1000)))
    expect store.editions() == [-1, 2, 3, 4, 5]
    expect outline(edit store, as_at: 1) == "(Act(Hives {bees}))"
    expect outline(edit store, as_at: 5) == "(Act({hives} {bees}))"
  }
}

test "a branch can be revived from an edition that an earlier version published" {
  with Device = try disk_from(format_3) {
    var store = Store.open()
    before = contents(edit store)
    edition = before.editions[each(0..5)]
    act = edition.lines[1].id
    store.amend((edit draft) => {
      draft.repeal(act)
      draft.revive(act, edition.date, :last_in(root))
    })

    store = Store.open()
    found = contents(edit store)
    expect found.lines == edition.lines and found.editions == before.editions
    expect store.audit().nodes == edition.lines.size
  }
}

test "a disk in format 4 still knows which page an edition has lost" {
  with Device = try disk_from(format_4) {
    var store = Store.open()
    hives = "hive ".repeat(80)
    expect outline(edit store) == "(Act {hives} Law)" and store.audit().nodes == 4
    expect outline(edit store, as_at: 2) == "(Act {hives})"
    expect store.node(NodeId(2), as_at: 1).text == "Act"
    expect outline(edit store, as_at: 1) fails :damaged(Address { area: :fragments, index: 2 })
  }
}
