// Power cuts, damage and a failing disk, as they bear on editions.

import statutes { StorageError, Store, root }
import statutes/device { Address, Area, Device }
import statutes/simulated_disk { Fate, SimulatedDisk }
import ./helpers { Source, empty_memory, fail_each_request, outline, publish, read_next_from }
import ./providers { FailingBlock, FailingReads }
import ./samples { as_enacted, as_revised, enact_bees, revise_bees }

test "wherever the power is cut, an edition is there just when its amendment is" {
  fate = each(Fate.all)
  source = each(Source.log, :disk)
  attempts = fail_each_request(requests => {
    var disk = SimulatedDisk.new(256), is_committed = false, is_finished = false
    var store = with Device = edit disk { Store.open() }
    act = with Device = edit disk { enact_bees(edit store) }
    with Device = edit disk { read_next_from(edit store, source) }

    disk.fail_after(requests)
    with Device = edit disk {
      {
        revise_bees(edit store, act)
        is_committed = true
        store.checkpoint()
        is_finished = true
      } catch StorageError(:disk_failed | :in_doubt) {}
    }

    disk.cut_power_with(_ => fate)
    with Device = edit disk {
      store = Store.open()
      if is_committed or store.editions() != [20200101] {
        expect store.editions() == [20200101, 20220601] and outline(edit store) == as_revised
        expect outline(edit store, as_at: 20220601) == as_revised
      } else {
        expect outline(edit store) == as_enacted
      }

      expect outline(edit store, as_at: 20200101) == as_enacted
    }

    is_finished
  })

  expect attempts > 15
}

test "a flipped bit in any page that an edition is read from is reported" {
  var disk = SimulatedDisk.new(256), reported = Set<Area>()
  with Device = edit disk {
    var store = Store.open()
    revise_bees(edit store, enact_bees(edit store))
    store.checkpoint()
  }

  for area in [Area.fragments, :homes, :editions] {
    for index in 0..Size.largest() {
      var worn = copy disk
      flipped = Address { area, index }
      if not worn.flip_bit(flipped, 130) { break }
      with Device = edit worn {
        var store = Store.open()
        found = outline(edit store, as_at: 20200101) catch StorageError(:damaged(address)) {
          expect address == flipped
          reported.add(area)
          continue
        }

        expect found == as_enacted
      }
    }
  }

  expect reported.has(:editions)
}

test "a page that an edition needs is given up if it's damaged, but not if the disk merely fails" {
  with Device = SimulatedDisk.new(256) {
    var store = Store.open()
    text = "x".repeat(1000)
    section = store.amend((edit draft) => draft.insert(:last_in(root), :section, text))
    publish(edit store, 1)
    store.amend((edit draft) => draft.repeal(section))
    empty_memory(edit store)

    freed = Address { area: :fragments, index: 2 }
    new = "y".repeat(1000)
    with Device = FailingBlock { address: freed } {
      expect store.amend(
        (edit draft) => draft.insert(:last_in(root), :section, new)
      ) fails StorageError.disk_failed
    }

    expect outline(edit store) == "" and outline(edit store, as_at: 1) == "({text})"

    store = Store.open()
    expect Device.flip_bit(freed, 130)
    store.amend((edit draft) => draft.insert(:last_in(root), :section, new))
    expect outline(edit store) == "({new})"
    expect outline(edit store, as_at: 1) fails :damaged(address) and address == freed
  }
}

test "an amendment can catch a failure in reading an edition, and carry on in the present" {
  with Device = SimulatedDisk.new(256) {
    var store = Store.open()
    act = enact_bees(edit store)
    revise_bees(edit store, act)
    empty_memory(edit store)
    reads = each(0..5)
    store.amend((edit draft) => {
      with Device = FailingReads { left: reads } {
        expect draft.node(act.swarms, as_at: 20200101) fails :disk_failed
      }

      draft.repeal(act.hives)
    })

    expect outline(edit store) == "(Bees(Honey))"
    expect outline(edit store, as_at: 20220601) == as_revised
  }
}

test "a store whose edition is in doubt has to be reopened" with Device = SimulatedDisk.new(256) {
  var store = Store.open()
  Device.fail_after(3)  // The labels are read and the record is written, but its sync fails.
  expect publish(edit store, 1) fails :in_doubt
  Device.resume()
  expect store.editions() fails :needs_reopening
  expect store.node(root, as_at: 1) fails :needs_reopening
  expect publish(edit store, 2) fails :needs_reopening
}
