// Power cuts, damage and a failing disk, as they bear on revivals.

import statutes { NodeId, Options, StorageError, Store, root }
import statutes/device { Address, Area, Device }
import statutes/simulated_disk { Fate, SimulatedDisk }
import ./helpers { Source, empty_memory, fail_each_request, outline, publish, read_next_from }
import ./model { contents }
import ./providers { FailingReads }
import ./samples { add_sections, enact_reword_and_repeal, expect_swarms_revived, revive_swarms }

test "wherever the power is cut, a revival is wholly present or wholly absent" {
  fate = each(Fate.all)
  source = each(Source.log, :disk)
  attempts = fail_each_request(requests => {
    var disk = SimulatedDisk.new(256), is_committed = false, is_finished = false
    var store = with Device = edit disk { Store.open() }
    (act, mend) = with Device = edit disk { enact_reword_and_repeal(edit store) }
    before = with Device = edit disk { contents(edit store) }
    with Device = edit disk { read_next_from(edit store, source) }

    disk.fail_after(requests)
    with Device = edit disk {
      {
        revive_swarms(edit store, act)
        is_committed = true
        store.checkpoint()
        is_finished = true
      } catch StorageError(:disk_failed | :in_doubt) {}
    }

    disk.cut_power_with(_ => fate)
    with Device = edit disk {
      store = Store.open()
      if is_committed or store.editions().size != 3 {
        expect_swarms_revived(edit store, act, mend)
      } else {
        expect contents(edit store) == before and store.audit().nodes == 4
      }
    }

    is_finished
  })

  expect attempts > 15
}

// Returns a section of several pages, which is in edition 1, and leaves nothing in memory.
fn repeal_a_section(edit store: Store) -> NodeId {
  section = add_sections(edit store, 60)
  publish(edit store, 1)
  store.amend((edit draft) => draft.repeal(section))
  empty_memory(edit store, Options { cache_pages: 4 })
  section
}

test "a revival that the disk interrupted isn't committed, even if its failure is ignored" {
  attempts = fail_each_request(requests => {
    var is_finished = false
    with Device = SimulatedDisk.new(256) {
      var store = Store.open()
      section = repeal_a_section(edit store)
      store.amend((edit draft) => {
        is_finished = true
        with Device = FailingReads { left: requests } {
          draft.revive(section, 1, :first_in(root)) catch StorageError(:disk_failed) {
            is_finished = false
          }
        }

        draft.insert(:last_in(root), :section, "New")
      }) catch StorageError(:disk_failed) {}

      clauses = List.filled_by(60, n => "{n}").join(" ")
      expect outline(edit store) == if is_finished { "(S({clauses}) R T New)" } else { "(R T)" }
      expect store.audit().nodes == if is_finished { 65 } else { 3 }
    }

    is_finished
  })

  expect attempts > 10
}

test "a flipped bit in any page fails a revival whole, or does it no harm" {
  var disk = SimulatedDisk.new(256), reported = Set<Area>()
  (section, before) = with Device = edit disk {
    var store = Store.open()
    (repeal_a_section(edit store), contents(edit store))
  }

  for area in [Area.fragments, :homes, :parents, :editions] {
    for index in 0..Size.largest() {
      var worn = copy disk, is_committed = true
      flipped = Address { area, index }
      if not worn.flip_bit(flipped, 130) { break }
      with Device = edit worn {
        var store = Store.open()
        store.amend((edit draft) => {
          draft.revive(section, 1, :after(NodeId(2))) catch StorageError(:damaged(_)) {}
        }) catch StorageError(:damaged(address)) {
          expect address == flipped
          reported.add(area)
          is_committed = false
        }

        expect Device.flip_bit(flipped, 130)
        found = contents(edit store)
        expect found.lines == if is_committed { before.editions[0].lines } else { before.lines }
        expect found.editions == before.editions and store.audit().nodes == found.lines.size
      }
    }
  }

  expect reported.size == 4
}
