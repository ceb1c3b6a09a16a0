// Faults other than a power cut. After one of those, every request fails, which would hide code
// that ignored a failure.

import random { Rng }
import statutes { StorageError, Store, root }
import statutes/device { Address, Area, Device }
import statutes/simulated_disk { SimulatedDisk }
import ./helpers { cramped, outline }
import ./model { Model, contents }
import ./promises { Promised }
import ./providers { Hiccup }

// Carries on with the same store until it asks to be reopened.
fn amend_despite_failure(edit promised: Promised, edit rng: Rng) {
  var store = Store.open(cramped) catch StorageError(:disk_failed) { return }
  for _ in 0..6 {
    promised.amend(edit store, edit rng) catch StorageError(failure) {
      if failure is :in_doubt | :needs_reopening { return }
      expect failure == :disk_failed
    }
  }
}

test "whichever one request fails, each amendment is wholly present or wholly absent" (seed: Int) {
  set_time_limit(120s)
  for requests in 0..1000 {
    with Device = SimulatedDisk.new(256) {
      var rng = random.new(seed), promised = Promised {}
      var hiccup = Hiccup { requests_left: requests, is_carried_out: rng.chance(0.5) }
      with Device = edit hiccup { amend_despite_failure(edit promised, edit rng) }

      Device.cut_power(seed ^ requests)
      var store = Store.open(cramped)
      promised.expect_kept(edit store)
      if hiccup.requests_left >= 0 { return }
    }
  }

  panic("the amendments never outran the failure")
}

test "a flipped bit in any block is reported, or does no harm" (seed: Int) {
  set_time_limit(120s)
  var disk = SimulatedDisk.new(256), rng = random.new(seed), model = Model {}
  with Device = edit disk {
    var store = Store.open(cramped)
    for _ in 0..8 { model.commit_at_random(edit store, edit rng) }

    // Rot in the log's very last record looks like a power cut, so that one changes no node.
    store.amend((edit draft) => draft.repeal(draft.insert(:last_in(root), :clause, "")))
  }

  for area in Area.all {
    for index in 0..200 {
      var worn = copy disk
      if not worn.flip_bit(Address { area, index }, rng.below(8 * [14, 256][rng.below(2)])) {
        continue
      }

      with Device = edit worn {
        {
          var store = Store.open(cramped)
          found = contents(edit store)
          expect found == model
          census = store.audit()
          expect census.nodes == model.lines.size
        } catch StorageError(:damaged(_)) {}
      }
    }
  }
}

test "reopening mends a label that has stopped a store from committing" {
  with Device = SimulatedDisk.new(256) {
    var store = Store.open()
    store.amend((edit draft) => draft.insert(:last_in(root), :statute, "First"))
    older_label = Address { area: :log, index: 1 }
    expect Device.flip_bit(older_label, 3)
    expect store.checkpoint() fails :damaged(address) and address == older_label

    store = Store.open()
    store.amend((edit draft) => draft.insert(:last_in(root), :statute, "Second"))
    expect outline(edit store) == "(First Second)"
  }
}

test "nothing is lost if a store's own label rots while its log is empty" {
  with Device = SimulatedDisk.new(256) {
    var store = Store.open()
    store.amend((edit draft) => draft.insert(:last_in(root), :statute, "First"))
    store.checkpoint()
    own_label = Address { area: :log, index: 1 }
    expect Device.flip_bit(own_label, 3)

    // Another opening goes back to the previous log, and the power fails as it rewrites the pages.
    Device.fail_after(each(0..14))
    expect Store.open() fails :disk_failed
    Device.cut_power_with(_ => :garbled)

    if each(true, false) {
      expect store.checkpoint() fails :damaged(address) and address == own_label
    } else {
      expect store.amend(
        (edit draft) => draft.insert(:last_in(root), :statute, "Late")
      ) fails StorageError(:damaged(_))
    }

    store = Store.open()
    expect outline(edit store) == "(First)"
  }
}
