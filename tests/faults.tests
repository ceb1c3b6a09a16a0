// Faults other than a power cut. After one of those, every request fails, which would hide code
// that ignored a failure.

import random { Rng }
import statutes { Options, StorageError, Store, root }
import statutes/device { Address, Area, Device }
import statutes/simulated_disk { SimulatedDisk }
import ./helpers { cramped, outline }
import ./model { Model, contents, random_habits }
import ./providers { Hiccup }

// Makes `amended` what the document would be if the amendment were committed.
fn amend_at_random(edit store: Store, edit amended: Model, edit rng: Rng) {
  habits = random_habits(edit rng)
  store.amend((edit draft) => {
    amended.amend_at_random(edit draft, edit rng, habits, changes: 1 + rng.below(12))
  })
}

// Carries on with the same store until it asks to be reopened. Returns what the disk may now hold.
fn amend_despite_failure(edit rng: Rng) -> List<Model> {
  var store = Store.open(cramped) catch StorageError(:disk_failed) { return [Model {}] }
  var committed = Model {}
  for _ in 0..6 {
    var amended = copy committed
    amend_at_random(edit store, edit amended, edit rng) catch StorageError(failure) {
      if failure == :in_doubt { return [committed, amended] }
      if failure == :needs_reopening { break }
      expect failure == :disk_failed
      continue
    }

    committed = amended
  }

  [committed]
}

test "whichever one request fails, each amendment is wholly present or wholly absent" (seed: Int) {
  set_time_limit(120s)
  for requests in 0..1000 {
    with Device = SimulatedDisk.new(256) {
      var rng = random.new(seed)
      var hiccup = Hiccup { requests_left: requests, is_carried_out: rng.chance(0.5) }
      possible = with Device = edit hiccup { amend_despite_failure(edit rng) }

      Device.cut_power(seed ^ requests)
      var store = Store.open(cramped)
      found = contents(edit store)
      expect possible.has(found)
      expect store.audit().nodes == found.lines.size
      if hiccup.requests_left >= 0 { return }
    }
  }

  panic("the amendments never outran the failure")
}

test "a flipped bit in any block is reported, or does no harm" (seed: Int) {
  set_time_limit(120s)
  var disk = SimulatedDisk.new(256), rng = random.new(seed), model = Model {}
  with Device = edit disk {
    var store = Store.open(cramped)
    for _ in 0..8 { amend_at_random(edit store, edit model, edit rng) }

    // Rot in the log's very last record looks like a power cut, so that one changes no node.
    store.amend((edit draft) => draft.repeal(draft.insert(:last_in(root), :clause, "")))
  }

  for area in Area.all {
    for index in 0..200 {
      var worn = copy disk
      if not worn.flip_bit(Address { area, index }, rng.below(8 * [14, 256][rng.below(2)])) {
        continue
      }

      with Device = edit worn {
        {
          var store = Store.open(cramped)
          found = contents(edit store)
          expect found == model
          census = store.audit()
          expect census.nodes == model.lines.size
        } catch StorageError(:damaged(_)) {}
      }
    }
  }
}

test "a store that's been superseded can't undo an amendment by a checkpoint" {
  with Device = SimulatedDisk.new(256) {
    var first = Store.open(Options { log_blocks: each(1, 100) })
    first.amend((edit draft) => draft.insert(:last_in(root), :statute, "First"))
    var second = Store.open()
    second.amend((edit draft) => draft.insert(:last_in(root), :statute, "Second"))
    for _ in 0..each(0, 1, 2) { second.checkpoint() }

    writes = Device.counts.writes
    expect first.checkpoint() fails :superseded
    expect first.amend(
      (edit draft) => draft.insert(:last_in(root), :statute, "Late")
    ) fails StorageError.superseded
    expect Device.counts.writes == writes

    var third = Store.open()
    expect outline(edit third) == "(First Second)"
  }
}

test "a store that's been superseded can't commit after a power cut has garbled a label" {
  with Device = SimulatedDisk.new(256) {
    var first = Store.open(), second = Store.open()
    for _ in 0..each(0, 1) { second.checkpoint() }
    second.amend((edit draft) => draft.insert(:last_in(root), :statute, "Second"))
    Device.fail_after(each(0..13))
    second.checkpoint() catch StorageError(:disk_failed) {}
    Device.cut_power_with(_ => :garbled)

    expect first.amend(
      (edit draft) => draft.insert(:last_in(root), :statute, "Late")
    ) fails StorageError(:superseded | :damaged(_))

    var third = Store.open()
    expect outline(edit third) == "(Second)"
  }
}

test "a store is superseded even if a label rots, before or after the next one opens" {
  with Device = SimulatedDisk.new(256) {
    label = Address { area: :log, index: each(0, 1) }
    is_before = each(true, false)
    var first = Store.open()
    first.checkpoint()
    if is_before { expect Device.flip_bit(label, 3) }
    var second = Store.open()
    second.amend((edit draft) => draft.insert(:last_in(root), :statute, "Second"))
    if not is_before { expect Device.flip_bit(label, 3) }

    writes = Device.counts.writes
    expect first.amend(
      (edit draft) => draft.insert(:last_in(root), :statute, "Late")
    ) fails StorageError(:superseded | :damaged(_))
    expect Device.counts.writes == writes
  }
}

test "reopening mends a label that has stopped a store from committing" {
  with Device = SimulatedDisk.new(256) {
    var store = Store.open()
    store.amend((edit draft) => draft.insert(:last_in(root), :statute, "First"))
    older_label = Address { area: :log, index: 1 }
    expect Device.flip_bit(older_label, 3)
    expect store.checkpoint() fails :damaged(address) and address == older_label

    store = Store.open()
    store.amend((edit draft) => draft.insert(:last_in(root), :statute, "Second"))
    expect outline(edit store) == "(First Second)"
  }
}

test "nothing is lost if a store's own label rots while its log is empty" {
  with Device = SimulatedDisk.new(256) {
    var store = Store.open()
    store.amend((edit draft) => draft.insert(:last_in(root), :statute, "First"))
    store.checkpoint()
    own_label = Address { area: :log, index: 1 }
    expect Device.flip_bit(own_label, 3)

    // Another opening goes back to the previous log, and the power fails as it rewrites the pages.
    Device.fail_after(each(0..14))
    expect Store.open() fails :disk_failed
    Device.cut_power_with(_ => :garbled)

    if each(true, false) {
      expect store.checkpoint() fails :damaged(address) and address == own_label
    } else {
      expect store.amend(
        (edit draft) => draft.insert(:last_in(root), :statute, "Late")
      ) fails StorageError(:damaged(_))
    }

    store = Store.open()
    expect outline(edit store) == "(First)"
  }
}
