// Several stores are open on one disk, and all but the latest are superseded.

import random { Rng }
import statutes { Options, StorageError, Store, root }
import statutes/device { Address, Device }
import statutes/simulated_disk { SimulatedDisk }
import ./helpers { enact, outline, publish }

test "of two stores on one disk, only the later can commit" with Device = SimulatedDisk.new(256) {
  var first = Store.open(), second = Store.open()
  expect first.amend((edit draft) => {
    draft.insert(:last_in(root), :statute, "First")
    second.amend((edit other) => other.insert(:last_in(root), :statute, "Second"))
  }) fails StorageError.superseded

  var third = Store.open()
  expect outline(edit third) == "(Second)"
}

test "a store that's been superseded can't undo an amendment by a checkpoint" {
  with Device = SimulatedDisk.new(256) {
    var first = Store.open(Options { log_blocks: each(1, 100) })
    first.amend((edit draft) => draft.insert(:last_in(root), :statute, "First"))
    var second = Store.open()
    second.amend((edit draft) => draft.insert(:last_in(root), :statute, "Second"))
    for _ in 0..each(0, 1, 2) { second.checkpoint() }

    writes = Device.counts.writes
    expect first.checkpoint() fails :superseded
    expect first.amend(
      (edit draft) => draft.insert(:last_in(root), :statute, "Late")
    ) fails StorageError.superseded
    expect Device.counts.writes == writes

    var third = Store.open()
    expect outline(edit third) == "(First Second)"
  }
}

test "a store that's been superseded can't commit after a power cut has garbled a label" {
  with Device = SimulatedDisk.new(256) {
    var first = Store.open(), second = Store.open()
    for _ in 0..each(0, 1) { second.checkpoint() }
    second.amend((edit draft) => draft.insert(:last_in(root), :statute, "Second"))
    Device.fail_after(each(0..13))
    second.checkpoint() catch StorageError(:disk_failed) {}
    Device.cut_power_with(_ => :garbled)

    expect first.amend(
      (edit draft) => draft.insert(:last_in(root), :statute, "Late")
    ) fails StorageError(:superseded | :damaged(_))

    var third = Store.open()
    expect outline(edit third) == "(Second)"
  }
}

test "a store is superseded even if a label rots, before or after the next one opens" {
  with Device = SimulatedDisk.new(256) {
    label = Address { area: :log, index: each(0, 1) }
    is_before = each(true, false)
    var first = Store.open()
    first.checkpoint()
    if is_before { expect Device.flip_bit(label, 3) }
    var second = Store.open()
    second.amend((edit draft) => draft.insert(:last_in(root), :statute, "Second"))
    if not is_before { expect Device.flip_bit(label, 3) }

    writes = Device.counts.writes
    expect first.amend(
      (edit draft) => draft.insert(:last_in(root), :statute, "Late")
    ) fails StorageError(:superseded | :damaged(_))
    expect Device.counts.writes == writes
  }
}

test "a store answers from memory under another disk, and after it's been superseded" {
  with Device = SimulatedDisk.new() {
    var first = Store.open()
    first.amend((edit draft) => {
      draft.insert(:last_in(root), :statute, "A")
      draft.publish(1)
    })

    expect first.audit().nodes == 2 and first.audit_as_at(1).nodes == 2
    with Device = SimulatedDisk.new() {
      expect outline(edit first) == "(A)" and first.editions() == [1]
      expect first.audit_as_at(1).nodes == 2
      expect first.audit() fails StorageError.wrong_disk
    }

    var second = Store.open()
    enact(edit second, "B")
    expect outline(edit first) == "(A)" and first.audit().nodes == 2
    expect publish(edit first, 2) fails StorageError.superseded

    var third = Store.open()
    expect outline(edit third) == "(A B)" and third.editions() == [1]
  }
}

// The stores take turns at random, while the disk fails and its labels rot.
type Rivals {
  stores: List<Store> = [],  // The latest is last.
  committed: List<Text> = [],
  in_doubt: List<Text> = [],
}

fn Rivals.open(edit self, edit rng: Rng) {
  @stores.push(Store.open(Options { log_blocks: [1, 100][rng.below(2)] }))
}

fn Rivals.amend(edit self, which: Int, title: Str) {
  @stores[which].amend((edit draft) => draft.insert(:last_in(root), :statute, title)) catch e {
    if e is StorageError(:in_doubt) { @in_doubt.push(title) }
    fail e
  }

  @committed.push(title)
}

fn Rivals.take_turn(edit self, edit rng: Rng, title: Str) {
  if @stores.is_empty() or rng.chance(0.2) { return @open(edit rng) }

  latest = @stores.size - 1
  which = if rng.chance(0.5) { latest } else { rng.below(@stores.size) }
  if rng.chance(0.3) { @stores[which].checkpoint() } else { @amend(which, title) }
  expect which == latest
}

test "only the latest store commits, and no other can lose its amendments" (seed: Int) {
  set_time_limit(120s)
  for run in 0..20 {
    with Device = SimulatedDisk.new(256) {
      var rng = random.new(seed ^ run), rivals = Rivals {}
      rivals.open(edit rng)
      rotten_turn = rng.below(24)
      for turn in 0..12 {
        if turn == rotten_turn {
          _ = Device.flip_bit(Address { area: :log, index: rng.below(2) }, 3)
        }

        if rng.chance(0.3) { Device.fail_after(rng.below(16)) }
        rivals.take_turn(edit rng, "{turn}") catch StorageError(_) {}
        if rng.chance(0.7) { Device.cut_power(rng.below(1 << 30)) } else { Device.resume() }
      }

      var store = Store.open() catch StorageError(:damaged(_)) {
        expect rotten_turn < 12
        continue
      }

      titles = store.children(root).map(node => node.text)
      expect titles.filter(title => not rivals.in_doubt.has(title)) == rivals.committed
    }
  }
}
