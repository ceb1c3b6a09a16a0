// A power cut stops some work, and a bit of the log flips as well.

import random { Rng }
import statutes { NodeId, Options, StorageError, Store, root }
import statutes/device { Address, Area, Device }
import statutes/simulated_disk { Fate, SimulatedDisk }
import ./helpers { enact, outline }
import ./promises { Promised }

const before_move = "(A(A1 A2 A3 A4) B(B1 B2 B3 B4))"
const after_move = "(A(A1 A2 A3) B(B1 B2 B3 B4 A4))"

// Both kinds of work write the logged pages to their own blocks.
type Work = checkpoint | opening

// Returns a store whose log has just the move of A4, which changes several pages.
fn store_after_move() -> Store {
  var store = Store.open()
  (clause, section) = store.amend((edit draft) => {
    var last_of_a = root, added = root
    for name in ["A", "B"] {
      added = draft.insert(:last_in(root), :section, name)
      for n in 1..=4 {
        id = draft.insert(:last_in(added), :clause, "{name}{n}".pad_end(30, '.'))
        if name == "A" { last_of_a = id }
      }
    }

    (last_of_a, added)
  })

  store.checkpoint()
  store.amend((edit draft) => draft.move(clause, :last_in(section)))
  store
}

// Runs the work until the disk fails.
fn Work.attempt(self, edit store: Store) {
  match self {
    :checkpoint => store.checkpoint()
    :opening => store = Store.open()
  } catch StorageError(:disk_failed) {}
}

fn audited_outline(edit store: Store) -> Text {
  census = store.audit()
  expect census.nodes == 11
  outline(edit store).replace(".", "")
}

// Flips a bit in each block of the log in turn.
fn expect_whole_or_damaged(disk: SimulatedDisk) {
  for index in 0..Size.largest() {
    var worn = copy disk
    if not worn.flip_bit(Address { area: :log, index }, 200) { return }
    with Device = edit worn {
      var store = Store.open() catch StorageError(:damaged(_)) { continue }
      found = audited_outline(edit store)
      expect found == before_move or found == after_move
    }
  }
}

test "a move is whole or reported if the log rots after a checkpoint or an opening was cut short" {
  work = each(Work.all)
  var disk = SimulatedDisk.new(256)
  var store = with Device = edit disk { store_after_move() }
  disk.fail_after(each(0..25))
  with Device = edit disk { work.attempt(edit store) }
  disk.cut_power_with(_ => :kept)
  expect_whole_or_damaged(disk)
}

test "without rot, the move is there however those are cut short" {
  work = each(Work.all)
  requests = each(0..25)
  fate = each(Fate.all)
  var disk = SimulatedDisk.new(256)
  var store = with Device = edit disk { store_after_move() }
  disk.fail_after(requests)
  with Device = edit disk {
    work.attempt(edit store)

    // The disk is still working at the last count, so the others have stopped every request.
    if requests == 24 { Device.sync() }
  }

  disk.cut_power_with(_ => fate)
  with Device = edit disk {
    store = Store.open()
    expect audited_outline(edit store) == after_move
  }
}

test "a move is whole or reported if a second power cut garbles what comes next" {
  work = each(Work.all)
  var disk = SimulatedDisk.new(256)
  var store = with Device = edit disk { store_after_move() }

  // A store can go on to a checkpoint after another's opening has failed.
  disk.fail_after(each(8..16))
  with Device = edit disk {
    _ = Store.open() catch StorageError(:disk_failed) {}
  }

  disk.cut_power_with(_ => :kept)
  disk.fail_after(each(0..16))
  with Device = edit disk {
    work.attempt(edit store) catch StorageError(:superseded) {}
  }

  disk.cut_power_with(_ => :garbled)
  expect_whole_or_damaged(disk)
}

test "a rotten label doesn't bring back part of an old log, once a commit has garbled the rest" {
  var disk = SimulatedDisk.new(256)
  var store = with Device = edit disk { store_after_move() }
  with Device = edit disk {
    store.checkpoint()

    // This log's first record changes one page, and its second changes that one and others.
    sections = store.children(root)
    clause = store.children(sections[1].id)[4].id
    store.amend((edit draft) => draft.move(clause, :first_in(sections[1].id)))
    store.amend((edit draft) => draft.move(clause, :last_in(sections[0].id)))
    store.checkpoint()
  }

  disk.fail_after(10)
  with Device = edit disk {
    expect store.amend(
      (edit draft) => draft.insert(:last_in(root), :statute, "long ".repeat(1000))
    ) fails StorageError.in_doubt
  }

  spared = each(2..6)
  disk.cut_power_with(address => if address.index <= spared { :lost } else { :garbled })
  expect_whole_or_damaged(disk)
}

test "rot in the log's last record drops its amendment and edition, unless there was a checkpoint" {
  with Device = SimulatedDisk.new() {
    var store = Store.open()
    store.amend((edit draft) => {
      expect draft.insert(:last_in(root), :statute, "Bees") == NodeId(2)
      draft.publish(1)
    })

    is_checkpointed = each(false, true)
    if is_checkpointed { store.checkpoint() }
    expect Device.flip_bit(Address { area: :log, index: 2 }, 200)
    store = Store.open()
    if is_checkpointed {
      expect outline(edit store) == "(Bees)" and store.editions() == [1]
      expect store.audit().nodes == 2 and enact(edit store, "Next") == NodeId(3)
    } else {
      expect outline(edit store) == "" and store.editions() == []
      expect store.audit().nodes == 1 and enact(edit store, "Next") == NodeId(2)
    }
  }
}

const brief_log = Options { log_blocks: 8 }

fn Promised.reopen(edit self, edit disk: SimulatedDisk, edit store: Store) {
  store = with Device = edit disk { Store.open(brief_log) }
  disk.resume()
  with Device = edit disk { @settle(edit store) }
}

fn Promised.amend_or_checkpoint(edit self, edit store: Store, edit rng: Rng) {
  if rng.chance(0.25) {
    store.checkpoint()
    @without_last = none
  } else {
    @amend(edit store, edit rng) catch StorageError(:in_doubt) {}
  }
}

fn Promised.take_turn(edit self, edit disk: SimulatedDisk, edit store: Store, edit rng: Rng) {
  if rng.chance(0.5) { disk.fail_after(rng.below(24)) }
  if rng.chance(0.3) {
    @reopen(edit disk, edit store) catch StorageError(:disk_failed) {}
  } else {
    // An opening that failed may have replaced or garbled one of this store's labels.
    with Device = edit disk {
      @amend_or_checkpoint(edit store, edit rng) catch StorageError(
        :disk_failed | :needs_reopening | :superseded | :damaged(_)
      ) {}
    }
  }
}

// Cuts the power to a copy of the disk, and opens it as it is, and with a bit flipped in each block
// that isn't a page.
fn Promised.expect_to_survive(self, take disk: SimulatedDisk, edit rng: Rng) {
  disk.cut_power(rng.below(1 << 30))
  for area in Area.all.filter(area => area is not :fragments | :homes | :parents | :editions) {
    for index in 0..Size.largest() {
      var worn = copy disk
      if not worn.flip_bit(Address { area, index }, rng.below(8 * [22, 256][rng.below(2)])) {
        // A power cut may have lost this block and kept later ones.
        if index < 64 { continue } else { break }
      }

      with Device = edit worn {
        var store = Store.open() catch StorageError(:damaged(_)) { continue }
        @expect_kept(edit store, has_rot: true)
      }
    }
  }

  with Device = edit disk {
    var store = Store.open()
    @expect_kept(edit store)
  }
}

test "after any run of failures, a power cut and a flipped bit leave no part of an amendment" (
  seed: Int,
) {
  set_time_limit(120s)
  var disk = SimulatedDisk.new(256), rng = random.new(seed), promised = Promised {}
  var store = with Device = edit disk { Store.open(brief_log) }
  for _ in 0..25 {
    promised.take_turn(edit disk, edit store, edit rng)
    promised.expect_to_survive(disk, edit rng)
    if rng.chance(0.3) { disk.resume() } else { disk.cut_power(rng.below(1 << 30)) }
  }
}

test "nor do they if the bit flips first, while the store is in use" (seed: Int) {
  set_time_limit(120s)
  for run in 0..10 {
    var disk = SimulatedDisk.new(256), rng = random.new(seed ^ run), promised = Promised {}
    var store = with Device = edit disk { Store.open(brief_log) }
    for _ in 0..rng.below(8) {
      promised.take_turn(edit disk, edit store, edit rng)
      disk.resume()
    }

    area = if rng.chance(0.2) { Area.watermark } else { :log }
    promised.has_rot =
      disk.flip_bit(Address { area, index: if area == :log { rng.below(8) } else { 0 } }, 3)
    for _ in 0..4 {
      promised.take_turn(edit disk, edit store, edit rng) catch StorageError(:damaged(_)) {
        expect promised.has_rot
      }

      disk.cut_power(rng.below(1 << 30))
    }

    promised.reopen(edit disk, edit store) catch StorageError(:damaged(_)) {
      expect promised.has_rot
    }
  }
}
