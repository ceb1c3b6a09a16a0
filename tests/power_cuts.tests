import random { Rng }
import statutes { StorageError, Store, root }
import statutes/device { Device }
import statutes/simulated_disk { SimulatedDisk }
import ./helpers { cramped, empty_memory, fail_each_request, outline }
import ./promises { Promised }
import ./providers { FailingReads }

// Opens the store, checks that it's as promised, and amends it. Returns false if the disk fails.
fn work(edit promised: Promised, edit rng: Rng, amendments: Int) -> Bool {
  {
    var store = Store.open(cramped)
    promised.settle(edit store)
    promised.committed.expect_audits_of_editions(edit store)
    for _ in 0..amendments {
      promised.amend(edit store, edit rng) catch StorageError(:in_doubt) { return false }
    }
  } catch StorageError(:disk_failed) {
    return false
  }

  true
}

test "a power cut at any request leaves each amendment wholly present or wholly absent" (
  seed: Int,
) {
  set_time_limit(120s)
  fail_each_request(requests => {
    var disk = SimulatedDisk.new(256), rng = random.new(seed), promised = Promised {}
    disk.fail_after(requests)
    is_finished = with Device = edit disk { work(edit promised, edit rng, 5) }
    disk.cut_power(seed ^ requests)
    with Device = edit disk { expect work(edit promised, edit rng, 1) }
    is_finished
  })
}

test "so does one failure after another, even during recovery" (seed: Int) {
  set_time_limit(120s)
  var disk = SimulatedDisk.new(256), rng = random.new(seed), promised = Promised {}
  for _ in 0..40 {
    disk.fail_after(rng.below([8, 40, 400][rng.below(3)]))
    _ = with Device = edit disk { work(edit promised, edit rng, 10) }

    // Sometimes only the program stops, and its unsynced writes meet a later power cut.
    if rng.chance(0.3) { disk.resume() } else { disk.cut_power(rng.below(1 << 30)) }
  }

  with Device = edit disk { expect work(edit promised, edit rng, 0) }
}

test "a change that the disk interrupted isn't committed, even if its failure is ignored" {
  attempts = fail_each_request(requests => {
    var is_finished = false
    with Device = SimulatedDisk.new(256) {
      var store = Store.open(cramped)
      part = store.amend((edit draft) => {
        filled = draft.insert(:last_in(root), :part, "I")
        for n in 0..200 { draft.insert(:last_in(filled), :section, "{n}") }
        filled
      })

      store.checkpoint()
      before = outline(edit store)
      store.amend((edit draft) => {
        is_finished = true
        with Device = FailingReads { left: requests } {
          draft.repeal(part) catch StorageError(:disk_failed) { is_finished = false }
        }
      }) catch StorageError(:disk_failed) {}

      expect outline(edit store) == if is_finished { "" } else { before }
      expect store.audit().nodes == if is_finished { 1 } else { 202 }
    }

    is_finished
  })

  expect attempts > 10
}

test "an amendment isn't committed without a change whose very first read failed" {
  with Device = SimulatedDisk.new(256) {
    var store = Store.open(cramped)
    old_act = store.amend((edit draft) => draft.insert(:last_in(root), :statute, "Old"))
    empty_memory(edit store, cramped)
    expect store.amend((edit draft) => {
      with Device = FailingReads { left: 0 } {
        draft.repeal(old_act) catch StorageError(:disk_failed) {}
      }

      draft.insert(:last_in(root), :statute, "New")
    }) fails StorageError.disk_failed

    expect outline(edit store) == "(Old)"
  }
}

test "a store whose commit is in doubt has to be reopened" with Device = SimulatedDisk.new(256) {
  var store = Store.open()
  Device.fail_after(3)  // The labels are read and the record is written, but its sync fails.
  expect store.amend(
    (edit draft) => draft.insert(:last_in(root), :statute, "Act")
  ) fails StorageError.in_doubt

  Device.resume()
  expect store.children(root) fails StorageError.needs_reopening
  expect store.audit() fails StorageError.needs_reopening
  store = Store.open()
  expect outline(edit store) == "(Act)"
}
