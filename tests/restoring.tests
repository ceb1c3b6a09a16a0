// README.md's way to revive a branch when some of its nodes are in the present law.

import statutes { Amendment, NodeId, Options, Place, Refusal, Store, root }
import statutes/device { Device }
import statutes/simulated_disk { SimulatedDisk }
import ./helpers { outline, publish }

// This follows README.md.
fn restore(edit draft: Amendment, top: NodeId, date: Int, place: Place) {
  loop {
    draft.revive(top, date, place) catch Refusal(:not_repealed(id)) {
      draft.repeal(id)
      continue
    }

    return
  }
}

// With a cache of one page, the blocks that are read are a measure of the work.
const forgetful = Options { cache_pages: 1 }

// Returns the reads that it takes to restore a statute that had lost every other section.
fn reads_to_restore(count: Size) -> Int {
  with Device = SimulatedDisk.new(256) {
    var store = Store.open(forgetful)
    (statute, other, sections) = store.amend((edit draft) => {
      act = draft.insert(:last_in(root), :statute, "Act")
      added = List.filled_by(count, n => draft.insert(:last_in(act), :section, "{n}"))
      for section in added { draft.insert(:last_in(section), :clause, "c".repeat(40)) }
      (act, draft.insert(:last_in(root), :statute, "Other"), added)
    })

    publish(edit store, 1)
    store.amend((edit draft) => {
      for n in 0..count by 2 { draft.move(sections[n], :last_in(other)) }
      draft.repeal(statute)
    })

    store.checkpoint()
    before = Device.counts.reads
    store.amend((edit draft) => restore(edit draft, statute, 1, :last_in(root)))
    reads = Device.counts.reads - before
    expect outline(edit store, statute) == outline(edit store, statute, as_at: 1)
    expect outline(edit store, other) == "Other" and store.audit().nodes == 3 + 2 * count
    reads
  }
}

test "a statute that's four times as large takes about four times the work to restore" {
  expect reads_to_restore(200) <= 6 * reads_to_restore(50)
}
