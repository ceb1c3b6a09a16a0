// README.md's way to revive a branch when some of its nodes are in the present law.

import random
import statutes { Refusal, Store, root }
import statutes/device { Device }
import statutes/simulated_disk { SimulatedDisk }
import ../demo/restore { restore }
import ./helpers { forgetful, outline, publish }
import ./model { Habits, Model, contents, random_habits }

// Returns the reads that it takes to restore a statute that had lost every other section.
fn reads_to_restore(count: Size) -> Int {
  with Device = SimulatedDisk.new(256) {
    var store = Store.open(forgetful)
    (statute, other, sections) = store.amend((edit draft) => {
      act = draft.insert(:last_in(root), :statute, "Act")
      added = List.filled_by(count, n => draft.insert(:last_in(act), :section, "{n}"))
      for section in added { draft.insert(:last_in(section), :clause, "c".repeat(40)) }
      (act, draft.insert(:last_in(root), :statute, "Other"), added)
    })

    publish(edit store, 1)
    store.amend((edit draft) => {
      for n in 0..count by 2 { draft.move(sections[n], :last_in(other)) }
      draft.repeal(statute)
    })

    store.checkpoint()
    before = Device.counts.reads
    store.amend((edit draft) => restore(edit draft, statute, 1, :last_in(root)))
    reads = Device.counts.reads - before
    expect outline(edit store, statute) == outline(edit store, statute, as_at: 1)
    expect outline(edit store, other) == "Other" and store.audit().nodes == 3 + 2 * count
    reads
  }
}

test "a statute that's four times as large takes about four times the work to restore" {
  expect reads_to_restore(200) <= 6 * reads_to_restore(50)
}

test "however a library has changed, a branch is restored with a few reads for each node" (
  seed: Int,
) {
  set_time_limit(120s)
  with Device = SimulatedDisk.new(256) {
    var store = Store.open(forgetful), rng = random.new(seed), model = Model {}
    habits = Habits { ..random_habits(edit rng), longest_text: 46 }
    growth = Habits { ..habits, repeals: 0.0 }
    top = store.amend((edit draft) => {
      for _ in 0..rng.below(200) { model.change_at_random(edit draft, edit rng, growth) }
      act = draft.insert(:last_in(root), :statute, "Act")
      for node in draft.children(root) {
        if node.id != act { draft.move(node.id, :last_in(act)) }
      }

      draft.publish(1)
      act
    })

    model = contents(edit store)
    branch = copy model.lines[1..model.branch_end(1)]
    store.amend((edit draft) => {
      for _ in 0..rng.below(10) { model.change_at_random(edit draft, edit rng, habits) }
      share = rng.float()
      for line in branch {
        if rng.chance(share) {
          draft.move(line.id, :last_in(root)) catch Refusal(_) {}
        }
      }
    })

    store.checkpoint()
    before = Device.counts.reads
    store.amend((edit draft) => restore(edit draft, top, 1, :first_in(root)))
    expect Device.counts.reads - before <= 25 * (branch.size + 1)
    found = contents(edit store)
    expect found.lines[1..found.branch_end(1)] == branch and found.editions == model.editions
    expect store.audit().nodes == found.lines.size
  }
}

test "restoring repeals what has been put under the branch's nodes, so it can't go there" {
  with Device = SimulatedDisk.new() {
    var store = Store.open()
    (a, section, b) = store.amend((edit draft) => {
      first = draft.insert(:last_in(root), :statute, "A")
      inner = draft.insert(:last_in(first), :section, "S")
      draft.publish(1)
      (first, inner, draft.insert(:last_in(root), :statute, "B"))
    })

    clause = store.amend((edit draft) => {
      draft.move(section, :last_in(b))
      added = draft.insert(:last_in(section), :clause, "N")
      draft.repeal(a)
      added
    })

    expect store.amend((edit draft) => restore(edit draft, a, 1, :last_in(clause))) fails Refusal(
      :no_such_node(id)
    ) and id == clause
    expect outline(edit store) == "(B(S(N)))"

    store.amend((edit draft) => restore(edit draft, a, 1, :last_in(root)))
    expect outline(edit store) == "(B A(S))" and store.audit().nodes == 4
    expect store.node(clause) fails :no_such_node(id) and id == clause
  }
}
