// Runs the extreme shapes through the package: very wide, very deep, very wordy and scattered.
import statutes { NodeId, Refusal, Store, root }
import statutes/device { BlockSize, Device }
import statutes/simulated_disk { SimulatedDisk }
import ./checking { check }

const count = 200_000

fn add_nodes(edit store: Store, is_chain: Bool) -> List<NodeId> {
  store.amend((edit draft) => {
    var ids: List<NodeId> = [draft.insert(:last_in(root), :statute, "0")]
    for n in 1..count {
      ids.push(draft.insert(:last_in(if is_chain { ids[n - 1] } else { ids[0] }), :clause, "{n}"))
    }

    ids
  })
}

fn check_nodes(edit store: Store, ids: [NodeId], is_chain: Bool, as_at: Int? = none) {
  var n = 0
  store.walk(ids[0], node => {
    check(node.id == ids[n] and node.text.to_int() == n, "the nodes are in order")
    check(node.depth == if is_chain { n } else { min(n, 1) }, "each node is at its depth")
    n += 1
  }, as_at: as_at)

  check(n == count, "every node is there")
}

fn run(block_size: BlockSize) {
  var disk = SimulatedDisk.new(block_size)
  essay = "Whereas the bees — all of them — have left. ".repeat(count)
  (wide, deep, wordy) = with Device = edit disk {
    var store = Store.open()
    siblings = add_nodes(edit store, is_chain: false)
    chain = add_nodes(edit store, is_chain: true)
    preamble = store.amend((edit draft) => {
      draft.move(siblings[0], :last_in(chain[count - 1]))
      var is_refused = false
      draft.move(chain[0], :after(siblings[count / 2])) catch Refusal(:inside_itself(_)) {
        is_refused = true
      }

      check(is_refused, "a branch can't go inside itself")
      draft.move(siblings[0], :first_in(root))
      draft.insert(:last_in(root), :section, essay)
    })

    (siblings, chain, preamble)
  }

  disk.cut_power(1)
  with Device = edit disk {
    var store = Store.open()
    check_nodes(edit store, wide, is_chain: false)
    check_nodes(edit store, deep, is_chain: true)
    check(store.node(wordy).text == essay, "a long text reads back")
    check(store.audit().nodes == 2 * count + 2, "the audit finds every node")

    store.amend((edit draft) => draft.publish(1))
    retraction = essay.replace("left", "come back")
    store.amend((edit draft) => {
      for id in [wide[0], deep[count / 2], wordy] { draft.reword(id, retraction) }
    })

    for id in [wide[0], deep[count / 2], wordy] {
      check(store.node(id).text == retraction, "a long rewording reads back")
    }

    store.amend((edit draft) => {
      for id in [wide[0], deep[0], wordy] { draft.repeal(id) }
    })

    check(store.audit().pages == 1, "every page but the root's is freed")

    _ = add_nodes(edit store, is_chain: false)
    check_nodes(edit store, wide, is_chain: false, as_at: 1)
    check_nodes(edit store, deep, is_chain: true, as_at: 1)
    check(store.node(wordy, as_at: 1).text == essay, "an edition keeps a long text")
    check(store.audit_as_at(1).nodes == 2 * count + 2, "an edition keeps every node")

    store.amend((edit draft) => {
      for id in [wide[0], deep[0], wordy] { draft.revive(id, 1, :first_in(root)) }
    })

    for as_at in [none, some(1)] {
      check_nodes(edit store, wide, is_chain: false, as_at)
      check_nodes(edit store, deep, is_chain: true, as_at)
      check(store.node(wordy, as_at).text == essay, "a revived text is as it is in its edition")
    }

    check(store.audit().nodes == 3 * count + 2, "the audit finds every revived node")
  }
}

// A section gains one clause in each amendment, while so many nodes are added elsewhere that each
// clause has its row in a different page of the table of homes. Returns how many blocks it then
// takes to commit the section's move.
fn cost_of_scattered_move(clauses: Size) -> Int {
  var disk = SimulatedDisk.new(4096)
  var store = with Device = edit disk { Store.open() }
  (section, part) = with Device = edit disk {
    (moved, other) = store.amend((edit draft) => {
      (draft.insert(:last_in(root), :section, "1"), draft.insert(:last_in(root), :part, "Other"))
    })

    for _ in 0..clauses {
      store.amend((edit draft) => {
        draft.insert(:last_in(moved), :clause, "a")
        for _ in 0..1100 { draft.insert(:last_in(other), :section, "Elsewhere") }
      })
    }

    store = Store.open()
    (moved, other)
  }

  before = disk.counts.writes
  with Device = edit disk {
    store.amend((edit draft) => draft.move(section, :last_in(part)))
    check(store.parent(section) == part, "the section has moved")
  }

  disk.counts.writes - before
}

fn main() {
  run(256)
  run(4096)
  run(16_384)

  // A page holds about 270 of these clauses.
  for clauses in [150, 260] {
    check(cost_of_scattered_move(clauses) <= clauses + 5, "a move writes a block for each row")
  }

  check(cost_of_scattered_move(600) <= 8, "a move leaves the rows of lower pages alone")
}
