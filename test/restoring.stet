// Times README.md's way to revive a statute that had lost half of its 10,000 sections.
import statutes { NodeId, Store, root }
import statutes/device { Device }
import statutes/simulated_disk { SimulatedDisk }
import ../demo/restore { restore }
import ./checking { check }

fn lines_of(edit store: Store, id: NodeId, as_at: Int?) -> List<Text> {
  var lines = List<Text>()
  store.walk(
    id,
    node => lines.push("{Int(node.id)} {node.depth} {node.kind} {node.text}"),
    as_at: as_at,
  )
  lines
}

fn main() {
  with Device = SimulatedDisk.new() {
    var store = Store.open()
    (statute, sections, other) = store.amend((edit draft) => {
      act = draft.insert(:last_in(root), :statute, "Act")
      added = List.filled_by(10_000, n => {
        section = draft.insert(:last_in(act), :section, "{n}")
        for clause in 0..9 {
          draft.insert(:last_in(section), :clause, "{n}.{clause}".pad_end(100))
        }

        section
      })

      draft.publish(1)
      (act, added, draft.insert(:last_in(root), :statute, "Other"))
    })

    store.amend((edit draft) => {
      for n in 0..sections.size by 2 { draft.move(sections[n], :last_in(other)) }
      draft.repeal(statute)
    })

    start = Clock.monotonic()
    store.amend((edit draft) => restore(edit draft, statute, 1, :last_in(root)))
    time = Clock.monotonic() - start
    Console.print("restoring the statute: {time}")
    check(time <= 10s, "it takes at most 10 seconds")

    check(store.children(root).map(node => node.id) == [other, statute], "it's last in the root")
    check(
      lines_of(edit store, statute, none) == lines_of(edit store, statute, 1),
      "it's as it stood",
    )
    check(store.children(other).is_empty(), "the other statute is empty again")
    check(store.audit().nodes == 100_003, "the audit finds every node")
  }
}
