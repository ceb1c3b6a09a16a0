// Enacts a statute, amends it, and cuts the power in the middle of a second amendment.
import statutes { NodeId, Refusal, StorageError, Store, root }
import statutes/device { Device }
import statutes/simulated_disk { SimulatedDisk }

data Act { id: NodeId, hives: NodeId, swarms: NodeId, pursuit: NodeId, bells: NodeId }

fn enact(edit store: Store) -> Act {
  store.amend((edit draft) => {
    id = draft.insert(:last_in(root), :statute, "The Beekeeping Act")
    hives = draft.insert(:last_in(id), :part, "Hives")
    siting = draft.insert(:last_in(hives), :section, "Where a hive may stand")
    draft.insert(:last_in(siting), :clause, "Not within ten paces of a bakery.")
    pursuit = draft.insert(:last_in(hives), :section, "Pursuit of a swarm")
    draft.insert(:last_in(pursuit), :clause, "A keeper may follow it over any hedge.")
    swarms = draft.insert(:last_in(id), :part, "Swarms")
    bells = draft.insert(:last_in(swarms), :section, "Ringing of bells")
    draft.insert(:last_in(bells), :clause, "A keeper shall ring one while in pursuit.")
    Act { id, hives, swarms, pursuit, bells }
  })
}

fn show(edit store: Store, title: Str, id: NodeId) {
  Console.print("{title}:")
  store.walk(id, node => Console.print("{"  ".repeat(node.depth + 1)}{node.text}"))
  census = store.audit()
  Console.print("({census.nodes} nodes in {census.pages.with_noun("page", "pages")})\n")
}

fn main() {
  // Blocks this small make even a short statute split and rejoin. The default is 4,096 bytes.
  var disk = SimulatedDisk.new(block_size: 256)

  var store = with Device = edit disk { Store.open() }
  act = with Device = edit disk { enact(edit store) }

  with Device = edit disk {
    show(edit store, "As enacted", act.id)

    store.amend((edit draft) => {
      draft.move(act.pursuit, :first_in(act.swarms))
      draft.insert(:last_in(act.pursuit), :clause, "The keeper shall mend the hedge.")
      draft.repeal(act.bells)
    })

    show(edit store, "As amended", act.id)

    // The refusal undoes the repeal too.
    store.amend((edit draft) => {
      draft.repeal(act.hives)
      draft.move(act.swarms, :last_in(act.pursuit))
    }) catch Refusal(refusal) {
      Console.print("Refused: {refusal}")
    }
  }

  disk.fail_after(2)
  with Device = edit disk {
    store.amend((edit draft) => {
      draft.repeal(act.hives)
      draft.insert(:last_in(act.id), :part, "Wasps")
    }) catch StorageError(failure) {
      Console.print("Failed: {failure}\n")
    }
  }

  disk.cut_power_with(_ => :torn)
  with Device = edit disk {
    store = Store.open()
    show(edit store, "After the power cut", act.id)
  }
}
