// Times a large library of statutes, and two extreme shapes. Its argument is the number of
// statutes, each of which has about 10,000 nodes.
import random
import statutes { NodeId, Store, root }
import statutes/device { Device }
import statutes/simulated_disk { SimulatedDisk }

const wording =
  "The keeper of a hive shall, on the request of any neighbor, give an account of the "
    + "bees and of where they have been, so far as the keeper knows."

data Library { statutes: List<NodeId> = [], sections: List<NodeId> = [] }

data BadUsage {}

BadUsage is Shown {
  fn text(self) -> Text { "give a number of statutes from 2 up, or nothing for 100" }
}

// Runs `work`, which does something `count` times, and prints the cost of each.
fn measure<E>(
  edit disk: SimulatedDisk,
  title: Str,
  count: Int,
  work: fn(edit SimulatedDisk) fails E,
) fails E {
  before = disk.counts
  start = Clock.monotonic()
  work(edit disk)
  micros = F64((Clock.monotonic() - start).micros()) / F64(count)
  reads = F64(disk.counts.reads - before.reads) / F64(count)
  writes = F64(disk.counts.writes - before.writes) / F64(count)
  Console.print(
    "{title.pad_end(34)} {micros.to_fixed(2).pad_start(10)} us {reads.to_fixed(2).pad_start(8)} reads "
      + "{writes.to_fixed(2).pad_start(8)} writes"
  )
}

fn enact(edit store: Store, edit library: Library, edit rng: random.Rng) {
  store.amend((edit draft) => {
    statute = draft.insert(:last_in(root), :statute, "An Act about bees")
    library.statutes.push(statute)
    for _ in 0..20 {
      part = draft.insert(:last_in(statute), :part, "A part")
      for _ in 0..50 {
        section = draft.insert(:last_in(part), :section, "Accounts to be given")
        library.sections.push(section)
        for _ in 0..9 {
          draft.insert(:last_in(section), :clause, wording.first_bytes(40 + rng.below(100)))
        }
      }
    }
  })
}

fn print_census(edit disk: SimulatedDisk, edit store: Store) {
  census = with Device = edit disk { store.audit() }
  Console.print(
    "  {census.nodes.with_commas()} nodes, {census.pages.with_commas()} pages, "
      + "{100 * census.bytes / (census.pages * 4096)}% full, height {census.height}"
  )
}

fn time_library(statutes: Int) {
  var disk = SimulatedDisk.new(), rng = random.new(1), library = Library {}
  var store = with Device = edit disk { Store.open() }
  nodes = statutes * 10_021
  measure(edit disk, "load, a node", nodes, (edit it) => with Device = edit it {
    for _ in 0..statutes { enact(edit store, edit library, edit rng) }
  })

  print_census(edit disk, edit store)
  var bytes_read = 0
  measure(edit disk, "walk it all, a node", nodes, (edit it) => with Device = edit it {
    store.walk(root, node => { bytes_read += node.text.size })
  })

  measure(edit disk, "read a section", 100_000, (edit it) => with Device = edit it {
    for _ in 0..100_000 {
      store.walk(pick(edit rng, library.sections), node => { bytes_read += node.text.size })
    }
  })

  measure(edit disk, "commit an insertion", 100_000, (edit it) => with Device = edit it {
    for _ in 0..100_000 {
      section = pick(edit rng, library.sections)
      store.amend((edit draft) => draft.insert(:first_in(section), :clause, wording))
    }
  })

  measure(edit disk, "commit a section's move", 100_000, (edit it) => with Device = edit it {
    for _ in 0..100_000 {
      store.amend((edit draft) => {
        draft.move(pick(edit rng, library.sections), :after(pick(edit rng, library.sections)))
      })
    }
  })

  measure(edit disk, "commit a statute's move", 10_000, (edit it) => with Device = edit it {
    for _ in 0..10_000 {
      store.amend((edit draft) => {
        draft.move(pick(edit rng, library.statutes), :after(pick(edit rng, library.statutes)))
      })
    }
  })

  print_census(edit disk, edit store)
  disk.cut_power(1)
  measure(edit disk, "recover from a power cut", 1, (edit it) => with Device = edit it {
    store = Store.open()
  })

  measure(edit disk, "commit a statute's repeal", statutes, (edit it) => with Device = edit it {
    for statute in library.statutes { store.amend((edit draft) => draft.repeal(statute)) }
  })

  print_census(edit disk, edit store)
  Console.print("  {bytes_read.with_commas()} bytes of text were read")
}

fn pick(edit rng: random.Rng, ids: [NodeId]) -> NodeId { ids[rng.below(ids.size)] }

fn time_shape(title: Str, is_chain: Bool) {
  var disk = SimulatedDisk.new()
  var store = with Device = edit disk { Store.open() }
  measure(edit disk, title, 1_000_000, (edit it) => with Device = edit it {
    store.amend((edit draft) => {
      var parent = root
      for _ in 0..1_000_000 {
        id = draft.insert(:last_in(parent), :clause, "And so on")
        if is_chain { parent = id }
      }
    })
  })

  print_census(edit disk, edit store)
}

fn main() {
  statutes = match Env.args() {
    [] => 100
    [argument] if argument.to_int() is some(number) and number >= 2 => number
    else => fail BadUsage {}
  }

  time_library(statutes)
  time_shape("load a million siblings, a node", is_chain: false)
  time_shape("load a million levels, a node", is_chain: true)
}
