// A Store is used under the `with Device` of another store's disk.

import random { Rng }
import statutes { Options, StorageError, Store, root }
import statutes/device { BlockSize, Device }
import statutes/simulated_disk { SimulatedDisk }
import ./helpers { empty_memory, enact, outline }
import ./model { Model, contents }
import ./old_disks { format_1_disk }

type Library { disk: SimulatedDisk, store: Store }

fn Library.on(take disk: SimulatedDisk) -> Library {
  store = with Device = edit disk { Store.open() }
  Library { disk, store }
}

fn Library.of(titles: [Str], block_size: BlockSize = 4096) -> Library {
  var library = Library.on(SimulatedDisk.new(block_size))
  with Device = edit library.disk {
    for title in titles { enact(edit library.store, title) }
  }

  library
}

// Opens the store again, and returns what it holds.
fn Library.reopen(edit self) -> Text {
  with Device = edit @disk {
    @store = Store.open()
    outline(edit @store)
  }
}

test "a store can't amend or checkpoint another's disk, and carries on under its own" {
  var a = Library.of(["Apples"]), b = Library.of(["Bees", "Boats"], each(4096, 256))
  writes = (a.disk.counts.writes, b.disk.counts.writes)
  with Device = edit b.disk {
    expect enact(edit a.store, "Axes") fails StorageError.wrong_disk
    expect a.store.checkpoint() fails :wrong_disk
  }

  expect (a.disk.counts.writes, b.disk.counts.writes) == writes
  with Device = edit a.disk { enact(edit a.store, "Axes") }
  expect a.reopen() == "(Apples Axes)"
  expect b.reopen() == "(Bees Boats)"
}

test "a store with nothing in memory doesn't read another's disk" {
  var a = Library.of(["Apples"]), b = Library.of(["Bees", "Boats"])
  with Device = edit a.disk { empty_memory(edit a.store) }
  with Device = edit b.disk { empty_memory(edit b.store) }

  var visited = List<Text>()
  with Device = edit b.disk {
    expect a.store.walk(root, node => visited.push(node.text)) fails StorageError.wrong_disk
  }

  expect visited.is_empty()
  with Device = edit a.disk { enact(edit a.store, "Axes") }
  expect a.reopen() == "(Apples Axes)"
}

test "a disk that the first version wrote is protected, even from another with the same blocks" {
  var first = Library.on(format_1_disk())
  var other = if each(true, false) {
    Library.of(["Bees", "Boats"])
  } else {
    Library.on(format_1_disk())
  }

  first_had = with Device = edit first.disk { outline(edit first.store) }
  other_had = with Device = edit other.disk { outline(edit other.store) }
  with Device = edit other.disk {
    expect enact(edit first.store, "Axes") fails StorageError.wrong_disk
  }

  with Device = edit first.disk {
    expect enact(edit other.store, "Axes") fails StorageError.wrong_disk
  }

  expect first.reopen() == first_had
  expect other.reopen() == other_had
}

test "disks that have had the same calls are told apart, even if they were copied while new" {
  blank = SimulatedDisk.new()
  var a = Library.on(blank), b = Library.on(blank), unused = copy blank
  with Device = edit b.disk {
    expect enact(edit a.store, "Axes") fails StorageError.wrong_disk
  }

  with Device = edit unused {
    expect enact(edit a.store, "Axes") fails StorageError.wrong_disk
  }

  expect b.reopen() == "" and unused.counts.writes == 0
}

test "a copy of a simulated disk that's been opened counts as the same disk" {
  var a = Library.of(["Apples"])
  var twin = copy a.disk
  with Device = edit twin {
    enact(edit a.store, "Axes")
    var store = Store.open()
    expect outline(edit store) == "(Apples Axes)"
  }

  expect a.reopen() == "(Apples)"
}

fn open_at_random(edit rng: Rng) -> Store {
  Store.open(Options { cache_pages: [1, 1000][rng.below(2)], log_blocks: 1 + rng.below(20) })
}

// Makes one call under the surrounding disk. `model` has what the store should hold.
fn call_at_random(edit store: Store, edit model: Model, edit rng: Rng) {
  match rng.below(5) {
    0 => store.checkpoint()
    1 => {
      found = contents(edit store)
      expect found == model
    }
    2 => {
      census = store.audit()
      expect census.nodes == model.lines.size
    }
    else => {
      var amended = copy model
      amended.commit_at_random(edit store, edit rng)
      model = amended
    }
  }
}

test "whichever disk each call is made under, each library keeps just its own law" (seed: Int) {
  set_time_limit(120s)
  var rng = random.new(seed), models = List.filled(3, Model {})
  var disks = List<SimulatedDisk>(), stores = List<Store>()
  for at in 0..3 {
    disks.push(SimulatedDisk.new([256, 256, 1024][rng.below(3)]))
    stores.push(with Device = edit disks[at] { open_at_random(edit rng) })
  }

  for _ in 0..60 {
    own = rng.below(3)
    used = if rng.chance(0.5) { own } else { rng.below(3) }
    writes = disks[used].counts.writes
    with Device = edit disks[used] {
      if rng.chance(0.1) {
        stores[used] = open_at_random(edit rng)
        continue
      }

      call_at_random(edit stores[own], edit models[own], edit rng) catch StorageError(:wrong_disk) {
        expect used != own
      }
    }

    expect used == own or disks[used].counts.writes == writes
  }

  for at, model in models {
    with Device = edit disks[at] {
      expect contents(edit stores[at]) == model
      var reopened = Store.open()
      expect contents(edit reopened) == model and reopened.audit().nodes == model.lines.size
    }
  }
}
