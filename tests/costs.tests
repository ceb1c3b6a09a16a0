// How many blocks each kind of request reads and writes.

import random
import statutes { Amendment, NodeId, Place, Refusal, Store, root }
import statutes/device { Address, Device, DeviceFailed }
import statutes/simulated_disk { SimulatedDisk }
import ./helpers { Withdrawn, forgetful, publish, size_of }
import ./model { Model, random_habits }

// Notes the fragments that are read. With a cache of one page, that's all that a request needs.
type Watcher { fragments: Set<Size> = Set() }

Watcher is Device {
  forward id, block_size, write, sync

  fn read(edit self, address: Address) -> List<u8>? fails DeviceFailed {
    if address.area == :fragments and address.index > 0 { @fragments.add(address.index) }
    Device.read(address)
  }
}

// The store has to be forgetful, and its log has to be empty.
fn fragments_in(edit store: Store, id: NodeId) -> Int {
  var watcher = Watcher {}
  with Device = edit watcher {
    store.walk(id, _ => {})
  }

  watcher.fragments.size
}

// A section takes about 900 bytes.
fn add_section(edit draft: Amendment, place: Place) -> NodeId {
  section = draft.insert(place, :section, "A heading of the usual length")
  for _ in 0..8 {
    draft.insert(:last_in(section), :clause, "words ".repeat(16))
  }

  section
}

test "a section is in one page, in whatever order the sections were added" {
  with Device = SimulatedDisk.new() {
    var store = Store.open(forgetful), rng = random.new(1)
    sections = store.amend((edit draft) => {
      parts = List.filled_by(20, _ => draft.insert(:last_in(root), :part, "Part"))
      var added = parts.map(part => add_section(edit draft, :last_in(part)))
      for _ in 0..1000 {
        added.push(add_section(edit draft, :after(added[rng.below(added.size)])))
      }

      added
    })

    store.checkpoint()
    for section in sections { expect fragments_in(edit store, section) == 1 }
  }
}

test "after any amendments, the pages that a branch takes are in proportion to its size" (
  seed: Int,
) {
  set_time_limit(120s)
  with Device = SimulatedDisk.new(512) {
    var store = Store.open(forgetful), rng = random.new(seed), model = Model {}
    for _ in 0..5 {
      habits = random_habits(edit rng)
      store.amend((edit draft) => {
        for _ in 0..80 { model.change_at_random(edit draft, edit rng, habits) }
      })
    }

    store.checkpoint()
    for at, line in model.lines {
      // A node has a header of 14 bytes, and so has each piece of 110 bytes in a long text.
      size = model.lines[at..model.branch_end(at)].sum(it => {
        it.text.size + 14 * if it.text.size <= 110 { 1 } else { 2 + it.text.size.ceil_div(110) }
      })

      // A quarter of a page is 124 bytes, of which the page's own proxy may stand for 9.
      expect fragments_in(edit store, line.id) <= 1 + size / (124 - 9)
    }
  }
}

test "a node with many children stays shallow, wherever they're added and removed" {
  with Device = SimulatedDisk.new(256) {
    var store = Store.open()
    pattern = each("at the end", "in the middle", "forward and back")
    store.amend((edit draft) => {
      middle = draft.insert(:last_in(root), :section, "middle")
      draft.insert(:last_in(root), :section, "end")
      place = if pattern == "in the middle" { Place.after(middle) } else { :last_in(root) }
      for _ in 0..20 {
        added = List.filled_by(400, _ => draft.insert(place, :section, "section"))
        if pattern == "forward and back" {
          for id in reverse added[200..] { draft.repeal(id) }
        }
      }
    })

    expect store.audit().height <= 4
  }
}

test "moving a branch costs no more when it's a hundred times as large" {
  with Device = SimulatedDisk.new(1024) {
    var store = Store.open(forgetful)
    (part, destination) = store.amend((edit draft) => {
      moved = draft.insert(:last_in(root), :part, "To be moved")
      for _ in 0..each(20, 2000) { _ = add_section(edit draft, :last_in(moved)) }
      other = draft.insert(:last_in(root), :part, "To stay")
      (moved, List.filled_by(20, _ => add_section(edit draft, :last_in(other)))[10])
    })

    store.checkpoint()
    before = Device.counts
    var watcher = Watcher {}
    with Device = edit watcher {
      store.amend((edit draft) => draft.move(part, :last_in(destination)))
    }

    expect Device.counts.syncs == before.syncs + 1
    store.checkpoint()

    // The writes are those of the log and of the checkpoint together.
    expect watcher.fragments.size <= 4 and Device.counts.writes - before.writes <= 20
    expect store.parent(part) == destination
    expect fragments_in(edit store, part) > 20
  }
}

// Gives a section some one-letter clauses, and uses up a table page's worth of ids after each. So
// no two of them have their rows in the same page, which is the worst case for a move.
fn add_scattered_clauses(edit store: Store, section: NodeId, count: Size) {
  for _ in 0..count {
    store.amend((edit draft) => {
      draft.insert(:last_in(section), :clause, "a")
      for _ in 0..Device.block_size() / 4 {
        draft.repeal(draft.insert(:last_in(root), :clause, ""))
      }
    })
  }
}

test "a move writes a block for each scattered row in the branch's top page, and for no others" {
  set_time_limit(120s)
  with Device = SimulatedDisk.new(512) {
    var store = Store.open()
    (section, destination) = store.amend((edit draft) => {
      moved = draft.insert(:last_in(root), :section, "To be moved")
      other = draft.insert(:last_in(root), :part, "To stay")
      (moved, List.filled_by(20, _ => draft.insert(:last_in(other), :section, "s".repeat(50)))[10])
    })

    // A page holds 25 of these clauses. Once they've outgrown it, only their proxies are moved.
    (clauses, rows) = each((5, 5), (25, 25), (100, 0), (400, 0))
    add_scattered_clauses(edit store, section, clauses)

    // Opening empties the log, so each page that the move changes is logged whole.
    store = Store.open()
    before = Device.counts
    store.amend((edit draft) => draft.move(section, :last_in(destination)))
    logged = Device.counts.writes - before.writes
    store.checkpoint()
    expect logged <= rows + 8
    expect Device.counts.writes - before.writes - logged <= rows + 8
    expect store.parent(section) == destination and store.children(section).size == clauses
  }
}

test "a small amendment writes one block, and syncs once" with Device = SimulatedDisk.new() {
  var store = Store.open()
  section = store.amend((edit draft) => add_section(edit draft, :last_in(root)))
  before = Device.counts
  store.amend((edit draft) => draft.insert(:first_in(section), :clause, "One more thing"))
  expect Device.counts.writes == before.writes + 1 and Device.counts.syncs == before.syncs + 1
}

test "beside its pages, a checkpoint writes two blocks and an opening writes three" {
  with Device = SimulatedDisk.new() {
    // This changes the header, the root's page and a page of the table of homes.
    var store = Store.open()
    store.amend((edit draft) => draft.insert(:last_in(root), :statute, "Act"))
    before = Device.counts
    is_opening = each(true, false)
    if is_opening { store = Store.open() } else { store.checkpoint() }

    cost = (Device.counts.writes - before.writes - 3, Device.counts.syncs - before.syncs)
    expect cost == if is_opening { (3, 6) } else { (2, 3) }
  }
}

test "a commit syncs once, even if it publishes or keeps pages for an edition" {
  with Device = SimulatedDisk.new() {
    var store = Store.open()
    before = Device.counts.syncs
    publish(edit store, 1)
    store.amend((edit draft) => add_section(edit draft, :last_in(root)))
    expect Device.counts.syncs == before + 2
  }
}

test "before the first edition, a commit reads only the labels" with Device = SimulatedDisk.new() {
  var store = Store.open(forgetful)
  section = store.amend((edit draft) => add_section(edit draft, :last_in(root)))
  store.checkpoint()
  reads = store.amend((edit draft) => {
    draft.move(section, :first_in(root))
    Device.counts.reads
  })

  expect Device.counts.reads == reads + 2
}

test "a text that no edition has takes no space in them" with Device = SimulatedDisk.new() {
  var store = Store.open()
  section = store.amend((edit draft) => draft.insert(:last_in(root), :section, "S"))
  for date in 0..10 {
    store.amend((edit draft) => draft.reword(section, "{date}".repeat(400_000)))
    store.amend((edit draft) => {
      draft.reword(section, "S")
      draft.publish(date)
    })
  }

  // The long text takes 100 pages. An edition has a copy of the header, the root's page and a page
  // of each table, and 100 rows of the index.
  store.checkpoint()
  expect size_of(:editions) <= 10 * 6
}

fn add_part(edit draft: Amendment) -> NodeId {
  part = draft.insert(:last_in(root), :part, "Part")
  for _ in 0..200 { _ = add_section(edit draft, :last_in(part)) }
  part
}

test "a revival reads about what a walk and an insertion would, however small the cache is" {
  with Device = SimulatedDisk.new(1024) {
    var store = Store.open(forgetful)
    part = store.amend((edit draft) => add_part(edit draft))
    publish(edit store, 1)
    store.amend((edit draft) => draft.repeal(part))
    store.checkpoint()

    var before = Device.counts.reads, costs = List<Int>()
    store.walk(part, _ => {}, as_at: 1)
    walk = Device.counts.reads - before
    for is_revival in [false, true] {
      before = Device.counts.reads
      expect store.amend((edit draft) => {
        if is_revival { draft.revive(part, 1, :last_in(root)) } else { _ = add_part(edit draft) }
        costs.push(Device.counts.reads - before)
        fail Withdrawn {}
      }) fails Withdrawn {}
    }

    // Its 1,801 ids are in 8 pages of the table, and it reads each of those twice. It takes no
    // id, so the header isn't in the draft until the first split, which costs 3 reads more.
    expect costs[1] <= walk + costs[0] + 2 * 8 + 3
  }
}

test "refusing to revive a node that's in force doesn't read its branch" {
  with Device = SimulatedDisk.new(1024) {
    var store = Store.open(forgetful), watcher = Watcher {}
    part = store.amend((edit draft) => add_part(edit draft))
    publish(edit store, 1)
    store.checkpoint()
    with Device = edit watcher {
      expect store.amend((edit draft) => draft.revive(part, 1, :last_in(root))) fails Refusal(
        :not_repealed(_)
      )
    }

    expect watcher.fragments.size <= 2
  }
}

test "a revival writes at most a block for each scattered row" {
  with Device = SimulatedDisk.new(512) {
    var store = Store.open()
    section = store.amend((edit draft) => draft.insert(:last_in(root), :section, "S"))
    add_scattered_clauses(edit store, section, 25)
    publish(edit store, 1)
    store.amend((edit draft) => draft.repeal(section))
    store.checkpoint()
    before = Device.counts.writes
    store.amend((edit draft) => draft.revive(section, 1, :last_in(root)))
    expect Device.counts.writes - before <= 25 + 8
  }
}
