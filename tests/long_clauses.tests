// How many blocks it takes to read a section whose clauses have long texts.

import random { Rng }
import statutes { Amendment, NodeId, Store, root }
import statutes/device { BlockSize, Device }
import statutes/simulated_disk { SimulatedDisk }
import ./helpers { publish }

with Device = SimulatedDisk.new()

data Clause { text_size: Size, subclauses: Size = 0 }

// Gives a section each clause in an amendment of its own, which then adds `between` empty clauses
// to another statute, `nesting` levels down. Returns the reads for a walk and for a list of its
// children, and then for both as at a date.
fn reads_for(
  block_size: BlockSize,
  clauses: [Clause],
  between: Size,
  nesting: Size = 0,
) -> List<Int> {
  with Device = SimulatedDisk.new(block_size) {
    var store = Store.open()
    (section, other) = store.amend((edit draft) => {
      statute = draft.insert(:last_in(root), :statute, "Act")
      added = draft.insert(:last_in(statute), :section, "S")
      var innermost = draft.insert(:last_in(root), :statute, "Other")
      for _ in 0..nesting {
        innermost = draft.insert(:last_in(innermost), :part, "p".repeat(40))
      }

      (added, innermost)
    })

    texts = List.filled_by(clauses.size, n => "{n}".pad_end(clauses[n].text_size, '.'))
    for n, clause in clauses {
      store.amend((edit draft) => {
        id = draft.insert(:last_in(section), :clause, texts[n])
        for _ in 0..clause.subclauses { draft.insert(:last_in(id), :clause, "s".repeat(40)) }
        for _ in 0..between { draft.insert(:last_in(other), :clause, "") }
      })
    }

    var reads = List<Int>()
    for as_at in [none, some(1)] {
      if as_at is some(date) { publish(edit store, date) }
      reads.append(reads_to_walk_and_list(edit store, section, texts, as_at))
    }

    reads
  }
}

// Each reading follows a checkpoint and an opening, and has to give these texts for the clauses.
fn reads_to_walk_and_list(
  edit store: Store,
  section: NodeId,
  texts: [Text],
  as_at: Int?,
) -> List<Int> {
  store.checkpoint()
  [true, false].map(is_walk => {
    store = Store.open()
    before = Device.counts.reads
    expect texts_in(edit store, section, is_walk, as_at) == texts
    Device.counts.reads - before
  })
}

fn texts_in(edit store: Store, section: NodeId, is_walk: Bool, as_at: Int?) -> List<Text> {
  if not is_walk { return store.children(section, as_at).map(node => node.text) }
  var texts = List<Text>()
  store.walk(section, node => if node.depth == 1 { texts.push(node.text) }, as_at: as_at)
  texts
}

fn expect_at_most(reads: [Int], limits: [Int]) {
  for i, count in reads { expect count <= limits[i] }
}

test "long clauses that were added far apart don't take a block each" {
  set_time_limit(120s)
  (count, limit) = each((9, 9), (100, 39))
  reads = reads_for(4096, List.filled(count, Clause { text_size: 1100 }), between: 1100)
  expect_at_most(reads, [limit, limit, limit + 2, limit + 2])
}

fn clause_at_random(edit rng: Rng) -> Clause {
  Clause {
    text_size: [10, 47, 100, 600][rng.below(4)],
    subclauses: [0, 0, 2, 8, 30, 120][rng.below(6)],
  }
}

test "what's added between a section's clauses costs its reading at most two blocks" (seed: Int) {
  set_time_limit(120s)
  var rng = random.new(seed)
  usual = clause_at_random(edit rng)
  variety = [0.0, 0.3, 1.0][rng.below(3)]
  clauses = List.filled_by(1 + rng.below(12), _ => {
    if rng.chance(variety) { clause_at_random(edit rng) } else { usual }
  })

  block_size: BlockSize = [256, 512][rng.below(2)]
  between = 1 + rng.below(150)
  for nesting in [0, 30] {
    limits = reads_for(block_size, clauses, between: 0, nesting).map(reads => reads + 2)
    apart = reads_for(block_size, clauses, between, nesting)
    expect apart[0] <= limits[0] and apart[2] <= limits[2]

    // Law that shares a page with the section can have it cut in other places, which may part more
    // clauses from their texts.
    if nesting > 0 { expect_at_most(apart, limits) }
  }
}

test "a section that was built in one go takes no more than when every text was looked up" {
  // These put a clause's first child in its own page, and one, two and three pages below it.
  (subclauses, walk, list) = each((0, 6, 6), (10, 15, 8), (200, 222, 12), (3000, 3168, 11))
  reads = reads_for(256, List.filled(3, Clause { text_size: 100, subclauses }), between: 0)
  expect_at_most(reads, [walk, list, walk + 2, list + 2])
}

fn add_section(edit draft: Amendment) -> NodeId {
  draft.insert(:last_in(draft.insert(:last_in(root), :statute, "A")), :section, "S")
}

test "editions that were published while a section grew only cost its reading as at a date" {
  set_time_limit(120s)
  (between, limit_as_at) = each((1100, 51), (0, 43))
  var store = Store.open()
  (section, other) = store.amend((edit draft) => {
    (add_section(edit draft), draft.insert(:last_in(root), :statute, "B"))
  })

  texts = List.filled_by(100, n => "{n}".pad_end(1100, '.'))
  for n, text in texts {
    store.amend((edit draft) => {
      draft.insert(:last_in(section), :clause, text)
      for _ in 0..between { draft.insert(:last_in(other), :clause, "") }
      draft.publish(n + 1)
    })
  }

  for (as_at, limit) in [(none, 37), (some(100), limit_as_at)] {
    expect_at_most(reads_to_walk_and_list(edit store, section, texts, as_at), [limit, limit])
  }
}

test "listing clauses takes few blocks when only some of their texts are deep" {
  (subclauses, limit) = each(([0, 3000, 3000], 9), ([10, 3000, 3000], 11), ([3000, 10, 3000], 10))
  with Device = SimulatedDisk.new(256) {
    var store = Store.open()
    texts = List.filled_by(3, n => "{n}".pad_end(100, '.'))
    section = store.amend((edit draft) => {
      added = add_section(edit draft)
      for n, text in texts {
        clause = draft.insert(:last_in(added), :clause, text)
        for _ in 0..subclauses[n] { draft.insert(:last_in(clause), :clause, "s".repeat(40)) }
      }

      added
    })

    expect reads_to_walk_and_list(edit store, section, texts, none)[1] <= limit
  }
}
