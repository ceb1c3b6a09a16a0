// What editions cost in a library of 200,000 nodes, and that they outlast all of it.
import crc
import random
import statutes { Amendment, NodeId, Store, root }
import statutes/device { Device }
import statutes/simulated_disk { SimulatedDisk }
import ./checking { check }

const nodes_in_library = 1 + 20 * (1 + 10 * (1 + 100 * 10))

type Library {
  disk: SimulatedDisk,
  store: Store,
  statutes: List<NodeId> = [],
  clauses: List<NodeId> = [],
}

type Change =
  | publish(Int)
  | enact
  | move_last(NodeId)
  | retitle(NodeId)
  | repeal(NodeId)
  | revive(NodeId, Int)

fn check_cost(what: Str, blocks: Int, limit: Int) {
  Console.print("{what}: {blocks}")
  check(blocks <= limit, "{what} takes at most {limit} blocks")
}

fn add_statute(edit draft: Amendment, edit clauses: List<NodeId>) -> NodeId {
  statute = draft.insert(:last_in(root), :statute, "An Act")
  for _ in 0..10 {
    part = draft.insert(:last_in(statute), :part, "A part")
    for _ in 0..100 {
      section = draft.insert(:last_in(part), :section, "A section")
      for _ in 0..9 {
        clauses.push(draft.insert(:last_in(section), :clause, "{clauses.size}".pad_end(100)))
      }
    }
  }

  statute
}

fn Library.new() -> Library {
  var disk = SimulatedDisk.new()
  store = with Device = edit disk { Store.open() }
  var library = Library { disk, store }
  library.add_statutes()
  library
}

fn Library.add_statutes(edit self) {
  for _ in 0..20 { @amend(:enact) }
}

// Returns the blocks that the amendment writes, from one checkpoint to the end of the next.
fn Library.amend(edit self, change: Change) -> ignorable Int {
  with Device = edit @disk { @store.checkpoint() }
  before = @disk.counts.writes
  with Device = edit @disk {
    @store.amend((edit draft) => match change {
      :publish(date) => draft.publish(date)
      :enact => @statutes.push(add_statute(edit draft, edit @clauses))
      :move_last(id) => draft.move(id, :last_in(root))
      :retitle(id) => draft.reword(id, "A longer title")
      :repeal(id) => draft.repeal(id)
      :revive(id, date) => draft.revive(id, date, :last_in(root))
    })

    @store.checkpoint()
  }

  @disk.counts.writes - before
}

fn Library.reopen(edit self) {
  with Device = edit @disk { @store = Store.open() }
}

// Audits the library as at a date, and returns a checksum of all that a walk of it gives.
fn Library.digest(edit self, date: Int) -> u32 {
  var sum: u32 = 0
  with Device = edit @disk {
    check(@store.audit_as_at(date).nodes == nodes_in_library, "an audit finds every node")
    @store.walk(root, node => {
      sum = crc.crc32c(sum, "{Int(node.id)} {node.depth} {node.kind} {node.text}\n")
    }, as_at: date)
  }

  sum
}

fn check_writes() {
  var library = Library.new()
  statutes = copy library.statutes
  repeal = library.amend(:repeal(statutes[5]))
  enactment = library.amend(:enact)

  check_cost("the first edition", library.amend(:publish(1)), 20)
  check_cost("a statute's move", library.amend(:move_last(statutes[0])), 60)
  check_cost("a later edition", library.amend(:publish(2)), 20)
  check_cost("a title's rewording", library.amend(:retitle(statutes[1])), 60)

  library.amend(:publish(3))
  check_cost("a repeal, which took {repeal}", library.amend(:repeal(statutes[6])), 3 * repeal)
  check_cost("a statute in its pages, which took {enactment}", library.amend(:enact), 3 * enactment)
}

// Returns the library with the statute, which is in edition 1.
fn library_less_a_statute() -> (Library, NodeId) {
  var library = Library.new()
  statute = library.statutes[5]
  library.amend(:publish(1))
  library.amend(:repeal(statute))
  (library, statute)
}

fn check_a_revival() {
  var other = library_less_a_statute().0
  enactment = other.amend(:enact)
  var (library, statute) = library_less_a_statute()
  revival = library.amend(:revive(statute, 1))
  check_cost("a statute's revival, where a new one took {enactment}", revival, 2 * enactment)

  var sections = List<NodeId>(), most = 0
  with Device = edit library.disk {
    check(library.store.audit().nodes == nodes_in_library, "an audit finds every node")
    library.store.walk(statute, node => if node.kind == :section { sections.push(node.id) })
  }

  check(sections.size == 1000, "every section is back")
  for section in sections {
    library.reopen()
    before = library.disk.counts.reads
    with Device = edit library.disk {
      library.store.walk(section, _ => {})
    }

    most = max(most, library.disk.counts.reads - before)
  }

  check_cost("reading any of its sections", most, 6)
}

fn check_a_thousand_editions() {
  var library = Library.new(), rng = random.new(1)
  clause = library.clauses.remove(90_004)
  section = with Device = edit library.disk {
    for date in 1..=1000 {
      other = library.clauses[rng.below(library.clauses.size)]
      library.store.amend((edit draft) => {
        draft.reword(clause, "{date}")
        draft.reword(other, "As amended on {date}")
        draft.publish(date)
      })
    }

    library.store.checkpoint()
    library.store.parent(clause) else panic("a clause has a section")
  }

  dates = [1, 500, 1000]
  for date in dates {
    check_cost("opening and a section as at {date}", library.reads_for(section, clause, date), 40)
  }

  check_cost(
    "opening and a section of the present law",
    library.reads_for(section, clause, none),
    8,
  )

  digests = dates.map(date => library.digest(date))
  for statute in copy library.statutes { library.amend(:repeal(statute)) }
  library.add_statutes()
  library.reopen()
  check(dates.map(date => library.digest(date)) == digests, "the editions are as they were")
}

// The blocks that it takes to open the store and walk a section, whose clause has to give the date.
fn Library.reads_for(edit self, section: NodeId, clause: NodeId, as_at: Int?) -> Int {
  before = @disk.counts.reads
  @reopen()
  var wording = ""
  with Device = edit @disk {
    @store.walk(section, node => if node.id == clause { wording = node.text }, as_at: as_at)
  }

  check(wording == "{as_at else 1000}", "the clause has that date's wording")
  @disk.counts.reads - before
}

fn main() {
  check_writes()
  check_a_revival()
  check_a_thousand_editions()
}
