import statutes { NodeId, Place, Store, root }
import statutes/device { Device }
import statutes/simulated_disk { SimulatedDisk }
import ./helpers { outline }

with Device = SimulatedDisk.new(256)

// Each node is inside the one before.
fn add_chain(edit store: Store, length: Size) -> List<NodeId> {
  store.amend((edit draft) => {
    var chain: List<NodeId> = [root]
    for n in 0..length { chain.push(draft.insert(:last_in(chain[n]), :clause, "{n}")) }
    copy chain[1..]
  })
}

test "a branch moves with its descendants, and keeps its ids" {
  var store = Store.open()
  store.amend((edit draft) => {
    one = draft.insert(:last_in(root), :part, "I")
    two = draft.insert(:last_in(root), :part, "II")
    section = draft.insert(:last_in(one), :section, "1")
    clause = draft.insert(:last_in(section), :clause, "a")
    draft.move(section, :first_in(two))
    draft.move(one, :after(clause))
    draft.move(one, :before(one))
    draft.move(clause, :last_in(section))
  })

  expect outline(edit store) == "(II(1(I a)))"
}

test "no branch can go inside itself, however many pages lie between" {
  var store = Store.open()
  chain = add_chain(edit store, 60)
  before = outline(edit store)
  expect store.audit().height > 5
  counts = Device.counts

  store.amend((edit draft) => {
    for i, outer in chain {
      expect draft.move(outer, :first_in(outer)) fails :inside_itself(_)
      expect draft.move(outer, :last_in(outer)) fails :inside_itself(_)
      expect draft.move(root, :last_in(outer)) fails :root_is_fixed
      for inner in chain[i + 1..] {
        for place in [Place.first_in(inner), :last_in(inner), :before(inner), :after(inner)] {
          expect draft.move(outer, place) fails :inside_itself(id) and id == outer
        }
      }
    }
  })

  expect outline(edit store) == before and Device.counts.writes == counts.writes
}

test "two moves that are each allowed can't make a loop together" {
  var store = Store.open()
  first = add_chain(edit store, 40)
  second = add_chain(edit store, 40)
  before = outline(edit store)
  expect store.amend((edit draft) => {
    draft.move(first[0], :last_in(second[39]))
    draft.move(second[0], :last_in(first[39]))
  }) fails :inside_itself(_)

  expect outline(edit store) == before
}

test "a chain can be turned upside down" {
  var store = Store.open()
  chain = add_chain(edit store, 200)
  store.amend((edit draft) => {
    draft.move(chain[199], :last_in(root))
    for n in reverse 0..199 { draft.move(chain[n], :last_in(chain[n + 1])) }
  })

  expect outline(edit store) == List.filled_by(200, n => "({199 - n}").join("") + ")".repeat(200)
  expect store.audit().nodes == 201
}
