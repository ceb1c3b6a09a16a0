import statutes { Node, NodeId, Store, root }
import statutes/device { Device }
import statutes/simulated_disk { SimulatedDisk }

with Device = SimulatedDisk.new(256)

data Stop { text: Text }

// A part with 300 sections, each of which has one clause.
fn add_part(edit store: Store) -> (NodeId, List<NodeId>) {
  store.amend((edit draft) => {
    part = draft.insert(:last_in(root), :part, "Bees")
    sections = List.filled_by(300, n => draft.insert(:last_in(part), :section, "s{n}"))
    for n, section in sections { draft.insert(:last_in(section), :clause, "c{n}") }
    (part, sections)
  })
}

test "a node, its children and its parent are found across pages" {
  var store = Store.open()
  (part, sections) = add_part(edit store)
  expect store.node(part) == Node { id: part, kind: :part, text: "Bees" }
  expect store.children(part).map(node => node.id) == sections
  expect sections.all(section => store.parent(section) == part)
  expect store.parent(part) == root and store.parent(root) is none
  expect store.node(root) == Node { id: root, kind: :collection, text: "" }
}

test "an amendment reads its own changes" {
  var store = Store.open()
  (part, sections) = add_part(edit store)
  store.amend((edit draft) => {
    draft.move(sections[7], :last_in(sections[200]))
    expect draft.parent(sections[7]) == sections[200]
    expect draft.children(sections[200]).map(node => node.text) == ["c200", "s7"]
    draft.repeal(part)
    expect draft.node(sections[7]) fails :no_such_node(_)
  })
}

test "a walk stops at its depth, or when its visitor fails" {
  var store = Store.open(), visited = 0
  _ = add_part(edit store)
  store.walk(root, _ => { visited += 1 }, max_depth: 2)
  expect visited == 302
  expect store.walk(root, node => if node.kind == :clause {
    fail Stop { text: node.text }
  }) fails Stop { text: "c0" }
}
