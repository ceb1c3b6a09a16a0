import statutes { Node, NodeId, Store, root }
import statutes/device { Device }
import statutes/simulated_disk { SimulatedDisk }
import ./helpers { outline }
import ./samples { add_sections, five_wordings }

with Device = SimulatedDisk.new(256)

test "a node can go from any size of text to any other, and keeps all else" {
  // An entry in a block of 256 bytes holds 46.
  texts = ["a".repeat(each(0, 8, 46, 47, 3000)), "b".repeat(each(0, 8, 46, 47, 3000))]
  clauses = each(1, 400)
  var store = Store.open()
  section = add_sections(edit store, clauses)
  for text in texts { store.amend((edit draft) => draft.reword(section, text)) }
  store.amend((edit draft) => draft.insert(:first_in(section), :clause, "new"))

  store = Store.open()
  expect store.node(section) == Node { id: section, kind: :section, text: texts[1] }
  numbers = List.filled_by(clauses, n => "{n}").join(" ")
  expect outline(edit store) == "(R {texts[1]}(new {numbers}) T)"
  expect store.audit().nodes == clauses + 5
}

test "a long text that was inserted can be reworded, and leaves nothing behind" {
  var store = Store.open()
  section = store.amend((edit draft) => draft.insert(:last_in(root), :section, "x".repeat(5000)))
  store.amend((edit draft) => draft.reword(section, "S"))
  expect outline(edit store) == "(S)" and store.audit().bytes == 14 + 15
}

test "an old text's pages are used again" {
  set_time_limit(120s)
  var store = Store.open(), after_one = 0
  section = add_sections(edit store)
  wordings = five_wordings()
  for round in 0..200 {
    for text in wordings { store.amend((edit draft) => draft.reword(section, text)) }
    if round == 0 { after_one = all_pages(edit store) }
  }

  expect all_pages(edit store) <= 2 * after_one
}

fn all_pages(edit store: Store) -> Int {
  census = store.audit()
  census.pages + census.free_pages
}

test "the root can't be reworded, and nor can a node that isn't there" {
  var store = Store.open()
  section = add_sections(edit store)
  clause = store.children(section)[0].id
  store.amend((edit draft) => draft.repeal(clause))
  store.amend((edit draft) => {
    expect draft.reword(root, "Law") fails :root_is_fixed
    expect draft.reword(clause, "Back") fails :no_such_node(id) and id == clause

    // The entry that holds this text takes the next id.
    draft.reword(section, "x".repeat(100))
    expect draft.reword(NodeId(8), "") fails :no_such_node(_)
    draft.reword(section, "S")
  })

  expect outline(edit store) == "(R S(1 2) T)"
}

test "a rewording writes its own page, however large the branch is" {
  var store = Store.open()
  section = add_sections(edit store, each(3, 5000))
  store.checkpoint()
  before = Device.counts
  store.amend((edit draft) => draft.reword(section, "Z"))
  store.checkpoint()

  // The page takes up to two blocks of the log, and the checkpoint has two writes of its own.
  expect Device.counts.writes - before.writes <= 5
}

test "a long text takes no more blocks to read if it came from a rewording" {
  text = "x".repeat(100)
  var store = Store.open()
  inserted = store.amend((edit draft) => draft.insert(:last_in(root), :section, text))
  reworded = add_sections(edit store)
  _ = add_sections(edit store, 500)
  store.amend((edit draft) => draft.reword(reworded, text))
  store.checkpoint()

  reads = [inserted, reworded].map(id => {
    var fresh = Store.open()
    before = Device.counts.reads
    expect fresh.node(id).text == text
    Device.counts.reads - before
  })

  expect reads[1] <= reads[0]
}
