import statutes { NodeId, Store, root }
import statutes/device { Device }
import statutes/simulated_disk { SimulatedDisk }
import ./helpers { Withdrawn, enact, outline }

with Device = SimulatedDisk.new(256)

test "a node goes first, last, before or after" {
  var store = Store.open()
  store.amend((edit draft) => {
    act = draft.insert(:last_in(root), :statute, "Act")
    two = draft.insert(:first_in(act), :section, "2")
    draft.insert(:last_in(two), :clause, "a")
    draft.insert(:last_in(act), :section, "4")
    draft.insert(:after(two), :section, "3")
    draft.insert(:before(two), :section, "1")
    draft.insert(:first_in(act), :section, "0")
  })

  expect outline(edit store) == "(Act(0 1 2(a) 3 4))"
  store = Store.open()
  expect outline(edit store) == "(Act(0 1 2(a) 3 4))"
}

test "siblings keep their order as their pages split" {
  var store = Store.open()
  store.amend((edit draft) => {
    for n in 1000..2000 { draft.insert(:last_in(root), :section, "{n}") }
    for n in reverse 0..1000 { draft.insert(:first_in(root), :section, "{n}") }
  })

  expect outline(edit store) == "({List.filled_by(2000, n => "{n}").join(" ")})"
}

test "an amendment that fails leaves nothing behind, even if it split pages" {
  var store = Store.open()
  expect store.amend((edit draft) => {
    for n in 0..100 { draft.insert(:last_in(root), :section, "{n}") }
    fail Withdrawn {}
  }) fails Withdrawn {}

  store.amend((edit draft) => { draft.insert(:last_in(root), :statute, "Act") })
  expect outline(edit store) == "(Act)"
}

test "a place that doesn't exist is refused" {
  var store = Store.open()
  store.amend((edit draft) => {
    expect draft.insert(:before(root), :statute, "") fails :beside_root
    expect draft.insert(:after(root), :statute, "") fails :beside_root
    for number in [Int.min_value(), 0, 2, Int.max_value()] {
      expect draft.insert(:last_in(NodeId(number)), :statute, "") fails :no_such_node(_)
    }
  })

  expect outline(edit store) == ""
}

test "a repeal takes a whole branch, and its ids find nothing" {
  var store = Store.open()
  (part, section) = store.amend((edit draft) => {
    draft.insert(:last_in(root), :part, "I")
    doomed = draft.insert(:last_in(root), :part, "II")
    draft.insert(:last_in(root), :part, "III")
    sections = List.filled_by(500, n => draft.insert(:last_in(doomed), :section, "{n}"))
    (doomed, sections[250])
  })

  store.amend((edit draft) => {
    draft.repeal(part)
    expect draft.repeal(part) fails :no_such_node(_)
    expect draft.insert(:after(section), :section, "") fails :no_such_node(_)
    expect draft.repeal(root) fails :root_is_fixed
  })

  expect outline(edit store) == "(I III)"
  census = store.audit()
  expect census.nodes == 3 and census.pages == 1 and census.free_pages > 30
}

test "siblings keep their order as their pages are rejoined, until one page is left" {
  var store = Store.open()
  ids = store.amend((edit draft) => {
    List.filled_by(1000, n => draft.insert(:last_in(root), :section, "{n}"))
  })

  expect store.audit().height == 3
  var left = List.filled_by(1000, n => n)
  for step in [2, 10, 100, 500] {
    store.amend((edit draft) => {
      for n in left {
        if n % step != 0 { draft.repeal(ids[n]) }
      }
    })

    left.retain(n => n % step == 0)
    expect outline(edit store) == "({left.map(n => "{n}").join(" ")})"
    expect store.audit().nodes == left.size + 1
  }

  expect store.audit().pages == 1
}

test "text of any size reads back, and stays ahead of its node's children" {
  // An entry in a block of 256 bytes holds 46, so pieces end in the middle of these characters.
  text = "x".repeat(each(0, 1, 2)) + "€".repeat(each(0, 15, 16, 80, 5000))
  var store = Store.open()
  section = store.amend((edit draft) => {
    long = draft.insert(:last_in(root), :section, text)
    for n in reverse 0..50 { draft.insert(:first_in(long), :clause, "{n}") }
    long
  })

  expect outline(edit store, section) == "{text}({List.filled_by(50, n => "{n}").join(" ")})"
  expect store.audit().nodes == 52

  store.amend((edit draft) => draft.repeal(section))
  expect store.audit().bytes == 14
}

test "the entry that holds a long text can't be reached by guessing its id" {
  var store = Store.open()
  store.amend((edit draft) => {
    hidden = NodeId(Int(draft.insert(:last_in(root), :section, "x".repeat(500))) + 1)
    expect draft.repeal(hidden) fails :no_such_node(_)
    expect draft.move(hidden, :last_in(root)) fails :no_such_node(_)
    expect draft.insert(:before(hidden), :clause, "") fails :no_such_node(_)
  })
}

test "a long text takes an id of its own, and an amendment that fails takes none" {
  with Device = SimulatedDisk.new() {
    var store = Store.open()
    expect enact(edit store, "a".repeat(1006)) == NodeId(2)
    expect enact(edit store, "b".repeat(1007)) == NodeId(3)
    expect store.amend((edit draft) => {
      expect draft.insert(:last_in(root), :statute, "Withdrawn") == NodeId(5)
      fail Withdrawn {}
    }) fails Withdrawn {}

    expect enact(edit store, "C") == NodeId(5)
    store.amend((edit draft) => draft.reword(NodeId(5), "c".repeat(1007)))
    expect enact(edit store, "D") == NodeId(7)
    for hidden in [NodeId(4), NodeId(6)] {
      expect store.node(hidden) fails :no_such_node(id) and id == hidden
    }

    census = store.audit()
    expect census.nodes == 5 and census.pages == 1 and census.bytes == 3183
  }
}
