// Reading the law as at a date.

import statutes { NodeId, Store, root }
import statutes/device { Device }
import statutes/simulated_disk { SimulatedDisk }
import ./helpers { Source, Withdrawn, outline, publish, read_next_from }
import ./samples {
  Act, add_sections, as_enacted, as_revised, enact_bees, five_wordings, revise_bees,
}

fn enact_revise_and_rename(edit store: Store) -> (Act, NodeId) {
  act = enact_bees(edit store)
  honey = revise_bees(edit store, act)
  store.amend((edit draft) => draft.reword(act.bees, "Beekeeping"))
  (act, honey)
}

test "each date has the latest edition by then, with the same ids"
    with Device = SimulatedDisk.new() {
  var store = Store.open()
  (act, honey) = enact_revise_and_rename(edit store)
  read_next_from(edit store, each(Source.all))

  expect store.editions() == [20200101, 20220601]
  expect outline(edit store, as_at: 20191231) fails :no_edition(20191231)
  for date in [20200101, 20220531] {
    expect outline(edit store, as_at: date) == as_enacted
    expect store.parent(act.follow, as_at: date) == act.swarms
    expect store.children(act.swarms, as_at: date).map(node => node.id) == [act.follow]
    expect store.node(honey, as_at: date) fails :no_such_node(id) and id == honey
    expect store.audit_as_at(date).nodes == 6
  }

  for date in [20220601, 20990101] {
    expect outline(edit store, as_at: date) == as_revised
    expect store.node(act.paces, as_at: date).text == "Twenty paces"
    expect store.node(act.swarms, as_at: date) fails :no_such_node(id) and id == act.swarms
    expect store.audit_as_at(date).nodes == 6
  }

  expect outline(edit store) == "(Beekeeping(Hives(Follow it Twenty paces) Honey))"
  expect store.audit().nodes == 6
}

test "an edition has the changes after its request, and only counts once it's committed" {
  with Device = SimulatedDisk.new() {
    var store = Store.open()
    (act, _) = enact_revise_and_rename(edit store)
    for date in [20220601, 20210101] {
      expect publish(edit store, date) fails :not_after_last_edition(20220601)
    }

    store.amend((edit draft) => {
      draft.publish(20230101)
      expect draft.publish(20240101) fails :already_publishing(20230101)
      wax = draft.insert(:last_in(act.bees), :section, "Wax")
      expect draft.node(act.bees, as_at: 20230101).text == "Bees"
      expect draft.parent(wax, as_at: 20230101) fails :no_such_node(_)
    })

    expect store.editions() == [20200101, 20220601, 20230101]
    expect outline(edit store, as_at: 20230101)
      == "(Beekeeping(Hives(Follow it Twenty paces) Honey Wax))"

    expect store.amend((edit draft) => {
      draft.publish(20250101)
      fail Withdrawn {}
    }) fails Withdrawn {}

    expect store.editions().size == 3
    publish(edit store, 20250101)
    expect store.editions() == [20200101, 20220601, 20230101, 20250101]
  }
}

test "each edition has its own wording, of any size" with Device = SimulatedDisk.new(256) {
  var store = Store.open()
  section = add_sections(edit store)
  wordings = five_wordings()
  for at, text in wordings {
    store.amend((edit draft) => {
      draft.reword(section, text)
      if at == 2 { draft.insert(:first_in(section), :clause, "new") }
      draft.publish(at + 1)
    })
  }

  for at, text in wordings {
    clauses = if at < 2 { "0 1 2" } else { "new 0 1 2" }
    expect outline(edit store, as_at: at + 1) == "(R {text}({clauses}) T)"
    expect store.node(section, as_at: at + 1).text == text
    expect store.audit_as_at(at + 1).nodes == if at < 2 { 7 } else { 8 }
  }

  expect store.audit().nodes == 8
}

test "no way of reading has an answer before the first edition commits" {
  with Device = SimulatedDisk.new() {
    var store = Store.open()
    date = each(Int.min_value(), 0, Int.max_value())
    expect store.audit_as_at(date) fails :no_edition(_)
    store.amend((edit draft) => {
      draft.publish(date)
      expect draft.walk(root, _ => {}, as_at: date) fails :no_edition(_)
      expect draft.node(root, as_at: date) fails :no_edition(_)
      expect draft.children(root, as_at: date) fails :no_edition(_)
      expect draft.parent(root, as_at: date) fails :no_edition(_)
    })

    store.amend((edit draft) => draft.insert(:last_in(root), :statute, "Later"))
    expect outline(edit store, as_at: date) == ""
  }
}

test "a page that was freed before it was ever written can be used after an edition" {
  with Device = SimulatedDisk.new(256) {
    var store = Store.open()
    text = "x".repeat(5000)
    store.amend((edit draft) => {
      draft.repeal(draft.insert(:last_in(root), :section, text))
      draft.publish(1)
    })

    store.amend((edit draft) => draft.insert(:last_in(root), :section, text))
    expect outline(edit store) == "({text})" and outline(edit store, as_at: 1) == ""
  }
}

fn texts_down_to(edit store: Store, id: NodeId, max_depth: Size, as_at: Int) -> List<Text> {
  var texts = List<Text>()
  store.walk(id, node => texts.push(node.text), max_depth, as_at)
  texts
}

test "a walk that stops at a long text gives all of that date's wording" {
  with Device = SimulatedDisk.new() {
    var store = Store.open()
    (first, second) = ("a".repeat(5000), "b".repeat(9000))
    (act, section) = store.amend((edit draft) => {
      statute = draft.insert(:last_in(root), :statute, "Act")
      long = draft.insert(:last_in(statute), :section, first)
      draft.insert(:last_in(long), :clause, "Old")
      draft.publish(1)
      (statute, long)
    })

    store.amend((edit draft) => {
      draft.reword(section, second)
      draft.insert(:first_in(section), :clause, "New")
      draft.publish(2)
    })

    store.amend((edit draft) => draft.repeal(act))
    store = Store.open()
    for as_at in [1, 2] { expect texts_down_to(edit store, act, 0, as_at) == ["Act"] }
    expect texts_down_to(edit store, act, 1, as_at: 1) == ["Act", first]
    expect texts_down_to(edit store, act, 1, as_at: 2) == ["Act", second]
    expect texts_down_to(edit store, act, 2, as_at: 1) == ["Act", first, "Old"]
    expect texts_down_to(edit store, act, 2, as_at: 2) == ["Act", second, "New", "Old"]
  }
}
