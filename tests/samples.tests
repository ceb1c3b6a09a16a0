// Small libraries that more than one file of tests begins with.

import statutes { Amendment, NodeId, Store, root }
import ./helpers { outline }
import ./model { contents }

// Adds a section "S" with some clauses, between two others.
pub fn add_sections(edit store: Store, clauses: Size = 3) -> NodeId {
  store.amend((edit draft) => {
    sections = ["R", "S", "T"].map(text => draft.insert(:last_in(root), :section, text))
    for n in 0..clauses { draft.insert(:last_in(sections[1]), :clause, "{n}") }
    sections[1]
  })
}

pub fn five_wordings() -> List<Text> {
  ["x".repeat(100_000), "", "§".repeat(50_000), "y".repeat(300), "S"]
}

pub data Act { bees: NodeId, hives: NodeId, paces: NodeId, swarms: NodeId, follow: NodeId }

fn insert_bees(edit draft: Amendment) -> Act {
  bees = draft.insert(:last_in(root), :statute, "Bees")
  hives = draft.insert(:last_in(bees), :section, "Hives")
  paces = draft.insert(:last_in(hives), :clause, "Ten paces")
  swarms = draft.insert(:last_in(bees), :section, "Swarms")
  follow = draft.insert(:last_in(swarms), :clause, "Follow it")
  Act { bees, hives, paces, swarms, follow }
}

// ## The act is revised

pub const as_enacted = "(Bees(Hives(Ten paces) Swarms(Follow it)))"
pub const as_revised = "(Bees(Hives(Follow it Twenty paces) Honey))"

pub fn enact_bees(edit store: Store) -> Act {
  store.amend((edit draft) => {
    act = insert_bees(edit draft)
    draft.publish(20200101)
    act
  })
}

// Returns the id of Honey.
pub fn revise_bees(edit store: Store, act: Act) -> ignorable NodeId {
  store.amend((edit draft) => {
    draft.reword(act.paces, "Twenty paces")
    draft.move(act.follow, :first_in(act.hives))
    draft.repeal(act.swarms)
    honey = draft.insert(:last_in(act.bees), :section, "Honey")
    draft.publish(20220601)
    honey
  })
}

// ## A section of it is repealed and revived

pub const as_repealed = "(Bees(Hives(Ten paces)))"
pub const as_revived = "(Bees(Swarms(Follow it Mend the hedge) Hives(Ten paces)))"

// Here Swarms has a second clause, "Mend the hedge", whose id is returned too.
pub fn enact_reword_and_repeal(edit store: Store) -> (Act, NodeId) {
  (act, mend) = store.amend((edit draft) => {
    inserted = insert_bees(edit draft)
    clause = draft.insert(:last_in(inserted.swarms), :clause, "Mend the hedge")
    draft.publish(20200101)
    (inserted, clause)
  })

  store.amend((edit draft) => {
    draft.reword(act.follow, "Follow it by road")
    draft.publish(20210101)
  })

  store.amend((edit draft) => {
    draft.repeal(act.swarms)
    draft.publish(20220101)
  })

  (act, mend)
}

pub fn revive_swarms(edit store: Store, act: Act) {
  store.amend((edit draft) => {
    draft.revive(act.swarms, 20201231, :before(act.hives))
    draft.publish(20230101)
  })
}

pub fn expect_swarms_revived(edit store: Store, act: Act, mend: NodeId) {
  expect store.editions() == [20200101, 20210101, 20220101, 20230101]
  expect outline(edit store) == as_revived and outline(edit store, as_at: 20230101) == as_revived
  found = contents(edit store)
  expect found.lines == found.editions[3].lines
  expect found.lines[1..].map(line => (line.id, line.kind)) == [
    (act.bees, :statute),
    (act.swarms, :section),
    (act.follow, :clause),
    (mend, :clause),
    (act.hives, :section),
    (act.paces, :clause),
  ]

  expect store.audit().nodes == 7 and store.audit_as_at(20230101).nodes == 7
  expect outline(edit store, as_at: 20210101)
    == "(Bees(Hives(Ten paces) Swarms(Follow it by road Mend the hedge)))"
  expect store.node(act.swarms, as_at: 20220101) fails :no_such_node(id) and id == act.swarms
}
