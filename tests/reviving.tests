// Bringing back a repealed branch from an edition.

import statutes { Amendment, NodeId, Place, Store, root }
import statutes/device { Device }
import statutes/simulated_disk { SimulatedDisk }
import ./helpers { Source, Withdrawn, outline, publish, read_next_from }
import ./model { contents }
import ./samples {
  as_repealed, as_revived, enact_reword_and_repeal, expect_swarms_revived, revive_swarms,
}

with Device = SimulatedDisk.new()

test "a branch comes back as it stood at that date, and the editions stay as they were" {
  var store = Store.open()
  (act, mend) = enact_reword_and_repeal(edit store)
  revive_swarms(edit store, act)
  read_next_from(edit store, each(Source.all))
  expect_swarms_revived(edit store, act, mend)
}

test "an amendment can carry on after a revival is refused, and revive a node without its parent" {
  var store = Store.open()
  (act, mend) = enact_reword_and_repeal(edit store)
  nowhere = NodeId(999)
  store.amend((edit draft) => {
    // The date is checked first, then the node, and then the place.
    place = each(Place.last_in(act.bees), :after(root))
    expect draft.revive(act.swarms, 20191231, place) fails :no_edition(20191231)
    expect draft.revive(act.swarms, 20220101, place) fails :no_such_node(id) and id == act.swarms
    expect draft.revive(act.swarms, 20210101, :after(root)) fails :beside_root
    expect draft.revive(act.swarms, 20210101, :last_in(nowhere)) fails :no_such_node(id)
      and id == nowhere
    draft.revive(mend, 20210101, :first_in(act.hives))
  })

  expect outline(edit store) == "(Bees(Hives(Mend the hedge Ten paces)))"
  expect store.node(act.swarms) fails :no_such_node(_)
}

test "a provision can be repealed and put back as it once stood, in one amendment" {
  var store = Store.open()
  (act, _) = enact_reword_and_repeal(edit store)
  revive_swarms(edit store, act)
  water = store.amend((edit draft) => {
    draft.reword(act.paces, "Twenty paces")
    draft.insert(:last_in(act.hives), :clause, "Keep water near")
  })

  earlier_ids = contents(edit store).lines.map(line => line.id)
  honey = store.amend((edit draft) => {
    draft.repeal(act.hives)
    draft.revive(act.hives, 20200101, :first_in(act.bees))
    draft.insert(:last_in(act.bees), :section, "Honey")
  })

  expect outline(edit store) == "(Bees(Hives(Ten paces) Swarms(Follow it Mend the hedge) Honey))"
  expect store.node(water) fails :no_such_node(_)
  expect not earlier_ids.has(honey) and store.audit().nodes == 8
}

test "a node that's in the present law can't be revived, even if it's the root" {
  var store = Store.open()
  (act, _) = enact_reword_and_repeal(edit store)
  node = each(root, act.bees, act.paces)
  writes = Device.counts.writes
  store.amend((edit draft) => {
    expect draft.revive(node, 20200101, :last_in(act.hives)) fails :not_repealed(id) and id == node
    expect draft.revive(node, 20200101, :before(root)) fails :beside_root
  })

  expect Device.counts.writes == writes
}

test "a branch is refused whole while any of its nodes is in the present law" {
  var store = Store.open()
  (act, mend) = enact_reword_and_repeal(edit store)
  store.amend((edit draft) => {
    if each("revived alone", "moved out") == "revived alone" {
      draft.revive(mend, 20200101, :last_in(act.bees))
    } else {
      draft.revive(act.swarms, 20200101, :last_in(act.bees))
      draft.move(mend, :last_in(act.bees))
      draft.repeal(act.swarms)
    }
  })

  place = each(Place.last_in(root), :last_in(mend))
  writes = Device.counts.writes
  store.amend((edit draft) => {
    expect draft.revive(act.swarms, 20200101, place) fails :not_repealed(id) and id == mend
  })

  expect Device.counts.writes == writes
  expect outline(edit store) == "(Bees(Hives(Ten paces) Mend the hedge))"

  store.amend((edit draft) => {
    draft.repeal(mend)
    draft.revive(act.swarms, 20200101, :before(act.hives))
  })

  expect outline(edit store) == as_revived
}

test "an amendment can't revive from its own edition" {
  var store = Store.open()
  act = store.amend((edit draft) => draft.insert(:last_in(root), :statute, "Act"))
  store.amend((edit draft) => {
    draft.publish(1)
    draft.repeal(act)
    expect draft.revive(act, 1, :last_in(root)) fails :no_edition(1)
  })
}

test "an amendment that revives and then fails leaves the branch repealed" {
  with Device = SimulatedDisk.new(256) {
    var store = Store.open()
    (act, mend) = enact_reword_and_repeal(edit store)
    expect store.amend((edit draft) => {
      draft.revive(act.swarms, 20201231, :before(act.hives))
      expect draft.parent(mend) == act.swarms
      fail Withdrawn {}
    }) fails Withdrawn {}

    expect outline(edit store) == as_repealed and store.audit().nodes == 4
    revive_swarms(edit store, act)
    expect_swarms_revived(edit store, act, mend)
  }
}

// It has 200 sections of 9 clauses. Returns it with two sections that have long texts, of which the
// first was inserted with its text, and the second was reworded.
fn add_wordy_statute(edit draft: Amendment, letter: Str) -> (NodeId, NodeId, NodeId) {
  statute = draft.insert(:last_in(root), :statute, letter)
  sections = List.filled_by(200, n => {
    text = if n == 50 { letter.repeat(100_000) } else { "{letter}{n}" }
    section = draft.insert(:last_in(statute), :section, text)
    for clause in 0..9 {
      draft.insert(:last_in(section), :clause, "{letter}{n}.{clause}")
    }

    section
  })

  draft.reword(sections[150], "§".repeat(50_000))
  (statute, sections[50], sections[150])
}

test "a large branch with long texts comes back after its pages are reused, and can be amended" {
  with Device = SimulatedDisk.new(256) {
    var store = Store.open()
    (statute, inserted, reworded) = store.amend((edit draft) => add_wordy_statute(edit draft, "a"))
    as_enacted = contents(edit store).lines
    publish(edit store, 1)
    store.amend((edit draft) => draft.repeal(statute))
    store.amend((edit draft) => add_wordy_statute(edit draft, "b"))
    store.checkpoint()
    store = Store.open()
    expected = contents(edit store).lines + as_enacted[1..]

    for _ in 0..2 {
      store.amend((edit draft) => draft.revive(statute, 1, :last_in(root)))
      found = contents(edit store)
      expect found.lines == expected and found.editions[0].lines == as_enacted
      expect store.audit().nodes == 4003 and store.audit_as_at(1).nodes == 2002

      store.amend((edit draft) => {
        for section in [inserted, reworded] {
          draft.insert(:first_in(section), :clause, "new")
          expect draft.node(section).text.size == 100_000
          draft.reword(section, "S")
        }

        draft.move(inserted, :after(reworded))
      })

      expect outline(edit store, statute).contains("a150.8) S(new a50.0 ")
      expect outline(edit store, reworded).starts_with("S(new a150.0 ")
      expect store.audit().nodes == 4005
      store.amend((edit draft) => draft.repeal(statute))
    }
  }
}

test "the entry that holds a long text isn't a node to be revived" {
  var store = Store.open()
  section = store.amend((edit draft) => draft.insert(:last_in(root), :section, "x".repeat(5000)))
  publish(edit store, 1)
  store.amend((edit draft) => {
    draft.repeal(section)
    expect draft.revive(NodeId(Int(section) + 1), 1, :last_in(root)) fails :no_such_node(_)
  })
}
