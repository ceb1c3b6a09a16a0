// Damage to what only editions need, and what it means for amendments and the audit.

import random { Rng }
import statutes { Options, Refusal, StorageError, Store, root }
import statutes/device { Address, Area, Device }
import statutes/simulated_disk { SimulatedDisk }
import ./helpers { cramped, outline, publish, size_of }
import ./model { Edition, Habits, Line, Model, lines_as_at, random_habits }

with Device = SimulatedDisk.new()

test "damage to a repealed statute doesn't stop another from growing, and is still reported" {
  set_time_limit(120s)
  var store = Store.open()
  text = "x".repeat(100)
  (repealed, new) = store.amend((edit draft) => {
    first = draft.insert(:last_in(root), :statute, "Old")
    second = draft.insert(:last_in(root), :statute, "New")
    for _ in 0..1000 { draft.insert(:last_in(first), :clause, text) }
    draft.publish(1)
    (first, second)
  })

  store.amend((edit draft) => draft.repeal(repealed))
  flipped = Address { area: :fragments, index: each(2, 5, 20, 30) }
  store.checkpoint()
  expect Device.flip_bit(flipped, 400)
  store = Store.open()
  for _ in 0..3000 {
    store.amend((edit draft) => draft.insert(:last_in(new), :clause, text))
  }

  expect store.audit().nodes == 3002

  publish(edit store, 2)
  Device.cut_power(1)
  store = Store.open()
  expect outline(edit store, repealed, as_at: 1) fails :damaged(address) and address == flipped
  expect store.amend((edit draft) => draft.revive(repealed, 1, :last_in(root))) fails StorageError(
    :damaged(address)
  ) and address == flipped
  expect store.audit_as_at(1) fails :damaged(address) and address == flipped
  expect outline(edit store, new, as_at: 1) == "New"
  expect store.children(new, as_at: 2).map(node => node.text) == List.filled(3000, text)
  expect store.audit_as_at(2).nodes == 3002
}

const cramped_with_longer_log = Options { ..cramped, log_blocks: 30 }

// Makes an amendment that reads no edition, and may publish one.
fn amend_the_present(edit store: Store, edit model: Model, edit rng: Rng) {
  habits = Habits { ..random_habits(edit rng), revivals: 0.0 }
  store.amend((edit draft) => {
    for _ in 0..rng.below(15) { model.change_at_random(edit draft, edit rng, habits) }
    if rng.chance(0.6) {
      draft.publish(model.editions.size)
      model.editions.push(Edition { date: model.editions.size, lines: model.lines })
    }
  })
}

// A revival may only fail if a walk of its branch would.
fn try_a_revival(edit store: Store, edit model: Model, edit rng: Rng) {
  edition = rng.choice(model.editions) else return
  id = edition.lines[rng.below(edition.lines.size)].id
  store.amend((edit draft) => draft.revive(id, edition.date, :last_in(root))) catch e {
    if e is not Refusal(_) {
      expect outline(edit store, id, as_at: edition.date) fails :damaged(_)
    }

    return
  }

  model.revive(id, edition.date, :last_in(root))
}

fn is_stopped_by<E>(flipped: Address, call: fn() fails E | StorageError) -> Bool fails E {
  call() catch StorageError(failure) {
    expect failure == :damaged(flipped)
    return true
  }

  false
}

// Whether the damage stops each edition's walk, and its audit. One that isn't stopped is right.
fn harm_to(edit store: Store, editions: [Edition], flipped: Address) -> List<(Bool, Bool)> {
  editions.map(edition => {
    stops_walk = is_stopped_by(flipped, () => {
      lines = lines_as_at(edit store, edition.date)
      expect lines == edition.lines
    })

    (stops_walk, is_stopped_by(flipped, () => { _ = store.audit_as_at(edition.date) }))
  })
}

fn expect_amendable(edit store: Store, take model: Model, edit rng: Rng, flipped: Address) {
  published = model.editions.size
  harm = harm_to(edit store, model.editions, flipped)
  for _ in 0..4 {
    amend_the_present(edit store, edit model, edit rng)
    try_a_revival(edit store, edit model, edit rng)
  }

  // This takes every free page, and some new ones.
  text = "x".repeat(256 * (store.audit().free_pages + 2))
  id = store.amend((edit draft) => draft.insert(:last_in(root), :statute, text))
  model.lines.push(Line { id, depth: 1, kind: :statute, text })

  store = Store.open(cramped_with_longer_log)
  expect lines_as_at(edit store, none) == model.lines and store.audit().nodes == model.lines.size
  expect harm_to(edit store, model.editions[..published], flipped) == harm
}

test "damage that the audit passes stops no amendment, and harms the editions no more or less" (
  seed: Int,
) {
  set_time_limit(120s)
  var disk = SimulatedDisk.new(256), rng = random.new(seed), model = Model {}
  with Device = edit disk {
    var store = Store.open(cramped_with_longer_log)
    for _ in 0..rng.below(10) { amend_the_present(edit store, edit model, edit rng) }
    if model.lines.size > 1 and rng.chance(0.7) {
      store.amend((edit draft) => draft.repeal(model.lines[1].id))
      model.lines.remove_range(1, model.branch_end(1))
    }

    store.checkpoint()
  }

  for area in [Area.fragments, :fragments, :homes, :parents, :editions, :editions, :watermark] {
    size = with Device = edit disk { size_of(area) }
    flipped = Address { area, index: rng.below(max(size, 1)) }
    var worn = copy disk
    if not worn.flip_bit(flipped, 3) { continue }
    with Device = edit worn {
      var store = Store.open(cramped_with_longer_log)
      if not is_stopped_by(flipped, () => { _ = store.audit() }) {
        expect_amendable(edit store, model, edit rng, flipped)
      }
    }
  }
}

fn enact_and_publish(edit store: Store) {
  store.amend((edit draft) => {
    draft.insert(:last_in(draft.insert(:last_in(root), :statute, "Act")), :clause, "Clause")
    draft.publish(1)
  })
}

test "the audit names damage that would stop amendments, though the present law reads" {
  var store = Store.open()
  enact_and_publish(edit store)
  store.checkpoint()

  // No reading needs the table of parents while there's one page, but the first split does.
  (area, index) = each((Area.editions, 0), (Area.editions, 1), (Area.parents, 0))
  expect Device.flip_bit(Address { area, index }, if area == :parents { 130 } else { 200 })
  store = Store.open()
  expect outline(edit store) == "(Act(Clause))"
  expect store.audit() fails StorageError(:damaged(address)) and address == Address { area, index }
}

test "the audit names a label that has rotted since the opening" {
  var store = Store.open()
  enact_and_publish(edit store)
  label = Address { area: :log, index: each(0, 1) }
  expect Device.flip_bit(label, 200)
  expect store.audit() fails StorageError(:damaged(address)) and address == label

  // The older label stops a commit at once, and the newer one does after a checkpoint.
  expect is_stopped_by(label, () => {
    store.checkpoint()
    publish(edit store, 2)
  })
}

// Writes every page, and some new ones, both before and after a new edition.
fn amend_everything(edit store: Store, date: Int) {
  for round in 0..2 {
    store.amend((edit draft) => {
      for node in draft.children(root) { draft.repeal(node.id) }
      draft.insert(:last_in(root), :statute, "{round}".repeat(3000))
      draft.publish(date + round)
    })
  }
}

test "the audit fails for just those blocks of the editions whose damage can stop an amendment" {
  set_time_limit(120s)

  // The index has one level after the fewest of these editions, and three after the most.
  editions = each(1, 12, 25, 60)
  var disk = SimulatedDisk.new(256)
  size = with Device = edit disk {
    var store = Store.open()
    act = store.amend((edit draft) => draft.insert(:last_in(root), :statute, "Act"))
    for date in 0..editions {
      store.amend((edit draft) => {
        draft.reword(act, "{date}")
        draft.insert(:last_in(act), :clause, "")
        draft.publish(date)
      })
    }

    if each(false, true) {
      store.amend((edit draft) => draft.insert(:last_in(act), :clause, "Since then"))
    }

    store.checkpoint()
    size_of(:editions)
  }

  for index in 0..size {
    var worn = copy disk
    flipped = Address { area: :editions, index }
    expect worn.flip_bit(flipped, 3)
    with Device = edit worn {
      var store = Store.open()
      stops_audit = is_stopped_by(flipped, () => { _ = store.audit() })
      expect stops_audit == is_stopped_by(flipped, () => amend_everything(edit store, editions))
    }
  }
}
