// A plain version of a store, written from the spec: the document as a list of lines, each with its
// depth, and a full copy of that for each edition. It also makes up changes, and makes each one to
// both itself and a real store.

import random { Rng }
import statutes { Amendment, Kind, NodeId, Place, Refusal, Store, root }

pub data Line { id: NodeId, depth: Int, kind: Kind, text: Text }

pub data Edition { date: Int, lines: List<Line> }

pub data Model {
  lines: List<Line> = [Line { id: root, depth: 0, kind: :collection, text: "" }],
  editions: List<Edition> = [],
}

// Reads the present law and every edition.
pub fn contents(edit store: Store) -> Model {
  editions = store.editions().map(date => Edition { date, lines: lines_as_at(edit store, date) })
  Model { lines: lines_as_at(edit store, none), editions }
}

pub fn lines_as_at(edit store: Store, as_at: Int?) -> List<Line> {
  var lines = List<Line>()
  store.walk(root, node => {
    lines.push(Line { id: node.id, depth: node.depth, kind: node.kind, text: node.text })
  }, as_at: as_at)

  lines
}

pub fn Model.expect_audits_of_editions(self, edit store: Store) {
  for edition in @editions {
    census = store.audit_as_at(edition.date)
    expect census.nodes == edition.lines.size
  }
}

fn anchor_of(place: Place) -> NodeId {
  match place {
    :first_in(id) | :last_in(id) | :before(id) | :after(id) => id
  }
}

fn Model.position(self, id: NodeId) -> Int {
  @lines.find_where(line => line.id == id) else fail Refusal.no_such_node(id)
}

pub fn Model.branch_end(self, at: Int) -> Int {
  var end = at + 1
  while end < @lines.size and @lines[end].depth > @lines[at].depth { end += 1 }
  end
}

// The position and depth that a line would have there.
fn Model.resolve(self, place: Place) -> (Int, Int) {
  at = @position(anchor_of(place))
  depth = @lines[at].depth
  if depth == 0 and place is :before(_) | :after(_) { fail Refusal.beside_root }
  match place {
    :first_in(_) => (at + 1, depth + 1)
    :last_in(_) => (@branch_end(at), depth + 1)
    :before(_) => (at, depth)
    :after(_) => (@branch_end(at), depth)
  }
}

fn Model.repeal(edit self, id: NodeId) {
  at = @position(id)
  if at == 0 { fail Refusal.root_is_fixed }
  @lines.remove_range(at, @branch_end(at))
}

fn Model.reword(edit self, id: NodeId, text: Str) {
  at = @position(id)
  if at == 0 { fail Refusal.root_is_fixed }
  @lines[at].text = text
}

fn Model.move(edit self, id: NodeId, place: Place) {
  at = @position(id)
  if at == 0 { fail Refusal.root_is_fixed }
  _ = @resolve(place)
  if place == :before(id) or place == :after(id) { return }
  branch = copy @lines[at..@branch_end(at)]
  if branch.any(line => line.id == anchor_of(place)) { fail Refusal.inside_itself(id) }

  @repeal(id)
  @put(branch, place)
}

fn Model.put(edit self, branch: [Line], place: Place) {
  (to, depth) = @resolve(place)
  moved = branch.map(line => Line { ..line, depth: line.depth - branch[0].depth + depth })
  @lines.replace_range(to, to, moved)
}

fn Model.has(self, id: NodeId) -> Bool { @lines.any(line => line.id == id) }

pub fn Model.revive(edit self, id: NodeId, date: Int, place: Place) {
  edition = @editions.last_where(it => it.date <= date) else fail Refusal.no_edition(date)
  then = Model { lines: edition.lines }
  at = then.position(id)
  _ = @resolve(place)
  branch = then.lines[at..then.branch_end(at)]
  if branch.first_where(line => @has(line.id)) is some(line) { fail Refusal.not_repealed(line.id) }
  @put(branch, place)
}

// What sort of changes to make, so that different runs grow wide, deep, wordy or sparse documents.
pub data Habits {
  revivals: F64,
  repeals: F64,
  moves: F64,
  rewordings: F64,
  nesting: F64,
  locality: F64,
  longest_text: Int,
}

pub fn random_habits(edit rng: Rng) -> Habits {
  Habits {
    revivals: [0.0, 0.05, 0.2][rng.below(3)],
    repeals: [0.0, 0.02, 0.1, 0.4][rng.below(4)],
    moves: [0.0, 0.1, 0.6][rng.below(3)],
    rewordings: [0.0, 0.1, 0.5][rng.below(3)],
    nesting: [0.02, 0.5, 0.95][rng.below(3)],
    locality: [0.0, 0.5, 0.98][rng.below(3)],
    longest_text: [3, 46, 60, 400][rng.below(4)],
  }
}

// Usually a node that exists, and by habit the newest.
fn Model.random_id(self, edit rng: Rng, habits: Habits) -> NodeId {
  if rng.chance(0.02) { return NodeId(rng.below(3 * @lines.size)) }
  if rng.chance(habits.locality) and @lines.max_by(line => Int(line.id)) is some(newest) {
    return newest.id
  }

  @lines[rng.below(@lines.size)].id
}

fn Model.random_place(self, edit rng: Rng, habits: Habits) -> Place {
  id = @random_id(edit rng, habits)
  match (rng.chance(habits.nesting) or @lines.size == 1, rng.chance(0.5)) {
    (true, true) => :first_in(id)
    (true, false) => :last_in(id)
    (false, true) => :before(id)
    (false, false) => :after(id)
  }
}

fn random_text(edit rng: Rng, habits: Habits) -> Text {
  var text = ""
  for _ in 0..rng.below(habits.longest_text + 1) { text.push(u8('a' + rng.below(26))) }
  text
}

fn refusal_of<E>(request: fn() fails E | Refusal) -> Refusal? fails E {
  request() catch Refusal(refusal) { return refusal }
  none
}

// Makes one change to both, and expects them to agree on whether it's refused, and why.
pub fn Model.change_at_random(edit self, edit draft: Amendment, edit rng: Rng, habits: Habits) {
  id = @random_id(edit rng, Habits { ..habits, locality: 0.0 })
  place = @random_place(edit rng, habits)
  if not @editions.is_empty() and rng.chance(habits.revivals) {
    @revive_at_random(edit draft, edit rng, place)
  } else if rng.chance(habits.repeals) {
    refusal = refusal_of(() => draft.repeal(id))
    expect refusal == refusal_of(() => @repeal(id))
  } else if rng.chance(habits.moves) {
    refusal = refusal_of(() => draft.move(id, place))
    expect refusal == refusal_of(() => @move(id, place))
  } else if rng.chance(habits.rewordings) {
    text = random_text(edit rng, habits)
    refusal = refusal_of(() => draft.reword(id, text))
    expect refusal == refusal_of(() => @reword(id, text))
  } else {
    kind = Kind.all[rng.below(Kind.all.size)]
    text = random_text(edit rng, habits)
    new_id = draft.insert(place, kind, text) catch Refusal(refusal) {
      expect refusal_of(() => { _ = @resolve(place) }) == refusal
      return
    }

    expect @lines.all(line => line.id != new_id)
    expect @editions.all(edition => edition.lines.all(line => line.id != new_id))
    (at, depth) = @resolve(place)
    @lines.insert(at, Line { id: new_id, depth, kind, text })
  }
}

// Asks for a node of some edition, and often repeals it first, to put it back as it stood.
fn Model.revive_at_random(edit self, edit draft: Amendment, edit rng: Rng, place: Place) {
  edition = @editions[rng.below(@editions.size)]
  id = edition.lines[rng.below(edition.lines.size)].id
  date = edition.date + [-1, 0, 0, 1][rng.below(4)]
  if id != root and @has(id) and rng.chance(0.7) {
    draft.repeal(id)
    @repeal(id)
  }

  refusal = refusal_of(() => draft.revive(id, date, place))
  expect refusal == refusal_of(() => @revive(id, date, place))
}

// A date that's near the last edition's, and usually later.
fn Model.random_date(self, edit rng: Rng) -> Int {
  (@editions.last()?.date else -3) + rng.below(6) - 1
}

// Sometimes asks to publish, and returns the date if the store agrees to that.
fn Model.ask_to_publish(self, edit draft: Amendment, edit rng: Rng) -> Int? {
  if not rng.chance(0.4) { return none }
  date = @random_date(edit rng)
  refusal = refusal_of(() => draft.publish(date))
  if @editions.last() is some(last) and last.date >= date {
    expect refusal == :not_after_last_edition(last.date)
    return none
  }

  expect refusal is none
  date
}

// Makes all of an amendment's changes to both, and may ask to publish among them.
pub fn Model.amend_at_random(
  edit self,
  edit draft: Amendment,
  edit rng: Rng,
  habits: Habits,
  changes: Size,
) {
  early_changes = rng.below(changes + 1)
  for _ in 0..early_changes { @change_at_random(edit draft, edit rng, habits) }
  request = @ask_to_publish(edit draft, edit rng)
  for _ in early_changes..changes { @change_at_random(edit draft, edit rng, habits) }
  @expect_same_node_as_at(edit draft, @random_date(edit rng) - rng.below(8), edit rng)
  if request is some(date) { @editions.push(Edition { date, lines: @lines }) }
}

// Gives both an amendment of up to 12 changes. If the store fails, the model is left as it would be
// had those that were made been committed.
pub fn Model.commit_at_random(edit self, edit store: Store, edit rng: Rng) {
  habits = random_habits(edit rng)
  store.amend((edit draft) => {
    @amend_at_random(edit draft, edit rng, habits, changes: 1 + rng.below(12))
  })
}

// Reads a node of the present law, as it was at a date.
fn Model.expect_same_node_as_at(self, edit draft: Amendment, date: Int, edit rng: Rng) {
  id = @lines[rng.below(@lines.size)].id
  edition = @editions.last_where(it => it.date <= date)
  line = edition?.lines.first_where(it => it.id == id)
  node = draft.node(id, as_at: date) catch Refusal(refusal) {
    expect line is none
    expect refusal == if edition is none { Refusal.no_edition(date) } else { :no_such_node(id) }
    return
  }

  expect line is some(was) and was.kind == node.kind and was.text == node.text
}
