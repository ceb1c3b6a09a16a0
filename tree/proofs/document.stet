// Lemmas about where a branch begins and ends.

part of document

// How many more entries are open after the marks than before them, and the fewest on the way.
pub spec fn rise(marks: [Mark]) -> Int { marks.sum(mark => step(mark)) }

pub spec fn dip(marks: [Mark]) -> Int {
  claim result <= 0 and result <= rise(marks)

  if marks.size == 0 { 0 } else { min(0, step(marks[0]) + dip(marks[1..])) }
}

pub spec fn is_balanced(marks: [Mark]) -> Bool { rise(marks) == 0 and dip(marks) == 0 }

pub proof fn adds_up(left: [Mark], right: [Mark]) {
  decreases left.size

  claim rise(left + right) == rise(left) + rise(right)
  claim dip(left + right) == min(dip(left), rise(left) + dip(right))

  if left.size > 0 { adds_up(left[1..], right) }
}

pub proof fn encloses(mark: Mark, inside: [Mark]) {
  require mark is :open(_), is_balanced(inside)

  claim is_balanced([mark] + inside + [Mark.close])

  adds_up([mark] + inside, [Mark.close])
}

pub proof fn balances(bytes: [u8]) {
  decreases bytes.size

  claim is_balanced(marks_of(bytes))

  if outline.starts_with_branch(bytes) {
    size = outline.first_size(bytes)
    span = outline.first_span(bytes)
    balances(bytes[size..span])
    balances(bytes[span..])
    if bytes[4] == 0 {} else {
      encloses(Mark.open(bytes[4..size]), marks_of(bytes[size..span]))
      adds_up(
        [Mark.open(bytes[4..size])] + marks_of(bytes[size..span]) + [Mark.close],
        marks_of(bytes[span..]),
      )
    }
  }
}

proof fn passes_over(inside: [Mark], rest: [Mark], open_entries: Int) {
  require open_entries + dip(inside) > 0
  decreases inside.size

  claim to_close(inside + rest, open_entries)
    == inside.size + to_close(rest, open_entries + rise(inside))

  if inside.size > 0 {
    passes_over(inside[1..], rest, open_entries + step(inside[0]))
  }
}

pub proof fn bounds(before: [Mark], mark: Mark, inside: [Mark], after: [Mark], id: Int) {
  require not has_id(before, id), mark.row() == :id(id), is_balanced(inside)

  spec document = before + [mark] + inside + [Mark.close] + after
  claim start_of(document, id) == before.size
    and end_of(document, id) == before.size + inside.size + 2
  claim branch_of(document, id) == [mark] + inside + [Mark.close]
    and without_branch(document, id) == before + after
  claim mark is :open(entry) and role_of(document, id) == entry[0]
  claim document[start_of(document, id)] == mark

  passes_over(inside, [Mark.close] + after, 1)
}

pub proof fn parts_with_branch(document: [Mark], id: Int, other: Int) {
  claim if role_of(document, other) is not none { has_id(document, other) }
  claim has_id(document, other)
    == (has_id(branch_of(document, id), other) or has_id(without_branch(document, id), other))
}

// What's added just before an entry closes comes after all else that's inside it.
pub proof fn appends(
  before: [Mark],
  mark: Mark,
  inside: [Mark],
  after: [Mark],
  id: Int,
  child: Mark,
) {
  require not has_id(before, id), mark.row() == :id(id), is_balanced(inside), child is :open(_)

  spec document = before + [mark] + inside + [Mark.close] + after
  spec grown = inside + [child, Mark.close]
  claim has_id(document, id) and is_balanced(grown)
  claim inserted(document, end_of(document, id) - 1, [child, Mark.close])
    == before + [mark] + grown + [Mark.close] + after

  bounds(before, mark, inside, after, id)
  adds_up(inside, [child, Mark.close])
}

// An entry that opens with another mark for the same id is still where it was.
pub proof fn reopens(document: [Mark], id: Int, mark: Mark, added: [Mark]) {
  require has_id(document, id), mark.row() == :id(id)

  spec now = reopened(document, id, [mark])
  claim has_id(now, id) and start_of(now, id) == start_of(document, id)
  claim inserted(now, start_of(now, id) + 1, added) == reopened(document, id, [mark] + added)
}
