// Lemmas about where a branch begins and ends.

part of document

// How many more entries are open after the marks than before them, and the fewest on the way.
pub spec fn rise(marks: [Mark]) -> Int { marks.sum(mark => step(mark)) }

pub spec fn dip(marks: [Mark]) -> Int {
  claim result <= 0 and result <= rise(marks)

  if marks.size == 0 { 0 } else { min(0, step(marks[0]) + dip(marks[1..])) }
}

pub spec fn is_balanced(marks: [Mark]) -> Bool { rise(marks) == 0 and dip(marks) == 0 }

pub proof fn adds_up(left: [Mark], right: [Mark]) {
  decreases left.size

  claim rise(left + right) == rise(left) + rise(right)
  claim dip(left + right) == min(dip(left), rise(left) + dip(right))

  if left.size > 0 { adds_up(left[1..], right) }
}

pub proof fn encloses(mark: Mark, inside: [Mark]) {
  require mark is :open(_), is_balanced(inside)

  claim is_balanced([mark] + inside + [Mark.close])

  adds_up([mark] + inside, [Mark.close])
}

pub proof fn balances(bytes: [u8]) {
  decreases bytes.size

  claim is_balanced(marks_of(bytes))

  if outline.starts_with_branch(bytes) {
    size = outline.first_size(bytes)
    span = outline.first_span(bytes)
    balances(bytes[size..span])
    balances(bytes[span..])
    if bytes[outline.role_offset] == outline.proxy_role {} else {
      encloses(Mark.open(bytes[outline.role_offset..size]), marks_of(bytes[size..span]))
      adds_up(
        [Mark.open(bytes[outline.role_offset..size])] + marks_of(bytes[size..span]) + [Mark.close],
        marks_of(bytes[span..]),
      )
    }
  }
}

proof fn passes_over(inside: [Mark], rest: [Mark], open_entries: Int) {
  require open_entries + dip(inside) > 0
  decreases inside.size

  claim to_close(inside + rest, open_entries)
    == inside.size + to_close(rest, open_entries + rise(inside))

  if inside.size > 0 {
    passes_over(inside[1..], rest, open_entries + step(inside[0]))
  }
}

pub proof fn bounds(before: [Mark], mark: Mark, inside: [Mark], after: [Mark], id: Int) {
  require not has_id(before, id), mark.row() == :id(id), is_balanced(inside)

  spec document = before + [mark] + inside + [Mark.close] + after
  claim start_of(document, id) == before.size
    and end_of(document, id) == before.size + inside.size + 2
  claim branch_of(document, id) == [mark] + inside + [Mark.close]
    and without_branch(document, id) == before + after
  claim mark is :open(entry) and role_of(document, id) == entry[0]
  claim document[start_of(document, id)] == mark

  passes_over(inside, [Mark.close] + after, 1)
}

pub proof fn parts_with_branch(document: [Mark], id: Int, other: Int) {
  claim if role_of(document, other) is not none { has_id(document, other) }
  claim has_id(document, other)
    == (has_id(branch_of(document, id), other) or has_id(without_branch(document, id), other))
}

// What's added just before an entry closes comes after all else that's inside it.
pub proof fn appends(
  before: [Mark],
  mark: Mark,
  inside: [Mark],
  after: [Mark],
  id: Int,
  child: Mark,
) {
  require not has_id(before, id), mark.row() == :id(id), is_balanced(inside), child is :open(_)

  spec document = before + [mark] + inside + [Mark.close] + after
  spec grown = inside + [child, Mark.close]
  claim has_id(document, id) and is_balanced(grown)
  claim inserted(document, end_of(document, id) - 1, [child, Mark.close])
    == before + [mark] + grown + [Mark.close] + after

  bounds(before, mark, inside, after, id)
  adds_up(inside, [child, Mark.close])
}

// An entry that opens with another mark for the same id is still where it was.
pub proof fn reopens(document: [Mark], id: Int, mark: Mark, added: [Mark]) {
  require has_id(document, id), mark.row() == :id(id)

  spec now = reopened(document, id, [mark])
  claim has_id(now, id) and start_of(now, id) == start_of(document, id)
  claim inserted(now, start_of(now, id) + 1, added) == reopened(document, id, [mark] + added)
}

proof fn closes_later(before: [Mark], mark: Mark, after: [Mark], open_entries: Int) {
  require mark is :open(_), to_close(before + after, open_entries) > before.size
  decreases before.size

  claim to_close(before + [mark, Mark.close] + after, open_entries)
    == to_close(before + after, open_entries) + 2

  if before.size > 0 {
    closes_later(before[1..], mark, after, open_entries + step(before[0]))
  }
}

// An entry that's added inside another makes that one longer.
proof fn stretches(document: [Mark], at: Int, mark: Mark, id: Int) {
  require mark is :open(_), start_of(document, id) < at < end_of(document, id)

  spec now = inserted(document, at, [mark, Mark.close])
  claim start_of(now, id) == start_of(document, id) and end_of(now, id) == end_of(document, id) + 2

  start = start_of(document, id)
  closes_later(document[start + 1..at], mark, document[at..], 1)
}

// The marks just before `end` close the entries with these ids, the last of them first.
pub spec fn ends_with_path(document: [Mark], end: Int, path: [Int]) -> Bool {
  every depth, id in path {
    has_id(document, id)
      and start_of(document, id) < end - path.size
      and end_of(document, id) == end - depth
  }
}

// An entry that's added last in one of a path's takes the place of those below that one.
pub proof fn extends_path(document: [Mark], end: Int, path: [Int], entry: Entry) {
  require ends_with_path(document, end, path), 0 <= entry.depth <= path.size
  require entry.depth <= end <= document.size, 0 <= entry.id <= Int.max_value()
  require not (entry.role.has_id and has_id(document, entry.id))

  spec at = end - entry.depth
  spec now = inserted(document, at, [mark_of(entry), Mark.close])
  claim ends_with_path(
    now,
    end + 2,
    if entry.role.has_id { path[..entry.depth] + [entry.id] } else { path[..entry.depth] },
  )

  claim every id: Int {
    has_id(now, id) == (has_id(document, id) or (entry.role.has_id and id == entry.id))
  }

  if entry.role.has_id {
    bounds(document[..at], mark_of(entry), [], document[at..], entry.id)
  }

  prove every depth in 0..entry.depth {
    start_of(now, path[depth]) == start_of(document, path[depth])
      and end_of(now, path[depth]) == end_of(document, path[depth]) + 2
  } by {
    stretches(document, at, mark_of(entry), path[depth])
  }
}

// Adding to a branch that's been inserted is the same as inserting the larger branch.
pub proof fn inserts_within(document: [Mark], at: Int, branch: [Mark], inner: Int, added: [Mark]) {
  require 0 <= at <= document.size, 0 <= inner <= branch.size

  claim inserted(inserted(document, at, branch), at + inner, added)
    == inserted(document, at, inserted(branch, inner, added))
}
