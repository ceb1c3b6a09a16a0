// Lemmas about outlines. Each goes by induction on the branches.

part of outline

pub proof fn joins(left: [u8], right: [u8]) {
  require is_whole(left)
  decreases left.size

  claim is_whole(left + right) == is_whole(right)
  claim marks_of(left + right) == marks_of(left) + marks_of(right)

  if left.size > 0 {
    size = first_size(left)
    span = first_span(left)
    both = left + right
    joins(left[span..], right)
    prove first_size(both) == size and first_span(both) == span and starts_with_branch(both)
  }
}

pub proof fn parts_after_first_branch(bytes: [u8]) {
  require starts_with_branch(bytes)

  spec span = first_span(bytes)
  claim is_whole(bytes[..span]) == is_whole(bytes[first_size(bytes)..span])
  claim marks_of(bytes) == marks_of(bytes[..span]) + marks_of(bytes[span..])
}

pub proof fn surrounds(bytes: [u8], owner: Int, start: Int, end: Int) {
  require has_run(bytes, owner, start, end)
  decreases bytes.size

  claim is_whole(bytes) and is_whole(bytes[start..end])
  claim marks_of(bytes)
    == marks_before(bytes, owner, start)
      + marks_of(bytes[start..end])
      + marks_after(bytes, owner, end)

  size = first_size(bytes)
  span = first_span(bytes)
  if owner < 0 {
    joins(bytes[start..end], bytes[end..])
    joins(bytes[..start], bytes[start..end] + bytes[end..])
  } else {
    if owner >= span {
      surrounds(bytes[span..], owner - span, start - span, end - span)
      parts_after_first_branch(bytes)
    } else {
      surrounds(bytes[size..span], owner - size, start - size, end - size)
    }
  }
}

// The bytes with `branches` in place of a run.
pub spec fn with_branches(bytes: [u8], owner: Int, start: Int, end: Int, branches: [u8]) -> [u8] {
  decreases bytes.size

  claim if has_run(bytes, owner, start, end) {
    result.size == bytes.size + branches.size - (end - start)
  }

  if not has_run(bytes, owner, start, end) { return bytes }
  if owner < 0 { return bytes[..start] + branches + bytes[end..] }
  size = first_size(bytes)
  span = first_span(bytes)
  if owner >= span {
    return bytes[..span]
      + with_branches(bytes[span..], owner - span, start - span, end - span, branches)
  }

  grown = span + branches.size - (end - start)
  [u8(grown % 256), u8(grown / 256 % 256)]
    + bytes[2..size]
    + with_branches(bytes[size..span], owner - size, start - size, end - size, branches)
    + bytes[span..]
}

pub proof fn splices(bytes: [u8], owner: Int, start: Int, end: Int, branches: [u8]) {
  require has_run(bytes, owner, start, end), is_whole(branches)
  require bytes.size + branches.size - (end - start) <= 0xffff
  decreases bytes.size

  spec spliced = with_branches(bytes, owner, start, end, branches)
  claim is_whole(spliced)
  claim marks_of(spliced)
    == marks_before(bytes, owner, start) + marks_of(branches) + marks_after(bytes, owner, end)

  size = first_size(bytes)
  span = first_span(bytes)
  if owner < 0 {
    joins(branches, bytes[end..])
    joins(bytes[..start], branches + bytes[end..])
  } else {
    if owner >= span {
      splices(bytes[span..], owner - span, start - span, end - span, branches)
      joins(
        bytes[..span],
        with_branches(bytes[span..], owner - span, start - span, end - span, branches),
      )
    } else {
      splices(bytes[size..span], owner - size, start - size, end - size, branches)
      grown = span + branches.size - (end - start)
      prove first_size(spliced) == size
        and first_span(spliced) == grown
        and spliced[role_offset] == bytes[role_offset]
      prove starts_with_branch(spliced)
    }
  }
}

// A run can be cut in two after any of its branches.
pub proof fn divides(bytes: [u8], owner: Int, start: Int, middle: Int, end: Int) {
  require has_run(bytes, owner, start, end), start <= middle <= end, is_whole(bytes[start..middle])
  decreases bytes.size

  claim has_run(bytes, owner, start, middle) and has_run(bytes, owner, middle, end)
  claim marks_before(bytes, owner, middle)
    == marks_before(bytes, owner, start) + marks_of(bytes[start..middle])
  claim marks_after(bytes, owner, middle)
    == marks_of(bytes[middle..end]) + marks_after(bytes, owner, end)

  size = first_size(bytes)
  span = first_span(bytes)
  if owner < 0 {
    joins(bytes[start..middle], bytes[middle..end])
    joins(bytes[..start], bytes[start..middle])
    joins(bytes[middle..end], bytes[end..])
  } else {
    if owner >= span {
      divides(bytes[span..], owner - span, start - span, middle - span, end - span)
    } else {
      divides(bytes[size..span], owner - size, start - size, middle - size, end - size)
    }
  }
}

// A run that isn't empty begins with an entry, and can be cut after that entry's branch.
pub proof fn begins(bytes: [u8], owner: Int, start: Int, end: Int) {
  require has_run(bytes, owner, start, end), start < end
  decreases bytes.size

  spec middle = start + first_span(bytes[start..])
  claim has_entry(bytes, start) and starts_with_branch(bytes[start..])
  claim middle <= end and is_whole(bytes[start..middle])

  size = first_size(bytes)
  span = first_span(bytes)
  if start > 0 {
    if owner < 0 or owner >= span {
      begins(bytes[span..], owner - span, start - span, end - span)
    } else {
      begins(bytes[size..span], owner - size, start - size, end - size)
    }
  }
}

// Its first branch is a run, and so are the rest.
pub proof fn skips(bytes: [u8], owner: Int, start: Int, end: Int) {
  require has_run(bytes, owner, start, end), start < end

  spec middle = start + first_span(bytes[start..])
  claim has_entry(bytes, start)
    and starts_with_branch(bytes[start..])
    and is_whole(bytes[start..middle])
  claim has_run(bytes, owner, start, middle) and has_run(bytes, owner, middle, end)

  begins(bytes, owner, start, end)
  divides(bytes, owner, start, middle, end)
}

// An entry's children are a run, which lies between the entry's two marks.
pub proof fn opens(bytes: [u8], at: Int) {
  require is_whole(bytes), has_entry(bytes, at), bytes[at + role_offset] != proxy_role
  decreases bytes.size

  spec start = at + first_size(bytes[at..])
  spec end = at + first_span(bytes[at..])
  claim has_run(bytes, at, start, end)
  claim marks_before(bytes, at, start).last() == Mark.open(bytes[at + role_offset..start])
  claim marks_after(bytes, at, end).first() == Mark.close

  size = first_size(bytes)
  span = first_span(bytes)
  if at == 0 {
    prove is_whole(bytes[size..span][..0]) and is_whole(bytes[size..span][span - size..])
  } else {
    if at >= span { opens(bytes[span..], at - span) } else { opens(bytes[size..span], at - size) }
  }
}

// Going from each entry to the bytes after it leads to another entry, or to the end.
pub proof fn steps(bytes: [u8], at: Int) {
  require is_whole(bytes), has_entry(bytes, at)
  decreases bytes.size

  spec next = at + first_size(bytes[at..])
  claim starts_with_branch(bytes[at..])
  claim next == bytes.size or has_entry(bytes, next)

  size = first_size(bytes)
  span = first_span(bytes)
  if at >= span {
    steps(bytes[span..], at - span)
  } else {
    if at > 0 { steps(bytes[size..span], at - size) }
  }
}

// A branch is a lone proxy, or else its entry's two marks with its children's between them.
pub proof fn unfolds(bytes: [u8], at: Int) {
  require is_whole(bytes), has_entry(bytes, at)

  spec start = at + first_size(bytes[at..])
  spec end = at + first_span(bytes[at..])
  claim starts_with_branch(bytes[at..])
  claim marks_of(bytes[at..end])
    == if bytes[at + role_offset] == proxy_role {
      [mark_at(bytes, at)]
    } else {
      [mark_at(bytes, at)] + marks_of(bytes[start..end]) + [Mark.close]
    }
}

pub proof fn has_its_mark(bytes: [u8], at: Int) {
  require has_entry(bytes, at)
  decreases bytes.size

  claim starts_with_branch(bytes[at..]) and marks_of(bytes).has(mark_at(bytes, at))

  size = first_size(bytes)
  span = first_span(bytes)
  if at >= span {
    has_its_mark(bytes[span..], at - span)
  } else {
    if at > 0 { has_its_mark(bytes[size..span], at - size) }
  }
}

pub spec fn without_closes(marks: [Mark]) -> [Mark] { marks.filter(mark => mark != :close) }

// The first mark of each entry from here on, taking them in the order of the bytes.
pub spec fn entries_from(bytes: [u8], at: Int) -> [Mark] {
  decreases bytes.size - at

  if not (0 <= at <= bytes.size and starts_with_branch(bytes[at..])) { return [] }
  [mark_at(bytes, at)] + entries_from(bytes, at + first_size(bytes[at..]))
}

pub proof fn lists_in_order(bytes: [u8], start: Int, end: Int) {
  require 0 <= start <= end <= bytes.size, is_whole(bytes[start..end])
  decreases end - start

  spec marks = marks_of(bytes[start..end])
  claim entries_from(bytes, start) == without_closes(marks) + entries_from(bytes, end)
  claim every row: Row { times_in(without_closes(marks), row) == times_in(marks, row) }

  if start < end {
    branches = bytes[start..end]
    size = first_size(branches)
    span = first_span(branches)
    prove first_size(bytes[start..]) == size and first_span(bytes[start..]) == span
    prove branches[size..span] == bytes[start + size..start + span]
      and branches[span..] == bytes[start + span..end]
    lists_in_order(bytes, start + size, start + span)
    lists_in_order(bytes, start + span, end)
    prove mark_at(bytes, start) == marks[0]
  }
}

// What the first and last marks of some branches are.
pub proof fn ends(bytes: [u8]) {
  require is_whole(bytes), bytes.size > 0
  decreases bytes.size

  spec marks = marks_of(bytes)
  claim bytes.size >= proxy_size and marks.size > 0
  claim if bytes[role_offset] == proxy_role {
    marks[0] == :proxy(bytes.load_le32(target_offset))
  } else {
    marks[0] is :open(_)
  }

  claim marks[marks.size - 1] == :close
    or (marks[marks.size - 1] == :proxy(bytes.load_le32(bytes.size - 4))
      and bytes[bytes.size - 5] == 0)
  claim if is_unmixed(marks) {
    (marks[marks.size - 1] is :proxy(_)) == (bytes[role_offset] == proxy_role)
  }

  rest = bytes[first_span(bytes)..]
  if rest.size > 0 { ends(rest) }
}

pub proof fn stays_unmixed(left: [Mark], right: [Mark]) {
  claim is_unmixed(left + right)
    == (is_unmixed(left)
      and is_unmixed(right)
      and (left.size == 0 or right.size == 0 or is_unmixed([left[left.size - 1], right[0]])))
}

proof fn has_entry_in_part(left: [u8], right: [u8], at: Int) {
  require is_whole(left), has_entry(left + right, at)
  decreases left.size

  claim if at < left.size {
    has_entry(left, at) and mark_at(left, at) == mark_at(left + right, at)
  } else {
    has_entry(right, at - left.size) and mark_at(right, at - left.size) == mark_at(left + right, at)
  }

  both = left + right
  if left.size > 0 {
    span = first_span(left)
    if at >= span { has_entry_in_part(left[span..], right, at - span) }
  }

  if at < left.size { has_its_mark(left, at) } else { prove both[at..] == right[at - left.size..] }
}

// An entry's mark is before a run, in it or after it, just as its offset is.
pub proof fn takes_sides(bytes: [u8], owner: Int, start: Int, end: Int, at: Int) {
  require has_run(bytes, owner, start, end), has_entry(bytes, at)
  decreases bytes.size

  spec mark = mark_at(bytes, at)
  claim if at < start { marks_before(bytes, owner, start).has(mark) }
  claim if start <= at < end { marks_of(bytes[start..end]).has(mark) }
  claim if at >= end { marks_after(bytes, owner, end).has(mark) }

  size = first_size(bytes)
  span = first_span(bytes)
  if owner < 0 {
    has_entry_in_part(bytes[..start], bytes[start..], at)
    if at < start {
      has_its_mark(bytes[..start], at)
    } else {
      has_entry_in_part(bytes[start..end], bytes[end..], at - start)
    }
  } else {
    if at >= span {
      if owner >= span {
        takes_sides(bytes[span..], owner - span, start - span, end - span, at - span)
      }
    } else {
      if owner >= span {} else {
        if at > 0 {
          takes_sides(bytes[size..span], owner - size, start - size, end - size, at - size)
        }
      }
    }
  }
}
