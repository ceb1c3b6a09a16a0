// What a fragment's bytes mean, in words that claims can use. None of this runs, and it shares no
// code with fragment.stet, which it's used to check.

part proofs/outline

// The format's numbers are given again here, rather than taken from fragment.stet, so that a slip
// in either is caught by the proofs.
pub const proxy_role: u8 = 0
pub const node_role: u8 = 1
pub const long_node_role: u8 = 2
pub const text_role: u8 = 3
pub const piece_role: u8 = 4

// Offsets in an entry, and the size of each sort without any text.
pub const role_offset = 4
pub const kind_offset = 5
const target_offset = 5
pub const proxy_size = 9
const header_size = 14

// Offsets in an entry's mark, which begins with its role and its kind.
const id_in_mark = 2
pub const text_in_mark = 10

// An outline is like XML: each entry opens, its children follow, and it closes. So two equal
// outlines have the same entries, in the same order and with the same parents. An entry is all of
// its bytes from the role on, which leaves out only its two sizes.
pub spec type Mark = open(List<u8>) | close | proxy(u32)

pub spec fn first_span(bytes: [u8]) -> Int {
  if bytes.size >= 2 { bytes[0] + 256 * bytes[1] } else { 0 }
}

pub spec fn first_size(bytes: [u8]) -> Int {
  if bytes.size >= 4 { bytes[2] + 256 * bytes[3] } else { 0 }
}

pub spec fn starts_with_branch(bytes: [u8]) -> Bool {
  proxy_size <= first_size(bytes) <= first_span(bytes) <= bytes.size
    and if bytes[role_offset] == proxy_role {
      first_span(bytes) == proxy_size
    } else {
      first_size(bytes) >= header_size
    }
}

// Whether the bytes are some whole branches, one after another.
pub spec fn is_whole(bytes: [u8]) -> Bool {
  decreases bytes.size

  if not starts_with_branch(bytes) { return bytes.size == 0 }
  is_whole(bytes[first_size(bytes)..first_span(bytes)]) and is_whole(bytes[first_span(bytes)..])
}

pub spec fn marks_of(bytes: [u8]) -> [Mark] {
  decreases bytes.size

  if not starts_with_branch(bytes) { return [] }
  size = first_size(bytes)
  span = first_span(bytes)
  if bytes[role_offset] == proxy_role {
    return [Mark.proxy(bytes.load_le32(target_offset))] + marks_of(bytes[span..])
  }

  [Mark.open(bytes[role_offset..size])]
    + marks_of(bytes[size..span])
    + [Mark.close]
    + marks_of(bytes[span..])
}

// No proxy is the sibling of an entry that isn't one.
pub spec fn is_unmixed(marks: [Mark]) -> Bool {
  every i in 1..marks.size {
    not (marks[i - 1] is :proxy(_) and marks[i] is :open(_))
      and not (marks[i - 1] is :close and marks[i] is :proxy(_))
  }
}

// The first mark of the entry at this offset.
pub spec fn mark_at(bytes: [u8], at: Int) -> Mark {
  if not (0 <= at <= bytes.size and starts_with_branch(bytes[at..])) { return :close }
  if bytes[at + role_offset] == proxy_role { return :proxy(bytes.load_le32(at + target_offset)) }
  :open(bytes[at + role_offset..at + first_size(bytes[at..])])
}

// Something that has to have exactly one place. Each has a row in a table, which names its page.
pub type Row = id(Int) | page(u32)

spec fn role_has_id(role: u8) -> Bool {
  role == node_role or role == long_node_role or role == text_role
}

pub spec fn Mark.row(self) -> Row? {
  match self {
    :open(entry) if entry.size >= text_in_mark and role_has_id(entry[0]) =>
      Row.id(Int.wrap(entry.load_le64(id_in_mark)))
    :proxy(page) => Row.page(page)
    else => none
  }
}

pub spec fn entry_mark(role: u8, kind: u8, id: Int, text: [u8]) -> Mark {
  claim result is :open(_)
  claim if 0 <= id <= Int.max_value() {
    result.row() == if role_has_id(role) { some(Row.id(id)) } else { none }
  }

  :open([role, kind] + (if 0 <= id <= Int.max_value() { u64(id) } else { 0 }).le_bytes() + text)
}

pub spec fn times_in(marks: [Mark], row: Row) -> Int { marks.count(mark => mark.row() == row) }

// Whether an entry begins at this offset.
pub spec fn has_entry(bytes: [u8], at: Int) -> Bool {
  decreases bytes.size

  claim if result { 0 <= at <= bytes.size - proxy_size }

  if not starts_with_branch(bytes) { return false }
  size = first_size(bytes)
  span = first_span(bytes)
  at == 0 or has_entry(bytes[size..span], at - size) or has_entry(bytes[span..], at - span)
}

// ## A run's place in an outline
// A run is given by three offsets. Its owner is negative if the run is at the top.

// Whether `start..end` is some whole children of the entry at `owner`.
pub spec fn has_run(bytes: [u8], owner: Int, start: Int, end: Int) -> Bool {
  decreases bytes.size

  claim if result { 0 <= start <= end <= bytes.size and owner < start }

  if owner < 0 {
    return 0 <= start <= end <= bytes.size
      and is_whole(bytes[..start])
      and is_whole(bytes[start..end])
      and is_whole(bytes[end..])
  }

  if not starts_with_branch(bytes) { return false }
  size = first_size(bytes)
  span = first_span(bytes)
  if owner >= span {
    is_whole(bytes[size..span]) and has_run(bytes[span..], owner - span, start - span, end - span)
  } else {
    bytes[role_offset] != proxy_role
      and (owner == 0 or owner >= size)
      and has_run(bytes[size..span], owner - size, start - size, end - size)
      and is_whole(bytes[span..])
  }
}

// The part of the outline that comes before the owner's child at `at`.
pub spec fn marks_before(bytes: [u8], owner: Int, at: Int) -> [Mark] {
  decreases bytes.size

  if owner < 0 {
    return if 0 <= at <= bytes.size { marks_of(bytes[..at]) } else { [] }
  }

  if not starts_with_branch(bytes) { return [] }
  size = first_size(bytes)
  span = first_span(bytes)
  if owner >= span {
    marks_of(bytes[..span]) + marks_before(bytes[span..], owner - span, at - span)
  } else {
    [Mark.open(bytes[role_offset..size])] + marks_before(bytes[size..span], owner - size, at - size)
  }
}

// The rest of the outline.
pub spec fn marks_after(bytes: [u8], owner: Int, at: Int) -> [Mark] {
  decreases bytes.size

  if owner < 0 {
    return if 0 <= at <= bytes.size { marks_of(bytes[at..]) } else { [] }
  }

  if not starts_with_branch(bytes) { return [] }
  size = first_size(bytes)
  span = first_span(bytes)
  if owner >= span {
    marks_after(bytes[span..], owner - span, at - span)
  } else {
    marks_after(bytes[size..span], owner - size, at - size) + [Mark.close] + marks_of(bytes[span..])
  }
}
