// Why bytes that pass `is_well_formed`, which never recurses, are whole branches.

part of fragment

spec fn spans_lead(bytes: [u8], start: Int, end: Int) -> Bool {
  decreases end - start

  claim if result { start <= end }

  if not 0 <= start < end <= bytes.size { return start == end }
  span = outline.first_span(bytes[start..])
  0 < span <= end - start and spans_lead(bytes, start + span, end)
}

spec fn entries_pass(bytes: [u8], at: Int) -> Bool {
  decreases bytes.size - at

  if not (0 <= at < bytes.size and outline.starts_with_branch(bytes[at..])) {
    return at == bytes.size
  }

  next = at + outline.first_size(bytes[at..])
  spans_lead(bytes, next, at + outline.first_span(bytes[at..])) and entries_pass(bytes, next)
}

proof fn passing_makes_whole(bytes: [u8], start: Int, end: Int) {
  require 0 <= start <= end <= bytes.size, entries_pass(bytes, start), spans_lead(bytes, start, end)
  decreases end - start

  claim is_whole(bytes[start..end]) and entries_pass(bytes, end)

  if start < end {
    size = outline.first_size(bytes[start..])
    span = outline.first_span(bytes[start..])
    passing_makes_whole(bytes, start + size, start + span)
    passing_makes_whole(bytes, start + span, end)
  }
}
