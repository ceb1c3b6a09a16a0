// What the log's records mean, in words that claims can use. None of this runs.

import leb128
import ../device { Address, Area }
import ./log { Record }
import ./patch { Change }

part proofs/replay

pub type Pages = SpecMap<Address, Frozen<List<u8>>>

spec fn after_number(bytes: [u8]) -> [u8] {
  end = leb128.end(bytes, 0)
  if 0 <= end <= bytes.size { bytes[end..] } else { [] }
}

// The change that a record begins with.
pub spec fn first_change(record: [u8]) -> Change? {
  claim if result is some(change) { record.starts_with(change.bytes()) }

  tag = try record.first()
  area = try Area.all.get(tag)
  at_index = record[1..]
  at_head = after_number(at_index)
  at_tail = after_number(at_head)
  at_size = after_number(at_tail)
  at_middle = after_number(at_size)
  index = leb128.first(at_index)
  head = leb128.first(at_head)
  tail = leb128.first(at_tail)
  size = leb128.first(at_size)
  if max(index, max(head, tail)) > Size.largest() or size > at_middle.size { return none }
  change = Change {
    address: Address { area, index: Int(index) },
    head: Int(head),
    middle: at_middle[..Int(size)],
    tail: Int(tail),
  }

  if record.starts_with(change.bytes()) { change } else { none }
}

// Returns none if the change doesn't fit its page. A page that isn't there counts as empty.
pub spec fn changed(pages: Pages, change: Change) -> Pages? {
  before: [u8] = if pages.get(change.address) is some(page) { page.value } else { [] }
  if change.head + change.tail > before.size { return none }
  after = before[..change.head] + change.middle + before[before.size - change.tail..]
  if after.size > 1 << 48 { none } else { pages.with_entry(change.address, Frozen.of(after)) }
}

// The pages after each change in a record, or none if it makes no sense.
pub spec fn replayed(pages: Pages, record: [u8]) -> Pages? {
  decreases record.size

  if record.size == 0 { return pages }
  change = try first_change(record)
  next = try changed(pages, change)
  replayed(next, record[change.bytes().size..])
}

// The pages that these records build, starting from nothing.
pub spec fn rebuilt(records: [Record]) -> Pages? {
  last = records.last() else return Pages()
  earlier = try rebuilt(records[..records.size - 1])
  replayed(earlier, last.bytes)
}

// The pages after some of them have been replaced or added.
pub spec fn overlaid(pages: Pages, changes: [MapEntry<Address, Frozen<List<u8>>>]) -> Pages {
  last = changes.last() else return pages
  overlaid(pages, changes[..changes.size - 1]).with_entry(last.key, last.value)
}
