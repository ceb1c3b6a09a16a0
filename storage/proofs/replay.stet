// A change that's added to a record is replayed after the ones before it.

part of replay

proof fn reads_back(change: Change, rest: [u8]) {
  require change.middle.size <= Size.largest()

  claim first_change(change.bytes() + rest) == change

  at_middle = change.middle + rest
  at_size = leb128.encoding(change.middle.size) + at_middle
  at_tail = leb128.encoding(change.tail) + at_size
  at_head = leb128.encoding(change.head) + at_tail
  at_index = leb128.encoding(change.address.index) + at_head
  leb128.reads_back(at_size, u64(change.middle.size))
  leb128.reads_back(at_tail, u64(change.tail))
  leb128.reads_back(at_head, u64(change.head))
  leb128.reads_back(at_index, u64(change.address.index))
  prove (change.bytes() + rest)[1..] == at_index
}

pub proof fn extends(pages: Pages, record: [u8], so_far: Pages, change: Change) {
  require identical(replayed(pages, record), some(so_far)), change.middle.size <= Size.largest()
  decreases record.size

  claim identical(replayed(pages, record + change.bytes()), changed(so_far, change))

  if record.size == 0 {
    reads_back(change, [])
  } else {
    if first_change(record) is some(first) and changed(pages, first) is some(next) {
      rest = record[first.bytes().size..]
      extends(next, rest, so_far, change)
      reads_back(first, rest + change.bytes())
    }
  }
}
