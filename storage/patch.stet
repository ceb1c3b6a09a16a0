// The log describes a changed page by what lies between its unchanged start and its unchanged end.

import cursor
import leb128
import ../device { Address, Area }

// The new page is the first `head` bytes of the old one, then `middle`, then its last `tail` bytes.
pub data Patch { head: Size, middle: [u8], tail: Size }

pub fn between(before: [u8], after: [u8]) -> Patch {
  from after
  claim result.fits(before)
  claim after == before[..result.head] + result.middle + before[before.size - result.tail..]

  head = after.common_prefix(before).size
  tail = after[head..].common_suffix(before[head..]).size
  Patch { head, middle: after[head..after.size - tail], tail }
}

pub fn Patch.fits(self, page: [u8]) -> Bool { @head + @tail <= page.size }

pub fn Patch.apply(self, page: [u8]) -> List<u8> {
  require @fits(page)

  claim result == page[..@head] + @middle + page[page.size - @tail..]

  var patched = copy page[..@head]
  patched.extend(@middle)
  patched.extend(page[page.size - @tail..])
  patched
}

pub proof fn a_patch_rebuilds_the_page(before: [u8], after: [u8]) {
  claim between(before, after).apply(before) == after
}

// A patch for a page, as claims see it.
pub spec data Change { address: Address, head: Size, middle: List<u8>, tail: Size }

pub spec fn Patch.for_page(self, address: Address) -> Change {
  Change { address, head: @head, middle: @middle, tail: @tail }
}

// What a log record has for a change.
pub spec fn Change.bytes(self) -> List<u8> {
  [u8(Int(@address.area))]
    + leb128.encoding(@address.index)
    + leb128.encoding(@head)
    + leb128.encoding(@tail)
    + leb128.encoding(@middle.size)
    + @middle
}

// Appends a patch to a log record.
pub fn put(edit record: List<u8>, address: Address, patch: Patch) {
  claim record == old record + patch.for_page(address).bytes()

  record.push(u8(Int(address.area)))
  for number in [address.index, patch.head, patch.tail] { leb128.put(edit record, u64(number)) }
  cursor.put_length_prefixed(edit record, patch.middle)
}

// Reads what `put` wrote, or returns none if that isn't what comes next.
pub fn read(edit input: cursor.Cursor) -> (Address, Patch)? {
  claim every change: Change {
    if (old input.rest).starts_with(change.bytes()) {
      result is some((address, patch))
        and patch.for_page(address) == change
        and old input.rest == change.bytes() + input.rest
    }
  }

  {
    address = Address { area: try Area.all.get(input.u8()), index: input.varint_size() }
    head = input.varint_size()
    tail = input.varint_size()
    some((address, Patch { head, tail, middle: input.length_prefixed() }))
  } catch cursor.Error(_) {
    none
  }
}
