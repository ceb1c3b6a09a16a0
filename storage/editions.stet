// Dated editions of a pager's pages. An edition shares each page with the present until that page
// is next written, and the commit that writes it also copies its earlier bytes to the archive.
//
// The archive's index has three kinds of row:
// - An edition's has the topic -1, and its date as the number.
// - A page has one for each edition after which it was written. The topic is 8 * index + area, and
//   the number is -1 - date, which puts the latest first. The value is the archive's page with the
//   copy, or 0 if no edition had those bytes, or -1 if they were damaged and so couldn't be copied.
//   Format 3 didn't have the last of those.
// - A page that's freed while an edition shares it is *held*, and is only copied if it's used
//   again, so that a large branch can be dropped without copying it. Those rows have a bit for
//   each of 32 pages. The topic is -2 - area, and the number is index / 32.

import ../device { Address }
import ./archive { Key }
import ./errors { StorageError }
import ./pager { Pager }

const dates_topic = -1
const no_copy = 0
const lost_copy = -1

// What a row of the index is about.
type Subject = edition | write_after(Int) | held_pages

fn edition_key(date: Int) -> Key { Key { topic: dates_topic, number: date } }

// The row for a page's first write after the edition with this date.
fn write_key(address: Address, date: Int) -> Key {
  Key { topic: 8 * address.index + Int(address.area), number: ~date }
}

// The row that says whether a page is held, and the page's bit in it.
fn held_bit(address: Address) -> (Key, Int) {
  (Key { topic: -2 - Int(address.area), number: address.index / 32 }, 1 << (address.index % 32))
}

// Undoes the three functions above, as far as `check_index` needs.
fn subject_of(key: Key) -> Subject {
  if key.topic == dates_topic { return :edition }
  if key.topic >= 0 { :write_after(~key.number) } else { :held_pages }
}

// What an amendment means for the editions. None of it is in the archive until it's committed.
pub type Pending {
  pub date: Int? = none,
  added: Set<Address> = Set(),  // These weren't in use at the last commit.
  freed: Set<Address> = Set(),  // These were. Either kind is in use now if it's in the draft.
}

pub fn Pending.new() -> Pending { Pending {} }

pub fn Pending.note_added(edit self, address: Address) {
  if not @freed.has(address) { @added.add(address) }
}

pub fn Pending.note_freed(edit self, address: Address) {
  if not @added.has(address) { @freed.add(address) }
}

// The date of the last edition that's dated then or earlier.
pub fn latest(edit pager: Pager, up_to: Int = Int.max_value()) -> Int? {
  archive.last_up_to(edit pager, edition_key(up_to))?.key.number
}

// Oldest first.
pub fn dates(edit pager: Pager) -> List<Int> {
  var found = List<Int>(), up_to = Int.max_value()
  while latest(edit pager, up_to) is some(date) {
    found.push(date)
    up_to = date.checked_sub(1) else break
  }

  found.reversed()
}

// Where a page of the edition with this date is now, among the committed pages.
pub fn locate(edit pager: Pager, address: Address, date: Int) -> Address {
  claim pager.is_unchanged_from(old pager)

  first_write = archive.last_up_to(edit pager, write_key(address, date)) else return address
  if first_write.value == no_copy { panic("an edition only leads to pages that it had") }
  if first_write.value == lost_copy { fail StorageError.damaged(address) }
  archive.address_of(first_write.value)
}

// Adds to the draft what the archive needs. This has to come just before the commit.
pub fn Pending.record(self, edit pager: Pager) {
  claim archive.is_only_change(old pager, pager)

  if latest(edit pager) is some(last) {
    for address in pager.drafted() {
      if not was_written_after(edit pager, address, last) { @keep(edit pager, address, last) }
    }

    for address in @freed {
      invariant archive.is_only_change(old pager, pager)

      if not pager.is_drafted(address) and not was_written_after(edit pager, address, last) {
        set_held(edit pager, address, true)
      }
    }
  }

  if @date is some(date) { archive.set(edit pager, edition_key(date), 0) }
}

// Records a page's first write since the last edition, with a copy if any edition needs one.
fn Pending.keep(self, edit pager: Pager, address: Address, last: Int) {
  claim archive.is_only_change(old pager, pager)

  is_added = @added.has(address)

  // Such a page's block may never have been written, so it mustn't be read.
  if is_added and not is_held(edit pager, address) {
    return archive.set(edit pager, write_key(address, last), no_copy)
  }

  if is_added { set_held(edit pager, address, false) }

  // Only the editions need these bytes now, so only they should fail. If the disk merely failed,
  // the bytes may still be there, so that stops the commit.
  earlier = pager.read_committed(address) catch StorageError(:damaged(_)) {
    return archive.set(edit pager, write_key(address, last), lost_copy)
  }

  if not is_added and earlier == pager.read(address) { return }
  page = archive.add_page(edit pager, earlier)
  archive.set(edit pager, write_key(address, last), page)
}

// Reads each page of the index that `record` could need, now or after later editions. That's all
// of them but those in the middle of the earlier dates, or of one page's earlier writes.
pub fn check_index(edit pager: Pager) {
  last = latest(edit pager) else return
  archive.check_index(edit pager, (first, end) => {
    is_past = match subject_of(first) {
      :edition => true
      :write_after(date) => date != last
      :held_pages => false
    }

    // A page's next row goes before its others, and so after the last row of another topic.
    not is_past or first.topic != end.topic
  })
}

fn was_written_after(edit pager: Pager, address: Address, date: Int) -> Bool {
  claim pager.is_unchanged_from(old pager)

  archive.get(edit pager, write_key(address, date)) is not none
}

fn is_held(edit pager: Pager, address: Address) -> Bool {
  (key, bit) = held_bit(address)
  archive.get(edit pager, key) is some(bits) and (bits & bit) != 0
}

fn set_held(edit pager: Pager, address: Address, is_now_held: Bool) {
  claim archive.is_only_change(old pager, pager)

  (key, bit) = held_bit(address)
  bits = archive.get(edit pager, key) else 0
  archive.set(edit pager, key, if is_now_held { bits | bit } else { bits & ~bit })
}
