// The pages of the editions area: copies of other pages, and a sorted index that only grows.
//
// Page 0 has three numbers: the next unused page, the index's top page and how many levels are
// below that. The index is a B-tree, whose pages are rows of three numbers: a key's topic, its
// number, and a value. Above the lowest level, a row has the first key of a lower page, and that
// page. Every number is 8 bytes, signed and little-endian.

import ../device { Address }
import ./errors { StorageError }
import ./pager { Page, Pager }

const row_size = 24

// Keys are sorted by topic, and then by number.
pub data Key { topic: Int, number: Int }

pub data Row { key: Key, value: Int }

data Header { next_page: Int, top: Int, levels_below: Int }

pub fn address_of(page: Int) -> Address { Address { area: :editions, index: page } }

// Nothing has been committed since `was`, and only this area's pages have changed in the draft.
pub spec fn is_only_change(was: Pager, now: Pager) -> Bool {
  (was.is_disk_faithful or not now.is_disk_faithful)
    and now.view().capacity == was.view().capacity
    and every address: Address {
      now.view().committed(address) == was.view().committed(address)
        and (address.area == :editions or now.view().page(address) == was.view().page(address))
    }
}

// Makes an archive that has nothing in it.
pub fn format(edit pager: Pager) {
  claim is_only_change(old pager, pager)

  // With the lowest key in the index, every search has a row to stop at.
  lowest = Row { key: Key { topic: Int.min_value(), number: Int.min_value() }, value: 0 }
  pager.put(address_of(1), Frozen.of(lowest.bytes()))
  put_header(edit pager, Header { next_page: 2, top: 1, levels_below: 0 })
}

// Returns the number of a new page that has these bytes.
pub fn add_page(edit pager: Pager, take bytes: Page) -> Int {
  claim is_only_change(old pager, pager)

  header = read_header(edit pager)
  pager.put(address_of(header.next_page), bytes)
  put_header(edit pager, Header { ..header, next_page: header.next_page + 1 })
  header.next_page
}

// The last row of the key's topic whose number is no greater than the key's.
pub fn last_up_to(edit pager: Pager, key: Key) -> Row? {
  claim pager.is_unchanged_from(old pager)

  header = read_header(edit pager)
  var page = header.top
  for _ in 0..header.levels_below { page = search(edit pager, page, key).1.value }
  (_, row) = search(edit pager, page, key)
  if row.key.topic == key.topic { row } else { none }
}

pub fn get(edit pager: Pager, key: Key) -> Int? {
  row = try last_up_to(edit pager, key)
  if row.key == key { row.value } else { none }
}

pub fn set(edit pager: Pager, key: Key, value: Int) {
  claim is_only_change(old pager, pager)

  header = read_header(edit pager)
  row = Row { key, value }
  second = set_below(edit pager, header.top, header.levels_below, row) else return
  first = Row { key: row_at(read_rows(edit pager, header.top).value, 0).key, value: header.top }
  top = add_page(edit pager, Frozen.of(first.bytes() + second.bytes()))
  grown = Header { ..read_header(edit pager), top, levels_below: header.levels_below + 1 }
  put_header(edit pager, grown)
}

// If this splits the page, it returns the row that the level above needs for the second half.
// allow(deep-input): each level has at least five times the pages of the one above, bar the top.
fn set_below(edit pager: Pager, page: Int, levels_below: Int, row: Row) -> Row? {
  decreases levels_below

  claim is_only_change(old pager, pager)

  (at, found) = search(edit pager, page, row.key)
  new = if levels_below <= 0 {
    row
  } else {
    try set_below(edit pager, found.value, levels_below - 1, row)
  }

  end = (at + 1) * row_size
  start = if found.key == new.key { end - row_size } else { end }
  pager.change(address_of(page), (edit bytes) => bytes.replace_range(start, end, new.bytes()))
  split_if_too_large(edit pager, page)
}

fn split_if_too_large(edit pager: Pager, page: Int) -> Row? {
  claim is_only_change(old pager, pager)

  size = read_rows(edit pager, page).value.size
  if size <= pager.capacity() { return none }

  var second_half = List<u8>()
  pager.change(address_of(page), (edit bytes) => {
    second_half = bytes.split_off(size / row_size / 2 * row_size)
  })

  Row { key: row_at(second_half, 0).key, value: add_page(edit pager, Frozen.of(second_half)) }
}

// Reads each page of the index that a search for a wanted key could come to. `wants_any` is given
// the first key of a lower page and that of the next, and says if a key in that range is wanted.
pub fn check_index(edit pager: Pager, wants_any: fn(Key, Key) -> Bool) {
  header = read_header(edit pager)
  highest = Key { topic: Int.max_value(), number: Int.max_value() }
  var waiting: List<(Int, Int, Key)> = [(header.top, header.levels_below, highest)]
  while waiting.pop() is some((page, levels_below, page_end)) {
    rows = read_rows(edit pager, page)
    if levels_below <= 0 { continue }
    var end = page_end
    for at in reverse 0..rows.value.size / row_size {
      row = row_at(rows.value, at)
      if wants_any(row.key, end) { waiting.push((row.value, levels_below - 1, end)) }
      end = row.key
    }
  }
}

// Returns the last row of a page whose key is no greater than this one, with its position.
fn search(edit pager: Pager, page: Int, key: Key) -> (Int, Row) {
  claim pager.is_unchanged_from(old pager)

  rows = read_rows(edit pager, page)
  var low = 0, high = rows.value.size / row_size
  while high - low > 1 {
    middle = (low + high) / 2
    if key.is_before(row_at(rows.value, middle).key) { high = middle } else { low = middle }
  }

  (low, row_at(rows.value, low))
}

fn Key.is_before(self, other: Key) -> Bool { (@topic, @number) < (other.topic, other.number) }

// The pager can't check this area's layout, since a copy may hold anything.
fn read_rows(edit pager: Pager, page: Int) -> Page {
  claim pager.is_unchanged_from(old pager)

  rows = pager.read(address_of(page))
  if rows.value.is_empty() or rows.value.size % row_size != 0 {
    fail StorageError.damaged(address_of(page))
  }

  rows
}

fn row_at(rows: [u8], at: Int) -> Row {
  key = Key { topic: number_at(rows, 3 * at), number: number_at(rows, 3 * at + 1) }
  Row { key, value: number_at(rows, 3 * at + 2) }
}

fn Row.bytes(self) -> List<u8> { bytes_of([@key.topic, @key.number, @value]) }

fn read_header(edit pager: Pager) -> Header {
  page = read_rows(edit pager, 0)
  Header {
    next_page: number_at(page.value, 0),
    top: number_at(page.value, 1),
    levels_below: number_at(page.value, 2),
  }
}

fn put_header(edit pager: Pager, header: Header) {
  pager.put(address_of(0), Frozen.of(bytes_of([header.next_page, header.top, header.levels_below])))
}

fn number_at(bytes: [u8], index: Int) -> Int { Int.wrap(bytes.load_le64(8 * index)) }

fn bytes_of(numbers: [Int]) -> List<u8> {
  var bytes = List<u8>()
  for number in numbers { bytes.put_le_i64(number) }
  bytes
}
