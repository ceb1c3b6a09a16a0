import random
import ../device { Device }
import ../simulated_disk { SimulatedDisk }
import ./pager { Options }

with Device = SimulatedDisk.new(256)

// The byte in each page that's in use.
type Contents = Map<Size, u8>

type Draft { pager: Pager, pending: Pending = Pending {}, contents: Contents = Map() }

fn is_well_formed(_address: Address, _bytes: [u8]) -> Bool { true }

fn Draft.new() -> Draft {
  Draft {
    pager: Pager.open(Options { cache_pages: 2, log_blocks: 20 }, is_well_formed, archive.format),
  }
}

fn page_at(index: Size) -> Address { Address { area: :fragments, index } }

fn Draft.write(edit self, index: Size, byte: u8) {
  if not @contents.has(index) { @pending.note_added(page_at(index)) }
  @pager.put(page_at(index), Frozen.of([byte]))
  @contents[index] = byte
}

fn Draft.free(edit self, index: Size) {
  @pending.note_freed(page_at(index))
  @pager.discard(page_at(index))
  @contents.swap_remove(index)
}

fn Draft.commit(edit self, date: Int? = none) {
  @pending.date = date
  @pending.record(edit @pager)
  @pager.commit()
  @pending = Pending {}
}

// How many copies there are, since only they have a single byte.
fn Draft.copies(edit self) -> Int {
  next_page = Int(@pager.read(archive.address_of(0)).value.load_le64(0))
  List
    .filled_by(next_page, page => @pager.read(archive.address_of(page)).value.size)
    .count(size => size == 1)
}

test "each edition keeps its pages, however they're written, freed and used again" (seed: Int) {
  set_time_limit(120s)
  var draft = Draft.new(), rng = random.new(seed), published = Map<Int, Contents>()
  pages = [2, 8, 70][rng.below(3)]
  for date in -20..20 {
    for _ in 0..rng.below(2 * pages) {
      index = rng.below(pages)
      if draft.contents.has(index) and rng.chance(0.5) {
        draft.free(index)
      } else {
        draft.write(index, u8(rng.below(3)))
      }
    }

    is_publishing = rng.chance(0.4)
    draft.commit(if is_publishing { date } else { none })
    if is_publishing { published[date] = draft.contents }
  }

  expect dates(edit draft.pager) == published.keys()
  for date, contents in published {
    for index, byte in contents {
      address = locate(edit draft.pager, page_at(index), date)
      expect draft.pager.read_committed(address).value == [byte]
    }
  }
}

test "a page is copied once for an edition, and only if its bytes change" {
  var draft = Draft.new()
  for (byte, date, copies) in [(0, some(1), 0), (0, none, 0), (1, none, 1), (2, 2, 1), (3, 3, 2)] {
    draft.write(0, u8(byte))
    draft.commit(date)
    expect draft.copies() == copies
  }
}

test "a freed page is only copied when it's used again, and only if an edition had it" {
  var draft = Draft.new()
  draft.write(0, 1)
  draft.commit(date: 1)
  draft.write(1, 1)
  draft.commit()
  for index in 0..2 { draft.free(index) }
  draft.commit(date: 2)
  expect draft.copies() == 0

  // The second time, the bytes that are overwritten are from between two editions.
  for date in 3..5 {
    for index in 0..2 { draft.write(index, 2) }
    draft.commit()
    for index in 0..2 { draft.free(index) }
    draft.commit(date)
    expect draft.copies() == 1
  }
}
