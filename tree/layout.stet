// What a store's pages mean, in words that claims can use: the document that they hold, and the
// rules that they have to keep. None of this runs, and it shares no code with what it checks.

import ../device { Address, Area }
import ../storage/pager { View }
import ./document
import ./fragment { Run }
import ./outline { Mark, Row, is_unmixed, is_whole, marks_of, times_in }

part proofs/commits
part proofs/finding
part proofs/insertions, proofs/items
part proofs/moves
part proofs/rejoins
part proofs/repeals
part proofs/rewordings
part proofs/soundness
part proofs/splits
part proofs/tables

// ## Pages and tables

const root_page: u32 = 1

pub spec data Layout { view: View }

pub spec fn Layout.bytes(self, page: u32) -> [u8] {
  @view.page(Address { area: :fragments, index: page })
}

pub spec fn Layout.marks(self, page: u32) -> [Mark] { marks_of(@bytes(page)) }

// The four bytes at an offset, as if the page went on with zeros.
pub spec fn number_at(bytes: [u8], at: Int) -> u32 {
  u32(
    byte_at(bytes, at) + 256 * (
      byte_at(bytes, at + 1) + 256 * (byte_at(bytes, at + 2) + 256 * byte_at(bytes, at + 3))
    )
  )
}

spec fn byte_at(bytes: [u8], at: Int) -> u8 {
  if 0 <= at < bytes.size { bytes[at] } else { 0 }
}

pub spec fn Layout.next_id(self) -> Int {
  number_at(@bytes(0), 0) + number_at(@bytes(0), 4) * (1 << 32)
}

pub spec fn Layout.next_page(self) -> u32 { number_at(@bytes(0), 8) }

pub spec fn Layout.first_free(self) -> u32 { number_at(@bytes(0), 12) }

pub spec fn Layout.cell(self, area: Area, number: Int) -> u32 {
  opaque
  rows = @view.capacity / 4
  if rows <= 0 or number < 0 or number / rows > Size.largest() { return 0 }
  number_at(@view.page(Address { area, index: number / rows }), number % rows * 4)
}

// The page that the tables give for an id or a proxy.
pub spec fn Layout.holder(self, row: Row) -> u32 {
  match row {
    :id(id) => @cell(:homes, id)
    :page(page) => @cell(:parents, Int(page))
  }
}

pub spec fn Layout.has_fragments_of(self, was: Layout) -> Bool {
  every page: u32 { @bytes(page) == was.bytes(page) }
}

pub spec fn Layout.differs_only_in(self, was: Layout, changed: Address) -> Bool {
  @view.capacity == was.view.capacity and every address: Address {
    address == changed or @view.page(address) == was.view.page(address)
  }
}

// Every page number. A recursion that follows page numbers crosses each one off, so that it ends.
spec fn all_pages() -> [Int] {
  opaque

  claim every page: u32 { result.has(Int(page)) }

  pages = range_list(0, 1 << 32)
  prove every page: u32 { pages[Int(page)] == page }
  pages
}

spec fn Layout.free_from(self, page: u32, unvisited: [Int]) -> [u32] {
  decreases unvisited.size

  at = unvisited.find(Int(page)) else return []
  if page == 0 {
    []
  } else {
    [page] + @free_from(@holder(:page(page)), unvisited.without(at))
  }
}

pub spec fn Layout.free_pages(self) -> [u32] {
  opaque
  @free_from(@first_free(), all_pages())
}

pub spec fn Layout.links(self, first: u32, free: [u32]) -> Bool {
  first == (free.first() else 0) and every i, page in free {
    0 < page < @next_page()
      and @holder(:page(page)) == (free.get(i + 1) else 0)
      and every j in 0..i { free[j] != page }
  }
}

// The free list comes to an end, and has only real pages.
pub spec fn Layout.has_free_list(self) -> Bool {
  opaque
  @next_page() > 0 and @links(@first_free(), @free_pages())
}

pub spec fn Layout.is_used(self, page: u32) -> Bool {
  opaque
  0 < page < @next_page() and not @free_pages().has(page)
}

// The pages as they were at the last commit.
pub spec fn Layout.committed(self) -> Layout { Layout { view: View { ..@view, draft: SpecMap() } } }

pub spec fn Layout.has_pages_of(self, other: Layout) -> Bool {
  @view.capacity == other.view.capacity
    and every address: Address { @view.page(address) == other.view.page(address) }
}

// It has the same pages, apart from those that keep the editions.
pub spec fn Layout.has_present_of(self, other: Layout) -> Bool {
  @view.capacity == other.view.capacity and every address: Address {
    address.area == :editions or @view.page(address) == other.view.page(address)
  }
}

// ## The document

// A mark, with all that it stands for if it's a proxy.
pub spec data Item { mark: Mark, below: List<Item> }

spec fn Layout.follow(self, marks: [Mark], unvisited: [Int]) -> [Item] {
  decreases (unvisited.size, marks.size)

  claim surface(result) == marks

  mark = marks.first() else return []
  below = if mark is :proxy(page) and unvisited.find(Int(page)) is some(at) {
    @follow(@marks(page), unvisited.without(at))
  } else {
    []
  }

  [Item { mark, below }] + @follow(marks[1..], unvisited)
}

pub spec fn Layout.items(self, marks: [Mark]) -> [Item] {
  opaque

  claim surface(result) == marks

  @follow(marks, all_pages())
}

spec fn flattened(items: [Item]) -> [Mark] {
  items.flat_map(item => if item.mark is :proxy(_) { flattened(item.below) } else { [item.mark] })
}

// An outline in which each proxy has been replaced by what it stands for.
pub spec fn Layout.expanded(self, marks: [Mark]) -> [Mark] { flattened(@items(marks)) }

pub spec fn Layout.tree(self) -> [Item] { @items([Mark.proxy(root_page)]) }

// The outline of the whole document, with no sign of where it's cut into pages.
pub spec fn Layout.document(self) -> [Mark] { flattened(@tree()) }

// ## The rules

// How many places an id or a page has among these items, and all that's below them.
pub spec fn places(items: [Item], row: Row) -> Int {
  claim result >= 0

  items.sum(item => (if item.mark.row() == row { 1 } else { 0 }) + places(item.below, row))
}

spec fn surface(items: [Item]) -> [Mark] { items.map(item => item.mark) }

// The page has these marks, and the tables say that they're there.
spec fn Layout.holds(self, page: u32, marks: [Mark]) -> Bool {
  is_whole(@bytes(page))
    and @marks(page) == marks
    and is_unmixed(marks)
    and every row: Row { times_in(marks, row) == 0 or @holder(row) == page }
}

spec fn Layout.stores(self, items: [Item]) -> Bool {
  every item in items {
    if item.mark is :proxy(page) {
      @holds(page, surface(item.below)) and @stores(item.below)
    } else {
      item.below.size == 0
    }
  }
}

// Whether an id or a page may have this many places.
spec fn Layout.allows(self, row: Row, count: Int) -> Bool {
  match row {
    :page(page) => count == if @is_used(page) { 1 } else { 0 }
    :id(id) => if 0 <= id < @next_id() {
      count == 1 or (count == 0 and @holder(row) == 0)
    } else {
      count == 0
    }
  }
}

spec fn Layout.is_sound_as(self, tree: [Item], loose: [Item]) -> Bool {
  @has_free_list()
    and surface(tree) == [Mark.proxy(root_page)]
    and @stores(tree)
    and @stores(loose)
    and every row: Row { @allows(row, places(tree, row) + places(loose, row)) }
}

// Each id that hasn't been repealed, and each page that isn't free, has exactly one place. That's
// under the root, or else in the `loose` branch, which is on its way to a place. The tables say
// where each one is, and each page is some whole branches.
pub spec fn Layout.is_sound(self, loose: [Mark]) -> Bool {
  opaque

  claim if result { @has_sound_tree() }

  @is_sound_as(@tree(), @items(loose))
}

// The part of that which is about what's under the root. It's all that a search relies on.
pub spec fn Layout.has_sound_tree(self) -> Bool {
  opaque
  surface(@tree()) == [Mark.proxy(root_page)] and @stores(@tree()) and every row: Row {
    places(@tree(), row) == 0 or @allows(row, places(@tree(), row))
  }
}

// Whether an id or a page has a place under the root.
pub spec fn Layout.has(self, row: Row) -> Bool { places(@tree(), row) > 0 }

// It's sound, and has the same document as `was`, however that's cut into pages.
pub spec fn Layout.keeps_document_of(self, was: Layout, loose: [Mark]) -> Bool {
  @is_sound(loose) and @document() == was.document() and @next_id() == was.next_id()
}

// It has the same loose branch too.
pub spec fn Layout.is_recut_of(self, was: Layout, loose: [Mark]) -> Bool {
  @keeps_document_of(was, loose) and @items(loose) == was.items(loose)
}

// ## What each change to a page does

// `now` has these marks in the page, and the tables say that the `arrivals` are there. Every other
// page that's in use is as it was, and so is every other row.
spec fn is_rewrite(was: Layout, now: Layout, page: u32, marks: [Mark], arrivals: [Mark]) -> Bool {
  now.has_free_list()
    and now.next_id() == was.next_id()
    and is_whole(now.bytes(page))
    and now.marks(page) == marks
    and (every other: u32 {
      other == 0 or other == page or now.bytes(other) == was.bytes(other)
    })
    and every row: Row {
      (row is :page(other) and not was.is_used(other))
        or now.holder(row) == if times_in(arrivals, row) > 0 { page } else { was.holder(row) }
    }
}

pub spec fn Layout.uses_all(self, marks: [Mark]) -> Bool {
  @has_free_list() and every page: u32 { times_in(marks, :page(page)) == 0 or @is_used(page) }
}

pub spec fn is_splice(was: Layout, now: Layout, page: u32, run: Run, branches: [u8]) -> Bool {
  bytes = was.bytes(page)
  arrivals = marks_of(branches)
  if page != 0 and run.is_in(bytes) and is_whole(branches) and was.uses_all(arrivals) {
    is_rewrite(was, now, page, run.before(bytes) + arrivals + run.after(bytes), arrivals)
      and every other: u32 { now.is_used(other) == was.is_used(other) }
  } else {
    true
  }
}

// Like a splice, but no row changes.
pub spec fn is_swap(was: Layout, now: Layout, page: u32, run: Run, branches: [u8]) -> Bool {
  bytes = was.bytes(page)
  if page != 0 and run.is_in(bytes) and is_whole(branches) and was.has_free_list() {
    is_rewrite(was, now, page, run.before(bytes) + marks_of(branches) + run.after(bytes), [])
      and every other: u32 { now.is_used(other) == was.is_used(other) }
  } else {
    true
  }
}

pub spec fn is_addition(was: Layout, now: Layout, page: u32, branches: [u8]) -> Bool {
  arrivals = marks_of(branches)
  if is_whole(branches) and was.uses_all(arrivals) {
    is_rewrite(was, now, page, arrivals, arrivals)
      and page != 0
      and not was.is_used(page)
      and every other: u32 { now.is_used(other) == (was.is_used(other) or other == page) }
  } else {
    true
  }
}

pub spec fn is_freeing(was: Layout, now: Layout, page: u32) -> Bool {
  if was.has_free_list() and was.is_used(page) {
    now.has_free_list()
      and now.next_id() == was.next_id()
      and (every other: u32 { now.is_used(other) == (was.is_used(other) and other != page) })
      and (every other: u32 {
        other == 0 or other == page or now.bytes(other) == was.bytes(other)
      })
      and every row: Row { row == :page(page) or now.holder(row) == was.holder(row) }
  } else {
    true
  }
}

// `now` has the same fragments and the same pages in use, and each row of `was` but this id's.
pub spec fn differs_only_for(was: Layout, now: Layout, id: Int?) -> Bool {
  now.next_page() == was.next_page()
    and now.first_free() == was.first_free()
    and (every page: u32 { page == 0 or now.bytes(page) == was.bytes(page) })
    and every row: Row {
      (row is :id(other) and (other == id or other >= was.next_id()))
        or now.holder(row) == was.holder(row)
    }
}
