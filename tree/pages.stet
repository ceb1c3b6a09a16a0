// The pages that hold fragments, and two tables of 32-bit page numbers that say where things are:
// - `homes` has the page of each id, or 0 once it's repealed.
// - `parents` has the page of each page's proxy. For a free page it has the next free one, or 0.
//
// Since nothing in a fragment says where it hangs, a proxy can move without its pages being
// touched.
//
// Page 0 isn't a fragment. It has the next id (8 bytes), the next unused page (4 bytes) and the
// first free page (4 bytes). From the first edition on, a byte of 1 follows, to say that the
// editions area is in use. Formats 1 and 2 had no editions.

import ../device { Address, Area }
import ../storage/archive
import ../storage/editions { Pending }
import ../storage/errors { StorageError }
import ../storage/pager { Options, Page, Pager }
import ./fragment { Fragment, Run }
import ./layout { Layout }
import ./outline { Mark, Row, entries_from, times_in }

pub const root_id = 1
pub const root_page: u32 = 1
pub const no_page: u32 = 0

const next_page_offset = 8
const first_free_offset = 12
const header_size = 16

pub data Header { next_id: Int, next_page: u32, first_free: u32 }

// Which pages a reading is of: the latest, with the draft's changes, or an edition's, by its date.
pub type Version = present | edition(Int)

pub type Pages {
  pub pager: Pager,
  pub readonly pending: Pending = Pending.new(),

  // What the header said when it was last read, so that a commit needn't read it again.
  archive_in_header: Bool? = none,
}

spec fn layout_of(pager: Pager) -> Layout { Layout { view: pager.view() } }

pub spec fn Pages.layout(self) -> Layout { layout_of(@pager) }

// Whether the disk has always returned what was written to it.
pub spec fn Pages.is_faithful(self) -> Bool { @pager.is_disk_faithful }

// A disk that's been faithful until now was faithful before.
pub spec fn Pages.follows(self, was: Pages) -> Bool { was.is_faithful() or not @is_faithful() }

// Nothing has been done to the pages since `was`, but to read them.
pub spec fn Pages.is_unchanged_from(self, was: Pages) -> Bool {
  identical(@layout(), was.layout()) and @follows(was)
}

pub fn Pages.open(options: Options) -> Pages {
  Pages { pager: Pager.open(options, is_sound, format) }
}

fn format(edit pager: Pager) {
  // A new store is sound, and has only its root. Each change then keeps it sound.
  claim layout_of(pager).is_sound([])
  claim layout_of(pager).document() == [outline.entry_mark(1, 0, root_id, []), Mark.close]

  header = Header { next_id: root_id + 1, next_page: root_page + 1, first_free: no_page }
  pager.put(address_of(0), Frozen.of(header.bytes()))
  pager.put(address_of(root_page), fragment.entry(:node, :collection, root_id, []).bytes)
  pager.put(Address { area: :homes, index: 0 }, table_page([no_page, root_page]))
  pager.put(Address { area: :parents, index: 0 }, table_page([no_page, no_page]))
  proof layout.starts_sound(layout_of(pager))
}

fn is_sound(address: Address, bytes: [u8]) -> Bool {
  if address.area == :editions { return true }  // Their layout is checked as they're used.
  if address.area != :fragments { return bytes.size % 4 == 0 }
  if address.index == 0 {
    header_size <= bytes.size <= header_size + 1
  } else {
    fragment.is_well_formed(bytes)
  }
}

fn table_page(rows: [u32]) -> Page {
  var bytes = List<u8>()
  bytes.put_le32s(rows, row => row)
  Frozen.of(bytes)
}

fn address_of(page: u32) -> Address { Address { area: :fragments, index: page } }

fn Header.bytes(self) -> List<u8> {
  concat([u64(@next_id).le_bytes(), @next_page.le_bytes(), @first_free.le_bytes()])
}

fn Pages.load(edit self, address: Address, version: Version) -> Page {
  claim if fails and version == :present { Pager.read failed _ }
  claim @is_unchanged_from(old self)
  claim if succeeds and @is_faithful() and version == :present {
    result.value == @pager.view().page(address)
  }

  :edition(date) = version else return @pager.read(address)
  source = editions.locate(edit @pager, address, date)
  page = @pager.read_committed(source)
  if source != address and not is_sound(address, page.value) { fail StorageError.damaged(source) }
  page
}

pub fn Pages.header(edit self, version: Version = :present) -> Header {
  claim if fails and version == :present { Pager.read failed _ }
  claim @is_unchanged_from(old self)
  claim if succeeds and @is_faithful() and version == :present {
    result.next_id == @layout().next_id()
      and result.next_page == @layout().next_page()
      and result.first_free == @layout().first_free()
  }

  page = @load(address_of(0), version)
  @archive_in_header = page.value.size > header_size
  Header {
    next_id: Int(page.value.load_le64(0)),
    next_page: page.value.load_le32(next_page_offset),
    first_free: page.value.load_le32(first_free_offset),
  }
}

fn Pages.has_archive(edit self) -> Bool {
  @archive_in_header else (@pager.read(address_of(0)).value.size > header_size)
}

// The date of the last edition that's dated then or earlier.
pub fn Pages.latest_edition(edit self, up_to: Int = Int.max_value()) -> Int? {
  if @has_archive() { editions.latest(edit @pager, up_to) } else { none }
}

pub fn Pages.edition_dates(edit self) -> List<Int> {
  if @has_archive() { editions.dates(edit @pager) } else { [] }
}

// Has the next commit publish an edition.
pub fn Pages.publish(edit self, date: Int) {
  spec was = (old self).layout()
  claim @follows(old self)
  claim if succeeds and @is_faithful() and was.is_sound([]) { @layout().keeps_document_of(was, []) }

  if not @has_archive() {
    @pager.change(address_of(0), (edit bytes) => bytes.insert(header_size, 1))
    spec marked = @layout()
    proof if @is_faithful() and was.is_sound([]) {
      layout.leaves_the_rest(was, marked, 0)
      layout.goes_by_rows(was, marked)
    }

    @archive_in_header = true
    archive.format(edit @pager)
    proof if marked.is_sound([]) { layout.goes_by_pages(marked, @layout()) }
  }

  @pending.date = date
}

pub fn Pages.commit(edit self) {
  if (@pager.has_draft() or @pending.date is not none) and @has_archive() {
    @pending.record(edit @pager)
  }

  @pager.commit()
  @pending = Pending.new()
}

pub fn Pages.roll_back(edit self) {
  @pager.roll_back()
  @pending = Pending.new()
  @archive_in_header = none
}

// Reads all that an amendment could need beside the document's own pages and rows, unless it's a
// revival.
pub fn Pages.check_is_amendable(edit self) {
  @pager.check_labels()
  _ = @parent(root_page)  // Until the first split, no other row is in this page.
  if @has_archive() { editions.check_index(edit @pager) }
}

pub fn Pages.capacity(self) -> Size { @pager.capacity() }

pub fn Pages.read(edit self, page: u32, version: Version = :present) -> Fragment {
  claim if fails and version == :present { Pager.read failed _ }
  claim @is_unchanged_from(old self)
  claim if succeeds and @is_faithful() and version == :present {
    result.bytes.value == @layout().bytes(page)
  }

  fragment.in_page(@load(address_of(page), version))
}

// Puts some branches in place of a run that has the same ids and proxies, so no table has to
// change.
pub fn Pages.rewrite(edit self, page: u32, run: Run, branches: Fragment) {
  spec was = (old self).layout()
  claim @follows(old self)
  claim if succeeds and @is_faithful() {
    layout.is_swap(was, @layout(), page, run, branches.bytes.value)
  }

  @pager.change(address_of(page), (edit bytes) => fragment.splice(edit bytes, run, branches))
  proof if @is_faithful() { layout.leaves_the_rest(was, @layout(), page) }
  proof if @is_faithful() and page != 0 and was.has_free_list() {
    layout.keeps_free_list(was, @layout())
  }
}

// Puts some branches in place of a run, and records that they're now in this page.
pub fn Pages.splice(edit self, page: u32, run: Run, branches: Fragment) {
  spec bytes = (old self).layout().bytes(page)
  claim @follows(old self)
  claim if succeeds and @is_faithful() {
    layout.is_splice((old self).layout(), @layout(), page, run, branches.bytes.value)
  }

  @pager.change(address_of(page), (edit bytes) => fragment.splice(edit bytes, run, branches))
  proof if @is_faithful() { layout.leaves_the_rest((old self).layout(), @layout(), page) }
  prove if @is_faithful() and run.is_in(bytes) and branches.is_whole() {
    outline.is_whole(@layout().bytes(page))
      and @layout().marks(page) == run.before(bytes) + branches.marks() + run.after(bytes)
  }

  @record_arrivals(page, branches)
  proof if @is_faithful()
      and page != 0
      and branches.is_whole()
      and (old self).layout().uses_all(branches.marks()) {
    layout.keeps_free_list((old self).layout(), @layout())
  }
}

// Makes a fragment of some branches. The caller has to give it a proxy.
pub fn Pages.add(edit self, branches: Fragment) -> u32 {
  claim @follows(old self)
  claim if succeeds and @is_faithful() {
    layout.is_addition((old self).layout(), @layout(), result, branches.bytes.value)
  }

  page = @allocate()
  spec allocated = @layout()
  @put_new(address_of(page), branches.bytes)
  proof layout.leaves_the_rest(allocated, @layout(), page)
  prove @layout().bytes(page) == branches.bytes.value
  @record_arrivals(page, branches)
  proof if @is_faithful()
      and branches.is_whole()
      and (old self).layout().uses_all(branches.marks()) {
    layout.keeps_free_list(allocated, @layout())
  }

  page
}

fn Pages.put_new(edit self, address: Address, take page: Page) {
  @pager.put(address, page)
  @pending.note_added(address)
}

fn Pages.record_arrivals(edit self, page: u32, branches: Fragment) {
  spec was = (old self).layout()
  spec bytes = branches.bytes.value
  claim if succeeds and @is_faithful() and branches.is_whole() {
    @layout().has_fragments_of(was) and every row: Row {
      @layout().holder(row)
        == if times_in(branches.marks(), row) > 0 { page } else { was.holder(row) }
    }
  }

  claim @follows(old self)

  // This is what limits the cost of a move.
  claim if succeeds and branches.is_whole() {
    Pages.set.calls.size * fragment.proxy_size <= branches.size()
  }

  proof if branches.is_whole() { outline.lists_in_order(bytes, 0, bytes.size) }
  var at = 0
  while at < branches.size() {
    invariant @follows(old self)
    invariant if branches.is_whole() {
      (at == bytes.size or branches.has_entry(at)) and Pages.set.calls.size * 9 <= at
    }

    invariant if @is_faithful() and branches.is_whole() {
      @layout().has_fragments_of(was) and every row: Row {
        times_in(entries_from(bytes, at), row) <= times_in(branches.marks(), row)
          and @layout().holder(row)
            == if times_in(entries_from(bytes, at), row) < times_in(branches.marks(), row) {
              page
            } else {
              was.holder(row)
            }
      }
    }

    proof if branches.is_whole() { outline.steps(bytes, at) }
    role = branches.role(at)
    if role.has_id { @set(:homes, branches.id(at), page) }
    if role == :proxy { @set(:parents, branches.target(at), page) }
    at = branches.entry_end(at)
  }
}

fn Pages.allocate(edit self) -> u32 {
  spec was = (old self).layout()
  claim @follows(old self)
  claim if succeeds and @is_faithful() and was.has_free_list() {
    @layout().has_free_list()
      and result != 0
      and not was.is_used(result)
      and @layout().next_id() == was.next_id()
      and (every page: u32 {
        @layout().is_used(page) == (was.is_used(page) or page == result)
      })
      and (every page: u32 { page == 0 or @layout().bytes(page) == was.bytes(page) })
      and every row: Row {
        (row is :page(page) and not was.is_used(page)) or @layout().holder(row) == was.holder(row)
      }
  }

  header = @header()
  if header.first_free != no_page {
    @set_in_header(first_free_offset, @parent(header.first_free))
    proof if @is_faithful() and was.has_free_list() { layout.takes_free_page(was, @layout()) }
    return header.first_free
  }

  next_page = header.next_page.checked_add(1) else fail StorageError.full
  @set_in_header(next_page_offset, next_page)
  @extend(:parents, header.next_page)
  proof if @is_faithful() and was.has_free_list() { layout.keeps_free_list(was, @layout()) }
  header.next_page
}

pub fn Pages.free(edit self, page: u32) {
  spec was = (old self).layout()
  claim @follows(old self)
  claim if succeeds and @is_faithful() { layout.is_freeing(was, @layout(), page) }

  @set(:parents, page, @header().first_free)
  @set_in_header(first_free_offset, page)
  spec linked = @layout()
  @pager.discard(address_of(page))
  @pending.note_freed(address_of(page))
  proof layout.leaves_the_rest(linked, @layout(), page)
  proof if @is_faithful() and was.has_free_list() and was.is_used(page) {
    layout.frees_page(was, @layout(), page)
  }
}

fn Pages.set_in_header(edit self, offset: Int, page: u32) {
  require offset == next_page_offset or offset == first_free_offset

  spec was = (old self).layout()
  claim @follows(old self)
  claim if succeeds and @is_faithful() {
    (every row: Row { @layout().holder(row) == was.holder(row) })
      and (every other: u32 { other == 0 or @layout().bytes(other) == was.bytes(other) })
      and @layout().next_id() == was.next_id()
      and @layout().next_page() == (if offset == 8 { page } else { was.next_page() })
      and @layout().first_free() == if offset == 12 { page } else { was.first_free() }
  }

  @pager.change(address_of(0), (edit bytes) => bytes.store_le32(offset, page))
  proof if @is_faithful() { layout.leaves_the_rest(was, @layout(), 0) }
}

pub fn Pages.new_id(edit self) -> Int {
  spec was = (old self).layout()
  claim @follows(old self) and @capacity() == (old self).capacity()
  claim if succeeds and @is_faithful() {
    result == was.next_id()
      and @layout().next_id() == result + 1
      and layout.differs_only_for(was, @layout(), none)
  }

  id = @header().next_id
  @set_next_id(id + 1)
  @extend(:homes, id)
  id
}

fn Pages.set_next_id(edit self, id: Int) {
  spec was = (old self).layout()
  claim @follows(old self) and @capacity() == (old self).capacity()
  claim if succeeds and @is_faithful() {
    @layout().next_id() == id and layout.differs_only_for(was, @layout(), none)
  }

  @pager.change(address_of(0), (edit bytes) => bytes.store_le64(0, u64(id)))
  proof if @is_faithful() {
    layout.leaves_the_rest(was, @layout(), 0)

    // Without these two steps, the search is slow.
    prove @layout().bytes(0).size >= 8 and @layout().bytes(0).load_le64(0) == id
    layout.loads_in_halves(@layout(), id)
  }
}

pub fn Pages.forget_id(edit self, id: Int) {
  spec was = (old self).layout()
  claim @follows(old self)
  claim if succeeds and @is_faithful() {
    @layout().holder(:id(id)) == 0
      and @layout().next_id() == was.next_id()
      and layout.differs_only_for(was, @layout(), id)
  }

  @set(:homes, id, no_page)
}

// Returns none for an id that has been repealed, or was never given out.
pub fn Pages.home(edit self, id: Int, version: Version = :present) -> u32? {
  if not 0 <= id < @header(version).next_id { return none }
  page = @get(:homes, id, version)
  if page == no_page { none } else { page }
}

// Whether an id that has been given out is in the present law. Unlike `home`, it reads one page.
pub fn Pages.has_home(edit self, id: Int) -> Bool { @get(:homes, id, :present) != no_page }

// Which page of the table has this id's row.
pub fn Pages.homes_page_of(self, id: Int) -> Int { @find_row(:homes, id).0.index }

pub fn Pages.parent(edit self, page: u32, version: Version = :present) -> u32 {
  @get(:parents, page, version)
}

// The page that has this page's proxy, and the proxy's offset in it.
pub fn Pages.find_proxy(edit self, page: u32, version: Version = :present) -> (u32, Int) {
  require page != root_page

  claim if fails and version == :present { Pager.read failed _ }
  claim @is_unchanged_from(old self)
  claim if succeeds and @is_faithful() and version == :present {
    bytes = @layout().bytes(result.0)
    result.0 == @layout().holder(:page(page))
      and if outline.is_whole(bytes) {
        outline.has_entry(bytes, result.1) and outline.mark_at(bytes, result.1) == :proxy(page)
      }
  }

  parent = @parent(page, version)
  at = @read(parent, version).find_proxy(page) else panic("a page's parent has its proxy")
  (parent, at)
}

// The page that has a row of a table, and the row's offset in it.
fn Pages.find_row(self, area: Area, row: Int) -> (Address, Int) {
  rows_in_page = @capacity() / 4
  (Address { area, index: row / rows_in_page }, row % rows_in_page * 4)
}

fn Pages.get(edit self, area: Area, row: Int, version: Version) -> u32 {
  claim if fails and version == :present { Pager.read failed _ }
  claim @is_unchanged_from(old self)
  claim if succeeds and @is_faithful() and version == :present {
    result == @layout().cell(area, row)
  }

  (address, offset) = @find_row(area, row)
  @load(address, version).value.load_le32(offset)
}

fn Pages.set(edit self, area: Area, row: Int, page: u32) {
  spec was = (old self).layout()
  claim @follows(old self)
  claim if succeeds and @is_faithful() and area != :fragments {
    @layout().has_fragments_of(was) and every other_area: Area, other: Int {
      @layout().cell(other_area, other)
        == if other_area == area and other == row { page } else { was.cell(other_area, other) }
    }
  }

  (address, offset) = @find_row(area, row)
  @pager.change(address, (edit bytes) => bytes.store_le32(offset, page))
}

// Adds a row, which has to be the table's next one.
fn Pages.extend(edit self, area: Area, row: Int) {
  spec was = (old self).layout()
  claim @follows(old self)
  claim if succeeds and @is_faithful() and area != :fragments {
    @layout().has_fragments_of(was) and every other_area: Area, other: Int {
      (other_area == area and other >= row)
        or @layout().cell(other_area, other) == was.cell(other_area, other)
    }
  }

  (address, offset) = @find_row(area, row)
  if offset == 0 { @put_new(address, table_page([])) }
  @pager.change(address, (edit bytes) => bytes.put_le32(no_page))
}
