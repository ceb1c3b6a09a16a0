// The pages that hold fragments, and two tables of 32-bit page numbers that say where things are:
// - `homes` has the page of each id, or 0 once it's repealed.
// - `parents` has the page of each page's proxy. For a free page it has the next free one, or 0.
//
// Since nothing in a fragment says where it hangs, a proxy can move without its pages being
// touched.
//
// Page 0 isn't a fragment. It has the next id (8 bytes), the next unused page (4 bytes) and the
// first free page (4 bytes).

import ../device { Address, Area }
import ../storage/errors { StorageError }
import ../storage/pager { Options, Page, Pager }
import ./fragment { Fragment, Run }

pub const root_id = 1
pub const root_page: u32 = 1
pub const no_page: u32 = 0

pub data Header { next_id: Int, next_page: u32, first_free: u32 }

pub type Pages { pub pager: Pager }

pub fn Pages.open(options: Options) -> Pages {
  pager = Pager.open(options, is_sound, (edit blank) => {
    header = Header { next_id: root_id + 1, next_page: root_page + 1, first_free: no_page }
    blank.put(address_of(0), Frozen.of(header.bytes()))
    blank.put(address_of(root_page), fragment.entry(:node, :collection, root_id, []).bytes)
    blank.put(Address { area: :homes, index: 0 }, table_page([no_page, root_page]))
    blank.put(Address { area: :parents, index: 0 }, table_page([no_page, no_page]))
  })

  Pages { pager }
}

fn is_sound(address: Address, bytes: [u8]) -> Bool {
  if address.area != :fragments { return bytes.size % 4 == 0 }
  if address.index == 0 { bytes.size == 16 } else { fragment.is_well_formed(bytes) }
}

fn table_page(rows: [u32]) -> Page {
  var bytes = List<u8>()
  bytes.put_le32s(rows, row => row)
  Frozen.of(bytes)
}

fn address_of(page: u32) -> Address { Address { area: :fragments, index: page } }

fn Header.bytes(self) -> List<u8> {
  concat([u64(@next_id).le_bytes(), @next_page.le_bytes(), @first_free.le_bytes()])
}

pub fn Pages.header(edit self) -> Header {
  page = @pager.read(address_of(0))
  Header {
    next_id: Int(page.value.load_le64(0)),
    next_page: page.value.load_le32(8),
    first_free: page.value.load_le32(12),
  }
}

pub fn Pages.capacity(self) -> Size { @pager.capacity() }

pub fn Pages.read(edit self, page: u32) -> Fragment {
  fragment.in_page(@pager.read(address_of(page)))
}

// Puts some branches in place of a run, and records that they're now in this page.
pub fn Pages.splice(edit self, page: u32, run: Run, branches: Fragment) {
  @pager.change(address_of(page), (edit bytes) => fragment.splice(edit bytes, run, branches))
  @record_arrivals(page, branches)
}

// Makes a fragment of some branches. The caller has to give it a proxy.
pub fn Pages.add(edit self, branches: Fragment) -> u32 {
  page = @allocate()
  @pager.put(address_of(page), branches.bytes)
  @record_arrivals(page, branches)
  page
}

fn Pages.record_arrivals(edit self, page: u32, branches: Fragment) {
  var at = 0
  while at < branches.size() {
    role = branches.role(at)
    if role.has_id { @set(:homes, branches.id(at), page) }
    if role == :proxy { @set(:parents, branches.target(at), page) }
    at = branches.entry_end(at)
  }
}

fn Pages.allocate(edit self) -> u32 {
  header = @header()
  if header.first_free != no_page {
    @set_first_free(@parent(header.first_free))
    return header.first_free
  }

  next_page = header.next_page.checked_add(1) else fail StorageError.full
  @pager.change(address_of(0), (edit bytes) => bytes.store_le32(8, next_page))
  @extend(:parents, header.next_page)
  header.next_page
}

pub fn Pages.free(edit self, page: u32) {
  @set(:parents, page, @header().first_free)
  @set_first_free(page)
  @pager.discard(address_of(page))
}

fn Pages.set_first_free(edit self, page: u32) {
  @pager.change(address_of(0), (edit bytes) => bytes.store_le32(12, page))
}

pub fn Pages.new_id(edit self) -> Int {
  id = @header().next_id
  @pager.change(address_of(0), (edit bytes) => bytes.store_le64(0, u64(id + 1)))
  @extend(:homes, id)
  id
}

pub fn Pages.forget_id(edit self, id: Int) { @set(:homes, id, no_page) }

// Returns none for an id that has been repealed, or was never given out.
pub fn Pages.home(edit self, id: Int) -> u32? {
  if not 0 <= id < @header().next_id { return none }
  page = @get(:homes, id)
  if page == no_page { none } else { page }
}

pub fn Pages.parent(edit self, page: u32) -> u32 { @get(:parents, page) }

// The page that has this page's proxy, and the proxy's offset in it.
pub fn Pages.find_proxy(edit self, page: u32) -> (u32, Int) {
  parent = @parent(page)
  at = @read(parent).find_proxy(page) else panic("a page's parent has its proxy")
  (parent, at)
}

// The page that has a row of a table, and the row's offset in it.
fn Pages.find_row(self, area: Area, row: Int) -> (Address, Int) {
  rows_in_page = @capacity() / 4
  (Address { area, index: row / rows_in_page }, row % rows_in_page * 4)
}

fn Pages.get(edit self, area: Area, row: Int) -> u32 {
  (address, offset) = @find_row(area, row)
  @pager.read(address).value.load_le32(offset)
}

fn Pages.set(edit self, area: Area, row: Int, page: u32) {
  (address, offset) = @find_row(area, row)
  @pager.change(address, (edit bytes) => bytes.store_le32(offset, page))
}

// Adds a row, which has to be the table's next one.
fn Pages.extend(edit self, area: Area, row: Int) {
  (address, offset) = @find_row(area, row)
  if offset == 0 { @pager.put(address, table_page([])) }
  @pager.change(address, (edit bytes) => bytes.put_le32(no_page))
}
