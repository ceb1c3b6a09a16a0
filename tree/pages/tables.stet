// Two tables of 32-bit page numbers say where things are:
// - `homes` has the page of each id, or 0 once it's repealed.
// - `parents` has the page of each page's proxy. The free list has the rows of the other pages.
//
// Since nothing in a fragment says where it hangs, a proxy can move without its pages being
// touched.

part of pages

pub fn Pages.new_id(edit self) -> Int {
  spec was = (old self).layout()
  claim @follows(old self) and @capacity() == (old self).capacity()
  claim if succeeds and @is_faithful() {
    result == was.next_id()
      and @layout().next_id() == result + 1
      and layout.differs_only_for(was, @layout(), none)
  }

  id = @header().next_id
  @set_next_id(id + 1)
  @extend(:homes, id)
  id
}

pub fn Pages.forget_id(edit self, id: Int) {
  spec was = (old self).layout()
  claim @follows(old self)
  claim if succeeds and @is_faithful() {
    @layout().holder(:id(id)) == 0
      and @layout().next_id() == was.next_id()
      and layout.differs_only_for(was, @layout(), id)
  }

  @set(:homes, id, no_page)
}

// Returns none for an id that has been repealed, or was never given out.
pub fn Pages.home(edit self, id: Int, version: Version = :present) -> u32? {
  if id < 0 { return none }
  header = @header(version)
  @remember_archive(header)  // Every request that names a node comes here.
  if id < header.next_id { @home_of_issued_id(id, version) } else { none }
}

// Saves reading the header, but the id has to be one that has been given out. Any other has no row,
// so this could panic, or report a block that was never written as damaged.
pub fn Pages.home_of_issued_id(edit self, id: Int, version: Version = :present) -> u32? {
  page = @get(:homes, id, version)
  if page == no_page { none } else { page }
}

// Which page of the table has this id's row.
pub fn Pages.homes_page_of(self, id: Int) -> Int { @find_row(:homes, id).0.index }

pub fn Pages.parent(edit self, page: u32, version: Version = :present) -> u32 {
  @get(:parents, page, version)
}

// The page that has this page's proxy, and the proxy's offset in it.
pub fn Pages.find_proxy(edit self, page: u32, version: Version = :present) -> (u32, Int) {
  require page != root_page

  claim if fails and version == :present { Pager.read failed _ }
  claim @is_unchanged_from(old self)
  claim if succeeds and @is_faithful() and version == :present {
    bytes = @layout().bytes(result.0)
    result.0 == @layout().holder(:page(page))
      and if outline.is_whole(bytes) {
        outline.has_entry(bytes, result.1) and outline.mark_at(bytes, result.1) == :proxy(page)
      }
  }

  parent = @parent(page, version)
  at = @read(parent, version).find_proxy(page) else panic("a page's parent has its proxy")
  (parent, at)
}

fn Pages.record_arrivals(edit self, page: u32, branches: Fragment) {
  spec was = (old self).layout()
  spec bytes = branches.bytes.value
  claim if succeeds and @is_faithful() and branches.is_whole() {
    @layout().has_fragments_of(was) and every row: Row {
      @layout().holder(row)
        == if times_in(branches.marks(), row) > 0 { page } else { was.holder(row) }
    }
  }

  claim @follows(old self)

  // This is what limits the cost of a move.
  claim if succeeds and branches.is_whole() {
    Pages.set.calls.size * fragment.proxy_size <= branches.size()
  }

  proof if branches.is_whole() { outline.lists_in_order(bytes, 0, bytes.size) }
  var at = 0
  while at < branches.size() {
    invariant @follows(old self)
    invariant if branches.is_whole() {
      (at == bytes.size or branches.has_entry(at))
        and Pages.set.calls.size * fragment.proxy_size <= at
    }

    invariant if @is_faithful() and branches.is_whole() {
      @layout().has_fragments_of(was) and every row: Row {
        times_in(entries_from(bytes, at), row) <= times_in(branches.marks(), row)
          and @layout().holder(row)
            == if times_in(entries_from(bytes, at), row) < times_in(branches.marks(), row) {
              page
            } else {
              was.holder(row)
            }
      }
    }

    proof if branches.is_whole() { outline.steps(bytes, at) }
    role = branches.role(at)
    if role.has_id { @set(:homes, branches.id(at), page) }
    if role == :proxy { @set(:parents, branches.target(at), page) }
    at = branches.entry_end(at)
  }
}

// ## Rows of either table

fn table_page(rows: [u32]) -> Page {
  var bytes = List<u8>()
  bytes.put_le32s(rows, row => row)
  Frozen.of(bytes)
}

// The page that has a row of a table, and the row's offset in it.
fn Pages.find_row(self, area: Area, row: Int) -> (Address, Int) {
  rows_in_page = @capacity() / 4
  (Address { area, index: row / rows_in_page }, row % rows_in_page * 4)
}

fn Pages.get(edit self, area: Area, row: Int, version: Version) -> u32 {
  claim if fails and version == :present { Pager.read failed _ }
  claim @is_unchanged_from(old self)
  claim if succeeds and @is_faithful() and version == :present {
    result == @layout().cell(area, row)
  }

  (address, offset) = @find_row(area, row)
  @load(address, version).value.load_le32(offset)
}

fn Pages.set(edit self, area: Area, row: Int, page: u32) {
  spec was = (old self).layout()
  claim @follows(old self)
  claim if succeeds and @is_faithful() and area != :fragments {
    @layout().has_fragments_of(was) and every other_area: Area, other: Int {
      @layout().cell(other_area, other)
        == if other_area == area and other == row { page } else { was.cell(other_area, other) }
    }
  }

  (address, offset) = @find_row(area, row)
  @pager.change(address, (edit bytes) => bytes.store_le32(offset, page))
}

// Adds a row, which has to be the table's next one.
fn Pages.extend(edit self, area: Area, row: Int) {
  spec was = (old self).layout()
  claim @follows(old self)
  claim if succeeds and @is_faithful() and area != :fragments {
    @layout().has_fragments_of(was) and every other_area: Area, other: Int {
      (other_area == area and other >= row)
        or @layout().cell(other_area, other) == was.cell(other_area, other)
    }
  }

  (address, offset) = @find_row(area, row)
  if offset == 0 { @put_new(address, table_page([])) }
  @pager.change(address, (edit bytes) => bytes.put_le32(no_page))
}
