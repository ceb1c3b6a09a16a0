// Page 0 isn't a fragment. It has the next id (8 bytes), the next unused page (4 bytes) and the
// first free page (4 bytes). From the first edition on, a byte of 1 follows, to say that the
// editions area is in use. Formats 1 and 2 had no editions.

part of pages

const next_page_offset = 8
const first_free_offset = 12
const header_size = 16
const archive_mark: u8 = 1

pub data Header { next_id: Int, next_page: u32, first_free: u32, has_archive: Bool }

fn Header.bytes(self) -> List<u8> {
  var bytes = concat([u64(@next_id).le_bytes(), @next_page.le_bytes(), @first_free.le_bytes()])
  if @has_archive { bytes.push(archive_mark) }
  bytes
}

fn Header.from_bytes(bytes: [u8]) -> Header {
  Header {
    next_id: Int(bytes.load_le64(0)),
    next_page: bytes.load_le32(next_page_offset),
    first_free: bytes.load_le32(first_free_offset),
    has_archive: bytes.size > header_size,
  }
}

pub fn Pages.header(edit self, version: Version = :present) -> Header {
  claim if fails and version == :present { Pager.read failed _ }
  claim @is_unchanged_from(old self)
  claim if succeeds and @is_faithful() and version == :present {
    result.next_id == @layout().next_id()
      and result.next_page == @layout().next_page()
      and result.first_free == @layout().first_free()
  }

  Header.from_bytes(@load(address_of(0), version).value)
}

fn Pages.set_in_header(edit self, offset: Int, page: u32) {
  require offset == next_page_offset or offset == first_free_offset

  spec was = (old self).layout()
  claim @follows(old self)
  claim if succeeds and @is_faithful() {
    (every row: Row { @layout().holder(row) == was.holder(row) })
      and (every other: u32 { other == 0 or @layout().bytes(other) == was.bytes(other) })
      and @layout().next_id() == was.next_id()
      and @layout().next_page() == (if offset == 8 { page } else { was.next_page() })
      and @layout().first_free() == if offset == 12 { page } else { was.first_free() }
  }

  @pager.change(address_of(0), (edit bytes) => bytes.store_le32(offset, page))
  proof if @is_faithful() { layout.leaves_the_rest(was, @layout(), 0) }
}

fn Pages.set_next_id(edit self, id: Int) {
  spec was = (old self).layout()
  claim @follows(old self) and @capacity() == (old self).capacity()
  claim if succeeds and @is_faithful() {
    @layout().next_id() == id and layout.differs_only_for(was, @layout(), none)
  }

  @pager.change(address_of(0), (edit bytes) => bytes.store_le64(0, u64(id)))
  proof if @is_faithful() {
    layout.leaves_the_rest(was, @layout(), 0)

    // Without these two steps, the search is slow.
    prove @layout().bytes(0).size >= 8 and @layout().bytes(0).load_le64(0) == id
    layout.loads_in_halves(@layout(), id)
  }
}
