// The pages that aren't in use. The header has the first, and each one's row in the table of
// parents has the next, or 0.

part of pages

fn Pages.allocate(edit self) -> u32 {
  spec was = (old self).layout()
  claim @follows(old self)
  claim if succeeds and @is_faithful() and was.has_free_list() {
    @layout().has_free_list()
      and result != 0
      and not was.is_used(result)
      and @layout().next_id() == was.next_id()
      and (every page: u32 {
        @layout().is_used(page) == (was.is_used(page) or page == result)
      })
      and (every page: u32 { page == 0 or @layout().bytes(page) == was.bytes(page) })
      and every row: Row {
        (row is :page(page) and not was.is_used(page)) or @layout().holder(row) == was.holder(row)
      }
  }

  header = @header()
  if header.first_free != no_page {
    @set_in_header(first_free_offset, @parent(header.first_free))
    proof if @is_faithful() and was.has_free_list() { layout.takes_free_page(was, @layout()) }
    return header.first_free
  }

  next_page = header.next_page.checked_add(1) else fail StorageError.full
  @set_in_header(next_page_offset, next_page)
  @extend(:parents, header.next_page)
  proof if @is_faithful() and was.has_free_list() { layout.keeps_free_list(was, @layout()) }
  header.next_page
}

pub fn Pages.free(edit self, page: u32) {
  spec was = (old self).layout()
  claim @follows(old self)
  claim if succeeds and @is_faithful() { layout.is_freeing(was, @layout(), page) }

  @set(:parents, page, @header().first_free)
  @set_in_header(first_free_offset, page)
  spec linked = @layout()
  @pager.discard(address_of(page))
  @pending.note_freed(address_of(page))
  proof layout.leaves_the_rest(linked, @layout(), page)
  proof if @is_faithful() and was.has_free_list() and was.is_used(page) {
    layout.frees_page(was, @layout(), page)
  }
}
