// Lemmas about the tables, and the list of free pages.

part of layout

pub proof fn leaves_the_rest(was: Layout, now: Layout, page: u32) {
  require now.differs_only_in(was, Address { area: :fragments, index: page })

  claim every row: Row { now.holder(row) == was.holder(row) }
  claim every other: u32 { other == page or now.bytes(other) == was.bytes(other) }
}

pub proof fn loads_in_halves(layout: Layout, id: Int) {
  require layout.bytes(0).size >= 8, layout.bytes(0).load_le64(0) == id

  claim layout.next_id() == id
}

proof fn is_walked(layout: Layout, first: u32, free: [u32], unvisited: [Int]) {
  require layout.links(first, free), every page in free { unvisited.has(Int(page)) }
  decreases free.size

  claim layout.free_from(first, unvisited) == free

  if free.size > 0 and unvisited.find(Int(first)) is some(at) {
    is_walked(layout, layout.holder(:page(first)), free[1..], unvisited.without(at))
  }
}

proof fn is_the_free_list(layout: Layout, free: [u32]) {
  require layout.links(layout.first_free(), free), layout.next_page() > 0

  claim layout.has_free_list() and layout.free_pages() == free
  claim every page: u32 {
    layout.is_used(page) == (0 < page < layout.next_page() and not free.has(page))
  }

  is_walked(layout, layout.first_free(), free, all_pages())
}

// The rows of the pages that are free or not yet in use.
pub spec fn has_same_spares(was: Layout, now: Layout) -> Bool {
  every page: u32 {
    was.is_used(page)
      or page >= was.next_page()
      or now.holder(:page(page)) == was.holder(:page(page))
  }
}

pub proof fn keeps_free_list(was: Layout, now: Layout) {
  require was.has_free_list(), has_same_spares(was, now), now.first_free() == was.first_free()
  require now.next_page() >= was.next_page()

  claim now.has_free_list()
  claim every page: u32 {
    now.is_used(page) == (was.is_used(page) or was.next_page() <= page < now.next_page())
  }

  claim not was.is_used(was.next_page())

  is_the_free_list(now, was.free_pages())
}

pub proof fn takes_free_page(was: Layout, now: Layout) {
  require was.has_free_list(), has_same_spares(was, now), now.next_page() == was.next_page()
  require was.first_free() != 0, now.first_free() == was.holder(:page(was.first_free()))

  claim now.has_free_list() and not was.is_used(was.first_free())
  claim every page: u32 {
    now.is_used(page) == (was.is_used(page) or page == was.first_free())
  }

  is_the_free_list(now, was.free_pages()[1..])
}

pub proof fn frees_page(was: Layout, now: Layout, freed: u32) {
  require was.has_free_list(), has_same_spares(was, now), now.next_page() == was.next_page()
  require was.is_used(freed),
    now.first_free() == freed,
    now.holder(:page(freed)) == was.first_free()

  claim now.has_free_list()
  claim every page: u32 { now.is_used(page) == (was.is_used(page) and page != freed) }

  is_the_free_list(now, [freed] + was.free_pages())
}
