// What follows from a layout's being sound, and how to show that one is after a page is rewritten.

part of layout

proof fn follows_each(layout: Layout, left: [Mark], right: [Mark], unvisited: [Int]) {
  decreases left.size

  claim layout.follow(left + right, unvisited)
    == layout.follow(left, unvisited) + layout.follow(right, unvisited)

  if left.size > 0 { follows_each(layout, left[1..], right, unvisited) }
}

// The items of three lists of marks, one after another.
proof fn lines_up(layout: Layout, a: [Mark], b: [Mark], c: [Mark]) {
  spec all = layout.items(a + b + c)
  claim all == layout.items(a) + layout.items(b) + layout.items(c)
  claim every row: Row {
    places(all, row)
        == places(layout.items(a), row)
          + places(layout.items(b), row)
          + places(layout.items(c), row)
      and times_in(a, row) <= places(layout.items(a), row)
      and times_in(b, row) <= places(layout.items(b), row)
      and times_in(c, row) <= places(layout.items(c), row)
      and times_in(a + b + c, row) == times_in(a, row) + times_in(b, row) + times_in(c, row)
  }

  claim layout.expanded(a + b + c) == layout.expanded(a) + layout.expanded(b) + layout.expanded(c)
  claim if layout.stores(all) {
    layout.stores(layout.items(a))
      and layout.stores(layout.items(b))
      and layout.stores(layout.items(c))
  }

  follows_each(layout, a, b, all_pages())
  appends_three(layout, layout.items(a), layout.items(b), layout.items(c))
  covers_surface(layout.items(a))
  covers_surface(layout.items(b))
  covers_surface(layout.items(c))
}

proof fn appends_three(layout: Layout, a: [Item], b: [Item], c: [Item]) {
  claim every row: Row {
    places(a + b + c, row) == places(a, row) + places(b, row) + places(c, row)
  }

  claim surface(a + b + c) == surface(a) + surface(b) + surface(c)
  claim flattened(a + b + c) == flattened(a) + flattened(b) + flattened(c)
  claim layout.stores(a + b + c) == (layout.stores(a) and layout.stores(b) and layout.stores(c))

  appends(layout, a, b)
}

spec fn proxy_for(page: u32, items: [Item]) -> [Item] {
  [Item { mark: :proxy(page), below: items }]
}

proof fn stands_for(layout: Layout, page: u32, items: [Item]) {
  spec proxy = proxy_for(page, items)
  claim every row: Row {
    places(proxy, row) == (if row == :page(page) { 1 } else { 0 }) + places(items, row)
  }

  claim surface(proxy) == [Mark.proxy(page)] and flattened(proxy) == flattened(items)
  claim layout.stores(proxy) == (layout.holds(page, surface(items)) and layout.stores(items))
}

// The items of a page's own marks.
spec fn Layout.items_in(self, page: u32) -> [Item] { @items(@marks(page)) }

proof fn has_page(layout: Layout, page: u32) {
  require layout.has_sound_tree(), layout.has(:page(page))

  spec items = layout.items_in(page)
  claim items == below(layout.tree(), page)
  claim page != 0
    and layout.is_used(page)
    and layout.holds(page, layout.marks(page))
    and layout.stores(items)
  claim every row: Row {
    times_in(layout.marks(page), row) <= places(items, row) <= places(layout.tree(), row)
  }

  claim places(items, :page(page)) == 0 and places(items, :page(root_page)) == 0
  claim layout.items([Mark.proxy(page)]) == proxy_for(page, items)
  claim layout.document()
    == lead(layout.tree(), page) + flattened(items) + trail(layout.tree(), page)

  found = below(layout.tree(), page)
  unfold layout.has_sound_tree()
  finds(layout, layout.tree(), page)
  covers_surface(found)
  stands_for(layout, page, found)
  is_followed(layout, found, all_pages())
  is_followed(layout, proxy_for(page, found), all_pages())
}

// A page that's under the root is some whole branches, and so are the pages below it.
pub proof fn has_whole_page(layout: Layout, page: u32) {
  require layout.has_sound_tree(), layout.has(:page(page))

  claim is_whole(layout.bytes(page)) and is_unmixed(layout.marks(page))
  claim every row: Row {
    times_in(layout.marks(page), row) == 0
      or (times_in(layout.marks(page), row) == 1 and layout.has(row) and layout.holder(row) == page)
  }

  has_page(layout, page)
}

// Whatever is under the root is in the page that the tables give for it.
pub proof fn has_holder(layout: Layout, row: Row) {
  require layout.has_sound_tree(), layout.has(row), row != :page(root_page)

  spec holder = layout.holder(row)
  claim layout.has(:page(holder)) and holder != 0 and row != :page(holder)
  claim is_whole(layout.bytes(holder))
    and is_unmixed(layout.marks(holder))
    and times_in(layout.marks(holder), row) == 1

  unfold layout.has_sound_tree()
  is_held(layout, layout.tree(), row)
  has_page(layout, holder)
}

// To show that a layout is sound, it's enough to account for one page and what's below it.
proof fn stays_sound(
  was: Layout,
  now: Layout,
  loose: [Mark],
  page: u32,
  new: [Item],
  new_loose: [Item],
) {
  require was.is_sound(loose), was.has(:page(page)), now.has_free_list()
  require now.holds(page, surface(new)), now.stores(new), now.stores(new_loose)
  require every row: Row {
    outside = places(was.tree(), row) - places(was.items_in(page), row)
    now.allows(row, outside + places(new, row) + places(new_loose, row))
  }

  require every row: Row {
    places(was.tree(), row) == places(was.items_in(page), row)
      or (was.holder(row) == now.holder(row) and (row == :page(page) or same_page(was, now, row)))
  }

  claim now.is_sound(surface(new_loose)) and now.items(surface(new_loose)) == new_loose
  claim now.document() == lead(was.tree(), page) + flattened(new) + trail(was.tree(), page)
  claim every row: Row {
    places(now.tree(), row)
      == places(was.tree(), row) - places(was.items_in(page), row) + places(new, row)
  }

  tree = with_below(was.tree(), page, new)
  prove was.is_sound_as(was.tree(), was.items(loose))
  has_page(was, page)
  replaces(was, was.tree(), page, new)
  reworks(was, now, was.tree(), page, new)
  prove now.is_sound_as(tree, new_loose)
  is_followed(now, tree, all_pages())
  is_followed(now, new_loose, all_pages())
  prove now.tree() == tree
}

// A run that's in a page parts its marks in three, and has a gap at each end.
proof fn parts(bytes: [u8], run: Run) {
  require run.is_in(bytes)

  spec start = Run { ..run, end: run.start }
  spec end = Run { ..run, start: run.end }
  claim is_whole(bytes[run.start..run.end])
    and run.marks(bytes) == marks_of(bytes[run.start..run.end])
  claim marks_of(bytes) == run.before(bytes) + run.marks(bytes) + run.after(bytes)
  claim start.is_in(bytes)
    and start.before(bytes) == run.before(bytes)
    and start.after(bytes) == run.marks(bytes) + run.after(bytes)
  claim end.is_in(bytes)
    and end.before(bytes) == run.before(bytes) + run.marks(bytes)
    and end.after(bytes) == run.after(bytes)

  outline.surrounds(bytes, run.owner_offset(), run.start, run.end)
  outline.divides(bytes, run.owner_offset(), run.start, run.start, run.end)
  outline.divides(bytes, run.owner_offset(), run.start, run.end, run.end)
}

proof fn mixes(a: [Mark], b: [Mark], c: [Mark]) {
  claim is_unmixed(a + b + c)
    == (is_unmixed(a)
      and is_unmixed(b)
      and is_unmixed(c)
      and if b.size == 0 { meet(a, c) } else { meet(a, b) and meet(b, c) })
}

// The second can follow the first without mixing proxies with other entries.
spec fn meet(left: [Mark], right: [Mark]) -> Bool {
  not (left.last() is some(:proxy(_)) and right.first() is some(:open(_)))
    and not (left.last() is some(:close) and right.first() is some(:proxy(_)))
}
