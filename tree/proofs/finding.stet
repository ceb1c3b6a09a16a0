// Where an entry that's been found in a page is in the document, and what's inside it.

part of layout

proof fn flattens(layout: Layout, items: [Item]) {
  require layout.stores(items)
  decreases weight(items)

  claim document.rise(flattened(items)) == document.rise(surface(items))
  claim document.dip(flattened(items)) == document.dip(surface(items))
  claim every id: Int {
    times_in(flattened(items), :id(id)) == places(items, :id(id))
  }

  if items.size > 0 {
    first = items[0]
    peels(items)
    flattens(layout, items[1..])
    document.adds_up([first.mark], surface(items[1..]))
    if first.mark is :proxy(page) {
      flattens(layout, first.below)
      document.balances(layout.bytes(page))
      document.adds_up(flattened(first.below), flattened(items[1..]))
      prove document.is_balanced([first.mark])
    }
  }
}

// An id is under the root just when it's in the document, and the table of homes says which are.
pub proof fn knows_id(layout: Layout, id: Int) {
  require layout.has_sound_tree()

  spec home = layout.holder(:id(id))
  claim layout.has(:id(id)) == document.has_id(layout.document(), id)
  claim times_in(layout.document(), :id(id)) <= 1
  claim if layout.has(:id(id)) {
    0 <= id < layout.next_id()
      and home != 0
      and layout.has(:page(home))
      and is_whole(layout.bytes(home))
  } else {
    document.role_of(layout.document(), id) is none
      and (not layout.is_sound([]) or not 0 <= id < layout.next_id() or home == 0)
  }

  prove layout.items([]) == []
  flattens(layout, layout.tree())
  if layout.has(:id(id)) { has_holder(layout, :id(id)) }
}

// The index in the document of whatever follows the first few marks of a page.
pub spec fn Layout.index_after(self, page: u32, marks: [Mark]) -> Int {
  lead(@tree(), page).size + @expanded(marks).size
}

proof fn stands_alone(layout: Layout, mark: Mark) {
  require mark is not :proxy(_)

  claim layout.items([mark]) == [Item { mark, below: [] }] and layout.expanded([mark]) == [mark]
}

proof fn locates(
  layout: Layout,
  page: u32,
  before: [Mark],
  mark: Mark,
  inside: [Mark],
  after: [Mark],
  id: Int,
) {
  spec branch = [mark] + inside + [Mark.close]

  require layout.has_sound_tree(),
    layout.has(:page(page)),
    layout.marks(page) == before + branch + after
  require mark.row() == :id(id), document.is_balanced(inside)

  spec whole = layout.document()
  claim document.start_of(whole, id) == layout.index_after(page, before)
  claim document.start_of(whole, id) + 1 == layout.index_after(page, before + [mark])
  claim document.end_of(whole, id) - 1 == layout.index_after(page, before + [mark] + inside)
  claim document.end_of(whole, id) == layout.index_after(page, before + branch)
  claim document.branch_of(whole, id) == layout.expanded(branch)
  claim document.without_branch(whole, id)
    == lead(layout.tree(), page)
      + (layout.expanded(before) + layout.expanded(after))
      + trail(layout.tree(), page)
  claim mark is :open(entry) and document.role_of(whole, id) == entry[0]
  claim whole.get(document.start_of(whole, id)) == mark

  has_page(layout, page)
  lines_up(layout, before, branch, after)
  lines_up(layout, [mark], inside, [Mark.close])
  lines_up(layout, before, [mark], inside)
  lines_up(layout, before, [mark], [])
  lines_up(layout, before, branch, [])
  prove layout.expanded([]) == []
  stands_alone(layout, mark)
  stands_alone(layout, Mark.close)
  flattens(layout, layout.items(inside))
  knows_id(layout, id)
  ahead = lead(layout.tree(), page) + layout.expanded(before)
  behind = layout.expanded(after) + trail(layout.tree(), page)
  prove whole == ahead + [mark] + layout.expanded(inside) + [Mark.close] + behind
  document.bounds(ahead, mark, layout.expanded(inside), behind, id)
}

// The entry at this offset of a page that's under the root has this id.
pub spec fn Layout.has_entry(self, page: u32, at: Int, id: Int) -> Bool {
  @has(:page(page))
    and is_whole(@bytes(page))
    and outline.has_entry(@bytes(page), at)
    and outline.mark_at(@bytes(page), at).row() == :id(id)
}

// This run is that entry with its descendants in the page.
pub spec fn Layout.has_branch(self, page: u32, run: Run, id: Int) -> Bool {
  @has_entry(page, run.start, id)
    and run.is_in(@bytes(page))
    and run.end == run.start + outline.first_span(@bytes(page)[run.start..])
}

pub proof fn knows_entry(layout: Layout, page: u32, at: Int, id: Int) {
  require layout.has_sound_tree(), layout.has_entry(page, at, id)

  spec bytes = layout.bytes(page)
  spec children = Run {
    owner: at,
    start: at + outline.first_size(bytes[at..]),
    end: at + outline.first_span(bytes[at..]),
  }

  require bytes.size <= 1 << 48

  claim layout.has(:id(id)) and layout.holder(:id(id)) == page
  claim document.role_of(layout.document(), id) == bytes[at + outline.role_offset]
  claim layout.document().get(document.start_of(layout.document(), id))
    == outline.mark_at(bytes, at)
  claim document.start_of(layout.document(), id) + 1
    == layout.index_after(page, children.before(bytes))
  claim document.end_of(layout.document(), id) - 1
    == layout.index_after(page, children.before(bytes) + children.marks(bytes))

  outline.has_its_mark(bytes, at)
  has_whole_page(layout, page)
  outline.opens(bytes, at)
  parts(bytes, children)
  document.balances(bytes[children.start..children.end])
  (ahead, behind) = (children.before(bytes), children.after(bytes))
  mark = outline.mark_at(bytes, at)
  prove ahead == ahead[..ahead.size - 1] + [mark] and behind == [Mark.close] + behind[1..]
  locates(layout, page, ahead[..ahead.size - 1], mark, children.marks(bytes), behind[1..], id)
}

pub proof fn knows_branch(layout: Layout, page: u32, run: Run, id: Int) {
  require layout.has_sound_tree(), layout.has_branch(page, run, id)

  spec bytes = layout.bytes(page)
  spec (before, branch, after) = (run.before(bytes), run.marks(bytes), run.after(bytes))
  spec whole = layout.document()
  claim branch.first() is some(:open(_)) and branch.last() == Mark.close
  claim document.start_of(whole, id) == layout.index_after(page, before)
  claim document.end_of(whole, id) == layout.index_after(page, before + branch)
  claim document.branch_of(whole, id) == layout.expanded(branch)
  claim document.without_branch(whole, id)
    == lead(layout.tree(), page)
      + (layout.expanded(before) + layout.expanded(after))
      + trail(layout.tree(), page)

  children = bytes[run.start + outline.first_size(bytes[run.start..])..run.end]
  parts(bytes, run)
  document.balances(children)
  locates(layout, page, before, outline.mark_at(bytes, run.start), marks_of(children), after, id)
}

// Whether an id or a page is in a run of a page, or anywhere below that.
pub spec fn Layout.is_under(self, row: Row, page: u32, run: Run) -> Bool {
  places(@items(run.marks(@bytes(page))), row) > 0
}

pub proof fn is_in_branch(layout: Layout, page: u32, run: Run, id: Int, inner: Int) {
  require layout.is_sound([]), layout.has_branch(page, run, id)

  claim layout.is_under(:id(inner), page, run)
    == document.has_id(document.branch_of(layout.document(), id), inner)
  claim not layout.is_under(:page(root_page), page, run)

  bytes = layout.bytes(page)
  knows_branch(layout, page, run, id)
  has_page(layout, page)
  parts(bytes, run)
  lines_up(layout, run.before(bytes), run.marks(bytes), run.after(bytes))
  flattens(layout, layout.items(run.marks(bytes)))
}

// What's in another page is under a run just when that page is.
pub proof fn climbs(layout: Layout, row: Row, page: u32, run: Run) {
  require layout.is_sound([]), layout.has(:page(page)), run.is_in(layout.bytes(page))
  require layout.has(row), row != :page(root_page)

  spec holder = layout.holder(row)
  claim layout.has(:page(holder)) and is_whole(layout.bytes(holder))
  claim layout.is_under(row, page, run)
    == if holder == page {
      times_in(run.marks(layout.bytes(page)), row) > 0
    } else {
      layout.is_under(:page(holder), page, run)
    }

  bytes = layout.bytes(page)
  items = layout.items(run.marks(bytes))
  has_holder(layout, row)
  has_page(layout, page)
  parts(bytes, run)
  lines_up(layout, run.before(bytes), run.marks(bytes), run.after(bytes))
  if places(items, row) > times_in(run.marks(bytes), row) { is_held(layout, items, row) }
  if places(items, :page(holder)) > 0 {
    finds(layout, items, holder)
    covers_surface(below(items, holder))
  }
}

// What's in the same page is in a run just when its offset is.
pub proof fn lies_in(layout: Layout, row: Row, page: u32, run: Run, at: Int) {
  spec bytes = layout.bytes(page)

  require layout.is_sound([]), layout.has(:page(page)), run.is_in(bytes)
  require outline.has_entry(bytes, at), outline.mark_at(bytes, at).row() == row

  claim (times_in(run.marks(bytes), row) > 0) == (run.start <= at < run.end)

  has_whole_page(layout, page)
  parts(bytes, run)
  outline.takes_sides(bytes, run.owner_offset(), run.start, run.end, at)
  prove times_in(layout.marks(page), row)
    == times_in(run.before(bytes), row)
      + times_in(run.marks(bytes), row)
      + times_in(run.after(bytes), row)
  prove times_in(layout.marks(page), row) <= 1
  prove if at < run.start { times_in(run.before(bytes), row) > 0 }
  prove if at >= run.end { times_in(run.after(bytes), row) > 0 }
}
