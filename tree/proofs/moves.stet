// What it does to the document to take a branch out of its page, or to put one in a gap.

part of layout

// This run is a gap that isn't among proxies, and it's at this index of the document.
pub spec fn Layout.has_gap(self, page: u32, gap: Run, index: Int) -> Bool {
  bytes = @bytes(page)
  @has(:page(page))
    and gap.is_in(bytes)
    and gap.start == gap.end
    and gap.before(bytes).last() is not some(:proxy(_))
    and gap.after(bytes).first() is not some(:proxy(_))
    and @index_after(page, gap.before(bytes)) == index
}

// These marks begin and end with an entry, so they can go in such a gap.
pub spec fn fits_a_gap(marks: [Mark]) -> Bool {
  is_unmixed(marks) and marks.first() is some(:open(_)) and marks.last() == Mark.close
}

pub spec fn Layout.has_gaps_beside(self, page: u32, run: Run, id: Int) -> Bool {
  @has_gap(page, Run { ..run, end: run.start }, document.start_of(@document(), id))
    and @has_gap(page, Run { ..run, start: run.end }, document.end_of(@document(), id))
}

pub proof fn finds_gaps_beside(layout: Layout, page: u32, run: Run, id: Int) {
  require layout.has_sound_tree(), layout.has_branch(page, run, id)

  claim layout.has_gaps_beside(page, run, id)

  bytes = layout.bytes(page)
  knows_branch(layout, page, run, id)
  has_whole_page(layout, page)
  parts(bytes, run)
}

// This run is a whole family, and its first or last end is at this index of the document.
pub spec fn Layout.has_family(self, page: u32, run: Run, is_last: Bool, index: Int) -> Bool {
  bytes = @bytes(page)
  @has(:page(page))
    and run.is_family_in(bytes)
    and @index_after(
      page,
      if is_last { run.before(bytes) + run.marks(bytes) } else { run.before(bytes) },
    ) == index
}

pub proof fn has_gap_at_end(layout: Layout, page: u32, run: Run, is_last: Bool, index: Int) {
  require layout.has_sound_tree(), layout.has_family(page, run, is_last, index)
  require run.start == run.end
    or (run.start + outline.role_offset < layout.bytes(page).size
      and layout.bytes(page)[run.start + outline.role_offset] != outline.proxy_role)

  claim layout.has_gap(
    page,
    if is_last { Run { ..run, start: run.end } } else { Run { ..run, end: run.start } },
    index,
  )

  bytes = layout.bytes(page)
  has_whole_page(layout, page)
  parts(bytes, run)
  if run.start < run.end { outline.ends(bytes[run.start..run.end]) }
}

proof fn nests(layout: Layout, items: [Item], page: u32, lower: u32) {
  require layout.stores(items), places(items, :page(page)) > 0
  require places(items, :page(lower)) == 1, places(below(items, page), :page(lower)) == 1
  decreases weight(items)

  claim lead(items, lower) == lead(items, page) + lead(below(items, page), lower)

  first = items[0]
  peels(items)
  if first.mark != :proxy(page) {
    inner = if places(first.below, :page(page)) > 0 { first.below } else { items[1..] }
    finds(layout, inner, page)
    nests(layout, inner, page, lower)
  }
}

proof fn leads_up_to(before: [Item], page: u32, inside: [Item], after: [Item]) {
  require places(before, :page(page)) == 0
  decreases before.size

  spec all = before + proxy_for(page, inside) + after
  claim lead(all, page) == flattened(before)

  if before.size > 0 {
    peels(before)
    leads_up_to(before[1..], page, inside, after)
  }
}

proof fn continues_in(layout: Layout, page: u32, before: [Mark], lower: u32, after: [Mark]) {
  require layout.has_sound_tree(),
    layout.has(:page(page)),
    layout.marks(page) == before + [Mark.proxy(lower)] + after

  claim layout.has(:page(lower)) and is_whole(layout.bytes(lower))
  claim layout.index_after(lower, []) == layout.index_after(page, before)
  claim layout.index_after(lower, layout.marks(lower))
    == layout.index_after(page, before + [Mark.proxy(lower)])

  unfold layout.has_sound_tree()
  has_page(layout, page)
  lines_up(layout, before, [Mark.proxy(lower)], after)
  lines_up(layout, before, [Mark.proxy(lower)], [])
  prove layout.expanded([]) == [] and times_in([Mark.proxy(lower)], :page(lower)) == 1
  has_page(layout, lower)
  stands_for(layout, lower, layout.items_in(lower))
  nests(layout, layout.tree(), page, lower)
  leads_up_to(layout.items(before), lower, layout.items_in(lower), layout.items(after))
}

// A family of proxies begins where its first page does, and ends where its last one does.
pub proof fn goes_down(layout: Layout, page: u32, run: Run, is_last: Bool, index: Int, lower: u32) {
  spec bytes = layout.bytes(page)
  spec at = if is_last { run.end - 9 } else { run.start }

  require layout.has_sound_tree(), layout.has_family(page, run, is_last, index)
  require run.start < run.end,
    0 <= run.start + outline.role_offset < bytes.size,
    bytes[run.start + outline.role_offset] == outline.proxy_role
  require 0 <= at + 5 <= bytes.size - 4,
    lower == bytes.load_le32(at + 5),
    layout.bytes(lower).size <= 1 << 48

  claim layout.has_family(
    lower,
    Run { owner: none, start: 0, end: layout.bytes(lower).size },
    is_last,
    index,
  )

  (before, marks, after) = (run.before(bytes), run.marks(bytes), run.after(bytes))
  has_whole_page(layout, page)
  parts(bytes, run)
  outline.ends(bytes[run.start..run.end])
  if is_last {
    continues_in(layout, page, before + marks[..marks.size - 1], lower, after)
  } else {
    continues_in(layout, page, before, lower, marks[1..] + after)
  }

  top = Run { owner: none, start: 0, end: layout.bytes(lower).size }
  prove top.is_in(layout.bytes(lower))
    and top.before(layout.bytes(lower)) == []
    and top.marks(layout.bytes(lower)) == layout.marks(lower)
}

pub proof fn detaches(was: Layout, now: Layout, page: u32, run: Run, id: Int) {
  require was.is_sound([]), was.has_branch(page, run, id), is_splice(was, now, page, run, [])

  spec branch = run.marks(was.bytes(page))
  claim now.is_sound(branch) and now.has(:page(page)) and fits_a_gap(branch)
  claim now.next_id() == was.next_id()
  claim now.document() == document.without_branch(was.document(), id)
  claim now.expanded(branch) == document.branch_of(was.document(), id)

  bytes = was.bytes(page)
  (before, after) = (run.before(bytes), run.after(bytes))
  prove was.is_sound_as(was.tree(), was.items([])) and was.items([]) == []
  knows_branch(was, page, run, id)
  has_page(was, page)
  parts(bytes, run)
  lines_up(was, before, branch, after)
  prove was.uses_all([])
  prove is_rewrite(was, now, page, before + after, [])
  prove every row: Row {
    if places(was.tree(), row) > 0 {
      (row == :page(page) or same_page(was, now, row)) and now.holder(row) == was.holder(row)
    }
  }

  is_left_alone(was, now, was.items(before))
  is_left_alone(was, now, was.items(branch))
  is_left_alone(was, now, was.items(after))
  mixes(before, branch, after)
  prove now.holds(page, before + after)
  appends(now, was.items(before), was.items(after))
  stays_sound(was, now, [], page, was.items(before) + was.items(after), was.items(branch))
}

pub proof fn attaches(was: Layout, now: Layout, page: u32, gap: Run, index: Int, bytes: [u8]) {
  spec branch = marks_of(bytes)

  require was.is_sound(branch), was.has_gap(page, gap, index), is_whole(bytes), fits_a_gap(branch)
  require is_splice(was, now, page, gap, bytes)

  claim now.is_sound([]) and now.has(:page(page)) and now.next_id() == was.next_id()
  claim now.document() == document.inserted(was.document(), index, was.expanded(branch))

  (before, after) = (gap.before(was.bytes(page)), gap.after(was.bytes(page)))
  prove was.is_sound_as(was.tree(), was.items(branch))
  has_page(was, page)
  parts(was.bytes(page), gap)
  prove gap.marks(was.bytes(page)) == [] and was.items([]) == []
  lines_up(was, before, [], after)
  covers_surface(was.items(branch))
  prove was.uses_all(branch)
  prove is_rewrite(was, now, page, before + branch + after, branch)
  prove every row: Row {
    if places(was.tree(), row) + places(was.items(branch), row) > 0 {
      (row == :page(page) or same_page(was, now, row))
        and now.holder(row) == if times_in(branch, row) > 0 { page } else { was.holder(row) }
    }
  }

  is_left_alone(was, now, was.items(before))
  is_left_alone(was, now, was.items(branch))
  is_left_alone(was, now, was.items(after))
  prove now.holds(page, before + branch + after)
  appends_three(now, was.items(before), was.items(branch), was.items(after))
  stays_sound(was, now, branch, page, was.items(before) + was.items(branch) + was.items(after), [])
}
