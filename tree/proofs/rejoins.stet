// Why each kind of rejoin leaves the document as it was. Each lemma is given the layout before the
// rejoin, and after each of its changes to a page.

part of layout

// A proxy is a run of its own, and any sibling that it has is a proxy too.
pub proof fn has_neighbors(bytes: [u8], family: Run, at: Int) {
  spec proxy = Run { owner: family.owner, start: at, end: at + 9 }

  require is_whole(bytes), is_unmixed(marks_of(bytes)), outline.mark_at(bytes, at) is :proxy(_)
  require family.is_in(bytes), family.start <= at < family.end
  require Run { ..family, start: at }.is_in(bytes), is_whole(bytes[family.start..at])

  claim proxy.is_in(bytes)
    and proxy.marks(bytes) == [outline.mark_at(bytes, at)]
    and proxy.end <= family.end
  claim if at > family.start {
    at >= 9 and proxy.before(bytes).last() == Mark.proxy(bytes.load_le32(at - 4))
  }

  claim if proxy.end < family.end {
    at + 18 <= bytes.size and proxy.after(bytes).first() == Mark.proxy(bytes.load_le32(at + 14))
  }

  owner = family.owner_offset()
  outline.skips(bytes, owner, at, family.end)
  parts(bytes, proxy)
  if at > family.start {
    outline.divides(bytes, owner, family.start, at, family.end)
    outline.ends(bytes[family.start..at])
  }

  if proxy.end < family.end { outline.surrounds(bytes, owner, proxy.end, family.end) }
}

pub proof fn rejoins_parent(
  was: Layout,
  freed: Layout,
  now: Layout,
  loose: [Mark],
  page: u32,
  proxy: Run,
) {
  spec parent = was.holder(:page(page))

  require was.is_sound(loose), was.has(:page(page)), page != root_page
  require proxy.is_family_in(was.bytes(parent)),
    proxy.marks(was.bytes(parent)) == [Mark.proxy(page)]
  require is_freeing(was, freed, page), is_splice(freed, now, parent, proxy, was.bytes(page))

  claim now.is_recut_of(was, loose)
  claim every other: u32 {
    now.has(:page(other)) == (was.has(:page(other)) and other != page)
  }

  above = was.bytes(parent)
  (before, moved, after) = (proxy.before(above), was.marks(page), proxy.after(above))
  prove was.is_sound_as(was.tree(), was.items(loose))
  parts(above, proxy)
  hangs_from(was, page, before, after)
  has_page(was, page)
  has_page(was, parent)
  prove freed.bytes(parent) == above and freed.uses_all(moved)
  prove is_rewrite(freed, now, parent, before + moved + after, moved)
  prove every row: Row {
    if row != :page(page) and places(was.tree(), row) + places(was.items(loose), row) > 0 {
      (row == :page(parent) or same_page(was, now, row))
        and now.holder(row) == if times_in(moved, row) > 0 { parent } else { was.holder(row) }
    }
  }

  covers_surface(was.items(loose))
  is_left_alone(was, now, was.items(before))
  is_left_alone(was, now, was.items(moved))
  is_left_alone(was, now, was.items(after))
  is_left_alone(was, now, was.items(loose))
  mixes(before, [Mark.proxy(page)], after)
  mixes(before, moved, after)
  prove now.holds(parent, before + moved + after)
  appends_three(now, was.items(before), was.items(moved), was.items(after))
  stays_sound(
    was,
    now,
    loose,
    parent,
    was.items(before) + was.items(moved) + was.items(after),
    was.items(loose),
  )
}

pub proof fn rejoins_neighbor(
  was: Layout,
  freed: Layout,
  joined: Layout,
  now: Layout,
  loose: [Mark],
  page: u32,
  neighbor: u32,
  proxy: Run,
  is_first: Bool,
) {
  spec parent = was.holder(:page(page))
  spec above = was.bytes(parent)
  spec (bytes, other_bytes) = (was.bytes(page), was.bytes(neighbor))
  spec at = if is_first { 0 } else { other_bytes.size }

  require was.is_sound(loose), was.has(:page(page)), page != root_page, other_bytes.size <= 1 << 48
  require proxy.is_in(above), proxy.marks(above) == [Mark.proxy(page)]
  require (if is_first { proxy.after(above).first() } else { proxy.before(above).last() })
    == Mark.proxy(neighbor)
  require bytes.size < outline.proxy_size
    or other_bytes.size < outline.proxy_size
    or (bytes[outline.role_offset] == outline.proxy_role)
      == (other_bytes[outline.role_offset] == outline.proxy_role)
  require is_freeing(was, freed, page)
  require is_splice(freed, joined, neighbor, Run { owner: none, start: at, end: at }, bytes)
  require is_splice(joined, now, parent, proxy, [])

  claim now.is_recut_of(was, loose) and was.has(:page(neighbor)) and neighbor != page
  claim every other: u32 {
    now.has(:page(other)) == (was.has(:page(other)) and other != page)
  }

  (ahead, behind) = (proxy.before(above), proxy.after(above))
  (left, right) = if is_first { (page, neighbor) } else { (neighbor, page) }
  before = if is_first { ahead } else { ahead[..ahead.size - 1] }
  after = if is_first { behind[1..] } else { behind }
  moved = was.marks(page)
  prove was.is_sound_as(was.tree(), was.items(loose))
  parts(above, proxy)
  prove was.marks(parent) == before + [Mark.proxy(left), Mark.proxy(right)] + after
  prove ahead + [] + behind == before + [Mark.proxy(neighbor)] + after
  has_holder(was, :page(page))
  are_neighbors(was, parent, before, left, right, after)
  has_page(was, left)
  has_page(was, right)
  has_page(was, parent)
  parts(other_bytes, Run { owner: none, start: 0, end: other_bytes.size })
  prove freed.bytes(neighbor) == other_bytes and freed.uses_all(moved)
  prove is_rewrite(freed, joined, neighbor, was.marks(left) + was.marks(right), moved)
  prove joined.bytes(parent) == above and joined.uses_all([])
  prove is_rewrite(joined, now, parent, before + [Mark.proxy(neighbor)] + after, [])
  prove every row: Row {
    if row != :page(page) and places(was.tree(), row) + places(was.items(loose), row) > 0 {
      (row == :page(parent) or row == :page(neighbor) or same_page(was, now, row))
        and now.holder(row) == if times_in(moved, row) > 0 { neighbor } else { was.holder(row) }
    }
  }

  covers_surface(was.items(loose))
  is_left_alone(was, now, was.items(before))
  is_left_alone(was, now, was.items_in(left))
  is_left_alone(was, now, was.items_in(right))
  is_left_alone(was, now, was.items(after))
  is_left_alone(was, now, was.items(loose))
  are_alike(was.bytes(left), was.bytes(right))
  mixes(before, [Mark.proxy(left), Mark.proxy(right)], after)
  mixes(before, [Mark.proxy(neighbor)], after)
  prove now.holds(neighbor, was.marks(left) + was.marks(right))
  prove every row: Row {
    times_in(before + [Mark.proxy(neighbor)] + after, row) == 0
      or (times_in(was.marks(parent), row) > 0 and times_in(moved, row) == 0 and row != :page(page))
  }

  prove now.holds(parent, before + [Mark.proxy(neighbor)] + after)
  both = was.items_in(left) + was.items_in(right)
  appends(now, was.items_in(left), was.items_in(right))
  stands_for(now, neighbor, both)
  appends_three(now, was.items(before), proxy_for(neighbor, both), was.items(after))
  new = was.items(before) + proxy_for(neighbor, both) + was.items(after)
  prove every row: Row {
    places(new, row) == places(was.items_in(parent), row) - if row == :page(page) { 1 } else { 0 }
  }

  prove flattened(new) == was.expanded(was.marks(parent))
  stays_sound(was, now, loose, parent, new, was.items(loose))
}

proof fn are_alike(left: [u8], right: [u8]) {
  require is_whole(left), is_whole(right), is_unmixed(marks_of(left)), is_unmixed(marks_of(right))
  require left.size < outline.proxy_size
    or right.size < outline.proxy_size
    or (left[outline.role_offset] == outline.proxy_role)
      == (right[outline.role_offset] == outline.proxy_role)

  claim is_unmixed(marks_of(left) + marks_of(right))
}

proof fn are_neighbors(
  was: Layout,
  parent: u32,
  before: [Mark],
  left: u32,
  right: u32,
  after: [Mark],
) {
  require was.has_sound_tree(), was.has(:page(parent))
  require was.marks(parent) == before + [Mark.proxy(left), Mark.proxy(right)] + after

  claim was.has(:page(left))
    and was.has(:page(right))
    and left != right
    and left != parent
    and right != parent
  claim was.stores(was.items(before)) and was.stores(was.items(after))
  claim was.expanded(was.marks(parent))
    == was.expanded(before)
      + was.expanded(was.marks(left))
      + was.expanded(was.marks(right))
      + was.expanded(after)
  claim every row: Row {
    places(was.items_in(parent), row)
        == places(was.items(before), row)
          + places(was.items(after), row)
          + (if row == :page(left) or row == :page(right) { 1 } else { 0 })
          + places(was.items_in(left), row)
          + places(was.items_in(right), row)
      and times_in(before, row) <= places(was.items(before), row)
      and times_in(after, row) <= places(was.items(after), row)
  }

  has_whole_page(was, parent)
  has_page(was, parent)
  lines_up(was, before, [Mark.proxy(left), Mark.proxy(right)], after)
  lines_up(was, [Mark.proxy(left)], [Mark.proxy(right)], [])
  prove was.items([]) == []
  prove times_in(was.marks(parent), :page(left)) > 0
    and times_in(was.marks(parent), :page(right)) > 0
  has_page(was, left)
  has_page(was, right)
  stands_for(was, left, was.items_in(left))
  stands_for(was, right, was.items_in(right))
}
