// Why each kind of split leaves the document as it was. Each lemma is given the layout before the
// split, and after each of its changes to a page.

part of layout

pub proof fn splits_below(
  was: Layout,
  added: Layout,
  now: Layout,
  loose: [Mark],
  page: u32,
  lower: u32,
  run: Run,
  proxy: [u8],
) {
  require was.is_sound(loose), was.has(:page(page)), run.is_family_in(was.bytes(page))
  require is_whole(proxy), marks_of(proxy) == [Mark.proxy(lower)]
  require is_addition(was, added, lower, was.bytes(page)[run.start..run.end])
  require is_splice(added, now, page, run, proxy)

  claim now.is_recut_of(was, loose)
  claim every other: u32 {
    now.has(:page(other)) == (was.has(:page(other)) or other == lower)
  }

  bytes = was.bytes(page)
  (before, moved, after) = (run.before(bytes), run.marks(bytes), run.after(bytes))
  prove was.is_sound_as(was.tree(), was.items(loose))
  has_page(was, page)
  parts(bytes, run)
  lines_up(was, before, moved, after)
  prove was.uses_all(moved)
  prove added.bytes(page) == bytes and added.uses_all([Mark.proxy(lower)])
  prove is_rewrite(added, now, page, before + [Mark.proxy(lower)] + after, [Mark.proxy(lower)])
  prove every row: Row {
    if places(was.tree(), row) + places(was.items(loose), row) > 0 {
      (row == :page(page) or same_page(was, now, row))
        and now.holder(row) == if times_in(moved, row) > 0 { lower } else { was.holder(row) }
    }
  }

  covers_surface(was.items(loose))
  is_left_alone(was, now, was.items(before))
  is_left_alone(was, now, was.items(moved))
  is_left_alone(was, now, was.items(after))
  is_left_alone(was, now, was.items(loose))
  mixes(before, moved, after)
  mixes(before, [Mark.proxy(lower)], after)
  prove now.holds(lower, moved)
  prove now.holds(page, before + [Mark.proxy(lower)] + after)
  stands_for(now, lower, was.items(moved))
  appends_three(now, was.items(before), proxy_for(lower, was.items(moved)), was.items(after))
  stays_sound(
    was,
    now,
    loose,
    page,
    was.items(before) + proxy_for(lower, was.items(moved)) + was.items(after),
    was.items(loose),
  )
}

// A page other than the root's has a proxy in its parent, between these marks.
proof fn hangs_from(was: Layout, page: u32, before: [Mark], after: [Mark]) {
  require was.has_sound_tree(), was.has(:page(page)), page != root_page
  require was.marks(was.holder(:page(page))) == before + [Mark.proxy(page)] + after

  spec parent = was.holder(:page(page))
  claim was.has(:page(parent)) and parent != page and parent != 0
  claim was.stores(was.items(before)) and was.stores(was.items(after))
  claim was.expanded(was.marks(parent))
    == was.expanded(before) + was.expanded(was.marks(page)) + was.expanded(after)
  claim every row: Row {
    places(was.items_in(parent), row)
        == places(was.items(before), row)
          + (if row == :page(page) { 1 } else { 0 })
          + places(was.items_in(page), row)
          + places(was.items(after), row)
      and times_in(before, row) <= places(was.items(before), row)
      and times_in(after, row) <= places(was.items(after), row)
  }

  has_holder(was, :page(page))
  has_page(was, page)
  has_page(was, parent)
  lines_up(was, before, [Mark.proxy(page)], after)
  stands_for(was, page, was.items_in(page))
}

pub proof fn splits_beside(
  was: Layout,
  added: Layout,
  cut: Layout,
  now: Layout,
  loose: [Mark],
  page: u32,
  right: u32,
  run: Run,
  old_proxy: Run,
  proxy: [u8],
) {
  spec parent = was.holder(:page(page))

  require was.is_sound(loose), was.has(:page(page)), page != root_page
  require run.is_in(was.bytes(page)), run.owner is none, run.end == was.bytes(page).size
  require old_proxy.is_in(was.bytes(parent)),
    old_proxy.marks(was.bytes(parent)) == [Mark.proxy(page)]
  require is_whole(proxy), marks_of(proxy) == [Mark.proxy(right)]
  require is_addition(was, added, right, was.bytes(page)[run.start..run.end])
  require is_splice(added, cut, page, run, [])
  require is_splice(cut, now, parent, Run { ..old_proxy, start: old_proxy.end }, proxy)

  claim now.is_recut_of(was, loose)
  claim every other: u32 {
    now.has(:page(other)) == (was.has(:page(other)) or other == right)
  }

  (bytes, above) = (was.bytes(page), was.bytes(parent))
  (kept, moved) = (run.before(bytes), run.marks(bytes))
  (before, after) = (old_proxy.before(above), old_proxy.after(above))
  proxies = [Mark.proxy(page), Mark.proxy(right)]
  prove was.is_sound_as(was.tree(), was.items(loose))
  parts(bytes, run)
  parts(above, old_proxy)
  prove run.after(bytes) == [] and was.marks(page) == kept + moved + []
  hangs_from(was, page, before, after)
  has_page(was, page)
  has_page(was, parent)
  lines_up(was, kept, moved, [])
  prove was.items([]) == []
  prove was.uses_all(moved)
  prove added.bytes(page) == bytes and added.uses_all([])
  prove is_rewrite(added, cut, page, kept, [])
  prove cut.bytes(parent) == above and cut.uses_all([Mark.proxy(right)])
  prove is_rewrite(cut, now, parent, before + proxies + after, [Mark.proxy(right)])
  prove every row: Row {
    if places(was.tree(), row) + places(was.items(loose), row) > 0 {
      (row == :page(page) or row == :page(parent) or same_page(was, now, row))
        and now.holder(row) == if times_in(moved, row) > 0 { right } else { was.holder(row) }
    }
  }

  covers_surface(was.items(loose))
  is_left_alone(was, now, was.items(before))
  is_left_alone(was, now, was.items(kept))
  is_left_alone(was, now, was.items(moved))
  is_left_alone(was, now, was.items(after))
  is_left_alone(was, now, was.items(loose))
  mixes(kept, moved, [])
  mixes(before, [Mark.proxy(page)], after)
  mixes(before, proxies, after)
  prove now.holds(right, moved)
  prove now.holds(page, kept)
  prove now.holds(parent, before + proxies + after)
  both = proxy_for(page, was.items(kept)) + proxy_for(right, was.items(moved))
  stands_for(now, page, was.items(kept))
  stands_for(now, right, was.items(moved))
  appends(now, proxy_for(page, was.items(kept)), proxy_for(right, was.items(moved)))
  appends_three(now, was.items(before), both, was.items(after))
  new = was.items(before) + both + was.items(after)

  // The new page is all that's been added.
  prove every row: Row {
    places(new, row) == places(was.items_in(parent), row) + if row == :page(right) { 1 } else { 0 }
  }

  stays_sound(was, now, loose, parent, new, was.items(loose))
}
