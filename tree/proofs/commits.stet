// Why a new store is sound, and why a commit leaves it so.

part of layout

pub proof fn starts_sound(layout: Layout) {
  spec root = [outline.entry_mark(1, 0, 1, []), Mark.close]

  require layout.next_id() == 2, layout.next_page() == 2, layout.first_free() == 0
  require is_whole(layout.bytes(1)), layout.marks(1) == root
  require layout.holder(:id(0)) == 0, layout.holder(:id(1)) == 1

  claim layout.is_sound([]) and layout.document() == root

  items = [Item { mark: root[0], below: [] }, Item { mark: root[1], below: [] }]
  tree = proxy_for(1, items)
  prove surface(items) == root and layout.holds(1, root)
  prove layout.is_sound_as(tree, [])
  is_followed(layout, tree, all_pages())
}

// It makes no difference whether a page is in the draft, the log or its own block.
pub proof fn goes_by_pages(was: Layout, now: Layout) {
  require was.is_sound([]), now.has_present_of(was)

  claim now.keeps_document_of(was, [])

  prove was.is_sound_as(was.tree(), was.items([])) and was.items([]) == [] and now.items([]) == []
  prove every row: Row { now.holder(row) == was.holder(row) }

  keeps_free_list(was, now)
  keeps_items(was, now, [Mark.proxy(1)])
}

// Nor does anything in the header but its three numbers.
pub proof fn goes_by_rows(was: Layout, now: Layout) {
  require was.is_sound([]), differs_only_for(was, now, none), now.next_id() == was.next_id()

  claim now.keeps_document_of(was, [])

  prove was.is_sound_as(was.tree(), was.items([])) and was.items([]) == [] and now.items([]) == []

  keeps_free_list(was, now)
  keeps_items(was, now, [Mark.proxy(1)])
}
