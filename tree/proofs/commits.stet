// Why a new store is sound, and why a commit leaves it so.

part of layout

pub proof fn starts_sound(layout: Layout) {
  spec root = document.new_library()

  require layout.next_id() == document.root_id + 1,
    layout.next_page() == root_page + 1,
    layout.first_free() == 0
  require is_whole(layout.bytes(root_page)), layout.marks(root_page) == root
  require layout.holder(:id(0)) == 0, layout.holder(:id(document.root_id)) == root_page

  claim layout.is_sound([]) and layout.document() == root

  items = [Item { mark: root[0], below: [] }, Item { mark: root[1], below: [] }]
  tree = proxy_for(root_page, items)
  prove surface(items) == root and layout.holds(root_page, root)
  prove layout.is_sound_as(tree, [])
  is_followed(layout, tree, all_pages())
}

// It makes no difference whether a page is in the draft, the log or its own block.
pub proof fn goes_by_pages(was: Layout, now: Layout) {
  require was.is_sound([]), now.has_present_of(was)

  claim now.keeps_document_of(was, [])

  prove was.is_sound_as(was.tree(), was.items([])) and was.items([]) == [] and now.items([]) == []
  prove every row: Row { now.holder(row) == was.holder(row) }

  keeps_free_list(was, now)
  keeps_items(was, now, [Mark.proxy(root_page)])
}

// Nor does anything in the header but its three numbers.
pub proof fn goes_by_rows(was: Layout, now: Layout) {
  require was.is_sound([]), differs_only_for(was, now, none), now.next_id() == was.next_id()

  claim now.keeps_document_of(was, [])

  prove was.is_sound_as(was.tree(), was.items([])) and was.items([]) == [] and now.items([]) == []

  keeps_free_list(was, now)
  keeps_items(was, now, [Mark.proxy(root_page)])
}
