// Why a new entry is a loose branch, which can be put in a gap as a moved one is.

part of layout

proof fn keeps_items(was: Layout, now: Layout, marks: [Mark]) {
  require was.stores(was.items(marks)), every row: Row { places(was.items(marks), row) <= 1 }
  require every row: Row {
    places(was.items(marks), row) == 0
      or (same_page(was, now, row) and was.holder(row) == now.holder(row))
  }

  claim identical(now.items(marks), was.items(marks)) and now.stores(was.items(marks))

  is_left_alone(was, now, was.items(marks))
  is_followed(now, was.items(marks), all_pages())
}

// The entry has the id that has just been given out, or else it's a piece of text, and has none.
pub proof fn makes_entry(was: Layout, now: Layout, mark: Mark) {
  require was.is_sound([]), differs_only_for(was, now, none), mark is :open(_)
  require if mark.row() is some(row) {
    row is :id(id) and id == was.next_id() and now.next_id() == id + 1
  } else {
    now.next_id() == was.next_id()
  }

  spec entry = [mark, Mark.close]
  claim now.is_sound(entry) and now.expanded(entry) == entry and fits_a_gap(entry)
  claim identical(now.tree(), was.tree())

  prove was.is_sound_as(was.tree(), was.items([])) and was.items([]) == []
  keeps_free_list(was, now)
  keeps_items(was, now, [Mark.proxy(root_page)])
  stands_alone(now, mark)
  stands_alone(now, Mark.close)
  peels(now.items([mark]))
  peels(now.items([Mark.close]))
  lines_up(now, [mark], [Mark.close], [])
  prove now.items([]) == []
  appends(now, now.items([mark]), now.items([Mark.close]))
  prove now.is_sound_as(now.tree(), now.items(entry))
}

// An entry can also have an id that was given out earlier, if that has no place now.
pub proof fn remakes_entry(layout: Layout, mark: Mark) {
  require layout.is_sound([]), mark is :open(_)
  require if mark.row() is some(row) {
    row is :id(id) and 0 <= id < layout.next_id() and not layout.has(row)
  }

  spec entry = [mark, Mark.close]
  claim layout.is_sound(entry) and layout.expanded(entry) == entry and fits_a_gap(entry)

  prove layout.is_sound_as(layout.tree(), layout.items([])) and layout.items([]) == []
  stands_alone(layout, mark)
  stands_alone(layout, Mark.close)
  peels(layout.items([mark]))
  peels(layout.items([Mark.close]))
  lines_up(layout, [mark], [Mark.close], [])
  appends(layout, layout.items([mark]), layout.items([Mark.close]))
  prove layout.is_sound_as(layout.tree(), layout.items(entry))
}

pub proof fn keeps_gap(was: Layout, now: Layout, page: u32, gap: Run, index: Int) {
  require was.has_sound_tree(),
    differs_only_for(was, now, none),
    identical(now.tree(), was.tree()),
    was.has_gap(page, gap, index)

  claim now.has_gap(page, gap, index)

  bytes = was.bytes(page)
  unfold was.has_sound_tree()
  has_page(was, page)
  parts(bytes, gap)
  lines_up(was, gap.before(bytes), gap.marks(bytes), gap.after(bytes))
  keeps_items(was, now, gap.before(bytes))
}
