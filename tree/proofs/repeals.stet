// How a loose branch is given up, a mark at a time, while the store stays sound.

part of layout

pub proof fn forgets(was: Layout, now: Layout, before: [Mark], mark: Mark, after: [Mark]) {
  require was.is_sound(before + [mark] + after),
    mark is not :proxy(_),
    now.next_id() == was.next_id()
  require if mark.row() is some(:id(id)) {
    differs_only_for(was, now, id) and now.holder(:id(id)) == 0
  } else {
    differs_only_for(was, now, none)
  }

  claim now.is_sound(before + after) and now.document() == was.document()

  prove was.is_sound_as(was.tree(), was.items(before + [mark] + after)) and was.items([]) == []

  lines_up(was, before, [mark], after)
  lines_up(was, before, [], after)
  stands_alone(was, mark)
  peels(was.items([mark]))
  appends(was, was.items(before), was.items(after))
  keeps_free_list(was, now)
  keeps_items(was, now, [Mark.proxy(root_page)])
  keeps_items(was, now, before + after)
  prove now.is_sound_as(now.tree(), now.items(before + after))
}

pub spec fn proxies(pages: [u32]) -> [Mark] { pages.map(page => Mark.proxy(page)) }

// A `close` has no place of its own, so a loose branch is as sound without them.
pub proof fn drops_closes(layout: Layout, before: [Mark], marks: [Mark]) {
  require layout.is_sound(before + marks)
  decreases marks.size

  claim layout.is_sound(before + outline.without_closes(marks))

  if marks.size > 0 {
    (first, rest) = (marks[0], marks[1..])
    if first == :close {
      forgets(layout, layout, before, first, rest)
      drops_closes(layout, before, rest)
    } else {
      drops_closes(layout, before + [first], rest)
    }
  }
}

// Once the last loose page is freed, what was in it is loose in its place.
pub proof fn frees_loose_page(was: Layout, now: Layout, before: [Mark], page: u32) {
  require was.is_sound(before + [Mark.proxy(page)]), is_freeing(was, now, page)

  claim is_whole(was.bytes(page)) and now.is_sound(before + was.marks(page))
  claim now.document() == was.document() and now.next_id() == was.next_id()

  prove was.is_sound_as(was.tree(), was.items(before + [Mark.proxy(page)])) and was.items([]) == []

  lines_up(was, before, [Mark.proxy(page)], [])
  proxy = was.items([Mark.proxy(page)])
  inside = proxy[0].below
  prove proxy == proxy_for(page, inside)
  stands_for(was, page, inside)
  is_followed(was, inside, all_pages())
  prove identical(was.items(was.marks(page)), inside)
  prove places(was.items(before + [Mark.proxy(page)]), :page(page)) > 0
  prove was.is_used(page)
  lines_up(was, before, was.marks(page), [])
  appends(was, was.items(before), inside)
  keeps_items(was, now, [Mark.proxy(root_page)])
  keeps_items(was, now, before + was.marks(page))
  prove now.is_sound_as(now.tree(), now.items(before + was.marks(page)))
}
