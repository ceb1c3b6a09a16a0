// What it does to the document to give an entry another opening mark.

part of layout

pub proof fn reopens(
  was: Layout,
  now: Layout,
  page: u32,
  run: Run,
  id: Int,
  mark: Mark,
  bytes: [u8],
) {
  spec branch = run.marks(was.bytes(page))

  require was.is_sound([]), was.has_branch(page, run, id), mark.row() == :id(id)
  require is_whole(bytes), branch.size > 0, marks_of(bytes) == [mark] + branch[1..]
  require is_swap(was, now, page, run, bytes)

  claim now.is_sound([]) and now.has(:page(page)) and now.next_id() == was.next_id()
  claim now.document() == document.reopened(was.document(), id, [mark])

  before = run.before(was.bytes(page))
  earlier = branch[0]
  after = branch[1..] + run.after(was.bytes(page))
  prove was.is_sound_as(was.tree(), was.items([])) and was.items([]) == []
  knows_branch(was, page, run, id)
  has_page(was, page)
  parts(was.bytes(page), run)
  prove was.marks(page) == before + [earlier] + after
  lines_up(was, before, [earlier], after)
  stands_alone(was, earlier)
  stands_alone(was, mark)
  peels(was.items([earlier]))
  peels(was.items([mark]))
  prove is_rewrite(was, now, page, before + [mark] + after, [])
  prove every row: Row {
    if places(was.tree(), row) > 0 {
      (row == :page(page) or same_page(was, now, row)) and now.holder(row) == was.holder(row)
    }
  }

  is_left_alone(was, now, was.items(before))
  is_left_alone(was, now, was.items(after))
  mixes(before, [earlier], after)
  mixes(before, [mark], after)
  prove now.holds(page, before + [mark] + after)
  appends_three(now, was.items(before), was.items([mark]), was.items(after))
  stays_sound(was, now, [], page, was.items(before) + was.items([mark]) + was.items(after), [])
}
