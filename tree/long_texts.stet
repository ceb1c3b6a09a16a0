// A text that's too large for one entry is kept in pieces. They're the children of a `text` entry,
// its *holder*, which is the first child of the text's node. fragment.stet gives their bytes.

part of tree

// The most text that one entry can hold.
fn text_limit(pages: Pages) -> Int { cut.minimum_size(pages.capacity()) - fragment.header_size }

// ## Writing

// How a change finds a long node's holder. It goes by the id, because the proofs know the holder by
// that, and don't know that it's always the first child. That takes up to a page of the table of
// homes, which is little for one change, but too much for each node of a walk.
fn find_holder(edit pages: Pages, node: Found) -> Found { find_known(edit pages, node.text_id()) }

fn add_long_node(edit pages: Pages, gap: Gap, kind: Kind, text: [u8]) -> Int {
  require text.size > text_limit(pages)

  spec was = (old pages).layout()
  spec is_sound =
    was.is_sound([]) and gap.is_in(was) and 0 <= gap.index_in(was) <= was.document().size
  claim if fails StorageError(failure) { Pager.read failed _ or failure == :full }
  claim pages.follows(old pages)
  claim if succeeds and pages.is_faithful() and is_sound {
    node = document.new_node(result, kind, text, text_limit(old pages))
    pages.layout().is_sound([])
      and result == was.next_id() < pages.layout().next_id()
      and pages.layout().document() == document.inserted(was.document(), gap.index_in(was), node)
  }

  id = add_entry(edit pages, gap, :long_node, kind, [])
  spec at = gap.index_in(was).clamp(0, was.document().size)
  proof if pages.is_faithful() and is_sound {
    layout.knows_id(was, id)
    before = was.document()[..at]
    prove was.document() == before + was.document()[at..] and not document.has_id(before, id)
    document.bounds(
      before,
      entry_mark(outline.long_node_role, u8(Int(kind)), id, []),
      [],
      was.document()[at..],
      id,
    )
  }

  add_long_text(edit pages, id, kind, text)
  id
}

// Makes a long node of one that has no pieces.
fn give_long_text(edit pages: Pages, node: Found, text: [u8]) {
  spec was = (old pages).layout()
  spec id = node.stated_id()
  spec is_sound = was.is_sound([]) and node.is_entry(id, was)
  claim if fails StorageError(failure) { Pager.read failed _ or failure == :full }
  claim pages.follows(old pages)
  claim if succeeds and pages.is_faithful() and is_sound {
    document.kind_of(was.document(), id) is some(kind)
      and 0 <= was.next_id() <= Int.max_value()
      and pages.layout().is_sound([])
      and pages.layout().document() == document.reopened(
        was.document(),
        id,
        [entry_mark(outline.long_node_role, u8(Int(kind)), id, u64(was.next_id()).le_bytes())]
          + document.long_text(was.next_id(), kind, text, text_limit(old pages)),
      )
  }

  kind = node.content.kind(node.at)
  text_id = pages.header().next_id
  proof if pages.is_faithful() and is_sound {
    layout.knows_entry(was, node.page, node.at, id)
    layout.knows_id(was, id)
    document.reopens(
      was.document(),
      id,
      entry_mark(outline.long_node_role, u8(Int(kind)), id, u64(text_id).le_bytes()),
      document.long_text(text_id, kind, text, text_limit(old pages)),
    )
  }

  rewrite_entry(edit pages, node, :long_node, u64(text_id).le_bytes())
  add_long_text(edit pages, node.id(), kind, text)
}

// Puts a text first in a long node, as an entry with the next id that holds its pieces.
fn add_long_text(edit pages: Pages, id: Int, kind: Kind, text: [u8]) {
  spec was = (old pages).layout()
  spec is_sound = was.is_sound([]) and document.has_id(was.document(), id)
  spec at = min(document.start_of(was.document(), id) + 1, was.document().size)
  claim if fails StorageError(failure) { Pager.read failed _ or failure == :full }
  claim pages.follows(old pages)
  claim if succeeds and pages.is_faithful() and is_sound {
    added = document.long_text(was.next_id(), kind, text, text_limit(old pages))
    pages.layout().is_sound([])
      and pages.layout().next_id() > was.next_id()
      and pages.layout().document()
        == document.inserted(was.document(), document.start_of(was.document(), id) + 1, added)
  }

  limit = text_limit(pages)
  gap = gap_inside(edit pages, find_known(edit pages, id), is_last: false)
  holder_id = add_entry(edit pages, gap, :text, kind, [])
  spec before = was.document()[..at]
  spec after = was.document()[at..]
  spec holder = entry_mark(outline.text_role, u8(Int(kind)), holder_id, [])
  proof if pages.is_faithful() and is_sound {
    layout.knows_id(was, holder_id)
    prove was.document() == before + after
    prove not document.has_id(before, holder_id)
  }

  spec var done: [Mark] = []
  var start = 0
  while start < text.size {
    invariant pages.follows(old pages) and 0 <= start <= text.size
    invariant done + document.pieces(kind, text[start..], limit)
      == document.pieces(kind, text, limit)
    invariant if pages.is_faithful() and is_sound {
      pages.layout().is_sound([])
        and holder_id < pages.layout().next_id()
        and holder.row() == :id(holder_id)
        and document.is_balanced(done)
        and not document.has_id(before, holder_id)
        and pages.layout().document() == before + [holder] + done + [Mark.close] + after
    }

    piece = text[start..].first_items(limit)
    spec mark = entry_mark(outline.piece_role, u8(Int(kind)), 0, piece)
    proof if pages.is_faithful() and is_sound {
      document.appends(before, holder, done, after, holder_id, mark)
    }

    append_child(edit pages, holder_id, :piece, kind, piece)
    spec done = done + [mark, Mark.close]
    start += piece.size
  }
}

fn append_child(edit pages: Pages, parent: Int, role: Role, kind: Kind, text: [u8]) {
  spec was = (old pages).layout()
  claim if fails StorageError(failure) { Pager.read failed _ or failure == :full }
  claim pages.follows(old pages)
  claim if succeeds
      and pages.is_faithful()
      and was.is_sound([])
      and document.has_id(was.document(), parent) {
    entry = [
      entry_mark(u8(Int(role)), u8(Int(kind)), if role.has_id { was.next_id() } else { 0 }, text),
      Mark.close,
    ]
    pages.layout().is_sound([])
      and pages.layout().next_id() >= was.next_id()
      and pages.layout().document()
        == document.inserted(was.document(), document.end_of(was.document(), parent) - 1, entry)
  }

  gap = gap_inside(edit pages, find_known(edit pages, parent), is_last: true)
  _ = add_entry(edit pages, gap, role, kind, text)
}

// Gives up the pieces of a node's text, if it's in pieces. Returns where the node then is.
fn drop_long_text(edit pages: Pages, node: Found) -> Found {
  spec was = (old pages).layout()
  spec id = node.stated_id()
  spec is_sound =
    was.is_sound([]) and node.is_entry(id, was) and document.has_text_of(was.document(), id)
  claim if fails StorageError(failure) { Pager.read failed _ or failure == :full }
  claim pages.follows(old pages) and pages.capacity() == (old pages).capacity()
  claim if succeeds and pages.is_faithful() and is_sound {
    pages.layout().is_sound([])
      and pages.layout().next_id() == was.next_id()
      and pages.layout().document() == document.without_long_text(was.document(), id)
      and result.is_entry(id, pages.layout())
  }

  proof if is_sound { layout.knows_entry(was, node.page, node.at, id) }
  if node.role() != :long_node { return node }
  text = detach(edit pages, find_holder(edit pages, node))
  forget_branch(edit pages, text)
  find_known(edit pages, node.id())
}

// ## Reading

// Reads the long texts of one walk. Going down to a holder costs nothing if it's in its node's
// page, or if the walk goes there anyway. Otherwise it takes a page for each level of the node's
// children, and no proxy says how many there are.
//
// The table of homes skips those levels, but clauses that were added far apart each have their row
// in another page of it. So a walk only turns to a new page of the table if all the holders that it
// has had to leave a page for were deep.
type TextReader {
  version: Version,
  homes_page: Int,  // The page of the table that the walk last read.
  depths: Depths = :none_yet,
}

// A holder is *deep* if it's more than one page below its node.
type Depths = none_yet | all_deep | some_shallow

// The walk has just read the table to find `top`, which is where it begins.
fn TextReader.new(pages: Pages, version: Version, top: NodeId) -> TextReader {
  TextReader { version, homes_page: pages.homes_page_of(Int(top)) }
}

// The text of the long node at this offset. `is_going_down` says if the walk visits its children.
fn TextReader.read(
  edit self,
  edit pages: Pages,
  content: Fragment,
  at: Int,
  is_going_down: Bool,
) -> Text {
  (lower, holder) = @locate_holder(edit pages, content, at, is_going_down)
  var text = List<u8>()
  scan(edit pages, @version, lower, lower.branch(holder), (edit _, entries, entry, _) => {
    if entries.role(entry) == :piece { text.extend(entries.text(entry)) }
    true
  })

  text.into_text() else panic("text is stored as it was given")
}

// Returns the holder's fragment, and its offset there.
fn TextReader.locate_holder(
  edit self,
  edit pages: Pages,
  content: Fragment,
  at: Int,
  is_going_down: Bool,
) -> (Fragment, Int) {
  first_child = content.entry_end(at)
  if content.role(first_child) != :proxy { return (content, first_child) }

  page_below = content.target(first_child)
  holder_id = content.text_id(at)
  if not is_going_down and @prefers_table(pages, content.id(at), holder_id) {
    holder = find_known(edit pages, holder_id, @version)
    @homes_page = pages.homes_page_of(holder_id)
    @note(is_deep: holder.page != page_below)
    return (holder.content, holder.at)
  }

  var lower = pages.read(page_below, @version)
  @note(is_deep: lower.role(0) == :proxy)
  while lower.role(0) == :proxy { lower = pages.read(lower.target(0), @version) }
  (lower, 0)
}

// Whether looking a holder up is likely to take fewer blocks than going down to it.
fn TextReader.prefers_table(self, pages: Pages, node_id: Int, holder_id: Int) -> Bool {
  // A rewording gives the holder a later id, whose row is seldom near its node's.
  if holder_id != node_id + 1 { return false }
  @depths == :all_deep or pages.homes_page_of(holder_id) == @homes_page
}

fn TextReader.note(edit self, is_deep: Bool) {
  @depths = if is_deep and @depths != :some_shallow { :all_deep } else { :some_shallow }
}
