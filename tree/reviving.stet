// The steps that a revival is made of. An edition's entries are put back one at a time, as an
// insertion's are, so the present law never points into an edition's pages.

part of tree

// The id of the first of these entries that's in the present law.
fn first_in_force(edit pages: Pages, entries: [Entry]) -> Int? {
  spec store = (old pages).layout()
  spec is_sound = store.is_sound([]) and document.could_be_branch(entries, store.next_id())
  claim pages.is_unchanged_from(old pages)
  claim if succeeds and pages.is_faithful() and is_sound {
    (result is not none) == document.has_any_of(store.document(), entries)
      and if result is some(id) { document.has_id(store.document(), id) }
  }

  for i, entry in entries {
    invariant if pages.is_faithful() and is_sound {
      every j in 0..i {
        not (entries[j].role.has_id and document.has_id(store.document(), entries[j].id))
      }
    }

    proof if is_sound { layout.knows_id(store, entry.id) }
    if entry.role.has_id and pages.home_of_issued_id(entry.id) is not none { return entry.id }
  }

  none
}

// The entries are one branch, in the order of the document. A long text's holder and pieces are
// among them, so it needs no new id.
fn restore_branch(edit pages: Pages, gap: Gap, entries: [Entry]) {
  spec was = (old pages).layout()
  spec at = gap.index_in(was)
  spec is_sound = was.is_sound([])
    and gap.is_in(was)
    and 0 <= at <= was.document().size
    and document.could_be_branch(entries, was.next_id())
    and not document.has_any_of(was.document(), entries)
  claim pages.follows(old pages)
  claim if succeeds and pages.is_faithful() and is_sound {
    pages.layout().is_sound([])
      and pages.layout().next_id() == was.next_id()
      and pages.layout().document()
        == document.inserted(was.document(), at, document.outline_of(entries))
  }

  restore_entry(edit pages, gap, entries[0])
  proof if is_sound { document.extends_path(was.document(), at, [], entries[0]) }

  // The ids from the top of the branch down to the latest entry.
  var path: List<Int> = [entries[0].id]
  for i in 1..entries.size {
    invariant pages.follows(old pages)
    invariant if pages.is_faithful() and is_sound {
      pages.layout().is_sound([])
        and pages.layout().next_id() == was.next_id()
        and path.size <= i
        and document.outline_of(entries[..i]).size == 2 * i
        and pages.layout().document()
          == document.inserted(was.document(), at, document.outline_of(entries[..i]))
        and document.ends_with_path(pages.layout().document(), at + 2 * i, path)
        and every j in i..entries.size {
          not (entries[j].role.has_id and document.has_id(pages.layout().document(), entries[j].id))
        }
    }

    entry = entries[i]
    parent = find_known(edit pages, path[entry.depth - 1])
    proof if pages.is_faithful() and is_sound {
      document.extends_path(pages.layout().document(), at + 2 * i, path, entry)
      document.inserts_within(
        was.document(),
        at,
        document.outline_of(entries[..i]),
        2 * i - entry.depth,
        [document.mark_of(entry), Mark.close],
      )
    }

    restore_entry(edit pages, gap_inside(edit pages, parent, is_last: true), entry)
    path.truncate(entry.depth)
    if entry.role.has_id { path.push(entry.id) }
  }
}

fn restore_entry(edit pages: Pages, gap: Gap, entry: Entry) {
  spec was = (old pages).layout()
  spec is_sound = was.is_sound([])
    and gap.is_in(was)
    and 0 <= entry.id < was.next_id()
    and not (entry.role.has_id and document.has_id(was.document(), entry.id))
  claim pages.follows(old pages)
  claim if succeeds and pages.is_faithful() and is_sound {
    added = [document.mark_of(entry), Mark.close]
    pages.layout().is_sound([])
      and pages.layout().next_id() == was.next_id()
      and pages.layout().document() == document.inserted(was.document(), gap.index_in(was), added)
  }

  proof if is_sound {
    layout.knows_id(was, entry.id)
    layout.remakes_entry(was, document.mark_of(entry))
  }

  attach(edit pages, gap, fragment.entry(entry.role, entry.kind, entry.id, entry.text))
}
