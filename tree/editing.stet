// The steps that an insertion, a move, a rewording and a repeal are made of.

part of tree

fn attach(edit pages: Pages, gap: Gap, branch: Fragment) {
  spec was = (old pages).layout()
  spec index = gap.index_in(was)
  spec is_sound = was.is_sound(branch.marks())
    and gap.is_in(was)
    and branch.is_whole()
    and layout.fits_a_gap(branch.marks())
  claim pages.follows(old pages)
  claim if succeeds and pages.is_faithful() and is_sound {
    pages.layout().is_sound([])
      and pages.layout().next_id() == was.next_id()
      and pages.layout().document()
        == document.inserted(was.document(), index, was.expanded(branch.marks()))
  }

  is_appending = gap.run.end == pages.read(gap.page).size()
  pages.splice(gap.page, gap.run, branch)
  proof if pages.is_faithful() and is_sound {
    layout.attaches(was, pages.layout(), gap.page, gap.run, index, branch.bytes.value)
  }

  balance.settle(edit pages, gap.page, proof_only([]), is_appending)
}

// Takes out an entry with its descendants in the same page, and returns them.
fn detach(edit pages: Pages, found: Found) -> Fragment {
  spec was = (old pages).layout()
  spec id = found.stated_id()
  spec is_sound = was.is_sound([]) and found.is_entry(id, was)
  claim pages.follows(old pages)
  claim if succeeds and pages.is_faithful() and is_sound {
    pages.layout().is_sound(result.marks())
      and result.is_whole()
      and layout.fits_a_gap(result.marks())
      and pages.layout().document() == document.without_branch(was.document(), id)
      and pages.layout().next_id() == was.next_id()
      and pages.layout().expanded(result.marks()) == document.branch_of(was.document(), id)
  }

  run = found.branch()
  branch = found.content.slice(run)
  pages.splice(found.page, run, fragment.empty())
  proof if pages.is_faithful() and is_sound {
    outline.surrounds(found.content.bytes.value, run.owner_offset(), run.start, run.end)
    layout.detaches(was, pages.layout(), found.page, run, id)
  }

  balance.settle(edit pages, found.page, proof_only(branch.marks()))
  branch
}

fn relocate(edit pages: Pages, found: Found, anchor_id: Int, place: Place) {
  spec was = (old pages).layout()
  spec id = found.stated_id()
  spec rest = document.without_branch(was.document(), id)
  claim pages.follows(old pages)
  claim if succeeds
      and pages.is_faithful()
      and was.is_sound([])
      and found.is_entry(id, was)
      and anchor_id == Int(document.anchor_of(place))
      and document.has_id(rest, anchor_id)
      and document.has_text_for(rest, place) {
    pages.layout().is_sound([])
      and pages.layout().document() == document.inserted(
        rest,
        document.index_of(rest, place),
        document.branch_of(was.document(), id),
      )
  }

  branch = detach(edit pages, found)

  // A rejoin may have moved the anchor.
  settled = find_known(edit pages, anchor_id)
  attach(edit pages, gap_for(edit pages, place, settled), branch)
}

// Returns the entry's id, or 0 if its role has none.
fn add_entry(edit pages: Pages, gap: Gap, role: Role, kind: Kind, text: [u8]) -> Int {
  spec was = (old pages).layout()
  spec is_sound = was.is_sound([]) and gap.is_in(was)
  claim pages.follows(old pages)
  claim if succeeds and pages.is_faithful() and is_sound {
    entry = [entry_mark(u8(Int(role)), u8(Int(kind)), result, text), Mark.close]
    pages.layout().is_sound([])
      and result == (if role.has_id { was.next_id() } else { 0 })
      and pages.layout().next_id() == was.next_id() + (if role.has_id { 1 } else { 0 })
      and pages.layout().document() == document.inserted(was.document(), gap.index_in(was), entry)
  }

  id = if role.has_id { pages.new_id() } else { 0 }
  entry = fragment.entry(role, kind, id, text)
  proof if pages.is_faithful() and is_sound {
    layout.makes_entry(was, pages.layout(), entry.marks()[0])
    layout.keeps_gap(was, pages.layout(), gap.page, gap.run, gap.index_in(was))
  }

  attach(edit pages, gap, entry)
  id
}

// Gives an entry another role and text, and leaves its children where they are.
fn rewrite_entry(edit pages: Pages, found: Found, role: Role, text: [u8]) {
  require role.has_id

  spec was = (old pages).layout()
  spec id = found.stated_id()
  spec is_sound = was.is_sound([]) and found.is_entry(id, was)
  claim pages.follows(old pages) and pages.capacity() == (old pages).capacity()
  claim if succeeds and pages.is_faithful() and is_sound {
    document.kind_of(was.document(), id) is some(kind)
      and pages.layout().is_sound([])
      and pages.layout().next_id() == was.next_id()
      and pages.layout().document() == document.reopened(was.document(), id, [
        entry_mark(u8(Int(role)), u8(Int(kind)), id, text),
      ])
  }

  proof if is_sound {
    layout.knows_entry(was, found.page, found.at, id)
    layout.knows_id(was, id)
  }

  run = found.branch()
  branch = found.content.reworded(found.at, role, text)
  pages.rewrite(found.page, run, branch)
  proof if pages.is_faithful() and is_sound {
    layout.reopens(was, pages.layout(), found.page, run, id, branch.marks()[0], branch.bytes.value)
  }

  balance.settle(edit pages, found.page, proof_only([]))
}

// Gives up the ids in a branch that has been detached, and the pages below it.
fn forget_branch(edit pages: Pages, branch: Fragment) {
  spec was = (old pages).layout()
  spec is_sound = was.is_sound(branch.marks()) and branch.is_whole()
  claim pages.follows(old pages)
  claim if succeeds and pages.is_faithful() and is_sound {
    pages.layout().keeps_document_of(was, [])
  }

  // The last page to be freed is the first to be reused, so they're freed from the end.
  var lower_pages = List<u32>()
  forget_entries(edit pages, branch, edit lower_pages)
  while lower_pages.pop() is some(page) {
    invariant pages.follows(old pages)
    invariant if pages.is_faithful() and is_sound {
      pages.layout().keeps_document_of(was, layout.proxies(lower_pages))
    }

    spec before = pages.layout()
    content = pages.read(page)
    pages.free(page)
    proof if pages.is_faithful() and is_sound {
      layout.frees_loose_page(before, pages.layout(), layout.proxies(lower_pages), page)
    }

    forget_entries(edit pages, content, edit lower_pages)
  }
}

// Gives up the ids in one fragment, and lists the pages that it has proxies for.
fn forget_entries(edit pages: Pages, content: Fragment, edit lower_pages: List<u32>) {
  spec was = (old pages).layout()
  spec bytes = content.bytes.value
  spec is_sound =
    was.is_sound(layout.proxies(old lower_pages) + content.marks()) and content.is_whole()
  claim pages.follows(old pages)
  claim if succeeds and pages.is_faithful() and is_sound {
    pages.layout().keeps_document_of(was, layout.proxies(lower_pages))
  }

  proof if is_sound {
    outline.lists_in_order(bytes, 0, bytes.size)
    layout.drops_closes(was, layout.proxies(lower_pages), content.marks())
  }

  var at = 0
  while at < content.size() {
    invariant if is_sound { at == bytes.size or content.has_entry(at) }
    invariant if pages.is_faithful() and is_sound {
      pages.layout()
        .keeps_document_of(was, layout.proxies(lower_pages) + outline.entries_from(bytes, at))
    }

    spec before = pages.layout()
    spec earlier = layout.proxies(lower_pages)
    proof if is_sound { outline.steps(bytes, at) }
    role = content.role(at)
    if role.has_id { pages.forget_id(content.id(at)) }
    if role == :proxy { lower_pages.push(content.target(at)) }
    next = content.entry_end(at)
    prove if is_sound {
      outline.entries_from(bytes, at)
        == [outline.mark_at(bytes, at)] + outline.entries_from(bytes, next)
    }

    proof if pages.is_faithful() and is_sound and role != :proxy {
      layout.forgets(
        before,
        pages.layout(),
        earlier,
        outline.mark_at(bytes, at),
        outline.entries_from(bytes, next),
      )
    }

    at = next
  }
}
