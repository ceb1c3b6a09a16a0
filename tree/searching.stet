// Finds entries, and the gaps between them, without changing any page.

part of tree

// An entry, which is only good until the tree next changes.
type Found { page: u32, content: Fragment, at: Int }

spec fn Found.is_entry(self, id: Int, store: Layout) -> Bool {
  store.has_entry(@page, @at, id) and @content.bytes.value == store.bytes(@page)
}

spec fn Found.stated_id(self) -> Int {
  if outline.mark_at(@content.bytes.value, @at).row() is some(:id(id)) { id } else { 0 }
}

fn Found.id(self) -> Int { @content.id(@at) }

fn Found.role(self) -> Role { @content.role(@at) }

fn Found.text_id(self) -> Int { @content.text_id(@at) }

fn Found.branch(self) -> Run { @content.branch(@at) }

fn find_entry(edit pages: Pages, id: Int, version: Version) -> Found? {
  spec store = (old pages).layout()
  claim if fails and version == :present { Pager.read failed _ }
  claim pages.is_unchanged_from(old pages)
  claim if succeeds and pages.is_faithful() and version == :present and store.has_sound_tree() {
    if document.has_id(store.document(), id) {
      result is some(found) and found.is_entry(id, store)
    } else {
      result is none or not store.is_sound([])
    }
  }

  proof if store.has_sound_tree() { layout.knows_id(store, id) }
  page = try pages.home(id, version)
  content = pages.read(page, version)
  at = content.find_id(id) else panic("an id's home has its entry")
  Found { page, content, at }
}

fn find_known(edit pages: Pages, id: Int, version: Version = :present) -> Found {
  claim if fails and version == :present { Pager.read failed _ }

  find_entry(edit pages, id, version) else panic("this entry is known to be in the tree")
}

fn Tree.find(edit self, id: NodeId, version: Version = :present) -> Found {
  spec store = (old @pages).layout()
  claim if fails StorageError(failure) and version == :present { (old self).has_cause_for(failure) }
  claim @pages.is_unchanged_from(old @pages)
  claim if @pages.is_faithful() and version == :present and store.is_sound([]) {
    fails StorageError
      or if document.has_node(store.document(), id) {
        succeeds and result.is_entry(Int(id), store)
      } else {
        fails Refusal.no_such_node(id)
      }
  }

  @check_is_usable()
  found = find_entry(edit @pages, Int(id), version) else fail Refusal.no_such_node(id)
  proof if @pages.is_faithful() and version == :present and store.is_sound([]) {
    layout.knows_entry(store, found.page, found.at, Int(id))
  }

  if not found.role().is_node { fail Refusal.no_such_node(id) }
  found
}

// Finds the node that's to be moved, reworded or repealed.
fn Tree.find_target(edit self, id: NodeId) -> Found {
  found = @find(id)
  if Int(id) == root_id { fail Refusal.root_is_fixed }
  found
}

// Finds the node that a place is named by.
fn Tree.find_anchor(edit self, place: Place) -> Found {
  spec store = (old @pages).layout()
  claim if fails StorageError(failure) { (old self).has_cause_for(failure) }
  claim @pages.is_unchanged_from(old @pages)
  claim if @pages.is_faithful() and store.is_sound([]) {
    fails StorageError
      or if document.refusal_of_place(store.document(), place) is some(refusal) {
        fails Refusal(given) and given == refusal
      } else {
        succeeds and result.is_entry(Int(document.anchor_of(place)), store)
      }
  }

  match place {
    :first_in(id) | :last_in(id) => @find(id)
    :before(id) | :after(id) => {
      found = @find(id)
      if Int(id) == root_id { fail Refusal.beside_root }
      found
    }
  }
}

// Whether `inner` is `outer` or one of its descendants. It climbs by the table of parents, so it
// reads none of the fragments in between.
fn is_within(edit pages: Pages, inner: Found, outer: Found) -> Bool {
  spec store = (old pages).layout()
  spec inner_id = inner.stated_id()
  spec outer_id = outer.stated_id()
  spec is_sound =
    store.is_sound([]) and inner.is_entry(inner_id, store) and outer.is_entry(outer_id, store)
  claim pages.is_unchanged_from(old pages)
  claim if succeeds and pages.is_faithful() and is_sound {
    result == document.has_id(document.branch_of(store.document(), outer_id), inner_id)
  }

  branch = outer.branch()
  proof if is_sound {
    layout.knows_entry(store, inner.page, inner.at, inner_id)
    layout.is_in_branch(store, outer.page, branch, outer_id, inner_id)
    layout.climbs(store, :id(inner_id), outer.page, branch)
    if inner.page == outer.page {
      layout.lies_in(store, :id(inner_id), outer.page, branch, inner.at)
    }
  }

  if inner.page == outer.page { return branch.start <= inner.at < branch.end }

  var page = inner.page
  while page != root_page {
    invariant pages.is_unchanged_from(old pages)
    invariant if pages.is_faithful() and is_sound {
      store.has(:page(page))
        and store.is_under(:page(page), outer.page, branch)
          == store.is_under(:id(inner_id), outer.page, branch)
    }

    parent = pages.parent(page)
    proof if pages.is_faithful() and is_sound {
      layout.climbs(store, :page(page), outer.page, branch)
    }

    if parent == outer.page {
      (_, at) = pages.find_proxy(page)
      proof if pages.is_faithful() and is_sound {
        layout.lies_in(store, :page(page), outer.page, branch, at)
      }

      return branch.start <= at < branch.end
    }

    page = parent
  }

  false
}

// A place between siblings, which is only good until the tree next changes.
type Gap { page: u32, run: Run }

spec fn Gap.index_in(self, store: Layout) -> Int {
  store.index_after(@page, @run.before(store.bytes(@page)))
}

spec fn Gap.is_in(self, store: Layout) -> Bool { store.has_gap(@page, @run, @index_in(store)) }

fn gap_for(edit pages: Pages, place: Place, anchor: Found) -> Gap {
  spec store = (old pages).layout()
  spec id = Int(document.anchor_of(place))
  spec is_sound = store.has_sound_tree()
    and anchor.is_entry(id, store)
    and document.has_text_for(store.document(), place)
  claim pages.is_unchanged_from(old pages)
  claim if succeeds and pages.is_faithful() and is_sound {
    store.has_gap(result.page, result.run, document.index_of(store.document(), place))
  }

  proof if is_sound {
    layout.knows_entry(store, anchor.page, anchor.at, id)
    layout.knows_id(store, id)
  }

  match place {
    :before(_) => gap_beside(anchor, is_after: false)
    :after(_) => gap_beside(anchor, is_after: true)
    :first_in(_) if anchor.role() == :long_node =>
      gap_beside(find_holder(edit pages, anchor), is_after: true)
    :first_in(_) => gap_inside(edit pages, anchor, is_last: false)
    :last_in(_) => gap_inside(edit pages, anchor, is_last: true)
  }
}

fn gap_beside(found: Found, is_after: Bool) -> Gap {
  spec id = found.stated_id()
  claim every store: Layout {
    if store.has_sound_tree() and found.is_entry(id, store) {
      whole = store.document()
      store.has_gap(
        result.page,
        result.run,
        if is_after { document.end_of(whole, id) } else { document.start_of(whole, id) },
      )
    }
  }

  branch = found.branch()
  prove every store: Layout {
    if store.has_sound_tree() and found.is_entry(id, store) {
      store.has_gaps_beside(found.page, branch, id)
    }
  } by {
    layout.finds_gaps_beside(store, found.page, branch, id)
  }

  Gap { page: found.page, run: branch.gap_at(if is_after { branch.end } else { branch.start }) }
}

// Follows proxies down to the first or last child, since a node can't go among proxies.
fn gap_inside(edit pages: Pages, parent: Found, is_last: Bool) -> Gap {
  spec store = (old pages).layout()
  spec id = parent.stated_id()
  spec is_sound = store.has_sound_tree() and parent.is_entry(id, store)
  spec index = if is_last {
    document.end_of(store.document(), id) - 1
  } else {
    document.start_of(store.document(), id) + 1
  }

  claim pages.is_unchanged_from(old pages)
  claim if succeeds and pages.is_faithful() and is_sound {
    store.has_gap(result.page, result.run, index)
  }

  proof if is_sound { layout.knows_entry(store, parent.page, parent.at, id) }
  var page = parent.page, content = parent.content
  var run = content.children(parent.at)
  while run.size() > 0 and content.role(run.start) == :proxy {
    invariant pages.is_unchanged_from(old pages)
    invariant if pages.is_faithful() and is_sound {
      content.bytes.value == store.bytes(page) and store.has_family(page, run, is_last, index)
    }

    lower = content.target(if is_last { run.end - fragment.proxy_size } else { run.start })
    content = pages.read(lower)
    proof if pages.is_faithful() and is_sound {
      layout.goes_down(store, page, run, is_last, index, lower)
    }

    page = lower
    run = content.top()
  }

  proof if pages.is_faithful() and is_sound {
    layout.has_gap_at_end(store, page, run, is_last, index)
  }

  Gap { page, run: run.gap_at(if is_last { run.end } else { run.start }) }
}
