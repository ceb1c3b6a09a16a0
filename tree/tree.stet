// A document, as fragments in pages. Each change leaves every page within its limits.

import ../device { Device }
import ../storage/errors { StorageError }
import ../storage/log { Log }
import ../storage/pager { Options, Pager }
import ./audit
import ./balance
import ./cut
import ./document
import ./fragment { Fragment, Kind, Role, Run }
import ./layout { Layout }
import ./nodes { Node, NodeId, Place, Refusal, Visit }
import ./outline { Mark, entry_mark }
import ./pages { Pages, root_id, root_page }
import ./scan { scan }

pub type Tree {
  pub pages: Pages,

  // What stopped a change halfway. The draft is then of no use until it's rolled back.
  interruption: StorageError? = none,
}

// An entry, which is only good until the tree next changes.
type Found { page: u32, content: Fragment, at: Int }

spec fn Found.is_entry(self, id: Int, store: Layout) -> Bool {
  store.has_entry(@page, @at, id) and @content.bytes.value == store.bytes(@page)
}

spec fn Found.stated_id(self) -> Int {
  if outline.mark_at(@content.bytes.value, @at).row() is some(:id(id)) { id } else { 0 }
}

// A place between siblings, which is only good until the tree next changes.
type Gap { page: u32, run: Run }

spec fn Gap.index_in(self, store: Layout) -> Int {
  store.index_after(@page, @run.before(store.bytes(@page)))
}

spec fn Gap.is_in(self, store: Layout) -> Bool { store.has_gap(@page, @run, @index_in(store)) }

pub fn Tree.open(options: Options) -> Tree { Tree { pages: Pages.open(options) } }

pub fn Tree.commit(edit self) {
  claim Log.append.calls.size <= 1
  claim if succeeds { Pager.commit returned _ }
  claim if old @interruption is not none { fails and Pager.commit never called }

  // What's now committed is the amended document. After a failure, it's what it was.
  spec was = (old @pages).layout()
  claim if succeeds and was.is_sound([]) {
    @pages.layout().keeps_document_of(was, [])
      and @pages.layout().committed().keeps_document_of(was, [])
  }

  claim if fails { @pages.layout().committed().has_pages_of(was.committed()) }

  if @interruption is some(failure) { fail failure }
  @pages.pager.commit()
  proof if was.is_sound([]) { layout.goes_by_pages(was, @pages.layout()) }
}

pub fn Tree.roll_back(edit self) {
  claim identical(@pages.layout(), (old @pages).layout().committed())

  @pages.pager.roll_back()
  @interruption = none
}

// Nothing has been committed, or written to the disk.
spec fn is_only_drafting() -> Bool { Pager.commit never called and Device.write never called }

// Either the draft is as it was, or it can't be committed.
spec fn Tree.is_safe_after_failure(self, was: Tree) -> Bool {
  @pages.is_unchanged_from(was.pages) or @interruption is not none
}

// A page couldn't be read, or there are none left, or something had already gone wrong.
spec fn Tree.has_cause_for(self, failure: StorageError) -> Bool {
  Pager.read failed _ or failure == :full or @pages.pager.is_broken or @interruption is not none
}

// Runs the part of a change that edits pages, in case the caller catches its failure and carries
// on.
fn Tree.change<T>(edit self, work: fn(edit Pages) -> T fails StorageError) -> T {
  work(edit @pages) catch e {
    @interruption = e
    fail e
  }
}

fn find_entry(edit pages: Pages, id: Int) -> Found? {
  spec store = (old pages).layout()
  claim pages.is_unchanged_from(old pages)
  claim if succeeds and pages.is_faithful() and store.has_sound_tree() {
    if document.has_id(store.document(), id) {
      result is some(found) and found.is_entry(id, store)
    } else {
      result is none or not store.is_sound([])
    }
  }

  proof if store.has_sound_tree() { layout.knows_id(store, id) }
  page = try pages.home(id)
  content = pages.read(page)
  at = content.find_id(id) else panic("an id's home has its entry")
  Found { page, content, at }
}

fn find_known(edit pages: Pages, id: Int) -> Found {
  find_entry(edit pages, id) else panic("this entry is known to be in the tree")
}

fn Tree.check_is_usable(self) {
  if @pages.pager.is_broken { fail StorageError.needs_reopening }
  if @interruption is some(failure) { fail failure }
}

fn Tree.find(edit self, id: NodeId) -> Found {
  spec store = (old @pages).layout()
  claim @pages.is_unchanged_from(old @pages)
  claim if @pages.is_faithful() and store.is_sound([]) {
    fails StorageError
      or if document.has_node(store.document(), id) {
        succeeds and result.is_entry(Int(id), store)
      } else {
        fails Refusal.no_such_node(id)
      }
  }

  @check_is_usable()
  found = find_entry(edit @pages, Int(id)) else fail Refusal.no_such_node(id)
  proof if @pages.is_faithful() and store.is_sound([]) {
    layout.knows_entry(store, found.page, found.at, Int(id))
  }

  if not found.role().is_node { fail Refusal.no_such_node(id) }
  found
}

// Finds the node that a place is named by.
fn Tree.find_anchor(edit self, place: Place) -> Found {
  spec store = (old @pages).layout()
  claim @pages.is_unchanged_from(old @pages)
  claim if @pages.is_faithful() and store.is_sound([]) {
    fails StorageError
      or if document.refusal_of_place(store.document(), place) is some(refusal) {
        fails Refusal(given) and given == refusal
      } else {
        succeeds and result.is_entry(Int(document.anchor_of(place)), store)
      }
  }

  match place {
    :first_in(id) | :last_in(id) => @find(id)
    :before(id) | :after(id) => {
      found = @find(id)
      if Int(id) == root_id { fail Refusal.beside_root }
      found
    }
  }
}

fn Found.id(self) -> Int { @content.id(@at) }

fn Found.role(self) -> Role { @content.role(@at) }

fn Found.branch(self) -> Run { @content.branch(@at) }

fn gap_for(edit pages: Pages, place: Place, anchor: Found) -> Gap {
  spec store = (old pages).layout()
  spec id = Int(document.anchor_of(place))
  spec is_sound = store.has_sound_tree()
    and anchor.is_entry(id, store)
    and document.has_text_for(store.document(), place)
  claim pages.is_unchanged_from(old pages)
  claim if succeeds and pages.is_faithful() and is_sound {
    store.has_gap(result.page, result.run, document.index_of(store.document(), place))
  }

  proof if is_sound {
    layout.knows_entry(store, anchor.page, anchor.at, id)
    layout.knows_id(store, id)
  }

  match place {
    :before(_) => gap_beside(anchor, is_after: false)
    :after(_) => gap_beside(anchor, is_after: true)
    :first_in(node) if anchor.role() == :long_node => {
      text = find_known(edit pages, text_id(Int(node)))
      gap_beside(text, is_after: true)
    }
    :first_in(_) => gap_inside(edit pages, anchor, is_last: false)
    :last_in(_) => gap_inside(edit pages, anchor, is_last: true)
  }
}

fn gap_beside(found: Found, is_after: Bool) -> Gap {
  spec id = found.stated_id()
  claim every store: Layout {
    if store.has_sound_tree() and found.is_entry(id, store) {
      whole = store.document()
      store.has_gap(
        result.page,
        result.run,
        if is_after { document.end_of(whole, id) } else { document.start_of(whole, id) },
      )
    }
  }

  branch = found.branch()
  prove every store: Layout {
    if store.has_sound_tree() and found.is_entry(id, store) {
      store.has_gaps_beside(found.page, branch, id)
    }
  } by {
    layout.finds_gaps_beside(store, found.page, branch, id)
  }

  Gap { page: found.page, run: branch.gap_at(if is_after { branch.end } else { branch.start }) }
}

// Follows proxies down to the first or last child, since a node can't go among proxies.
fn gap_inside(edit pages: Pages, parent: Found, is_last: Bool) -> Gap {
  spec store = (old pages).layout()
  spec id = parent.stated_id()
  spec is_sound = store.has_sound_tree() and parent.is_entry(id, store)
  spec index = if is_last {
    document.end_of(store.document(), id) - 1
  } else {
    document.start_of(store.document(), id) + 1
  }

  claim pages.is_unchanged_from(old pages)
  claim if succeeds and pages.is_faithful() and is_sound {
    store.has_gap(result.page, result.run, index)
  }

  proof if is_sound { layout.knows_entry(store, parent.page, parent.at, id) }
  var page = parent.page, content = parent.content
  var run = content.children(parent.at)
  while run.size() > 0 and content.role(run.start) == :proxy {
    invariant pages.is_unchanged_from(old pages)
    invariant if pages.is_faithful() and is_sound {
      content.bytes.value == store.bytes(page) and store.has_family(page, run, is_last, index)
    }

    lower = content.target(if is_last { run.end - fragment.proxy_size } else { run.start })
    content = pages.read(lower)
    proof if pages.is_faithful() and is_sound {
      layout.goes_down(store, page, run, is_last, index, lower)
    }

    page = lower
    run = content.top()
  }

  proof if pages.is_faithful() and is_sound {
    layout.has_gap_at_end(store, page, run, is_last, index)
  }

  Gap { page, run: run.gap_at(if is_last { run.end } else { run.start }) }
}

fn attach(edit pages: Pages, gap: Gap, branch: Fragment) {
  spec was = (old pages).layout()
  spec index = gap.index_in(was)
  spec is_sound = was.is_sound(branch.marks())
    and gap.is_in(was)
    and branch.is_whole()
    and layout.fits_a_gap(branch.marks())
  claim pages.follows(old pages)
  claim if succeeds and pages.is_faithful() and is_sound {
    pages.layout().is_sound([])
      and pages.layout().next_id() == was.next_id()
      and pages.layout().document()
        == document.inserted(was.document(), index, was.expanded(branch.marks()))
  }

  is_appending = gap.run.end == pages.read(gap.page).size()
  pages.splice(gap.page, gap.run, branch)
  proof if pages.is_faithful() and is_sound {
    layout.attaches(was, pages.layout(), gap.page, gap.run, index, branch.bytes.value)
  }

  balance.settle(edit pages, gap.page, proof_only([]), is_appending)
}

// Takes out an entry with its descendants in the same page, and returns them.
fn detach(edit pages: Pages, found: Found) -> Fragment {
  spec was = (old pages).layout()
  spec id = found.stated_id()
  spec is_sound = was.is_sound([]) and found.is_entry(id, was)
  claim pages.follows(old pages)
  claim if succeeds and pages.is_faithful() and is_sound {
    pages.layout().is_sound(result.marks())
      and result.is_whole()
      and layout.fits_a_gap(result.marks())
      and pages.layout().document() == document.without_branch(was.document(), id)
      and pages.layout().next_id() == was.next_id()
      and pages.layout().expanded(result.marks()) == document.branch_of(was.document(), id)
  }

  run = found.branch()
  branch = found.content.slice(run)
  pages.splice(found.page, run, fragment.empty())
  proof if pages.is_faithful() and is_sound {
    outline.surrounds(found.content.bytes.value, run.owner_offset(), run.start, run.end)
    layout.detaches(was, pages.layout(), found.page, run, id)
  }

  balance.settle(edit pages, found.page, proof_only(branch.marks()))
  branch
}

pub fn Tree.insert(edit self, place: Place, kind: Kind, text: Str) -> NodeId {
  claim is_only_drafting()
  claim if fails { @is_safe_after_failure(old self) }
  claim if fails StorageError(failure) { (old self).has_cause_for(failure) }

  spec was = (old @pages).layout()
  claim if @pages.is_faithful() and was.is_sound([]) {
    fails StorageError
      or if document.refusal_of_place(was.document(), place) is some(refusal) {
        fails Refusal(given) and given == refusal and @pages.is_unchanged_from(old @pages)
      } else {
        succeeds
      }
  }

  // A node with a new id is at that place, all else is as it was, and each node has one place.
  claim if succeeds
      and @pages.is_faithful()
      and was.is_sound([])
      and document.has_text_for(was.document(), place) {
    node = document.new_node(Int(result), kind, text.bytes, text_limit(old @pages))
    @pages.layout().is_sound([])
      and Int(result) == was.next_id() < @pages.layout().next_id()
      and not document.has_id(was.document(), Int(result))
      and @pages.layout().document()
        == document.inserted(was.document(), document.index_of(was.document(), place), node)
  }

  anchor = @find_anchor(place)
  gap = gap_for(edit @pages, place, anchor)
  proof if was.is_sound([]) and was.next_id() <= Int.max_value() {
    layout.knows_id(was, was.next_id())
  }

  NodeId(@change((edit pages) => {
    if text.size <= text_limit(pages) {
      add_entry(edit pages, gap, :node, kind, text)
    } else {
      add_long_node(edit pages, gap, kind, text)
    }
  }))
}

// Returns the entry's id, or 0 if its role has none.
fn add_entry(edit pages: Pages, gap: Gap, role: Role, kind: Kind, text: [u8]) -> Int {
  spec was = (old pages).layout()
  spec is_sound = was.is_sound([]) and gap.is_in(was)
  claim pages.follows(old pages)
  claim if succeeds and pages.is_faithful() and is_sound {
    entry = [entry_mark(u8(Int(role)), u8(Int(kind)), result, text), Mark.close]
    pages.layout().is_sound([])
      and result == (if role.has_id { was.next_id() } else { 0 })
      and pages.layout().next_id() == was.next_id() + (if role.has_id { 1 } else { 0 })
      and pages.layout().document() == document.inserted(was.document(), gap.index_in(was), entry)
  }

  id = if role.has_id { pages.new_id() } else { 0 }
  entry = fragment.entry(role, kind, id, text)
  proof if pages.is_faithful() and is_sound {
    layout.makes_entry(was, pages.layout(), entry.marks()[0])
    layout.keeps_gap(was, pages.layout(), gap.page, gap.run, gap.index_in(was))
  }

  attach(edit pages, gap, entry)
  id
}

fn add_long_node(edit pages: Pages, gap: Gap, kind: Kind, text: [u8]) -> Int {
  require text.size > text_limit(pages)

  spec was = (old pages).layout()
  spec is_sound =
    was.is_sound([]) and gap.is_in(was) and 0 <= gap.index_in(was) <= was.document().size
  claim pages.follows(old pages)
  claim if succeeds and pages.is_faithful() and is_sound {
    node = document.new_node(result, kind, text, text_limit(old pages))
    pages.layout().is_sound([])
      and result == was.next_id() < pages.layout().next_id()
      and pages.layout().document() == document.inserted(was.document(), gap.index_in(was), node)
  }

  limit = text_limit(pages)
  id = add_entry(edit pages, gap, :long_node, kind, [])
  spec at = gap.index_in(was).clamp(0, was.document().size)
  spec before = was.document()[..at]
  spec after = was.document()[at..]
  spec node = entry_mark(2, u8(Int(kind)), id, [])
  spec holder = entry_mark(3, u8(Int(kind)), id + 1, [])
  holder_id = text_id(id)
  proof if pages.is_faithful() and is_sound {
    layout.knows_id(was, id)
    layout.knows_id(was, holder_id)
    prove was.document() == before + after
    prove not document.has_id(before, holder_id) and not document.has_id(before + [node], holder_id)
    document.appends(before, node, [], after, id, holder)
  }

  append_child(edit pages, id, :text, kind, [])
  spec var done: [Mark] = []
  var start = 0
  while start < text.size {
    invariant pages.follows(old pages) and 0 <= start <= text.size
    invariant done + document.pieces(kind, text[start..], limit)
      == document.pieces(kind, text, limit)
    invariant if pages.is_faithful() and is_sound {
      pages.layout().is_sound([])
        and id < pages.layout().next_id()
        and document.is_balanced(done)
        and not document.has_id(before + [node], holder_id)
        and pages.layout().document()
          == before + [node] + [holder] + done + [Mark.close] + ([Mark.close] + after)
    }

    piece = text[start..].first_items(limit)
    spec mark = entry_mark(4, u8(Int(kind)), 0, piece)
    proof if pages.is_faithful() and is_sound {
      document.appends(before + [node], holder, done, [Mark.close] + after, holder_id, mark)
    }

    append_child(edit pages, holder_id, :piece, kind, piece)
    spec done = done + [mark, Mark.close]
    start += piece.size
  }

  id
}

// The most text that one entry can hold.
fn text_limit(pages: Pages) -> Int { cut.minimum_size(pages.capacity()) - fragment.header_size }

// The id of the entry that a long node's pieces are in.
fn text_id(long_node: Int) -> Int { long_node + 1 }

fn append_child(edit pages: Pages, parent: Int, role: Role, kind: Kind, text: [u8]) {
  spec was = (old pages).layout()
  claim pages.follows(old pages)
  claim if succeeds
      and pages.is_faithful()
      and was.is_sound([])
      and document.has_id(was.document(), parent) {
    entry = [
      entry_mark(u8(Int(role)), u8(Int(kind)), if role.has_id { was.next_id() } else { 0 }, text),
      Mark.close,
    ]
    pages.layout().is_sound([])
      and pages.layout().next_id() >= was.next_id()
      and pages.layout().document()
        == document.inserted(was.document(), document.end_of(was.document(), parent) - 1, entry)
  }

  gap = gap_inside(edit pages, find_known(edit pages, parent), is_last: true)
  _ = add_entry(edit pages, gap, role, kind, text)
}

fn long_text(edit pages: Pages, id: Int) -> Text {
  var text = List<u8>()
  found = find_known(edit pages, text_id(id))
  scan(edit pages, found.content, found.branch(), (edit _, content, at, _) => {
    if content.role(at) == :piece { text.extend(content.text(at)) }
    true
  })

  text.into_text() else panic("text is stored as it was given")
}

// Only the part of the branch that's in its top node's page is moved. The rest follows its proxies.
pub fn Tree.move(edit self, id: NodeId, place: Place) {
  claim is_only_drafting()
  claim if fails { @is_safe_after_failure(old self) }
  claim if fails StorageError(failure) { (old self).has_cause_for(failure) }

  // A move that's refused has changed no page.
  claim if fails Refusal {
    Pager.change never called and Pager.put never called and Pager.discard never called
  }

  // It's refused just when the document says that it should be, and for that reason.
  spec was = (old @pages).layout()
  claim if @pages.is_faithful() and was.is_sound([]) {
    fails StorageError
      or if document.refusal_of_move(was.document(), id, place) is some(refusal) {
        fails Refusal(given) and given == refusal
      } else {
        succeeds
      }
  }

  // The branch is now at that place, all else is as it was, and each node still has one place.
  claim if succeeds
      and @pages.is_faithful()
      and was.is_sound([])
      and document.has_text_for(document.without_branch(was.document(), Int(id)), place) {
    @pages.layout().is_sound([])
      and @pages.layout().document() == document.moved(was.document(), id, place)
  }

  found = @find(id)
  if Int(id) == root_id { fail Refusal.root_is_fixed }
  anchor = @find_anchor(place)
  if place == :before(id) or place == :after(id) { return }
  if is_within(edit @pages, anchor, found) { fail Refusal.inside_itself(id) }

  anchor_id = anchor.id()
  proof document.parts_with_branch(was.document(), Int(id), anchor_id)
  @change((edit pages) => relocate(edit pages, found, anchor_id, place))
}

fn relocate(edit pages: Pages, found: Found, anchor_id: Int, place: Place) {
  spec was = (old pages).layout()
  spec id = found.stated_id()
  spec rest = document.without_branch(was.document(), id)
  claim pages.follows(old pages)
  claim if succeeds
      and pages.is_faithful()
      and was.is_sound([])
      and found.is_entry(id, was)
      and anchor_id == Int(document.anchor_of(place))
      and document.has_id(rest, anchor_id)
      and document.has_text_for(rest, place) {
    pages.layout().is_sound([])
      and pages.layout().document() == document.inserted(
        rest,
        document.index_of(rest, place),
        document.branch_of(was.document(), id),
      )
  }

  branch = detach(edit pages, found)

  // A rejoin may have moved the anchor.
  settled = find_known(edit pages, anchor_id)
  attach(edit pages, gap_for(edit pages, place, settled), branch)
}

// Whether `inner` is `outer` or one of its descendants. It climbs by the table of parents, so it
// reads none of the fragments in between.
fn is_within(edit pages: Pages, inner: Found, outer: Found) -> Bool {
  spec store = (old pages).layout()
  spec inner_id = inner.stated_id()
  spec outer_id = outer.stated_id()
  spec is_sound =
    store.is_sound([]) and inner.is_entry(inner_id, store) and outer.is_entry(outer_id, store)
  claim pages.is_unchanged_from(old pages)
  claim if succeeds and pages.is_faithful() and is_sound {
    result == document.has_id(document.branch_of(store.document(), outer_id), inner_id)
  }

  branch = outer.branch()
  proof if is_sound {
    layout.knows_entry(store, inner.page, inner.at, inner_id)
    layout.is_in_branch(store, outer.page, branch, outer_id, inner_id)
    layout.climbs(store, :id(inner_id), outer.page, branch)
    if inner.page == outer.page {
      layout.lies_in(store, :id(inner_id), outer.page, branch, inner.at)
    }
  }

  if inner.page == outer.page { return branch.start <= inner.at < branch.end }

  var page = inner.page
  while page != root_page {
    invariant pages.is_unchanged_from(old pages)
    invariant if pages.is_faithful() and is_sound {
      store.has(:page(page))
        and store.is_under(:page(page), outer.page, branch)
          == store.is_under(:id(inner_id), outer.page, branch)
    }

    parent = pages.parent(page)
    proof if pages.is_faithful() and is_sound {
      layout.climbs(store, :page(page), outer.page, branch)
    }

    if parent == outer.page {
      (_, at) = pages.find_proxy(page)
      proof if pages.is_faithful() and is_sound {
        layout.lies_in(store, :page(page), outer.page, branch, at)
      }

      return branch.start <= at < branch.end
    }

    page = parent
  }

  false
}

pub fn Tree.repeal(edit self, id: NodeId) {
  claim is_only_drafting()
  claim if fails { @is_safe_after_failure(old self) }
  claim if fails StorageError(failure) { (old self).has_cause_for(failure) }

  spec was = (old @pages).layout()
  claim if @pages.is_faithful() and was.is_sound([]) {
    fails StorageError
      or if document.refusal_of_repeal(was.document(), id) is some(refusal) {
        fails Refusal(given) and given == refusal and @pages.is_unchanged_from(old @pages)
      } else {
        succeeds
      }
  }

  // The branch has gone, with its ids and pages, and all else is as it was.
  claim if succeeds and @pages.is_faithful() and was.is_sound([]) {
    @pages.layout().is_sound([])
      and @pages.layout().next_id() == was.next_id()
      and @pages.layout().document() == document.without_branch(was.document(), Int(id))
  }

  found = @find(id)
  if Int(id) == root_id { fail Refusal.root_is_fixed }
  @change((edit pages) => {
    branch = detach(edit pages, found)
    forget_branch(edit pages, branch)
  })
}

// Gives up the ids in a branch that has been detached, and the pages below it.
fn forget_branch(edit pages: Pages, branch: Fragment) {
  spec was = (old pages).layout()
  spec is_sound = was.is_sound(branch.marks()) and branch.is_whole()
  claim pages.follows(old pages)
  claim if succeeds and pages.is_faithful() and is_sound {
    pages.layout().keeps_document_of(was, [])
  }

  // The last page to be freed is the first to be reused, so they're freed from the end.
  var lower_pages = List<u32>()
  forget_entries(edit pages, branch, edit lower_pages)
  while lower_pages.pop() is some(page) {
    invariant pages.follows(old pages)
    invariant if pages.is_faithful() and is_sound {
      pages.layout().keeps_document_of(was, layout.proxies(lower_pages))
    }

    spec before = pages.layout()
    content = pages.read(page)
    pages.free(page)
    proof if pages.is_faithful() and is_sound {
      layout.frees_loose_page(before, pages.layout(), layout.proxies(lower_pages), page)
    }

    forget_entries(edit pages, content, edit lower_pages)
  }
}

// Gives up the ids in one fragment, and lists the pages that it has proxies for.
fn forget_entries(edit pages: Pages, content: Fragment, edit lower_pages: List<u32>) {
  spec was = (old pages).layout()
  spec bytes = content.bytes.value
  spec is_sound =
    was.is_sound(layout.proxies(old lower_pages) + content.marks()) and content.is_whole()
  claim pages.follows(old pages)
  claim if succeeds and pages.is_faithful() and is_sound {
    pages.layout().keeps_document_of(was, layout.proxies(lower_pages))
  }

  proof if is_sound {
    outline.lists_in_order(bytes, 0, bytes.size)
    layout.drops_closes(was, layout.proxies(lower_pages), content.marks())
  }

  var at = 0
  while at < content.size() {
    invariant if is_sound { at == bytes.size or content.has_entry(at) }
    invariant if pages.is_faithful() and is_sound {
      pages.layout()
        .keeps_document_of(was, layout.proxies(lower_pages) + outline.entries_from(bytes, at))
    }

    spec before = pages.layout()
    spec earlier = layout.proxies(lower_pages)
    proof if is_sound { outline.steps(bytes, at) }
    role = content.role(at)
    if role.has_id { pages.forget_id(content.id(at)) }
    if role == :proxy { lower_pages.push(content.target(at)) }
    next = content.entry_end(at)
    prove if is_sound {
      outline.entries_from(bytes, at)
        == [outline.mark_at(bytes, at)] + outline.entries_from(bytes, next)
    }

    proof if pages.is_faithful() and is_sound and role != :proxy {
      layout.forgets(
        before,
        pages.layout(),
        earlier,
        outline.mark_at(bytes, at),
        outline.entries_from(bytes, next),
      )
    }

    at = next
  }
}

pub fn Tree.walk<E>(edit self, id: NodeId, max_depth: Int, visit: fn(Visit) fails E)
    fails E | Refusal | StorageError {
  found = @find(id)
  scan(edit @pages, found.content, found.branch(), (edit pages, content, at, depth) => {
    role = content.role(at)
    if not role.is_node { return role == :proxy }

    number = content.id(at)
    kind = content.kind(at)
    if role == :long_node {
      text = long_text(edit pages, number)
      visit(Visit { id: NodeId(number), kind, text, depth })
    } else {
      text = content.text(at).utf8() else panic("text is stored as it was given")
      visit(Visit { id: NodeId(number), kind, text, depth })
    }

    depth < max_depth
  })
}

pub fn Tree.node(edit self, id: NodeId) -> Node { @nodes_at_depth(id, 0)[0] }

pub fn Tree.children(edit self, id: NodeId) -> List<Node> { @nodes_at_depth(id, 1) }

fn Tree.nodes_at_depth(edit self, id: NodeId, depth: Int) -> List<Node> {
  var nodes = List<Node>()
  @walk(id, depth, node => {
    if node.depth == depth {
      nodes.push(Node { id: node.id, kind: node.kind, text: node.text })
    }
  })

  nodes
}

pub fn Tree.parent(edit self, id: NodeId) -> NodeId? {
  var found = @find(id)
  loop {
    if found.branch().owner is some(owner) { return NodeId(found.content.id(owner)) }

    if found.page == root_page { return none }
    (page, at) = @pages.find_proxy(found.page)
    found = Found { page, content: @pages.read(page), at }
  }
}

pub fn Tree.audit(edit self) -> audit.Census {
  @check_is_usable()
  audit.audit(edit @pages)
}
