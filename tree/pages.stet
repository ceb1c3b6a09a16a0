// The pages that hold fragments. The parts in pages/ keep track of them: a header, two tables that
// say where things are, a list of free pages, and the editions.

import ../device { Address, Area }
import ../storage/archive
import ../storage/editions { Pending }
import ../storage/errors { StorageError }
import ../storage/pager { Options, Page, Pager }
import ./document
import ./fragment { Fragment, Run }
import ./layout { Layout }
import ./outline { Mark, Row, entries_from, times_in }

part pages/free_list
part pages/header
part pages/tables
part pages/versions

pub const root_id = 1
pub const root_page: u32 = 1
pub const no_page: u32 = 0

pub type Pages {
  pager: Pager,
  pub readonly pending: Pending = Pending.new(),

  // Whether there's an archive. It's none until a header has said, and again after a rollback.
  known_has_archive: Bool? = none,
}

spec fn layout_of(pager: Pager) -> Layout { Layout { view: pager.view() } }

pub spec fn Pages.layout(self) -> Layout { layout_of(@pager) }

// Whether the disk has always returned what was written to it.
pub spec fn Pages.is_faithful(self) -> Bool { @pager.is_disk_faithful }

// A disk that's been faithful until now was faithful before.
pub spec fn Pages.follows(self, was: Pages) -> Bool { was.is_faithful() or not @is_faithful() }

// Nothing has been done to the pages since `was`, but to read them.
pub spec fn Pages.is_unchanged_from(self, was: Pages) -> Bool {
  identical(@layout(), was.layout()) and @follows(was)
}

pub fn Pages.open(options: Options) -> Pages {
  Pages { pager: Pager.open(options, is_well_formed, format) }
}

fn format(edit pager: Pager) {
  // A new store is sound, and has only its root. Each change then keeps it sound.
  claim layout_of(pager).is_sound([])
  claim layout_of(pager).document() == document.new_library()

  header = Header {
    next_id: root_id + 1,
    next_page: root_page + 1,
    first_free: no_page,
    has_archive: false,
  }

  pager.put(address_of(0), Frozen.of(header.bytes()))
  pager.put(address_of(root_page), fragment.entry(:node, :collection, root_id, []).bytes)
  pager.put(Address { area: :homes, index: 0 }, table_page([no_page, root_page]))
  pager.put(Address { area: :parents, index: 0 }, table_page([no_page, no_page]))
  proof layout.starts_sound(layout_of(pager))
}

// Whether one page's bytes are laid out as its area's should be.
fn is_well_formed(address: Address, bytes: [u8]) -> Bool {
  if address.area == :editions { return true }  // Their layout is checked as they're used.
  if address.area != :fragments { return bytes.size % 4 == 0 }
  if address.index == 0 {
    header_size <= bytes.size <= header_size + 1
  } else {
    fragment.is_well_formed(bytes)
  }
}

fn address_of(page: u32) -> Address { Address { area: :fragments, index: page } }

pub fn Pages.commit(edit self) {
  if (@pager.has_draft() or @pending.date is not none) and @has_archive() {
    @pending.record(edit @pager)
  }

  @pager.commit()
  @pending = Pending.new()
}

pub fn Pages.roll_back(edit self) {
  @pager.roll_back()
  @pending = Pending.new()
  @known_has_archive = none
}

pub fn Pages.checkpoint(edit self) { @pager.checkpoint() }

// Whether a write has failed, so that the store has to be reopened.
pub fn Pages.is_broken(self) -> Bool { @pager.is_broken }

// Reads all that an amendment could need beside the document's own pages and rows, unless it's a
// revival.
pub fn Pages.check_is_amendable(edit self) {
  @pager.check_labels()
  _ = @parent(root_page)  // Until the first split, no other row is in this page.
  if @has_archive() { editions.check_index(edit @pager) }
}

pub fn Pages.capacity(self) -> Size { @pager.capacity() }

pub fn Pages.read(edit self, page: u32, version: Version = :present) -> Fragment {
  claim if fails and version == :present { Pager.read failed _ }
  claim @is_unchanged_from(old self)
  claim if succeeds and @is_faithful() and version == :present {
    result.bytes.value == @layout().bytes(page)
  }

  fragment.in_page(@load(address_of(page), version))
}

// Puts some branches in place of a run that has the same ids and proxies, so no table has to
// change.
pub fn Pages.rewrite(edit self, page: u32, run: Run, branches: Fragment) {
  spec was = (old self).layout()
  claim @follows(old self)
  claim if succeeds and @is_faithful() {
    layout.is_swap(was, @layout(), page, run, branches.bytes.value)
  }

  @pager.change(address_of(page), (edit bytes) => fragment.splice(edit bytes, run, branches))
  proof if @is_faithful() { layout.leaves_the_rest(was, @layout(), page) }
  proof if @is_faithful() and page != 0 and was.has_free_list() {
    layout.keeps_free_list(was, @layout())
  }
}

// Puts some branches in place of a run, and records that they're now in this page.
pub fn Pages.splice(edit self, page: u32, run: Run, branches: Fragment) {
  spec bytes = (old self).layout().bytes(page)
  claim @follows(old self)
  claim if succeeds and @is_faithful() {
    layout.is_splice((old self).layout(), @layout(), page, run, branches.bytes.value)
  }

  @pager.change(address_of(page), (edit bytes) => fragment.splice(edit bytes, run, branches))
  proof if @is_faithful() { layout.leaves_the_rest((old self).layout(), @layout(), page) }
  prove if @is_faithful() and run.is_in(bytes) and branches.is_whole() {
    outline.is_whole(@layout().bytes(page))
      and @layout().marks(page) == run.before(bytes) + branches.marks() + run.after(bytes)
  }

  @record_arrivals(page, branches)
  proof if @is_faithful()
      and page != 0
      and branches.is_whole()
      and (old self).layout().uses_all(branches.marks()) {
    layout.keeps_free_list((old self).layout(), @layout())
  }
}

// Makes a fragment of some branches. The caller has to give it a proxy.
pub fn Pages.add(edit self, branches: Fragment) -> u32 {
  claim @follows(old self)
  claim if succeeds and @is_faithful() {
    layout.is_addition((old self).layout(), @layout(), result, branches.bytes.value)
  }

  page = @allocate()
  spec allocated = @layout()
  @put_new(address_of(page), branches.bytes)
  proof layout.leaves_the_rest(allocated, @layout(), page)
  prove @layout().bytes(page) == branches.bytes.value
  @record_arrivals(page, branches)
  proof if @is_faithful()
      and branches.is_whole()
      and (old self).layout().uses_all(branches.marks()) {
    layout.keeps_free_list(allocated, @layout())
  }

  page
}
