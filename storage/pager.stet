// Pages of bytes that are changed in groups, each of which is committed whole or not at all.
//
// A page's latest bytes are in the first of these that has it:
// - the draft, which has the changes that aren't committed yet
// - the logged pages, which are committed, but only in the log
// - the cache
// - the page's own block, which is only written by a checkpoint

import cursor
import lru { Lru }
import ../device { Address, BlockSize, Device, DiskId }
import ./block { Disk, was_read_from }
import ./errors { StorageError }
import ./log { Log }
import ./patch
import ./replay { overlaid, rebuilt, replayed }

pub data Options {
  // How many unchanged pages to keep in memory.
  cache_pages: Int where it >= 1 = 4096,

  // A checkpoint empties the log once it has this many blocks.
  log_blocks: Int where it >= 1 = 1024,
}

pub type Page = Frozen<List<u8>>

pub type Pager {
  disk_id: DiskId,
  block_size: BlockSize,
  log_limit: Int,
  is_well_formed: fn(Address, [u8]) -> Bool,
  log: Log,
  draft: Map<Address, Page> = Map(),
  logged: Map<Address, Page>,
  cache: Lru<Address, Page>,

  // After a write fails, only recovery can tell what's on the disk.
  pub readonly is_broken: Bool = false,

  // What each page's own block should hold, and whether every block that's been read did. Opening
  // can't know the first, but claims are proved for any value of it, and so for the true one.
  stored: ProofOnly<replay.Pages> = proof_only(replay.Pages()),
  pub readonly is_disk_faithful: ProofOnly<Bool> = proof_only(true),
}
  // The cache is never stale.
  claim lru.is_well_formed(@cache)
  claim if @is_disk_faithful { agrees(@cache, @stored) }
  // Only a commit changes what's committed.
  claim every pub method except [commit] {
    every address: Address {
      @view().committed(address) == (old self).view().committed(address)
    }
  }
  claim every pub method {
    if (old self).can_be_rebuilt() { @is_broken or @can_be_rebuilt() }
  }
  // It only makes requests of the disk that it opened.
  claim every pub method { @disk_id == old @disk_id }
  claim every pub method {
    before Device.read(_) { is_on_disk(old @disk_id) }
  }
  claim every pub method {
    before Device.write(_, _) { is_on_disk(old @disk_id) }
  }
  claim every pub method {
    before Device.sync() { is_on_disk(old @disk_id) }
  }
  // Refusing another disk can only affect the cache, so it can carry on under its own.
  claim every pub method except [put, discard, roll_back] {
    if fails StorageError.wrong_disk {
      not is_on_disk(@disk_id) and identical(self, Pager { ..old self, cache: @cache })
    }
  }
  // No page is written in place until rot in its record would be noticed.
  claim every pub method except [read, read_committed, change, put, discard, roll_back] {
    before block.store(address) { address.area is :log | :watermark or has_synced_watermark() }
  }
  claim every pub method except [read, read_committed, change, put, discard, roll_back] {
    before Log.write_watermark(_) { Log.is_watermarked returned false }
  }

// A watermark that covers the log has been found or written, and then synced.
spec fn has_synced_watermark() -> Bool {
  (Log.is_watermarked returned true or Log.write_watermark returned _)
    and (after Log.is_watermarked(_) returned _ { Device.sync returned _ })
    and after Log.write_watermark(_) returned _ { Device.sync returned _ }
}

// The surrounding disk has said that it's this one.
spec fn is_on_disk(id: DiskId) -> Bool { last Device.id returned id }

spec fn agrees(cache: Lru<Address, Page>, stored: replay.Pages) -> Bool {
  every address: Address {
    if lru.value_of(cache, address) is some(page) { stored.get(address) == page }
  }
}

// Nothing has been done to it since `was`, but to read pages.
pub spec fn Pager.is_unchanged_from(self, was: Pager) -> Bool {
  identical(@view(), was.view()) and (was.is_disk_faithful or not @is_disk_faithful)
}

// All of a pager's pages, as claims see them.
pub spec data View {
  draft: replay.Pages,
  logged: replay.Pages,
  stored: replay.Pages,
  capacity: Int,
}

pub spec fn Pager.view(self) -> View {
  View {
    draft: SpecMap.of(@draft),
    logged: SpecMap.of(@logged),
    stored: @stored,
    capacity: @block_size - block.header_size,
  }
}

// A page's latest bytes.
pub spec fn View.page(self, address: Address) -> [u8] {
  if @draft.get(address) is some(page) { page.value } else { @committed(address) }
}

pub spec fn View.committed(self, address: Address) -> [u8] {
  if @logged.get(address) is some(page) { return page.value }
  if @stored.get(address) is some(page) { page.value } else { [] }
}

// Recovers what was committed. On a new disk, `format` has to put the first pages, and one of those
// has to be the fragment area's page 0. A page from the disk counts as damaged unless it
// `is_well_formed`.
pub fn Pager.open(
  options: Options,
  take is_well_formed: fn(Address, [u8]) -> Bool,
  format: fn(edit Pager) fails StorageError,
) -> Pager {
  // Nothing is written until the labels have passed, which they don't with the wrong block size.
  claim before Device.write(_, _) { Log.open returned _ }

  // What was recovered is in its own blocks before the log is emptied.
  claim before Log.start_epoch(_) {
    any recover() returned found {
      found.0.epoch == 0 or every address, page in found.1 {
        block.store(address, found.0.epoch, page.value) returned _
      }
    }
  }

  claim before block.store(address) { address.area is :log | :watermark or has_synced_watermark() }
  claim before Log.write_watermark(_) { Log.is_watermarked returned false }
  claim if succeeds { result.can_be_rebuilt() and is_on_disk(result.disk_id) }

  // It passes the epoch that it found, and the next one, which an unreadable label may have named.
  claim if succeeds {
    any recover() returned found { result.log.epoch == found.0.epoch + 2 }
  }

  (log, logged) = recover()
  for address, page in logged {
    if not is_well_formed(address, page.value) { fail StorageError.damaged(address) }
  }

  var pager = Pager {
    disk_id: Device.id(),
    block_size: Device.block_size(),
    log_limit: options.log_blocks,
    is_well_formed,
    log,
    logged,
    cache: Lru.new(max_entries: options.cache_pages, max_weight: 0),
  }

  if pager.log.epoch == 0 {
    // Formatting would destroy a store that has only lost its log.
    if block.load(Address { area: :fragments, index: 0 }) is :intact(found) and found.epoch > 0 {
      fail StorageError.damaged(Address { area: :log, index: 0 })
    }

    format(edit pager)
    swap(edit pager.draft, edit pager.logged)
  }

  pager.empty_log()

  // With a second epoch both labels are new, so every earlier store is shut out by either of them.
  pager.log.start_epoch()
  pager
}

// Returns the log, and the pages that are in it.
fn recover() -> (Log, Map<Address, Page>) {
  // It reads every whole record that's on the disk, and replays each of them in order.
  claim every disk: Disk {
    if succeeds and was_read_from(disk) {
      result.0.is_on(disk)
        and result.0.next_record_on(disk) is none
        and result.0.reaches_watermark_on(disk)
    }
  }

  claim if succeeds and rebuilt(result.0.records) is some(pages) {
    identical(SpecMap.of(result.1), pages)
  }

  var log = Log.open(), logged = Map<Address, Page>()
  while log.read_record() is some(record) {
    invariant every disk: Disk {
      if was_read_from(disk) { log.is_on(disk) }
    }

    apply_record(record, edit logged)
  }

  (log, logged)
}

// A page's first patch in each epoch is from nothing, so this never needs the page's own block,
// which a checkpoint may have torn.
fn apply_record(record: [u8], edit pages: Map<Address, Page>) {
  spec goal = replayed(SpecMap.of(old pages), record)
  claim if goal is some(after) { succeeds and identical(SpecMap.of(pages), after) }

  damaged = StorageError.damaged(Address { area: :log, index: 0 })
  var input = cursor.new(record)
  while not input.is_at_end() {
    invariant if goal is not none { identical(replayed(SpecMap.of(pages), input.rest), goal) }

    spec rest = input.rest
    spec was = SpecMap.of(pages)
    (address, change) = patch.read(edit input) else fail damaged
    before = pages.get(address) else Frozen.of(List<u8>())
    if not change.fits(before.value) { fail damaged }
    pages[address] = Frozen.of(change.apply(before.value))
    prove if goal is not none { replay.first_change(rest) == change.for_page(address) }
    prove if goal is not none { input.rest == rest[change.for_page(address).bytes().size..] }
    prove identical(replay.changed(was, change.for_page(address)), some(SpecMap.of(pages)))
  }
}

// Replaying the log's records would give just the logged pages.
spec fn Pager.can_be_rebuilt(self) -> Bool {
  identical(rebuilt(@log.records), some(SpecMap.of(@logged)))
}

// The most bytes that a page can have when it's committed. In the draft it may have more.
pub fn Pager.capacity(self) -> Int { @block_size - block.header_size }

// Each call goes to whichever `Device` surrounds it, which may not be the one that was opened.
fn Pager.check_is_own_disk(self) {
  claim succeeds == is_on_disk(@disk_id)

  if Device.id() != @disk_id { fail StorageError.wrong_disk }
}

pub fn Pager.read(edit self, address: Address) -> Page {
  claim if succeeds and @is_disk_faithful { result.value == @view().page(address) }
  claim identical(@view(), (old self).view())
  claim if @is_disk_faithful { old @is_disk_faithful }

  // The disk only counts as unfaithful if this page's own block is wrong.
  claim every disk: Disk {
    if old @is_disk_faithful
        and was_read_from(disk)
        and block.found_on(disk, address) is :intact(found)
        and @stored.get(address) is some(page)
        and found.payload == page.value {
      @is_disk_faithful
    }
  }

  if @draft.get(address) is some(page) { return page }
  @read_committed(address)
}

// Reads a page as it was at the last commit, whatever is in the draft.
pub fn Pager.read_committed(edit self, address: Address) -> Page {
  claim if succeeds and @is_disk_faithful { result.value == @view().committed(address) }
  claim identical(@view(), (old self).view())
  claim if @is_disk_faithful { old @is_disk_faithful }

  if @logged.get(address) is some(page) { return page }
  if @cache.get(address) is some(page) { return page }

  @check_is_own_disk()
  :intact(found) = take block.load(address) else fail StorageError.damaged(address)
  if found.epoch > @log.epoch { fail StorageError.superseded }
  if not @is_well_formed(address, found.payload) { fail StorageError.damaged(address) }
  page = Frozen.of(take found.payload)
  @is_disk_faithful = proof_only(@is_disk_faithful and @stored.get(address) == page)
  _ = @cache.put(address, page, weight: 0)
  page
}

// Reads the log's labels, which every commit relies on.
pub fn Pager.check_labels(self) {
  @check_is_own_disk()
  @log.check_labels()
}

// The pages that a commit would write.
pub fn Pager.drafted(self) -> List<Address> { @draft.keys() }

pub fn Pager.is_drafted(self, address: Address) -> Bool { @draft.has(address) }

pub fn Pager.has_draft(self) -> Bool { not @draft.is_empty() }

// Changes a page in the draft. Whoever has read it keeps the bytes that they read.
pub fn Pager.change(edit self, address: Address, change: fn(edit List<u8>)) {
  at = @draft.position(address) else {
    var bytes = List<u8>()
    bytes.reserve_exact(@block_size)
    bytes.extend(@read(address).value)
    @draft.position_or_insert(address, Frozen.of(bytes))
  }

  @draft.value_at(at).edit_value(change)
}

// Replaces a page, or makes a new one, without reading it.
pub fn Pager.put(edit self, address: Address, take page: Page) { @draft[address] = page }

// Drops the draft's changes to a page that won't be read again before it's put.
pub fn Pager.discard(edit self, address: Address) { @draft.swap_remove(address) }

pub fn Pager.roll_back(edit self) {
  claim @draft.is_empty() and identical(@logged, old @logged)
  claim every address: Address {
    @view().page(address) == (old self).view().committed(address)
  }

  @draft = Map()
}

// Logs the draft as one record. Only a failure with :in_doubt can have committed it.
pub fn Pager.commit(edit self) {
  claim Log.append.calls.size <= 1
  claim if succeeds and not (old @draft).is_empty() { Log.append returned _ }
  claim if old @is_broken { fails and Device.write never called }
  claim before Device.write(_, _) { Log.check_is_current returned _ }
  claim if fails and (Device.write failed _ or Device.sync failed _) { @is_broken }

  // The record has every changed page: each is now among the logged pages, which the log rebuilds.
  claim if succeeds {
    @draft.is_empty() and every address, page in old @draft { @logged.get(address) == page }
  }

  claim @capacity() == (old self).capacity()
  claim if fails { fails StorageError.in_doubt or Log.append never called }
  claim every address: Address {
    @view().committed(address)
      == if succeeds {
        (old self).view().page(address)
      } else {
        (old self).view().committed(address)
      }
  }

  if @is_broken { fail StorageError.needs_reopening }
  if @draft.is_empty() { return }
  @check_is_own_disk()
  if @log.size() >= @log_limit { @checkpoint() } else { @log.check_is_current() }

  record = @record_of_draft()
  @is_broken = true
  @log.append(record)
  @is_broken = false

  @count_draft_as_logged()
}

fn Pager.count_draft_as_logged(edit self) {
  spec base = SpecMap.of(old @logged)
  spec changes = (old @draft).entry_list()
  claim identical(SpecMap.of(@logged), overlaid(base, changes))
  claim every other: Address {
    (old @draft).has(other) or @logged.get(other) == (old @logged).get(other)
  }

  claim @draft.is_empty() and every address, page in old @draft { @logged.get(address) == page }

  for (address, page) in take replace(edit @draft, Map()).into_list() {
    spec next = SpecMap.of(@logged).with_entry(address, page)
    if @logged.put(address, page) is none { @cache.remove(address) }
    prove identical(SpecMap.of(@logged), next)
  }
}

// The record that turns the logged pages into those with the draft's changes.
fn Pager.record_of_draft(self) -> List<u8> {
  spec base = SpecMap.of(@logged)
  spec changes = @draft.entry_list()
  claim identical(replayed(base, result), some(overlaid(base, changes)))

  var record = List<u8>()
  spec var done = 0
  for address, page in @draft {
    invariant identical(replayed(base, record), some(overlaid(base, changes[..done])))
    invariant every j in done..changes.size {
      overlaid(base, changes[..done]).get(changes[j].key) == base.get(changes[j].key)
    }

    if page.value.size > @capacity() { panic("a page has to fit its block before it's committed") }
    change = if @logged.get(address) is some(before) {
      patch.between(before.value, page.value)
    } else {
      patch.between([], page.value)
    }

    proof replay.extends(base, record, overlaid(base, changes[..done]), change.for_page(address))
    patch.put(edit record, address, change)
    spec done += 1
  }

  record
}

// Empties the log, unless another store has taken it over.
pub fn Pager.checkpoint(edit self) {
  claim if old @is_broken { fails and Device.write never called }
  claim before Device.write(_, _) { Log.check_is_current returned _ }
  claim if fails and (Device.write failed _ or Device.sync failed _) { @is_broken }
  claim before Log.start_epoch(_) {
    every address, page in old @logged {
      block.store(address, old @log.epoch, page.value) returned _
    }
  }

  // Apart from the watermark and the label, it writes nothing else.
  claim before block.store(address, _, payload) {
    address.area == :log
      or address == Address { area: :watermark, index: 0 }
      or ((old @logged).get(address) is some(page) and payload == page.value)
  }

  claim if succeeds {
    @can_be_rebuilt() and @logged.is_empty() and Log.start_epoch returned _
  }

  if @is_broken { fail StorageError.needs_reopening }
  @check_is_own_disk()
  @log.check_is_current()
  @empty_log()
}

// Writes each logged page to its own block, and then starts a new epoch.
fn Pager.empty_log(edit self) {
  claim before Log.start_epoch(_) {
    every address, page in old @logged {
      block.store(address, old @log.epoch, page.value) returned _
    }
  }

  claim if succeeds {
    every address, page in old @logged {
      block.store(address, old @log.epoch, page.value) returned _
    }
  }

  is_watermarked = @log.is_watermarked()
  @is_broken = true
  {
    // An attempt that was cut short may have left a watermark, which some pages already depend on.
    // Writing it again could garble it, but it may still need a sync.
    if not is_watermarked { @log.write_watermark() }
    Device.sync()
    for address, page in @logged { block.store(address, @log.epoch, page.value, @block_size) }
  } catch _ {
    fail StorageError.disk_failed
  }

  @log.start_epoch()
  @is_broken = false

  spec base = @stored
  spec changes = @logged.entry_list()
  for i, (address, page) in take replace(edit @logged, Map()).into_list() {
    invariant lru.is_well_formed(@cache) and if @is_disk_faithful { agrees(@cache, @stored) }
    invariant every j in 0..i { @stored.get(changes[j].key) == changes[j].value }
    invariant every other: Address {
      (old @logged).has(other) or @stored.get(other) == base.get(other)
    }

    @stored = proof_only(@stored.with_entry(address, page))
    _ = @cache.put(address, page, weight: 0)
  }
}
