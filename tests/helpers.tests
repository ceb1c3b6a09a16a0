// Small things that many of the tests use.

import statutes { NodeId, Options, Store, root }
import statutes/device { Address, Area, Device }

// A caller's own reason for giving up an amendment.
pub data Withdrawn {}

// With these, most requests go to the disk, and checkpoints are frequent.
pub const cramped = Options { cache_pages: 4, log_blocks: 12 }

// With a cache of one page, the blocks that are read are a measure of the work.
pub const forgetful = Options { cache_pages: 1 }

// A branch on one line, as in "Act(s1(a b) s2)".
pub fn outline(edit store: Store, id: NodeId = root, as_at: Int? = none) -> Text {
  var line = "", last_depth = 0
  store.walk(id, node => {
    if node.depth > last_depth {
      line.add("(")
    } else if node.depth > 0 {
      line.add(")".repeat(last_depth - node.depth) + " ")
    }

    line.add(node.text)
    last_depth = node.depth
  }, as_at: as_at)

  line + ")".repeat(last_depth)
}

// Adds a statute last in the root, in an amendment of its own.
pub fn enact(edit store: Store, title: Str) -> ignorable NodeId {
  store.amend((edit draft) => draft.insert(:last_in(root), :statute, title))
}

pub fn publish(edit store: Store, date: Int) { store.amend((edit draft) => draft.publish(date)) }

// How many blocks of an area have been written, up to its last.
pub fn size_of(area: Area) -> Size {
  var size = 0
  for index in 0..1000 {
    if Device.read(Address { area, index }) is not none { size = index + 1 }
  }

  size
}

// Leaves the store with no page in memory, so that it has to read the disk. That takes two
// openings, since the first keeps the pages that it recovers from the log in its cache.
pub fn empty_memory(edit store: Store, options: Options = Options {}) {
  for _ in 0..2 { store = Store.open(options) }
}

// Where a store finds the pages that it has just committed.
pub type Source = log | cache | disk

pub fn read_next_from(edit store: Store, source: Source) {
  match source {
    :log => {}
    :cache => store = Store.open()
    :disk => empty_memory(edit store)
  }
}

// Calls `attempt` with 0, 1, 2 and so on, until it says that its work finished. It's to make the
// disk fail after that many requests. Returns how many attempts there were.
pub fn fail_each_request<E>(attempt: fn(Size) -> Bool fails E) -> ignorable Int fails E {
  var requests = 0
  while not attempt(requests) { requests += 1 }
  requests + 1
}
