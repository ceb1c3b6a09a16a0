// A fragment is the content of one page: a run of siblings, each followed by its descendants. It's
// read and changed in place, and an entry is known by its offset. Each entry begins with:
//
//   2 bytes  its span, which is its size together with its descendants in this fragment
//   2 bytes  its own size
//   1 byte   its role
//
// A proxy then has a page number (4 bytes), and stands for the run of siblings in that page. Any
// other entry has a kind (1 byte), an id (8 bytes) and its text. A branch has no offsets in it, so
// it can be moved as plain bytes.

pub const proxy_size = 9
pub const header_size = 14

pub type Kind = collection | statute | part | section | clause

// A long node's text is too large for one entry. So its first child is a `text` entry, with the
// next id, whose children are the pieces of the text. Those are packed into pages like any others.
pub table Role | is_node: Bool | has_id: Bool {
  proxy        | false         | false
  node         | true          | true
  long_node    | true          | true
  text         | false         | true
  piece        | false         | false
}

// Some siblings that are next to each other, or a gap between two. The owner is their parent's
// entry, and is none at the top of the fragment.
pub data Run { owner: Int?, start: Int, end: Int }

pub fn Run.size(self) -> Int { @end - @start }

pub fn Run.gap_at(self, at: Int) -> Run { Run { owner: @owner, start: at, end: at } }

pub fn entry(role: Role, kind: Kind, id: Int, text: [u8]) -> List<u8> {
  size = u16(header_size + text.size)
  var bytes = List<u8>()
  bytes.reserve_exact(size)
  bytes.put_le16(size)
  bytes.put_le16(size)
  bytes.extend([u8(Int(role)), u8(Int(kind))])
  bytes.put_le_i64(id)
  bytes.extend(text)
  bytes
}

pub fn proxy(page: u32) -> [u8; proxy_size] {
  var bytes: [u8; proxy_size] = [proxy_size, 0, proxy_size, 0, u8(Int(Role.proxy)), 0, 0, 0, 0]
  bytes.store_le32(5, page)
  bytes
}

// The offset that follows an entry's descendants.
pub fn branch_end(bytes: [u8], at: Int) -> Int { at + Int(bytes.load_le16(at)) }

// The offset that follows the entry itself.
pub fn entry_end(bytes: [u8], at: Int) -> Int { at + Int(bytes.load_le16(at + 2)) }

pub fn role(bytes: [u8], at: Int) -> Role { Role.all[bytes[at + 4]] }

pub fn target(bytes: [u8], at: Int) -> u32 { bytes.load_le32(at + 5) }

pub fn kind(bytes: [u8], at: Int) -> Kind { Kind.all[bytes[at + 5]] }

pub fn id(bytes: [u8], at: Int) -> Int { Int.wrap(bytes.load_le64(at + 6)) }

pub fn text(bytes: [u8], at: Int) -> [u8] { bytes[at + header_size..entry_end(bytes, at)] }

pub fn find_id(bytes: [u8], wanted: Int) -> Int? {
  find(bytes, at => role(bytes, at).has_id and id(bytes, at) == wanted)
}

pub fn find_proxy(bytes: [u8], page: u32) -> Int? {
  find(bytes, at => role(bytes, at) == :proxy and target(bytes, at) == page)
}

inline fn find(bytes: [u8], matches: fn(Int) -> Bool) -> Int? {
  var at = 0
  while at < bytes.size {
    if matches(at) { return at }
    at = entry_end(bytes, at)
  }

  none
}

pub fn top(bytes: [u8]) -> Run { Run { owner: none, start: 0, end: bytes.size } }

pub fn children(bytes: [u8], at: Int) -> Run {
  Run { owner: at, start: entry_end(bytes, at), end: branch_end(bytes, at) }
}

// The entry at `at` and all of its siblings in this fragment.
pub fn siblings(bytes: [u8], at: Int) -> Run {
  var run = top(bytes), next = 0
  while next != at {
    if branch_end(bytes, next) <= at {
      next = branch_end(bytes, next)
    } else {
      run = children(bytes, next)
      next = run.start
    }
  }

  run
}

// The entry at `at` and its descendants.
pub fn branch(bytes: [u8], at: Int) -> Run {
  Run { owner: siblings(bytes, at).owner, start: at, end: branch_end(bytes, at) }
}

// Puts some whole branches in place of a run.
pub fn splice(edit bytes: List<u8>, run: Run, branches: [u8]) {
  require 0 <= run.start <= run.end <= bytes.size

  growth = branches.size - run.size()
  if run.owner is some(owner) {
    var at = 0
    while at <= owner {
      end = branch_end(bytes, at)
      if end <= owner {
        at = end
      } else {
        bytes.store_le16(at, u16(end - at + growth))
        at = entry_end(bytes, at)
      }
    }
  }

  old_size = bytes.size
  if growth > 0 { bytes.grow_by(growth, 0) }
  bytes.copy_items(run.end, run.end + growth, old_size - run.end)
  bytes[run.start..run.start + branches.size].copy_from(branches)
  bytes.truncate(old_size + growth)
}
