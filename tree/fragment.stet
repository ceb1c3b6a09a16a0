// A fragment is the content of one page: a run of siblings, each followed by its descendants. It's
// read and changed in place, and an entry is known by its offset. Each entry begins with:
//
//   2 bytes  its span, which is its size together with its descendants in this fragment
//   2 bytes  its own size
//   1 byte   its role
//
// A proxy then has a page number (4 bytes), and stands for the run of siblings in that page. Any
// other entry has a kind (1 byte), an id (8 bytes) and its text. A branch has no offsets in it, so
// it can be moved as plain bytes.

import ../storage/pager { Page }
import ./outline {
  Mark, has_entry, has_run, is_whole, mark_at, marks_after, marks_before, marks_of,
}

part proofs/fragment

pub const proxy_size = 9
pub const header_size = 14

pub type Kind = collection | statute | part | section | clause

// A long node's text is too large for one entry. So its first child is a `text` entry, whose
// children are the pieces of the text. Those are packed into pages like any others. The `text`
// entry has the next id, unless it came from a rewording. Then the node has that entry's id (8
// bytes) in place of a text, which formats 1 and 2 didn't allow.
pub table Role | is_node: Bool | has_id: Bool {
  proxy        | false         | false
  node         | true          | true
  long_node    | true          | true
  text         | false         | true
  piece        | false         | false
}

// Some siblings that are next to each other, or a gap between two. The owner is their parent's
// entry, and is none at the top of the fragment.
pub data Run { owner: Int?, start: Int, end: Int }

pub fn Run.size(self) -> Int { @end - @start }

pub fn Run.gap_at(self, at: Int) -> Run { Run { owner: @owner, start: at, end: at } }

pub spec fn Run.owner_offset(self) -> Int { @owner else -1 }

// Whether the run is really some of its owner's children in these bytes, which are whole branches.
pub spec fn Run.is_in(self, bytes: [u8]) -> Bool {
  (@owner else 0) >= 0 and has_run(bytes, @owner_offset(), @start, @end)
}

// The outline of the bytes has three parts: before the run, in it and after it.
pub spec fn Run.before(self, bytes: [u8]) -> [Mark] { marks_before(bytes, @owner_offset(), @start) }

pub spec fn Run.marks(self, bytes: [u8]) -> [Mark] {
  if @is_in(bytes) { marks_of(bytes[@start..@end]) } else { [] }
}

pub spec fn Run.after(self, bytes: [u8]) -> [Mark] { marks_after(bytes, @owner_offset(), @end) }

// Whether it's all of its owner's children.
pub spec fn Run.is_family_in(self, bytes: [u8]) -> Bool {
  @is_in(bytes)
    and if @owner is none {
      @start == 0 and @end == bytes.size
    } else {
      @before(bytes).last() is some(:open(_)) and @after(bytes).first() == Mark.close
    }
}

// Some whole branches. Its methods rely on the layout, which is checked when a page is loaded.
pub type Fragment { pub readonly bytes: Page }

pub spec fn Fragment.is_whole(self) -> Bool { is_whole(@bytes.value) }

pub spec fn Fragment.marks(self) -> [Mark] { marks_of(@bytes.value) }

pub spec fn Fragment.has_entry(self, at: Int) -> Bool {
  @is_whole() and has_entry(@bytes.value, at)
}

// An entry that can have children begins at this offset.
pub spec fn Fragment.has_non_proxy(self, at: Int) -> Bool {
  @has_entry(at) and @bytes.value[at + outline.role_offset] != outline.proxy_role
}

// The page has to be one that has passed `is_well_formed`, or that only `splice` has changed since.
pub fn in_page(take page: Page) -> Fragment { Fragment { bytes: page } }

// Whether each entry is whole, and each branch is exactly filled by its entry and its children.
pub fn is_well_formed(bytes: [u8]) -> Bool {
  claim never panics
  claim terminates
  claim if result { is_whole(bytes) }

  if not is_run(bytes, 0, bytes.size) { return false }
  var at = 0
  while at < bytes.size {
    if bytes.size - at < proxy_size { return false }
    span = Int(bytes.load_le16(at))
    size = Int(bytes.load_le16(at + 2))
    role = Role.all.get(bytes[at + 4]) else return false
    is_complete = if role == :proxy {
      size == proxy_size and span == size
    } else {
      header_size <= size <= span and bytes[at + 5] < Kind.all.size
    }

    if not is_complete or span > bytes.size - at or not is_run(bytes, at + size, at + span) {
      return false
    }

    at += size
  }

  proof passing_makes_whole(bytes, 0, bytes.size)
  true
}

// Whether going from each branch to the next leads exactly to the end.
fn is_run(bytes: [u8], start: Size, end: Size) -> Bool {
  require end <= bytes.size

  claim if result { spans_lead(bytes, start, end) }

  var at = start
  while end - at >= proxy_size {
    span = Int(bytes.load_le16(at))
    if span < proxy_size or span > end - at { return false }
    at += span
  }

  at == end
}

pub fn empty() -> Fragment {
  claim result.is_whole() and result.marks() == []

  Fragment { bytes: Frozen.of([]) }
}

pub fn entry(role: Role, kind: Kind, id: Int, text: [u8]) -> Fragment {
  require role != :proxy, header_size + text.size <= 0xffff

  claim result.is_whole()
  claim if id >= 0 {
    result.marks() == [outline.entry_mark(u8(Int(role)), u8(Int(kind)), id, text), Mark.close]
  }

  size = u16(header_size + text.size)
  var bytes = List<u8>()
  bytes.reserve_exact(size)
  bytes.put_le16(size)
  bytes.put_le16(size)
  bytes.extend([u8(Int(role)), u8(Int(kind))])
  bytes.put_le_i64(id)
  bytes.extend(text)
  Fragment { bytes: Frozen.of(bytes) }
}

pub fn proxy(page: u32) -> Fragment {
  claim result.is_whole() and result.marks() == [Mark.proxy(page)]

  var bytes: List<u8> = [proxy_size, 0, proxy_size, 0, u8(Int(Role.proxy)), 0, 0, 0, 0]
  bytes.store_le32(5, page)
  Fragment { bytes: Frozen.of(bytes) }
}

pub fn Fragment.size(self) -> Size { @bytes.value.size }

// A copy of some of its branches.
pub fn Fragment.slice(self, run: Run) -> Fragment {
  Fragment { bytes: Frozen.of(copy @bytes.value[run.start..run.end]) }
}

// The offset that follows an entry's descendants.
pub fn Fragment.branch_end(self, at: Int) -> Int { at + Int(@bytes.value.load_le16(at)) }

// The offset that follows the entry itself.
pub fn Fragment.entry_end(self, at: Int) -> Int { at + Int(@bytes.value.load_le16(at + 2)) }

pub fn Fragment.role(self, at: Int) -> Role { Role.all[@bytes.value[at + 4]] }

pub fn Fragment.target(self, at: Int) -> u32 { @bytes.value.load_le32(at + 5) }

pub fn Fragment.kind(self, at: Int) -> Kind { Kind.all[@bytes.value[at + 5]] }

pub fn Fragment.id(self, at: Int) -> Int { Int.wrap(@bytes.value.load_le64(at + 6)) }

pub fn Fragment.text(self, at: Int) -> [u8] { @bytes.value[at + header_size..@entry_end(at)] }

// The id of the entry that a long node's pieces are in.
pub fn Fragment.text_id(self, at: Int) -> Int { @text(at).le_i64(0) else (@id(at) + 1) }

// A copy of the branch at `at`, with another role and text for its top entry.
pub fn Fragment.reworded(self, at: Int, role: Role, text: [u8]) -> Fragment {
  spec was = @bytes.value
  claim if @has_non_proxy(at) and @id(at) >= 0 {
    branch = marks_of(was[at..at + outline.first_span(was[at..])])
    result.is_whole()
      and was[at + outline.kind_offset] < Kind.all.size
      and branch.size > 0
      and result.marks()
        == [outline.entry_mark(u8(Int(role)), was[at + outline.kind_offset], @id(at), text)]
          + branch[1..]
  }

  top = entry(role, @kind(at), @id(at), text)
  gap = top.children(0)
  children = @slice(@children(at))
  proof if @has_non_proxy(at) and @id(at) >= 0 {
    outline.opens(was, at)
    outline.unfolds(was, at)
    outline.surrounds(was, at, @entry_end(at), @branch_end(at))
    prove children.is_whole()
    prove top.has_non_proxy(0)
    prove gap.start == gap.end and gap.end == top.size()
    outline.surrounds(top.bytes.value, 0, gap.start, gap.end)
    prove gap.before(top.bytes.value) == top.marks()[..1]
    prove gap.after(top.bytes.value) == [Mark.close]
  }

  var bytes = copy top.bytes.value
  splice(edit bytes, gap, children)
  Fragment { bytes: Frozen.of(bytes) }
}

pub fn Fragment.find_id(self, id: Int) -> Int? {
  claim if @is_whole() and result is some(at) {
    @has_entry(at) and mark_at(@bytes.value, at).row() == :id(id)
  }

  @find(at => @role(at).has_id and @id(at) == id)
}

pub fn Fragment.find_proxy(self, page: u32) -> Int? {
  claim if @is_whole() and result is some(at) {
    @has_entry(at) and mark_at(@bytes.value, at) == :proxy(page)
  }

  @find(at => @role(at) == :proxy and @target(at) == page)
}

inline fn Fragment.find(self, matches: fn(Int) -> Bool) -> Int? {
  var at = 0
  while at < @size() {
    proof if @is_whole() { outline.steps(@bytes.value, at) }
    if matches(at) { return at }
    at = @entry_end(at)
  }

  none
}

pub fn Fragment.top(self) -> Run {
  claim if @is_whole() { result.is_family_in(@bytes.value) }

  Run { owner: none, start: 0, end: @size() }
}

pub fn Fragment.children(self, at: Int) -> Run {
  claim if @has_non_proxy(at) {
    result.is_family_in(@bytes.value)
      and result.before(@bytes.value).last() == mark_at(@bytes.value, at)
  }

  proof if @has_non_proxy(at) {
    outline.steps(@bytes.value, at)
    outline.opens(@bytes.value, at)
  }

  Run { owner: at, start: @entry_end(at), end: @branch_end(at) }
}

// The entry at `at` and all of its siblings in this fragment.
pub fn Fragment.siblings(self, at: Int) -> Run {
  spec bytes = @bytes.value
  claim if @has_entry(at) {
    result.is_family_in(bytes)
      and result.start <= at < result.end
      and Run { ..result, start: at }.is_in(bytes)
      and is_whole(bytes[result.start..at])
  }

  var run = @top(), next = 0
  while next != at {
    invariant if @has_entry(at) and next <= at {
      run.is_family_in(bytes)
        and run.start <= next
        and at < run.end
        and Run { ..run, start: next }.is_in(bytes)
        and is_whole(bytes[run.start..next])
    }

    proof if @has_entry(at) and next < at {
      outline.skips(bytes, run.owner_offset(), next, run.end)
      outline.joins(bytes[run.start..next], bytes[next..next + outline.first_span(bytes[next..])])
    }

    if @branch_end(next) <= at {
      next = @branch_end(next)
    } else {
      run = @children(next)
      next = run.start
    }
  }

  run
}

// The entry at `at` and its descendants.
pub fn Fragment.branch(self, at: Int) -> Run {
  spec bytes = @bytes.value
  claim if @has_entry(at) {
    result.is_in(bytes)
      and result.start == at
      and result.end == at + outline.first_span(bytes[at..])
  }

  claim if @has_entry(at) and mark_at(bytes, at) is :proxy(_) {
    result.marks(bytes) == [mark_at(bytes, at)]
  }

  family = @siblings(at)
  proof if @has_entry(at) {
    outline.skips(@bytes.value, family.owner_offset(), at, family.end)
  }

  Run { owner: family.owner, start: at, end: @branch_end(at) }
}

// Puts some branches in place of a run, in a fragment's page.
pub fn splice(edit bytes: List<u8>, run: Run, branches: Fragment) {
  require 0 <= run.start <= run.end <= bytes.size
  require bytes.size - run.size() + branches.size() <= 0xffff

  // Every other entry keeps its bytes, its parent and its place among its siblings.
  claim if run.is_in(old bytes) and branches.is_whole() {
    is_whole(bytes)
      and marks_of(bytes) == run.before(old bytes) + branches.marks() + run.after(old bytes)
  }

  growth = branches.size() - run.size()
  spec was = bytes
  spec new = branches.bytes.value
  spec goal = outline.with_branches(was, run.owner_offset(), run.start, run.end, new)
  if run.owner is some(owner) {
    var at = 0
    spec var limit = bytes.size
    while at <= owner {
      // The run is inside the siblings at..limit, and all that's before those is done.
      invariant if run.is_in(was) {
        0 <= at <= limit <= was.size
          and bytes[at..] == was[at..]
          and has_run(was[at..limit], owner - at, run.start - at, run.end - at)
          and goal
            == bytes[..at]
              + outline.with_branches(was[at..limit], owner - at, run.start - at, run.end - at, new)
              + was[limit..]
      }

      end = at + Int(bytes.load_le16(at))
      if end <= owner {
        at = end
      } else {
        bytes.store_le16(at, u16(end - at + growth))
        at += Int(bytes.load_le16(at + 2))
        spec limit = end
      }
    }
  }

  prove if run.is_in(was) { goal == bytes[..run.start] + new + bytes[run.end..] }
  old_size = bytes.size
  if growth > 0 { bytes.grow_by(growth, 0) }
  bytes.copy_items(run.end, run.end + growth, old_size - run.end)
  bytes[run.start..run.start + branches.size()].copy_from(branches.bytes.value)
  bytes.truncate(old_size + growth)
  proof if run.is_in(was) and is_whole(new) {
    outline.splices(was, run.owner_offset(), run.start, run.end, new)
  }
}
