// What each request should do to a document, which is an outline with no proxies. Claims compare
// the store with this. It knows nothing of pages, and none of it runs.

import ./fragment { Kind }
import ./nodes { NodeId, Place, Refusal }
import ./outline {
  Mark, entry_mark, long_node_role, marks_of, node_role, piece_role, text_in_mark, text_role,
  times_in,
}
import ./scan { Entry }

part proofs/document

pub const root_id = 1
const collection_kind: u8 = 0

// It has only its root, which has no text.
pub spec fn new_library() -> [Mark] {
  [entry_mark(node_role, collection_kind, root_id, []), Mark.close]
}

pub spec fn has_id(document: [Mark], id: Int) -> Bool { times_in(document, :id(id)) > 0 }

// The index of the mark that opens an entry.
pub spec fn start_of(document: [Mark], id: Int) -> Int {
  document.find_where(mark => mark.row() == :id(id)) else document.size
}

// The index after the mark that closes it.
pub spec fn end_of(document: [Mark], id: Int) -> Int {
  claim start_of(document, id) <= result <= document.size

  start = start_of(document, id)
  if start == document.size { start } else { start + 1 + to_close(document[start + 1..], 1) }
}

spec fn to_close(marks: [Mark], open_entries: Int) -> Int {
  claim 0 <= result <= marks.size

  if open_entries <= 0 or marks.size == 0 {
    0
  } else {
    1 + to_close(marks[1..], open_entries + step(marks[0]))
  }
}

spec fn step(mark: Mark) -> Int {
  match mark {
    :open(_) => 1
    :close => -1
    :proxy(_) => 0
  }
}

pub spec fn branch_of(document: [Mark], id: Int) -> [Mark] {
  document[start_of(document, id)..end_of(document, id)]
}

pub spec fn without_branch(document: [Mark], id: Int) -> [Mark] {
  document[..start_of(document, id)] + document[end_of(document, id)..]
}

pub spec fn role_of(document: [Mark], id: Int) -> u8? {
  :open(entry) = try document.get(start_of(document, id)) else return none
  entry.first()
}

pub spec fn kind_of(document: [Mark], id: Int) -> Kind? {
  :open(entry) = try document.get(start_of(document, id)) else return none
  Kind.all.get(try entry.get(1))
}

// The id of the entry that holds a long node's text. It's the next one, unless the node names it.
pub spec fn text_id_of(document: [Mark], id: Int) -> Int? {
  :open(entry) = try document.get(start_of(document, id)) else return none
  if entry.size >= text_in_mark + 8 { return Int.wrap(entry.load_le64(text_in_mark)) }
  if id < Int.max_value() { id + 1 } else { none }
}

pub spec fn has_node(document: [Mark], id: NodeId) -> Bool {
  role = role_of(document, Int(id))
  role == node_role or role == long_node_role
}

pub spec fn anchor_of(place: Place) -> NodeId {
  match place {
    :first_in(id) | :last_in(id) | :before(id) | :after(id) => id
  }
}

pub spec fn refusal_of_place(document: [Mark], place: Place) -> Refusal? {
  anchor = anchor_of(place)
  if not has_node(document, anchor) { return :no_such_node(anchor) }
  if Int(anchor) == root_id and place is :before(_) | :after(_) { :beside_root } else { none }
}

// Why a node can't be moved, reworded or repealed.
pub spec fn refusal_of_target(document: [Mark], id: NodeId) -> Refusal? {
  if not has_node(document, id) { return :no_such_node(id) }
  if Int(id) == root_id { :root_is_fixed } else { none }
}

pub spec fn refusal_of_move(document: [Mark], id: NodeId, place: Place) -> Refusal? {
  if refusal_of_target(document, id) is some(refusal) { return refusal }
  if refusal_of_place(document, place) is some(refusal) { return refusal }
  if place == :before(id) or place == :after(id) { return none }
  if has_id(branch_of(document, Int(id)), Int(anchor_of(place))) {
    :inside_itself(id)
  } else {
    none
  }
}

// The index at which a place is. A long node's text stays ahead of its children.
pub spec fn index_of(document: [Mark], place: Place) -> Int {
  claim 0 <= result <= document.size

  anchor = Int(anchor_of(place))
  if not has_id(document, anchor) { return 0 }
  match place {
    :before(_) => start_of(document, anchor)
    :after(_) => end_of(document, anchor)
    :first_in(_)
      if role_of(document, anchor) == long_node_role
        and text_id_of(document, anchor) is some(text_id) => end_of(document, text_id)
    :first_in(_) => start_of(document, anchor) + 1
    :last_in(_) => end_of(document, anchor) - 1
  }
}

// If the place is first in a long node, that node's text hasn't gone missing.
pub spec fn has_text_for(document: [Mark], place: Place) -> Bool {
  anchor = Int(anchor_of(place))
  place is not :first_in(_)
    or role_of(document, anchor) != long_node_role
    or (text_id_of(document, anchor) is some(text_id) and has_id(document, text_id))
}

pub spec fn inserted(document: [Mark], at: Int, branch: [Mark]) -> [Mark] {
  if 0 <= at <= document.size { document[..at] + branch + document[at..] } else { document }
}

pub spec fn moved(document: [Mark], id: NodeId, place: Place) -> [Mark] {
  // Nothing is lost or doubled.
  claim is_permutation(result, document)

  if place == :before(id) or place == :after(id) { return document }
  rest = without_branch(document, Int(id))
  inserted(rest, index_of(rest, place), branch_of(document, Int(id)))
}

// A node with no children. If its text is over the limit for one entry, it's kept in pieces.
pub spec fn new_node(id: Int, kind: Kind, text: [u8], limit: Int) -> [Mark] {
  if text.size <= limit {
    return [entry_mark(node_role, u8(Int(kind)), id, text), Mark.close]
  }

  [entry_mark(long_node_role, u8(Int(kind)), id, [])]
    + long_text(id + 1, kind, text, limit)
    + [Mark.close]
}

// An entry with this id that holds a text's pieces.
pub spec fn long_text(id: Int, kind: Kind, text: [u8], limit: Int) -> [Mark] {
  [entry_mark(text_role, u8(Int(kind)), id, [])] + pieces(kind, text, limit) + [Mark.close]
}

pub spec fn pieces(kind: Kind, text: [u8], limit: Int) -> [Mark] {
  decreases text.size

  size = min(limit, text.size)
  if size <= 0 { return [] }
  [entry_mark(piece_role, u8(Int(kind)), 0, text[..size]), Mark.close]
    + pieces(kind, text[size..], limit)
}

// If the node is a long one, its text hasn't gone missing, and the node isn't inside that text.
pub spec fn has_text_of(document: [Mark], id: Int) -> Bool {
  role_of(document, id) != long_node_role
    or (text_id_of(document, id) is some(text_id)
      and has_id(document, text_id)
      and has_id(without_branch(document, text_id), id))
}

pub spec fn without_long_text(document: [Mark], id: Int) -> [Mark] {
  if role_of(document, id) == long_node_role and text_id_of(document, id) is some(text_id) {
    without_branch(document, text_id)
  } else {
    document
  }
}

// The document with other marks in place of the one that opens an entry.
pub spec fn reopened(document: [Mark], id: Int, opening: [Mark]) -> [Mark] {
  at = start_of(document, id)
  if at < document.size { document[..at] + opening + document[at + 1..] } else { document }
}

// If the new text is over the limit for one entry, it's kept in pieces, under `text_id`.
pub spec fn reworded(document: [Mark], id: Int, text: [u8], text_id: Int, limit: Int) -> [Mark]? {
  rest = without_long_text(document, id)
  kind = try kind_of(rest, id)
  if text.size <= limit {
    return reopened(rest, id, [entry_mark(node_role, u8(Int(kind)), id, text)])
  }

  if not 0 <= text_id <= Int.max_value() { return none }
  node = entry_mark(long_node_role, u8(Int(kind)), id, u64(text_id).le_bytes())
  reopened(rest, id, [node] + long_text(text_id, kind, text, limit))
}

pub spec fn mark_of(entry: Entry) -> Mark {
  entry_mark(u8(Int(entry.role)), u8(Int(entry.kind)), entry.id, entry.text)
}

// The branch that these entries make. Each comes after those before it, and is inside as many of
// them as its depth says.
pub spec fn outline_of(entries: [Entry]) -> [Mark] {
  last = entries.last() else return []
  before = outline_of(entries[..entries.size - 1])
  inserted(before, before.size - last.depth, [mark_of(last), Mark.close])
}

// They begin with a node, and have only ids that have been given out, with none of them twice.
pub spec fn could_be_branch(entries: [Entry], next_id: Int) -> Bool {
  entries.size > 0
    and entries[0].depth == 0
    and entries[0].role.is_node
    and every i, entry in entries {
      0 <= entry.id < next_id
        and (not entry.role.has_id or every j in 0..i { entries[j].id != entry.id })
    }
}

pub spec fn has_any_of(document: [Mark], entries: [Entry]) -> Bool {
  any entry in entries { entry.role.has_id and has_id(document, entry.id) }
}
