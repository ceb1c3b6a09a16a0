// The steps that a revival is made of. An edition's entries are put back one at a time, as an
// insertion's are, so the present law never points into an edition's pages.

part of tree

// The id of the first of these entries that's in the present law.
fn first_in_force(edit pages: Pages, entries: [Entry]) -> Int? {
  for entry in entries {
    if entry.role.has_id and pages.has_home(entry.id) { return entry.id }
  }

  none
}

// The entries are one branch, in the order of the document. A long text's holder and pieces are
// among them, so it needs no new id.
fn restore_branch(edit pages: Pages, gap: Gap, entries: [Entry]) {
  restore_entry(edit pages, gap, entries[0])

  // The ids from the top of the branch down to the latest entry.
  var path: List<Int> = [entries[0].id]
  for entry in entries[1..] {
    parent = find_known(edit pages, path[entry.depth - 1])
    restore_entry(edit pages, gap_inside(edit pages, parent, is_last: true), entry)
    path.truncate(entry.depth)
    if entry.role.has_id { path.push(entry.id) }
  }
}

fn restore_entry(edit pages: Pages, gap: Gap, entry: Entry) {
  attach(edit pages, gap, fragment.entry(entry.role, entry.kind, entry.id, entry.text))
}
