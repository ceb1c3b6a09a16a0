import ../storage/errors { StorageError }
import ./fragment { Fragment, Kind, Role, Run }
import ./pages { Pages, Version }

// Siblings that are still to be visited.
type Level { content: Fragment, start: Int, end: Int, depth: Int }

// Calls `visit` with each entry of a run and all that's below it, in the order of the document.
// It's given the entry's fragment, offset and depth, and returns whether to go on to what's below
// the entry. A proxy has the depth of the siblings that it stands for.
//
// This doesn't recurse, so that a document can be of any depth.
pub fn scan<E>(
  edit pages: Pages,
  version: Version,
  take content: Fragment,
  run: Run,
  visit: fn(edit Pages, Fragment, Int, Int) -> Bool fails E,
) fails E | StorageError {
  var levels: List<Level> = [Level { content, start: run.start, end: run.end, depth: 0 }]
  while levels.pop() is some(level) {
    content = level.content
    var at = level.start
    while at < level.end {
      children = content.children(at)
      is_proxy = content.role(at) == :proxy
      if visit(edit pages, content, at, level.depth) and (is_proxy or children.size() > 0) {
        if children.end < level.end { levels.push(Level { ..level, start: children.end }) }
        levels.push(
          if is_proxy {
            lower = pages.read(content.target(at), version)
            Level { start: 0, end: lower.size(), depth: level.depth, content: lower }
          } else {
            Level { ..level, start: children.start, end: children.end, depth: level.depth + 1 }
          }
        )

        break
      }

      at = children.end
    }
  }
}

// A copy of an entry that isn't a proxy, with its depth in a scan.
pub data Entry { depth: Int, role: Role, kind: Kind, id: Int, text: List<u8> }

// The entries of a run and all that's below it, in the order of the document.
pub fn list_entries(edit pages: Pages, version: Version, top: Fragment, run: Run) -> List<Entry> {
  claim pages.is_unchanged_from(old pages)

  var entries = List<Entry>()
  scan(edit pages, version, top, run, (edit _, content, at, depth) => {
    invariant pages.is_unchanged_from(old pages)

    role = content.role(at)
    if role != :proxy {
      entries.push(Entry {
        depth,
        role,
        kind: content.kind(at),
        id: content.id(at),
        text: content.text(at),
      })
    }

    true
  })

  entries
}
