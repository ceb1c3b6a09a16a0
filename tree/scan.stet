import ../storage/errors { StorageError }
import ../storage/pager { Page }
import ./fragment { Run }
import ./pages { Pages }

// Siblings that are still to be visited.
type Level { page: Page, start: Int, end: Int, depth: Int }

// Calls `visit` with each entry of a run and all that's below it, in the order of the document.
// It's given the entry's fragment, offset and depth, and returns whether to go on to what's below
// the entry. A proxy has the depth of the siblings that it stands for.
//
// This doesn't recurse, so that a document can be of any depth.
pub fn scan<E>(
  edit pages: Pages,
  take page: Page,
  run: Run,
  visit: fn(edit Pages, [u8], Int, Int) -> Bool fails E,
) fails E | StorageError {
  var levels: List<Level> = [Level { page, start: run.start, end: run.end, depth: 0 }]
  while levels.pop() is some(level) {
    bytes = level.page.value
    var at = level.start
    while at < level.end {
      children = fragment.children(bytes, at)
      is_proxy = fragment.role(bytes, at) == :proxy
      if visit(edit pages, bytes, at, level.depth) and (is_proxy or children.size() > 0) {
        if children.end < level.end { levels.push(Level { ..level, start: children.end }) }
        levels.push(
          if is_proxy {
            lower = pages.read(fragment.target(bytes, at))
            Level { start: 0, end: lower.value.size, depth: level.depth, page: lower }
          } else {
            Level { ..level, start: children.start, end: children.end, depth: level.depth + 1 }
          }
        )

        break
      }

      at = children.end
    }
  }
}
