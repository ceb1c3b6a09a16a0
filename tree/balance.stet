// Splits fragments that have outgrown their pages.
//
// Each node's children form a B-tree whose root is in the node's own fragment. So in any fragment,
// a list of siblings is either all proxies or has none, and a node's children are all the same
// number of pages below it. That keeps a node with a million children only a few pages deep.

import ./cut
import ./fragment { Run }
import ./pages { Pages }

// Brings a page that has changed back within its limits, along with any others that this upsets.
pub fn settle(edit pages: Pages, changed: u32, is_appending: Bool = false) {
  var unsettled: List<u32> = [changed]
  while unsettled.pop() is some(page) {
    if pages.read(page).value.size > pages.capacity() {
      unsettled.extend(split(edit pages, page, is_appending))
    }
  }
}

// Moves part of a fragment to a new page. Returns the pages that have changed, highest first.
fn split(edit pages: Pages, page: u32, is_appending: Bool) -> List<u32> {
  before = pages.read(page)
  bytes = before.value
  match cut.choose(bytes, pages.capacity(), is_appending) {
    :below(run) => {
      lower = pages.add(bytes[run.start..run.end])
      pages.splice(page, run, fragment.proxy(lower))
      [page, lower]
    }
    :beside(at) => {
      right = pages.add(bytes[at..])
      pages.splice(page, Run { owner: none, start: at, end: bytes.size }, [])

      (parent, at_proxy) = pages.find_proxy(page)
      proxy = fragment.branch(pages.read(parent).value, at_proxy)
      pages.splice(parent, proxy.gap_at(proxy.end), fragment.proxy(right))
      [parent, page, right]
    }
  }
}
