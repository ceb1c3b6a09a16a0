// Splits fragments that have outgrown their pages, and rejoins those that have shrunk.
//
// Each node's children form a B-tree whose root is in the node's own fragment. So in any fragment,
// a list of siblings is either all proxies or has none, and a node's children are all the same
// number of pages below it. That keeps a node with a million children only a few pages deep.

import ./cut
import ./fragment { Run }
import ./pages { Pages, root_page }

// Brings a page that has changed back within its limits, along with any others that this upsets.
pub fn settle(edit pages: Pages, changed: u32, is_appending: Bool = false) {
  // Each step lists the pages that it changed, lowest first, so a page is settled after its parent.
  var unsettled: List<u32> = [changed]
  while unsettled.pop() is some(page) {
    size = pages.read(page).size()
    if size > pages.capacity() {
      unsettled.append(split(edit pages, page, is_appending))
    } else if size < cut.minimum_size(pages.capacity()) and page != root_page {
      unsettled.retain(other => other != page)
      unsettled.append(rejoin(edit pages, page))
    }
  }
}

// Moves part of a fragment to a new page.
fn split(edit pages: Pages, page: u32, is_appending: Bool) -> List<u32> {
  content = pages.read(page)
  match cut.choose(content, pages.capacity(), is_appending) {
    :below(run) => {
      lower = pages.add(content.slice(run))
      pages.splice(page, run, fragment.proxy(lower))
      [lower, page]
    }
    :beside(at) => {
      run = Run { ..content.top(), start: at }
      right = pages.add(content.slice(run))
      pages.splice(page, run, fragment.empty())

      (parent, at_proxy) = pages.find_proxy(page)
      proxy = pages.read(parent).branch(at_proxy)
      pages.splice(parent, proxy.gap_at(proxy.end), fragment.proxy(right))
      [right, page, parent]
    }
  }
}

// Moves all of a fragment to its neighbor, or to its parent if it has none, and frees its page. If
// that overflows, the split that follows shares the entries out again.
fn rejoin(edit pages: Pages, page: u32) -> List<u32> {
  content = pages.read(page)
  (parent, at) = pages.find_proxy(page)
  above = pages.read(parent)
  family = above.siblings(at)
  proxy = Run { owner: family.owner, start: at, end: at + fragment.proxy_size }
  pages.free(page)

  if proxy == family {
    if family.owner is none { panic("a settled page has more than one proxy") }
    pages.splice(parent, proxy, content)
    return [parent]
  }

  is_first = proxy.start == family.start
  neighbor = above.target(if is_first { proxy.end } else { at - proxy.size() })
  whole = pages.read(neighbor).top()
  pages.splice(neighbor, whole.gap_at(if is_first { 0 } else { whole.end }), content)
  pages.splice(parent, proxy, fragment.empty())
  [neighbor, parent]
}
