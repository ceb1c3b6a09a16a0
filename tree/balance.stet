// Splits fragments that have outgrown their pages, and rejoins those that have shrunk.
//
// Each node's children form a B-tree whose root is in the node's own fragment. So in any fragment,
// a list of siblings is either all proxies or has none, and a node's children are all the same
// number of pages below it. That keeps a node with a million children only a few pages deep.

import ./cut
import ./fragment { Run }
import ./layout
import ./outline { Mark }
import ./pages { Pages, root_page }

// Brings a page that has changed back within its limits, along with any others that this upsets.
// `loose` is the outline of a branch that has been taken out, and is on its way to another place.
pub fn settle(
  edit pages: Pages,
  changed: u32,
  loose: ProofOnly<List<Mark>>,
  is_appending: Bool = false,
) {
  // However many pages it splits and rejoins, the document stays the same and the store stays
  // sound.
  spec was = (old pages).layout()
  spec is_sound = was.is_sound(loose) and was.has(:page(changed))
  claim if succeeds and pages.is_faithful() and is_sound { pages.layout().is_recut_of(was, loose) }
  claim pages.follows(old pages)

  // Each step lists the pages that it changed, lowest first, so a page is settled after its parent.
  var unsettled: List<u32> = [changed]
  while unsettled.pop() is some(page) {
    invariant pages.follows(old pages)
    invariant if pages.is_faithful() and is_sound {
      pages.layout().is_recut_of(was, loose)
        and every other: u32 { not unsettled.has(other) or pages.layout().has(:page(other)) }
    }

    size = pages.read(page).size()
    if size > pages.capacity() {
      unsettled.append(split(edit pages, page, is_appending, loose))
    } else if size < cut.minimum_size(pages.capacity()) and page != root_page {
      unsettled.retain(other => other != page)
      unsettled.append(rejoin(edit pages, page, loose))
    }
  }
}

// Moves part of a fragment to a new page.
fn split(
  edit pages: Pages,
  page: u32,
  is_appending: Bool,
  loose: ProofOnly<List<Mark>>,
) -> List<u32> {
  spec was = (old pages).layout()
  spec is_sound = was.is_sound(loose) and was.has(:page(page))
  claim pages.follows(old pages)
  claim if succeeds and pages.is_faithful() and is_sound {
    pages.layout().is_recut_of(was, loose) and every other: u32 {
      if was.has(:page(other)) or result.has(other) { pages.layout().has(:page(other)) }
    }
  }

  proof if is_sound { layout.has_whole_page(was, page) }
  content = pages.read(page)
  match cut.choose(content, pages.capacity(), is_appending) {
    :below(run) => {
      lower = pages.add(content.slice(run))
      spec added = pages.layout()
      proxy = fragment.proxy(lower)
      pages.splice(page, run, proxy)
      proof if is_sound and pages.is_faithful() {
        layout.splits_below(was, added, pages.layout(), loose, page, lower, run, proxy.bytes.value)
      }

      [lower, page]
    }
    :beside(at) => {
      (parent, at_proxy) = pages.find_proxy(page)
      proof if is_sound { layout.has_holder(was, :page(page)) }
      old_proxy = pages.read(parent).branch(at_proxy)

      run = Run { ..content.top(), start: at }
      right = pages.add(content.slice(run))
      spec added = pages.layout()
      pages.splice(page, run, fragment.empty())
      spec shortened = pages.layout()
      proxy = fragment.proxy(right)
      pages.splice(parent, old_proxy.gap_at(old_proxy.end), proxy)
      proof if is_sound and pages.is_faithful() {
        layout.splits_beside(
          was,
          added,
          shortened,
          pages.layout(),
          loose,
          page,
          right,
          run,
          old_proxy,
          proxy.bytes.value,
        )
      }

      [right, page, parent]
    }
  }
}

// Moves all of a fragment to its neighbor, or to its parent if it has none, and frees its page. If
// that overflows, the split that follows shares the entries out again.
fn rejoin(edit pages: Pages, page: u32, loose: ProofOnly<List<Mark>>) -> List<u32> {
  spec was = (old pages).layout()
  spec is_sound = was.is_sound(loose) and was.has(:page(page))
  claim pages.follows(old pages)
  claim if succeeds and pages.is_faithful() and is_sound {
    pages.layout().is_recut_of(was, loose) and every other: u32 {
      if (was.has(:page(other)) and other != page) or result.has(other) {
        pages.layout().has(:page(other))
      }
    }
  }

  content = pages.read(page)
  (parent, at) = pages.find_proxy(page)
  above = pages.read(parent)
  family = above.siblings(at)
  proxy = Run { owner: family.owner, start: at, end: at + fragment.proxy_size }
  proof if is_sound and pages.is_faithful() {
    layout.has_holder(was, :page(page))
    layout.has_neighbors(above.bytes.value, family, at)
  }

  if proxy == family {
    if family.owner is none { panic("a settled page has more than one proxy") }
    pages.free(page)
    spec freed = pages.layout()
    pages.splice(parent, proxy, content)
    proof if is_sound and pages.is_faithful() {
      layout.rejoins_parent(was, freed, pages.layout(), loose, page, proxy)
    }

    return [parent]
  }

  is_first = proxy.start == family.start
  neighbor = above.target(if is_first { proxy.end } else { at - proxy.size() })
  beside = pages.read(neighbor)
  if content.size() > 0
      and beside.size() > 0
      and (content.role(0) == :proxy) != (beside.role(0) == :proxy) {
    panic("a node's children are all the same number of pages below it")
  }

  pages.free(page)
  spec freed = pages.layout()
  pages.splice(neighbor, beside.top().gap_at(if is_first { 0 } else { beside.size() }), content)
  spec joined = pages.layout()
  pages.splice(parent, proxy, fragment.empty())
  proof if is_sound and pages.is_faithful() {
    layout.rejoins_neighbor(
      was,
      freed,
      joined,
      pages.layout(),
      loose,
      page,
      neighbor,
      proxy,
      is_first,
    )
  }

  [neighbor, parent]
}
