// Checks a store's pages against each other. It follows the bytes for itself, and doesn't use the
// scan that reading relies on.

import bitset { BitSet }
import ./cut
import ./pages { Pages, Version, no_page, root_page }

pub data Census {
  nodes: Int = 0,  // The root counts.
  pages: Int = 0,  // Those that hold fragments.
  free_pages: Int = 0,
  bytes: Int = 0,   // The total size of the fragments.
  height: Int = 0,  // The most pages on a path down from the root.
}

// The pages are as they were written, but break one of the store's rules.
pub data Flaw { page: u32, problem: Text }

Flaw is Shown {
  fn text(self) -> Text { "page {@page} {@problem}" }
}

type Audit { census: Census = Census {}, ids: BitSet = BitSet(), pages: BitSet = BitSet() }

// A list of siblings that has been entered and not yet left.
type Family { end: Int, has_proxies: Bool? = none }

pub fn audit(edit pages: Pages, version: Version = :present) -> Census {
  var seen = Audit {}, waiting: List<(u32, Int)> = [(root_page, 1)]
  while waiting.pop() is some((page, height)) {
    if not seen.pages.add(page) { fail Flaw { page, problem: "has two proxies" } }
    seen.census.height = max(seen.census.height, height)
    for lower in seen.check_fragment(edit pages, version, page) {
      waiting.push((lower, height + 1))
    }
  }

  header = pages.header(version)
  var free = header.first_free
  while free != no_page {
    if not seen.pages.add(free) { fail Flaw { page: free, problem: "is free and in use" } }
    seen.census.free_pages += 1
    free = pages.parent(free, version)
  }

  for page in root_page..header.next_page {
    if not seen.pages.has(page) { fail Flaw { page, problem: "is neither free nor in use" } }
  }

  for id in 0..header.next_id {
    if not seen.ids.has(id) and pages.home(id, version) is some(page) {
      fail Flaw { page, problem: "has lost node {id}" }
    }
  }

  if version == :present { pages.check_is_amendable() }
  seen.census
}

// Returns the pages that the fragment has proxies for.
fn Audit.check_fragment(edit self, edit pages: Pages, version: Version, page: u32) -> List<u32> {
  content = pages.read(page, version)
  if page != root_page and content.size() < cut.minimum_size(pages.capacity()) {
    fail Flaw { page, problem: "should have been rejoined" }
  }

  @census.pages += 1
  @census.bytes += content.size()

  var lower_pages = List<u32>(), families: List<Family> = [Family { end: content.size() }], at = 0
  while at < content.size() {
    while families[families.size - 1].end == at { families.pop() }
    edit family = families[families.size - 1]
    children = content.children(at)
    if not at < children.start <= children.end <= family.end {
      fail Flaw { page, problem: "has a branch that doesn't fit in its parent" }
    }

    role = content.role(at)
    if family.has_proxies == (role != :proxy) {
      fail Flaw { page, problem: "has nodes among proxies" }
    }

    family.has_proxies = role == :proxy
    families.push(Family { end: children.end })

    if role.is_node { @census.nodes += 1 }
    if role.has_id {
      id = content.id(at)
      if pages.home(id, version) != page or not @ids.add(id) {
        fail Flaw { page, problem: "has node {id}, which has another place" }
      }
    }

    if role == :proxy {
      lower = content.target(at)
      if pages.parent(lower, version) != page {
        fail Flaw { page: lower, problem: "has the wrong parent" }
      }

      lower_pages.push(lower)
    }

    at = children.start
  }

  lower_pages
}
