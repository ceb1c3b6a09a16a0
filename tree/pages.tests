import ../device { Device }
import ../simulated_disk { SimulatedDisk }

with Device = SimulatedDisk.new(256)

fn add_clause(edit pages: Pages) -> (Int, u32) {
  id = pages.new_id()
  (id, pages.add(fragment.entry(:node, :clause, id, "text")))
}

test "a new store has only its root" {
  var pages = Pages.open(Options {})
  expect pages.home(root_id) == root_page and pages.parent(root_page) == no_page
  for id in [-1, 0, 2, Int.max_value()] { expect pages.home(id) is none }
}

test "the tables follow what's put in each page, across many pages of their own" {
  var pages = Pages.open(Options {})
  added = List.filled_by(200, _ => add_clause(edit pages))
  holders = added.map(((_, page)) => pages.add(fragment.proxy(page)))
  pages.pager.commit()

  pages = Pages.open(Options {})
  for i, (id, page) in added {
    expect pages.home(id) == page and pages.parent(page) == holders[i]
  }
}

test "freed pages are used again, but ids aren't" {
  var pages = Pages.open(Options {})
  added = List.filled_by(3, _ => add_clause(edit pages))
  expect added == [(2, 2), (3, 3), (4, 4)]
  for (id, page) in added[..2] {
    pages.forget_id(id)
    pages.free(page)
  }

  expect pages.home(2) is none
  expect List.filled_by(3, _ => add_clause(edit pages)) == [(5, 3), (6, 2), (7, 5)]
}

test "the last page number isn't followed by the first" {
  var pages = Pages.open(Options {})
  header = Header { ..pages.header(), next_page: 0xffff_ffff }
  pages.pager.put(address_of(0), Frozen.of(header.bytes()))
  expect add_clause(edit pages) fails :full
}
