import ../device { Device }
import ../simulated_disk { SimulatedDisk }
import ../storage/errors { StorageError }
import ../storage/pager { Options }
import ./fragment { Fragment }

with Device = SimulatedDisk.new(256)

fn clause(id: Int) -> Fragment { fragment.entry(:node, :clause, id, "x".repeat(46)) }

fn append_to_root(edit pages: Pages, branch: Fragment) {
  children = pages.read(root_page).children(0)
  pages.splice(root_page, children.gap_at(children.end), branch)
}

fn append_to_page(edit pages: Pages, page: u32, branch: Fragment) {
  whole = pages.read(page).top()
  pages.splice(page, whole.gap_at(whole.end), branch)
}

// The root has a proxy for page 2, which has node 2.
fn sound_store() -> Pages {
  var pages = Pages.open(Options {})
  lower = pages.add(clause(pages.new_id()))
  append_to_root(edit pages, fragment.proxy(lower))
  pages
}

fn problem_after(harm: fn(edit Pages) fails StorageError) -> Text {
  var pages = sound_store()
  harm(edit pages)
  _ = audit(edit pages) catch Flaw(flaw) { return "{flaw}" }
  "none"
}

test "a sound store is counted" {
  var pages = sound_store()
  expect audit(edit pages) == Census { nodes: 2, pages: 2, bytes: 14 + 9 + 60, height: 2 }
}

test "each kind of flaw is found" {
  expect problem_after((edit pages) => append_to_page(edit pages, 2, clause(2)))
    == "page 2 has node 2, which has another place"
  expect problem_after((edit pages) => append_to_root(edit pages, fragment.proxy(2)))
    == "page 2 has two proxies"
  expect problem_after((edit pages) => append_to_root(edit pages, clause(pages.new_id())))
    == "page 1 has nodes among proxies"
  expect problem_after((edit pages) => { _ = pages.add(clause(pages.new_id())) })
    == "page 3 is neither free nor in use"
  expect problem_after((edit pages) => pages.free(pages.add(clause(pages.new_id()))))
    == "page 3 has lost node 3"
  expect problem_after((edit pages) => { _ = pages.add(fragment.proxy(2)) })
    == "page 2 has the wrong parent"
  expect problem_after(
    (edit pages) => append_to_root(edit pages, fragment.proxy(pages.add(fragment.empty())))
  ) == "page 3 should have been rejoined"
}
