// Chooses where to cut a fragment that has outgrown its page, so that close relatives stay
// together.

import ./fragment { Fragment, Run }
import ./outline

pub type Cut =
  | beside(Int)  // The branches from this offset on go to a page of their own.
  | below(Run)   // All of one entry's children do.

// A fragment that's smaller than this is rejoined. No entry may be larger, which is what ensures
// that a fragment always has a cut that's worth a page.
pub fn minimum_size(capacity: Int) -> Int { capacity / 4 }

// A cut between two top branches parts no child from its parent, so that comes first. Failing that,
// one branch is over half of the fragment. The cut then goes below the deepest branch that is, so
// no smaller one is ever divided.
//
// A fragment that's growing at its end is cut as late as it can be, to leave a fuller page behind.
pub fn choose(content: Fragment, capacity: Size, is_appending: Bool) -> Cut {
  require content.size() > capacity

  claim if result is :beside(at) { capacity / 4 <= at <= content.size() - capacity / 4 }

  // No cut goes through an entry, or parts a node from only some of its children.
  spec bytes = content.bytes.value
  claim if content.is_whole() {
    match result {
      :beside(at) => Run { owner: none, start: at, end: bytes.size }.is_in(bytes)
      :below(run) => run.is_family_in(bytes)
    }
  }

  minimum = minimum_size(capacity)
  ideal = if is_appending { capacity } else { content.size() / 2 }
  var best: Int? = none, at = 0
  while at <= content.size() - minimum {
    proof if content.is_whole() and at < bytes.size { outline.skips(bytes, -1, at, bytes.size) }
    if at >= minimum and (best is not some(other) or (at - ideal).abs() < (other - ideal).abs()) {
      best = at
    }

    at = content.branch_end(at)
  }

  if best is some(boundary) { :beside(boundary) } else { :below(deepest_large_family(content)) }
}

// The children of the deepest branch that's over half of the fragment.
fn deepest_large_family(content: Fragment) -> Run {
  require content.size() >= 2 * fragment.proxy_size

  spec bytes = content.bytes.value
  claim if content.is_whole() { result.is_family_in(bytes) }

  var run = content.top(), at = 0
  while at < run.end {
    proof if content.is_whole() { outline.skips(bytes, run.owner_offset(), at, run.end) }
    end = content.branch_end(at)
    if 2 * (end - at) > content.size() {
      run = content.children(at)
      at = run.start
    } else {
      at = end
    }
  }

  run
}
