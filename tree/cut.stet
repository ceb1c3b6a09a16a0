// Chooses where to cut a fragment that has outgrown its page, so that close relatives stay
// together.

import ./fragment { Run }

pub type Cut =
  | beside(Int)  // The branches from this offset on go to a page of their own.
  | below(Run)   // All of one entry's children do.

// A fragment that's smaller than this is rejoined. No entry may be larger, which is what ensures
// that a fragment always has a cut that's worth a page.
pub fn minimum_size(capacity: Int) -> Int { capacity / 4 }

// A cut between two top branches parts no child from its parent, so that comes first. Failing that,
// one branch is over half of the fragment. The cut then goes below the deepest branch that is, so
// no smaller one is ever divided.
//
// A fragment that's growing at its end is cut as late as it can be, to leave a fuller page behind.
pub fn choose(bytes: [u8], capacity: Size, is_appending: Bool) -> Cut {
  require bytes.size > capacity

  claim if result is :beside(at) { capacity / 4 <= at <= bytes.size - capacity / 4 }

  minimum = minimum_size(capacity)
  ideal = if is_appending { capacity } else { bytes.size / 2 }
  var best: Int? = none, at = 0
  while at <= bytes.size - minimum {
    invariant if best is some(found) { minimum <= found <= bytes.size - minimum }

    if at >= minimum and (best is not some(other) or (at - ideal).abs() < (other - ideal).abs()) {
      best = at
    }

    at = fragment.branch_end(bytes, at)
  }

  if best is some(boundary) { :beside(boundary) } else { :below(deepest_large_family(bytes)) }
}

// The children of the deepest branch that's over half of the fragment.
fn deepest_large_family(bytes: [u8]) -> Run {
  var run = fragment.top(bytes), at = 0
  while at < run.end {
    end = fragment.branch_end(bytes, at)
    if 2 * (end - at) > bytes.size {
      run = fragment.children(bytes, at)
      at = run.start
    } else {
      at = end
    }
  }

  run
}
