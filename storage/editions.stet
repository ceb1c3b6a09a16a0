// Dated editions of a pager's pages.
//
// The archive's index has a row for each edition, whose topic is -1 and whose number is the date.

import ./archive { Key }
import ./pager { Pager }

const dates_topic = -1

// What an amendment means for the editions. None of it is in the archive until it's committed.
pub type Pending { pub date: Int? = none }

// The date of the last edition that's dated then or earlier.
pub fn latest(edit pager: Pager, up_to: Int = Int.max_value()) -> Int? {
  archive.last_up_to(edit pager, Key { topic: dates_topic, number: up_to })?.key.number
}

// Oldest first.
pub fn dates(edit pager: Pager) -> List<Int> {
  var found = List<Int>(), up_to = Int.max_value()
  while latest(edit pager, up_to) is some(date) {
    found.push(date)
    up_to = date.checked_sub(1) else break
  }

  found.reversed()
}

// Adds to the draft what the archive needs. This has to come just before the commit.
pub fn Pending.record(self, edit pager: Pager) {
  if @date is some(date) {
    archive.set(edit pager, Key { topic: dates_topic, number: date }, 0)
  }
}
