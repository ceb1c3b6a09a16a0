import statutes { Store, root }
import statutes/device { Device }
import statutes/simulated_disk { SimulatedDisk }
import ./helpers { Withdrawn, empty_memory, outline, publish }
import ./providers { FailingReads }

with Device = SimulatedDisk.new(256)

test "any whole numbers are dates, and are listed oldest first" {
  var store = Store.open()
  expect store.editions() == []
  dates = [Int.min_value()] + List.filled_by(300, n => n - 150) + [Int.max_value()]
  for date in dates { publish(edit store, date) }
  expect store.editions() == dates

  store = Store.open()
  expect store.editions() == dates
  expect outline(edit store) == "" and store.audit().nodes == 1
}

test "a date that isn't later than the last is refused, and a later one can follow it" {
  var store = Store.open()
  publish(edit store, 5)
  store.amend((edit draft) => {
    expect draft.publish(each(5, 4, Int.min_value())) fails :not_after_last_edition(5)
    draft.publish(6)
  })

  expect store.editions() == [5, 6]
}

test "an amendment publishes only once, and its edition doesn't count until it commits" {
  var store = Store.open()
  store.amend((edit draft) => {
    draft.publish(5)
    expect draft.publish(each(4, 5, 6)) fails :already_publishing(5)
    expect draft.editions() == []
  })

  expect store.editions() == [5]
}

test "an amendment that fails publishes nothing, even if its edition would have been the first" {
  var store = Store.open()
  earlier = each<List<Int>>([], [1])
  for date in earlier { publish(edit store, date) }
  expect store.amend((edit draft) => {
    draft.publish(5)
    fail Withdrawn {}
  }) fails Withdrawn {}

  expect store.editions() == earlier
  store.amend((edit draft) => draft.insert(:last_in(root), :statute, "Act"))
  expect store.editions() == earlier
  publish(edit store, 5)
  expect store.editions() == earlier + [5]
}

test "an amendment isn't committed without an edition that the disk interrupted" {
  var store = Store.open()
  publish(edit store, 1)
  empty_memory(edit store)
  expect store.amend((edit draft) => {
    draft.insert(:last_in(root), :statute, "Act")
    with Device = FailingReads { left: 0 } { expect draft.publish(2) fails :disk_failed }
  }) fails :disk_failed

  expect outline(edit store) == "" and store.editions() == [1]
}
