// Damage to what only editions need, and what it means for amendments and the audit.

import statutes { NodeId, StorageError, Store, root }
import statutes/device { Address, Device }
import statutes/simulated_disk { SimulatedDisk }
import ./helpers { outline, publish }

with Device = SimulatedDisk.new()

test "damage to a repealed statute doesn't stop another from growing, and is still reported" {
  set_time_limit(120s)
  var store = Store.open()
  text = "x".repeat(100)
  (repealed, new) = store.amend((edit draft) => {
    first = draft.insert(:last_in(root), :statute, "Old")
    second = draft.insert(:last_in(root), :statute, "New")
    for _ in 0..1000 { draft.insert(:last_in(first), :clause, text) }
    draft.publish(1)
    (first, second)
  })

  store.amend((edit draft) => draft.repeal(repealed))
  flipped = Address { area: :fragments, index: each(2, 5, 20, 30) }
  store.checkpoint()
  expect Device.flip_bit(flipped, 400)
  store = Store.open()
  for _ in 0..3000 {
    store.amend((edit draft) => draft.insert(:last_in(new), :clause, text))
  }

  expect store.audit().nodes == 3002

  publish(edit store, 2)
  Device.cut_power(1)
  store = Store.open()
  expect outline(edit store, repealed, as_at: 1) fails :damaged(address) and address == flipped
  expect store.amend((edit draft) => draft.revive(repealed, 1, :last_in(root))) fails StorageError(
    :damaged(address)
  ) and address == flipped
  expect store.audit_as_at(1) fails :damaged(address) and address == flipped
  expect outline(edit store, new, as_at: 1) == "New"
  expect store.children(new, as_at: 2).map(node => node.text) == List.filled(3000, text)
  expect store.audit_as_at(2).nodes == 3002
}
