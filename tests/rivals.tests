// Several stores are open on one disk, and take turns while it fails and its labels rot.

import random { Rng }
import statutes { Options, StorageError, Store, root }
import statutes/device { Address, Device }
import statutes/simulated_disk { SimulatedDisk }

type Rivals {
  stores: List<Store> = [],  // The latest is last.
  committed: List<Text> = [],
  in_doubt: List<Text> = [],
}

fn Rivals.open(edit self, edit rng: Rng) {
  @stores.push(Store.open(Options { log_blocks: [1, 100][rng.below(2)] }))
}

fn Rivals.amend(edit self, which: Int, title: Str) {
  @stores[which].amend((edit draft) => draft.insert(:last_in(root), :statute, title)) catch e {
    if e is StorageError(:in_doubt) { @in_doubt.push(title) }
    fail e
  }

  @committed.push(title)
}

fn Rivals.take_turn(edit self, edit rng: Rng, title: Str) {
  if @stores.is_empty() or rng.chance(0.2) { return @open(edit rng) }

  latest = @stores.size - 1
  which = if rng.chance(0.5) { latest } else { rng.below(@stores.size) }
  if rng.chance(0.3) { @stores[which].checkpoint() } else { @amend(which, title) }
  expect which == latest
}

test "only the latest store commits, and no other can lose its amendments" (seed: Int) {
  set_time_limit(120s)
  for run in 0..20 {
    with Device = SimulatedDisk.new(256) {
      var rng = random.new(seed ^ run), rivals = Rivals {}
      rivals.open(edit rng)
      rotten_turn = rng.below(24)
      for turn in 0..12 {
        if turn == rotten_turn {
          _ = Device.flip_bit(Address { area: :log, index: rng.below(2) }, 3)
        }

        if rng.chance(0.3) { Device.fail_after(rng.below(16)) }
        rivals.take_turn(edit rng, "{turn}") catch StorageError(_) {}
        if rng.chance(0.7) { Device.cut_power(rng.below(1 << 30)) } else { Device.resume() }
      }

      var store = Store.open() catch StorageError(:damaged(_)) {
        expect rotten_turn < 12
        continue
      }

      titles = store.children(root).map(node => node.text)
      expect titles.filter(title => not rivals.in_doubt.has(title)) == rivals.committed
    }
  }
}
