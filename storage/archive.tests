import random
import ../device { Device }
import ../simulated_disk { SimulatedDisk }
import ./pager { Options }

with Device = SimulatedDisk.new(256)

fn is_well_formed(_address: Address, _bytes: [u8]) -> Bool { true }

fn open() -> Pager {
  Pager.open(Options { cache_pages: 1 }, is_well_formed, format)
}

fn random_key(edit rng: random.Rng, spread: Int) -> Key {
  extreme = [Int.min_value(), Int.max_value()][rng.below(2)]
  number = if rng.chance(0.05) { extreme } else { rng.below(spread) - spread / 2 }
  Key { topic: rng.below(5) - 2, number }
}

test "the index agrees with a plain map" (seed: Int) {
  set_time_limit(120s)
  var pager = open(), rng = random.new(seed), model = Map<Key, Int>()
  spread = [3, 50, 10_000][rng.below(3)]
  for value in 0..300 {
    key = random_key(edit rng, spread)
    set(edit pager, key, value)
    model[key] = value
    if rng.chance(0.05) {
      pager.commit()
      pager = open()
    }

    wanted = random_key(edit rng, spread)
    earlier = model.keys().filter(it => it.topic == wanted.topic and it.number <= wanted.number)
    last = earlier.max_by(it => it.number)
    expect last_up_to(edit pager, wanted)?.key == last
    expect get(edit pager, wanted) == model.get(wanted)
  }

  for key, value in model { expect get(edit pager, key) == value }
}

test "a search reads few pages, in whichever order the keys came" {
  var pager = open()
  step = each(1, -1)
  for n in 0..5000 { set(edit pager, Key { topic: 0, number: step * n }, n) }
  pager.commit()
  pager.checkpoint()

  // A page has at least 5 rows, so there are 5 levels and the header.
  before = Device.counts.reads
  expect get(edit pager, Key { topic: 0, number: step * 1234 }) == 1234
  expect Device.counts.reads - before <= 6
}

test "a page of the index that isn't whole rows is reported" {
  var pager = open()
  page = each(0, 1)
  pager.put(address_of(page), Frozen.of(List.filled(each(0, 25), u8(0))))
  expect get(edit pager, Key { topic: 0, number: 0 }) fails :damaged(address)
    and address == address_of(page)
}
