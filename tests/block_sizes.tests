// A disk is opened with a block size that isn't its own.

import random { Rng }
import statutes { Options, StorageError, Store, root }
import statutes/device { Address, Area, BlockSize, Device, DiskId }
import statutes/simulated_disk { Fate, SimulatedDisk }
import ./helpers { outline }
import ./model { contents, random_habits }
import ./old_disks { disk_from, earlier_disks, format_3_large_blocks }

// Keeps each area as one run of bytes, as a file would, and gives what it has of a short block.
type Files { block_size: BlockSize, areas: Map<Area, List<u8>> = Map(), writes: Int = 0 }

Files is Device {
  fn id(self) -> DiskId { DiskId(1) }

  fn block_size(self) -> BlockSize { @block_size }

  fn read(self, address: Address) -> List<u8>? {
    file = try @areas.get(address.area)
    start = address.index * @block_size
    if start < file.size { copy file[start..].first_items(@block_size) } else { none }
  }

  fn write(edit self, address: Address, take block: List<u8>) {
    edit file = @areas.get_or_insert(address.area, [])
    start = address.index * @block_size
    if file.size < start + block.size { file.grow_to(start + block.size, 0) }
    file[start..start + block.size].copy_from(block)
    @writes += 1
  }

  fn sync(self) {}
}

// Copies the first 100 blocks of each area.
fn Files.of(take disk: SimulatedDisk) -> Files {
  var files = Files { block_size: with Device = edit disk { Device.block_size() } }
  for area in Area.all {
    for index in 0..100 {
      address = Address { area, index }
      found = with Device = edit disk { Device.read(address) }
      if found is some(block) {
        with Device = edit files { Device.write(address, block) }
      }
    }
  }

  files
}

fn Files.expect_refusal_at(self, block_size: BlockSize) {
  var mistaken = Files { block_size, areas: @areas }
  with Device = edit mistaken { expect Store.open() fails :wrong_block_size }
  expect mistaken.writes == 0 and mistaken.areas == @areas
}

fn Files.expect_three_statutes(edit self) {
  with Device = edit self {
    var store = Store.open()
    expect outline(edit store) == "(A B C)" and store.audit().nodes == 4
    expect store.editions() == [1] and outline(edit store, as_at: 1) == "(A)"
    expect store.audit_as_at(1).nodes == 2
  }
}

const other_sizes: List<BlockSize> = [512, 2048, 4000, 8192, 16_384]

test "an opening with the wrong block size is refused, and writes nothing" {
  (own_size, wrong_sizes) = each<(BlockSize, List<BlockSize>)>((4096, other_sizes), (512, [4096]))
  var files = Files { block_size: own_size }
  with Device = edit files {
    var store = Store.open()
    for title in ["A", "B", "C"] {
      store.amend((edit draft) => {
        draft.insert(:last_in(root), :statute, title)
        if title == "A" { draft.publish(1) }
      })
    }

    if each(false, true) { store.checkpoint() }
  }

  for size in wrong_sizes { files.expect_refusal_at(size) }
  files.expect_three_statutes()
}

test "so is one of a disk that an earlier version wrote, before and after it's opened rightly" {
  var files = Files.of(try disk_from(format_3_large_blocks, 4096))
  for _ in 0..2 {
    for size in other_sizes { files.expect_refusal_at(size) }
    files.expect_three_statutes()
  }
}

// Gives the wrong size for a disk whose blocks keep their addresses.
type Misstated { block_size: BlockSize }

Misstated is Device {
  forward id, read, write, sync

  fn block_size(self) -> BlockSize { @block_size }
}

// Opens the store and amends it, until the disk fails.
fn work_at_random(edit rng: Rng) {
  var store = Store.open(Options { log_blocks: 1 + rng.below(8) }), model = contents(edit store)
  for _ in 0..rng.below(6) {
    habits = random_habits(edit rng)
    store.amend((edit draft) => model.amend_at_random(edit draft, edit rng, habits, changes: 5))
  }
}

// Returns a disk of any version that a power cut has left, and whether that garbled any block.
fn disk_at_random(edit rng: Rng) -> (SimulatedDisk, Bool) {
  var disk = SimulatedDisk.new([256, 257, 512, 4096, 16_384][rng.below(5)])
  with Device = edit disk { _ = Store.open() }
  if rng.chance(0.5) and rng.choice(earlier_disks()) is some(earlier) { disk = earlier }
  with Device = edit disk { Device.sync() }

  disk.fail_after(rng.below([30, 100][rng.below(2)]))
  with Device = edit disk {
    work_at_random(edit rng) catch StorageError(:disk_failed | :in_doubt) {}
  }

  fate = Fate.all[rng.below(Fate.all.size)]
  disk.cut_power_with(_ => fate)
  (disk, fate == :garbled)
}

fn expect_refusal(is_harmed: Bool) {
  expect Store.open() fails StorageError(failure)
    and (failure == :wrong_block_size or (is_harmed and failure is :damaged(_)))
}

test "whatever a disk has been through, only its own block size opens it or writes to it" (
  seed: Int,
) {
  set_time_limit(120s)
  var rng = random.new(seed)
  var (disk, is_harmed) = disk_at_random(edit rng)
  var worn = copy disk
  if rng.chance(0.3) {
    flipped = Address { area: [Area.log, :fragments][rng.below(2)], index: rng.below(3) }
    if worn.flip_bit(flipped, 130) { is_harmed = true }
  }

  files = Files.of(worn)
  own = files.block_size
  for number in [own - 1, own + 1, own / 2, own / 3, own * 2, 256, 256 + rng.below(16_129)] {
    block_size = BlockSize.of(number) else continue
    if block_size == own { continue }
    var mistaken = Files { block_size, areas: files.areas }
    with Device = edit mistaken { expect_refusal(is_harmed) }
    expect mistaken.writes == 0

    with Device = edit worn {
      with Device = Misstated { block_size } { expect_refusal(is_harmed) }
    }

    expect worn.counts.writes == disk.counts.writes
  }

  with Device = edit disk { _ = Store.open() }
  with Device = edit worn {
    _ = Store.open() catch StorageError(:damaged(_)) { expect is_harmed }
  }
}
