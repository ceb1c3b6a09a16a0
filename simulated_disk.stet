// A disk in memory, which counts its requests and can lose power at any of them.

pub module

import clock { random_id }
import random
import ./device { Address, BlockSize, Device, DeviceFailed, DiskId }

// What a power cut does to a write that hadn't been synced. A torn write has its first half on the
// disk, and a garbled one leaves noise.
pub type Fate = kept | lost | torn | garbled

pub data Counts { reads: Int = 0, writes: Int = 0, syncs: Int = 0 }

pub type SimulatedDisk {
  block_size: BlockSize,
  id: DiskId? = none,
  durable: Map<Address, List<u8>> = Map(),
  unsynced: Map<Address, List<u8>> = Map(),
  requests_left: Size? = none,
  pub readonly counts: Counts = Counts {},
}

pub fn SimulatedDisk.new(block_size: BlockSize = 4096) -> SimulatedDisk {
  SimulatedDisk { block_size }
}

// Carries out this many more reads, writes and syncs, and fails all that come after them.
pub fn SimulatedDisk.fail_after(edit self, requests: Size) { @requests_left = requests }

// Ends a failure in which the power stayed on, so that unsynced writes are still waiting.
pub fn SimulatedDisk.resume(edit self) { @requests_left = none }

// Cuts the power and restores it. The seed decides what becomes of each unsynced write.
pub fn SimulatedDisk.cut_power(edit self, seed: Int) {
  var rng = random.new(seed)

  // With even odds for each write, a long run of them would hardly ever be nearly whole.
  chance_of_harm = [0.0, 0.1, 0.5, 1.0][rng.below(4)]
  @cut_power_with(_ => {
    if rng.chance(chance_of_harm) { [Fate.lost, :torn, :garbled][rng.below(3)] } else { :kept }
  })
}

// Cuts the power and restores it, asking what becomes of each unsynced write, oldest first.
pub fn SimulatedDisk.cut_power_with(edit self, fate_of: fn(Address) -> Fate) {
  for address, block in @unsynced {
    match fate_of(address) {
      :kept => @durable[address] = block
      :lost => {}
      :torn => {
        edit stored = @durable.get_or_insert(address, List.filled(block.size, u8(0)))
        half = block.size / 2
        stored[..half].copy_from(block[..half])
      }
      :garbled => {
        var noise = random.new(address.index)
        @durable[address] = noise.bytes(block.size)
      }
    }
  }

  @unsynced.clear()
  @resume()
}

// Flips one bit of a synced block, as a worn disk might. Returns false if there's no such bit.
pub fn SimulatedDisk.flip_bit(edit self, address: Address, bit: Size) -> Bool {
  edit block = @durable.get(address) else return false
  edit byte = block.get(bit / 8) else return false
  byte ^= u8(1) << (bit % 8)
  true
}

fn SimulatedDisk.begin_request(edit self) {
  left = @requests_left else return
  if left == 0 { fail DeviceFailed {} }
  @requests_left = left - 1
}

pub SimulatedDisk is Device {
  // It's drawn when it's first needed, so that copies of a new disk are different disks.
  fn id(edit self) -> DiskId uses Random {
    id = @id else DiskId(random_id(Int.max_value()))
    @id = id
    id
  }

  fn block_size(self) -> BlockSize { @block_size }

  fn read(edit self, address: Address) -> List<u8>? {
    @begin_request()
    @counts.reads += 1
    @unsynced.get(address) else @durable.get(address)
  }

  fn write(edit self, address: Address, take block: List<u8>) {
    if block.size != @block_size { panic("a write has to be exactly one block") }
    @begin_request()
    @counts.writes += 1
    @unsynced[address] = block
  }

  fn sync(edit self) {
    @begin_request()
    @counts.syncs += 1
    for (address, block) in replace(edit @unsynced, Map()).into_list() { @durable[address] = block }
  }
}
