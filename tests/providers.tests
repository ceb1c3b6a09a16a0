// Providers of `Device` that wrap the surrounding disk, and fail some of its requests.

import statutes/device { Address, Device, DeviceFailed }

// Carries out this many reads, and fails the rest.
pub data FailingReads { left: Int }

pub FailingReads is Device {
  forward id, block_size, write, sync

  fn read(edit self, address: Address) -> List<u8>? {
    if @left == 0 { fail DeviceFailed {} }
    @left -= 1
    Device.read(address)
  }
}

// Fails every read of one block.
pub data FailingBlock { address: Address }

pub FailingBlock is Device {
  forward id, block_size, write, sync

  fn read(self, address: Address) -> List<u8>? {
    if address == @address { fail DeviceFailed {} }
    Device.read(address)
  }
}

// Fails just one request. A write or a sync that fails may have been carried out anyway.
pub data Hiccup { requests_left: Int, is_carried_out: Bool }

fn Hiccup.request(edit self, carry_out: fn() fails DeviceFailed) {
  @requests_left -= 1
  is_failing = @requests_left == -1
  if not is_failing or @is_carried_out { carry_out() }
  if is_failing { fail DeviceFailed {} }
}

pub Hiccup is Device {
  forward id, block_size

  fn read(edit self, address: Address) -> List<u8>? {
    @request(() => {})
    Device.read(address)
  }

  fn write(edit self, address: Address, take block: List<u8>) {
    @request(() => Device.write(address, block))
  }

  fn sync(edit self) { @request(() => Device.sync()) }
}
