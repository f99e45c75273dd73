// How the kernel names a watched file. /proc and stat spell the same device in different ways, so
// both are turned into these types before they're compared.
import unix { Metadata }

pub data Device { major: u32, minor: u32 }

// Only btrfs has subvolumes.
pub data FileId { device: Device, subvolume: u64? = none, inode: u64 }

// An inode number has 64 bits, so the largest ones are negative in a Metadata.
pub fn FileId.of(metadata: Metadata) -> FileId {
  FileId { device: Device.from_stat(u64.wrap(metadata.device)), inode: u64.wrap(metadata.inode) }
}

// Decodes the kernel's own form, which fdinfo prints: 12 bits of major above 20 bits of minor.
pub fn Device.from_kernel(number: u32) -> Device {
  claim result.major * (1 << 20) + result.minor == number and result.minor < 1 << 20

  Device { major: number >> 20, minor: number & 0xf_ffff }
}

// Decodes the form that stat returns, in which the major sits between the two parts of the minor.
pub fn Device.from_stat(number: u64) -> Device {
  // This is the C library's makedev.
  claim number
    == result.minor % (1 << 8)
      + result.major % (1 << 12) * (1 << 8)
      + result.minor / (1 << 8) * (1 << 20)
      + result.major / (1 << 12) * (1 << 44)

  Device {
    major: u32(((number >> 8) & 0xfff) | ((number >> 32) & 0xffff_f000)),
    minor: u32((number & 0xff) | ((number >> 12) & 0xffff_ff00)),
  }
}

expect Device.from_kernel(0xfe0_0000) == Device { major: 254, minor: 0 }
expect Device.from_stat(0xfe00) == Device { major: 254, minor: 0 }
expect Device.from_kernel(0x1031_2345) == Device { major: 259, minor: 0x1_2345 }
expect Device.from_stat(0x1231_0345) == Device { major: 259, minor: 0x1_2345 }
