// On btrfs, stat gives each subvolume a device of its own, while fdinfo names the device of the
// whole file system, whose subvolumes repeat each other's inode numbers. So a file there is known
// by the device of its mount, and by the subvolume in its file handle.
import io
import ./identity { Device }
import ./kernel { Kernel }

pub data Volume { device: Device, subvolume: u64 }

// The kernel wouldn't give a file's handle, so it may be on btrfs or not.
pub data NoHandle {}

// Returns the subvolume in a file handle, or none if it isn't a btrfs handle.
pub fn subvolume_in(kind: u64, handle: [u8]) -> u64? {
  // These are the kernel's FILEID_BTRFS_ types. Each begins with the inode and then the subvolume.
  if 0x4d <= kind <= 0x4f { handle.le64(8) } else { none }
}

// Returns none if the file isn't on btrfs.
pub fn volume_of(path: [u8]) -> Volume? {
  handle = match Kernel.file_handle(path) {
    :found(found) => found
    :unsupported => return none
    :unknown => fail NoHandle {}
  }

  subvolume = try subvolume_in(u64(handle.kind), handle.bytes)
  mounts: Path = "/proc/self/mountinfo"
  device = device_of_mount(io.read(mounts), handle.mount) else fail io.error(mounts, :missing)
  Volume { device, subvolume }
}

// A line of mountinfo begins with the mount's ID, its parent's, and MAJOR:MINOR.
fn device_of_mount(mountinfo: [u8], mount: Int) -> Device? {
  line = try mountinfo.split('\n').first_where(line => line.starts_with("{mount} "))
  (major, minor) = (try line.split(' ').get(2)).cut(':')
  Device {
    major: try u32.of(try major.parse_digits(10)),
    minor: try u32.of(try (try minor).parse_digits(10)),
  }
}
