// Parses /proc/PID/fdinfo/FD. For an inotify instance, that has a line for each watch:
//
//     inotify wd:3 ino:984062 sdev:fe00000 mask:fff ignored_mask:0 fhandle-bytes:8 …
import codec
import ./btrfs
import ./identity { Device, FileId }

// `number` is the watch descriptor, and `mask` is the events that were asked for. `handle` tells
// apart the files that have had one inode number, and is empty if the file system has no handles.
pub data Entry { number: u32, mask: u32, file: FileId, handle: List<u8> = [] }

pub data Malformed { line_number: Int }

// Returns the watches, of which any other kind of descriptor has none. A watch's line that can't be
// understood is a failure, since skipping it would leave that watch uncounted.
pub fn parse(contents: [u8]) -> List<Entry> {
  var entries = List<Entry>(), line_number = 0
  for line in contents.split('\n') {
    line_number += 1
    if line.starts_with("inotify ") {
      entries.push(parse_entry(line) else fail Malformed { line_number })
    }
  }

  entries
}

fn parse_entry(line: [u8]) -> Entry? {
  device = Device.from_kernel(try u32.of(try hex_field(line, " sdev:")))
  handle = codec.from_hex(field(line, " f_handle:") else "") else []
  subvolume = if hex_field(line, " fhandle-type:") is some(kind) {
    btrfs.subvolume_in(kind, handle)
  } else {
    none
  }

  Entry {
    number: try u32.of(try hex_field(line, " wd:")),
    mask: try u32.of(try hex_field(line, " mask:")),
    file: FileId { device, subvolume, inode: try hex_field(line, " ino:") },
    handle,
  }
}

fn field(line: [u8], label: Str) -> [u8]? {
  (_, rest) = line.cut_bytes(label)
  (value, _) = (try rest).cut(' ')
  value
}

fn hex_field(line: [u8], label: Str) -> u64? { parse_hex(try field(line, label)) }

// `parse_digits` stops at 63 bits, and an inode number may have 64.
fn parse_hex(digits: [u8]) -> u64? {
  if not 1 <= digits.size <= 16 { return none }
  var value: u64 = 0
  for digit in digits { value = (value <<% 4) | u64(try digit.to_digit(16)) }
  value
}
