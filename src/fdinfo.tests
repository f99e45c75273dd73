const header = "pos:\t0\nflags:\t00\nmnt_id:\t21\nino:\t2064\n"

test "reads what a real kernel printed" {
  contents = header
    + "inotify wd:1a ino:1 sdev:1f mask:fff ignored_mask:0 fhandle-bytes:c fhandle-type:1 "
    + "f_handle:bd042b7d0100000000000000\n"
    + "inotify wd:3 ino:984062 sdev:fe00000 mask:2 ignored_mask:0 fhandle-bytes:8 fhandle-type:1 "
    + "f_handle:624098000c6bf22c\n"
  (memory, disk) = (Device { major: 0, minor: 31 }, Device { major: 254, minor: 0 })
  expect parse(contents) == [
    Entry {
      number: 26,
      mask: 0xfff,
      file: FileId { device: memory, inode: 1 },
      handle: [0xbd, 0x04, 0x2b, 0x7d, 1, 0, 0, 0, 0, 0, 0, 0],
    },
    Entry {
      number: 3,
      mask: 2,
      file: FileId { device: disk, inode: 0x98_4062 },
      handle: [0x62, 0x40, 0x98, 0, 0x0c, 0x6b, 0xf2, 0x2c],
    },
  ]
}

test "other descriptors have no watches" {
  other = each(
    "",
    "tfd:        5 events:       19 data:     5  pos:0 ino:810 sdev:f\n",
    "fanotify ino:4f969 sdev:800013 mflags:0 mask:3b ignored_mask:40000000\n",
  )
  expect parse(header + other).is_empty()
}

test "an inode may use all 64 bits" {
  entries = parse("inotify wd:1 ino:ffffffffffffffff sdev:1f mask:2 ignored_mask:0")
  expect entries.map(entry => entry.file.inode) == [u64.max_value()]
}

test "a watch that can't be understood is reported" {
  line = each(
    "inotify wd:1 sdev:1f mask:2",
    "inotify wd:1 ino: sdev:1f mask:2",
    "inotify wd:1 ino:xyz sdev:1f mask:2",
    "inotify wd:1 ino:10000000000000000 sdev:1f mask:2",
    "inotify wd:1 ino:1 sdev:100000000 mask:2",
  )
  expect parse(header + line) fails Malformed { line_number: 5 }
}

test "every line is one watch, in order" (watches: List<(u32, u64)>) {
  var contents = copy header
  for (number, inode) in watches {
    contents.add("inotify wd:{number.hex(1)} ino:{inode.hex(1)} sdev:1f mask:2 ignored_mask:0\n")
  }

  expect parse(contents).map(entry => (entry.number, entry.file.inode)) == watches
}
