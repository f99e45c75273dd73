// Watches on btrfs, whose files are known by their subvolumes too.
import codec
import file_details
import server/scenarios { main_host, run_command, write_file }
import /src/kernel { Kernel }
import ./machine { FakeKernel, add_process, btrfs_handle, watch_line, watching, with_machine }

with Kernel = FakeKernel {}

// Returns the fdinfo line of a watch on the inode number that `path` has, in this btrfs subvolume.
fn watching_in_subvolume(subvolume: u64, path: Path) -> Text {
  inode = file_details.metadata(path, follow: true)?.inode else panic("the test made this file")
  watch_line(1, 0x23, inode).trim_end()
    + " fhandle-bytes:14 fhandle-type:4d f_handle:{codec.hex(btrfs_handle(u64(inode), subvolume))}\n"
}

test "on btrfs, a watch is matched by its mount's device and its subvolume" with scenarios {
  Kernel.subvolumes = Map.of_pairs([("/here/app", 256), ("/here/app/build", 300)])
  with_machine(() => {
    main_host().edit_disk(disk => disk.mount("app/build"))
    add_process(7, "code", [
      watching_in_subvolume(256, "app/src")
        + watching_in_subvolume(300, "app/build/out.js")
        + watching_in_subvolume(257, "app/src"),
    ])
    write_file(
      "/proc/self/mountinfo",
      "400 1 0:7 / /x rw - tmpfs x rw\n40 1 0:35 /home /here rw - btrfs /dev/sda rw\n",
    )
    lines = run_command("app -p 7 --list").stdout.lines().map(line => Text(line))
    expect lines[..2] == ["7\t/here/app/src", "7\t/here/app/build/out.js"]
    expect lines[2].starts_with("7\tunresolved") and lines[2].ends_with("0:35, subvolume 257")
    expect run_command("app -p 7 -t 2 -e app/src").stdout.ends_with("    1  /here/app/build\n")

    write_file("/proc/self/mountinfo", "")
    result = run_command("app -p 7")
    expect result.exit_code == 3 and result.stdout.contains("0 in the project folders")
    expect result.stderr.contains("couldn't find the btrfs mount of /here/app in")
  })
}

test "on btrfs, there's a warning if the kernel refuses to give file handles" with scenarios {
  Kernel.refused = ["/here/app"]
  with_machine(() => {
    add_process(7, "code", [watching_in_subvolume(256, "app/src")])
    result = run_command("app -p 7 -t 0")
    expect result.exit_code == 3 and result.stderr.contains("/here/app")
  })
}

test "whichever file handle is refused, the answer is the same or there's a warning"
    with scenarios {
  Kernel.subvolumes = Map.of_pairs([("/here/app", 256), ("/here/app/build", 300)])
  refused = each("/here/app", "/here/app/build", "/here/docs")
  watches_btrfs = each(true, false)
  with_machine(() => {
    main_host().edit_disk(disk => for path in ["app/build", "docs"] { disk.mount(path) })
    write_file("/proc/self/mountinfo", "40 1 0:35 /home /here rw - btrfs /dev/sda rw\n")
    on_btrfs = watching_in_subvolume(256, "app/src") + watching_in_subvolume(300, "app/build")
    add_process(7, "code", [watching(["docs"]), if watches_btrfs { on_btrfs } else { "" }])
    expected = run_command("app docs -p 7 --list")
    expect expected.exit_code == 0 and not expected.stdout.contains("unresolved")

    // Handles only matter to watches on btrfs.
    Kernel.refused = [refused]
    result = run_command("app docs -p 7 --list")
    expect result == expected
      or (watches_btrfs and result.exit_code == 3 and result.stderr.contains(refused))
  })
}
