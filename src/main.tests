// These tests run the real main on a simulated machine, whose /proc is made of ordinary files.
import server/scenarios { CommandResult, main_host, run_command, start_command, write_file }
import ./kernel { Comparison, Kernel }

// `shared_files` lists the (pid, fd) pairs that all lead to one open file.
shared type FakeKernel { shared_files: List<(i32, i32)> = [], has_kcmp: Bool = true }

FakeKernel is Kernel {
  fn compare(self, pid: i32, fd: i32, other_pid: i32, other_fd: i32) -> Comparison {
    if not @has_kcmp { return :unknown }
    is_same = @shared_files.has((pid, fd)) and @shared_files.has((other_pid, other_fd))
    if is_same { :same } else { :different }
  }
}

with Kernel = FakeKernel {}

fn with_machine(scene: fn()) { scenarios.run(main, autostart: false, scene) }

fn watch_line(number: Int, device: Int, inode: Int) -> Text {
  "inotify wd:{number.hex(1)} ino:{inode.hex(1)} sdev:{device.hex(1)} mask:fff ignored_mask:0\n"
}

// Returns the fdinfo of an instance whose watches are on a disk that the machine doesn't have.
fn watching_elsewhere(inodes: [Int]) -> Text {
  inodes.map(inode => watch_line(inode, 0x7f0_0001, inode)).join("")
}

// Adds a process whose descriptors, from 3 up, have this fdinfo.
fn add_process(pid: Int, name: Str, descriptors: [Text]) {
  write_file("/proc/{pid}/comm", "{name}\n")
  write_file("/proc/{pid}/fdinfo/0", "pos:\t0\nflags:\t02\n")
  for index, lines in descriptors {
    write_file("/proc/{pid}/fdinfo/{index + 3}", "pos:\t0\nflags:\t00\n{lines}")
  }
}

test "counts each process's watches, however often it's named" with scenarios {
  with_machine(() => {
    add_process(200, "node", [watching_elsewhere([1, 2]), watching_elsewhere([1])])
    add_process(31, "vim", [])
    expected = """
      3 watches in 2 processes.

      PID  PROCESS  INSTANCES  WATCHES
       31  vim              0        0
      200  node             2        3

      """
    expect run_command("-p 200,31 --pid 200") == CommandResult { stdout: expected }
  })
}

test "an instance that's shared is counted once, even if it changes between reads" with scenarios {
  Kernel.shared_files = [(1, 3), (1, 4), (2, 3)]
  with_machine(() => {
    add_process(1, "parent", [watching_elsewhere([1, 2]), watching_elsewhere([1, 2])])
    add_process(2, "child", [watching_elsewhere([1, 2, 3]), watching_elsewhere([1, 2])])
    result = run_command("-p 2,1")
    expect result.exit_code == 0 and result.stdout.starts_with("4 watches in 2 processes")
    expect result.stdout.contains("also holds watches counted under 1\n")
  })
}

test "without kcmp, identical instances are counted once, with a warning" with scenarios {
  Kernel.has_kcmp = false
  with_machine(() => {
    add_process(1, "parent", [watching_elsewhere([1, 2])])
    add_process(2, "child", [watching_elsewhere([1, 2]), watching_elsewhere([1])])
    result = run_command("-p 1,2")
    expect result.exit_code == 3 and result.stdout.starts_with("3 watches in 2 processes")
    expect result.stderr.contains("those with identical watches were counted once")
  })
}

test "a process that can't be read is left out, with a warning" with scenarios {
  with_machine(() => {
    add_process(1, "code", [watching_elsewhere([1])])
    add_process(2, "agent", [watching_elsewhere([2])])
    add_process(3, "odd", [watching_elsewhere([3]), "inotify wd:1\n"])
    main_host().edit_disk(disk => disk.denied = ["/proc/2/fdinfo/3"])
    result = run_command("-p 1,2,3,4")
    expect result.exit_code == 3 and result.stdout.starts_with("1 watch in 1 process")
    expect result.stderr.lines() == [
      `watch-budget: left out process 2: "/proc/2/fdinfo/3": access is denied`,
      "watch-budget: left out process 3: line 3 of its fdinfo isn't understood",
      "watch-budget: left out process 4: it isn't running",
    ]
  })
}

test "there's no report if no process can be read" with scenarios {
  with_machine(() => {
    expect run_command("-p 4") == CommandResult {
      exit_code: 2,
      stderr: "watch-budget: left out process 4: it isn't running\n",
    }
  })
}

test "a wrong command line is refused" with scenarios {
  with_machine(() => {
    for arguments in ["", "-p 0", "-p 1,", "-p one", "-p 2147483648", "-p ''"] {
      result = run_command(arguments)
      expect result.exit_code == 2 and result.stdout == "" and result.stderr.contains("--pid")
    }
  })
}

test "a reader that goes away ends the tool with 141" with scenarios {
  with_machine(() => {
    add_process(1, "code", [])
    process = start_command("-p 1")
    process.close_output()
    expect process.wait_for_exit(1m) == 141
  })
}
