// Processes that share instances, or that can't be read.
import server/scenarios { CommandResult, main_host, run_command, write_file }
import /src/kernel { Kernel }
import ./machine { FakeKernel, add_process, watching_elsewhere, with_machine }

with Kernel = FakeKernel {}

test "an instance that's shared is counted once, even if it changes between reads" with scenarios {
  Kernel.shared_files = [(1, 3), (1, 4), (2, 3)]
  with_machine(() => {
    add_process(1, "parent", [watching_elsewhere([1, 2]), watching_elsewhere([1, 2])])
    add_process(2, "child", [watching_elsewhere([1, 2, 3]), watching_elsewhere([1, 2])])
    result = run_command("app -p 2,1")
    expect result.exit_code == 0 and result.stdout.starts_with("4 watches in 2 processes")
    expect result.stdout.contains("also holds watches counted under 1\n")
  })
}

test "without kcmp, identical instances are counted once, with a warning" with scenarios {
  Kernel.has_kcmp = false
  with_machine(() => {
    add_process(1, "parent", [watching_elsewhere([1, 2])])
    add_process(2, "child", [watching_elsewhere([1, 2]), watching_elsewhere([1])])
    result = run_command("app -p 1,2")
    expect result.exit_code == 3 and result.stdout.starts_with("3 watches in 2 processes")
    expect result.stderr.contains("those with identical watches were counted once")
    expect result.stderr.lines().size == 1
  })
}

test "a process that can't be read is left out, with a warning" with scenarios {
  with_machine(() => {
    add_process(1, "code", [watching_elsewhere([1])])
    add_process(2, "agent", [watching_elsewhere([2])])
    add_process(3, "odd", [watching_elsewhere([3]), "inotify wd:1\n"])
    main_host().edit_disk(disk => disk.denied = ["/proc/2/task/2/fdinfo/3"])
    result = run_command("app -p 1,2,3,4")
    expect result.exit_code == 3 and result.stdout.starts_with("1 watch in 1 process")
    expect result.stderr.lines() == [
      `watch-budget: left out process 2: "/proc/2/task/2/fdinfo/3": access is denied`,
      "watch-budget: left out process 3: line 3 of its fdinfo isn't understood",
      "watch-budget: left out process 4: it isn't running",
    ]
  })
}

test "a descriptor that isn't a number isn't silently skipped" with scenarios {
  with_machine(() => {
    add_process(1, "code", [])
    write_file("/proc/1/task/1/fdinfo/x", watching_elsewhere([1]))
    result = run_command("app -p 1")
    expect result.exit_code == 2 and result.stderr.contains("/proc/1/task/1/fdinfo/x")
  })
}

test "there's no report if no process can be read" with scenarios {
  with_machine(() => {
    expect run_command("app -p 4") == CommandResult {
      exit_code: 2,
      stderr: "watch-budget: left out process 4: it isn't running\n",
    }
  })
}
