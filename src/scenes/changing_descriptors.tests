// Descriptors that are closed or reused while the processes are read.
import random
import sim
import tasks
import server/scenarios { run_command, start_command, write_file }
import /src/holdings { Holdings }
import /src/kernel { Kernel }
import /src/processes
import ./disturbances { changing_in_the_walk, whenever_it_changes }
import ./machine { FakeKernel, add_process, install, watching, with_machine }
import ./output { ended_warning, section }

with Kernel = FakeKernel {}

test "a descriptor that's reused doesn't have its instance counted twice" with scenarios {
  with_machine(
    () => whenever_it_changes(
      "app -p 1,2 --list",
      () => {
        Kernel.shared_files = [(1, 3), (2, 3)]
        for pid in 1..=2 { add_process(pid, "tool", [watching(["app"])]) }
      },
      () => {
        Kernel.shared_files = []
        add_process(1, "tool", [""])
      },
      result => { expect result.stdout.lines().size == 1 },
    )
  )
}

// This is main with a sleep for its walk, so that a test can step in once on each side of that.
fn count_watches() -> u8 {
  first = processes.survey([7, 8, 9])
  _ = tasks.sleep(1m)
  Console.print("{processes.confirm(first).watches.size}")
  0
}

test "if a descriptor is closed or reused in each reading, the count is one that was true" (
  seed: u32,
) with scenarios {
  var rng = random.new(Int(seed))
  at_first = Holdings.draw(edit rng)
  var in_between = copy at_first
  in_between.change_a_descriptor(edit rng)
  var at_last = copy in_between
  at_last.change_a_descriptor(edit rng)

  // A reading takes up to 18 file operations.
  (early, late) = (rng.between(1, 20), rng.between(1, 20))
  scenarios.run(count_watches, autostart: false, () => {
    install(at_first)
    process = start_command("")
    _ = sim.pause_at_file_operation(early, 1s, () => tasks.sleep(1s), _ => install(in_between))
    install(in_between)
    _ = sim.pause_at_file_operation(
      late,
      1m,
      () => process.wait_for_exit(1h),
      _ => install(at_last),
    )
    count = process.stdout().trim().to_int()
    expect count == in_between.charges().size or count == at_last.charges().size
  })
}

test "an instance is counted once even if its descriptors never stop changing" with scenarios {
  Kernel.shared_files = [(7, 3), (7, 4)]
  with_machine(() => {
    add_process(7, "tool", [watching(["app"]), watching(["app"])])

    // In every other reading, a descriptor is reused just before it's compared.
    is_spoiled_first = each(false, true)
    if is_spoiled_first { Kernel.compare.answer_next(:different) }  // It's compared once more then.
    for reading in 0..6 {
      Kernel.compare.answer_next(
        if (reading % 2 == 0) == is_spoiled_first { :different } else { :same }
      )
    }

    result = run_command("app -p 7")
    expect section(result, :processes)[1] == "  7  tool             1        1           0"
    expect result.exit_code == 3 and result.stderr.contains("descriptors kept changing")
  })
}

test "a descriptor that changed in the walk and is then reused isn't counted twice" with scenarios {
  Kernel.shared_files = [(7, 3), (7, 4)]
  with_machine(() => {
    add_process(7, "tool", [watching(["app"]), watching(["app/src"])])

    // Descriptor 4 has its own instance at first. It becomes a dup of 3, and is another file just
    // whenever they're compared, up to the end of the second reading.
    for _ in 0..3 { Kernel.compare.answer_next(:different) }
    result = changing_in_the_walk("app -p 7 --list", () => add_process(7, "tool", [
      watching(["app"]),
      watching(["app"]),
    ]))
    expect result.stdout == "7\t/here/app\n" and result.stderr == ended_warning("1 watch")
  })
}

test "a descriptor that's reused in the same way in both readings isn't counted twice"
    with scenarios {
  Kernel.shared_files = [(7, 3), (7, 4)]
  scenarios.run(count_watches, autostart: false, () => {
    write_file("app/file", "")
    for pid in 8..=9 { add_process(pid, "tool", []) }
    add_process(7, "tool", [watching(["app"]), watching(["app"])])

    // Descriptor 4 is a dup of 3, but is another file at the first reading's comparison, and again
    // from some moment in the next.
    Kernel.compare.answer_next(:different)
    process = start_command("")
    _ = tasks.sleep(1s)
    _ = sim.pause_at_file_operation(
      each(1..=12),
      1m,
      () => process.wait_for_exit(1h),
      _ => {
        Kernel.shared_files = []
        add_process(7, "tool", [watching(["app"]), ""])
      },
    )

    expect process.stdout() == "1\n"
  })
}

test "idle processes are read just twice" with scenarios {
  with_machine(() => {
    add_process(7, "tool", [watching(["app"]), watching(["app"])])

    // The two instances are compared in each reading, and once in between.
    expect run_command("app -p 7").exit_code == 0 and Kernel.compare.calls.size == 3
  })
}
