// These tests run the real main on a simulated machine.
import io
import random
import sim
import tasks
import server/scenarios { CommandResult, run_command, start_command, write_file }
import ./holdings { Holdings }
import ./kernel { Kernel }
import ./layouts { is_within, path_of }
import ./scenes/disturbances { changing_in_the_walk, whenever_it_changes }
import ./scenes/machine {
  FakeKernel, add_process, add_watched_folders, install, start_afresh, watching,
  watching_generation, with_empty_machine, with_machine,
}
import ./scenes/output {
  Proposal, began_warning, ended_warning, listed_paths, listed_watches, section,
}

with Kernel = FakeKernel {}

test "--help describes every option" with scenarios {
  expected = """
    usage: watch-budget [options] FOLDER...
    Shows which paths the file watches of some processes are on, and which folders to exclude.
      FOLDER                  the project folders
      -p, --pid PIDS          the processes to look at, with commas between them (can be repeated)
      -t, --target N          the most watches that may remain, or else 80% of the kernel's limit (at least 0)
      -e, --essential FOLDER  a folder that has to stay watched, with * for any part of a name (can be repeated)
      --skip FOLDER           a folder that isn't walked, so watches in it are unresolved (can be repeated)
      --patterns              propose patterns too, such as app/**/dist/**
      --depth N               how many levels of subfolders to show (at least 0) (2 by default)
      --top N                 how many subfolders to show for each folder (at least 0) (10 by default)
      --list                  print each watch's process and path in place of the report
      -h, --help

    """
  with_machine(() => {
    expect run_command("--help") == CommandResult { stdout: expected }
  })
}

test "a watch that begins during the walk is counted, as unresolved" with scenarios {
  with_machine(() => {
    start_afresh(["app/a", "app/b", "app/c", "app/d", "app/e"])
    add_process(7, "code", [watching(["app/a", "app/b", "app/c"])])
    result = changing_in_the_walk("-p 7 -t 2 app", () => add_process(7, "code", [
      watching(["app/b", "app/c", "app/d", "app/e"], 2),
    ]))
    expect section(result, :overview)
      == ["4 watches in 1 process: 2 in the project folders, 2 unresolved."]
    expect Proposal.of(result).verdict[0] == "Excluding 2 folders saves 2 watches and leaves 2."
    expect Proposal.of(result).rows == ["1  /here/app/b", "1  /here/app/c"]
    expect result.stderr == ended_warning("1 watch") + began_warning("2 watches")
    expect result.exit_code == 3
  })
}

test "the target isn't called met because a tool started or restarted its watcher" with scenarios {
  with_machine(() => {
    paths: List<Path> = ["app", "app/build", "app/src"]
    add_process(7, "code", [watching(paths[..each(0, 1, 3)])])
    result =
      changing_in_the_walk("-p 7 -t 1 app", () => add_process(7, "code", [watching(paths, 4)]))
    expect result.stdout.starts_with("3 watches") and not result.stdout.contains("already met")
    expect result.exit_code == 3 and result.stderr.contains("began during the run")
  })
}

test "a new instance isn't mistaken for an old one that has the same watches" with scenarios {
  with_machine(() => {
    lines = watching(["app"])

    // Processes 5 and 6 share an instance as well, or they don't.
    is_shared = each(false, true)
    Kernel.shared_files = if is_shared { [(5, 3), (6, 3)] } else { [] }
    first = if is_shared { watching(["app/src"]) } else { "" }
    add_process(5, "tool", [first])
    add_process(6, "tool", [first, lines])
    add_process(7, "tool", [lines])
    add_process(8, "tool", [])
    result = changing_in_the_walk("-p 5,6,7,8 app", () => {
      add_process(5, "tool", [first, lines])
      add_process(6, "tool", [first, lines, lines])
      add_process(7, "tool", [""])
      add_process(8, "tool", [lines])
    })

    // These are the last columns: instances, watches and unresolved.
    expect section(result, :processes)[1..].map(row => row.words().list()[2..5].join(" "))
      == [if is_shared { "2 2 1" } else { "1 1 1" }, "2 2 1", "0 0 0", "1 1 1"]
    expect result.stderr == ended_warning("1 watch") + began_warning("3 watches")
  })
}

fn moved_warning(path: Str) -> Text {
  "watch-budget: {path} was renamed or moved during the walk, so the report may be wrong: run again\n"
}

// The walk comes to `output` before the padding or after it, by its name.
fn add_output_watcher(output: Str) {
  start_afresh([])
  add_watched_folders(["app", "app/{output}", "app/{output}/x"])
  io.make_folders("app/a/b")
}

test "there's a warning if a watched folder is renamed or moved during the walk" with scenarios {
  (output, from, to, reported) = each(
    ("tmp", "app/tmp", "app/tmp.old", "app/tmp.old"),
    ("tmp", "app/tmp", "app/a/b/tmp", "app/a/b/tmp"),
    ("dist", "app/dist", "app/dist.old", "app/dist"),
    ("dist", "app/dist/x", "docs/x", "app/dist/x"),
    ("dist", "app", "app.old", "app"),
  )
  with_machine(() => {
    add_output_watcher(output)
    result = changing_in_the_walk("-p 7 -t 1 app", () => io.rename(path_of(from), path_of(to)))
    expect (result.exit_code, result.stderr) == (3, moved_warning("/here/{reported}"))
  })
}

test "there's a warning if a skipped folder is renamed in the walk and may hold a watch"
    with scenarios {
  (output, reported) = each(("tmp", "app/old"), ("dist", "app/dist"))
  has_a_watch = each(true, false)
  with_machine(() => {
    add_output_watcher(output)
    add_watched_folders(if has_a_watch { ["app/{output}/x"] } else { ["app"] })
    result = changing_in_the_walk(
      "-p 7 --list --skip app/{output} app",
      () => io.rename(path_of("app/{output}"), "app/old"),
    )
    expect (result.exit_code, result.stderr)
      == if has_a_watch { (3, moved_warning("/here/{reported}")) } else { (0, "") }
  })
}

test "there's no warning for unwatched files and folders that come and go in the walk"
    with scenarios {
  with_machine(() => {
    output = each("dist", "tmp")
    add_output_watcher(output)
    write_file("app/padding/old", "")
    result = changing_in_the_walk("-p 7 -t 1 app", () => {
      for path in ["app/new", "app/{output}/new", "app/more/new"] { write_file(path, "") }
      io.remove("app/padding/old")
      io.rename("app/a", "app/b")
    })

    expect result.exit_code == 0 and result.stderr == ""
    expect Proposal.of(result).verdict[0] == "Excluding 1 folder saves 2 watches and leaves 1."
    expect Proposal.of(result).rows == ["2  /here/app/{output}"]
  })
}

fn try_a_drawn_move(seed: u32) {
  var rng = random.new(Int(seed)), folders: List<Text> = ["app", "lib", "outside"]
  for at in 0..8 {
    folders.push("{folders[rng.below(folders.size)]}/{rng.below(10)}-{at}")
  }

  files = rng.sample(folders, 3).map(folder => "{folder}/{rng.below(10)}.js")
  watched = rng.sample(folders + files, rng.between(1, 6))

  from = (folders + files)[rng.below(folders.size + files.size)]
  places = folders.filter(folder => not is_within(folder, from)) + ["."]
  to = "{places[rng.below(places.size)]}/{rng.below(10)}-moved"
  is_replaced = rng.below(3) == 0

  // By then the walk is in the padding at the latest.
  operation = rng.between(1, 120)
  arguments = "-p 7 --list app lib padding"
  with_empty_machine(() => {
    for at in 0..60 { io.make_folders("padding/{at}") }
    for folder in folders { io.make_folders(path_of(folder)) }
    for file in files { write_file(file, "") }
    add_process(7, "code", [watching(watched.map(path_of))])
    _ = tasks.sleep(1m)

    before = run_command(arguments)
    (result, _) = sim.pause_at_file_operation(
      operation,
      1m,
      () => run_command(arguments),
      _ => {
        io.rename(path_of(from), path_of(to))
        if is_replaced { io.make_folders(path_of(from)) }
      },
    )

    if result != run_command(arguments) {
      if watched.any(path => is_within(path, from)) {
        expect result.exit_code == 3 and result.stderr != ""
      } else if is_replaced and result.exit_code == 3 {
        // The walk can't read a folder that's replaced just as it's opened, and says so.
        expect result.stdout == before.stdout
        expect result.stderr == "watch-budget: couldn't look at \"/here/{from}\": it's busy\n"
      } else {
        expect result == before
      }
    }
  })
}

test "whatever is moved during the walk, the answer is the one for afterwards or there's a warning" (
  seed: u32,
) with scenarios {
  try_a_drawn_move(seed)
}

test "even an unwatched folder gives a warning if it's replaced just as it's opened"
    with scenarios {
  try_a_drawn_move(2279803290)
}

// This disk never reuses an inode number. To the program, a rename that ends the file's watches
// looks just the same.
test "a watch isn't put under a new folder that got its folder's inode" with scenarios {
  with_machine(
    () => whenever_it_changes(
      "app -p 7 --list",
      () => {
        start_afresh(["app/dist/old", "app/src"])
        add_process(7, "code", [watching(["app/dist/old"])])
      },
      () => {
        io.rename("app/dist/old", "app/src/new")
        add_process(7, "code", [""])
      },
      result => { expect not result.stdout.contains("/src/new") },
    )
  )
}

test "a restarted watcher's watch isn't put under the folder that had its inode" with scenarios {
  with_machine(() => {
    start_afresh(["app/dist/old", "app/src"])
    add_process(7, "code", [watching_generation("app/dist/old", 1, 1)])
    result = changing_in_the_walk("app -p 7 --list", () => {
      io.rename("app/dist/old", "app/src/new")
      add_process(7, "code", [watching_generation("app/src/new", 1, 2)])
    })

    expect listed_watches(result) == [("7", "unresolved")] and result.exit_code == 3
  })
}

test "a descriptor that's reused doesn't have its instance counted twice" with scenarios {
  with_machine(
    () => whenever_it_changes(
      "app -p 1,2 --list",
      () => {
        Kernel.shared_files = [(1, 3), (2, 3)]
        for pid in 1..=2 { add_process(pid, "tool", [watching(["app"])]) }
      },
      () => {
        Kernel.shared_files = []
        add_process(1, "tool", [""])
      },
      result => { expect result.stdout.lines().size == 1 },
    )
  )
}

// A watch's number in its instance, and the folder that it's on.
type Held = (Int, Text)

// Gives processes 7 and 8 an instance each, or if `is_shared`, the same one. Returns the path of
// each watch that the kernel charges for.
fn hold(instances: [List<Held>], is_shared: Bool) -> List<Text> {
  Kernel.shared_files = if is_shared { [(7, 3), (8, 3)] } else { [] }
  for at, held in instances {
    add_process(7 + at, "tool", [
      held.map(((number, path)) => watching([path_of(path)], number)).join(""),
    ])
  }

  instances.last_items(if is_shared { 1 } else { 2 })
    .flat_map(held => held.map(((_, path)) => "/here/{path}"))
}

test "whatever changes during a run, the watches that are listed were really held" (seed: u32)
    with scenarios {
  var rng = random.new(Int(seed))
  folders = List.filled_by(4, at => "app/{rng.below(10)}-{at}")
  is_shared = rng.below(2) == 0
  var before = List
    .filled_by(2, _ => rng.sample(folders, rng.below(5)))
    .map(paths => List.filled_by(paths.size, at => (at + 1, copy paths[at])))
  if is_shared { before[0] = before[1] }

  // Some folders are removed, and new ones get their inodes and may be watched in their turn.
  replaced = Map.of(
    rng.sample(folders, rng.below(3)),
    old_path => (old_path, "app/{rng.below(10)}-new-{old_path.last_bytes(1)}"),
  )
  watches_new = rng.below(2) == 0
  var after = before.map(held => held.filter_map(((number, path)) => match replaced.get(path) {
    none => some((number, copy path))
    some(new_path) => if watches_new { some((number + 10, copy new_path)) } else { none }
  }))

  // The first process may also close its instance, and use the number for another file.
  closes = rng.below(2) == 0
  if closes { after[0] = [] }

  operation = rng.between(1, 80)
  with_machine(() => {
    start_afresh(folders.map(folder => path_of(folder)))
    at_first = hold(before, is_shared)
    (result, changed) = sim.pause_at_file_operation(
      operation,
      1m,
      () => run_command("app -p 7,8 --list"),
      _ => {
        for old_path, new_path in replaced { io.rename(path_of(old_path), path_of(new_path)) }
        hold(after, is_shared and not closes)
      },
    )

    at_last = changed else at_first
    listed = listed_paths(result)
    placed = listed.filter(path => path != "unresolved")
    expect listed.size - placed.size <= at_last.count(path => not at_first.has(path))
    for path in placed + at_first + at_last {
      (first, last) = (at_first.count(each => each == path), at_last.count(each => each == path))
      expect min(first, last) <= listed.count(each => each == path) <= max(first, last)
    }

    // If the total was never the true one, the user is told.
    expect listed.size == at_first.size or listed.size == at_last.size or result.exit_code == 3

    // If no watch changed, there's no warning, unless a shared instance was closed between being
    // read and being compared. The first reading has that twice.
    may_be_doubled = is_shared and closes and changed is not none
    if at_first == at_last and not may_be_doubled { expect result.exit_code == 0 }
  })
}

test "whatever changes during the walk, just the watches that are held after it are counted" (
  seed: u32,
) with scenarios {
  var rng = random.new(Int(seed))
  before = Holdings.draw(edit rng)
  var after = copy before
  for _ in 0..rng.between(1, 4) {
    var next = copy after
    next.change_anything(edit rng)

    // In /proc, this looks just like one process's watches ending and another's beginning.
    if not before.hands_over_an_instance(next) { after = next }
  }

  expected = after.charges().map(
    charge => (
      "{charge.pid}",
      if before.has(charge) { "/here/{charge.held.folder}" } else { "unresolved" },
    )
  )
  ended = before.charges().count(charge => not after.has(charge))
  began = after.charges().count(charge => not before.has(charge))
  var warnings = ""
  if ended > 0 {
    warnings += ended_warning(ended.with_noun("watch", "watches"))
  }

  if began > 0 {
    warnings += began_warning(began.with_noun("watch", "watches"))
  }

  with_machine(() => {
    install(before)
    result = changing_in_the_walk("app -p 7,8,9 --list", () => install(after))
    expect listed_watches(result).sorted() == expected.sorted() and result.stderr == warnings
    expect result.exit_code == if warnings == "" { 0 } else { 3 }
  })
}

// This is main with a sleep for its walk, so that a test can step in once on each side of that.
fn count_watches() -> u8 {
  first = processes.survey([7, 8, 9])
  _ = tasks.sleep(1m)
  Console.print("{processes.confirm(first).watches.size}")
  0
}

test "if a descriptor is closed or reused in each reading, the count is one that was true" (
  seed: u32,
) with scenarios {
  var rng = random.new(Int(seed))
  at_first = Holdings.draw(edit rng)
  var in_between = copy at_first
  in_between.change_a_descriptor(edit rng)
  var at_last = copy in_between
  at_last.change_a_descriptor(edit rng)

  // A reading takes up to 18 file operations.
  (early, late) = (rng.between(1, 20), rng.between(1, 20))
  scenarios.run(count_watches, autostart: false, () => {
    install(at_first)
    process = start_command("")
    _ = sim.pause_at_file_operation(early, 1s, () => tasks.sleep(1s), _ => install(in_between))
    install(in_between)
    _ = sim.pause_at_file_operation(
      late,
      1m,
      () => process.wait_for_exit(1h),
      _ => install(at_last),
    )
    count = process.stdout().trim().to_int()
    expect count == in_between.charges().size or count == at_last.charges().size
  })
}

test "an instance is counted once even if its descriptors never stop changing" with scenarios {
  Kernel.shared_files = [(7, 3), (7, 4)]
  with_machine(() => {
    add_process(7, "tool", [watching(["app"]), watching(["app"])])

    // In every other reading, a descriptor is reused just before it's compared.
    is_spoiled_first = each(false, true)
    if is_spoiled_first { Kernel.compare.answer_next(:different) }  // It's compared once more then.
    for reading in 0..6 {
      Kernel.compare.answer_next(
        if (reading % 2 == 0) == is_spoiled_first { :different } else { :same }
      )
    }

    result = run_command("app -p 7")
    expect section(result, :processes)[1] == "  7  tool             1        1           0"
    expect result.exit_code == 3 and result.stderr.contains("descriptors kept changing")
  })
}

test "a descriptor that changed in the walk and is then reused isn't counted twice" with scenarios {
  Kernel.shared_files = [(7, 3), (7, 4)]
  with_machine(() => {
    add_process(7, "tool", [watching(["app"]), watching(["app/src"])])

    // Descriptor 4 has its own instance at first. It becomes a dup of 3, and is another file just
    // whenever they're compared, up to the end of the second reading.
    for _ in 0..3 { Kernel.compare.answer_next(:different) }
    result = changing_in_the_walk("app -p 7 --list", () => add_process(7, "tool", [
      watching(["app"]),
      watching(["app"]),
    ]))
    expect result.stdout == "7\t/here/app\n" and result.stderr == ended_warning("1 watch")
  })
}

test "a descriptor that's reused in the same way in both readings isn't counted twice"
    with scenarios {
  Kernel.shared_files = [(7, 3), (7, 4)]
  scenarios.run(count_watches, autostart: false, () => {
    write_file("app/file", "")
    for pid in 8..=9 { add_process(pid, "tool", []) }
    add_process(7, "tool", [watching(["app"]), watching(["app"])])

    // Descriptor 4 is a dup of 3, but is another file at the first reading's comparison, and again
    // from some moment in the next.
    Kernel.compare.answer_next(:different)
    process = start_command("")
    _ = tasks.sleep(1s)
    _ = sim.pause_at_file_operation(
      each(1..=12),
      1m,
      () => process.wait_for_exit(1h),
      _ => {
        Kernel.shared_files = []
        add_process(7, "tool", [watching(["app"]), ""])
      },
    )

    expect process.stdout() == "1\n"
  })
}

test "idle processes are read just twice" with scenarios {
  with_machine(() => {
    add_process(7, "tool", [watching(["app"]), watching(["app"])])

    // The two instances are compared in each reading, and once in between.
    expect run_command("app -p 7").exit_code == 0 and Kernel.compare.calls.size == 3
  })
}

test "a process that ends during a run is left out, with a warning" with scenarios {
  var exit_codes = Set<Int>()
  with_machine(
    () => whenever_it_changes(
      "app -p 7,8 --list",
      () => for pid in 7..=8 { add_process(pid, "tool", [watching(["app"])]) },
      () => io.remove_tree("/proc/7"),
      result => {
        exit_codes.add(result.exit_code)
        if result != CommandResult { stdout: "7\t/here/app\n8\t/here/app\n" } {
          expect result.exit_code == 3 and result.stdout == "8\t/here/app\n"
          expect result.stderr.starts_with("watch-budget: left out process 7: it isn't running\n")
        }
      },
    )
  )

  expect exit_codes == Set.of([0, 3])
}

test "a project folder has to exist" with scenarios {
  with_machine(() => {
    add_process(7, "code", [])
    expect run_command("app gone -p 7")
      == CommandResult { exit_code: 2, stderr: "watch-budget: \"gone\": no such file or folder\n" }
    expect run_command("-p 7").exit_code == 2
  })
}

test "a wrong command line is refused" with scenarios {
  with_machine(() => {
    for arguments in ["", "-p 0", "-p 1,", "-p one", "-p 2147483648", "-p ''"] {
      result = run_command("app {arguments}")
      expect result.exit_code == 2 and result.stdout == "" and result.stderr.contains("--pid")
    }
  })
}

test "refusals name their cause, whatever the project folders" with scenarios {
  with_machine(() => {
    for path in ["app/pkg/src/a.js", "shop/deps/f1", "blog/deps/f1"] { write_file(path, "a") }
    for (arguments, cause) in [
      ("-p 2147483647 -t 0 app app/pkg/src", "running"),
      ("-p 2147483646,2147483647 --list shop blog", "2147483646"),
      ("-p 2147483647 -e app/pkg/src", "FOLDER"),
      ("-p 2147483647 -t -1 app app/pkg/src", "target"),
    ] {
      result = run_command(arguments)
      expect result.exit_code == 2 and result.stdout == "" and result.stderr.contains(cause)
    }
  })
}

test "refusals name their cause, with skips and patterns together" with scenarios {
  with_empty_machine(() => {
    for path in ["src/big/f", "a/src/main.js", "a/dist/main.js", "db/base/1"] {
      write_file("app/{path}", "")
    }

    write_file("ours/dist/index.js", "")
    for (arguments, cause) in [
      ("-t 3 --patterns -e app/src --skip app/src/big", "running"),
      ("--skip app/db --skip app/db/none", "app/db/none"),
      ("--patterns -e 'app/*/src' --skip ours/dist", "ours/dist"),
      ("--skip app/db -e 'app/*/lib'", "app/*/lib"),
    ] {
      result = run_command("-p 2147483647 {arguments} app")
      expect result.exit_code == 2 and result.stdout == "" and result.stderr.contains(cause)
    }
  })
}

test "of several mistakes, the one that's checked first is named" with scenarios {
  with_empty_machine(() => {
    for path in ["app/src/main.js", "app/data/rows.csv"] { write_file(path, "") }
    for (arguments, cause) in [
      ("-p 0 app", "--pid"),
      ("-p 2147483647 --depth -1 app", "--depth"),
      ("-p 2147483647 -e 'app/*/lib' --skip app/gone app", "app/gone"),
      ("-p 2147483647 -e app/gone app nowhere", "running"),
      ("-p 2147483647 --skip app/data app nowhere", "nowhere"),
    ] {
      result = run_command(arguments)
      expect result.exit_code == 2 and result.stdout == "" and result.stderr.contains(cause)
    }
  })
}

test "a reader that goes away ends the tool with 141" with scenarios {
  with_machine(() => {
    add_process(1, "code", [])
    process = start_command("app -p 1")
    process.close_output()
    expect process.wait_for_exit(1m) == 141
  })
}
