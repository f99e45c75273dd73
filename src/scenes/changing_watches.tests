// Watches that begin or end during a run.
import io
import random
import sim
import server/scenarios { CommandResult, run_command }
import /src/holdings { Holdings }
import /src/kernel { Kernel }
import /src/layouts { path_of }
import ./disturbances { changing_in_the_walk, whenever_it_changes }
import ./machine {
  FakeKernel, add_process, install, start_afresh, watching, watching_generation, with_machine,
}
import ./output { Proposal, began_warning, ended_warning, listed_paths, listed_watches, section }

with Kernel = FakeKernel {}

test "a watch that begins during the walk is counted, as unresolved" with scenarios {
  with_machine(() => {
    start_afresh(["app/a", "app/b", "app/c", "app/d", "app/e"])
    add_process(7, "code", [watching(["app/a", "app/b", "app/c"])])
    result = changing_in_the_walk("-p 7 -t 2 app", () => add_process(7, "code", [
      watching(["app/b", "app/c", "app/d", "app/e"], 2),
    ]))
    expect section(result, :overview)
      == ["4 watches in 1 process: 2 in the project folders, 2 unresolved."]
    expect Proposal.of(result).verdict[0] == "Excluding 2 folders saves 2 watches and leaves 2."
    expect Proposal.of(result).rows == ["1  /here/app/b", "1  /here/app/c"]
    expect result.stderr == ended_warning("1 watch") + began_warning("2 watches")
    expect result.exit_code == 3
  })
}

test "the target isn't called met because a tool started or restarted its watcher" with scenarios {
  with_machine(() => {
    paths: List<Path> = ["app", "app/build", "app/src"]
    add_process(7, "code", [watching(paths[..each(0, 1, 3)])])
    result =
      changing_in_the_walk("-p 7 -t 1 app", () => add_process(7, "code", [watching(paths, 4)]))
    expect result.stdout.starts_with("3 watches") and not result.stdout.contains("already met")
    expect result.exit_code == 3 and result.stderr.contains("began during the run")
  })
}

test "a new instance isn't mistaken for an old one that has the same watches" with scenarios {
  with_machine(() => {
    lines = watching(["app"])

    // Processes 5 and 6 share an instance as well, or they don't.
    is_shared = each(false, true)
    Kernel.shared_files = if is_shared { [(5, 3), (6, 3)] } else { [] }
    first = if is_shared { watching(["app/src"]) } else { "" }
    add_process(5, "tool", [first])
    add_process(6, "tool", [first, lines])
    add_process(7, "tool", [lines])
    add_process(8, "tool", [])
    result = changing_in_the_walk("-p 5,6,7,8 app", () => {
      add_process(5, "tool", [first, lines])
      add_process(6, "tool", [first, lines, lines])
      add_process(7, "tool", [""])
      add_process(8, "tool", [lines])
    })

    // These are the last columns: instances, watches and unresolved.
    expect section(result, :processes)[1..].map(row => row.words().list()[2..5].join(" "))
      == [if is_shared { "2 2 1" } else { "1 1 1" }, "2 2 1", "0 0 0", "1 1 1"]
    expect result.stderr == ended_warning("1 watch") + began_warning("3 watches")
  })
}

// This disk never reuses an inode number. To the program, a rename that ends the file's watches
// looks just the same.
test "a watch isn't put under a new folder that got its folder's inode" with scenarios {
  with_machine(
    () => whenever_it_changes(
      "app -p 7 --list",
      () => {
        start_afresh(["app/dist/old", "app/src"])
        add_process(7, "code", [watching(["app/dist/old"])])
      },
      () => {
        io.rename("app/dist/old", "app/src/new")
        add_process(7, "code", [""])
      },
      result => { expect not result.stdout.contains("/src/new") },
    )
  )
}

test "a restarted watcher's watch isn't put under the folder that had its inode" with scenarios {
  with_machine(() => {
    start_afresh(["app/dist/old", "app/src"])
    add_process(7, "code", [watching_generation("app/dist/old", 1, 1)])
    result = changing_in_the_walk("app -p 7 --list", () => {
      io.rename("app/dist/old", "app/src/new")
      add_process(7, "code", [watching_generation("app/src/new", 1, 2)])
    })

    expect listed_watches(result) == [("7", "unresolved")] and result.exit_code == 3
  })
}

// A watch's number in its instance, and the folder that it's on.
type Held = (Int, Text)

// Gives processes 7 and 8 an instance each, or if `is_shared`, the same one. Returns the path of
// each watch that the kernel charges for.
fn hold(instances: [List<Held>], is_shared: Bool) -> List<Text> {
  Kernel.shared_files = if is_shared { [(7, 3), (8, 3)] } else { [] }
  for at, held in instances {
    add_process(7 + at, "tool", [
      held.map(((number, path)) => watching([path_of(path)], number)).join(""),
    ])
  }

  instances.last_items(if is_shared { 1 } else { 2 })
    .flat_map(held => held.map(((_, path)) => "/here/{path}"))
}

test "whatever changes during a run, the watches that are listed were really held" (seed: u32)
    with scenarios {
  var rng = random.new(Int(seed))
  folders = List.filled_by(4, at => "app/{rng.below(10)}-{at}")
  is_shared = rng.below(2) == 0
  var before = List
    .filled_by(2, _ => rng.sample(folders, rng.below(5)))
    .map(paths => List.filled_by(paths.size, at => (at + 1, copy paths[at])))
  if is_shared { before[0] = before[1] }

  // Some folders are removed, and new ones get their inodes and may be watched in their turn.
  replaced = Map.of(
    rng.sample(folders, rng.below(3)),
    old_path => (old_path, "app/{rng.below(10)}-new-{old_path.last_bytes(1)}"),
  )
  watches_new = rng.below(2) == 0
  var after = before.map(held => held.filter_map(((number, path)) => match replaced.get(path) {
    none => some((number, copy path))
    some(new_path) => if watches_new { some((number + 10, copy new_path)) } else { none }
  }))

  // The first process may also close its instance, and use the number for another file.
  closes = rng.below(2) == 0
  if closes { after[0] = [] }

  operation = rng.between(1, 80)
  with_machine(() => {
    start_afresh(folders.map(folder => path_of(folder)))
    at_first = hold(before, is_shared)
    (result, changed) = sim.pause_at_file_operation(
      operation,
      1m,
      () => run_command("app -p 7,8 --list"),
      _ => {
        for old_path, new_path in replaced { io.rename(path_of(old_path), path_of(new_path)) }
        hold(after, is_shared and not closes)
      },
    )

    at_last = changed else at_first
    listed = listed_paths(result)
    placed = listed.filter(path => path != "unresolved")
    expect listed.size - placed.size <= at_last.count(path => not at_first.has(path))
    for path in placed + at_first + at_last {
      (first, last) = (at_first.count(each => each == path), at_last.count(each => each == path))
      expect min(first, last) <= listed.count(each => each == path) <= max(first, last)
    }

    // If the total was never the true one, the user is told.
    expect listed.size == at_first.size or listed.size == at_last.size or result.exit_code == 3

    // If no watch changed, there's no warning, unless a shared instance was closed between being
    // read and being compared. The first reading has that twice.
    may_be_doubled = is_shared and closes and changed is not none
    if at_first == at_last and not may_be_doubled { expect result.exit_code == 0 }
  })
}

test "whatever changes during the walk, just the watches that are held after it are counted" (
  seed: u32,
) with scenarios {
  var rng = random.new(Int(seed))
  before = Holdings.draw(edit rng)
  var after = copy before
  for _ in 0..rng.between(1, 4) {
    var next = copy after
    next.change_anything(edit rng)

    // In /proc, this looks just like one process's watches ending and another's beginning.
    if not before.hands_over_an_instance(next) { after = next }
  }

  expected = after.charges().map(
    charge => (
      "{charge.pid}",
      if before.has(charge) { "/here/{charge.held.folder}" } else { "unresolved" },
    )
  )
  ended = before.charges().count(charge => not after.has(charge))
  began = after.charges().count(charge => not before.has(charge))
  var warnings = ""
  if ended > 0 {
    warnings += ended_warning(ended.with_noun("watch", "watches"))
  }

  if began > 0 {
    warnings += began_warning(began.with_noun("watch", "watches"))
  }

  with_machine(() => {
    install(before)
    result = changing_in_the_walk("app -p 7,8,9 --list", () => install(after))
    expect listed_watches(result).sorted() == expected.sorted() and result.stderr == warnings
    expect result.exit_code == if warnings == "" { 0 } else { 3 }
  })
}

test "a process that ends during a run is left out, with a warning" with scenarios {
  var exit_codes = Set<Int>()
  with_machine(
    () => whenever_it_changes(
      "app -p 7,8 --list",
      () => for pid in 7..=8 { add_process(pid, "tool", [watching(["app"])]) },
      () => io.remove_tree("/proc/7"),
      result => {
        exit_codes.add(result.exit_code)
        if result != CommandResult { stdout: "7\t/here/app\n8\t/here/app\n" } {
          expect result.exit_code == 3 and result.stdout == "8\t/here/app\n"
          expect result.stderr.starts_with("watch-budget: left out process 7: it isn't running\n")
        }
      },
    )
  )

  expect exit_codes == Set.of([0, 3])
}
