// Folders and files that are renamed or moved during the walk.
import io
import random
import sim
import tasks
import server/scenarios { run_command, write_file }
import /src/kernel { Kernel }
import /src/layouts { is_within, path_of }
import ./disturbances { changing_in_the_walk }
import ./machine {
  FakeKernel, add_process, add_watched_folders, start_afresh, watching, with_empty_machine,
  with_machine,
}
import ./output { Proposal }

with Kernel = FakeKernel {}

fn moved_warning(path: Str) -> Text {
  "watch-budget: {path} was renamed or moved during the walk, so the report may be wrong: run again\n"
}

// The walk comes to `output` before the padding or after it, by its name.
fn add_output_watcher(output: Str) {
  start_afresh([])
  add_watched_folders(["app", "app/{output}", "app/{output}/x"])
  io.make_folders("app/a/b")
}

test "there's a warning if a watched folder is renamed or moved during the walk" with scenarios {
  (output, from, to, reported) = each(
    ("tmp", "app/tmp", "app/tmp.old", "app/tmp.old"),
    ("tmp", "app/tmp", "app/a/b/tmp", "app/a/b/tmp"),
    ("dist", "app/dist", "app/dist.old", "app/dist"),
    ("dist", "app/dist/x", "docs/x", "app/dist/x"),
    ("dist", "app", "app.old", "app"),
  )
  with_machine(() => {
    add_output_watcher(output)
    result = changing_in_the_walk("-p 7 -t 1 app", () => io.rename(path_of(from), path_of(to)))
    expect (result.exit_code, result.stderr) == (3, moved_warning("/here/{reported}"))
  })
}

test "there's a warning if a skipped folder is renamed in the walk and may hold a watch"
    with scenarios {
  (output, reported) = each(("tmp", "app/old"), ("dist", "app/dist"))
  has_a_watch = each(true, false)
  with_machine(() => {
    add_output_watcher(output)
    add_watched_folders(if has_a_watch { ["app/{output}/x"] } else { ["app"] })
    result = changing_in_the_walk(
      "-p 7 --list --skip app/{output} app",
      () => io.rename(path_of("app/{output}"), "app/old"),
    )
    expect (result.exit_code, result.stderr)
      == if has_a_watch { (3, moved_warning("/here/{reported}")) } else { (0, "") }
  })
}

test "there's no warning for unwatched files and folders that come and go in the walk"
    with scenarios {
  with_machine(() => {
    output = each("dist", "tmp")
    add_output_watcher(output)
    write_file("app/padding/old", "")
    result = changing_in_the_walk("-p 7 -t 1 app", () => {
      for path in ["app/new", "app/{output}/new", "app/more/new"] { write_file(path, "") }
      io.remove("app/padding/old")
      io.rename("app/a", "app/b")
    })

    expect result.exit_code == 0 and result.stderr == ""
    expect Proposal.of(result).verdict[0] == "Excluding 1 folder saves 2 watches and leaves 1."
    expect Proposal.of(result).rows == ["2  /here/app/{output}"]
  })
}

fn try_a_drawn_move(seed: u32) {
  var rng = random.new(Int(seed)), folders: List<Text> = ["app", "lib", "outside"]
  for at in 0..8 {
    folders.push("{folders[rng.below(folders.size)]}/{rng.below(10)}-{at}")
  }

  files = rng.sample(folders, 3).map(folder => "{folder}/{rng.below(10)}.js")
  watched = rng.sample(folders + files, rng.between(1, 6))

  from = (folders + files)[rng.below(folders.size + files.size)]
  places = folders.filter(folder => not is_within(folder, from)) + ["."]
  to = "{places[rng.below(places.size)]}/{rng.below(10)}-moved"
  is_replaced = rng.below(3) == 0

  // By then the walk is in the padding at the latest.
  operation = rng.between(1, 120)
  arguments = "-p 7 --list app lib padding"
  with_empty_machine(() => {
    for at in 0..60 { io.make_folders("padding/{at}") }
    for folder in folders { io.make_folders(path_of(folder)) }
    for file in files { write_file(file, "") }
    add_process(7, "code", [watching(watched.map(path_of))])
    _ = tasks.sleep(1m)

    before = run_command(arguments)
    (result, _) = sim.pause_at_file_operation(
      operation,
      1m,
      () => run_command(arguments),
      _ => {
        io.rename(path_of(from), path_of(to))
        if is_replaced { io.make_folders(path_of(from)) }
      },
    )

    if result != run_command(arguments) {
      if watched.any(path => is_within(path, from)) {
        expect result.exit_code == 3 and result.stderr != ""
      } else if is_replaced and result.exit_code == 3 {
        // The walk can't read a folder that's replaced just as it's opened, and says so.
        expect result.stdout == before.stdout
        expect result.stderr == "watch-budget: couldn't look at \"/here/{from}\": it's busy\n"
      } else {
        expect result == before
      }
    }
  })
}

test "whatever is moved during the walk, the answer is the one for afterwards or there's a warning" (
  seed: u32,
) with scenarios {
  try_a_drawn_move(seed)
}

test "even an unwatched folder gives a warning if it's replaced just as it's opened"
    with scenarios {
  try_a_drawn_move(2279803290)
}
