// What --skip accepts, and what the report then has.
import file_details
import io
import random
import server/scenarios { CommandResult, run_command, write_file }
import /src/kernel { Kernel }
import /src/layouts { Layout, is_below, path_of }
import /src/pattern_model { Model }
import ./disturbances { whichever_call_fails }
import ./machine {
  FakeKernel, add_process, add_repository, add_watched_folders, exclusions, start_afresh, watching,
  with_empty_machine, with_machine, with_patterns,
}
import ./output { Proposal, listed_paths, proposal, reasons_of, section }

with Kernel = FakeKernel {}

// Makes a project with seven folders. Process 7 watches each once.
fn add_project_with_data() {
  start_afresh([])
  add_watched_folders(
    ["", "/data", "/data/a", "/data/b", "/dist", "/dist/x", "/src"].map(below => "app{below}")
  )
}

fn skipped_line(path: Str) -> Text { "Skipped {path}, so any watches in it are unresolved." }

test "a skipped folder keeps its own watch, and those in it are unresolved" with scenarios {
  with_machine(() => {
    add_project_with_data()
    file_details.make_symlink("app/data", "big")
    skipping = each("--skip app/data", "--skip app/data/a --skip big --skip app/data/")
    expected = """
      7 watches in 1 process: 5 in the project folders, 2 unresolved.
      Skipped /here/app/data, so any watches in it are unresolved.

      PID  PROCESS  INSTANCES  WATCHES  UNRESOLVED
        7  code             1        7           2

      WATCHES  PATHS  TIMES  SUBTREE    WATCHED BY
            5      5    1.0  /here/app  code[7] 5
            2      2    1.0    dist     code[7] 2
            1      1    1.0      x      code[7] 1
            1      1    1.0    data     code[7] 1
            1      1    1.0    src      code[7] 1

      The target is at most 5 watches.
      Excluding 1 folder saves 2 watches and leaves 5.

      SAVES  EXCLUDE
          2  /here/app/dist

      """
    expect run_command("-p 7 -t 5 -e app/src {skipping} app") == CommandResult { stdout: expected }
    expect proposal("-p 7 -t 4 -e app/src {skipping} app").rows.last() == "1  /here/app/data"

    listed = run_command("-p 7 -t 5 -e app/src {skipping} --list app")
    expect listed.exit_code == 0
      and listed_paths(listed).sorted()
        == ["", "/data", "/dist", "/dist/x", "/src"].map(below => "/here/app{below}")
          + ["unresolved", "unresolved"]
  })
}

test "skipping a folder that can't be read isn't a warning" with scenarios {
  with_machine(() => {
    add_project_with_data()
    add_watched_folders(["app", "app/dist", "app/dist/x", "app/src"])
    file_details.chmod("app/data", 0)
    result = run_command("-p 7 -t 2 --skip app/data app")
    expect result.exit_code == 0 and result.stderr == ""
    expect section(result, :overview) == [
      "4 watches in 1 process: 4 in the project folders, 0 unresolved.",
      skipped_line("/here/app/data"),
    ]
    expect Proposal.of(result).verdict[0] == "Excluding 1 folder saves 2 watches and leaves 2."
    expect Proposal.of(result).rows == ["2  /here/app/dist"]

    unskipped = run_command("-p 7 -t 2 app")
    expect unskipped.exit_code == 3 and unskipped.stderr.contains("/here/app/data")
  })
}

test "the skipped folders are printed like other paths, in the walk's order" with scenarios {
  with_machine(() => {
    add_watched_folders(["app/*", "app/o\td", "docs/old"])
    result = run_command("-p 7 --skip 'app/o\td' --skip 'app/*' --skip docs/old docs app")
    expect section(result, :overview)[1..]
      == ["/here/docs/old", "/here/app/*", `$'/here/app/o\x09d'`].map(path => skipped_line(path))
  })
}

test "a folder to skip is refused as it was typed, before any process is read" with scenarios {
  (skipping, message) = each(
    ("app/data --skip ./app/src/../data/", "left out process 2147483647: it isn't running"),
    ("'app/d*'", `can't skip "app/d*": no such file or folder`),
    ("app/data --skip app/data/rows.csv", `can't skip "app/data/rows.csv": it isn't a folder`),
    ("app2/data", "can't skip app2/data: it isn't below a project folder"),
    ("app/data/..", "can't skip app/data/..: it isn't below a project folder"),
    ("./app/.//out/", "can't skip ./app/.//out/: it isn't below a project folder"),
    ("./app/.//gone/", `can't skip "./app/.//gone/": no such file or folder`),
    ("app/broken", `can't skip "app/broken": no such file or folder`),
    ("/", "can't skip /: it isn't below a project folder"),
  )
  with_empty_machine(() => {
    for path in ["app/data/rows.csv", "app/src/main.js", "app2/data/rows.csv"] {
      write_file(path, "")
    }

    file_details.make_symlink("../app2/data", "app/out")
    file_details.make_symlink("gone", "app/broken")
    expect run_command("-p 2147483647 --skip {skipping} app")
      == CommandResult { exit_code: 2, stderr: "watch-budget: {message}\n" }
  })
}

test "no pattern is offered that might match what's skipped in an essential folder" with scenarios {
  with_machine(() => {
    add_repository()
    for folder in ["m/pkg/b/src/big/dist", "m/pkg/b/big/dist"] { io.make_folders(path_of(folder)) }
    proposed = with_patterns("-t 8 --skip {each("m/pkg/b/src", "m/pkg/b/src/big")}")
    expect proposed.exit_code == 0
      and proposed.verdict[0] == "Excluding 7 folders saves 9 watches and leaves 8."

    io.remove_tree("m/pkg/b/src/big")
    expect with_patterns("-t 8 --skip m/pkg/b/big").verdict[0]
      == "Excluding 2 patterns saves 9 watches and leaves 8."
  })
}

test "an essential folder is refused if it or a link to it is in a skipped folder" with scenarios {
  with_machine(() => {
    add_project_with_data()
    file_details.make_symlink("../src", "app/data/ours")
    file_details.make_symlink("data/a", "app/into")
    (marked, found_as) = each(
      ("app/data/a", "app/data/a"),
      ("app/data/ours", "app/data/ours"),
      ("app/into", "app/into"),
      ("'app/*/b'", "app/data/b"),
    )
    expect run_command("-p 7 -t 0 -e {marked} --skip app/data app") == CommandResult {
      exit_code: 2,
      stderr: "watch-budget: the essential folder {found_as} wasn't found, "
        + "since the way to it is in the skipped folder /here/app/data\n",
    }
  })
}

test "a skipped folder isn't proposed if it's essential, or leads to a project" with scenarios {
  with_machine(() => {
    add_project_with_data()
    add_process(8, "tsc", [])
    file_details.make_symlink("../../docs", "app/data/manual")
    named = each("-e app/data", "app/data", "app/data/a", "app/data/manual")
    expect exclusions("--skip app/data app {named}") == ["2  /here/app/dist", "1  /here/app/src"]
  })
}

test "a file that has a name outside the skipped folder is counted there" with scenarios {
  with_machine(() => {
    file_details.make_hard_link("app/build/out.js", "app/src/out.js")
    add_process(7, "code", [watching(["app/build/out.js"])])
    expect run_command("-p 7 --list --skip app/build app")
      == CommandResult { stdout: "7\t/here/app/src/out.js\n" }
  })
}

test "on a drawn disk, just the wrong folders to skip and the hidden marks are refused" (seed: u32)
    with scenarios {
  var layout = Layout.draw(seed), rng = random.new(Int(seed) + 1)
  layout.drop_stray_marks()
  layout.skipped = List.filled_by(rng.between(1, 2), _ => layout.wander("/here", 0, edit rng))
  with_empty_machine(() => {
    layout.make()
    add_process(7, "code", [])
    result = run_command("{layout.arguments()} -p 7 -t 0")
    if layout.skipped.first_where(folder => not is_below(folder.end, layout.projects))
        is some(wrong) {
      expect result == CommandResult {
        exit_code: 2,
        stderr: "watch-budget: can't skip {wrong.text}: it isn't below a project folder\n",
      }
    } else if layout.marks.any(mark => mark.goes_below(layout.skipped)) {
      expect result.exit_code == 2 and result.stdout == ""
      expect result.stderr.contains("is in the skipped folder")
    } else {
      expect result.exit_code == 0 and result.stderr == ""
    }
  })
}

test "on a drawn disk, --skip prints what a plain model does" (seed: u32) with scenarios {
  var layout = Layout.draw(seed), rng = random.new(Int(seed) + 1)
  layout.add_namesakes(edit rng)
  if each(false, true) { layout.name_through_links(edit rng) }
  layout.draw_skips(edit rng)
  _ = layout.link_into_skips(edit rng)
  watchable = layout.watchable()
  watched = rng.sample(watchable, watchable.size * 3 / 4)
  with_empty_machine(() => {
    layout.make()
    add_process(7, "code", [watching(watched.map(path_of))])
    listed = listed_paths(run_command("{layout.arguments()} -p 7 --list"))
    expect listed.size == watched.size
    skips_an_essential = layout.skipped.any(folder => layout.is_essential(folder.end))
    for at, path in watched {
      names = layout.names_of(path)
        .filter(name => layout.is_in_a_project(name) and not is_below(name, layout.skipped))
      may_be_essential = skips_an_essential
        and names.size < layout.names_of(path).size
        and not names.any(name => layout.is_essential(name) or watched.has(name.cut_last('/').0))
      expect if names.is_empty() or may_be_essential {
        listed[at] == "unresolved"
      } else {
        names.has(listed[at])
      }
    }

    model = Model.of(layout, listed)
    reached = model.entries.filter(
      path => layout.skipped.any(folder => folder.end == path) and not model.hidden.has(path)
    )

    plain = run_command("{layout.arguments()} -p 7 -t 0")
    expect plain.stderr == ""
      and section(plain, :overview)[1..] == reached.map(path => skipped_line(path))
    expect Proposal.of(plain).rows.sorted() == layout.all_exclusions(listed).sorted()

    result = run_command("{layout.arguments()} -p 7 -t 0 --patterns")
    rows = model.rows(0)
    expect Proposal.of(result).rows == rows.map(((saving, text)) => "{saving}  {text}")
    expect reasons_of(result, model) == model.reasons(rows) and result.exit_code == plain.exit_code
  })
}

test "whichever call to the disk fails, a skipped folder isn't entered" with scenarios {
  with_machine(() => {
    add_project_with_data()
    file_details.make_symlink("app/data", "big")
    arguments = "-p 7 --list -e app/src --skip big app"
    expected = run_command(arguments)
    expect expected.exit_code == 0

    runs = whichever_call_fails(arguments, expected, result => {
      expect not result.stdout.contains("/data/")
    })

    expect runs > 30
  })
}
