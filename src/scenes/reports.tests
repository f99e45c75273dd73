// The report's tables and sentences, and --list.
import file_details
import random
import server/scenarios { CommandResult, run_command, write_file }
import /src/kernel { Kernel }
import /src/layouts { Layout, path_of }
import ./machine {
  FakeKernel, add_editor_and_builder, add_process, exclusions, watching, watching_elsewhere,
  with_empty_machine, with_machine,
}
import ./output { Proposal, listed_paths, proposal, section }

with Kernel = FakeKernel {}

test "counts each process's watches, however often it's named" with scenarios {
  with_machine(() => {
    add_process(200, "node", [watching(["app", "docs"]), watching(["app"])])
    add_process(31, "vim", [])
    expected = """
      3 watches in 2 processes: 2 in the project folders, 1 unresolved.

      PID  PROCESS  INSTANCES  WATCHES  UNRESOLVED
       31  vim              0        0           0
      200  node             2        3           1

      WATCHES  PATHS  TIMES  SUBTREE    WATCHED BY
            2      1    2.0  /here/app  node[200] 2

      The target is at most 6,553 watches, 80% of the 8,192 that the kernel allows each user.
      It's already met, so nothing needs excluding.

      """
    expect run_command("app -p 200,31 --pid 200") == CommandResult { stdout: expected }
  })
}

test "shows which subtrees are watched, by whom and how many times over" with scenarios {
  with_machine(() => {
    add_editor_and_builder()
    expect section(run_command("app docs -p 7,8"), :subtrees) == [
      "WATCHES  PATHS  TIMES  SUBTREE         WATCHED BY",
      "     13      8    1.6  /here/app       code[7] 7, tsc[8] 6",
      "      9      4    2.3    node_modules  tsc[8] 5, code[7] 4",
      "      5      2    2.5      right       tsc[8] 3, code[7] 2",
      "      2      1    2.0      left        code[7] 1, tsc[8] 1",
      "      2      2    1.0    src           code[7] 1, tsc[8] 1",
      "      1      1    1.0    build         code[7] 1",
      "      0      0         /here/docs",
    ]
    expect section(run_command("app -p 7,8 --depth 1 --top 1"), :subtrees) == [
      "WATCHES  PATHS  TIMES  SUBTREE             WATCHED BY",
      "     13      8    1.6  /here/app           code[7] 7, tsc[8] 6",
      "      9      4    2.3    node_modules      tsc[8] 5, code[7] 4",
      "      3      3    1.0    (2 more folders)  code[7] 2, tsc[8] 1",
    ]
  })
}

test "proposes just enough exclusions to reach the target" with scenarios {
  with_machine(() => {
    add_editor_and_builder()
    expect proposal("app -p 7,8 --target 13") == Proposal {
      target: "The target is at most 13 watches.",
      verdict: ["It's already met, so nothing needs excluding."],
    }

    expect proposal("app -p 7,8 --target 4") == Proposal {
      target: "The target is at most 4 watches.",
      verdict: ["Excluding 1 folder saves 9 watches and leaves 4."],
      rows: ["9  /here/app/node_modules"],
    }

    expect proposal("app -p 7,8 --target 3").rows.last() == "2  /here/app/src"
  })
}

test "says when the target is out of reach" with scenarios {
  with_machine(() => {
    add_editor_and_builder()
    expect proposal("app -p 7,8 --target 0") == Proposal {
      exit_code: 1,
      target: "The target is at most 0 watches.",
      verdict: [
        "Excluding 3 folders saves 12 watches and leaves 1.",
        "That's still 1 too many, and nothing else may be excluded.",
      ],
      rows: ["9  /here/app/node_modules", "2  /here/app/src", "1  /here/app/build"],
    }

    expect proposal("docs -p 7,8 --target 12") == Proposal {
      exit_code: 1,
      target: "The target is at most 12 watches.",
      verdict: ["It can't be reached: no watch is in a folder that may be excluded."],
    }
  })
}

test "without the kernel's limit, a target has to be given" with scenarios {
  with_machine(() => {
    add_editor_and_builder()
    write_file("/proc/sys/fs/inotify/max_user_watches", "lots\n")
    result = run_command("app -p 7")
    expect result.exit_code == 2 and result.stderr.contains("max_user_watches")
    expect run_command("app -p 7 --target 7").exit_code == 0
    expect run_command("app -p 7 --target=-1").exit_code == 2
  })
}

test "--list gives each watch's path, and tells one disk's inodes from another's" with scenarios {
  with_machine(() => {
    inode = file_details.metadata("app", follow: true)?.inode else panic("it was just made")
    add_process(7, "code", [watching(["app", "app/src/main.js"]) + watching_elsewhere([inode])])
    add_process(8, "tsc", [watching(["docs", "app"])])
    expect run_command("app docs -p 7,8 --list").stdout.lines() == [
      "7\t/here/app",
      "7\t/here/app/src/main.js",
      "7\tunresolved: inode {inode} on device 127:1",
      "8\t/here/docs",
      "8\t/here/app",
    ]
  })
}

test "on a drawn disk, the printed paths and savings keep the rules" (seed: u32) with scenarios {
  var layout = Layout.draw(seed), rng = random.new(Int(seed) + 1)
  layout.drop_stray_marks()
  watchable = layout.watchable()
  (editor, builder) = (watchable, rng.sample(watchable, watchable.size / 2))
  with_empty_machine(() => {
    layout.make()
    add_process(7, "code", [watching(editor.map(path => path_of(path)))])
    add_process(8, "tsc", [watching(builder.map(path => path_of(path)))])
    listed = listed_paths(run_command("{layout.arguments()} -p 7,8 --list"))
    expect listed.size == editor.size + builder.size
    for at, watched in editor + builder {
      names = layout.names_of(watched).filter(name => layout.is_in_a_project(name))
      if names.is_empty() {
        expect listed[at] == "unresolved"
      } else {
        expect names.has(listed[at])
        expect layout.is_essential(listed[at]) == names.any(name => layout.is_essential(name))
      }
    }

    expect exclusions(layout.arguments()).sorted() == layout.all_exclusions(listed).sorted()
  })
}
