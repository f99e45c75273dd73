// The command line. The tests that run the whole program on each other subject are in scenes/.
import server/scenarios { CommandResult, run_command, start_command, write_file }
import ./kernel { Kernel }
import ./scenes/machine { FakeKernel, add_process, with_empty_machine, with_machine }

with Kernel = FakeKernel {}

test "--help describes every option" with scenarios {
  expected = """
    usage: watch-budget [options] FOLDER...
    Shows which paths the file watches of some processes are on, and which folders to exclude.
      FOLDER                  the project folders
      -p, --pid PIDS          the processes to look at, with commas between them (can be repeated)
      -t, --target N          the most watches that may remain, or else 80% of the kernel's limit (at least 0)
      -e, --essential FOLDER  a folder that has to stay watched, with * for any part of a name (can be repeated)
      --skip FOLDER           a folder that isn't walked, so watches in it are unresolved (can be repeated)
      --patterns              propose patterns too, such as app/**/dist/**
      --depth N               how many levels of subfolders to show (at least 0) (2 by default)
      --top N                 how many subfolders to show for each folder (at least 0) (10 by default)
      --list                  print each watch's process and path in place of the report
      -h, --help

    """
  with_machine(() => {
    expect run_command("--help") == CommandResult { stdout: expected }
  })
}

test "a project folder has to exist" with scenarios {
  with_machine(() => {
    add_process(7, "code", [])
    expect run_command("app gone -p 7")
      == CommandResult { exit_code: 2, stderr: "watch-budget: \"gone\": no such file or folder\n" }
    expect run_command("-p 7").exit_code == 2
  })
}

test "a wrong command line is refused" with scenarios {
  with_machine(() => {
    for arguments in ["", "-p 0", "-p 1,", "-p one", "-p 2147483648", "-p ''"] {
      result = run_command("app {arguments}")
      expect result.exit_code == 2 and result.stdout == "" and result.stderr.contains("--pid")
    }
  })
}

test "refusals name their cause, whatever the project folders" with scenarios {
  with_machine(() => {
    for path in ["app/pkg/src/a.js", "shop/deps/f1", "blog/deps/f1"] { write_file(path, "a") }
    for (arguments, cause) in [
      ("-p 2147483647 -t 0 app app/pkg/src", "running"),
      ("-p 2147483646,2147483647 --list shop blog", "2147483646"),
      ("-p 2147483647 -e app/pkg/src", "FOLDER"),
      ("-p 2147483647 -t -1 app app/pkg/src", "target"),
    ] {
      result = run_command(arguments)
      expect result.exit_code == 2 and result.stdout == "" and result.stderr.contains(cause)
    }
  })
}

test "refusals name their cause, with skips and patterns together" with scenarios {
  with_empty_machine(() => {
    for path in ["src/big/f", "a/src/main.js", "a/dist/main.js", "db/base/1"] {
      write_file("app/{path}", "")
    }

    write_file("ours/dist/index.js", "")
    for (arguments, cause) in [
      ("-t 3 --patterns -e app/src --skip app/src/big", "running"),
      ("--skip app/db --skip app/db/none", "app/db/none"),
      ("--patterns -e 'app/*/src' --skip ours/dist", "ours/dist"),
      ("--skip app/db -e 'app/*/lib'", "app/*/lib"),
    ] {
      result = run_command("-p 2147483647 {arguments} app")
      expect result.exit_code == 2 and result.stdout == "" and result.stderr.contains(cause)
    }
  })
}

test "of several mistakes, the one that's checked first is named" with scenarios {
  with_empty_machine(() => {
    for path in ["app/src/main.js", "app/data/rows.csv"] { write_file(path, "") }
    for (arguments, cause) in [
      ("-p 0 app", "--pid"),
      ("-p 2147483647 --depth -1 app", "--depth"),
      ("-p 2147483647 -e 'app/*/lib' --skip app/gone app", "app/gone"),
      ("-p 2147483647 -e app/gone app nowhere", "running"),
      ("-p 2147483647 --skip app/data app nowhere", "nowhere"),
    ] {
      result = run_command(arguments)
      expect result.exit_code == 2 and result.stdout == "" and result.stderr.contains(cause)
    }
  })
}

test "a reader that goes away ends the tool with 141" with scenarios {
  with_machine(() => {
    add_process(1, "code", [])
    process = start_command("app -p 1")
    process.close_output()
    expect process.wait_for_exit(1m) == 141
  })
}
