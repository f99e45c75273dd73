// Folders that are marked by a pattern, as in -e 'packages/*/src'.
import file_details
import io
import server/scenarios { CommandResult, run_command, write_file }
import /src/kernel { Kernel }
import /src/layouts { path_of }
import ./disturbances { changing_in_the_walk, whenever_it_changes }
import ./machine {
  FakeKernel, add_editor_and_builder, add_process, add_repository, start_afresh, watching,
  with_empty_machine, with_machine,
}
import ./output { Proposal }

with Kernel = FakeKernel {}

test "an essential pattern marks each folder that it matches" with scenarios {
  with_machine(() => {
    add_repository()
    result = run_command("-p 7 -t 0 -e 'm/pkg/*/src' m")
    expect result == run_command("-p 7 -t 0 -e m/pkg/a/src -e m/pkg/b/src -e m/pkg/c/src m")
    expect result.exit_code == 1
      and Proposal.of(result).verdict[0] == "Excluding 7 folders saves 9 watches and leaves 8."
    expect Proposal.of(result).rows == [
      "3  /here/m/node_modules",
      "1  /here/m/pkg/a/dist",
      "1  /here/m/pkg/a/node_modules",
      "1  /here/m/pkg/b/dist",
      "1  /here/m/pkg/b/node_modules",
      "1  /here/m/pkg/c/dist",
      "1  /here/m/pkg/c/node_modules",
    ]
  })
}

test "an essential pattern's match keeps its links and has to be found, as with its own -e"
    with scenarios {
  with_machine(() => {
    add_editor_and_builder()
    file_details.make_symlink("../src", "app/node_modules/ours")
    expect run_command("app -p 7,8 -t 0 -e 'app/*/o*s' -e app/build")
      == run_command("app -p 7,8 -t 0 -e app/node_modules/ours -e app/build")
    result = run_command("app -p 7 -e 'do*'")
    expect result.exit_code == 2 and result == run_command("app -p 7 -e docs")
  })
}

test "an essential pattern is refused before any process is read" with scenarios {
  (pattern, files, cause): (Str, List<Text>, Str) = each(
    ("app/*/src", ["app/a/src/f", "app/b/src/f"], "running"),
    ("app/*/src", ["app/a/lib/f", "app/a/b/src/f"], "app/*/src"),
    ("app/**/src", ["app/a/src/f"], "app/**/src"),
    ("app/*/src", ["app/a/src", "app/f"], "app/*/src"),
    ("app/*/src*", ["app/.a/src/f", "app/f"], "running"),
    ("app/?/s*", ["app/a/src/f"], "app/?/s*"),
    ("app/**/src", ["app/**/src/f"], "running"),
    ("app/gone", ["app/f"], "running"),
  )
  with_empty_machine(() => {
    for path in files { write_file(path, "") }
    result = run_command("-p 2147483647 {each("", "--patterns")} -e '{pattern}' app")
    expect result.exit_code == 2 and result.stdout == "" and result.stderr.contains(cause)
    expect result.stderr.lines().size == 1
  })
}

// Each of these changes what app/*/src matches.
type MatchChange = added | removed | last_removed | renamed | replaced | relinked

fn MatchChange.make(self) {
  match self {
    :added => io.make_folders("app/c/src")
    :removed => io.remove("app/b/src")
    :last_removed => for package in ["a", "b"] { io.remove("app/{package}/src") }
    :renamed => io.rename("app/b", "app/bb")
    :replaced => {
      io.rename("app/b/src", "app/b/old")
      io.make_folders("app/b/src")
    }
    :relinked => {
      io.rename("app/link", "app/c/link")
      file_details.make_symlink("a", "app/link")
    }
  }
}

fn add_packages_and_a_link() {
  start_afresh(["app/a/src", "app/b/src", "app/c"])
  file_details.make_symlink("a", "app/link")
  add_process(7, "code", [watching(["app/a", "app/b", "app/c"])])
}

test "a pattern whose matches change during the walk is refused" with scenarios {
  change = each(MatchChange.all)
  with_machine(() => {
    add_packages_and_a_link()

    // The pattern has been followed by then.
    result =
      changing_in_the_walk("app -p 7 -t 0 -e 'app/*/src'", () => change.make(), operation: 150)
    expect result == CommandResult {
      exit_code: 2,
      stderr: "watch-budget: the matches of the essential pattern \"app/*/src\" changed meanwhile, "
        + "so try again\n",
    }
  })
}

test "whenever a pattern's matches change, it's refused or gives the answer for before or after"
    with scenarios {
  change = each(MatchChange.all)
  arguments = "app -p 7 -t 0 -e 'app/*/src'"
  with_machine(() => {
    add_packages_and_a_link()
    before = run_command(arguments)
    change.make()
    after = run_command(arguments)
    whenever_it_changes(
      arguments,
      () => add_packages_and_a_link(),
      () => change.make(),
      result => {
        expect result == before
          or result == after
          or (result.exit_code == 2 and result.stdout == "" and result.stderr.contains("app/*/src"))
      },
    )
  })
}

test "an essential pattern isn't refused for a change that leaves its matches alone"
    with scenarios {
  with_machine(
    () => whenever_it_changes(
      "app -p 7 -t 0 -e 'app/*/src'",
      () => add_packages_and_a_link(),
      () => for folder in ["app/a/src/new", "app/d/lib"] { io.make_folders(path_of(folder)) },
      result => { expect Proposal.of(result).rows == ["1  /here/app/c"] },
    )
  )
}
