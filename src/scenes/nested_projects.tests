// Project folders that lie in others, or are named through a link in one.
import file_details
import io
import server/scenarios { run_command }
import /src/kernel { Kernel }
import ./disturbances { whenever_it_changes }
import ./machine {
  FakeKernel, add_editor_and_builder, add_process, exclusions, start_afresh, watching, with_machine,
}
import ./output { Proposal, proposal, section }

with Kernel = FakeKernel {}

fn add_package_watcher() {
  start_afresh(["app/pkg/deps", "app/pkg/src/gen"])
  add_process(7, "code", [
    watching(["app", "app/pkg", "app/pkg/deps", "app/pkg/src", "app/pkg/src/gen"]),
  ])
}

test "a project folder in another isn't covered, however it's spelled" with scenarios {
  with_machine(() => {
    add_package_watcher()
    file_details.make_symlink("app/pkg/src", "alias")
    for folders in [
      "app app/pkg/src",
      "app/pkg/src/ app",
      "app alias",
      "app app/pkg/deps/../src/.",
    ] {
      expect proposal("-p 7 -t 0 {folders}") == Proposal {
        exit_code: 1,
        target: "The target is at most 0 watches.",
        verdict: [
          "Excluding 2 folders saves 2 watches and leaves 3.",
          "That's still 3 too many, and nothing else may be excluded.",
        ],
        rows: ["1  /here/app/pkg/deps", "1  /here/app/pkg/src/gen"],
      }

      expect section(run_command("-p 7 {folders}"), :subtrees)
        == section(run_command("-p 7 app"), :subtrees)
    }

    proposed = proposal("-p 7 -t 1 app")
    expect proposed.exit_code == 0 and proposed.rows.last() == "4  /here/app/pkg"
  })
}

test "a project folder in another isn't covered even if the walk can't reach it" with scenarios {
  with_machine(() => {
    add_package_watcher()
    file_details.chmod("app/pkg", 0o100)
    result = run_command("-p 7 -t 0 app app/pkg/src")
    expect result.exit_code == 3
      and result.stdout.contains("no watch is in a folder that may be excluded")
  })
}

test "a project folder in another isn't covered even if it's made again during a run"
    with scenarios {
  with_machine(
    () => whenever_it_changes(
      "-p 7 -t 0 app app/pkg/src",
      () => add_package_watcher(),
      () => {
        io.rename("app/pkg/src", "app/old")
        io.make_folders("app/pkg/src")
      },
      result => { expect Proposal.of(result).rows.has("1  /here/app/pkg/deps") },
    )
  )
}

test "a link that a project folder was named through isn't covered" with scenarios {
  with_machine(() => {
    add_editor_and_builder()
    file_details.make_symlink("../../docs", "app/node_modules/manual")
    expect exclusions("app app/node_modules/manual") == [
      "5  /here/app/node_modules/right",
      "2  /here/app/node_modules/left",
      "2  /here/app/src",
      "1  /here/app/build",
    ]
  })
}
