// A disk that can't be read, in part or for a moment.
import file_details
import server/scenarios { run_command }
import /src/kernel { Kernel }
import ./disturbances { whichever_call_fails }
import ./machine { FakeKernel, add_editor_and_builder, add_process, watching, with_machine }
import ./output { Proposal }

with Kernel = FakeKernel {}

test "the watches in a folder that can't be read are unresolved, with a warning" with scenarios {
  with_machine(() => {
    add_process(7, "code", [watching(["app/src", "app/src/main.js"])])
    file_details.chmod("app/src", 0)
    result = run_command("app -p 7")
    expect result.exit_code == 3
      and result.stdout.contains("1 in the project folders, 1 unresolved")
    expect result.stderr == "watch-budget: couldn't look at \"/here/app/src\": access is denied\n"
  })
}

test "whichever call to the disk fails, the answer is the same or there's a warning"
    with scenarios {
  with_machine(() => {
    add_editor_and_builder()
    file_details.make_symlink("../src", "app/node_modules/ours")
    file_details.make_symlink("app/node_modules/ours", "shortcut")
    arguments = "app app/src docs -p 7,8 -t 5 -e shortcut -e app/build"
    expected = run_command(arguments)
    expect expected.exit_code == 1 and expected.stderr == ""

    runs = whichever_call_fails(arguments, expected, result => {
      // Even a report that's incomplete spares what's essential.
      for folder in ["node_modules", "src", "build"] {
        expect not Proposal.of(result).rows.any(row => row.ends_with("/here/app/{folder}"))
      }
    })

    expect runs > 50
  })
}
