// What a skipped folder may hide: a way to meet the target, or a file's essential name.
import file_details
import io
import random
import server/scenarios { run_command, write_file }
import /src/kernel { Kernel }
import /src/layouts { Layout, path_of }
import ./machine {
  FakeKernel, add_process, add_watched_folders, watching, with_empty_machine, with_machine,
}
import ./output { Proposal, proposal, section }

with Kernel = FakeKernel {}

fn missed_line(excess: Int) -> Text {
  "The target is missed by {excess}, but unresolved watches may be in a skipped folder. "
    + "Run again without --skip."
}

test "a target isn't called out of reach if unresolved watches may be skipped" with scenarios {
  with_machine(() => {
    packages = List.filled_by(5, at => "app/node_modules/{at}")
    add_watched_folders(packages + ["app"])
    target = "The target is at most 2 watches."
    expect proposal("-p 7 -t 2 --skip app/node_modules app")
      == Proposal { exit_code: 1, target, verdict: [missed_line(4)] }

    add_watched_folders(packages + ["app", "app/node_modules"])
    sentence = "Excluding 1 folder saves 1 watch and leaves 6."
    rows: List<Text> = ["1  /here/app/node_modules"]
    expect proposal("-p 7 -t 2 --skip app/node_modules app {each("", "--patterns")}")
      == Proposal { exit_code: 1, target, verdict: [sentence, missed_line(4)], rows }
    expect proposal("-p 7 -t 6 --skip app/node_modules app")
      == Proposal { target: "The target is at most 6 watches.", verdict: [sentence], rows }
  })
}

test "with --skip, a target is called out of reach if every watch was found" with scenarios {
  with_machine(() => {
    add_watched_folders(["app", "app/build"])
    expect proposal("-p 7 -t 0 --skip app/node_modules app").verdict[1]
      == "That's still 1 too many, and nothing else may be excluded."
  })
}

test "there's a caution if a watch that can't be saved may have a skipped name" with scenarios {
  with_machine(() => {
    file_details.make_hard_link("app/build/out.js", "app/out.js")
    add_process(7, "code", [watching(["app", "app/build", "app/build/out.js"])])
    expect proposal("-p 7 -t 1 app").exit_code == 0
    proposed = proposal("-p 7 -t 1 --skip app/build app")
    expect proposed.exit_code == 1
      and proposed.verdict[1..] == [
        "That's still 1 too many, and nothing else may be excluded.",
        "But a watched file may have another name in a skipped folder. Run again without --skip.",
      ]

    // That name wouldn't meet these targets.
    for options in ["-t 0", "-t 2 -e app/build"] {
      result = run_command("-p 7 {options} --skip app/build app")
      expect result.exit_code == 1 and not result.stdout.contains("Run again")
    }
  })
}

test "a watch isn't promised as a saving if its file may have a skipped, essential name"
    with scenarios {
  with_machine(() => {
    write_file("app/src/big/f", "")
    io.make_folders("app/cache")
    file_details.make_hard_link("app/src/big/f", "app/cache/f")
    watched: List<Path> = ["app", "app/src", "app/src/big", "app/src/big/f"]
    add_process(7, "code", [watching(watched)])
    arguments = "-p 7 -t 3 -e app/src --skip app/src/big app"
    expect section(run_command(arguments), :overview)[0]
      == "4 watches in 1 process: 3 in the project folders, 1 unresolved."
    expect proposal(arguments) == Proposal {
      exit_code: 1,
      target: "The target is at most 3 watches.",
      verdict: [missed_line(1)],
    }

    // Only the same process's watch on the folder counts.
    add_process(8, "tsc", [watching(["app/cache"])])
    expect run_command("{arguments} -p 8").stdout.contains("4 in the project folders, 1 unresolved")

    add_process(7, "code", [watching(watched + ["app/cache"])])
    result = run_command(arguments)
    expect section(result, :overview)[0]
      == "5 watches in 1 process: 5 in the project folders, 0 unresolved."
    expect Proposal.of(result).verdict[0] == "Excluding 1 folder saves 2 watches and leaves 3."
    expect result.exit_code == 0 and Proposal.of(result).rows == ["2  /here/app/cache"]
  })
}

test "on a drawn disk, a target that's met without --skip is met with it, or there's a caution" (
  seed: u32,
) with scenarios {
  var layout = Layout.draw(seed), rng = random.new(Int(seed) + 1)
  layout.draw_skips(edit rng)
  linked = layout.link_into_skips(edit rng)
  unskipped = Layout { ..layout, skipped: [] }

  // With only a few watches, there's often none that's unresolved.
  watched = Set.of(linked + rng.sample(layout.folders(), each(1, 8))).keys()
  with_empty_machine(() => {
    layout.make()
    add_process(7, "code", [watching(watched.map(path_of))])
    for target in 0..watched.size {
      result = run_command("{layout.arguments()} -p 7 -t {target}")
      without_skips = run_command("{unskipped.arguments()} -p 7 -t {target}")
      if without_skips.exit_code == 0 and result.exit_code != 0 {
        expect result.exit_code == 1 and result.stdout.contains("Run again without --skip.")
      }

      expect result.stdout.contains("The target is missed by")
        == (result.exit_code == 1
          and result.stdout.contains("\nSkipped ")
          and not result.stdout.contains(" 0 unresolved."))
    }
  })
}

test "on a drawn disk, a tool that watches only what's essential has nothing to save" (seed: u32)
    with scenarios {
  var layout = Layout.draw(seed), rng = random.new(Int(seed) + 1)
  layout.draw_skips(edit rng)
  _ = layout.link_into_skips(edit rng)
  layout.marks += rng.sample(layout.skipped, 1)
    .filter(folder => not folder.goes_below(layout.skipped))
  watched =
    layout.watchable().filter(path => layout.is_essential(path) and layout.is_in_a_project(path))

  with_empty_machine(() => {
    layout.make()
    add_process(7, "code", [watching(watched.map(path_of))])
    result = run_command("{layout.arguments()} -p 7 -t 0")
    expect result.stderr == "" and Proposal.of(result).rows == []
  })
}
