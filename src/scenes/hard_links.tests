// Which of a file's names a watch is counted under.
import file_details
import io
import random
import server/scenarios { CommandResult, run_command, write_file }
import /src/kernel { Kernel }
import /src/layouts { Layout, is_within, path_of }
import ./disturbances { changing_in_the_walk }
import ./machine {
  FakeKernel, add_editor_and_builder, add_process, exclusions, watching, with_empty_machine,
  with_machine,
}
import ./output { Proposal, listed_watches, proposal, section }

with Kernel = FakeKernel {}

test "a watch on a file with two names is counted once" with scenarios {
  with_machine(() => {
    file_details.make_hard_link("app/src/main.js", "app/build/main.js")
    add_process(7, "code", [watching(["app/src/main.js"])])
    expect run_command("app -p 7 --list")
      == CommandResult { stdout: "7\t/here/app/build/main.js\n" }
  })
}

test "a file with an essential name isn't promised as a saving under another" with scenarios {
  with_machine(() => {
    add_editor_and_builder()
    file_details.make_hard_link("app/src/main.js", "app/build/main.js")
    expect exclusions("app -e app/src") == ["9  /here/app/node_modules", "1  /here/app/build"]
  })
}

// The files in blog/deps are hard links to those in shop/deps. Process 7 watches all of blog, 8 all
// of shop, and 9 just one file.
fn add_linked_checkouts() {
  io.make_folders("blog/deps")
  for name in ["f1", "f2", "f3"] {
    write_file("shop/deps/{name}", "")
    file_details.make_hard_link("shop/deps/{name}", "blog/deps/{name}")
  }

  files: List<Path> = ["blog/deps/f1", "blog/deps/f2", "blog/deps/f3"]
  add_process(7, "blog", [watching(["blog", "blog/deps"]) + watching(files, 3)])
  add_process(8, "shop", [watching(["shop", "shop/deps"]) + watching(files, 3)])
  add_process(9, "tail", [watching(["blog/deps/f1"])])
}

test "a hard-linked file is counted in the checkout that its process watches" with scenarios {
  with_machine(() => {
    add_linked_checkouts()
    expect proposal("-p 7 -t 1 shop blog") == Proposal {
      target: "The target is at most 1 watch.",
      verdict: ["Excluding 1 folder saves 4 watches and leaves 1."],
      rows: ["4  /here/blog/deps"],
    }

    expect run_command("-p 7 --list shop blog").stdout.lines() == [
      "7\t/here/blog",
      "7\t/here/blog/deps",
      "7\t/here/blog/deps/f1",
      "7\t/here/blog/deps/f2",
      "7\t/here/blog/deps/f3",
    ]
  })
}

test "a hard-linked file's essential name comes before one in a watched folder" with scenarios {
  with_machine(() => {
    add_linked_checkouts()
    proposed = proposal("-p 7 -t 1 -e shop/deps shop blog")
    expect proposed.exit_code == 1
      and proposed.verdict[0] == "Excluding 1 folder saves 1 watch and leaves 4."
    expect proposed.rows.last() == "1  /here/blog/deps"
    expect run_command("-p 7 --list -e shop/deps shop blog").stdout.lines()[2..]
      == ["7\t/here/shop/deps/f1", "7\t/here/shop/deps/f2", "7\t/here/shop/deps/f3"]
  })
}

test "two processes' watches on one file may go under different names" with scenarios {
  with_machine(() => {
    add_linked_checkouts()
    result = run_command("-p 7,8 -t 2 shop blog")
    expect result.exit_code == 0
      and section(result, :subtrees) == [
        "WATCHES  PATHS  TIMES  SUBTREE     WATCHED BY",
        "      5      5    1.0  /here/shop  shop[8] 5",
        "      4      4    1.0    deps      shop[8] 4",
        "      5      5    1.0  /here/blog  blog[7] 5",
        "      4      4    1.0    deps      blog[7] 4",
      ]
    expect Proposal.of(result).verdict[0] == "Excluding 2 folders saves 8 watches and leaves 2."
    expect Proposal.of(result).rows == ["4  /here/shop/deps", "4  /here/blog/deps"]
    for pids in ["9", "7,9", "7,8,9"] {
      expect run_command("-p {pids} --list shop blog").stdout.ends_with("9\t/here/shop/deps/f1\n")
    }
  })
}

test "a process watches a folder even if that watch is counted under another" with scenarios {
  Kernel.shared_files = [(1, 3), (2, 3)]
  with_machine(() => {
    add_linked_checkouts()
    add_process(1, "parent", [watching(["blog/deps"])])
    add_process(2, "child", [watching(["blog/deps"]), watching(["blog/deps/f1"])])
    expect run_command("-p 1,2 --list shop blog")
      == CommandResult { stdout: "1\t/here/blog/deps\n2\t/here/blog/deps/f1\n" }
  })
}

test "a new watch on a folder doesn't choose the name of a hard-linked file" with scenarios {
  with_machine(() => {
    add_linked_checkouts()
    result = changing_in_the_walk("-p 9 --list app shop blog", () => add_process(9, "tail", [
      watching(["blog/deps/f1", "blog/deps"]),
    ]))
    expect listed_watches(result) == [("9", "/here/shop/deps/f1"), ("9", "unresolved")]
  })
}

test "on a drawn disk, an exclusion frees all that it promises of a tool that watches one subtree" (
  seed: u32,
) with scenarios {
  var layout = Layout.draw(seed), rng = random.new(Int(seed) + 1)
  watchable = layout.watchable()

  // Each tool watches all of its subtree, but for the files that have two names there.
  tools = rng.sample(layout.folders(), 3).map(top => watchable.filter(path => {
    is_within(path, top) and layout.names_of(path).count(name => is_within(name, top)) == 1
  }))

  with_empty_machine(() => {
    layout.make()
    for at, paths in tools { add_process(7 + at, "tool", [watching(paths.map(path_of))]) }
    for row in proposal(". -p 7,8,9 -t 0").rows {
      [saving, folder] = row.words().list() else panic("no drawn name has a space")
      expect saving.to_int() == tools.sum(paths => paths.count(path => is_within(path, folder)))
    }
  })
}
