// Folders that are marked by -e, and the links on the way to them.
import file_details
import io
import random
import server/scenarios { run_command, write_file }
import /src/kernel { Kernel }
import /src/layouts { Layout, path_of }
import ./disturbances { whenever_it_changes }
import ./machine {
  FakeKernel, add_editor_and_builder, add_process, add_watched_folders, exclusions, start_afresh,
  watching, with_empty_machine, with_machine,
}
import ./output { Proposal, proposal }

with Kernel = FakeKernel {}

test "an essential folder isn't covered, however it's spelled" with scenarios {
  with_machine(() => {
    add_editor_and_builder()
    file_details.make_symlink("app/node_modules/right/lib", "shortcut")
    for spelling in [
      "app/node_modules/right/lib",
      "/here/app/node_modules/right/lib/",
      "./app/src/../node_modules//right/lib/.",
      "shortcut",
    ] {
      expect exclusions("app --essential {spelling}")
        == ["2  /here/app/node_modules/left", "2  /here/app/src", "1  /here/app/build"]
    }
  })
}

test "nothing in an essential folder is excluded" with scenarios {
  with_machine(() => {
    add_editor_and_builder()
    expect exclusions("app -e app/node_modules -e app/src") == ["1  /here/app/build"]
    expect exclusions("app -e app").is_empty()
    expect exclusions("app/node_modules -e app").is_empty()
  })
}

test "a link in an essential folder's path isn't covered" with scenarios {
  with_machine(() => {
    add_editor_and_builder()
    file_details.make_symlink("../src", "app/node_modules/ours")
    file_details.make_symlink("../../docs", "app/build/manual")
    packages: List<Text> = ["5  /here/app/node_modules/right", "2  /here/app/node_modules/left"]
    expect exclusions("app -e app/node_modules/ours/") == packages + ["1  /here/app/build"]
    expect exclusions("app -e app/build/manual")
      == ["9  /here/app/node_modules", "2  /here/app/src"]
  })
}

test "a link that an essential folder's own link leads through isn't covered" with scenarios {
  with_machine(() => {
    write_file("app/real/src/main.js", "")
    write_file("app/links/notes", "")
    file_details.make_symlink("links/mid", "app/first")
    file_details.make_symlink("../real", "app/links/mid")
    add_process(7, "code", [watching(["app/links", "app/real/src"])])
    add_process(8, "tsc", [watching(["app/build"])])
    expect exclusions("app -e app/first/src") == ["1  /here/app/build"]
  })
}

test "a hard-linked copy of a link to an essential folder isn't spared" with scenarios {
  with_machine(() => {
    for folder in ["app/packages/ours", "copy/packages/ours"] { io.make_folders(path_of(folder)) }
    add_watched_folders(["copy", "copy/node_modules", "copy/node_modules/x"])
    file_details.make_symlink("../packages/ours", "app/node_modules/ours")
    file_details.make_hard_link("app/node_modules/ours", "copy/node_modules/ours")
    proposed = proposal("-p 7 -t 1 -e app/node_modules/ours app copy")
    expect proposed.exit_code == 0 and proposed.rows.last() == "2  /here/copy/node_modules"

    // Nor does finding the copy count as finding the link.
    file_details.chmod("app/node_modules", 0o100)
    result = run_command("-p 7 -t 1 -e app/node_modules/ours app copy")
    expect result.exit_code == 2 and result.stderr.contains("wasn't found in the project folders")
  })
}

test "on a drawn disk, hard-linked copies of the links change nothing" (seed: u32) with scenarios {
  var layout = Layout.draw(seed), rng = random.new(Int(seed) + 1)
  layout.add_namesakes(edit rng)
  if each(false, true) { layout.name_through_links(edit rng) }
  arguments = "{layout.arguments()} -p 7 -t 0 {each("", "--patterns")}"

  // A copy may have its link's folder or its name, or the name of a pattern.
  var copies = Map<Text, Text>()
  for link in layout.entries.keys().filter(path => layout.entries[path] is :link(_)) {
    (own_folder, some(own_name)) = link.cut_last('/') else panic("it begins with a slash")
    for folder in rng.sample(layout.folders(), 2) + [Text(own_folder)] {
      path = "{folder}/{[own_name, "a", "b"][rng.below(3)]}"
      if not layout.entries.has(path) { copies[path] = link }
    }
  }

  with_empty_machine(() => {
    layout.make()
    add_process(7, "code", [watching(layout.folders().map(path_of))])
    expected = run_command(arguments)
    for path, link in copies { file_details.make_hard_link(path_of(link), path_of(path)) }
    expect run_command(arguments) == expected
  })
}

test "an essential folder that can't be found is refused" with scenarios {
  with_machine(() => {
    add_editor_and_builder()
    file_details.chmod("app/node_modules/right", 0o100)
    for (folder, message) in [
      ("app/scr", "no such file or folder"),
      ("app/src/main.js", "folder"),
      ("docs", "the essential folder docs wasn't found in the project folders"),
      ("app/node_modules/right/lib", "wasn't found in the project folders"),
    ] {
      result = run_command("app -p 7 -e {folder}")
      expect result.exit_code == 2 and result.stdout == "" and result.stderr.contains(message)
    }
  })
}

test "an essential folder is refused if a link on the way to it can't be seen" with scenarios {
  with_machine(() => {
    add_editor_and_builder()
    file_details.make_symlink("../../../src", "app/node_modules/right/lib/ours")
    file_details.chmod("app/node_modules/right", 0o100)
    result = run_command("app -p 7 -t 0 -e app/node_modules/right/lib/ours")
    expect result.exit_code == 2 and result.stdout == ""
    expect result.stderr.contains("wasn't found in the project folders")
  })
}

test "an essential folder that's made again during a run isn't covered" with scenarios {
  with_machine(
    () => whenever_it_changes(
      "app -p 7 -t 0 -e app/pkg/dist",
      () => {
        start_afresh(["app/pkg/dist", "app/tmp"])
        add_process(7, "code", [watching(["app/pkg"])])
      },
      () => {
        io.rename("app/pkg/dist", "app/tmp/other")
        io.make_folders("app/pkg/dist")
      },
      result => { expect Proposal.of(result).rows.is_empty() },
    )
  )
}

// Makes whichever of its parts are missing.
fn make_essential_path() {
  io.make_folders("app/links")
  io.make_folders("app/pkg/dist")
  for (target, link) in [("links/mid", "app/first"), ("../pkg", "app/links/mid")] {
    if file_details.metadata(path_of(link), follow: false) is none {
      file_details.make_symlink(path_of(target), path_of(link))
    }
  }
}

test "whichever part of an essential path is replaced during a run, none is covered"
    with scenarios {
  // The marked path is app/first/dist, and goes through each of these.
  parts: List<Text> = ["app/first", "app/links", "app/links/mid", "app/pkg", "app/pkg/dist"]
  replaced = each(parts)

  // The walk may come to the old one before its new one, or after.
  elsewhere = each("app/aside", "app/tmp")
  with_machine(
    () => whenever_it_changes(
      "app -p 7 -t 0 -e app/first/dist",
      () => {
        start_afresh(["app/aside", "app/build", "app/tmp"])
        make_essential_path()
        add_process(7, "code", [watching(["app/build", "app/links", "app/pkg"])])
      },
      () => {
        io.rename(path_of(replaced), path_of("{elsewhere}/old"))
        make_essential_path()
      },
      result => {
        expect result.exit_code == 2 or Proposal.of(result).rows.has("1  /here/app/build")
        expect not Proposal.of(result).rows.any(row => parts.any(part => row.ends_with(part)))
      },
    )
  )
}
