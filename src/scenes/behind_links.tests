// Patterns that would match what's behind a link which a folder was named through.
import file_details
import io
import random
import server/scenarios { run_command }
import /src/kernel { Kernel }
import /src/layouts { Layout, Route, is_within, path_of }
import ./machine {
  FakeKernel, add_process, add_watched_folders, watching, with_empty_machine, with_machine,
}
import ./output { Proposal, proposal }

with Kernel = FakeKernel {}

// As `npm link` leaves it, app/node_modules/ours is a link to a package beside app.
fn add_linked_package(output: Str) {
  for folder in ["app/a/src", "app/b/src"] { io.make_folders(path_of(folder)) }
  add_watched_folders(["app/a/dist", "app/b/dist", "ours/{output}"])
  file_details.make_symlink("../../ours", "app/node_modules/ours")
}

test "no pattern matches a folder that was named through a link out of the project" with scenarios {
  // There's a reason just if the walk found the folder.
  (named, is_found) = each(
    ("-e app/node_modules/ours/dist", false),
    ("-e app/node_modules/ours/dist ours", true),
    ("-e app/node_modules/ours", false),
    ("app/node_modules/ours/dist", true),
  )
  with_machine(() => {
    add_linked_package("dist")
    result = run_command("-p 7 -t 1 --patterns -e 'app/*/src' app {named}")
    expect result.exit_code == 0 and result.stderr == ""
    expect Proposal.of(result).verdict[0] == "Excluding 2 folders saves 2 watches and leaves 1."
    expect Proposal.of(result).rows == ["1  /here/app/a/dist", "1  /here/app/b/dist"]
    reason = "No pattern for dist: it would match /here/app/node_modules/ours/dist."
    expect Proposal.of(result).reasons.join("") == if is_found { reason } else { "" }
  })
}

test "what's behind a link rules out just the patterns that might match it" with scenarios {
  (named, is_offered) = each(
    ("-e app/node_modules/ours/lib -e ours/x/dist ours", false),  // It's named by its real path.
    ("-e app/node_modules/ours/lib/dist ours", false),            // That's a link behind the link.
    ("-e app/node_modules/ours/lib/dist/../x ours", false),
    ("-e app/node_modules/ours/../dist dist", false),
    ("-e app/node_modules/ours/lib -e dist ours dist", true),
    ("-e app/node_modules/ours/lib --skip ours/lib ours", false),
    ("-e app/node_modules/ours/lib --skip ours/x ours", true),
    ("app/node_modules/ours/x/dist/y", false),
    ("app/node_modules/ours/x", true),
  )
  with_machine(() => {
    add_linked_package("lib")
    io.make_folders("ours/x/dist/y")
    io.make_folders("dist")
    file_details.make_symlink("../x", "ours/lib/dist")
    result = run_command("-p 7 -t 1 --patterns -e 'app/*/src' app {named}")
    expect result.exit_code == 0 and result.stdout.contains("/app/**/dist/**") == is_offered
  })
}

test "an essential folder that can't be read stops patterns at a link to it" with scenarios {
  with_machine(() => {
    add_linked_package("lib")
    io.make_folders("ours/lib/private/dist")
    file_details.chmod("ours/lib/private", 0)
    result = run_command("-p 7 -t 1 --patterns -e 'app/*/src' -e app/node_modules/ours app ours")
    expect result.exit_code == 3 and Proposal.of(result).rows.size == 2
  })
}

test "a pattern is offered if nothing behind a named link has its name" with scenarios {
  with_machine(() => {
    add_linked_package("lib")
    proposed = proposal("-p 7 -t 1 --patterns -e 'app/*/src' -e app/node_modules/ours/lib app ours")
    expect proposed.exit_code == 0
      and proposed.verdict[0] == "Excluding 1 pattern saves 2 watches and leaves 1."
    expect proposed.rows.last() == "2  /here/app/**/dist/**"
  })
}

// Returns the path as it was typed, but from the root, and without the steps that only turn back.
fn Route.as_typed(self) -> Text {
  var typed = if @text.starts_with("/") { "" } else { "/here" }
  for name in @text.split('/') {
    if name is "" | "." { continue }
    turns_back = name == ".."
      and not typed.ends_with("/..")
      and file_details.metadata(path_of(typed), follow: false)?.kind == :folder
    typed = if turns_back { Text(typed.cut_last('/').0) } else { "{typed}/{name}" }
  }

  typed
}

test "on a drawn disk, no pattern matches what has to stay, by the path that was typed" (seed: u32)
    with scenarios {
  var layout = Layout.draw(seed), rng = random.new(Int(seed) + 1)
  layout.add_namesakes(edit rng)
  layout.name_through_links(edit rng)
  with_empty_machine(() => {
    layout.make()
    add_process(7, "code", [watching(layout.folders().map(path_of))])
    var kept = layout.projects.map(project => project.as_typed())
    for mark in layout.marks {
      for folder in layout.folders() {
        if is_within(folder, mark.end) { kept.push(mark.as_typed() + folder[mark.end.size..]) }
      }
    }

    result = run_command("{layout.arguments()} -p 7 --patterns -t 0")
    expect result.exit_code is 0 | 1
    for row in Proposal.of(result).rows {
      (start, some(name)) = row.trim_suffix("/**").cut_text("/**/") else continue
      [_, project] = start.words().list() else panic("no drawn name has a space")
      matched = kept.filter(
        path => path.strip_prefix("{project}/") is some(below) and below.split('/').has(name)
      )
      expect (row, matched) == (row, [])
    }
  })
}
