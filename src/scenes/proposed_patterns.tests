// What --patterns proposes, and what rules a pattern out.
import file_details
import io
import random
import server/scenarios { run_command }
import /src/kernel { Kernel }
import /src/layouts { Layout, path_of }
import /src/pattern_model { Model }
import ./disturbances { whenever_it_changes, whichever_call_fails }
import ./machine {
  FakeKernel, add_process, add_repository, add_watched_folders, start_afresh, watching,
  with_empty_machine, with_machine, with_patterns,
}
import ./output { Proposal, Section, listed_paths, proposal, reasons_of, section }

with Kernel = FakeKernel {}

test "--patterns proposes a pattern in place of the folders that have one name" with scenarios {
  with_machine(() => {
    add_repository()
    sentence = "Excluding 2 patterns saves 9 watches and leaves 8."
    rows: List<Text> = ["6  /here/m/**/node_modules/**", "3  /here/m/**/dist/**"]
    expect with_patterns("-t 8")
      == Proposal { target: "The target is at most 8 watches.", verdict: [sentence], rows }
    expect with_patterns("-t 11") == Proposal {
      target: "The target is at most 11 watches.",
      verdict: ["Excluding 1 pattern saves 6 watches and leaves 11."],
      rows: rows[..1],
    }

    expect with_patterns("-t 0") == Proposal {
      exit_code: 1,
      target: "The target is at most 0 watches.",
      verdict: [sentence, "That's still 8 too many, and nothing else may be excluded."],
      rows,
    }

    expect with_patterns("-t 17") == Proposal {
      target: "The target is at most 17 watches.",
      verdict: ["It's already met, so nothing needs excluding."],
    }
  })
}

test "with --patterns, a line saves what it adds to those above it" with scenarios {
  with_machine(() => {
    add_repository(List.filled_by(4, at => "m/pkg/a/dist/{at}"))
    expect with_patterns("-t 8") == Proposal {
      target: "The target is at most 8 watches.",
      verdict: ["Excluding 2 patterns saves 13 watches and leaves 8."],
      rows: ["8  /here/m/**/dist/**", "5  /here/m/**/node_modules/**"],
    }
  })
}

test "if the list without patterns is shorter, that's the one that's given" with scenarios {
  with_machine(() => {
    var folders: List<Text> = ["n", "n/gen", "n/k", "n/k/gen", "n/k/src"]
    for name in ["a", "b"] {
      folders += ["", "/gen", "/gen/x", "/y", "/z"].map(below => "n/{name}{below}")
    }

    add_watched_folders(folders)
    expect proposal("-p 7 --patterns -t 6 -e n/k/src n") == Proposal {
      target: "The target is at most 6 watches.",
      verdict: ["Excluding 1 pattern and 1 folder saves 9 watches and leaves 6."],
      rows: ["6  /here/n/**/gen/**", "3  /here/n/a"],
    }

    result = run_command("-p 7 --patterns -t 5 -e n/k/src n")
    expect result.exit_code == 0 and result == run_command("-p 7 -t 5 -e n/k/src n")
    expect Proposal.of(result).rows == ["5  /here/n/a", "5  /here/n/b"]
  })
}

test "--patterns leaves the other tables and --list alone" with scenarios {
  with_machine(() => {
    add_repository()
    arguments = "-p 7 -t 0 -e 'm/pkg/*/src' m"
    for which in [Section.overview, :processes, :subtrees] {
      expect section(run_command("--patterns {arguments}"), which)
        == section(run_command(arguments), which)
    }

    expect run_command("--patterns --list {arguments}") == run_command("--list {arguments}")
  })
}

test "a pattern for the root has one slash, and one in an odd folder is quoted" with scenarios {
  with_machine(() => {
    add_watched_folders(["o\td/dist", "o\td/pkg/dist"])
    io.make_folders("o\td/pkg/src")
    expect proposal("-p 7 --patterns -t 0 -e 'o*d/pkg/src' /").rows.last() == "2  /**/dist/**"
    expect proposal("-p 7 --patterns -t 0 -e 'o*d/pkg/src' 'o\td'").rows.last()
      == `2  $'/here/o\x09d/**/dist/**'`
  })
}

const rows_without_dist: List<Text> = [
  "6  /here/m/**/node_modules/**",
  "1  /here/m/pkg/a/dist",
  "1  /here/m/pkg/b/dist",
]

test "the report says which essential folder rules out a pattern for two listed folders"
    with scenarios {
  with_machine(() => {
    add_repository()
    io.make_folders("m/pkg/b/src/dist")
    expect with_patterns("-t 9") == Proposal {
      target: "The target is at most 9 watches.",
      verdict: ["Excluding 1 pattern and 2 folders saves 8 watches and leaves 9."],
      rows: rows_without_dist,
      reasons: ["No pattern for dist: it would match /here/m/pkg/b/src/dist."],
    }

    shorter = with_patterns("-t 10")
    expect shorter.verdict.size == 1
      and shorter.rows == rows_without_dist[..2]
      and shorter.reasons == []
    expect not run_command("-p 7 -t 0 -e 'm/pkg/*/src' m").stdout.contains("No pattern")
  })
}

test "the report says which project folder rules out a pattern" with scenarios {
  with_machine(() => {
    add_repository()
    expect with_patterns("-t 0 m/pkg/c/dist") == Proposal {
      exit_code: 1,
      target: "The target is at most 0 watches.",
      verdict: [
        "Excluding 1 pattern and 2 folders saves 8 watches and leaves 9.",
        "That's still 9 too many, and nothing else may be excluded.",
      ],
      rows: rows_without_dist,
      reasons: ["No pattern for dist: it would match /here/m/pkg/c/dist."],
    }
  })
}

test "the report says which link rules out a pattern, if a folder was named through it"
    with scenarios {
  with_machine(() => {
    add_repository()
    file_details.make_symlink("../../docs", "m/pkg/dist")
    file_details.make_symlink("../../../../docs", "m/pkg/a/src/dist")
    unnamed = with_patterns("-t 0")
    expect unnamed.rows.last() == "3  /here/m/**/dist/**" and unnamed.reasons == []
    expect with_patterns("-t 0 {each("m/pkg/dist", "-e m/pkg/dist", "-e 'm/*/d*'")}").reasons.last()
      == "No pattern for dist: it would match /here/m/pkg/dist."
  })
}

test "a folder that can't be read stops patterns just if it's essential" with scenarios {
  (unreadable, sentence) = each(
    ("m/pkg/b/src/private", "Excluding 7 folders saves 9 watches and leaves 8."),
    ("m/pkg/b/private", "Excluding 2 patterns saves 9 watches and leaves 8."),
  )
  with_machine(() => {
    add_repository()
    io.make_folders(path_of("{unreadable}/dist"))
    file_details.chmod(path_of(unreadable), 0)
    result = run_command("-p 7 --patterns -t 8 -e 'm/pkg/*/src' m")
    expect result.exit_code == 3 and Proposal.of(result).verdict[0] == sentence
    expect Proposal.of(result).reasons.is_empty()
  })
}

test "whichever call to the disk fails, no pattern matches what has to stay" with scenarios {
  with_machine(() => {
    // Each of these names is ruled out in another way.
    names: List<Text> = ["inner", "project", "ours", "theirs"]
    add_watched_folders(names.flat_map(name => ["m/{name}", "m/p/{name}"]))
    for folder in ["m/p/src/x/inner", "m/q/project"] { io.make_folders(path_of(folder)) }
    file_details.make_symlink("../p/src", "m/q/ours")
    file_details.make_symlink("../../docs", "m/q/theirs")
    arguments = "-p 7 --patterns -t 0 -e 'm/q*/ours' m m/q/project m/q/theirs"
    expected = run_command(arguments)
    expect expected.exit_code == 0 and Proposal.of(expected).rows.size == 8

    runs = whichever_call_fails(arguments, expected, result => {
      expect not result.stdout.contains("**")
    })

    expect runs > 50
  })
}

test "no pattern covers a project folder that's gone as the walk passes" with scenarios {
  with_machine(
    () => whenever_it_changes(
      "-p 7 --patterns -t 0 app/pkg/dist app app/lib",
      () => {
        start_afresh(["app/pkg/dist"])
        add_watched_folders(["app/dist", "app/lib/dist"])
      },
      () => io.remove("app/pkg/dist"),
      result => { expect not result.stdout.contains("**") },
    )
  )
}

test "on a drawn disk, --patterns prints what a plain model does" (seed: u32) with scenarios {
  var layout = Layout.draw(seed), rng = random.new(Int(seed) + 1)
  layout.drop_stray_marks()
  layout.add_namesakes(edit rng)
  if each(false, true) { layout.name_through_links(edit rng) }
  watchable = layout.watchable()
  watched = rng.sample(watchable, watchable.size * 3 / 4)
  with_empty_machine(() => {
    layout.make()
    add_process(7, "code", [watching(watched.map(path_of))])
    listed = listed_paths(run_command("{layout.arguments()} -p 7 --list"))
    model = Model.of(layout, listed)
    for target in [0, rng.below(watched.size + 1)] {
      result = run_command("{layout.arguments()} -p 7 --patterns -t {target}")
      rows = model.rows(target)
      expect Proposal.of(result).rows == rows.map(((saving, text)) => "{saving}  {text}")
      expect reasons_of(result, model) == model.reasons(rows)
      expect result.exit_code == run_command("{layout.arguments()} -p 7 -t {target}").exit_code
    }
  })
}
