import random
import ./identity { Device, FileId }
import ./layouts { is_within }
import ./pattern_model { Model }
import ./report
import ./tree { Node }

type Role = plain | essential | project | file | named_link

// Its parent has to come before it. One without a parent is an outermost project folder.
data Entry { path: Text, watches: Int = 1, role: Role = :plain }

data Scene { tree: Tree, placed: List<Placed>, model: Model }

fn Scene.of(entries: [Entry]) -> Scene {
  file = FileId { device: Device { major: 8, minor: 1 }, inode: 1 }
  var tree = Tree(), placed = List<Placed>(), outermost = List<Text>()
  for at, entry in entries {
    (above, some(name)) = entry.path.cut_last('/') else panic("each path begins with a slash")
    parent = entries.find_where(other => other.path == above)
    if parent is none { outermost.push(entry.path) }
    _ = tree.add(Node {
      name: if parent is none { entry.path.bytes } else { name.bytes },
      parent,
      file,
      is_folder: entry.role is not :file | :named_link,
      is_essential: entry.role is :essential,
      leads_to_project: parent is none or entry.role is :project,
      is_named_link: entry.role is :named_link,
    })

    placed.grow_by(entry.watches, Placed { pid: 1, file, node: at })
  }

  excludable = entries.filter(entry => {
    entry.role is :plain
      and not outermost.has(entry.path)
      and not entries.any(other => other.role is :essential and is_within(entry.path, other.path))
      and not entries.any(
        other => other.role is :essential | :project and is_within(other.path, entry.path)
      )
  })

  model = Model {
    outermost,
    entries: entries.filter(entry => entry.role is not :file).map(entry => entry.path),
    excludable: excludable.map(entry => entry.path),
    watches: entries.flat_map(entry => List.filled(entry.watches, entry.path)),
  }

  Scene { tree, placed, model }
}

fn Scene.rows(self, target: Int, doubts: Doubts = Doubts {}) -> List<(Int, Text)> {
  proposed = propose(@tree, doubts, @placed, target)
  expect proposed.remaining == @placed.size - proposed.exclusions.sum(line => line.saving)
  proposed.exclusions.map(line => (line.saving, report.spelled(line, @tree).utf8_lossy()))
}

fn Scene.reasons(self, target: Int, doubts: Doubts = Doubts {}) -> List<Text> {
  obstacles = obstacles_for(propose(@tree, doubts, @placed, target), @tree, doubts)
  report.missing_patterns(obstacles).lines().map(line => Text(line))
}

// Returns a project in which two folders with this name are the only candidates.
fn twins(project: Str, name: Str) -> List<Entry> {
  [
    Entry { path: project },
    Entry { path: "{project}/{name}" },
    Entry { path: "{project}/pkg" },
    Entry { path: "{project}/pkg/{name}" },
    Entry { path: "{project}/pkg/src", role: :essential },
  ]
}

test "a name needs two candidates in one project, and only plain characters" {
  for name in ["dist", ".Next_2-b", "..."] {
    expect Scene.of(twins("/a", name)).rows(0) == [(2, "/a/**/{name}/**")]
  }

  for name in ["my dist", "d*", "[d]", "@d", "café"] {
    expect Scene.of(twins("/a", name)).rows(0) == [(1, "/a/{name}"), (1, "/a/pkg/{name}")]
  }

  expect Scene.of(twins("/a", "dist")[..2] + twins("/b", "dist")[..2]).rows(0)
    == [(1, "/a/dist"), (1, "/b/dist")]
}

test "a folder or a link that has to stay rules out a pattern, in its own project alone" {
  obstacle = each(
    Entry { path: "/a/pkg/src/dist", watches: 0 },
    Entry { path: "/a/pkg/src/dist", watches: 0, role: :named_link },
  )
  expect Scene.of(twins("/a", "dist") + [obstacle] + twins("/b", "dist")).rows(0)
    == [(2, "/b/**/dist/**"), (1, "/a/dist"), (1, "/a/pkg/dist")]
}

test "a pattern isn't ruled out by a file with its name, or by the project folder itself" {
  files: List<Entry> = [
    Entry { path: "/dist/pkg/src/dist", role: :file },
    Entry { path: "/dist/tools" },
    Entry { path: "/dist/tools/dist", role: :file },
  ]
  expect Scene.of(twins("/dist", "dist") + files).rows(0)
    == [(2, "/dist/**/dist/**"), (2, "/dist/tools")]
}

test "a pattern that's in doubt isn't proposed" {
  doubts = each(
    Doubts { projects: Set.of([0]) },
    Doubts { patterns: Map.of_pairs([(Pattern { project: 0, name: "dist".bytes }, none)]) },
  )
  expect Scene.of(twins("/a", "dist") + twins("/b", "dist")).rows(0, doubts)
    == [(2, "/b/**/dist/**"), (1, "/a/dist"), (1, "/a/pkg/dist")]
}

test "a watch beneath two of a pattern's folders is saved once" {
  inner = Entry { path: "/a/dist/dist", watches: 3 }
  expect Scene.of(twins("/a", "dist") + [inner]).rows(0) == [(5, "/a/**/dist/**")]
}

test "a candidate whose watches a pattern has saved isn't listed" {
  others: List<Entry> = [Entry { path: "/a/x", watches: 0 }, Entry { path: "/a/x/dist" }]
  expect Scene.of(twins("/a", "dist") + others).rows(0) == [(3, "/a/**/dist/**")]
}

// The same, but an unwatched folder with that name is essential.
fn blocked_twins(project: Str, name: Str) -> List<Entry> {
  twins(project, name) + [Entry { path: "{project}/pkg/src/{name}", watches: 0 }]
}

test "there's one reason for each project and name, in the list's order" {
  others: List<Entry> = [Entry { path: "/b/dist/x" }, Entry { path: "/b/pkg/src/dist/dist" }]
  expect Scene.of(blocked_twins("/a", "dist") + blocked_twins("/b", "dist") + others).reasons(0)
    == [
      "No pattern for dist: it would match /b/pkg/src/dist.",
      "No pattern for dist: it would match /a/pkg/src/dist.",
    ]
}

test "an odd name has no reason, and a doubt neither gives one nor hides one" {
  doubts = Doubts { projects: Set.of([0]) }
  expect Scene.of(blocked_twins("/a", "my dist")).reasons(0).is_empty()
  expect Scene.of(twins("/a", "dist")).reasons(0, doubts).is_empty()
  expect Scene.of(blocked_twins("/a", "dist")).reasons(0, doubts).size == 1
}

// Few names, and marks among the first folders, make for many namesakes that overlap.
fn Scene.draw(seed: u32) -> Scene {
  var rng = random.new(Int(seed)), entries: List<Entry> = [Entry { path: "/a" }]
  if rng.below(3) == 0 { entries.push(Entry { path: "/ab" }) }
  for parent in 0..6 {
    path = "{entries[rng.below(entries.size)].path}/p{parent}"
    entries.push(Entry { path, role: if rng.below(3) > 0 { :project } else { :plain } })
  }

  names: List<Text> = ["a", "ab", "b", "c.d", "e f"]
  for _ in 0..rng.between(5, 40) {
    parent = entries[rng.below(entries.size)]
    path = "{parent.path}/{names[rng.below(names.size)]}"
    if parent.role is :file | :named_link or entries.any(entry => entry.path == path) { continue }
    role: Role = match rng.below(30) {
      0 => :essential
      1 => :named_link
      2..=4 => :file
      else => :plain
    }

    entries.push(Entry { path, watches: rng.below(3), role })
  }

  Scene.of(entries)
}

test "for every target, the lines and the reasons are those of a plain model" (seed: u32) {
  set_time_limit(120s)
  scene = Scene.draw(seed)
  for target in 0..=scene.placed.size {
    rows = scene.model.rows(target)
    expect scene.rows(target) == rows
    expect scene.reasons(target) == scene.model.reasons(rows)
  }
}
