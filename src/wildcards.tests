import random
import system { FakeDisk }
import ./layouts { Layout, path_of }

with Fs, Disk, FileInfo, FileControl = FakeDisk.new()

fn read_wildcard(pattern: Str) -> Wildcard? { Wildcard.of(system.any_setting(pattern)) }

fn matches(pattern: Str) -> List<Text> {
  wildcard = read_wildcard(pattern) else panic("it's a pattern")
  wildcard.matches.map(folder => folder.typed.utf8_lossy())
}

fn make(folders: [Str]) {
  for folder in folders { io.make_folders(path_of(folder)) }
}

test fits {
  "src", "*"     => true
  ".git", "*"    => true
  "src", "src*"  => true
  "src", "s*r*c" => true
  "a", "a*a"     => false
  "Src", "s*"    => false
  "café", "c*é"  => true
  "ab", "?*"     => false
  "?b", "?*"     => true
  "a", "[a]*"    => false
  "[a]", "[a]*"  => true
  `a\b`, `a\*`   => true
  "a*", `a\*`    => false
}

test "a star stays within one name, and the rest is spelled as it was given" {
  make(["app/.a/src", "app/b/src", "app/c/lib", "app/c/d/src"])
  expect matches("app/*/src") == ["app/.a/src", "app/b/src"]
  expect matches("/here//a*/*/src/") == ["/here/app/.a/src", "/here/app/b/src"]
  expect matches("*/c/../*/*/src") == ["app/c/../c/d/src"]
  expect matches("app/.*") == ["app/.a"]
}

test "links to folders match, and files and broken links are passed over" {
  make(["app/real/src"])
  io.save("app/file", "")
  for (target, link) in [("real", "ours"), ("file", "note"), ("gone", "broken"), ("loop", "loop")] {
    file_details.make_symlink(path_of(target), path_of("app/{link}"))
  }

  expect matches("app/*") == ["app/ours", "app/real"]
  expect matches("app/*/src") == ["app/ours/src", "app/real/src"]
}

test "a path that has no star, or exists as written, isn't a pattern" {
  make(["app/**/src", "app/a/src"])
  io.save("app/a*", "")
  file_details.make_symlink("gone", "app/*a")
  expect read_wildcard(each("app/a", "app/gone", "app/?", "app/**/src", "app/a*", "app/*a")) is none
}

test "a pattern is refused if it has two stars in a row, or matches no folder" {
  make(["app/a/src"])
  io.save("app/a/notes", "")
  expect read_wildcard(each("app/**/src", "app/a**")) fails Refused { reason: :double_star, .. }
  expect read_wildcard(each("app/*/lib", "gone/*", "app/*/notes", "app/a/notes/*")) fails Refused {
    reason: :no_match,
    ..,
  }
}

test "a pattern is refused just if it needs a folder that can't be read" {
  make(["app/a/src", "app/b/src"])
  file_details.chmod("app/b", 0o100)
  expect matches("app/*/src") == ["app/a/src", "app/b/src"]
  expect read_wildcard("app/*/s*") fails Refused { reason: :unreadable(_), .. }

  file_details.chmod("app/b", 0)
  expect matches("app/a*/src") == ["app/a/src"] and matches("app/*") == ["app/a", "app/b"]
  expect read_wildcard("app/*/src") fails Refused { reason: :unreadable(_), .. }

  // There's no telling whether this link leads to a folder.
  file_details.make_symlink("b/src", "app/c")
  expect read_wildcard("app/*") fails Refused { reason: :unreadable(_), .. }
}

fn slowly_fits(name: Str, part: Str) -> Bool {
  if part.is_empty() { return name.is_empty() }
  if part[0] == '*' and slowly_fits(name, part[1..]) { return true }
  if name.is_empty() { return false }
  if part[0] == '*' { return slowly_fits(name[1..], part) }
  name[0] == part[0] and slowly_fits(name[1..], part[1..])
}

// Returns each way to spell a folder by these parts, from the real folder `start`.
fn Layout.spellings(self, start: Str, parts: [Text]) -> List<Text> {
  part = parts.first() else return [""]
  var found = List<Text>()
  for path, kind in @entries {
    name = path.strip_prefix("{start}/") else continue
    if name.has('/') or not slowly_fits(name, part) { continue }
    end = match kind {
      :folder => path
      :link(target) => target.end
      :file(_) => continue
    }

    found += @spellings(end, parts[1..]).map(rest => "/{name}{rest}")
  }

  found
}

test "on a drawn disk, it matches what a plain search does" (seed: u32) {
  var rng = random.new(Int(seed) + 1)
  layout = Layout.draw(seed)
  layout.make()
  choices: List<Text> = ["*", "*", "a*", "*b", "*.*", "a*b", "a", "b"]
  parts = rng.sample(choices, rng.between(1, 2))
  if not parts.any(part => part.has('*')) { return }

  pattern = "./{parts.join("/")}"
  expected = layout.spellings("/here", parts).map(rest => ".{rest}")
  if expected.is_empty() {
    expect read_wildcard(pattern) fails Refused { reason: :no_match, .. }
  } else {
    expect matches(pattern).sorted() == expected.sorted()
  }
}
