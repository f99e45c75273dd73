import file_details
import io
import system { FakeDisk }
import ./essentials { NotFound }
import ./kernel { Comparison, HandleLookup, Kernel }
import ./layouts { Layout, path_of }
import ./patterns { Pattern }

data KernelWithoutHandles {}

KernelWithoutHandles is Kernel {
  fn compare(self, _pid: i32, _fd: i32, _other_pid: i32, _other_fd: i32) -> Comparison { :unknown }
  fn compare_tables(self, _thread: i32, _other_thread: i32) -> Comparison { :unknown }
  fn file_handle(self, _path: [u8]) -> HandleLookup { :unsupported }
}

fn project_disk() -> FakeDisk {
  var disk = FakeDisk.new()
  for path in ["app/a/b/deep.js", "app/a/quiet.js", "app/c/main.js", "apple/x.js"] {
    disk.files[path] = []
  }

  disk
}

with Fs, Disk, FileInfo, FileControl = project_disk(), Kernel = KernelWithoutHandles {}

fn id_of(path: Path) -> FileId {
  FileId.of(file_details.metadata(path, follow: false) else panic("the test made this file"))
}

fn marks_of(paths: [Str]) -> List<NamedFolder> { paths.map(path => NamedFolder.of_project(path)) }

fn walk_paths(paths: [Str], watched: Set<FileId>) -> Projects { examine(marks_of(paths), watched) }

fn Projects.paths(self) -> List<Text> {
  List.filled_by(@tree.nodes.size, at => @tree.path(at).utf8_lossy())
}

const app_folders: List<Text> = ["/here/app", "/here/app/a", "/here/app/a/b", "/here/app/c"]

test "finds every folder, and only the files that are watched" {
  found = walk_paths(["app"], Set.of([id_of("app/a/quiet.js")]))
  expect found.paths()
    == ["/here/app", "/here/app/a", "/here/app/a/b", "/here/app/a/quiet.js", "/here/app/c"]
  expect found.tree.nodes[3].file == id_of("app/a/quiet.js") and not found.tree.nodes[3].is_folder
  expect found.warnings.is_empty()
}

test "folders that overlap are walked once, however they're spelled" {
  file_details.make_symlink("app", "alias")
  expect walk_paths(["app/a", "alias", "app/", "app/c/.."], Set()).paths() == app_folders
  expect walk_paths(["app", "apple"], Set()).paths() == app_folders + ["/here/apple"]
}

test "a project folder is recognized under another real path" {
  // This disk has no bind mounts, but apple stands for one of app/a/b.
  [app, apple] = marks_of(["app", "apple"]) else panic("there are two")
  found = examine([app, NamedFolder { ..apple, file: id_of("app/a/b") }], Set())
  expect found.paths()[2] == "/here/app/a/b" and found.tree.nodes[2].leads_to_project
}

test "a link inside a project isn't followed" {
  file_details.make_symlink("../apple", "app/out")
  file_details.make_symlink("..", "app/a/loop")
  expect walk_paths(["app"], Set()).paths() == app_folders
}

test "a folder that can't be read is named, and the walk goes on" {
  file_details.chmod("app/a", 0)
  found = walk_paths(["app"], Set())
  expect found.paths() == ["/here/app", "/here/app/a", "/here/app/c"]
  expect found.warnings == [`couldn't look at "/here/app/a": access is denied`]
}

test "a link that a project folder was named through is found, though it isn't watched" {
  file_details.make_symlink("../../apple", "app/c/out")
  file_details.make_symlink("../../apple", "app/c/unused")
  found = walk_paths(["app", "app/c/out"], Set())
  expect found.paths() == app_folders + ["/here/app/c/out", "/here/apple"]
  expect found.tree.nodes[4].is_named_link
}

test "a marked link is found on a disk that ignores case" {
  file_details.make_symlink("../../apple", "app/c/out")
  Fs.ignores_case = true
  found = examine(marks_of(["app"]), Set(), marks_of(["app/c/OUT"]))
  expect found.paths().last() == "/here/app/c/out" and found.tree.nodes[4].is_essential
}

test "what can't be read puts a project's patterns in doubt just if it may hide essential folders" {
  (unreadable, mode, marked, is_in_doubt): (Str, Int, Str, Bool) = each(
    ("app/a", 0, "app/a", true),
    ("app/a/b", 0, "app/a", true),
    ("app/a", 0o400, "app/a", true),   // The folder in it can't be looked up.
    ("app/c", 0o400, "app/c", false),  // It's known to have only a file.
    ("app/c", 0, "app/a", false),
    ("app/c", 0, "app/a/b", false),
    ("app/a", 0o400, "app/c", false),
  )
  marks = marks_of([marked])
  file_details.chmod(path_of(unreadable), mode)
  found = examine(marks_of(["apple", "app"]), Set(), marks)
  expect not found.warnings.is_empty() and found.paths()[1] == "/here/app"
  expect found.doubts == Doubts { projects: if is_in_doubt { Set.of([1]) } else { Set() } }
}

test "the names on the way to a project folder are in doubt even if the walk can't reach them" {
  file_details.make_symlink("../../../apple", "app/a/b/out")
  file_details.chmod("app/a", 0o100)
  expect walk_paths(["app", "app/a/b/out", "app/c"], Set()).doubts == Doubts {
    patterns: Map.of_pairs(
      ["a", "b", "out", "c"].map(name => (Pattern { project: 0, name: name.bytes }, none))
    ),
  }
}

fn skips_of(paths: [Str]) -> Skips {
  Skips.of(paths.map(path => system.any_setting(path)), [system.any_setting("app")])
}

fn walk_skipping(skips: Skips, projects: [Str] = ["app"], marked: [Str] = []) -> Projects {
  examine(marks_of(projects), Set(), marks_of(marked), skips: skips)
}

const folders_without_b: List<Text> = ["/here/app", "/here/app/a", "/here/app/c"]

test "a skipped folder is found but not entered, however it's spelled and whatever its mode" {
  file_details.make_symlink("app/a", "alias")
  file_details.chmod("app/a", each(0o700, 0))
  found = walk_skipping(skips_of([each("app/a", "/here/app//a/", "app/c/../a", "alias")]))
  expect found.paths() == folders_without_b and found.skipped == [1]
  expect found.warnings.is_empty() and found.doubts == Doubts {}
}

test "each skipped folder that the walk comes to is noted once, in its order" {
  expect walk_skipping(skips_of(["app/c", "app/a/b", "app/a", "app/c/"])).skipped == [1, 2]
}

test "a folder is still skipped if it's renamed, or made again" {
  skips = skips_of(["app/a"])
  io.rename("app/a", "app/old")
  io.make_folders("app/a/new")
  found = walk_skipping(skips)
  expect found.paths() == folders_without_b + ["/here/app/old"] and found.skipped == [1, 3]
}

test "a project folder is skipped if it's a skipped folder under another real path" {
  // This disk has no bind mounts, but app stands for one of a skipped folder.
  found = walk_skipping(Skips { files: Set.of([id_of("app")]) })
  expect found.paths() == ["/here/app"] and found.skipped == [0]
}

test "a project folder that's skipped or lies in a skipped one isn't opened, and is spared" {
  inner = each("app/a", "app/a/b")
  file_details.chmod(path_of(inner), each(0o700, 0))
  found = walk_skipping(skips_of(["app/a"]), [inner, "app"])
  expect found.paths() == folders_without_b and found.warnings.is_empty()
  expect found.tree.nodes[1].leads_to_project
}

test "a skipped folder puts its project's patterns in doubt just if it's essential" {
  (skipped, marked, is_in_doubt): (Str, Str, Bool) =
    each(("app/a", "app/a", true), ("app/a/b", "app/a", true), ("app/c", "app/a", false))
  expect walk_skipping(skips_of([skipped]), ["apple", "app"], [marked]).doubts
    == Doubts { projects: if is_in_doubt { Set.of([1]) } else { Set() } }
}

test "a file may have an essential name just if one is skipped and a hard link is unfound" {
  (skipped, other_name, is_doubtful): (Str, Path, Bool) = each(
    ("app/a/b", "app/a/b/link.js", true),
    ("app/a", "apple/link.js", true),  // Where it is can't be known.
    ("app/a/b", "app/link.js", false),
    ("app/other", "app/other/link.js", false),
  )
  io.make_folders("app/other")
  file_details.make_hard_link("app/c/main.js", other_name)
  file = id_of("app/c/main.js")

  // A folder has several links too, but only one name.
  watched = Set.of([file, id_of("app/c")])
  found = examine(marks_of(["app"]), watched, marks_of(["app/a"]), skips: skips_of([skipped]))
  expect found.maybe_essential() == if is_doubtful { Set.of([file]) } else { Set() }
}

test "the calls to the disk don't depend on what's in a skipped folder" {
  budget = 1000
  Fs.failing_calls = [budget]
  _ = walk_skipping(skips_of(["app/a"]))
  left = copy Fs.failing_calls

  Fs.failing_calls = []
  for at in 0..50 { io.make_folders("app/a/{at}/more") }
  Fs.failing_calls = [budget]
  _ = walk_skipping(skips_of(["app/a"]))
  expect Fs.failing_calls == left and left[0] < budget
}

test "a project folder has to be a folder" {
  expect walk_paths(["app", "app/gone"], Set()) fails io.Error { reason: :missing, .. }
  expect walk_paths(["app/c/main.js"], Set()) fails io.Error { reason: :not_folder, .. }
  expect walk_paths(["app/c/main.js/x"], Set()) fails io.Error { reason: :not_folder, .. }
}

test "each step of a typed path is taken, even one that a Path would drop" {
  file_details.chmod("app/a", 0o400)
  expect NamedFolder.of("app/a/") succeeds
  expect NamedFolder.of("app/a/./") fails io.Error { reason: :denied, .. }
}

test "the root's path has one slash" { expect walk_paths(["/"], Set()).paths().has("/here/app") }

test "just the marked folders, their contents and their links are essential" (seed: u32)
    with Fs, Disk, FileInfo, FileControl = FakeDisk.new() {
  layout = Layout.draw(seed)
  layout.make()
  folders = marks_of(layout.projects.map(project => project.text[..]))
  marks = layout.marks.map(mark => NamedFolder.of(mark.text))
  everything = Set.of(layout.entries.keys().map(path => id_of(path_of(path))))
  if layout.marks.any(mark => layout.is_stray(mark)) {
    expect examine(folders, everything, marks) fails NotFound { .. }
    return
  }

  found = examine(folders, everything, marks)
  paths = found.paths()
  expect paths.sorted()
    == layout.entries.keys().filter(path => layout.is_in_a_project(path)).sorted()
  expect found.warnings.is_empty()
  for at, node in found.tree.nodes {
    expect (paths[at], node.is_essential) == (paths[at], layout.is_essential(paths[at]))
    expect node.file == id_of(path_of(paths[at]))
    expect node.is_folder == (layout.entries[paths[at]] is :folder)
    expect node.is_named_link
      == (layout.marks + layout.projects).any(route => route.links.has(paths[at]))
  }
}

test "the calls to the disk grow no faster than the folders and marks that are named" {
  // A project may stand alone, repeat or lie in another. A mark may be in a project, hold one, or
  // only be linked from one.
  projects = each(["p"], ["p", "p/."], ["p/src", "p"])
  marked = each("p/src", ".", "p/link")
  count = 60
  var folders = List<NamedFolder>(), marks = List<NamedFolder>()
  for at in 0..count {
    io.make_folders("all/{at}/p/src")
    file_details.make_symlink("/here/apple", "all/{at}/p/link")
    for project in projects { folders += marks_of(["all/{at}/{project}"]) }
    marks.push(NamedFolder.of("all/{at}/{marked}"))
  }

  // The first call past the budget would fail.
  Fs.failing_calls = [100 * count]
  found = examine(folders, Set(), marks)
  expect found.warnings.is_empty() and not Fs.failing_calls.is_empty()
}
