// Walks the project folders.
import file_details
import file_trees
import io
import system
import ./essential { Mark }
import ./identity { FileId }
import ./tree { Node, Tree }

// `warnings` names what couldn't be read. Any watches there will be unresolved.
pub data Projects { tree: Tree = Tree(), warnings: List<Text> = [] }

// An essential folder that the walk didn't come across. It's probably a slip, and if it's below a
// folder that can't be read, an exclusion might cover it unnoticed.
pub data NotFound { path: Text }

NotFound is Shown {
  fn text(self) -> LogLine {
    "the essential folder {@path} wasn't found in the project folders"
  }
}

// Finds every folder, and each other file that's watched or marked. It follows no link below a
// project folder. One that's given twice, or lies inside another, is only walked once.
pub fn walk(folders: [Path], watched: Set<FileId>, marks: [Mark] = []) -> Projects {
  var found = Projects {}
  for at, path in folders {
    folder = io.Folder.open_to_read(path)
    if not is_covered_by_another(folders, at) { found.add(path, folder, watched, marks) }
  }

  for mark in marks {
    if not is_accounted_for(mark, folders, found.tree) {
      fail NotFound { path: mark.path.display() }
    }
  }

  found
}

fn is_covered_by_another(folders: [Path], at: Size) -> Bool {
  for other_at, other in folders {
    if other_at != at and io.is_within(folders[at], other) {
      is_later_repeat = at < other_at and io.is_within(other, folders[at])
      if not is_later_repeat { return true }
    }
  }

  false
}

fn is_accounted_for(mark: Mark, folders: [Path], tree: Tree) -> Bool {
  if tree.nodes.any(node => node.file == mark.folder) { return true }
  if folders.any(folder => io.is_within(mark.path, folder)) { return false }

  // It isn't in a project, but it may hold one, or be reached by a link in one.
  folders.any(folder => io.is_within(folder, mark.path))
    or tree.nodes.any(node => mark.links.has(node.file))
}

fn Projects.add(edit self, path: Path, folder: io.Folder, watched: Set<FileId>, marks: [Mark]) {
  marked = Set.of(marks.flat_map(mark => mark.links + [mark.folder]))
  real_path = io.real_path(path)
  top_file = FileId.of(file_details.metadata_of(folder))
  top = Node {
    name: system.raw_name_bytes(real_path),
    parent: none,
    file: top_file,
    is_folder: true,
    is_essential: marked.has(top_file) or marks.any(mark => io.is_within(path, mark.path)),
  }

  // The folders that lead to the current entry, with one for each depth.
  var trail: List<Size> = [@tree.add(top)]
  file_trees.walk_in(folder, entry => {
    if entry.event is :failed(reason) { @warn(real_path, entry, reason) }
    if entry.event is not :found(kind) { return :skip }

    metadata = (file_trees.metadata_of(entry) else return :skip) catch e {
      @warn(real_path, entry, e.reason)
      return :skip
    }

    file = FileId.of(metadata)
    (is_folder, is_essential) = (kind is :folder, marked.has(file))
    if is_folder or is_essential or watched.has(file) {
      trail.truncate(entry.depth)
      parent = trail[entry.depth - 1]
      trail.push(@tree.add(Node { name: entry.name, parent, file, is_folder, is_essential }))
    }

    :enter
  })
}

fn Projects.warn(edit self, top: Str, entry: file_trees.WalkEntry, reason: system.FsError) {
  path = "{top.trim_suffix("/")}/{system.decode_file_name(entry.relative_path)}"
  @warnings.push("couldn't look at {io.Error { path, reason }}")
}
