// Walks the project folders.
import file_details
import file_trees
import io
import system
import unix { Metadata }
import ./btrfs { Volume }
import ./essential { Mark }
import ./identity { FileId }
import ./quoting { shown }
import ./tree { Node, Tree }

// `warnings` names what couldn't be read. Any watches there will be unresolved.
pub type Projects {
  pub readonly tree: Tree = Tree(),
  pub readonly warnings: List<Text> = [],
  marks_seen: Set<FileId> = Set(),
  volumes: Map<Int, Volume?> = Map(),  // by the device that stat gives
}

// The walk didn't come across an essential folder, or a link on the way to it. It's probably a
// slip, and if it's below a folder that can't be read, an exclusion might cover it unnoticed.
pub data NotFound { path: Text }

NotFound is Shown {
  fn text(self) -> LogLine {
    "the essential folder {@path} wasn't found in the project folders"
  }
}

// An essential folder, or a link on the way to it, was replaced during the walk.
pub data Changed { path: Text }

Changed is Shown {
  fn text(self) -> LogLine {
    "the essential folder {@path} changed meanwhile, so try again"
  }
}

// Finds every folder, and each other file that's watched or marked. It follows no link below a
// project folder. One that's given twice, or lies inside another, is only walked once.
pub fn walk(folders: [Path], watched: Set<FileId>, marks: [Mark] = []) -> Projects {
  // The proofs about printed paths rely on this.
  tested claim if succeeds { result.tree.has_real_names() }

  var found = Projects {}
  for at, path in folders {
    folder = io.Folder.open_to_read(path)
    if not is_covered_by_another(folders, at) { found.add(path, folder, watched, marks) }
  }

  for mark in marks {
    if not mark.is_unchanged() { fail Changed { path: mark.path.display() } }
    if not is_accounted_for(mark, folders, found.marks_seen) {
      fail NotFound { path: mark.path.display() }
    }
  }

  found
}

fn is_covered_by_another(folders: [Path], at: Size) -> Bool {
  for other_at, other in folders {
    if other_at != at and io.is_within(folders[at], other) {
      is_later_repeat = at < other_at and io.is_within(other, folders[at])
      if not is_later_repeat { return true }
    }
  }

  false
}

fn is_accounted_for(mark: Mark, folders: [Path], seen: Set<FileId>) -> Bool {
  for link in mark.links {
    if not seen.has(link.file) and is_in_a_project(link.folder, folders) { return false }
  }

  if seen.has(mark.folder) { return true }
  if is_in_a_project(mark.path, folders) { return false }

  // It isn't in a project, but it may hold one, or be reached by a link in one.
  folders.any(folder => io.is_within(folder, mark.path))
    or mark.links.any(link => seen.has(link.file))
}

fn is_in_a_project(path: Path, folders: [Path]) -> Bool {
  folders.any(folder => io.is_within(path, folder))
}

fn Projects.add(edit self, path: Path, folder: io.Folder, watched: Set<FileId>, marks: [Mark]) {
  marked = Set.of(marks.flat_map(mark => mark.files()))
  top = system.raw_name_bytes(io.real_path(path))
  top_metadata = file_details.metadata_of(folder)
  top_node = Node {
    name: top,
    parent: none,
    file: @identify(top_metadata, top, []),
    is_folder: true,
    is_essential: @notice_mark(top_metadata, marked)
      or marks.any(mark => io.is_within(path, mark.path)),
  }

  // The folders that lead to the current entry, with one for each depth.
  var trail: List<Size> = [@tree.add(top_node)]
  file_trees.walk_in(folder, entry => {
    if entry.event is :failed(reason) { @warn(joined(top, entry.relative_path), reason) }
    if entry.event is not :found(kind) { return :skip }

    metadata = (file_trees.metadata_of(entry) else return :skip) catch e {
      @warn(joined(top, entry.relative_path), e.reason)
      return :skip
    }

    file = @identify(metadata, top, entry.relative_path)
    (is_folder, is_essential) = (kind is :folder, @notice_mark(metadata, marked))
    if is_folder or is_essential or watched.has(file) {
      trail.truncate(entry.depth)
      parent = trail[entry.depth - 1]
      trail.push(@tree.add(Node { name: entry.name, parent, file, is_folder, is_essential }))
    }

    :enter
  })
}

// Returns the file's identity as fdinfo would give it.
fn Projects.identify(edit self, metadata: Metadata, top: [u8], below: [u8]) -> FileId {
  if not @volumes.has(metadata.device) {
    path = joined(top, below)
    @volumes[metadata.device] = btrfs.volume_of(path) catch _ {
      @warnings.push("couldn't find the btrfs mount of {shown(path)} in /proc/self/mountinfo")
      none
    }
  }

  file = FileId.of(metadata)
  volume = @volumes[metadata.device] else return file
  FileId { ..file, device: volume.device, subvolume: volume.subvolume }
}

// Returns whether the file is marked, and if so remembers that it was seen.
fn Projects.notice_mark(edit self, metadata: Metadata, marked: Set<FileId>) -> Bool {
  file = FileId.of(metadata)
  if marked.has(file) { @marks_seen.add(file) }
  marked.has(file)
}

fn Projects.warn(edit self, path: [u8], reason: system.FsError) {
  @warnings.push("couldn't look at {io.Error { path: system.decode_file_name(path), reason }}")
}

fn joined(top: [u8], below: [u8]) -> List<u8> {
  concat([top, if below.is_empty() or top == "/" { "" } else { "/" }, below])
}
