// Walks the project folders.
import file_details
import file_trees
import io
import system
import unix { Metadata }
import ./identity { Device, FileId }
import ./tree { Node, Tree }

// `warnings` names what couldn't be read. Any watches there will be unresolved.
pub data Projects { tree: Tree = Tree(), warnings: List<Text> = [] }

// Finds every folder, and each other file that's in `watched`. It follows no link below a project
// folder. One that's given twice, or lies inside another, is only walked once.
pub fn walk(folders: [Path], watched: Set<FileId>) -> Projects {
  var found = Projects {}
  for at, path in folders {
    folder = io.Folder.open_to_read(path)
    if not is_covered_by_another(folders, at) { found.add(io.real_path(path), folder, watched) }
  }

  found
}

fn is_covered_by_another(folders: [Path], at: Size) -> Bool {
  for other_at, other in folders {
    if other_at != at and io.is_within(folders[at], other) {
      is_later_repeat = at < other_at and io.is_within(other, folders[at])
      if not is_later_repeat { return true }
    }
  }

  false
}

fn Projects.add(edit self, real_path: Str, folder: io.Folder, watched: Set<FileId>) {
  top = Node {
    name: system.raw_name_bytes(real_path),
    parent: none,
    file: file_id(file_details.metadata_of(folder)),
    is_folder: true,
  }

  // The folders that lead to the current entry, with one for each depth.
  var trail: List<Size> = [@tree.add(top)]
  file_trees.walk_in(folder, entry => {
    if entry.event is :failed(reason) { @warn(real_path, entry, reason) }
    if entry.event is not :found(kind) { return :skip }

    metadata = (file_trees.metadata_of(entry) else return :skip) catch e {
      @warn(real_path, entry, e.reason)
      return :skip
    }

    (file, is_folder) = (file_id(metadata), kind is :folder)
    if is_folder or watched.has(file) {
      trail.truncate(entry.depth)
      at = @tree.add(Node { name: entry.name, parent: trail[entry.depth - 1], file, is_folder })
      trail.push(at)
    }

    :enter
  })
}

fn Projects.warn(edit self, top: Str, entry: file_trees.WalkEntry, reason: system.FsError) {
  path = "{top.trim_suffix("/")}/{system.decode_file_name(entry.relative_path)}"
  @warnings.push("couldn't look at {io.Error { path, reason }}")
}

// An inode number has 64 bits, so the largest ones are negative in a Metadata.
fn file_id(metadata: Metadata) -> FileId {
  FileId { device: Device.from_stat(u64.wrap(metadata.device)), inode: u64.wrap(metadata.inode) }
}
