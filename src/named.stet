// The folders that the user named, as projects or as essential. They're known by device and inode,
// and not by how they were spelled.
import file_details
import io
import ./identity { FileId }
import ./real_paths { RealPath, as_path, find_real_path, joined }

// `typed` is its path as it was given, in bytes, since a Path would drop each "/./". `links` are
// all the symbolic links that it goes through, including those in other links' targets. In
// node_modules/ours, where ours is a link to a workspace, excluding node_modules would hide the
// very path that was named.
pub data NamedFolder { typed: List<u8>, file: FileId, links: List<Link> }

pub fn NamedFolder.path(self) -> Path { as_path(@typed) }

// A file that a named path depends on: one of its links, or the folder that it ends at. A link may
// have hard-linked copies, which lead elsewhere, so it's known by its entry too.
pub data Waypoint { file: FileId, entry: FolderEntry? = none }

// One name in one folder.
pub data FolderEntry { folder: FileId, name: List<u8> }

// `folder` is where the link itself is. `climbs` is how far above the link's target the path then
// goes, by `..`.
pub data Link { id: Waypoint, folder: Path, name: List<u8>, climbs: Size = 0 }

// Returns where the link itself is, and not where it leads.
pub fn Link.real_path(self) -> RealPath? { joined(try find_real_path(@folder), @name) }

// Linux follows no more than this for one path, so only links that change as they're read reach it.
const max_links = 40

pub fn NamedFolder.of(typed: [u8]) -> NamedFolder {
  var named = NamedFolder { typed, file: folder_id(as_path(typed)), links: [] }
  named.add_links(".", typed)
  named
}

pub fn NamedFolder.of_project(typed: [u8]) -> NamedFolder {
  // If the path goes through a file, this says so, where `of` only says that it's missing.
  _ = io.real_path(as_path(typed))
  NamedFolder.of(typed)
}

// Fails unless the path leads to a folder.
pub fn folder_id(path: Path) -> FileId {
  metadata = file_details.metadata(path, follow: true) else fail io.error(path, :missing)
  if metadata.kind is not :folder { fail io.error(path, :not_folder) }
  FileId.of(metadata)
}

// Whether the path still leads to the same folder through the same links. If it doesn't, their
// inode numbers may have gone to other files.
pub fn NamedFolder.is_unchanged(self) -> Bool { NamedFolder.of(@typed).waypoints() == @waypoints() }

pub fn NamedFolder.waypoints(self) -> List<Waypoint> {
  @links.map(link => link.id) + [Waypoint { file: @file }]
}

// Adds the links that `route` goes through, if it's followed from the folder `start`. Each `..` is
// left for the kernel, since after a link it doesn't lead back to the name before.
fn NamedFolder.add_links(edit self, start: [u8], route: [u8]) {
  var folder: List<u8> = if route.starts_with("/") { "/".bytes } else { start }

  // The latest of this route's own links, and how far `folder` is below the highest folder that the
  // route has come to since.
  var latest: Size? = none, depth = 0
  for name in route.split('/') {
    if name.is_empty() { continue }
    next = joined(folder, name)
    found = file_details.metadata(as_path(next), follow: false)
    if found is some(metadata) and metadata.kind is :link {
      if @links.size == max_links { fail io.error(@path(), :changed) }
      latest = @links.size
      depth = 0
      above =
        file_details.metadata(as_path(folder), follow: true) else fail io.error(@path(), :changed)
      entry = FolderEntry { folder: FileId.of(above), name }
      id = Waypoint { file: FileId.of(metadata), entry }
      @links.push(Link { id, folder: as_path(folder), name })

      // One such as /proc/PID/cwd jumps straight to its folder, and may not be read.
      if not io.is_within(as_path(folder), "/proc") {
        @add_links(folder, file_details.link_target(as_path(next)))
      }
    } else if name == ".." and depth == 0 {
      if latest is some(at) { @links[at].climbs += 1 }
    } else if name != "." {
      depth += if name == ".." { -1 } else { 1 }
    }

    folder = next
  }
}
