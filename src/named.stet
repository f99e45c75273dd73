// The folders that the user named, as projects or as essential. They're known by device and inode,
// and not by how they were spelled.
import file_details
import io
import system { Setting }
import ./identity { FileId }

// `links` are all the symbolic links that the path goes through, including those in other links'
// targets. In node_modules/ours, where ours is a link to a workspace, excluding node_modules would
// hide the very path that was marked. `route` is the path's bytes.
pub data Mark { path: Path, route: List<u8>, folder: FileId, links: List<Link> }

// A mark's folder, or one of its links. A link may have hard links, which lead elsewhere and aren't
// marked, so it's known by its place too.
pub data Part { file: FileId, place: Place? = none }
pub data Place { folder: FileId, name: List<u8> }

// `folder` is where the link itself is. `climbs` is how far above the link's target the path then
// goes, by `..`.
pub data Link { id: Part, folder: Path, name: List<u8>, climbs: Size = 0 }

// The way from the link's folder to the folder that holds all that the path reaches by the link.
pub fn Link.exit(self) -> List<u8> { concat([@name, "/..".repeat(@climbs)]) }

// Linux follows no more than this for one path, so only links that change as they're read reach it.
const max_links = 40

pub fn Mark.of(given: Setting) -> Mark { Mark.follow("{given}", given.exact_bytes()) }

pub fn Mark.of_route(route: [u8]) -> Mark { Mark.follow(path_of(route), route) }

pub fn Mark.of_project(given: Setting) -> Mark {
  // If the path goes through a file, this says so, where `of` only says that it's missing.
  _ = io.real_path("{given}")
  Mark.of(given)
}

// Whether the path still leads to the same folder through the same links. If it doesn't, their
// inode numbers may have gone to other files.
pub fn Mark.is_unchanged(self) -> Bool {
  now = Mark.follow(@path, @route)
  now.parts() == @parts()
}

pub fn Mark.parts(self) -> List<Part> { @links.map(link => link.id) + [Part { file: @folder }] }

fn Mark.follow(path: Path, route: [u8]) -> Mark {
  metadata = file_details.metadata(path, follow: true) else fail io.error(path, :missing)
  if metadata.kind is not :folder { fail io.error(path, :not_folder) }

  var mark = Mark { path, route, folder: FileId.of(metadata), links: [] }
  mark.add_links(".", route)
  mark
}

// Adds the links that `route` goes through, if it's followed from the folder `start`. Each `..` is
// left for the kernel, since after a link it doesn't lead back to the name before.
fn Mark.add_links(edit self, start: [u8], route: [u8]) {
  var folder: List<u8> = if route.starts_with("/") { "/".bytes } else { start }

  // The latest of this route's own links, and how far below its exit `folder` is.
  var latest: Size? = none, depth = 0
  for name in route.split('/') {
    if name.is_empty() { continue }
    next = concat([folder, if folder == "/" { "" } else { "/" }, name])
    found = file_details.metadata(path_of(next), follow: false)
    if found is some(metadata) and metadata.kind is :link {
      if @links.size == max_links { fail io.error(@path, :changed) }
      latest = @links.size
      depth = 0
      holder =
        file_details.metadata(path_of(folder), follow: true) else fail io.error(@path, :changed)
      id = Part { file: FileId.of(metadata), place: Place { folder: FileId.of(holder), name } }
      @links.push(Link { id, folder: path_of(folder), name })

      // One such as /proc/PID/cwd jumps straight to its folder, and may not be read.
      if not io.is_within(path_of(folder), "/proc") {
        @add_links(folder, file_details.link_target(path_of(next)))
      }
    } else if name == ".." and depth == 0 {
      if latest is some(at) { @links[at].climbs += 1 }
    } else if name != "." {
      depth += if name == ".." { -1 } else { 1 }
    }

    folder = next
  }
}

// A link's target or a pattern's match may be any path. It's only looked at, as the kernel or a
// shell would do.
pub fn path_of(bytes: [u8]) -> Path { system.any_path(system.decode_file_name(bytes)) }
