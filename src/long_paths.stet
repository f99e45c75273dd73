// Looks up and opens paths of any length. Folders may nest so deeply that their paths are too long
// for the kernel, so those are followed from an open folder along the way.
import file_details
import io
import system
import unix { Metadata }
import ./real_paths { as_path, name_of }

// The kernel's limit is 4,096 bytes.
const max_path = 4000

pub fn open_folder(path: [u8]) -> io.Folder {
  if path.size <= max_path { return io.Folder.open_to_read(as_path(path)) }
  start = path[..max_path].cut_last('/').0
  io.Folder.open_to_read(as_path(start)).subfolder(system.decode_file_name(path[start.size + 1..]))
}

// Keeps the folder of the latest long path open, since the next is likely to be in it or below it.
pub type Cursor { folder: io.Folder? = none, path: List<u8> = [] }

pub fn Cursor.new() -> Cursor { Cursor {} }

// Returns none if there's nothing at the path. If it ends in a link, that isn't followed.
pub fn Cursor.look_up(edit self, path: [u8]) -> Metadata? {
  if path.size <= max_path { return file_details.metadata(as_path(path), follow: false) }

  above = path.cut_last('/').0
  folder = match (@folder.take(), above.strip_prefix(concat([@path, "/"]))) {
    (some(latest), _) if above == @path => latest
    (some(latest), some(below)) => latest.subfolder(system.decode_file_name(below))
    else => open_folder(above)
  }

  found = file_details.metadata_in(folder, system.decode_file_name(name_of(path)))
  (@folder, @path) = (folder, above)
  found
}
