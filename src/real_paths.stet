// Paths as bytes. Those with their links resolved can be compared.
import io
import system

// An absolute path with no links in it.
pub type RealPath = List<u8>

pub fn real_path(path: Path) -> RealPath { system.raw_name_bytes(io.real_path(path)) }

// A folder that's reached through a container's /proc/PID/root may have no real path out here.
pub fn find_real_path(path: Path) -> RealPath? {
  real_path(path) catch io.Error { reason: :missing, .. } { return none }
}

// A folder that the user named, a link's target or a pattern's match may be any path. It's only
// read, as the kernel or a shell would do.
pub fn as_path(bytes: [u8]) -> Path { system.any_path(system.decode_file_name(bytes)) }

// Returns the path, and then each folder above it in turn.
pub fn lineage(path: [u8]) -> List<RealPath> {
  var paths: List<RealPath> = [path]
  for at, byte in reverse path {
    if byte == '/' and path != "/" { paths.push(path[..max(at, 1)]) }
  }

  paths
}

expect lineage("/a/bc") == ["/a/bc".bytes, "/a".bytes, "/".bytes]
expect lineage("/") == ["/".bytes]

pub fn joined(top: [u8], below: [u8]) -> List<u8> {
  concat([top, if below.is_empty() or top == "/" { "" } else { "/" }, below])
}

// Returns what comes after the last slash.
pub fn name_of(path: [u8]) -> [u8] { path.cut_last('/').1 else path }
