// The folders that the user marked essential. They're known by device and inode, and not by how
// they were spelled.
import file_details
import io
import system { Setting }
import ./identity { FileId }

// `links` are the symbolic links in the path as it was given. In node_modules/ours, where ours is a
// link to a workspace, excluding node_modules would hide the very path that was marked.
pub data Mark { path: Path, folder: FileId, links: List<FileId> }

pub fn Mark.of(given: Setting) -> Mark {
  path: Path = "{given}"
  metadata = file_details.metadata(path, follow: true) else fail io.error(path, :missing)
  if metadata.kind is not :folder { fail io.error(path, :not_folder) }
  Mark { path, folder: FileId.of(metadata), links: links_in(given) }
}

fn links_in(given: Setting) -> List<FileId> {
  var links = List<FileId>(), prefix: Setting = if given.starts_with("/") { "/" } else { "." }
  for name in given.split_settings("/") {
    if name.is_empty() { continue }
    prefix = prefix.join_path(name)
    found = file_details.metadata("{prefix}", follow: false)
    if found is some(metadata) and metadata.kind is :link { links.push(FileId.of(metadata)) }
  }

  links
}
