// The folders that the walk doesn't go into.
import io
import system { Setting }
import ./identity { FileId }
import ./named
import ./real_paths { RealPath, lineage, real_path }

// `paths` tells a folder even if it's made again, and `files` even if it's renamed or has another
// real path, as by a bind mount.
pub data Skips { paths: Set<RealPath> = Set(), files: Set<FileId> = Set() }

pub type Reason = unreachable(system.FsError) | outside
pub data Refused { typed: Text, reason: Reason }

Refused is Shown {
  fn text(self) -> LogLine {
    match @reason {
      :unreachable(reason) => "can't skip {io.Error { path: @typed, reason }}"
      :outside => "can't skip {@typed}: it isn't below a project folder"
    }
  }
}

// Fails unless each one is a folder below a project folder. None of them is opened.
pub fn Skips.of(given: [Setting], projects: [Setting]) -> Skips {
  var skips = Skips {}
  if given.is_empty() { return skips }

  tops = Set.of(projects.map(project => real_path("{project}")))
  for folder in given {
    typed = system.decode_file_name(folder.exact_bytes())
    (path, file) = (real_path("{folder}"), named.folder_id("{folder}")) catch e {
      fail Refused { typed, reason: :unreachable(e.reason) }
    }

    if not lineage(path)[1..].any(above => tops.has(above)) {
      fail Refused { typed, reason: :outside }
    }

    skips.paths.add(path)
    skips.files.add(file)
  }

  skips
}

pub fn Skips.has(self, path: [u8], file: FileId) -> Bool { @paths.has(path) or @files.has(file) }

// Returns the outermost skipped folder that the path is or lies in.
pub fn Skips.around(self, path: [u8]) -> RealPath? {
  lineage(path).last_where(folder => @paths.has(folder))
}

// Returns the outermost skipped folder that keeps the walk from finding the path. A skipped folder
// is found itself.
pub fn Skips.hiding(self, path: [u8]) -> RealPath? { @around(try lineage(path).get(1)) }
