// Looks at the files in the project folders, for the walk and for the check for moves.
import file_trees { WalkEntry }
import io
import system { FsError }
import unix { Metadata }
import ./btrfs { Volume }
import ./identity { FileId }
import ./quoting { shown }
import ./real_paths { RealPath, joined }
import ./skips { Skips }

// `warnings` names what couldn't be read.
pub type Inspector {
  pub readonly warnings: List<Text> = [],
  has_btrfs_watches: Bool,
  volumes: Map<Int, Volume?> = Map(),  // by the device that stat gives
}

pub fn Inspector.new(watched: Set<FileId>) -> Inspector {
  Inspector { has_btrfs_watches: watched.any(file => file.subvolume is not none) }
}

// A file, folder or link that was found at `below`, in the folder whose real path is `top`. `file`
// is its identity as fdinfo would give it.
pub data Entry {
  top: [u8],
  below: [u8],
  is_folder: Bool,
  is_link: Bool,
  metadata: Metadata,
  file: FileId,
}

pub fn Entry.path(self) -> RealPath { joined(@top, @below) }

pub fn Entry.is_skipped(self, skips: Skips) -> Bool {
  @is_folder and skips.has(@path(), FileId.of(@metadata))
}

// Returns what a step of a walk below `top` has found, if anything. It warns of each failure but
// those that are `expected`.
pub fn Inspector.inspect(
  edit self,
  step: WalkEntry,
  top: [u8],
  expected: [FsError] = [],
) -> Entry? {
  from step, top

  below = step.relative_path
  if step.event is :failed(reason) and not expected.has(reason) {
    @warn(joined(top, below), reason)
  }

  :found(kind) = step.event else return none
  metadata = (try file_trees.metadata_of(step)) catch e {
    if not expected.has(e.reason) { @warn(joined(top, below), e.reason) }
    return none
  }

  file = @identify(metadata, top, below)
  Entry { top, below, is_folder: kind is :folder, is_link: kind is :link, metadata, file }
}

// Returns the file's identity as fdinfo would give it.
pub fn Inspector.identify(edit self, metadata: Metadata, top: [u8], below: [u8] = []) -> FileId {
  if not @volumes.has(metadata.device) {
    path = joined(top, below)
    @volumes[metadata.device] = btrfs.volume_of(path) catch e {
      match e {
        io.Error(_) =>
          @warnings.push("couldn't find the btrfs mount of {shown(path)} in /proc/self/mountinfo")
        btrfs.NoHandle(_) => if @has_btrfs_watches {
          @warnings.push(
            "the kernel wouldn't say whether {shown(path)} is on btrfs, so watches there may be unresolved"
          )
        }
      }

      none
    }
  }

  file = FileId.of(metadata)
  volume = @volumes[metadata.device] else return file
  FileId { ..file, device: volume.device, subvolume: volume.subvolume }
}

pub fn Inspector.warn(edit self, path: [u8], reason: FsError) {
  @warnings.push("couldn't look at {io.Error { path: system.decode_file_name(path), reason }}")
}
