// Looks the walk's folders up again, to see which have left their paths and which may have gained
// or lost entries. Nothing is listed.
import system { FileTime }
import unix { Metadata }
import ./identity { FileId }
import ./inspector { Inspector }
import ./long_paths { Cursor }
import ./real_paths { as_path, find_real_path }
import ./tree { Node }
import ./walk { Walk }

// `left_with` has, for each node that's no longer at its path, the outermost node that took it
// along. `folders` has a path to each folder that may have other entries now, and `stayed` pairs
// each of those with the files of the nodes that it still has.
pub data Changes {
  left_with: List<Size?> = [],
  folders: Map<Size, List<u8>> = Map(),
  stayed: Set<(Size, FileId)> = Set(),
}

// Only the nodes that are flagged in `should_check` are looked up.
pub fn Changes.since(walked: Walk, should_check: [Bool], edit inspector: Inspector) -> Changes {
  skipped = Set.of(walked.skipped())
  var changes = Changes {}, cursor = Cursor()

  // The nodes are in the walk's order, so a node's path is a part of the one before, and a name.
  var path = List<u8>(), path_sizes = List<Size>()
  for at, node in walked.tree.nodes {
    if node.parent is some(folder) {
      path.truncate(path_sizes[folder])
      path.push('/')
      path.extend(node.name)
    } else {
      // This goes by the typed path, since the real one may not lead there, as in a container. If
      // that ends in a link, the "/." makes the lookup find the folder and not the link.
      path = concat([walked.typed_paths[at], "/."])
    }

    path_sizes.push(path.size)
    changes.left_with.push(
      if node.parent is some(folder) { changes.left_with[folder] } else { none }
    )
    if not should_check[at] or changes.left_with[at] is not none { continue }

    // A file can't leave its folder without changing it.
    is_in_a_changed_folder = node.parent is some(folder) and changes.folders.has(folder)
    if not node.is_folder and not is_in_a_changed_folder { continue }

    now = find_in_place(node, path, edit cursor, edit inspector) catch e {
      inspector.warn(walked.tree.path(at), e.reason)
      continue
    }

    metadata = now else {
      changes.left_with[at] = at
      continue
    }

    if is_in_a_changed_folder and node.parent is some(folder) {
      changes.stayed.add((folder, node.file))
    }

    may_differ =
      metadata.changed != walked.change_times[at] or is_recent(metadata.changed, walked.began)
    if node.is_folder and may_differ and not skipped.has(at) { changes.folders[at] = path }
  }

  changes
}

// Returns none unless `path` still leads to the node's file, and an outermost project folder still
// has the same real path.
fn find_in_place(
  node: Node,
  path: [u8],
  edit cursor: Cursor,
  edit inspector: Inspector,
) -> Metadata? {
  metadata = try cursor.look_up(path)
  if inspector.identify(metadata, path) != node.file { return none }
  if node.parent is none and find_real_path(as_path(path)) != node.name { return none }
  metadata
}

// The kernel stamps files by a clock that only moves at each tick of its timer, so a stamp may be
// behind the time that we read. Ticks are at most 10 ms apart, and this allows for two.
const clock_lag = 20ms

// A disk that keeps only whole seconds may round down to an even one, as FAT does.
const coarsest_step = 2s

// Whether a change after `began` could have left a folder with this same time.
pub fn is_recent(time: FileTime, began: Moment) -> Bool {
  step = if time.subsecond_nanos == 0 { coarsest_step } else { 0s }
  time >= FileTime.of(began - step - clock_lag)
}
