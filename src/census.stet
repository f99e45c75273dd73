// Puts each watch under a path, or leaves it unresolved.
import ./identity { FileId }
import ./processes { Pid, Watch }
import ./tree { Node }

// `node` is where the watched file is in the tree. It's none if the watch is unresolved.
pub data Placed { pid: Pid, file: FileId, node: Size? }

spec fn is_watched_by(watches: [Watch], pid: Pid, file: FileId) -> Bool {
  any watch in watches {
    not watch.is_new and watch.file == file and (watch.pid == pid or watch.sharers.has(pid))
  }
}

spec fn is_in_a_watched_folder(watches: [Watch], nodes: [Node], pid: Pid, node: Node) -> Bool {
  node.parent is some(at)
    and nodes.get(at) is some(folder)
    and is_watched_by(watches, pid, folder.file)
}

// Whether `at` is the name for that process's watch on its file: the first essential one, or else
// the first that's directly in a folder which the process watches, or else the first.
spec fn is_home(watches: [Watch], nodes: [Node], pid: Pid, at: Int) -> Bool {
  nodes.get(at) is some(home) and every other_at, other in nodes {
    if other.file == home.file {
      if other.is_essential or home.is_essential {
        home.is_essential and (at <= other_at or not other.is_essential)
      } else if is_in_a_watched_folder(watches, nodes, pid, home) {
        at <= other_at or not is_in_a_watched_folder(watches, nodes, pid, other)
      } else {
        at <= other_at and not is_in_a_watched_folder(watches, nodes, pid, other)
      }
    }
  }
}

// Whether the file has a name that's essential, or directly in a folder which the process watches.
pub spec fn has_a_likely_name(watches: [Watch], nodes: [Node], pid: Pid, file: FileId) -> Bool {
  any node in nodes {
    node.file == file and (node.is_essential or is_in_a_watched_folder(watches, nodes, pid, node))
  }
}

// A watch is unresolved if it's new, since the file that the walk saw with its inode number may
// have been another. It also is if the tree has no name for its file, or only unlikely ones while
// the file may have an essential one elsewhere.
spec fn is_unresolved(
  watches: [Watch],
  nodes: [Node],
  maybe_essential: Set<FileId>,
  watch: Watch,
) -> Bool {
  watch.is_new
    or (every node in nodes { node.file != watch.file })
    or (maybe_essential.has(watch.file)
      and not has_a_likely_name(watches, nodes, watch.pid, watch.file))
}

// The files in `maybe_essential` may have an essential name that isn't among the nodes.
pub fn place(watches: [Watch], nodes: [Node], maybe_essential: Set<FileId>) -> List<Placed> {
  // Each watch appears exactly once.
  claim result.size == watches.size
  claim every at, placed in result {
    placed.pid == watches[at].pid and placed.file == watches[at].file
  }

  // It's under a name of the very file that it's on, unless it has to be unresolved.
  claim every i, placed in result {
    (placed.node is none) == is_unresolved(watches, nodes, maybe_essential, watches[i])
      and if placed.node is some(at) { at < nodes.size and nodes[at].file == placed.file }
  }

  claim every placed in result {
    if placed.node is some(at) { is_home(watches, nodes, placed.pid, at) }
  }

  names = names_by_file(nodes)

  // Most projects have no file with several names, and needn't pay for this.
  has_a_choice = not maybe_essential.is_empty() or names.any((_, choices) => choices.size > 1)
  watched = if has_a_choice { files_by_process(watches) } else { Set<(Pid, FileId)>() }

  var all = List<Placed>()
  for done, watch in watches {
    invariant all.size == done
    invariant every at, placed in all {
      placed.pid == watches[at].pid and placed.file == watches[at].file
    }

    invariant every i, placed in all {
      (placed.node is none) == is_unresolved(watches, nodes, maybe_essential, watches[i])
        and if placed.node is some(at) { at < nodes.size and nodes[at].file == placed.file }
    }

    invariant every placed in all {
      if placed.node is some(at) { is_home(watches, nodes, placed.pid, at) }
    }

    node: Size? = if not watch.is_new and names.get(watch.file) is some(choices) {
      likely = likely_name(choices, nodes, watch.pid, watched)
      if likely is none and not maybe_essential.has(watch.file) { choices[0] } else { likely }
    } else {
      none
    }

    all.push(Placed { pid: watch.pid, file: watch.file, node })
  }

  all
}

// Chooses among the names that a file has by hard links or bind mounts, since the kernel doesn't
// say which was used. An essential one comes first, since the file stays watched there whatever is
// excluded. Otherwise, a tool most likely came to the file through a folder that it watches.
fn likely_name(names: [Size], nodes: [Node], pid: Pid, watched: Set<(Pid, FileId)>) -> Size? {
  names.first_where(at => nodes[at].is_essential) else names.first_where(
    at => nodes[at].parent is some(folder) and watched.has((pid, nodes[folder].file))
  )
}

// Each file's names are in the order that they were found.
fn names_by_file(nodes: [Node]) -> Map<FileId, List<Size>> {
  claim are_the_names(result, nodes)

  var names = Map<FileId, List<Size>>()
  for at, node in nodes {
    invariant are_the_names(names, nodes[..at])

    names.get_or_insert(node.file, []).push(at)
  }

  names
}

spec fn are_the_names(names: Map<FileId, List<Size>>, nodes: [Node]) -> Bool {
  (every at, node in nodes { names.get(node.file) is some(found) and found.has(at) })
    and every file, found in names {
      found.size > 0
        and (every at in found { at < nodes.size and nodes[at].file == file })
        and every i, earlier in found {
          every j, later in found {
            if i < j { earlier < later }
          }
        }
    }
}

fn files_by_process(watches: [Watch]) -> Set<(Pid, FileId)> {
  claim every pid: Pid {
    every file: FileId { result.has((pid, file)) == is_watched_by(watches, pid, file) }
  }

  var watched = Set<(Pid, FileId)>()
  for watch in watches {
    if watch.is_new { continue }
    watched.add((watch.pid, watch.file))
    for pid in watch.sharers { watched.add((pid, watch.file)) }
  }

  watched
}
