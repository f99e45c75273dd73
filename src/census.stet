// Puts each watch under a path, or leaves it unresolved.
import ./identity { FileId }
import ./processes { Pid, Watch }
import ./tree { Node }

// `node` is where the watched file is in the tree. It's none if the watch is unresolved.
pub data Placed { pid: Pid, file: FileId, node: Size? }

// Whether `at` is the name to count its file under: the first essential one, or else the first.
spec fn is_home(nodes: [Node], at: Int) -> Bool {
  nodes.get(at) is some(home) and every other_at, other in nodes {
    if other.file == home.file {
      if other.is_essential == home.is_essential { at <= other_at } else { home.is_essential }
    }
  }
}

pub fn place(watches: [Watch], nodes: [Node]) -> List<Placed> {
  // Each watch appears exactly once.
  claim result.size == watches.size
  claim every at, placed in result {
    placed.pid == watches[at].pid and placed.file == watches[at].file
  }

  // It's under a name of the very file that it's on, and unresolved only if the tree has none.
  claim every placed in result {
    match placed.node {
      some(at) => at < nodes.size and nodes[at].file == placed.file
      none => every node in nodes { node.file != placed.file }
    }
  }

  // If the file has several names, all its watches are under the same one.
  claim every placed in result {
    if placed.node is some(at) { is_home(nodes, at) }
  }

  homes = homes_of(nodes)
  watches.map(watch => Placed { pid: watch.pid, file: watch.file, node: homes.get(watch.file) })
}

// Chooses one node for each file, which may have several by hard links or bind mounts. An
// essential name comes first, since the file stays watched there whatever is excluded.
fn homes_of(nodes: [Node]) -> Map<FileId, Size> {
  claim every file, at in result { at < nodes.size and nodes[at].file == file }
  claim every node in nodes { result.has(node.file) }
  claim every _, at in result { is_home(nodes, at) }

  var homes = Map<FileId, Size>()
  for at, node in nodes {
    invariant every file, home in homes {
      home < at and nodes[home].file == file and is_home(nodes[..at], home)
    }

    invariant every earlier in nodes[..at] { homes.has(earlier.file) }

    is_better = match homes.get(node.file) {
      none => true
      some(home) => node.is_essential and not nodes[home].is_essential
    }

    if is_better { homes[node.file] = at }
  }

  homes
}
