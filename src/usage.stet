// Adds up the watches in each subtree.
import ./census { Placed }
import ./processes { Pid }
import ./tree { Tree }

// The watches on a node and on all that's below it. `paths` is how many different names they're
// under.
pub data Usage { watches: Int = 0, paths: Int = 0, by_process: Map<Pid, Int> = Map() }

// Returns a Usage for each node.
pub fn by_subtree(tree: Tree, placed: [Placed]) -> List<Usage> {
  var usage = List.filled(tree.nodes.size, Usage {})
  for watch in placed {
    edit own = usage[watch.node else continue]
    own.watches += 1
    own.paths = 1
    own.by_process.increment(watch.pid)
  }

  // Going backward, each node is complete before it's added to its parent.
  for at, node in reverse tree.nodes {
    if node.parent is some(parent) {
      usage.edit_two(parent, at, (above, below) => above.include(below))
    }
  }

  usage
}

pub fn Usage.include(edit self, other: Usage) {
  @watches += other.watches
  @paths += other.paths
  for pid, count in other.by_process { @by_process.get_or_insert(pid, 0) += count }
}
