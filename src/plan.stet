// Chooses the folders to exclude.
import ./census { Placed }
import ./tree { Tree }

pub data Exclusion { folder: Size, saving: Int }

// `remaining` is how many watches the exclusions leave, unresolved ones included.
pub data Plan { exclusions: List<Exclusion>, remaining: Int }

// Returns the fewest exclusions that leave at most `target` watches, and of those the ones that
// save the most. If the target can't be reached, it returns all that save anything.
//
// Any folder that may be excluded lies in an outermost one, which saves at least as much. Those
// don't overlap, so taking the largest first can't be beaten.
pub fn propose(tree: Tree, placed: [Placed], target: Int) -> Plan {
  outermost = outermost_excludable(tree)
  var savings = List.filled(tree.nodes.size, 0)
  for watch in placed {
    if watch.node is some(at) and outermost[at] is some(folder) { savings[folder] += 1 }
  }

  var candidates = List<Exclusion>()
  for folder, saving in savings {
    if saving > 0 { candidates.push(Exclusion { folder, saving }) }
  }

  var plan = Plan { exclusions: [], remaining: placed.size }
  for candidate in candidates.sorted_by(candidate => -candidate.saving) {
    if plan.remaining <= target { break }
    plan.exclusions.push(candidate)
    plan.remaining -= candidate.saving
  }

  plan
}

// Returns, for each node, the outermost folder that covers it and may be excluded. A whole project
// folder may not be, and nor may one that covers anything essential.
fn outermost_excludable(tree: Tree) -> List<Size?> {
  is_kept = covers_essential(tree)
  var outermost = List<Size?>()
  for at, node in tree.nodes {
    outermost.push(match node.parent {
      some(parent) if outermost[parent] is some(folder) => some(folder)
      some(_) if node.is_folder and not is_kept[at] => some(at)
      else => none
    })
  }

  outermost
}

// Returns, for each node, whether it or anything below it is essential.
fn covers_essential(tree: Tree) -> List<Bool> {
  var covers = tree.nodes.map(node => node.is_essential)
  for at, node in reverse tree.nodes {
    if covers[at] and node.parent is some(parent) { covers[parent] = true }
  }

  covers
}
