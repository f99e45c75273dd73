// Works out which patterns the tree can't vouch for.
import ./aliases
import ./essentials { Essentials }
import ./patterns { Doubts, Pattern }
import ./project_folders { ProjectFolders }
import ./real_paths { RealPath, lineage }
import ./tree { Tree }

// A folder whose contents the walk didn't see. `node` is its own, or its parent's if it couldn't
// even be looked up.
pub data Gap { node: Size, path: RealPath, is_skipped: Bool }

// `outermost` has each outermost project folder's node.
pub fn find(
  tree: Tree,
  gaps: [Gap],
  outermost: Map<RealPath, Size>,
  projects: ProjectFolders,
  essentials: Essentials,
) -> Doubts {
  // No pattern is vouched for that might match an essential folder which was skipped or unreadable.
  claim if succeeds {
    every gap in gaps {
      if tree.nodes.get(gap.node) is some(node) and node.is_essential {
        result.projects.has(tree.top_of(gap.node))
      }
    }
  }

  // A folder of any name may be in a gap. That only matters if it's essential, since a marked
  // folder has to be found, and the ways to the project folders are known.
  essential_gaps = gaps.filter(gap => tree.nodes[gap.node].is_essential)
  var doubts =
    aliases.find_doubts(tree, outermost, projects, essentials, essential_gaps.map(gap => gap.path))

  // The walk may not have reached these, or they may have been gone just then.
  for path in projects.ways.union(projects.links) {
    if pattern_matching(path, outermost) is some(pattern) { doubts.add(pattern) }
  }

  for gap in essential_gaps { doubts.projects.add(tree.project_of(gap.node)) }
  doubts
}

fn pattern_matching(path: RealPath, outermost: Map<RealPath, Size>) -> Pattern? {
  project = try lineage(path)[1..].filter_map(above => outermost.get(above)).first()
  Pattern { project, name: try path.cut_last('/').1 }
}
