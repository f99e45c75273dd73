// Works out which patterns the tree can't vouch for.
import ./aliases
import ./essentials { Essentials }
import ./patterns { Doubts, Pattern }
import ./project_folders { ProjectFolders }
import ./real_paths { RealPath, lineage }
import ./walk { Walk }

pub fn find(walked: Walk, projects: ProjectFolders, essentials: Essentials) -> Doubts {
  // No pattern is vouched for that might match an essential folder which was skipped or unreadable.
  claim if succeeds {
    every gap in walked.gaps {
      if walked.tree.nodes.get(gap.node) is some(node) and node.is_essential {
        result.projects.has(walked.tree.top_of(gap.node))
      }
    }
  }

  // A folder of any name may be in a gap. That only matters if it's essential, since a marked
  // folder has to be found, and the ways to the project folders are known.
  essential_gaps = walked.gaps.filter(gap => walked.tree.nodes[gap.node].is_essential)
  var doubts =
    aliases.find_doubts(walked, projects, essentials, essential_gaps.map(gap => gap.path))

  // The walk may not have reached these, or they may have been gone just then.
  for path in projects.ways.union(projects.links) {
    if pattern_matching(path, walked.outermost) is some(pattern) { doubts.add(pattern) }
  }

  for gap in essential_gaps { doubts.projects.add(walked.tree.project_of(gap.node)) }
  doubts
}

fn pattern_matching(path: RealPath, outermost: Map<RealPath, Size>) -> Pattern? {
  project = try lineage(path)[1..].filter_map(above => outermost.get(above)).first()
  Pattern { project, name: try path.cut_last('/').1 }
}
