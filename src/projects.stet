// Finds out all that the report needs to know about the project folders.
import ./doubts
import ./essentials { Essentials }
import ./identity { FileId }
import ./inspector { Inspector }
import ./moves { Moves }
import ./named { NamedFolder }
import ./patterns { Doubts }
import ./project_folders { ProjectFolders }
import ./skips { Skips }
import ./tree { Tree }
import ./walk { Walk }
import ./wildcards { Wildcard }

// `warnings` names what couldn't be read, and `skipped` has the folders that were found but not
// entered. Any watches in either will be unresolved. `partly_found` has the files in the tree that
// have more hard links than the walk found.
pub data Projects {
  tree: Tree,
  warnings: List<Text>,
  skipped: List<Size>,
  partly_found: Set<FileId>,
  doubts: Doubts,
  moves: Moves,
}

// Walks the project folders, and then checks what the walk saw. The essential folders are given by
// `plain_essentials` and `wildcards`, and it fails unless it can vouch for each of them.
pub fn examine(
  folders: [NamedFolder],
  watched: Set<FileId>,
  plain_essentials: [NamedFolder] = [],
  wildcards: [Wildcard] = [],
  skips: Skips = Skips {},
) -> Projects {
  // The proofs about printed paths rely on this.
  tested claim if succeeds { result.tree.has_real_names() }
  tested claim if succeeds {
    every node in result.tree.nodes {
      if node.parent is some(folder) { not result.skipped.has(folder) }
    }
  }

  // No pattern is vouched for that might match a folder inside a skipped, essential one.
  claim if succeeds {
    every at in result.skipped {
      if result.tree.nodes.get(at) is some(node) and node.is_essential {
        result.doubts.projects.has(result.tree.top_of(at))
      }
    }
  }

  projects = ProjectFolders.of(folders)
  essentials = Essentials.of(plain_essentials, wildcards)
  var inspector = Inspector(watched)
  walked = Walk.of(projects, essentials, skips, watched, edit inspector)
  missing = walked.missing(watched)
  moved = Moves.find(walked, watched, missing, skips, edit inspector)
  in_doubt = doubts.find(walked, projects, essentials)
  essentials.confirm_unchanged()
  essentials.confirm_found(walked.waypoints, projects, skips)

  // The search for missing files lists folders again, so it may meet one failure many times.
  warnings = if missing.is_empty() { inspector.warnings } else { Set.of(inspector.warnings).keys() }
  skipped = walked.skipped()
  Walk { tree, partly_found, .. } = take walked
  Projects { tree, warnings, skipped, partly_found, doubts: in_doubt, moves: moved }
}

// Returns the watched files that may have an essential name in a skipped folder.
pub fn Projects.maybe_essential(self) -> Set<FileId> {
  if @skipped.any(at => @tree.nodes[at].is_essential) { @partly_found } else { Set() }
}
