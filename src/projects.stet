// Walks the project folders.
part moves

import file_details
import file_trees
import io
import system { FileTime }
import unix { Metadata }
import ./doubts { Gap }
import ./essentials { Essentials }
import ./identity { FileId }
import ./inspector { Inspector }
import ./long_paths { Cursor, open_folder }
import ./named { NamedFolder, Waypoint, FolderEntry }
import ./patterns { Doubts }
import ./processes { Watch }
import ./project_folders { ProjectFolders }
import ./quoting { shown }
import ./real_paths {
  RealPath, as_path, bytes_of, find_real_path, joined, lineage, name_of, real_path,
}
import ./skips { Skips }
import ./tree { Node, Tree }
import ./wildcards { Wildcard }

// `warnings` names what couldn't be read, and `skipped` has the folders that were found but not
// entered. Any watches in either will be unresolved.
pub type Projects {
  pub readonly tree: Tree = Tree(),
  pub readonly warnings: List<Text> = [],
  pub readonly skipped: List<Size> = [],
  pub readonly doubts: Doubts = Doubts {},
  gaps: List<Gap> = [],
  hard_links: Map<FileId, Int> = Map(),  // how many each file in the tree has, if several
  change_times: List<FileTime> = [],     // for each node, as the walk came to it
  moved: Map<FileId, Text> = Map(),      // for each watched file that may have moved, what did
  marks_seen: Set<Waypoint> = Set(),
  inspector: Inspector,
}

// Finds every folder, and each other file that's watched or marked. It follows no link below a
// project folder. One that's given twice, or lies inside another, is only walked once. It finds
// nothing inside a skipped folder.
pub fn walk(
  folders: [NamedFolder],
  watched: Set<FileId>,
  plain_marks: [NamedFolder] = [],
  wildcards: [Wildcard] = [],
  skips: Skips = Skips {},
) -> Projects {
  // The proofs about printed paths rely on this.
  tested claim if succeeds { result.tree.has_real_names() }
  tested claim if succeeds {
    every node in result.tree.nodes {
      if node.parent is some(folder) { not result.skipped.has(folder) }
    }
  }

  projects = ProjectFolders.of(folders)
  essentials = Essentials.of(plain_marks, wildcards)
  var found = Projects { inspector: Inspector(watched) }
  var walked = Map<RealPath, Size>(), routes = Map<Size, List<u8>>()
  began = Clock.now()
  for project in projects.all {
    top = project.real_path

    // This one isn't opened, so it needn't be readable.
    if skips.around(top) is not none { continue }

    folder = io.Folder.open_to_read(project.named.path)
    if walked.has(top) or projects.is_below_one(top) { continue }
    walked[top] = found.tree.nodes.size
    routes[found.tree.nodes.size] = bytes_of(project.named.path)
    found.add(
      project.named.path,
      folder,
      essentials.contains(top),
      watched,
      essentials,
      projects,
      skips,
    )
  }

  found.skipped = found.gaps.filter(gap => gap.is_skipped).map(gap => gap.node)
  found.find_moves(routes, began, watched, skips)
  found.warnings = found.inspector.warnings
  found.doubts = doubts.find(found.tree, found.gaps, walked, projects, essentials)
  essentials.confirm_unchanged()
  essentials.confirm_found(found.marks_seen, projects, skips)
  found
}

// Returns a warning for each thing that was moved with any of these watches on or beneath it. A
// watch that has ended may have lost its inode number to another file, so it mustn't be among them.
pub fn Projects.moves_under(self, watches: [Watch]) -> List<Text> {
  var subjects = Set<Text>()
  for watch in watches {
    if not watch.is_new and @moved.get(watch.file) is some(subject) { subjects.add(subject) }
  }

  subjects.keys().map(
    subject => "{subject} was renamed or moved during the walk, so the report may be wrong: run again"
  )
}

// Returns the watched files that may have an essential name in a skipped folder.
pub fn Projects.maybe_essential(self) -> Set<FileId> {
  if @skipped.any(at => @tree.nodes[at].is_essential) { @partly_found() } else { Set() }
}

// Returns the watched files that have more hard links than the walk found.
pub fn Projects.partly_found(self) -> Set<FileId> {
  var unfound = copy @hard_links, names = Set<(FileId, List<u8>)>()
  for node in @tree.nodes {
    edit count = unfound.get(node.file) else continue

    // A bind mount may show one link twice.
    if node.parent is some(at) and names.add((@tree.nodes[at].file, node.name)) { count -= 1 }
  }

  Set.of(unfound.keys().filter(file => unfound[file] > 0))
}

fn Projects.add(
  edit self,
  path: Path,
  folder: io.Folder,
  is_in_a_mark: Bool,
  watched: Set<FileId>,
  essentials: Essentials,
  projects: ProjectFolders,
  skips: Skips,
) {
  top = real_path(path)
  top_metadata = file_details.metadata_of(folder)
  top_node = Node {
    name: top,
    parent: none,
    file: @inspector.identify(top_metadata, top),
    is_folder: true,
    is_essential: @notice_mark(top_metadata, none, essentials) or is_in_a_mark,
    leads_to_project: true,
  }

  // The folders that lead to the current entry, with one for each depth.
  var trail: List<Size> = [@record(top_node, top_metadata)]
  var trail_files: List<FileId> = [FileId.of(top_metadata)]  // as stat gives them
  if skips.has(top, FileId.of(top_metadata)) {
    return @gaps.push(Gap { node: trail[0], path: top, is_skipped: true })
  }

  file_trees.walk_in(folder, entry => {
    if entry.event is :failed(_) {
      @notice_unread(trail, entry.depth, joined(top, entry.relative_path))
    }

    found = @inspector.inspect(entry, top) else return :skip
    (metadata, file) = (found.metadata, found.file)

    // A link that has just one place is known by its file, even where names may differ in case.
    place: FolderEntry? = if found.is_link and metadata.links > 1 {
      FolderEntry { folder: trail_files[entry.depth - 1], name: entry.name }
    } else {
      none
    }

    (is_folder, is_essential) = (found.is_folder, @notice_mark(metadata, place, essentials))
    is_named_link = found.is_link and (is_essential or projects.links.has(found.path()))
    if is_folder or is_essential or is_named_link or watched.has(file) {
      trail.truncate(entry.depth)
      parent = trail[entry.depth - 1]
      leads_to_project = is_folder and projects.leads_to_one(found.path(), FileId.of(metadata))
      node = Node {
        name: entry.name,
        parent,
        file,
        is_folder,
        is_essential,
        leads_to_project,
        is_named_link,
      }

      trail.push(@record(node, metadata))
      trail_files.truncate(entry.depth)
      trail_files.push(FileId.of(metadata))
    }

    if found.is_skipped(skips) {
      @gaps.push(Gap { node: trail[entry.depth], path: found.path(), is_skipped: true })
      return :skip
    }

    :enter
  })
}

// Returns the new node's position.
fn Projects.record(edit self, take node: Node, metadata: Metadata) -> Size {
  @change_times.push(metadata.changed)
  if not node.is_folder and metadata.links > 1 { @hard_links[node.file] = metadata.links }
  @tree.add(node)
}

// Returns whether the file is marked there, and if so remembers that it was seen.
fn Projects.notice_mark(
  edit self,
  metadata: Metadata,
  entry: FolderEntry?,
  essentials: Essentials,
) -> Bool {
  here = essentials.waypoints_at(FileId.of(metadata), entry)
  @marks_seen.extend(here)
  not here.is_empty()
}

fn Projects.notice_unread(edit self, trail: [Size], depth: Int, path: [u8]) {
  node = if trail.get(depth) is some(at) and @tree.path(at) == path { at } else { trail[depth - 1] }
  @gaps.push(Gap { node, path, is_skipped: false })
}
