// Walks the project folders, and builds their tree.
import file_details
import file_trees
import io
import system { FileTime }
import unix { Metadata }
import ./essentials { Essentials }
import ./identity { FileId }
import ./inspector { Entry, Inspector }
import ./named { FolderEntry, Waypoint }
import ./project_folders { ProjectFolder, ProjectFolders }
import ./real_paths { RealPath, joined, real_path }
import ./skips { Skips }
import ./tree { Node, Tree }

// What the walk saw.
pub data Walk {
  began: Moment,
  tree: Tree = Tree(),
  outermost: Map<RealPath, Size> = Map(),    // each outermost project folder's node
  typed_paths: Map<Size, List<u8>> = Map(),  // what each of those nodes was named by
  gaps: List<Gap> = [],
  waypoints: Set<Waypoint> = Set(),   // the essential folders and links
  change_times: List<FileTime> = [],  // for each node, as the walk came to it
  partly_found: Set<FileId> = Set(),  // the tree's files that have hard links which it lacks
}

// A folder whose contents the walk didn't see, since it was skipped or couldn't be read. `node` is
// its own, or its parent's if it couldn't even be looked up.
pub data Gap { node: Size, path: RealPath, is_skipped: Bool }

// Finds every folder, and each other file that's watched or that a folder was named through. It
// follows no link below a project folder. One that's given twice, or lies inside another, is only
// walked once. It finds nothing inside a skipped folder.
pub fn Walk.of(
  projects: ProjectFolders,
  essentials: Essentials,
  skips: Skips,
  watched: Set<FileId>,
  edit inspector: Inspector,
) -> Walk {
  var walker = Walker { projects, essentials, skips, watched, walk: Walk { began: Clock.now() } }
  for project in projects.all {
    top = project.real_path

    // This one isn't opened, so it needn't be readable.
    if skips.around(top) is not none { continue }

    folder = io.Folder.open_to_read(project.named.path())
    if walker.walk.outermost.has(top) or projects.is_below_one(top) { continue }
    walker.add_project(project, folder, edit inspector)
  }

  partly_found = find_partly_found(walker.walk.tree, walker.link_counts)
  Walk { ..take walker.walk, partly_found }
}

// Returns the nodes of the folders that were skipped, in the walk's order.
pub fn Walk.skipped(self) -> List<Size> { @gaps.filter(gap => gap.is_skipped).map(gap => gap.node) }

// Returns the watched files that it didn't find, and the files that it didn't find every name of.
pub fn Walk.missing(self, watched: Set<FileId>) -> Set<FileId> {
  found = Set.of(@tree.nodes.map(node => node.file).filter(file => watched.has(file)))
  watched.difference(found).union(@partly_found)
}

// A walk that's under way.
type Walker {
  projects: read ProjectFolders,
  essentials: read Essentials,
  skips: read Skips,
  watched: read Set<FileId>,
  walk: Walk,
  trail: List<Level> = [],                // the way to the latest node, with one for each depth
  link_counts: Map<FileId, Int> = Map(),  // for the tree's files that have several hard links
}

// `file` is as stat gives it, which on btrfs isn't how the node has it.
data Level { node: Size, file: FileId }

fn Walker.add_project(
  edit self,
  project: ProjectFolder,
  folder: io.Folder,
  edit inspector: Inspector,
) {
  top = real_path(project.named.path())
  metadata = file_details.metadata_of(folder)
  is_marked = @notice_waypoints(FileId.of(metadata), none)
  node = Node {
    name: top,
    parent: none,
    file: inspector.identify(metadata, top),
    is_folder: true,
    is_essential: is_marked or @essentials.contains(project.real_path),
    leads_to_project: true,
  }

  at = @add_node(node, metadata, 0)
  @walk.outermost[project.real_path] = at
  @walk.typed_paths[at] = project.named.typed
  if @skips.has(top, FileId.of(metadata)) { return @add_gap(0, top, is_skipped: true) }

  file_trees.walk_in(folder, step => {
    if step.event is :failed(_) {
      @add_gap(step.depth, joined(top, step.relative_path), is_skipped: false)
    }

    entry = inspector.inspect(step, top) else return :skip
    @add_entry(entry, step.name, step.depth)
    if not entry.is_skipped(@skips) { return :enter }
    @add_gap(step.depth, entry.path(), is_skipped: true)
    :skip
  })
}

// Gives the entry a node, unless it's a file that doesn't matter.
fn Walker.add_entry(edit self, entry: Entry, name: [u8], depth: Int) {
  Entry { is_folder, is_link, metadata, file, .. } = entry
  parent = @trail[depth - 1]

  // A link that has just one name is known by its file, even where names may differ in case.
  has_copies = is_link and metadata.links > 1
  is_essential = @notice_waypoints(
    FileId.of(metadata),
    if has_copies { FolderEntry { folder: parent.file, name } } else { none },
  )
  is_named_link = is_link and (is_essential or @projects.links.has(entry.path()))
  if not (is_folder or is_essential or is_named_link or @watched.has(file)) { return }

  node = Node {
    name,
    parent: parent.node,
    file,
    is_folder,
    is_essential,
    leads_to_project: is_folder and @projects.leads_to_one(entry.path(), FileId.of(metadata)),
    is_named_link,
  }

  _ = @add_node(node, metadata, depth)
}

// Returns whether the file is an essential folder or link, and if so remembers that it was seen.
fn Walker.notice_waypoints(edit self, file: FileId, entry: FolderEntry?) -> Bool {
  waypoints = @essentials.waypoints_at(file, entry)
  @walk.waypoints.extend(waypoints)
  not waypoints.is_empty()
}

// Returns the new node's position.
fn Walker.add_node(edit self, take node: Node, metadata: Metadata, depth: Int) -> Size {
  if not node.is_folder and metadata.links > 1 { @link_counts[node.file] = metadata.links }
  at = @walk.tree.add(node)
  @walk.change_times.push(metadata.changed)
  @trail.truncate(depth)
  @trail.push(Level { node: at, file: FileId.of(metadata) })
  at
}

fn Walker.add_gap(edit self, depth: Int, path: RealPath, is_skipped: Bool) {
  has_a_node =
    is_skipped or (@trail.get(depth) is some(level) and @walk.tree.path(level.node) == path)
  node = @trail[if has_a_node { depth } else { depth - 1 }].node
  @walk.gaps.push(Gap { node, path, is_skipped })
}

// Returns the files that have more hard links than the tree has names for.
fn find_partly_found(tree: Tree, link_counts: Map<FileId, Int>) -> Set<FileId> {
  if link_counts.is_empty() { return Set() }
  var unfound = copy link_counts, names = Set<(FileId, List<u8>)>()
  for node in tree.nodes {
    edit count = unfound.get(node.file) else continue

    // A bind mount may show one link twice.
    if node.parent is some(at) and names.add((tree.nodes[at].file, node.name)) { count -= 1 }
  }

  Set.of(unfound.keys().filter(file => unfound[file] > 0))
}
