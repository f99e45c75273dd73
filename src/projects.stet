// Walks the project folders.
part moves

import file_details
import file_trees
import io
import system { FileTime }
import unix { Metadata }
import ./aliases { Aliases }
import ./essentials { Essentials }
import ./identity { FileId }
import ./inspector { Inspector }
import ./long_paths { Cursor, open_folder }
import ./named { NamedFolder, Waypoint, FolderEntry }
import ./patterns { Doubts, Pattern }
import ./plan
import ./processes { Watch }
import ./project_folders { ProjectFolders }
import ./quoting { shown }
import ./real_paths {
  RealPath, as_path, bytes_of, find_real_path, joined, lineage, name_of, real_path,
}
import ./skips { Skips }
import ./tree { Node, Tree }
import ./wildcards { Wildcard }

// `warnings` names what couldn't be read, and `skipped` has the folders that were found but not
// entered. Any watches in either will be unresolved. `behind_links` has, for some of the patterns
// in doubt, a path through a link to a folder or link that the walk found, and which rules it out.
pub type Projects {
  pub readonly tree: Tree = Tree(),
  pub readonly warnings: List<Text> = [],
  pub readonly skipped: List<Size> = [],
  pub readonly doubts: Doubts = Doubts {},
  pub readonly behind_links: Map<Pattern, List<u8>> = Map(),
  unread_essentials: Set<RealPath> = Set(),
  hard_links: Map<FileId, Int> = Map(),  // how many each file in the tree has, if several
  change_times: List<FileTime> = [],     // for each node, as the walk came to it
  moved: Map<FileId, Text> = Map(),      // for each watched file that may have moved, what did
  marks_seen: Set<Waypoint> = Set(),
  inspector: Inspector,
}

// Finds every folder, and each other file that's watched or marked. It follows no link below a
// project folder. One that's given twice, or lies inside another, is only walked once. It finds
// nothing inside a skipped folder.
pub fn walk(
  folders: [NamedFolder],
  watched: Set<FileId>,
  plain_marks: [NamedFolder] = [],
  wildcards: [Wildcard] = [],
  skips: Skips = Skips {},
) -> Projects {
  // The proofs about printed paths rely on this.
  tested claim if succeeds { result.tree.has_real_names() }
  tested claim if succeeds {
    every node in result.tree.nodes {
      if node.parent is some(folder) { not result.skipped.has(folder) }
    }
  }

  projects = ProjectFolders.of(folders)
  essentials = Essentials.of(plain_marks, wildcards)
  var found = Projects { inspector: Inspector(watched) }
  var walked = Map<RealPath, Size>(), routes = Map<Size, List<u8>>()
  began = Clock.now()
  for project in projects.all {
    top = project.real_path

    // This one isn't opened, so it needn't be readable.
    if skips.around(top) is not none { continue }

    folder = io.Folder.open_to_read(project.named.path)
    if walked.has(top) or projects.is_below_one(top) { continue }
    walked[top] = found.tree.nodes.size
    routes[found.tree.nodes.size] = bytes_of(project.named.path)
    found.add(
      project.named.path,
      folder,
      essentials.contains(top),
      watched,
      essentials,
      projects,
      skips,
    )
  }

  found.find_moves(routes, began, watched, skips)
  found.warnings = found.inspector.warnings
  found.doubts.patterns = patterns_on_the_ways(projects, walked)
  aliases = Aliases.of((folders + essentials.all).flat_map(mark => mark.links), walked)
  found.look_behind_links(aliases, walked, projects.ways, essentials.real_paths)
  essentials.confirm_unchanged()
  essentials.confirm_found(found.marks_seen, projects, skips)
  found
}

// Returns a warning for each thing that was moved with any of these watches on or beneath it. A
// watch that has ended may have lost its inode number to another file, so it mustn't be among them.
pub fn Projects.moves_under(self, watches: [Watch]) -> List<Text> {
  var subjects = Set<Text>()
  for watch in watches {
    if not watch.is_new and @moved.get(watch.file) is some(subject) { subjects.add(subject) }
  }

  subjects.keys().map(
    subject => "{subject} was renamed or moved during the walk, so the report may be wrong: run again"
  )
}

// Returns the watched files that may have an essential name in a skipped folder.
pub fn Projects.maybe_essential(self) -> Set<FileId> {
  if @skipped.any(at => @tree.nodes[at].is_essential) { @partly_found() } else { Set() }
}

// Returns the watched files that have more hard links than the walk found.
pub fn Projects.partly_found(self) -> Set<FileId> {
  var unfound = copy @hard_links, names = Set<(FileId, List<u8>)>()
  for node in @tree.nodes {
    edit count = unfound.get(node.file) else continue

    // A bind mount may show one link twice.
    if node.parent is some(at) and names.add((@tree.nodes[at].file, node.name)) { count -= 1 }
  }

  Set.of(unfound.keys().filter(file => unfound[file] > 0))
}

// Returns the patterns that would match a folder or link on the way to a project folder, even one
// that the walk couldn't reach, or that was gone just then. `walked` has each outermost project
// folder's node.
fn patterns_on_the_ways(projects: ProjectFolders, walked: Map<RealPath, Size>) -> Set<Pattern> {
  Set.of(projects.ways.union(projects.links).filter_map(path => {
    project = try lineage(path)[1..].filter_map(above => walked.get(above)).first()
    Pattern { project, name: try path.cut_last('/').1 }
  }))
}

// Rules out the patterns that would match, through a link, something that has to stay.
fn Projects.look_behind_links(
  edit self,
  aliases: Aliases,
  walked: Map<RealPath, Size>,
  ways: Set<RealPath>,
  marked_paths: Set<RealPath>,
) {
  @doubts.projects.add_all(aliases.lost)
  if aliases.targets.is_empty() { return }

  outside = marked_paths.filter(path => not lineage(path).any(above => walked.has(above)))
  @doubts.projects.add_all(aliases.projects_reaching(outside.union(@unread_essentials), walked))

  is_kept = plan.find_kept(@tree)
  for at, node in @tree.nodes {
    if not (node.is_named_link or (node.is_folder and is_kept[at])) { continue }
    for alias in aliases.below_targets(@tree.path(at)) {
      _ = @behind_links.get_or_insert(alias.pattern(), alias.path)
    }
  }

  @doubts.patterns.extend(@behind_links.keys())

  // The walk may not have come to these.
  for path in ways.union(Set.of(aliases.links.keys().flat_map(link => lineage(link)))) {
    for alias in aliases.below_targets(path) { @doubts.patterns.add(alias.pattern()) }
  }
}

fn Projects.add(
  edit self,
  path: Path,
  folder: io.Folder,
  is_in_a_mark: Bool,
  watched: Set<FileId>,
  essentials: Essentials,
  projects: ProjectFolders,
  skips: Skips,
) {
  top = real_path(path)
  top_metadata = file_details.metadata_of(folder)
  top_node = Node {
    name: top,
    parent: none,
    file: @inspector.identify(top_metadata, top),
    is_folder: true,
    is_essential: @notice_mark(top_metadata, none, essentials) or is_in_a_mark,
    leads_to_project: true,
  }

  // The folders that lead to the current entry, with one for each depth.
  var trail: List<Size> = [@record(top_node, top_metadata)]
  var trail_files: List<FileId> = [FileId.of(top_metadata)]  // as stat gives them
  if skips.has(top, FileId.of(top_metadata)) { return @skip(trail[0]) }

  file_trees.walk_in(folder, entry => {
    if entry.event is :failed(_) {
      @notice_unread(trail, entry.depth, joined(top, entry.relative_path))
    }

    found = @inspector.inspect(entry, top) else return :skip
    (metadata, file) = (found.metadata, found.file)

    // A link that has just one place is known by its file, even where names may differ in case.
    place: FolderEntry? = if found.is_link and metadata.links > 1 {
      FolderEntry { folder: trail_files[entry.depth - 1], name: entry.name }
    } else {
      none
    }

    (is_folder, is_essential) = (found.is_folder, @notice_mark(metadata, place, essentials))
    is_named_link = found.is_link and (is_essential or projects.links.has(found.path()))
    if is_folder or is_essential or is_named_link or watched.has(file) {
      trail.truncate(entry.depth)
      parent = trail[entry.depth - 1]
      leads_to_project = is_folder and projects.leads_to_one(found.path(), FileId.of(metadata))
      node = Node {
        name: entry.name,
        parent,
        file,
        is_folder,
        is_essential,
        leads_to_project,
        is_named_link,
      }

      trail.push(@record(node, metadata))
      trail_files.truncate(entry.depth)
      trail_files.push(FileId.of(metadata))
    }

    if found.is_skipped(skips) {
      @skip(trail[entry.depth])
      return :skip
    }

    :enter
  })
}

// Returns the new node's position.
fn Projects.record(edit self, take node: Node, metadata: Metadata) -> Size {
  @change_times.push(metadata.changed)
  if not node.is_folder and metadata.links > 1 { @hard_links[node.file] = metadata.links }
  @tree.add(node)
}

// Returns whether the file is marked there, and if so remembers that it was seen.
fn Projects.notice_mark(
  edit self,
  metadata: Metadata,
  entry: FolderEntry?,
  essentials: Essentials,
) -> Bool {
  here = essentials.waypoints_at(FileId.of(metadata), entry)
  @marks_seen.extend(here)
  not here.is_empty()
}

// A folder of any name may be hidden in what can't be read. That only matters if it's essential,
// since a marked folder has to be found, and the ways to the project folders are known.
fn Projects.notice_unread(edit self, trail: [Size], depth: Int, path: [u8]) {
  // It has no node of its own if it couldn't even be looked up.
  nearest = if trail.get(depth) is some(at) and @tree.path(at) == path {
    at
  } else {
    trail[depth - 1]
  }

  if @tree.nodes[nearest].is_essential {
    @doubts.projects.add(trail[0])
    @unread_essentials.add(path)
  }
}

// What's in a skipped folder is as hidden as what can't be read.
fn Projects.skip(edit self, at: Size) {
  require at < @tree.nodes.size

  // No pattern is vouched for that might match a folder in there which is essential.
  claim if @tree.nodes[at].is_essential { @doubts.projects.has(@tree.top_of(at)) }

  @skipped.push(at)
  if @tree.nodes[at].is_essential {
    @doubts.projects.add(@tree.project_of(at))
    @unread_essentials.add(@tree.path(at))
  }
}
