// What's behind a link that a folder was named through lies at that link too, where the patterns
// of the link's project may match it.
import ./essentials { Essentials }
import ./named { Link }
import ./patterns { Doubts, Pattern }
import ./project_folders { ProjectFolders }
import ./real_paths { RealPath, as_path, find_real_path, joined, lineage, name_of }
import ./walk { Walk }

// Returns the patterns that might match, through such a link, something that has to stay.
// `essential_gaps` has the essential folders that the walk found but didn't see into.
pub fn find_doubts(
  walked: Walk,
  projects: ProjectFolders,
  essentials: Essentials,
  essential_gaps: [RealPath],
) -> Doubts {
  Walk { tree, outermost, .. } = walked
  links = projects.all.flat_map(folder => folder.named.links)
    + essentials.all.flat_map(folder => folder.links)
  aliases = Aliases.of(links, outermost)
  var doubts = Doubts { projects: aliases.lost }
  if aliases.targets.is_empty() { return doubts }

  // An essential folder that wasn't walked may hold a folder of any name.
  var unwalked =
    essentials.real_paths.filter(path => not lineage(path).any(above => outermost.has(above)))
  unwalked.extend(essential_gaps)
  doubts.projects.add_all(aliases.projects_reaching(unwalked, outermost))

  for at in patterns.find_staying(tree) {
    for alias in aliases.below_targets(tree.path(at)) { doubts.add(alias.pattern(), alias.path) }
  }

  // The walk may not have come to these.
  for path in projects.ways.union(Set.of(aliases.links.keys().flat_map(link => lineage(link)))) {
    for alias in aliases.below_targets(path) { doubts.add(alias.pattern()) }
  }

  doubts
}

// A path in the outermost project folder `project`, which goes through such a link.
data Alias { project: Size, path: List<u8> }

// The pattern that would match it.
fn Alias.pattern(self) -> Pattern { Pattern { project: @project, name: name_of(@path) } }

// `links` has the links' own real paths. `targets` has the folders that they lead to, with an alias
// in each other project that leads there. In the projects in `lost`, one leads to no real path.
type Aliases {
  links: Set<RealPath> = Set(),
  targets: Map<RealPath, List<Alias>> = Map(),
  lost: Set<Size> = Set(),
}

// `outermost` has each outermost project folder's node.
fn Aliases.of(links: [Link], outermost: Map<RealPath, Size>) -> Aliases {
  var aliases = Aliases {}, exits_below = Map<RealPath, Set<List<u8>>>()
  for link in links {
    path = link.real_path() else continue
    aliases.links.add(path)

    // This leads to the folder that holds all that the named path reaches by the link.
    exit = concat([path, "/..".repeat(link.climbs)])
    for above in lineage(path)[1..] { exits_below.get_or_insert(above, Set()).add(exit) }
  }

  for top, project in outermost {
    // There may be more links behind a link.
    var pending: List<(RealPath, List<u8>)> = [(top, top)], reached = Set<RealPath>()
    while pending.pop() is some((folder, path)) {
      for exit in exits_below.get(folder) else continue {
        target = find_real_path(as_path(exit)) else {
          aliases.lost.add(project)
          continue
        }

        if lineage(target).has(top) or not reached.add(target) { continue }
        alias = Alias { project, path: rebased(exit, folder, path) }
        pending.push((target, alias.path))
        aliases.targets.get_or_insert(target, []).push(alias)
      }
    }
  }

  aliases
}

// Returns the aliases that the path has by lying below a link's target.
fn Aliases.below_targets(self, path: RealPath) -> List<Alias> {
  var found = List<Alias>()
  for above in lineage(path)[1..] {
    for alias in @targets.get(above) else continue {
      found.push(Alias { project: alias.project, path: rebased(path, above, alias.path) })
    }
  }

  found
}

// Returns the projects that have all or a part of one of these folders behind their links. That
// leaves out any part that's in an outermost project folder inside it.
fn Aliases.projects_reaching(
  self,
  folders: Set<RealPath>,
  outermost: Map<RealPath, Size>,
) -> Set<Size> {
  holding_one = Set.of(folders.keys().flat_map(folder => lineage(folder)))
  var projects = Set<Size>()
  for target, aliases in @targets {
    outward = lineage(target)
    nearest = outward.first_where(above => folders.has(above) or outermost.has(above))
    if holding_one.has(target) or (nearest is some(above) and folders.has(above)) {
      for alias in aliases { projects.add(alias.project) }
    }
  }

  projects
}

// Returns what `path`, which lies below `folder`, is called if that folder is called `other`.
fn rebased(path: [u8], folder: [u8], other: [u8]) -> List<u8> {
  joined(other, path[if folder == "/" { 1 } else { folder.size + 1 }..])
}

expect rebased("/a/b/c", "/a", "/x/y") == "/x/y/b/c" and rebased("/a", "/", "/x") == "/x/a"
