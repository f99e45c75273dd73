// What's behind a link that a folder was named through lies at that link too, where the patterns
// of the link's project may match it.
import ./named { Link }
import ./patterns { Pattern }
import ./real_paths { RealPath, as_path, find_real_path, joined, lineage, name_of }

// A path in the outermost project folder `project`, which goes through such a link.
pub data Alias { project: Size, path: List<u8> }

// The pattern that would match it.
pub fn Alias.pattern(self) -> Pattern { Pattern { project: @project, name: name_of(@path) } }

// `links` has the links' own real paths. `targets` has the folders that they lead to, with an alias
// in each other project that leads there. In the projects in `lost`, one leads to no real path.
pub type Aliases {
  pub readonly links: Set<RealPath> = Set(),
  pub readonly targets: Map<RealPath, List<Alias>> = Map(),
  pub readonly lost: Set<Size> = Set(),
}

// `walked` has each outermost project folder's node.
pub fn Aliases.of(links: [Link], walked: Map<RealPath, Size>) -> Aliases {
  var aliases = Aliases {}, exits_below = Map<RealPath, Set<List<u8>>>()
  for link in links {
    path = link.real_path() else continue
    aliases.links.add(path)

    // This leads to the folder that holds all that the named path reaches by the link.
    exit = concat([path, "/..".repeat(link.climbs)])
    for above in lineage(path)[1..] { exits_below.get_or_insert(above, Set()).add(exit) }
  }

  for top, project in walked {
    // There may be more links behind a link.
    var pending: List<(RealPath, List<u8>)> = [(top, top)], reached = Set<RealPath>()
    while pending.pop() is some((folder, path)) {
      for exit in exits_below.get(folder) else continue {
        target = find_real_path(as_path(exit)) else {
          aliases.lost.add(project)
          continue
        }

        if lineage(target).has(top) or not reached.add(target) { continue }
        alias = Alias { project, path: rebased(exit, folder, path) }
        pending.push((target, alias.path))
        aliases.targets.get_or_insert(target, []).push(alias)
      }
    }
  }

  aliases
}

// Returns the aliases that the path has by lying below a link's target.
pub fn Aliases.below_targets(self, path: RealPath) -> List<Alias> {
  var found = List<Alias>()
  for above in lineage(path)[1..] {
    for alias in @targets.get(above) else continue {
      found.push(Alias { project: alias.project, path: rebased(path, above, alias.path) })
    }
  }

  found
}

// Returns the projects that have all or a part of one of these folders behind their links. That
// leaves out any part that's in one of the `walked` folders inside it.
pub fn Aliases.projects_reaching(
  self,
  folders: Set<RealPath>,
  walked: Map<RealPath, Size>,
) -> Set<Size> {
  holding_one = Set.of(folders.keys().flat_map(folder => lineage(folder)))
  var projects = Set<Size>()
  for target, aliases in @targets {
    outward = lineage(target)
    nearest = outward.first_where(above => folders.has(above) or walked.has(above))
    if holding_one.has(target) or (nearest is some(above) and folders.has(above)) {
      for alias in aliases { projects.add(alias.project) }
    }
  }

  projects
}

// Returns what `path`, which lies below `folder`, is called if that folder is called `other`.
fn rebased(path: [u8], folder: [u8], other: [u8]) -> List<u8> {
  joined(other, path[if folder == "/" { 1 } else { folder.size + 1 }..])
}

expect rebased("/a/b/c", "/a", "/x/y") == "/x/y/b/c" and rebased("/a", "/", "/x") == "/x/a"
