// The project folders that the user named, and the ways to them.
import ./identity { FileId }
import ./named { NamedFolder }
import ./real_paths { RealPath, lineage, real_path }

pub data ProjectFolder { named: NamedFolder, real_path: RealPath }

// `all` is as they were given, so they may repeat or lie in each other. `links` has the links that
// they were named through, and `ways` each folder that is or holds a project folder or holds one of
// those links. A path tells a folder even if the walk can't reach it or it's made again, and
// `files` even if it has another real path, as by a bind mount.
pub type ProjectFolders {
  pub readonly all: List<ProjectFolder>,
  pub readonly links: Set<RealPath>,
  pub readonly ways: Set<RealPath>,
  paths: Set<RealPath>,
  paths_and_above: Set<RealPath>,
  files: Set<FileId>,
}

pub fn ProjectFolders.of(folders: [NamedFolder]) -> ProjectFolders {
  all = folders.map(named => ProjectFolder { named, real_path: real_path(named.path()) })
  links = folders.flat_map(folder => folder.links).filter_map(link => link.real_path())
  paths_and_above = Set.of(all.flat_map(folder => lineage(folder.real_path)))
  ProjectFolders {
    paths: Set.of(all.map(folder => folder.real_path)),
    ways: paths_and_above.union(Set.of(links.flat_map(link => copy lineage(link)[1..]))),
    links: Set.of(links),
    files: Set.of(folders.map(folder => folder.file)),
    paths_and_above,
    all,
  }
}

// Whether the path is a project folder or lies in one.
pub fn ProjectFolders.contains(self, path: RealPath) -> Bool {
  lineage(path).any(folder => @paths.has(folder))
}

// Whether the path lies in a project folder other than itself.
pub fn ProjectFolders.is_below_one(self, path: RealPath) -> Bool {
  lineage(path)[1..].any(folder => @paths.has(folder))
}

// Whether the path is a project folder or holds one.
pub fn ProjectFolders.is_or_holds_one(self, path: RealPath) -> Bool { @paths_and_above.has(path) }

// Whether excluding this folder would cover a project folder, or a link to one.
pub fn ProjectFolders.leads_to_one(self, path: RealPath, file: FileId) -> Bool {
  @files.has(file) or @ways.has(path)
}
