// The folders that the user marked as essential, and the reasons to refuse one after the walk.
import system
import ./identity { FileId }
import ./named { FolderEntry, NamedFolder, Waypoint }
import ./project_folders { ProjectFolders }
import ./real_paths { RealPath, find_real_path, lineage }
import ./skips { Skips }
import ./wildcards { Wildcard }

// `all` has the folders that were given by a plain path, and then those that the patterns match.
pub type Essentials {
  pub readonly all: List<NamedFolder>,
  pub readonly real_paths: Set<RealPath>,
  plain: List<NamedFolder>,
  wildcards: List<Wildcard>,
  waypoints: Map<FileId, List<Waypoint>>,
}

pub fn Essentials.of(plain: [NamedFolder], wildcards: [Wildcard]) -> Essentials {
  all = plain + wildcards.flat_map(wildcard => wildcard.matches)
  waypoints = Set.of(all.flat_map(folder => folder.waypoints())).keys()
  Essentials {
    real_paths: Set.of(all.filter_map(folder => find_real_path(folder.path()))),
    plain,
    wildcards,
    waypoints: waypoints.group_by(waypoint => waypoint.file),
    all,
  }
}

// Whether the path is an essential folder or lies in one.
pub fn Essentials.contains(self, path: RealPath) -> Bool {
  lineage(path).any(folder => @real_paths.has(folder))
}

// Returns the essential folders and links that this file is. With no `entry`, any of its names will
// do.
pub fn Essentials.waypoints_at(self, file: FileId, entry: FolderEntry?) -> List<Waypoint> {
  waypoints = @waypoints.get(file) else return []
  waypoints.filter(waypoint => entry is none or waypoint.entry == entry)
}

// The walk didn't come across an essential folder, or a link on the way to it. It's probably a
// slip, and if it's below a folder that can't be read, an exclusion might cover it unnoticed.
pub data NotFound { path: Text }

NotFound is Shown {
  fn text(self) -> LogLine {
    "the essential folder {@path} wasn't found in the project folders"
  }
}

// An essential folder, or a link on the way to it, lies in a skipped folder. An exclusion might
// cover it there, even if the walk found it under another name.
pub data Hidden { path: Text, skipped: Text }

Hidden is Shown {
  fn text(self) -> LogLine {
    "the essential folder {@path} wasn't found, since the way to it is in the skipped folder {@skipped}"
  }
}

// An essential folder, or a link on the way to it, was replaced during the walk.
pub data Changed { path: Text }

Changed is Shown {
  fn text(self) -> LogLine {
    "the essential folder {@path} changed meanwhile, so try again"
  }
}

// Fails unless each one is still the folder that was marked, by the same links.
pub fn Essentials.confirm_unchanged(self) {
  for wildcard in @wildcards { wildcard.confirm() }
  for folder in @plain {
    if not folder.is_unchanged() { fail Changed { path: folder.path().display() } }
  }
}

// Fails if an exclusion might cover one without the tree showing it. `seen` has the waypoints that
// the walk found.
pub fn Essentials.confirm_found(self, seen: Set<Waypoint>, projects: ProjectFolders, skips: Skips) {
  for folder in @all {
    if hiding_place(folder, skips) is some(skipped) {
      fail Hidden { path: folder.path().display(), skipped: system.decode_file_name(skipped) }
    }

    if not is_accounted_for(folder, seen, projects) {
      fail NotFound { path: folder.path().display() }
    }
  }
}

// Returns a skipped folder that has the essential folder or one of its links inside it.
fn hiding_place(folder: NamedFolder, skips: Skips) -> RealPath? {
  if skips.paths.is_empty() { return none }
  for link in folder.links {
    if link.real_path() is some(path) and skips.hiding(path) is some(skipped) { return skipped }
  }

  skips.hiding(try find_real_path(folder.path()))
}

fn is_accounted_for(folder: NamedFolder, seen: Set<Waypoint>, projects: ProjectFolders) -> Bool {
  for link in folder.links {
    if seen.has(link.id) { continue }
    if find_real_path(link.folder) is some(path) and projects.contains(path) { return false }
  }

  if seen.has(Waypoint { file: folder.file }) { return true }
  if find_real_path(folder.path()) is some(path) {
    if projects.contains(path) { return false }
    if projects.is_or_holds_one(path) { return true }
  }

  // It's outside the projects, but may be reached by a link in one.
  folder.links.any(link => seen.has(link.id))
}
