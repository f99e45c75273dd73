// Essential folders that are named by a pattern, such as packages/*/src.
import file_details
import glob
import io
import system { Setting }
import ./named { NamedFolder, Waypoint }
import ./real_paths { as_path }

pub data Wildcard { pattern: Text, matches: List<NamedFolder> }

pub type Reason = double_star | no_match | unreadable(io.Error) | changed
pub data Refused { pattern: Text, reason: Reason }

Refused is Shown {
  fn text(self) -> LogLine {
    match @reason {
      :double_star => "the essential pattern {@pattern} has **, but a * stays within one name"
      :no_match => "the essential pattern {@pattern} matches no folder"
      :unreadable(error) => "the essential pattern {@pattern} couldn't be followed: {error}"
      :changed => "the matches of the essential pattern {@pattern} changed meanwhile, so try again"
    }
  }
}

// Returns none if it's to be taken as a plain path.
pub fn Wildcard.of(given: Setting) -> Wildcard? {
  pattern = system.decode_file_name(given.exact_bytes())
  if not pattern.has('*') { return none }
  matches = {
    if exists_as_written("{given}") { return none }
    if pattern.contains("**") { fail Refused { pattern, reason: :double_star } }
    find_matches(pattern)
  } catch io.Error(error) {
    fail Refused { pattern, reason: :unreadable(error) }
  }

  if matches.is_empty() { fail Refused { pattern, reason: :no_match } }
  Wildcard { pattern, matches }
}

// Fails unless it still matches the same folders, by the same names and through the same links.
pub fn Wildcard.confirm(self) {
  now = find_matches(@pattern) catch error {
    fail Refused { pattern: @pattern, reason: :unreadable(error) }
  }

  if fingerprint(now) != fingerprint(@matches) {
    fail Refused { pattern: @pattern, reason: :changed }
  }
}

fn fingerprint(matches: [NamedFolder]) -> List<(List<u8>, List<Waypoint>)> {
  matches.map(folder => (copy folder.typed, folder.waypoints()))
}

fn exists_as_written(pattern: Path) -> Bool {
  // It's invalid if a name is too long, or if it goes through a link that loops.
  found = file_details.metadata(pattern, follow: false) catch io.Error { reason: :invalid, .. } {
    none
  }

  found is not none
}

// Each folder is spelled as the pattern is, with a name in place of each part that has a `*`.
fn find_matches(pattern: Str) -> List<NamedFolder> {
  var routes: List<List<u8>> = [if pattern.starts_with("/") { "/".bytes } else { [] }]
  for part in pattern.split('/') {
    if part.is_empty() { continue }
    routes = routes
      .flat_map(route => routes_from(route, part))
      .filter(route => leads_to_a_folder(as_path(route)))
  }

  routes.map(route => NamedFolder.of(route))
}

// A folder is only listed if the next part of the pattern has a `*`.
fn routes_from(route: [u8], part: Str) -> List<List<u8>> {
  names: List<Text> = if part.has('*') {
    io.list_names(as_path(if route.is_empty() { ".".bytes } else { route }))
      .filter(name => fits(name, part))
  } else {
    [part]
  }

  separator = if route.is_empty() or route == "/" { "" } else { "/" }
  names.map(name => concat([route, separator, system.raw_name_bytes(name)]))
}

// Only `*` is special.
fn fits(name: Str, part: Str) -> Bool {
  glob.matches_wildcard(part.replace(`\`, `\\`).replace("?", `\?`), name)
}

fn leads_to_a_folder(path: Path) -> Bool {
  found = file_details.metadata(path, follow: true) catch e {
    // A link that loops is broken, like one whose target is missing.
    if e.reason is :invalid and file_details.metadata(path, follow: false)?.kind == :link {
      return false
    }

    fail e
  }

  found?.kind == :folder
}
