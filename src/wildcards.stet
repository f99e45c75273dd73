// Essential folders that are named by a pattern, such as packages/*/src.
import file_details
import glob
import io
import system { Setting }
import unix { Metadata }
import ./named { Mark, Part }

// `marks` has one for each folder that it matches.
pub data Wildcard { pattern: Text, marks: List<Mark> }

pub type Reason = double_star | no_match | unreadable(io.Error) | changed
pub data Refused { pattern: Text, reason: Reason }

Refused is Shown {
  fn text(self) -> LogLine {
    match @reason {
      :double_star => "the essential pattern {@pattern} has **, but a * stays within one name"
      :no_match => "the essential pattern {@pattern} matches no folder"
      :unreadable(error) => "the essential pattern {@pattern} couldn't be followed: {error}"
      :changed => "the matches of the essential pattern {@pattern} changed meanwhile, so try again"
    }
  }
}

// Returns none if it's to be taken as a plain path.
pub fn Wildcard.of(given: Setting) -> Wildcard? {
  pattern = system.decode_file_name(given.exact_bytes())
  if not pattern.has('*') { return none }
  marks = {
    if exists_as_written(pattern) { return none }
    if pattern.contains("**") { fail Refused { pattern, reason: :double_star } }
    find_marks(pattern)
  } catch io.Error(error) {
    fail Refused { pattern, reason: :unreadable(error) }
  }

  if marks.is_empty() { fail Refused { pattern, reason: :no_match } }
  Wildcard { pattern, marks }
}

// Fails unless it still matches the same folders, by the same names and through the same links.
pub fn Wildcard.confirm(self) {
  now = find_marks(@pattern) catch error {
    fail Refused { pattern: @pattern, reason: :unreadable(error) }
  }

  if fingerprint(now) != fingerprint(@marks) {
    fail Refused { pattern: @pattern, reason: :changed }
  }
}

fn fingerprint(marks: [Mark]) -> List<(List<u8>, List<Part>)> {
  marks.map(mark => (copy mark.route, mark.parts()))
}

fn exists_as_written(pattern: Str) -> Bool {
  // It's invalid if a name is too long, or if it goes through a link that loops.
  found = look_up(pattern, follow: false) catch io.Error { reason: :invalid, .. } { none }
  found is not none
}

// Each folder is spelled as the pattern is, with a name in place of each part that has a `*`.
fn find_marks(pattern: Str) -> List<Mark> {
  var routes: List<Text> = [if pattern.starts_with("/") { "/" } else { "" }]
  for part in pattern.split('/') {
    if part.is_empty() { continue }
    routes = routes.flat_map(route => routes_from(route, part)).filter(leads_to_a_folder)
  }

  routes.map(route => Mark.of_route(system.raw_name_bytes(route)))
}

// A folder is only listed if the next part of the pattern has a `*`.
fn routes_from(route: Str, part: Str) -> List<Text> {
  start = if route is "" | "/" { Text(route) } else { "{route}/" }
  if not part.has('*') { return [start + part] }
  io.list_names(path_of(if route.is_empty() { "." } else { route }))
    .filter(name => fits(name, part))
    .map(name => start + name)
}

// Only `*` is special.
fn fits(name: Str, part: Str) -> Bool {
  glob.matches_wildcard(part.replace(`\`, `\\`).replace("?", `\?`), name)
}

fn leads_to_a_folder(route: Str) -> Bool {
  found = look_up(route, follow: true) catch e {
    // A link that loops is broken, like one whose target is missing.
    if e.reason is :invalid and look_up(route, follow: false)?.kind == :link { return false }
    fail e
  }

  found?.kind == :folder
}

fn look_up(route: Str, follow: Bool) -> Metadata? { file_details.metadata(path_of(route), follow) }

fn path_of(route: Str) -> Path { named.path_of(system.raw_name_bytes(route)) }
