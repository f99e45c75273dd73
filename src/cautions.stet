// A target that's missed with --skip might be met without it, and then the user is cautioned.
import ./census { Placed }
import ./plan
import ./projects { Projects }

// What the skipped folders may be hiding.
pub type Caution = unresolved_watches | unfound_names

// `excess` is how many watches too many the exclusions leave.
pub fn Caution.of(found: Projects, placed: [Placed], excess: Int) -> Caution? {
  if excess <= 0 or found.skipped.is_empty() { return none }
  if placed.any(watch => watch.node is none) { return :unresolved_watches }
  if count_maybe_savable(found, placed) >= excess { :unfound_names } else { none }
}

// Counts the watches that can't be saved under their file's name, but might be under a name that
// was skipped.
fn count_maybe_savable(found: Projects, placed: [Placed]) -> Int {
  nodes = found.tree.nodes
  if found.skipped.all(at => nodes[at].is_essential) { return 0 }
  is_kept = plan.find_kept(found.tree)
  placed.count(watch => {
    found.partly_found.has(watch.file)
      and watch.node is some(at)
      and not nodes[at].is_essential
      and nodes[at].parent is some(folder)
      and is_kept[folder]
  })
}
