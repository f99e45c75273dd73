// Finds what was renamed or moved during the walk. Each folder is looked up again, and only those
// that have changed are listed again.
import file_details
import file_trees
import io
import system { FileTime }
import unix { Metadata }
import ./identity { FileId }
import ./inspector { Inspector }
import ./long_paths { Cursor, open_folder }
import ./processes { Watch }
import ./quoting { shown }
import ./real_paths { RealPath, as_path, bytes_of, find_real_path, joined }
import ./skips { Skips }
import ./walk { Walk }
import ./tree

// Has, for each watched file that may have moved, what did.
pub type Moves { moved: Map<FileId, Text> = Map() }

// Returns a warning for each thing that was moved with any of these watches on or beneath it. A
// watch that has ended may have lost its inode number to another file, so it mustn't be among them.
pub fn Moves.warnings(self, watches: [Watch]) -> List<Text> {
  var subjects = Set<Text>()
  for watch in watches {
    if not watch.is_new and @moved.get(watch.file) is some(subject) { subjects.add(subject) }
  }

  subjects.keys().map(
    subject => "{subject} was renamed or moved during the walk, so the report may be wrong: run again"
  )
}

pub fn Moves.find(
  walked: Walk,
  watched: Set<FileId>,
  skips: Skips,
  edit inspector: Inspector,
) -> Moves {
  var moves = Moves {}
  moves.find_moves(walked, edit inspector, watched, skips)
  moves
}

// A folder that keeps moving may slip past one listing. So the changed folders are listed this many
// times. Once that has come to this many entries, only those that have never been seen whole are.
const max_listings = 20
const max_relisted = 10_000

fn Moves.find_moves(
  edit self,
  walked: Walk,
  edit inspector: Inspector,
  watched: Set<FileId>,
  skips: Skips,
) {
  // Only these can be in a folder that the walk missed, or in one that it skipped.
  found = Set.of(walked.tree.nodes.map(node => node.file).filter(file => watched.has(file)))
  sought = watched.difference(found).union(walked.partly_found)

  // If there's none, only what has a watch on or beneath it matters.
  var matters = walked.tree.nodes.map(node => not sought.is_empty() or watched.has(node.file))
  for at, node in reverse walked.tree.nodes {
    if matters[at] and node.parent is some(folder) { matters[folder] = true }
  }

  var review = @review(walked, edit inspector, matters)
  for at, node in walked.tree.nodes {
    if review.left_with[at] is some(outermost) and watched.has(node.file) {
      _ = @moved.get_or_insert_by(node.file, () => shown(walked.tree.path(outermost)))
    }
  }

  if sought.is_empty() { return }

  for at in walked.skipped() {
    if review.left_with[at] is some(outermost) { review.moved_skip = walked.tree.path(outermost) }
  }

  restless = @search(walked, edit inspector, edit review, sought, skips)

  // There's no telling what's in these.
  if review.moved_skip is some(path) {
    for file in sought { _ = @moved.get_or_insert(file, shown(path)) }
  } else if @moved.is_empty() and restless is some(at) {
    subject = "a folder in {shown(walked.tree.path(at))}"
    for file in sought { @moved[file] = subject }
  }

  // What can't be read may have been met several times.
  inspector.drop_repeated_warnings()
}

// `left_with` has, for each node that's no longer at its path, the outermost node that took it
// along. `changed` has a path to each folder that may have other entries now, and `stayed` has each
// such folder with each of its nodes' files that it still has.
data Review {
  left_with: List<Size?> = [],
  changed: Map<Size, List<u8>> = Map(),
  stayed: Set<(Size, FileId)> = Set(),
  moved_skip: RealPath? = none,
  entries_listed: Int = 0,
}

fn Moves.review(edit self, walked: Walk, edit inspector: Inspector, matters: [Bool]) -> Review {
  skipped = Set.of(walked.skipped())
  var review = Review {}, cursor = Cursor()

  // The nodes are in the walk's order, so a node's path is a part of the one before, and a name.
  var path = List<u8>(), ends = List<Size>()
  for at in 0..walked.tree.nodes.size {
    tree.Node { parent, file, is_folder, .. } = walked.tree.nodes[at]
    if parent is some(folder) {
      path.truncate(ends[folder])
      path.push('/')
      path.extend(walked.tree.nodes[at].name)
    } else {
      path = concat([bytes_of(walked.typed_paths[at]), "/."])
    }

    ends.push(path.size)
    review.left_with.push(if parent is some(folder) { review.left_with[folder] } else { none })
    if not matters[at] or review.left_with[at] is not none { continue }
    is_in_a_changed_folder = parent is some(folder) and review.changed.has(folder)
    if not is_folder and not is_in_a_changed_folder { continue }

    now = @look_again(walked, edit inspector, edit cursor, at, path) catch e {
      inspector.warn(walked.tree.path(at), e.reason)
      continue
    }

    metadata = now else {
      review.left_with[at] = at
      continue
    }

    if is_in_a_changed_folder and parent is some(folder) { review.stayed.add((folder, file)) }
    may_differ =
      metadata.changed != walked.change_times[at] or is_recent(metadata.changed, walked.began)
    if is_folder and may_differ and not skipped.has(at) { review.changed[at] = path }
  }

  review
}

// Returns none unless `path` still leads to the node's file, and a project folder has its real
// path.
fn Moves.look_again(
  edit self,
  walked: Walk,
  edit inspector: Inspector,
  edit cursor: Cursor,
  at: Size,
  path: [u8],
) -> Metadata? {
  metadata = try cursor.look_up(path)
  if inspector.identify(metadata, path) != walked.tree.nodes[at].file { return none }
  is_top = walked.tree.nodes[at].parent is none
  if is_top and find_real_path(as_path(path)) != walked.tree.nodes[at].name { return none }
  metadata
}

// Whether a change after `began` could have left a folder with this same time, since a disk's clock
// moves in steps. One that keeps only seconds may take two at once.
fn is_recent(time: FileTime, began: Moment) -> Bool {
  step = if time.subsecond_nanos == 0 { 2s } else { 0s }
  time >= FileTime.of(began - step - 20ms)
}

// Lists the changed folders again. Returns one that was never seen whole, if there is one.
fn Moves.search(
  edit self,
  walked: Walk,
  edit inspector: Inspector,
  edit review: Review,
  sought: Set<FileId>,
  skips: Skips,
) -> Size? {
  changed = copy review.changed
  var restless = Set.of(changed.keys())
  for _ in 0..max_listings {
    for at, path in changed {
      if review.entries_listed >= max_relisted and not restless.has(at) { continue }
      is_whole = @list_again(walked, edit inspector, edit review, at, path, sought, skips) catch e {
        tree.Node { parent, file, .. } = walked.tree.nodes[at]
        if not gone.has(e.reason) {
          inspector.warn(walked.tree.path(at), e.reason)
        } else if parent is some(above) and review.stayed.swap_remove((above, file)) {
          // It hasn't stayed after all, so it has to be found in the folder above.
          restless.add(above)
        }

        true
      }

      if is_whole { _ = restless.swap_remove(at) }
    }

    if not @moved.is_empty() { break }
  }

  restless.keys().first()
}

// Looks for the `sought` files and the skipped folders among all that's new in a folder. Returns
// false if a folder in it got away between being listed and being looked at.
fn Moves.list_again(
  edit self,
  walked: Walk,
  edit inspector: Inspector,
  edit review: Review,
  at: Size,
  path: [u8],
  sought: Set<FileId>,
  skips: Skips,
) -> Bool {
  (top, began) = (walked.tree.path(at), Clock.now())
  folder = open_folder(path)
  at_first = count_subfolders(folder)
  var subfolders = 0
  file_trees.walk_in(folder, entry => {
    if entry.depth == 1 and entry.event is :leaving(..) { subfolders += 1 }
    if entry.depth == 1 and entry.event is :failed(reason) and not gone.has(reason) {
      subfolders += 1
    }

    if entry.event is :found(_) { review.entries_listed += 1 }
    found = inspector.inspect(entry, top, expected: gone) else return :skip
    file = found.file
    if entry.depth == 1 and review.stayed.has((at, file)) {
      if found.is_folder { subfolders += 1 }
      return :skip
    }

    arrival = joined(top, entry.relative_path.cut('/').0)
    if sought.has(file) { _ = @moved.get_or_insert(file, shown(arrival)) }
    if found.is_skipped(skips) {
      if review.moved_skip is none { review.moved_skip = arrival }
      return :skip
    }

    :enter
  })

  subfolders >= min(at_first, count_subfolders(folder))
    or not is_recent(file_details.metadata_of(folder).changed, began)
}

// On most file systems, a folder has two links, and one more for each folder in it. This asks
// twice, since ext4 has one too few for an instant during a rename.
fn count_subfolders(folder: io.Folder) -> Int {
  max(file_details.metadata_of(folder).links, file_details.metadata_of(folder).links) - 2
}

// What's changing may well be removed or replaced as it's listed.
const gone: List<system.FsError> = [:missing, :not_folder, :link, :busy]
