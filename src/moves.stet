// Finds what was renamed or moved during the walk, with a watch on it or beneath it.
//
// What the walk found has moved if it's no longer at its path. A watched file that the walk didn't
// find may have moved from ahead of the walk to behind it, so the folders that have changed are
// listed again to look for it.
import file_details
import file_trees
import io
import system { FsError }
import ./changes { Changes, is_recent }
import ./identity { FileId }
import ./inspector { Entry, Inspector }
import ./long_paths { open_folder }
import ./processes { Watch }
import ./quoting { shown }
import ./real_paths { RealPath, joined }
import ./skips { Skips }
import ./tree { Tree }
import ./walk { Walk }

type Move =
  | of(RealPath)      // what had this path, or has it now
  | within(RealPath)  // some folder in this one, which was renamed too quickly to be looked into

fn Move.warning(self) -> Text {
  subject = match self {
    :of(path) => shown(path)
    :within(folder) => "a folder in {shown(folder)}"
  }

  "{subject} was renamed or moved during the walk, so the report may be wrong: run again"
}

// `by_file` has the move that may have taken each watched file along.
pub type Moves { by_file: Map<FileId, Move> = Map() }

// Returns a warning for each thing that was moved with any of these watches on or beneath it. A
// watch that has ended may have lost its inode number to another file, so it mustn't be among them.
pub fn Moves.warnings(self, watches: [Watch]) -> List<Text> {
  var moves = Set<Move>()
  for watch in watches {
    if not watch.is_new and @by_file.get(watch.file) is some(move) { moves.add(move) }
  }

  moves.keys().map(move => move.warning())
}

// `missing` has the files that may have a name which the walk didn't find.
pub fn Moves.find(
  walked: Walk,
  watched: Set<FileId>,
  missing: Set<FileId>,
  skips: Skips,
  edit inspector: Inspector,
) -> Moves {
  tree = walked.tree

  // A missing file may have come to any folder.
  should_check = if missing.is_empty() {
    find_watched(tree, watched)
  } else {
    List.filled(tree.nodes.size, true)
  }

  changes = Changes.since(walked, should_check, edit inspector)

  var moves = Moves {}
  for at, node in tree.nodes {
    if changes.left_with[at] is some(outermost) and watched.has(node.file) {
      _ = moves.by_file.get_or_insert_by(node.file, () => Move.of(tree.path(outermost)))
    }
  }

  if missing.is_empty() { return moves }
  moved_skip = walked.skipped().filter_map(at => changes.left_with[at]).last()
  var relisting = Relisting {
    tree,
    missing,
    skips,
    moves,
    stayed: changes.stayed,
    moved_skip: moved_skip.map(at => tree.path(at)),
    incomplete: Set.of(changes.folders.keys()),
  }

  relisting.list_repeatedly(changes.folders, edit inspector)
  relisting.finish()
}

// Flags each node that has a watch on it or beneath it.
fn find_watched(tree: Tree, watched: Set<FileId>) -> List<Bool> {
  var is_watched = tree.nodes.map(node => watched.has(node.file))
  for at, node in reverse tree.nodes {
    if is_watched[at] and node.parent is some(folder) { is_watched[folder] = true }
  }

  is_watched
}

// A search of the changed folders for the `missing` files and the skipped folders.
type Relisting {
  tree: read Tree,
  missing: read Set<FileId>,
  skips: read Skips,
  moves: Moves,
  stayed: Set<(Size, FileId)>,  // what needn't be looked into, as in Changes
  moved_skip: RealPath?,        // something that was moved with a skipped folder in it, or is one
  incomplete: Set<Size>,        // the folders that no listing has yet shown all the subfolders of
  entries_listed: Int = 0,
}

// A folder that's moved back and forth can be absent from any one listing. So the changed folders
// are all listed again and again, for up to this many rounds, until some move is found.
const max_rounds = 20

// That would be slow for large folders. So once this many entries have been listed in all, a folder
// is only listed again if it hasn't yet had a complete listing.
const entry_budget = 10_000

// What's changing may well be removed or replaced as it's listed, and then fails in these ways.
const gone: List<FsError> = [:missing, :not_folder, :link, :busy]

fn Relisting.list_repeatedly(edit self, folders: Map<Size, List<u8>>, edit inspector: Inspector) {
  for _ in 0..max_rounds {
    for at, path in folders {
      if @entries_listed >= entry_budget and not @incomplete.has(at) { continue }
      is_settled = @list(at, path, edit inspector) catch e {
        if gone.has(e.reason) { @notice_gone(at) } else { inspector.warn(@tree.path(at), e.reason) }
        true
      }

      if is_settled { _ = @incomplete.swap_remove(at) }
    }

    if not @moves.by_file.is_empty() { break }
  }
}

// The folder hasn't stayed after all, so it has to be looked for in the one above.
fn Relisting.notice_gone(edit self, at: Size) {
  node = @tree.nodes[at]
  if node.parent is some(above) and @stayed.swap_remove((above, node.file)) {
    @incomplete.add(above)
  }
}

// Walks all that's new in a folder. Returns whether the listing was complete, which it isn't if a
// subfolder got away between being listed and being looked at.
fn Relisting.list(edit self, at: Size, path: [u8], edit inspector: Inspector) -> Bool {
  (top, began) = (@tree.path(at), Clock.now())
  folder = open_folder(path)
  subfolders_at_first = count_subfolders(folder)

  // A subfolder is accounted for if it was walked to its end, was warned of, or has stayed.
  var accounted_for = 0
  file_trees.walk_in(folder, step => {
    is_direct = step.depth == 1
    match step.event {
      :found(_) => @entries_listed += 1
      :leaving(..) => if is_direct { accounted_for += 1 }
      :failed(reason) => if is_direct and not gone.has(reason) { accounted_for += 1 }
    }

    entry = inspector.inspect(step, top, expected: gone) else return :skip
    if is_direct and @stayed.has((at, entry.file)) {
      if entry.is_folder { accounted_for += 1 }
      return :skip
    }

    @notice_new(entry)
  })

  accounted_for >= min(subfolders_at_first, count_subfolders(folder))
    or not is_recent(file_details.metadata_of(folder).changed, began)
}

// Returns whether to walk into the entry.
fn Relisting.notice_new(edit self, entry: Entry) -> file_trees.WalkAction {
  // This is what has come into the changed folder, and is the entry or holds it.
  arrival = joined(entry.top, entry.below.cut('/').0)
  if @missing.has(entry.file) { _ = @moves.by_file.get_or_insert(entry.file, :of(arrival)) }
  if not entry.is_skipped(@skips) { return :enter }
  if @moved_skip is none { @moved_skip = arrival }
  :skip
}

// There's no telling what's in a skipped folder that moved, or in a folder that kept getting away,
// so any missing file may be there.
fn Relisting.finish(take self) -> Moves {
  if @moved_skip is some(path) {
    for file in @missing { _ = @moves.by_file.get_or_insert(file, :of(path)) }
  } else if @moves.by_file.is_empty() and @incomplete.keys().first() is some(at) {
    move = Move.within(@tree.path(at))
    for file in @missing { @moves.by_file[file] = move }
  }

  @moves
}

// On most file systems, a folder has two links, and one more for each folder in it. This asks
// twice, since ext4 has one too few for an instant during a rename.
fn count_subfolders(folder: io.Folder) -> Int {
  max(file_details.metadata_of(folder).links, file_details.metadata_of(folder).links) - 2
}
