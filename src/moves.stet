// Finds what was renamed or moved during the walk. Each folder is looked up again, and only those
// that have changed are listed again.
part of projects

// A folder that keeps moving may slip past one listing. So the changed folders are listed this many
// times. Once that has come to this many entries, only those that have never been seen whole are.
const max_listings = 20
const max_relisted = 10_000

// `routes` has the path that each outermost project folder was named by, since its real path may
// not lead there. The walk began at `began`.
fn Projects.find_moves(
  edit self,
  routes: Map<Size, List<u8>>,
  began: Moment,
  watched: Set<FileId>,
  skips: Skips,
) {
  // Only these can be in a folder that the walk missed, or in one that it skipped.
  found = Set.of(@tree.nodes.map(node => node.file).filter(file => watched.has(file)))
  sought = watched.difference(found).union(@partly_found())

  // If there's none, only what has a watch on or beneath it matters.
  var matters = @tree.nodes.map(node => not sought.is_empty() or watched.has(node.file))
  for at, node in reverse @tree.nodes {
    if matters[at] and node.parent is some(folder) { matters[folder] = true }
  }

  var review = @review(matters, routes, began)
  for at, node in @tree.nodes {
    if review.left_with[at] is some(outermost) and watched.has(node.file) {
      _ = @moved.get_or_insert_by(node.file, () => shown(@tree.path(outermost)))
    }
  }

  if sought.is_empty() { return }

  for at in @skipped {
    if review.left_with[at] is some(outermost) { review.moved_skip = @tree.path(outermost) }
  }

  restless = @search(edit review, sought, skips)

  // There's no telling what's in these.
  if review.moved_skip is some(path) {
    for file in sought { _ = @moved.get_or_insert(file, shown(path)) }
  } else if @moved.is_empty() and restless is some(at) {
    subject = "a folder in {shown(@tree.path(at))}"
    for file in sought { @moved[file] = subject }
  }

  // What can't be read may have been met several times.
  @inspector.drop_repeated_warnings()
}

// `left_with` has, for each node that's no longer at its path, the outermost node that took it
// along. `changed` has a path to each folder that may have other entries now, and `stayed` has each
// such folder with each of its nodes' files that it still has.
data Review {
  left_with: List<Size?> = [],
  changed: Map<Size, List<u8>> = Map(),
  stayed: Set<(Size, FileId)> = Set(),
  moved_skip: RealPath? = none,
  entries_listed: Int = 0,
}

fn Projects.review(
  edit self,
  matters: [Bool],
  routes: Map<Size, List<u8>>,
  began: Moment,
) -> Review {
  skipped = Set.of(@skipped)
  var review = Review {}, cursor = Cursor()

  // The nodes are in the walk's order, so a node's path is a part of the one before, and a name.
  var path = List<u8>(), ends = List<Size>()
  for at in 0..@tree.nodes.size {
    Node { parent, file, is_folder, .. } = @tree.nodes[at]
    if parent is some(folder) {
      path.truncate(ends[folder])
      path.push('/')
      path.extend(@tree.nodes[at].name)
    } else {
      path = concat([routes[at], "/."])
    }

    ends.push(path.size)
    review.left_with.push(if parent is some(folder) { review.left_with[folder] } else { none })
    if not matters[at] or review.left_with[at] is not none { continue }
    is_in_a_changed_folder = parent is some(folder) and review.changed.has(folder)
    if not is_folder and not is_in_a_changed_folder { continue }

    now = @look_again(edit cursor, at, path) catch e {
      @inspector.warn(@tree.path(at), e.reason)
      continue
    }

    metadata = now else {
      review.left_with[at] = at
      continue
    }

    if is_in_a_changed_folder and parent is some(folder) { review.stayed.add((folder, file)) }
    may_differ = metadata.changed != @change_times[at] or is_recent(metadata.changed, began)
    if is_folder and may_differ and not skipped.has(at) { review.changed[at] = path }
  }

  review
}

// Returns none unless `path` still leads to the node's file, and a project folder has its real
// path.
fn Projects.look_again(edit self, edit cursor: Cursor, at: Size, path: [u8]) -> Metadata? {
  metadata = try cursor.look_up(path)
  if @inspector.identify(metadata, path) != @tree.nodes[at].file { return none }
  is_top = @tree.nodes[at].parent is none
  if is_top and find_real_path(as_path(path)) != @tree.nodes[at].name { return none }
  metadata
}

// Whether a change after `began` could have left a folder with this same time, since a disk's clock
// moves in steps. One that keeps only seconds may take two at once.
fn is_recent(time: FileTime, began: Moment) -> Bool {
  step = if time.subsecond_nanos == 0 { 2s } else { 0s }
  time >= FileTime.of(began - step - 20ms)
}

// Lists the changed folders again. Returns one that was never seen whole, if there is one.
fn Projects.search(edit self, edit review: Review, sought: Set<FileId>, skips: Skips) -> Size? {
  changed = copy review.changed
  var restless = Set.of(changed.keys())
  for _ in 0..max_listings {
    for at, path in changed {
      if review.entries_listed >= max_relisted and not restless.has(at) { continue }
      is_whole = @list_again(edit review, at, path, sought, skips) catch e {
        Node { parent, file, .. } = @tree.nodes[at]
        if not gone.has(e.reason) {
          @inspector.warn(@tree.path(at), e.reason)
        } else if parent is some(above) and review.stayed.swap_remove((above, file)) {
          // It hasn't stayed after all, so it has to be found in the folder above.
          restless.add(above)
        }

        true
      }

      if is_whole { _ = restless.swap_remove(at) }
    }

    if not @moved.is_empty() { break }
  }

  restless.keys().first()
}

// Looks for the `sought` files and the skipped folders among all that's new in a folder. Returns
// false if a folder in it got away between being listed and being looked at.
fn Projects.list_again(
  edit self,
  edit review: Review,
  at: Size,
  path: [u8],
  sought: Set<FileId>,
  skips: Skips,
) -> Bool {
  (top, began) = (@tree.path(at), Clock.now())
  folder = open_folder(path)
  at_first = count_subfolders(folder)
  var subfolders = 0
  file_trees.walk_in(folder, entry => {
    if entry.depth == 1 and entry.event is :leaving(..) { subfolders += 1 }
    if entry.depth == 1 and entry.event is :failed(reason) and not gone.has(reason) {
      subfolders += 1
    }

    if entry.event is :found(_) { review.entries_listed += 1 }
    found = @inspector.inspect(entry, top, expected: gone) else return :skip
    file = found.file
    if entry.depth == 1 and review.stayed.has((at, file)) {
      if found.is_folder { subfolders += 1 }
      return :skip
    }

    arrival = joined(top, entry.relative_path.cut('/').0)
    if sought.has(file) { _ = @moved.get_or_insert(file, shown(arrival)) }
    if found.is_skipped(skips) {
      if review.moved_skip is none { review.moved_skip = arrival }
      return :skip
    }

    :enter
  })

  subfolders >= min(at_first, count_subfolders(folder))
    or not is_recent(file_details.metadata_of(folder).changed, began)
}

// On most file systems, a folder has two links, and one more for each folder in it. This asks
// twice, since ext4 has one too few for an instant during a rename.
fn count_subfolders(folder: io.Folder) -> Int {
  max(file_details.metadata_of(folder).links, file_details.metadata_of(folder).links) - 2
}

// What's changing may well be removed or replaced as it's listed.
const gone: List<system.FsError> = [:missing, :not_folder, :link, :busy]
