// Why the lines that are picked are safe, and save what they say.
part of patterns

spec fn is_obstacle(tree: Tree, at: Size) -> Bool {
  tree.nodes.get(at) is some(node)
    and node.parent is not none
    and (node.is_named_link or (node.is_folder and not may_exclude(tree, at)))
}

// No folder is matched by two of the lines.
spec fn are_distinct(tree: Tree, lines: [Exclusion]) -> Bool {
  every i, one in lines {
    every j, other in lines {
      if i != j {
        one.folder != other.folder
          and if one.is_pattern or other.is_pattern {
            pattern_for(tree, one.folder) != pattern_for(tree, other.folder)
          }
      }
    }
  }
}

spec fn saves_all_it_may(tree: Tree, placed: [Placed], lines: [Exclusion]) -> Bool {
  every watch in placed {
    every folder in 0..tree.nodes.size {
      if may_exclude(tree, folder) and is_beneath(tree, watch, folder) {
        is_saved(tree, lines, watch)
      }
    }
  }
}

spec fn name_the_lines(tree: Tree, lines: [Exclusion], line_of: [Size?]) -> Bool {
  line_of.size == tree.nodes.size and every at, found in line_of {
    every position, line in lines { (found == position) == matches(tree, line, at) }
  }
}

spec fn is_under(tree: Tree, line_of: [Size?], line: Int, node: Size?) -> Bool {
  node is some(at) and any folder, found in line_of {
    found is some(position) and position == line and tree.covers(folder, at)
  }
}

spec fn are_rising_below(positions: [Size], end: Int) -> Bool {
  every i, earlier in positions {
    earlier < end and every j, later in positions {
      if i < j { earlier < later }
    }
  }
}

spec fn list_the_watches(
  tree: Tree,
  placed: [Placed],
  lines: [Exclusion],
  watches: [List<Size>],
) -> Bool {
  watches.size == lines.size and every at, list in watches {
    are_rising_below(list, placed.size)
      and every position, watch in placed { list.has(position) == saves(tree, lines[at], watch) }
  }
}

proof fn count_by_position<T: Exact>(
  items: [T],
  positions: [Size],
  at_passes: fn(Size) -> Bool,
  passes: fn(T) -> Bool,
) {
  require are_rising_below(positions, items.size)
  require every at, item in items { passes(item) == (positions.has(at) and at_passes(at)) }
  decreases items.size
  claim positions.count(at_passes) == items.count(passes)

  if items.size == 0 { return }
  rest = items[..items.size - 1]
  if positions.last() is some(last) and last == rest.size {
    count_by_position(rest, positions[..positions.size - 1], at_passes, passes)
  } else {
    count_by_position(rest, positions, at_passes, passes)
  }
}

// Whether `chosen` has the line of each pick, and each pick adds what it says.
spec fn are_picked(
  lines: [Exclusion],
  watches: [List<Size>],
  picks: [Pick],
  chosen: [Exclusion],
) -> Bool {
  watches.size == lines.size and chosen.size == picks.size and every at, pick in picks {
    lines.get(pick.set) is some(line)
      and chosen[at].folder == line.folder
      and chosen[at].is_pattern == line.is_pattern
      and chosen[at].saving == pick.adds
      and pick.adds > 0
      and pick.adds == would_add(watches, picks[..at], pick.set)
  }
}

proof fn picks_stay_apart(
  tree: Tree,
  doubts: Doubts,
  lines: [Exclusion],
  watches: [List<Size>],
  picks: [Pick],
  chosen: [Exclusion],
) {
  require are_picked(lines, watches, picks, chosen), are_distinct(tree, lines)
  require every line in lines {
    is_safe(tree, doubts, line) and is_outermost(tree, line.folder)
  }

  claim every line in chosen { is_safe(tree, doubts, line) }
  claim none_lies_in_the_others(tree, chosen)

  // A line that was picked twice would add nothing.
  prove every j, later in picks {
    every earlier in picks[..j] { earlier.set != later.set }
  }
}

proof fn picked_means_saved(
  tree: Tree,
  placed: [Placed],
  lines: [Exclusion],
  watches: [List<Size>],
  picks: [Pick],
  chosen: [Exclusion],
  count: Int,
) {
  require list_the_watches(tree, placed, lines, watches), are_picked(lines, watches, picks, chosen)
  require 0 <= count <= picks.size
  claim every position, watch in placed {
    is_picked(watches, picks[..count], position) == is_saved(tree, chosen[..count], watch)
  }
}

proof fn picks_save_what_they_add(
  tree: Tree,
  placed: [Placed],
  lines: [Exclusion],
  watches: [List<Size>],
  picks: [Pick],
  chosen: [Exclusion],
) {
  require list_the_watches(tree, placed, lines, watches), are_picked(lines, watches, picks, chosen)
  claim savings_are_true(tree, placed, chosen)

  prove every at, line in chosen {
    line.saving
      == placed.count(watch => saves(tree, line, watch) and not is_saved(tree, chosen[..at], watch))
  } by {
    (earlier, above) = (picks[..at], chosen[..at])
    count_by_position(
      placed,
      watches[picks[at].set],
      position => not is_picked(watches, earlier, position),
      watch => saves(tree, line, watch) and not is_saved(tree, above, watch),
    )
  }
}

proof fn picks_save_all(
  tree: Tree,
  placed: [Placed],
  lines: [Exclusion],
  watches: [List<Size>],
  picks: [Pick],
  chosen: [Exclusion],
) {
  require list_the_watches(tree, placed, lines, watches), are_picked(lines, watches, picks, chosen)
  require saves_all_it_may(tree, placed, lines)
  require every set in 0..watches.size { would_add(watches, picks, set) == 0 }
  claim saves_all_it_may(tree, placed, chosen)

  picked_means_saved(tree, placed, lines, watches, picks, chosen, picks.size)
}

proof fn savings_add_up(tree: Tree, placed: [Placed], lines: [Exclusion]) {
  require savings_are_true(tree, placed, lines)
  decreases lines.size
  claim lines.sum(line => line.saving) == placed.count(watch => is_saved(tree, lines, watch))

  last = lines.last() else return
  rest = lines[..lines.size - 1]
  savings_add_up(tree, placed, rest)
  count_of_parts(
    placed,
    watch => is_saved(tree, lines, watch),
    watch => is_saved(tree, rest, watch),
    watch => saves(tree, last, watch) and not is_saved(tree, rest, watch),
  )
}

proof fn count_of_parts<T: Exact>(
  items: [T],
  whole: fn(T) -> Bool,
  one: fn(T) -> Bool,
  other: fn(T) -> Bool,
) {
  require every item in items {
    whole(item) == (one(item) or other(item)) and not (one(item) and other(item))
  }

  claim items.count(whole) == items.count(one) + items.count(other)
}

// Folders that don't nest keep the rules for lines.
proof fn as_lines(tree: Tree, doubts: Doubts, placed: [Placed], folders: [Exclusion]) {
  require are_apart(tree, folders)
  require every each in folders {
    not each.is_pattern
      and may_exclude(tree, each.folder)
      and each.saving > 0
      and each.saving == placed.count(watch => is_beneath(tree, watch, each.folder))
  }

  claim every line in folders { is_safe(tree, doubts, line) }
  claim none_lies_in_the_others(tree, folders) and savings_are_true(tree, placed, folders)
  claim every watch in placed {
    is_saved(tree, folders, watch) == is_excluded(tree, watch, folders)
  }

  prove every line in folders {
    every watch in placed {
      saves(tree, line, watch) == is_beneath(tree, watch, line.folder)
    }
  }

  prove every i, one in folders {
    every j, other in folders {
      every watch in placed {
        i == j or not (saves(tree, one, watch) and saves(tree, other, watch))
      }
    }
  } by {
    if watch.node is some(at) { overlap_means_nesting(tree, one.folder, other.folder, at) }
  }
}

proof fn saves_no_more(
  tree: Tree,
  doubts: Doubts,
  placed: [Placed],
  some_lines: [Exclusion],
  all: [Exclusion],
) {
  require saves_all_it_may(tree, placed, all),
    every line in some_lines { is_safe(tree, doubts, line) }
  claim placed.count(watch => is_saved(tree, some_lines, watch))
    <= placed.count(watch => is_saved(tree, all, watch))
}
