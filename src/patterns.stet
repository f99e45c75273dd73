// Proposes patterns such as app/**/dist/**, each in place of the folders that have its name.
part proofs/patterns

import ./census { Placed }
import ./greedy { Pick, is_picked, would_add }
import ./plan {
  Exclusion, Plan, are_apart, covers_all_that_help, is_beneath, is_excluded, is_outermost,
  may_exclude,
}
import ./tree { Tree, essential_all_the_way_down, overlap_means_nesting }

// It stands for every folder with this name, at any depth in this outermost project folder.
pub data Pattern { project: Size, name: List<u8> }

pub fn Pattern.of(tree: Tree, at: Size) -> Pattern {
  require at < tree.nodes.size
  claim result == pattern_for(tree, at)

  Pattern { project: tree.project_of(at), name: tree.nodes[at].name }
}

// The patterns that the tree can't vouch for, since it may lack a path that they mustn't match.
// That goes for all the patterns of each of `projects`. Each of `patterns` comes with that path, if
// it goes through a link to something that the walk found.
pub data Doubts { projects: Set<Size> = Set(), patterns: Map<Pattern, List<u8>?> = Map() }

// A pattern keeps the first path that it's given.
pub fn Doubts.add(edit self, take pattern: Pattern, take path: List<u8>? = none) {
  edit known = @patterns.get_or_insert(pattern, none)
  if known is none { known = path }
}

spec fn pattern_for(tree: Tree, at: Size) -> Pattern {
  Pattern {
    project: tree.top_of(at),
    name: if tree.nodes.get(at) is some(node) { node.name } else { [] },
  }
}

// Whether the node is somewhere in the same project as `folder`, and has the same name.
spec fn is_namesake(tree: Tree, folder: Size, at: Size) -> Bool {
  tree.nodes.get(at)?.parent is not none and pattern_for(tree, at) == pattern_for(tree, folder)
}

spec fn matches(tree: Tree, line: Exclusion, at: Size) -> Bool {
  tree.nodes.get(at) is some(node)
    and if line.is_pattern {
      node.is_folder and is_namesake(tree, line.folder, at)
    } else {
      at == line.folder
    }
}

spec fn saves(tree: Tree, line: Exclusion, watch: Placed) -> Bool {
  any at, _ in tree.nodes { matches(tree, line, at) and is_beneath(tree, watch, at) }
}

spec fn is_saved(tree: Tree, lines: [Exclusion], watch: Placed) -> Bool {
  any line in lines { saves(tree, line, watch) }
}

// All that it matches may be excluded. If it's a pattern, it isn't in doubt, and no link that
// something was named through has its name.
spec fn is_safe(tree: Tree, doubts: Doubts, line: Exclusion) -> Bool {
  may_exclude(tree, line.folder)
    and (every at, _ in tree.nodes {
      if matches(tree, line, at) { may_exclude(tree, at) }
    })
    and if line.is_pattern {
      not doubts.projects.has(tree.top_of(line.folder))
        and not doubts.patterns.has(pattern_for(tree, line.folder))
        and every at, node in tree.nodes {
          if node.is_named_link { not is_namesake(tree, line.folder, at) }
        }
    }
}

// Each line matches a folder that lies in nothing that another line matches.
spec fn none_lies_in_the_others(tree: Tree, lines: [Exclusion]) -> Bool {
  every i, line in lines {
    matches(tree, line, line.folder) and every j, other in lines {
      every at, _ in tree.nodes {
        if i != j and matches(tree, other, at) { not tree.covers(at, line.folder) }
      }
    }
  }
}

// Each line saves something, and its saving is what it adds to those above it.
spec fn savings_are_true(tree: Tree, placed: [Placed], lines: [Exclusion]) -> Bool {
  every at, line in lines {
    line.saving > 0
      and line.saving == placed.count(
        watch => saves(tree, line, watch) and not is_saved(tree, lines[..at], watch)
      )
  }
}

// Takes the line that saves the most each time, which may not give the shortest list. If the plan
// without patterns is shorter, it returns that.
pub fn propose(tree: Tree, doubts: Doubts, placed: [Placed], target: Int) -> Plan {
  claim every line in result.exclusions { is_safe(tree, doubts, line) }
  claim none_lies_in_the_others(tree, result.exclusions)

  // The savings add up to the watches beneath what the lines match, each counted once.
  claim savings_are_true(tree, placed, result.exclusions)
  claim result.exclusions.sum(line => line.saving)
    == placed.count(watch => is_saved(tree, result.exclusions, watch))
  claim result.remaining == placed.size - result.exclusions.sum(line => line.saving)

  // It stops as soon as the target is met.
  claim if result.exclusions.last() is some(last) { result.remaining + last.saving > target }

  // It's never longer than the plan without patterns, and meets the target just when that does.
  claim result.exclusions.size <= plan.propose(tree, placed, target).exclusions.size
  claim (result.remaining <= target) == (plan.propose(tree, placed, target).remaining <= target)

  plain = plan.propose(tree, placed, target)
  mixed = choose(tree, doubts, placed, target)
  proof as_lines(tree, doubts, placed, plain.exclusions)
  proof savings_add_up(tree, placed, plain.exclusions)
  proof savings_add_up(tree, placed, mixed.exclusions)
  prove if plain.remaining > target { mixed.remaining > target } by {
    saves_no_more(tree, doubts, placed, mixed.exclusions, plain.exclusions)
  }

  prove if mixed.remaining > target { plain.remaining > target } by {
    saves_no_more(tree, doubts, placed, plain.exclusions, mixed.exclusions)
  }

  if plain.exclusions.size < mixed.exclusions.size { plain } else { mixed }
}

// The harm that a pattern mustn't do, as a user would check it: no folder with its name, anywhere
// below its project folder, lies in an essential folder or covers one that was named.
pub proof fn patterns_spare_what_was_named(
  tree: Tree,
  doubts: Doubts,
  placed: [Placed],
  target: Int,
  line: Exclusion,
  project: Size,
  folder: Size,
) {
  require propose(tree, doubts, placed, target).exclusions.has(line), line.is_pattern
  require tree.covers(project, line.folder), tree.nodes[project].parent is none
  require tree.covers(project, folder), folder != project, tree.nodes[folder].is_folder
  require tree.nodes[folder].name == tree.nodes[line.folder].name
  claim every at, node in tree.nodes {
    (if node.is_essential { not tree.covers(at, folder) })
      and if node.is_essential or node.leads_to_project { not tree.covers(folder, at) }
  }

  overlap_means_nesting(tree, project, tree.top_of(folder), folder)
  overlap_means_nesting(tree, project, tree.top_of(line.folder), line.folder)
  prove matches(tree, line, folder)
  prove may_exclude(tree, folder)
  prove every at, node in tree.nodes {
    if node.is_essential { not tree.covers(at, folder) }
  } by {
    essential_all_the_way_down(tree, at, folder)
  }
}

fn choose(tree: Tree, doubts: Doubts, placed: [Placed], target: Int) -> Plan {
  claim every line in result.exclusions { is_safe(tree, doubts, line) }
  claim none_lies_in_the_others(tree, result.exclusions)
  claim savings_are_true(tree, placed, result.exclusions)
  claim result.remaining == placed.size - result.exclusions.sum(line => line.saving)
  claim if result.exclusions.last() is some(last) { result.remaining + last.saving > target }
  claim if result.remaining > target { saves_all_it_may(tree, placed, result.exclusions) }

  candidates = plan.candidates(tree, placed)
  lines = possible_lines(tree, doubts, candidates)
  watches = watches_by_line(tree, lines, placed)
  picks = greedy.cover(watches, placed.size, target)
  exclusions = picks.map(pick => Exclusion { ..lines[pick.set], saving: pick.adds })
  remaining = placed.size - picks.sum(pick => pick.adds)

  proof picks_stay_apart(tree, doubts, lines, watches, picks, exclusions)
  proof picks_save_what_they_add(tree, placed, lines, watches, picks, exclusions)
  prove if remaining > target { saves_all_it_may(tree, placed, exclusions) } by {
    picks_save_all(tree, placed, lines, watches, picks, exclusions)
  }

  Plan { exclusions, remaining }
}

// For each name that two of the plan's folders in one project share, returns the path of the first
// folder or link there that rules out its pattern, or else the one in `doubts`. They're in
// the plan's order. A name that isn't plain has none.
pub fn obstacles_for(proposed: Plan, tree: Tree, doubts: Doubts) -> List<List<u8>> {
  obstacles = first_obstacles(tree)
  count_namesakes(tree, proposed.exclusions).filter_map((pattern, count) => {
    if count < 2 or not is_plain(pattern.name) { return none }
    if obstacles.get(pattern) is some(at) { return tree.path(at) }
    copy try doubts.patterns.get(pattern)
  })
}

fn count_namesakes(tree: Tree, exclusions: [Exclusion]) -> Map<Pattern, Int> {
  var counts = Map<Pattern, Int>()
  for exclusion in exclusions { counts.increment(Pattern.of(tree, exclusion.folder)) }
  counts
}

// Returns the candidates in their order, with a pattern in place of the first of those that it
// stands for, and without the rest of those.
fn possible_lines(tree: Tree, doubts: Doubts, candidates: [Exclusion]) -> List<Exclusion> {
  proved require are_apart(tree, candidates)
  proved require every each in candidates {
    may_exclude(tree, each.folder) and is_outermost(tree, each.folder)
  }

  claim every line in result {
    is_safe(tree, doubts, line) and is_outermost(tree, line.folder)
  }

  claim are_distinct(tree, result)
  claim every each in candidates {
    any line in result { matches(tree, line, each.folder) }
  }

  allowed = allowed_patterns(tree, doubts, candidates)
  var lines = List<Exclusion>(), listed = Set<Pattern>()
  for done, candidate in candidates {
    invariant every line in lines {
      line.is_pattern == allowed.has(pattern_for(tree, line.folder))
        and (if line.is_pattern { listed.has(pattern_for(tree, line.folder)) })
        and any each in candidates[..done] { each.folder == line.folder }
    }

    invariant every pattern in listed {
      any line in lines {
        line.is_pattern and pattern_for(tree, line.folder) == pattern
      }
    }

    invariant every each in candidates[..done] {
      any line in lines { matches(tree, line, each.folder) }
    }

    pattern = Pattern.of(tree, candidate.folder)
    if listed.has(pattern) { continue }
    lines.push(Exclusion { ..candidate, is_pattern: allowed.has(pattern) })
    if allowed.has(pattern) { listed.add(pattern) }
  }

  lines
}

fn allowed_patterns(tree: Tree, doubts: Doubts, candidates: [Exclusion]) -> Set<Pattern> {
  claim every pattern in result {
    not doubts.projects.has(pattern.project)
      and not doubts.patterns.has(pattern)
      and every at, _ in tree.nodes {
        if is_obstacle(tree, at) { pattern_for(tree, at) != pattern }
      }
  }

  obstacles = first_obstacles(tree)
  namesakes = count_namesakes(tree, candidates)
  Set.of(namesakes.keys().filter(pattern => {
    namesakes[pattern] >= 2
      and is_plain(pattern.name)
      and not obstacles.has(pattern)
      and not doubts.projects.has(pattern.project)
      and not doubts.patterns.has(pattern)
  }))
}

// Whether every tool would read the name in a pattern as just that name.
fn is_plain(name: [u8]) -> Bool {
  name.all(byte => byte is 'a'..='z' | 'A'..='Z' | '0'..='9' | '.' | '_' | '-')
}

// Returns the folders and links that have to stay, in the walk's order.
pub fn find_staying(tree: Tree) -> List<Size> {
  claim every at in result { at < tree.nodes.size }
  claim every at, _ in tree.nodes {
    if is_obstacle(tree, at) { result.has(at) }
  }

  is_kept = plan.find_kept(tree)
  var staying = List<Size>()
  for at, node in tree.nodes {
    if node.is_named_link or (node.is_folder and is_kept[at]) { staying.push(at) }
  }

  staying
}

// Returns, for each pattern that would match a folder or a link that has to stay, the first one.
fn first_obstacles(tree: Tree) -> Map<Pattern, Size> {
  claim every at, _ in tree.nodes {
    if is_obstacle(tree, at) { result.has(pattern_for(tree, at)) }
  }

  var obstacles = Map<Pattern, Size>()
  for at in find_staying(tree) {
    if tree.nodes[at].parent is not none {
      pattern = Pattern.of(tree, at)
      if not obstacles.has(pattern) { obstacles[pattern] = at }
    }
  }

  obstacles
}

// Returns, for each line, the positions of the watches beneath what it matches.
fn watches_by_line(tree: Tree, lines: [Exclusion], placed: [Placed]) -> List<List<Size>> {
  proved require are_distinct(tree, lines), every line in lines { may_exclude(tree, line.folder) }
  claim list_the_watches(tree, placed, lines, result)

  line_of = line_by_node(tree, lines)
  var watches = List.filled(lines.size, List<Size>())
  for position, watch in placed {
    invariant list_the_watches(tree, placed[..position], lines, watches)

    if watch.node is some(at) { add_watch(edit watches, tree, line_of, at, position) }
  }

  watches
}

// Adds the watch at `position` to the list of each line that matches `node` or a folder above it.
fn add_watch(edit watches: [List<Size>], tree: Tree, line_of: [Size?], node: Size, position: Size) {
  proved require line_of.size == tree.nodes.size
  proved require every list in watches {
    every earlier in list { earlier < position }
  }

  claim every line, list in watches {
    list
      == if is_under(tree, line_of, line, node) {
        (old watches)[line] + [position]
      } else {
        (old watches)[line]
      }
  }

  var above: Size? = node
  while above is some(at) {
    invariant every line, list in watches {
      if list == (old watches)[line] {
        is_under(tree, line_of, line, node) == is_under(tree, line_of, line, above)
      } else {
        list == (old watches)[line] + [position] and is_under(tree, line_of, line, node)
      }
    }

    // A pattern may match several of the folders above one watch.
    if line_of[at] is some(line) and watches[line].last() != position {
      watches[line].push(position)
    }

    above = tree.nodes[at].parent
  }
}

// Returns, for each node, the position of the line that matches it.
fn line_by_node(tree: Tree, lines: [Exclusion]) -> List<Size?> {
  proved require are_distinct(tree, lines), every line in lines { may_exclude(tree, line.folder) }
  claim name_the_lines(tree, lines, result)

  var by_folder = Map<Size, Size>(), by_pattern = Map<Pattern, Size>()
  for position, line in lines {
    invariant every folder, found in by_folder {
      found < position and not lines[found].is_pattern and lines[found].folder == folder
    }

    invariant every pattern, found in by_pattern {
      found < position
        and lines[found].is_pattern
        and pattern_for(tree, lines[found].folder) == pattern
    }

    invariant every each in lines[..position] {
      if each.is_pattern {
        by_pattern.has(pattern_for(tree, each.folder))
      } else {
        by_folder.has(each.folder)
      }
    }

    if line.is_pattern {
      by_pattern[Pattern.of(tree, line.folder)] = position
    } else {
      by_folder[line.folder] = position
    }
  }

  List.filled_by(tree.nodes.size, at => {
    if not tree.nodes[at].is_folder or tree.nodes[at].parent is none { return none }
    by_folder.get(at) else by_pattern.get(Pattern.of(tree, at))
  })
}
