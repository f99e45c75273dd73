// Proposes patterns such as app/**/dist/**, each in place of the folders that have its name.
import ./census { Placed }
import ./greedy
import ./plan { Exclusion, Plan }
import ./tree { Tree }

// It stands for every folder with this name, at any depth in this outermost project folder.
pub data Pattern { project: Size, name: List<u8> }

pub fn Pattern.of(tree: Tree, at: Size) -> Pattern {
  Pattern { project: tree.project_of(at), name: tree.nodes[at].name }
}

// The patterns that the tree can't vouch for, since the walk may have missed a folder that they
// mustn't match. That goes for all the patterns of each of `projects`.
pub data Doubts { projects: Set<Size> = Set(), patterns: Set<Pattern> = Set() }

// Takes the line that saves the most each time, which may not give the shortest list. If the plan
// without patterns is shorter, it returns that.
pub fn propose(tree: Tree, doubts: Doubts, placed: [Placed], target: Int) -> Plan {
  lines = possible_lines(tree, doubts, plan.candidates(tree, placed))
  picks = greedy.cover(watches_by_line(tree, lines, placed), placed.size, target)
  plain = plan.propose(tree, placed, target)
  if plain.exclusions.size < picks.size { return plain }

  Plan {
    exclusions: picks.map(pick => Exclusion { ..lines[pick.set], saving: pick.adds }),
    remaining: placed.size - picks.sum(pick => pick.adds),
  }
}

// For each name that two of the plan's folders in one project share, returns the first folder or
// link that rules out its pattern. They're in the plan's order. A name that isn't plain has none.
pub fn obstacles_for(proposed: Plan, tree: Tree) -> List<Size> {
  obstacles = first_obstacles(tree)
  count_namesakes(tree, proposed.exclusions).filter_map((pattern, count) => {
    if count >= 2 and is_plain(pattern.name) { obstacles.get(pattern) } else { none }
  })
}

fn count_namesakes(tree: Tree, exclusions: [Exclusion]) -> Map<Pattern, Int> {
  var counts = Map<Pattern, Int>()
  for exclusion in exclusions { counts.increment(Pattern.of(tree, exclusion.folder)) }
  counts
}

// Returns the candidates in their order, with a pattern in place of the first of those that it
// stands for, and without the rest of those.
fn possible_lines(tree: Tree, doubts: Doubts, candidates: [Exclusion]) -> List<Exclusion> {
  namesakes = count_namesakes(tree, candidates)
  obstacles = first_obstacles(tree)
  var lines = List<Exclusion>(), listed = Set<Pattern>()
  for candidate in candidates {
    pattern = Pattern.of(tree, candidate.folder)
    if listed.has(pattern) { continue }
    is_pattern = namesakes[pattern] >= 2
      and is_plain(pattern.name)
      and not obstacles.has(pattern)
      and not doubts.projects.has(pattern.project)
      and not doubts.patterns.has(pattern)
    lines.push(Exclusion { ..candidate, is_pattern })
    if is_pattern { listed.add(pattern) }
  }

  lines
}

// Whether every tool would read the name in a pattern as just that name.
fn is_plain(name: [u8]) -> Bool {
  name.all(byte => byte is 'a'..='z' | 'A'..='Z' | '0'..='9' | '.' | '_' | '-')
}

// Returns, for each pattern that would match a folder or a link that has to stay, the first one.
fn first_obstacles(tree: Tree) -> Map<Pattern, Size> {
  is_kept = plan.find_kept(tree)
  var obstacles = Map<Pattern, Size>()
  for at, node in tree.nodes {
    if node.parent is not none and (node.is_named_link or (node.is_folder and is_kept[at])) {
      pattern = Pattern.of(tree, at)
      if not obstacles.has(pattern) { obstacles[pattern] = at }
    }
  }

  obstacles
}

// Returns, for each line, the positions of the watches beneath what it matches.
fn watches_by_line(tree: Tree, lines: [Exclusion], placed: [Placed]) -> List<List<Size>> {
  line_of = line_by_node(tree, lines)
  var watches = List.filled(lines.size, List<Size>())
  for position, watch in placed {
    var above = watch.node
    while above is some(at) {
      // A pattern may match several of the folders above one watch.
      if line_of[at] is some(line) and watches[line].last() != position {
        watches[line].push(position)
      }

      above = tree.nodes[at].parent
    }
  }

  watches
}

// Returns, for each node, the position of the line that matches it.
fn line_by_node(tree: Tree, lines: [Exclusion]) -> List<Size?> {
  var by_folder = Map<Size, Size>(), by_pattern = Map<Pattern, Size>()
  for position, line in lines {
    if line.is_pattern {
      by_pattern[Pattern.of(tree, line.folder)] = position
    } else {
      by_folder[line.folder] = position
    }
  }

  List.filled_by(tree.nodes.size, at => {
    if not tree.nodes[at].is_folder or tree.nodes[at].parent is none { return none }
    by_folder.get(at) else by_pattern.get(Pattern.of(tree, at))
  })
}
