// Chooses the folders to exclude.
part proofs/plan

import ./census { Placed, has_a_likely_name }
import ./identity { FileId }
import ./processes { Watch }
import ./tree {
  Tree, covering_is_transitive, essential_all_the_way_down, lies_in, overlap_means_nesting,
  paths_show_nesting,
}

// If it's a pattern, it stands for every folder in the project that has the same name as `folder`.
pub data Exclusion { folder: Size, saving: Int, is_pattern: Bool = false }

// `remaining` is how many watches the exclusions leave, unresolved ones included.
pub data Plan { exclusions: List<Exclusion>, remaining: Int }

// How many watches too many it leaves. That's 0 or less if it meets the target.
pub fn Plan.excess(self, target: Int) -> Int { @remaining - target }

pub spec fn is_beneath(tree: Tree, watch: Placed, folder: Int) -> Bool {
  watch.node is some(at) and tree.covers(folder, at)
}

pub spec fn is_excluded(tree: Tree, watch: Placed, exclusions: [Exclusion]) -> Bool {
  any exclusion in exclusions { is_beneath(tree, watch, exclusion.folder) }
}

pub spec fn covers_named(tree: Tree, folder: Int) -> Bool {
  any at, node in tree.nodes {
    (node.is_essential or node.leads_to_project) and tree.covers(folder, at)
  }
}

// A folder may not be excluded if it covers a project folder or anything essential.
pub spec fn may_exclude(tree: Tree, folder: Int) -> Bool {
  tree.nodes.get(folder) is some(node)
    and node.is_folder
    and node.parent is not none
    and not covers_named(tree, folder)
}

// How many watches would be left if these folders were excluded. They may nest or repeat.
spec fn left_by(tree: Tree, placed: [Placed], folders: [Size]) -> Int {
  placed.count(watch => every folder in folders { not is_beneath(tree, watch, folder) })
}

spec fn is_largest_first(exclusions: [Exclusion]) -> Bool {
  every i, earlier in exclusions {
    every j, later in exclusions {
      if i < j { earlier.saving >= later.saving }
    }
  }
}

// Compares a plan with a rival that has `size` folders and leaves `left` watches. A shorter rival
// misses the target and leaves more, one that's as short leaves no fewer, and if the plan misses
// the target then no rival at all leaves fewer.
spec fn is_no_worse(plan: Plan, size: Int, left: Int, target: Int) -> Bool {
  (if size < plan.exclusions.size { left > target and left > plan.remaining })
    and (if size == plan.exclusions.size or plan.remaining > target { left >= plan.remaining })
}

// Returns the fewest exclusions that leave at most `target` watches, and of those the ones that
// save the most. If the target can't be reached, it returns all that save anything.
//
// Any folder that may be excluded lies in an outermost one, which saves at least as much. Those
// don't overlap, so taking the largest first can't be beaten.
pub fn propose(tree: Tree, placed: [Placed], target: Int) -> Plan {
  claim every exclusion in result.exclusions { may_exclude(tree, exclusion.folder) }
  claim every exclusion in result.exclusions { not exclusion.is_pattern }

  // No exclusion is inside another, or is given twice.
  claim every i, outer in result.exclusions {
    every j, inner in result.exclusions { i == j or not tree.covers(outer.folder, inner.folder) }
  }

  // Each saving is the number of watches beneath that folder.
  claim every exclusion in result.exclusions {
    exclusion.saving == placed.count(watch => is_beneath(tree, watch, exclusion.folder))
  }

  // No watch is promised twice.
  claim result.remaining == placed.size - result.exclusions.sum(exclusion => exclusion.saving)
  claim result.remaining == placed.count(watch => not is_excluded(tree, watch, result.exclusions))

  // Nothing that's essential stops being watched.
  claim every watch in placed {
    if watch.node is some(at) and tree.nodes.get(at) is some(node) and node.is_essential {
      not is_excluded(tree, watch, result.exclusions)
    }
  }

  // It stops as soon as the target is met.
  claim if result.exclusions.last() is some(last) { result.remaining + last.saving > target }

  // It only misses the target if no other exclusion would help.
  claim if result.remaining > target {
    every watch in placed {
      every folder in 0..tree.nodes.size {
        if may_exclude(tree, folder) and is_beneath(tree, watch, folder) {
          is_excluded(tree, watch, result.exclusions)
        }
      }
    }
  }

  // The largest come first, and each one saves something.
  claim is_largest_first(result.exclusions)
  claim every exclusion in result.exclusions { exclusion.saving > 0 }

  // No other choice of folders is better.
  claim every rival: List<Size> {
    if every folder in rival { may_exclude(tree, folder) } {
      is_no_worse(result, rival.size, left_by(tree, placed, rival), target)
    }
  }

  largest_first = candidates(tree, placed).sorted_by(candidate => -candidate.saving)
  var plan = Plan { exclusions: [], remaining: placed.size }
  for at, candidate in largest_first {
    invariant plan.exclusions == largest_first[..at]

    // Subtracting each saving is the same as counting the watches that are left.
    invariant plan.remaining == placed.count(watch => not is_excluded(tree, watch, plan.exclusions))

    if plan.remaining <= target { break }
    proof excluding_one_more(tree, placed, plan.exclusions, candidate)
    plan.exclusions.push(candidate)
    plan.remaining -= candidate.saving
  }

  prove every rival: List<Size> {
    if every folder in rival { may_exclude(tree, folder) } {
      is_no_worse(plan, rival.size, left_by(tree, placed, rival), target)
    }
  } by {
    none_is_better(tree, placed, target, largest_first, plan, rival)
  }

  plan
}

// The same rules, as a user would check them: by the paths alone.
pub proof fn paths_keep_the_rules(tree: Tree, placed: [Placed], target: Int, plan: Plan) {
  require tree.has_real_names(), plan == propose(tree, placed, target)
  claim every i, one in plan.exclusions {
    every j, other in plan.exclusions {
      i == j or not lies_in(tree.spec_path(one.folder), tree.spec_path(other.folder))
    }
  }

  claim every exclusion in plan.exclusions {
    every at, node in tree.nodes {
      if node.is_essential {
        not lies_in(tree.spec_path(at), tree.spec_path(exclusion.folder))
          and not lies_in(tree.spec_path(exclusion.folder), tree.spec_path(at))
      }
    }
  }

  claim every exclusion in plan.exclusions {
    every at, node in tree.nodes {
      if node.leads_to_project {
        not lies_in(tree.spec_path(at), tree.spec_path(exclusion.folder))
      }
    }
  }

  claim every exclusion in plan.exclusions {
    exclusion.saving
      == placed.count(watch => is_listed_in(tree, watch, tree.spec_path(exclusion.folder)))
  }

  prove every outer in 0..tree.nodes.size {
    every inner in 0..tree.nodes.size {
      lies_in(tree.spec_path(inner), tree.spec_path(outer)) == tree.covers(outer, inner)
    }
  } by {
    paths_show_nesting(tree, outer, inner)
  }

  prove every exclusion in plan.exclusions {
    every at, node in tree.nodes {
      if node.is_essential { not tree.covers(at, exclusion.folder) }
    }
  } by {
    essential_all_the_way_down(tree, at, exclusion.folder)
  }
}

// A file that has an essential name stays watched, so its watches are never promised as a saving,
// whatever other names it has. Nor are those on one that may have, unless the tree has a likely
// name.
pub proof fn essential_files_are_never_promised(
  tree: Tree,
  watches: [Watch],
  maybe_essential: Set<FileId>,
  target: Int,
  placed: [Placed],
  plan: Plan,
) {
  require placed == census.place(watches, tree.nodes, maybe_essential),
    plan == propose(tree, placed, target)
  claim every watch in placed {
    if any node in tree.nodes { node.file == watch.file and node.is_essential } {
      not is_excluded(tree, watch, plan.exclusions)
    }
  }

  claim every watch in placed {
    if maybe_essential.has(watch.file) and is_excluded(tree, watch, plan.exclusions) {
      has_a_likely_name(watches, tree.nodes, watch.pid, watch.file)
    }
  }
}

spec fn is_listed_in(tree: Tree, watch: Placed, path: [u8]) -> Bool {
  watch.node is some(at) and at < tree.nodes.size and lies_in(tree.spec_path(at), path)
}

// A folder that doesn't nest with the others shares no watch with them.
proof fn excluding_one_more(tree: Tree, placed: [Placed], others: [Exclusion], next: Exclusion) {
  require every other in others {
    not tree.covers(other.folder, next.folder) and not tree.covers(next.folder, other.folder)
  }

  decreases placed.size
  claim placed.count(watch => not is_excluded(tree, watch, others + [next]))
    == placed.count(watch => not is_excluded(tree, watch, others))
      - placed.count(watch => is_beneath(tree, watch, next.folder))

  last = placed.last() else return
  excluding_one_more(tree, placed[..placed.size - 1], others, next)
  if last.node is some(at) {
    prove every other in others {
      not (tree.covers(other.folder, at) and tree.covers(next.folder, at))
    } by {
      overlap_means_nesting(tree, other.folder, next.folder, at)
    }
  }
}

// Whether each folder that may be excluded, and has a watch beneath it, is in one of these.
pub spec fn covers_all_that_help(tree: Tree, placed: [Placed], exclusions: [Exclusion]) -> Bool {
  every watch in placed {
    every folder in 0..tree.nodes.size {
      if may_exclude(tree, folder) and is_beneath(tree, watch, folder) {
        any exclusion in exclusions {
          tree.covers(exclusion.folder, folder) and is_beneath(tree, watch, exclusion.folder)
        }
      }
    }
  }
}

pub spec fn is_outermost(tree: Tree, folder: Int) -> Bool {
  every other in 0..tree.nodes.size {
    if may_exclude(tree, other) and tree.covers(other, folder) { other == folder }
  }
}

// Returns the outermost folders that may be excluded and have watches beneath them.
pub fn candidates(tree: Tree, placed: [Placed]) -> List<Exclusion> {
  claim every exclusion in result { may_exclude(tree, exclusion.folder) }
  claim every exclusion in result {
    is_outermost(tree, exclusion.folder) and not exclusion.is_pattern
  }

  claim every i, outer in result {
    every j, inner in result { i == j or not tree.covers(outer.folder, inner.folder) }
  }

  claim every exclusion in result {
    exclusion.saving == placed.count(watch => is_beneath(tree, watch, exclusion.folder))
  }

  claim every exclusion in result { exclusion.saving > 0 }
  claim covers_all_that_help(tree, placed, result)

  outermost = outermost_excludable(tree)
  var savings = List.filled(tree.nodes.size, 0)
  for done, watch in placed {
    invariant every folder, saving in savings {
      saving
        == if outermost[folder] == folder {
          placed[..done].count(each => is_beneath(tree, each, folder))
        } else {
          0
        }
    }

    if watch.node is some(at) and outermost[at] is some(folder) { savings[folder] += 1 }
  }

  var found = List<Exclusion>()
  for folder, saving in savings {
    invariant every each in found {
      each.folder < folder and each.saving == savings[each.folder] and each.saving > 0
    }

    invariant every earlier in 0..folder {
      if savings[earlier] > 0 {
        any each in found { each.folder == earlier }
      }
    }

    if saving > 0 { found.push(Exclusion { folder, saving }) }
  }

  found
}

// Returns, for each node, the outermost folder that covers it and may be excluded.
fn outermost_excludable(tree: Tree) -> List<Size?> {
  claim result.size == tree.nodes.size
  claim every at, found in result {
    match found {
      some(folder) =>
        may_exclude(tree, folder) and tree.covers(folder, at) and result[folder] == found
      none => not may_exclude(tree, at)
    }
  }

  claim every outer, found in result {
    every inner in 0..result.size {
      if found is not none and tree.covers(outer, inner) { result[inner] == found }
    }
  }

  is_kept = find_kept(tree)
  var outermost = List<Size?>()
  for at, node in tree.nodes {
    outermost.push(match node.parent {
      some(parent) if outermost[parent] is some(folder) => some(folder)
      some(_) if node.is_folder and not is_kept[at] => some(at)
      else => none
    })
  }

  outermost
}

// Returns, for each node, whether it or anything below it is essential or leads to a project.
pub fn find_kept(tree: Tree) -> List<Bool> {
  claim result.size == tree.nodes.size
  claim every at, is_kept in result { is_kept == covers_named(tree, at) }

  var is_kept = tree.nodes.map(node => node.is_essential or node.leads_to_project)
  for at, node in reverse tree.nodes {
    invariant every i, each in tree.nodes {
      if each.is_essential or each.leads_to_project { is_kept[i] }
    }

    invariant every i, kept in is_kept {
      if kept { covers_named(tree, i) }
    }

    // Going backward, a node's flag is final by the time that it's passed to its parent.
    invariant is_passed_up(tree, is_kept, at)

    if is_kept[at] and node.parent is some(parent) {
      prove every inner in 0..tree.nodes.size {
        if tree.covers(at, inner) { tree.covers(parent, inner) }
      } by {
        covering_is_transitive(tree, parent, at, inner)
      }

      is_kept[parent] = true
    }
  }

  prove every outer in 0..is_kept.size {
    every inner in 0..is_kept.size {
      if is_kept[inner] and tree.covers(outer, inner) { is_kept[outer] }
    }
  } by {
    reaches_the_top(tree, is_kept, outer, inner)
  }

  is_kept
}

// Whether each flag that's set, from position `first` on, is set for the node's parent too.
spec fn is_passed_up(tree: Tree, flags: [Bool], first: Int) -> Bool {
  flags.size == tree.nodes.size and every at, node in tree.nodes {
    if at >= first and flags[at] and node.parent is some(parent) { flags[parent] }
  }
}

proof fn reaches_the_top(tree: Tree, flags: [Bool], outer: Int, inner: Int) {
  require is_passed_up(tree, flags, 0), 0 <= inner < flags.size
  decreases inner
  claim if flags[inner] and tree.covers(outer, inner) { flags[outer] }

  if tree.nodes[inner].parent is some(parent) { reaches_the_top(tree, flags, outer, parent) }
}
