// Why taking the largest of the outermost folders first can't be beaten.
//
// A rival choice reaches into no more of those folders than it has members, and saves no more than
// the ones that it reaches into. The same number of the largest ones save at least as much.
part of plan

spec fn total(exclusions: [Exclusion]) -> Int { exclusions.sum(exclusion => exclusion.saving) }

spec fn reaches_into(tree: Tree, rival: [Size], exclusion: Exclusion) -> Bool {
  any folder in rival { tree.covers(exclusion.folder, folder) }
}

pub spec fn are_apart(tree: Tree, exclusions: [Exclusion]) -> Bool {
  every i, outer in exclusions {
    every j, inner in exclusions { i == j or not tree.covers(outer.folder, inner.folder) }
  }
}

spec fn have_true_savings(tree: Tree, placed: [Placed], exclusions: [Exclusion]) -> Bool {
  every exclusion in exclusions {
    exclusion.saving == placed.count(watch => is_beneath(tree, watch, exclusion.folder))
  }
}

proof fn each_folder_reaches_into_one(tree: Tree, outermost: [Exclusion], folder: Size) {
  require are_apart(tree, outermost)
  decreases outermost.size
  claim outermost.count(each => tree.covers(each.folder, folder)) <= 1

  last = outermost.last() else return
  rest = outermost[..outermost.size - 1]
  each_folder_reaches_into_one(tree, rest, folder)
  prove every each in rest {
    not (tree.covers(each.folder, folder) and tree.covers(last.folder, folder))
  } by {
    overlap_means_nesting(tree, each.folder, last.folder, folder)
  }
}

proof fn reaches_into_few(tree: Tree, outermost: [Exclusion], rival: [Size]) {
  require are_apart(tree, outermost)
  decreases rival.size
  claim outermost.count(each => reaches_into(tree, rival, each)) <= rival.size

  last = rival.last() else return
  rest = rival[..rival.size - 1]
  reaches_into_few(tree, outermost, rest)
  each_folder_reaches_into_one(tree, outermost, last)
  count_of_either(
    outermost,
    each => reaches_into(tree, rival, each),
    each => reaches_into(tree, rest, each),
    each => tree.covers(each.folder, last),
  )
}

proof fn count_of_either<T: Exact>(
  items: [T],
  either: fn(T) -> Bool,
  one: fn(T) -> Bool,
  other: fn(T) -> Bool,
) {
  require every item in items {
    if either(item) { one(item) or other(item) }
  }

  claim items.count(either) <= items.count(one) + items.count(other)
}

proof fn frees_at_most_the_total(tree: Tree, placed: [Placed], exclusions: [Exclusion]) {
  require have_true_savings(tree, placed, exclusions)
  decreases exclusions.size
  claim placed.count(watch => is_excluded(tree, watch, exclusions)) <= total(exclusions)

  last = exclusions.last() else return
  rest = exclusions[..exclusions.size - 1]
  frees_at_most_the_total(tree, placed, rest)
  count_of_either(
    placed,
    watch => is_excluded(tree, watch, exclusions),
    watch => is_excluded(tree, watch, rest),
    watch => is_beneath(tree, watch, last.folder),
  )
}

proof fn the_first_save_most(all: [Exclusion], is_picked: fn(Exclusion) -> Bool, count: Int) {
  require is_largest_first(all), every each in all { each.saving > 0 }
  require all.count(is_picked) <= count <= all.size
  decreases all.size
  claim total(all.filter(is_picked)) <= total(all[..count])

  last = all.last() else return
  rest = all[..all.size - 1]
  if is_picked(last) or count == all.size {
    the_first_save_most(rest, is_picked, count - 1)
  } else {
    the_first_save_most(rest, is_picked, count)
  }
}

// A rival saves no more than the first `count`, if it has no more folders than that, or if those
// are all that there are.
proof fn rival_saves_no_more(
  tree: Tree,
  placed: [Placed],
  all: [Exclusion],
  rival: [Size],
  count: Int,
) {
  require are_apart(tree, all), have_true_savings(tree, placed, all)
  require covers_all_that_help(tree, placed, all)
  require is_largest_first(all), every each in all { each.saving > 0 }
  require every folder in rival { may_exclude(tree, folder) }
  require min(rival.size, all.size) <= count <= all.size
  claim left_by(tree, placed, rival) >= placed.size - total(all[..count])

  reached = all.filter(each => reaches_into(tree, rival, each))
  reaches_into_few(tree, all, rival)
  the_first_save_most(all, each => reaches_into(tree, rival, each), count)
  frees_at_most_the_total(tree, placed, reached)
  count_of_either(
    placed,
    _ => true,
    watch => every folder in rival { not is_beneath(tree, watch, folder) },
    watch => is_excluded(tree, watch, reached),
  )
}

proof fn none_is_better(
  tree: Tree,
  placed: [Placed],
  target: Int,
  all: [Exclusion],
  plan: Plan,
  rival: [Size],
) {
  require are_apart(tree, all), have_true_savings(tree, placed, all)
  require covers_all_that_help(tree, placed, all)
  require is_largest_first(all), every each in all { each.saving > 0 }
  require plan.exclusions.is_prefix_of(all), plan.remaining == placed.size - total(plan.exclusions)
  require if plan.exclusions.last() is some(last) { plan.remaining + last.saving > target }
  require plan.remaining <= target or plan.exclusions.size == all.size
  require every folder in rival { may_exclude(tree, folder) }
  claim is_no_worse(plan, rival.size, left_by(tree, placed, rival), target)

  size = plan.exclusions.size
  if rival.size < size {
    rival_saves_no_more(tree, placed, all, rival, size - 1)
  } else if rival.size == size or size == all.size {
    rival_saves_no_more(tree, placed, all, rival, size)
  }
}
