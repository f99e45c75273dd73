import random
import ./samples { Sample, Sketch }

fn Sample.may_exclude(self, folder: Size) -> Bool {
  node = @tree.nodes[folder]
  node.is_folder
    and not @projects.any(project => @covers(folder, project))
    and not @marked.any(marked => @covers(folder, marked) or @covers(marked, folder))
}

fn Sample.left_by(self, folders: [Size]) -> Int {
  @placed.count(
    watch => not (watch.node is some(at) and folders.any(folder => @covers(folder, at)))
  )
}

// Returns every set of folders that could be excluded, whether or not they nest.
fn Sample.every_choice(self) -> List<List<Size>> {
  var choices: List<List<Size>> = [[]]
  for folder in 0..@tree.nodes.size {
    if @may_exclude(folder) { choices += choices.map(choice => choice + [folder]) }
  }

  choices
}

test "a plan keeps the rules and its promises" (sketches: List<Sketch>, target: u8) {
  sample = Sample.of(sketches.first_items(30))
  plan = propose(sample.tree, sample.placed, Int(target) % (sample.placed.size + 1))
  folders = plan.exclusions.map(exclusion => exclusion.folder)
  expect plan.remaining == sample.left_by(folders)
  expect plan.exclusions.map(exclusion => -exclusion.saving).is_sorted()
  for exclusion in plan.exclusions {
    expect sample.may_exclude(exclusion.folder)
    expect exclusion.saving == sample.watches_beneath(exclusion.folder).size
      and exclusion.saving > 0
    expect folders.count(other => sample.covers(other, exclusion.folder)) == 1
    for watch in sample.watches_beneath(exclusion.folder) {
      expect not sample.names_of(watch.file).any(name => sample.is_essential(name))
    }
  }
}

test "no other choice is shorter, or as short and saves more" (sketches: List<Sketch>) {
  sample = Sample.of(sketches.first_items(8))
  outcomes = sample.every_choice().map(choice => (choice.size, sample.left_by(choice)))
  fewest_left = outcomes.map(((_, left)) => left).min() else panic("excluding nothing is a choice")
  for target in 0..=sample.placed.size {
    plan = propose(sample.tree, sample.placed, target)
    best = outcomes.filter(((_, left)) => left <= max(target, fewest_left)).min()
    expect best == (plan.exclusions.size, plan.remaining)
  }
}

// Returns the most that can be saved in `folder`, or in all the projects, by each number of
// exclusions from 0 up. It tries every way to share them out among the subfolders.
fn Sample.best_savings(self, folder: Size?) -> List<Int> {
  var best: List<Int> = [0]
  for at, node in @tree.nodes {
    if node.parent != folder { continue }
    below = @best_savings(at)
    var shared = List.filled(best.size + below.size - 1, 0)
    for i, so_far in best {
      for j, here in below { shared[i + j] = max(shared[i + j], so_far + here) }
    }

    best = shared
  }

  if folder is some(at) and @may_exclude(at) { [0, @watches_beneath(at).size] } else { best }
}

fn expect_the_best_plans(sample: Sample) {
  left = sample.best_savings(none).map(saving => sample.placed.size - saving)
  fewest_left = left.min() else panic("excluding nothing is a choice")

  // The best plan only changes at these targets.
  for target in left.flat_map(count => [count - 1, count]) {
    plan = propose(sample.tree, sample.placed, target)
    expect left.find_where(count => count <= max(target, fewest_left)) == plan.exclusions.size
    expect plan.remaining == left[plan.exclusions.size]
  }
}

test "no other choice is better in a tree that's too large to list the choices" (seed: u32) {
  var rng = random.new(Int(seed)), sketches = List<Sketch>()
  for at in 0..60 {
    // Few marks, and parents among the first folders, leave many folders to choose from.
    sketches.push(Sketch {
      parent: u8(rng.below(at / 4 + 1)),
      is_file: rng.below(4) == 0,
      by_editor: rng.below(4),
      by_builder: rng.below(2),
      mark: if at > 10 and rng.below(12) == 0 { 2 } else { 0 },
      role: if rng.below(20) == 0 { 2 } else { 0 },
    })
  }

  expect_the_best_plans(Sample.of(sketches))
}

test "a tie goes to the folder that was found first" {
  unwatched = Sketch { parent: 0, is_file: false, by_editor: 0, by_builder: 0 }
  watched = Sketch { ..unwatched, by_editor: 2 }
  sample = Sample.of([unwatched, watched, watched])
  expect propose(sample.tree, sample.placed, 3)
    == Plan { exclusions: [Exclusion { folder: 1, saving: 2 }], remaining: 3 }
}

test "with no watches there's nothing to exclude" {
  expect propose(Tree(), [], 0) == Plan { exclusions: [], remaining: 0 }
}
