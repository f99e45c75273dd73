import ./samples { Sample, Sketch }

test "each subtree has the watches whose paths begin with its own" (sketches: List<Sketch>) {
  sample = Sample.of(sketches.first_items(30))
  for at, usage in by_subtree(sample.tree, sample.placed) {
    beneath = sample.watches_beneath(at)
    var by_process = Map<Pid, Int>()
    for watch in beneath { by_process.increment(watch.pid) }
    paths = Set.of(beneath.map(watch => watch.node)).size
    expect usage == Usage { watches: beneath.size, paths, by_process }
  }
}
