import ./samples { Sample, Sketch }

test "a node has the path that it was made at" (sketches: List<Sketch>) {
  sample = Sample.of(sketches.first_items(30))
  for at, path in sample.paths { expect sample.tree.path(at) == path.bytes }
}

test "just what's in a marked folder is essential" (sketches: List<Sketch>) {
  sample = Sample.of(sketches.first_items(30))
  for at, node in sample.tree.nodes { expect node.is_essential == sample.is_essential(at) }
}
