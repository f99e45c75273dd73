import ./samples { Sample, Sketch }

test "a watch is under its file's first essential name, or else its first" (
  sketches: List<Sketch>,
) {
  sample = Sample.of(sketches.first_items(30))
  for watch in sample.placed {
    names = sample.names_of(watch.file)
    expect watch.node == (names.first_where(name => sample.is_essential(name)) else names.first())
  }
}
