import ./samples { Sample, Sketch }

test "a watch is under an essential name, or else one in a folder that its process watches" (
  sketches: List<Sketch>,
) {
  sample = Sample.of(sketches.first_items(30))
  for watch in sample.placed {
    names = sample.names_of(watch.file)
    watched_paths = sample.placed
      .filter(other => other.pid == watch.pid)
      .flat_map(other => sample.names_of(other.file))
      .map(name => sample.paths[name])
    essential = names.first_where(name => sample.is_essential(name))
    nearby = names.first_where(name => watched_paths.has(sample.paths[name].cut_last('/').0))
    expect watch.node == (essential else nearby else names.first())
  }
}
