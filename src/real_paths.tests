import random

test "an argument's bytes give the same path as the argument does" (seed: u32) {
  var rng = random.new(Int(seed))
  pieces: List<Text> = [".", "..", "/", "/./", "a", "é", `\`, system.decode_file_name([0xff])]
  text = List.filled_by(rng.between(1, 8), _ => copy pieces[rng.below(pieces.size)]).join("")
  argument = system.any_setting(text)
  path: Path = "{argument}"
  expect as_path(argument.exact_bytes()).encoded() == path.encoded()
}
