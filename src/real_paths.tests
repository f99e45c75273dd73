import random

test "a path that was typed comes back from its bytes" (seed: u32) {
  var rng = random.new(Int(seed))
  pieces: List<Text> = [".", "..", "/", "/./", "a", "é", `\`, system.decode_file_name([0xff])]
  text = List.filled_by(rng.between(1, 8), _ => copy pieces[rng.below(pieces.size)]).join("")
  typed: Path = "{system.any_setting(text)}"
  expect as_path(bytes_of(typed)).encoded() == typed.encoded()
}
