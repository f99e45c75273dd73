import unicode

// Reads a printed path back, as a shell would.
fn read_back(text: Str) -> List<u8>? {
  quoted = text.strip_prefix("$'") else return text.bytes
  var rest: [u8] = (try quoted.strip_suffix("'")).bytes, path = List<u8>()
  while not rest.is_empty() {
    (byte, size) = match rest {
      ['\\', 'x', high, low, ..] => (u8(try high.to_digit(16)) * 16 + u8(try low.to_digit(16)), 4)
      ['\\', '\\' | '\'', ..] => (rest[1], 2)
      ['\\' | '\'', ..] => return none
      else => (rest[0], 1)
    }

    path.push(byte)
    rest = rest[size..]
  }

  path
}

// A table replaces or drops some characters, which would make the row name another folder.
fn expect_exact(path: [u8]) {
  row = unicode.format_table([[shown(path)]], [])
  expect read_back(row.trim_suffix("\n")) == path
}

test "a printed path names just that file" (name: Text, bytes: List<u8>) {
  expect_exact(concat(["/", name]))
  expect_exact(concat(["/", name, bytes]))
}

test "so does one that ends in any character of the Basic Multilingual Plane" {
  for code in 1..=0xffff {
    if Char.of(u32(code)) is some(char) { expect_exact("/a{char}") }
  }
}
