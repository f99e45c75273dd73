// Shows a path on one line, in a form that names exactly that file.

// Returns the path as it is, or if it has a control character or isn't UTF-8, in a shell's $'…'.
// Paths begin with a slash, so the two forms can't be confused.
pub fn shown(path: [u8]) -> Text {
  if path.utf8() is some(text) and not text.chars.any(char => char.is_unsafe_to_print()) {
    return text
  }

  var quoted = "$'"
  for byte in path {
    match byte {
      '\\' | '\'' => quoted.add("\\{Char(byte)}")
      ' '..='~' => quoted.push_char(Char(byte))
      else => quoted.add("\\x{byte.hex(2)}")
    }
  }

  quoted + "'"
}

expect shown("/app/café's \\ menu") == "/app/café's \\ menu"
expect shown("/app/a\nb's\\") == `$'/app/a\x0ab\'s\\'`
expect shown(concat(["/app/", [0xff, 0x1b]])) == `$'/app/\xff\x1b'`
