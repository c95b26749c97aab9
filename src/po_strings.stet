// A text in a PO file: in double quotes, with some of C's escapes.

table letter_for(c: u8) -> u8? {
  0x07 => 'a'
  0x08 => 'b'
  0x0C => 'f'
  '\n' => 'n'
  '\r' => 'r'
  '\t' => 't'
  0x0B => 'v'
  '"'  => '"'
  '\\' => '\\'
  else => none
}

pub fn quoted(text: Str) -> Text {
  var written: List<u8> = ['"']
  for c in text.bytes {
    if letter_for(c) is some(letter) { written.extend(['\\', letter]) } else { written.push(c) }
  }

  written.push('"')
  written.into_text() else panic("only ASCII is changed")
}

table byte_for(letter: u8) -> u8? {
  'a'  => 0x07
  'b'  => 0x08
  'f'  => 0x0C
  'n'  => '\n'
  'r'  => '\r'
  't'  => '\t'
  'v'  => 0x0B
  '"'  => '"'
  '\\' => '\\'
  else => none
}

pub table BadString | message: Str {
  unclosed          | "a string isn't closed"
  unknown_escape    | "a string has an unknown escape"
}

// Reads the string whose opening quote begins the line. Returns its text, and where it ends.
pub fn unquoted(line: Str) -> (Text, Size) {
  var text = List<u8>(), at = 1
  loop {
    c = line.get(at) else fail BadString.unclosed
    if c == '"' { break }
    if c == '\\' {
      letter = line.get(at + 1) else fail BadString.unclosed
      text.push(byte_for(letter) else fail BadString.unknown_escape)
      at += 2
    } else {
      text.push(c)
      at += 1
    }
  }

  (text.into_text() else panic("only ASCII is changed"), at + 1)
}
