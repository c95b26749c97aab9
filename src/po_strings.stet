// A text in a PO file: in double quotes, with some of C's escapes.

table letter_for(c: u8) -> u8? {
  0x07 => 'a'
  0x08 => 'b'
  0x0C => 'f'
  '\n' => 'n'
  '\r' => 'r'
  '\t' => 't'
  0x0B => 'v'
  '"'  => '"'
  '\\' => '\\'
  else => none
}

pub fn quoted(text: Str) -> Text {
  var written: List<u8> = ['"']
  for c in text.bytes {
    if letter_for(c) is some(letter) { written.extend(['\\', letter]) } else { written.push(c) }
  }

  written.push('"')
  written.into_text() else panic("only ASCII is changed")
}
