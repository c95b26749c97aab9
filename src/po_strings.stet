// A text in a PO file: in double quotes, with some of C's escapes.

table letter_for(c: u8) -> u8? {
  0x07 => 'a'
  0x08 => 'b'
  0x0C => 'f'
  '\n' => 'n'
  '\r' => 'r'
  '\t' => 't'
  0x0B => 'v'
  '"'  => '"'
  '\\' => '\\'
  else => none
}

spec fn escaped(text: [u8]) -> [u8] {
  c = text.last() else return []
  escaped(text[..text.size - 1]) + if letter_for(c) is some(letter) { ['\\', letter] } else { [c] }
}

pub fn quoted(text: Str) -> Text {
  claim result.bytes == ['"'] + escaped(text) + ['"']

  var written: List<u8> = ['"']
  for c in text.bytes {
    if letter_for(c) is some(letter) { written.extend(['\\', letter]) } else { written.push(c) }
  }

  written.push('"')
  written.into_text() else panic("only ASCII is changed")
}

table byte_for(letter: u8) -> u8? {
  'a'  => 0x07
  'b'  => 0x08
  'f'  => 0x0C
  'n'  => '\n'
  'r'  => '\r'
  't'  => '\t'
  'v'  => 0x0B
  '"'  => '"'
  '\\' => '\\'
  else => none
}

pub table BadString | message: Str {
  unclosed          | "a string isn't closed"
  unknown_escape    | "a string has an unknown escape"
}

// The text of a string, given all that follows its opening quote.
spec fn unescaped(rest: [u8]) -> [u8]? {
  c = try rest.first()
  if c == '"' { return [] }
  if c != '\\' { return [c] + (try unescaped(rest[1..])) }
  [try byte_for(try rest.get(1))] + (try unescaped(rest[2..]))
}

// Reads the string whose opening quote begins the line. Returns its text, and where it ends.
pub fn unquoted(line: Str) -> (Text, Size) {
  require not line.is_empty()

  claim if unescaped(line.bytes[1..]) is some(whole) { succeeds and result.0.bytes == whole }

  var text = List<u8>(), at = 1
  loop {
    invariant match unescaped(line.bytes[at..]) {
      some(later) => unescaped(line.bytes[1..]) == text + later
      none => unescaped(line.bytes[1..]) is none
    }

    c = line.get(at) else fail BadString.unclosed
    if c == '"' { break }
    if c == '\\' {
      letter = line.get(at + 1) else fail BadString.unclosed
      text.push(byte_for(letter) else fail BadString.unknown_escape)
      at += 2
    } else {
      text.push(c)
      at += 1
    }
  }

  (text.into_text() else panic("only ASCII is changed"), at + 1)
}

// Nothing calls this. It's here for its claim.
pub fn every_text_reads_back(text: Str) -> Bool {
  claim succeeds and result

  proof escapes_are_undone(text, ['"'])
  unquoted(quoted(text)).0 == text
}

proof fn escapes_are_undone(text: [u8], rest: [u8]) {
  claim if unescaped(rest) is some(later) { unescaped(escaped(text) + rest) == text + later }

  if text.last() is some(c) {
    escapes_are_undone(text[..text.size - 1], escaped([c]) + rest)
  }
}
