// A placeholder is a name in braces, as in "Delete {count} files". A brace that's meant to be shown
// is written twice. printf.stet has the other kind, and `agree` and `are_same` go by both.
import scan
import ./printf

const name_bytes = ascii_set_where(c => c is 'a'..='z' | 'A'..='Z' | '0'..='9' | '_')
const braces = ascii_set(`{}`)

// What the claims mean by a text's placeholders: their names in order, or none if a brace is
// neither doubled nor part of one. It shares nothing with `names_in`, so that one slip can't change
// both.
pub spec fn placeholders_of(text: [u8]) -> [[u8]]? {
  if text.is_empty() { return [] }
  if text[0] != '{' and text[0] != '}' { return placeholders_of(text[1..]) }
  if text.size > 1 and text[1] == text[0] { return placeholders_of(text[2..]) }
  if text[0] == '}' { return none }

  close = try text.find_where(c => c == '}')
  name = text[1..close]
  if name.is_empty() or not name.all(is_name_byte) { return none }
  [name] + (try placeholders_of(text[close + 1..]))
}

spec fn is_name_byte(c: u8) -> Bool { c.is_letter() or c.is_digit() or c == '_' }

pub fn names_in(text: Str) -> List<Text>? {
  claim result == placeholders_of(text)

  var scanner = scan.new(text), names = List<Text>()
  loop {
    invariant match placeholders_of(scanner.rest) {
      some(later) => placeholders_of(text) == names + later
      none => placeholders_of(text) is none
    }

    spec before = scanner.rest
    _ = scanner.eat_until_one_of(braces)
    spec rest = scanner.rest
    proof plain_text_is_skipped(before, before.size - rest.size)
    if scanner.is_at_end() { return names }
    if scanner.eat(`{{`) or scanner.eat(`}}`) {
      prove placeholders_of(rest) == placeholders_of(scanner.rest)
      continue
    }

    prove not (rest.size > 1 and rest[1] == rest[0])
    if not scanner.eat(`{`) { return none }

    name = scanner.eat_while(name_bytes)
    prove name == rest[1..1 + name.size] and scanner.rest == rest[1 + name.size..]
    prove every c in name.bytes { is_name_byte(c) }
    prove scanner.rest.is_empty() or not is_name_byte(scanner.rest[0])
    proof name_ends_at(rest, 1 + name.size)
    if name.is_empty() or not scanner.eat(`}`) { return none }
    prove scanner.rest == rest[2 + name.size..]
    names.push(name)
  }
}

// Both texts are well formed, and use each placeholder of either kind equally often.
pub spec fn agree(a: Str, b: Str) -> Bool {
  placeholders_of(a) is some(in_a)
    and placeholders_of(b) is some(in_b)
    and is_permutation(in_a, in_b)
    and printf.agree(a, b)
}

// Languages put words in different orders, so the placeholders may move.
pub fn are_same(a: Str, b: Str) -> Bool {
  claim result == agree(a, b)

  in_a = names_in(a) else return false
  in_b = names_in(b) else return false
  prove placeholders_of(a) is some(x) and identical(x, in_a)
  prove placeholders_of(b) is some(x) and identical(x, in_b)
  prove agree(a, b) == (is_permutation(in_a, in_b) and printf.agree(a, b))
  in_a.sorted() == in_b.sorted() and printf.are_same(a, b)
}

proof fn plain_text_is_skipped(text: [u8], count: Int) {
  require 0 <= count <= text.size
  require every i in 0..count { text[i] != '{' and text[i] != '}' }

  claim placeholders_of(text) == placeholders_of(text[count..])

  if count > 0 { plain_text_is_skipped(text[1..], count - 1) }
}

// After an opening brace, reading name bytes as far as they go finds the same name as looking for
// the closing brace does.
proof fn name_ends_at(text: [u8], end: Int) {
  require 1 <= end <= text.size and text[0] == '{' and not (text.size > 1 and text[1] == '{')
  require every c in text[1..end] { is_name_byte(c) }
  require end == text.size or not is_name_byte(text[end])

  claim if 1 < end < text.size
      and text[end] == '}'
      and placeholders_of(text[end + 1..]) is some(later) {
    placeholders_of(text) == [text[1..end]] + later
  } else {
    placeholders_of(text) is none
  }
}
