// A printf placeholder is a % with a conversion, as in "Delete %s (%2$05d)". A % that's meant to be
// shown is written twice.

const digits = ascii_set("0123456789")
const flag_bytes = ascii_set("-+#0'")
const conversions = ascii_set("diouxXeEfFgGcsp")

// What the claims mean by a text's printf placeholders. Each is given with its position and without
// its %, so "%s (%d)" has "1$s" and "2$d". A text has none if it has a stray %, or if only some are
// numbered. This shares nothing with the code, so that one slip can't change both.
pub spec fn placeholders_of(text: [u8]) -> [[u8]] {
  opaque
  written = as_written(text) else return []
  if written.all(each => each.has('$')) { return written }
  if written.any(each => each.has('$')) { return [] }
  range_list(0, written.size).map(i => signed_decimal(i + 1) + ['$'] + written[i])
}

// What follows each placeholder's %, or none if a % is neither doubled nor the start of one.
spec fn as_written(text: [u8]) -> [[u8]]? {
  if text.is_empty() { return [] }
  if text[0] != '%' { return as_written(text[1..]) }
  if text.size > 1 and text[1] == '%' { return as_written(text[2..]) }

  last = try text.find_where(is_conversion)
  if not has_parts_in_order(text[1..last]) { return none }
  [text[1..last + 1]] + (try as_written(text[last + 1..]))
}

// What's between a % and its conversion letter. Any of the five parts may be empty.
spec fn has_parts_in_order(text: [u8]) -> Bool {
  any flags in 0..=text.size {
    any width in flags..=text.size {
      any precision in width..=text.size {
        any length in precision..=text.size { has_parts_at(text, flags, width, precision, length) }
      }
    }
  }
}

spec fn has_parts_at(text: [u8], flags: Int, width: Int, precision: Int, length: Int) -> Bool {
  0 <= flags <= width <= precision <= length <= text.size
    and (flags == 0 or is_position(text[..flags]))
    and text[flags..width].all(c => c is '-' | '+' | '#' | '0' | '\'')
    and text[width..precision].all(c => c.is_digit())
    and (precision == length or (text[precision] == '.' and is_number(text[precision + 1..length])))
    and is_length(text[length..])
}

spec fn is_position(text: [u8]) -> Bool {
  text.last() == '$' and is_number(text[..text.size - 1]) and text[0] != '0'
}

spec fn is_number(text: [u8]) -> Bool { not text.is_empty() and text.all(c => c.is_digit()) }

spec fn is_length(text: [u8]) -> Bool {
  text is [] | ['h', 'h'] | ['l', 'l'] | ['h' | 'l' | 'j' | 'z' | 't' | 'L']
}

spec fn is_conversion(c: u8) -> Bool {
  c is 'd' | 'i' | 'o' | 'u' | 'x' | 'X' | 'e' | 'E' | 'f' | 'F' | 'g' | 'G' | 'c' | 's' | 'p'
}

// Both texts use each printf placeholder equally often.
pub spec fn agree(a: Str, b: Str) -> Bool { is_permutation(placeholders_of(a), placeholders_of(b)) }

pub fn are_same(a: Str, b: Str) -> Bool {
  claim result == agree(a, b)

  in_a = placeholders_in(a)
  in_b = placeholders_in(b)
  prove identical(placeholders_of(a), in_a) and identical(placeholders_of(b), in_b)
  prove agree(a, b) == is_permutation(in_a, in_b)
  in_a.sorted() == in_b.sorted()
}

// Positions stay as text, so none is too large.
fn placeholders_in(text: Str) -> List<Text> {
  claim result == placeholders_of(text)

  found = read_all(text) else return []
  numbered = found.count(each => each.has('$'))
  if numbered == found.size { return found }
  if numbered > 0 { return [] }
  List.filled_by(found.size, i => "{i + 1}${found[i]}")
}

fn read_all(text: Str) -> List<Text>? {
  claim result == as_written(text)

  var rest = text, found = List<Text>()
  loop {
    invariant match as_written(rest) {
      some(later) => as_written(text) == found + later
      none => as_written(text) is none
    }

    start = rest.bytes.find_or_end('%')
    proof plain_text_is_skipped(rest, start)
    rest = rest[start..]
    if rest.is_empty() { return found }
    if rest.get(1) == '%' {
      rest = rest[2..]
      continue
    }

    last = try rest.find_in(conversions)
    if not is_well_formed(rest.bytes[1..last]) { return none }
    found.push(rest[1..last + 1])
    rest = rest[last + 1..]
  }
}

fn is_well_formed(parts: [u8]) -> Bool {
  claim result == has_parts_in_order(parts)

  number_end = parts.skip(0, digits)
  is_numbered = number_end > 0 and parts[0] != '0' and parts.get(number_end) == '$'
  flags = if is_numbered { number_end + 1 } else { 0 }
  width = parts.skip(flags, flag_bytes)
  precision = parts.skip(width, digits)
  length = if parts.get(precision) == '.' { parts.skip(precision + 1, digits) } else { precision }

  prove if length != precision + 1 and is_length(parts[length..]) {
    has_parts_at(parts, flags, width, precision, length)
  }

  if length == precision + 1 { return false }  // The dot has no digits.
  parts[length..] is "" | "hh" | "h" | "l" | "ll" | "j" | "z" | "t" | "L"
}

proof fn plain_text_is_skipped(text: [u8], count: Int) {
  require 0 <= count <= text.size
  require every i in 0..count { text[i] != '%' }

  claim as_written(text) == as_written(text[count..])

  if count > 0 { plain_text_is_skipped(text[1..], count - 1) }
}
