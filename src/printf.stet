// A printf placeholder is a % with a conversion, as in "Delete %s (%2$05d)". A % that's meant to be
// shown is written twice.

// What the claims mean by a text's printf placeholders. Each is given with its position and without
// its %, so "%s (%d)" has "1$s" and "2$d". A text has none if it has a stray %, or if only some are
// numbered. This shares nothing with the code, so that one slip can't change both.
pub spec fn placeholders_of(text: [u8]) -> [[u8]] {
  written = as_written(text) else return []
  if written.all(each => each.has('$')) { return written }
  if written.any(each => each.has('$')) { return [] }
  range_list(0, written.size).map(i => signed_decimal(i + 1) + ['$'] + written[i])
}

// What follows each placeholder's %, or none if a % is neither doubled nor the start of one.
spec fn as_written(text: [u8]) -> [[u8]]? {
  if text.is_empty() { return [] }
  if text[0] != '%' { return as_written(text[1..]) }
  if text.size > 1 and text[1] == '%' { return as_written(text[2..]) }

  last = try text.find_where(is_conversion)
  if not has_parts_in_order(text[1..last]) { return none }
  [text[1..last + 1]] + (try as_written(text[last + 1..]))
}

// What's between a % and its conversion letter. Any of the five parts may be empty.
spec fn has_parts_in_order(text: [u8]) -> Bool {
  any flags in 0..=text.size {
    any width in flags..=text.size {
      any precision in width..=text.size {
        any length in precision..=text.size { has_parts_at(text, flags, width, precision, length) }
      }
    }
  }
}

spec fn has_parts_at(text: [u8], flags: Int, width: Int, precision: Int, length: Int) -> Bool {
  0 <= flags <= width <= precision <= length <= text.size
    and (flags == 0 or is_position(text[..flags]))
    and text[flags..width].all(c => c is '-' | '+' | '#' | '0' | '\'')
    and text[width..precision].all(c => c.is_digit())
    and (precision == length or (text[precision] == '.' and is_number(text[precision + 1..length])))
    and is_length(text[length..])
}

spec fn is_position(text: [u8]) -> Bool {
  text.last() == '$' and is_number(text[..text.size - 1]) and text[0] != '0'
}

spec fn is_number(text: [u8]) -> Bool { not text.is_empty() and text.all(c => c.is_digit()) }

spec fn is_length(text: [u8]) -> Bool {
  text is [] | ['h', 'h'] | ['l', 'l'] | ['h' | 'l' | 'j' | 'z' | 't' | 'L']
}

spec fn is_conversion(c: u8) -> Bool {
  c is 'd' | 'i' | 'o' | 'u' | 'x' | 'X' | 'e' | 'E' | 'f' | 'F' | 'g' | 'G' | 'c' | 's' | 'p'
}

// Both texts use each printf placeholder equally often.
pub spec fn agree(a: Str, b: Str) -> Bool { is_permutation(placeholders_of(a), placeholders_of(b)) }
