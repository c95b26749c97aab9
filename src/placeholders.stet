// A placeholder is a name in braces, as in "Delete {count} files". A brace that's meant to be shown
// is written twice.
import scan

const name_bytes = ascii_set_where(c => c is 'a'..='z' | 'A'..='Z' | '0'..='9' | '_')
const braces = ascii_set(`{}`)

// Returns the placeholders' names in order, or none if a brace is neither doubled nor part of one.
pub fn names_in(text: Str) -> List<Text>? {
  var scanner = scan.new(text), names = List<Text>()
  loop {
    _ = scanner.eat_until_one_of(braces)
    if scanner.is_at_end() { return names }
    if scanner.eat(`{{`) or scanner.eat(`}}`) { continue }
    if not scanner.eat(`{`) { return none }

    name = scanner.eat_while(name_bytes)
    if name.is_empty() or not scanner.eat(`}`) { return none }
    names.push(name)
  }
}

// Both texts are well formed, and use each placeholder equally often.
pub spec fn agree(a: Str, b: Str) -> Bool {
  names_in(a) is some(in_a) and names_in(b) is some(in_b) and is_permutation(in_a, in_b)
}

// Languages put words in different orders, so the placeholders may move.
pub fn are_same(a: Str, b: Str) -> Bool {
  claim result == agree(a, b)

  in_a = names_in(a) else return false
  in_b = names_in(b) else return false
  in_a.sorted() == in_b.sorted()
}
