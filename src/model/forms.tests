// Whether forms fit a source, in the plain model. It only knows the texts that random runs draw.

// The white space, control characters and default ignorable characters that these runs use.
const invisible: List<Char> = [' ', '\n', '\u{7}', '\u{200B}', '\u{2060}']

// A form's printf placeholders, each with its position.
fn numbered(form: Str) -> List<Text> {
  words = form.words().filter(word => word.starts_with("%") and word != "%%")
  if words.has("%") or 0 < form.count("$") < words.size { return [] }
  if form.has('$') { return words.map(word => copy word).sorted() }
  List.filled_by(words.size, i => "%{i + 1}${words[i][1..]}")
}

pub fn are_like(forms: [Text], original: Str) -> Bool {
  forms.all(form => {
    form.chars.any(c => not invisible.has(c))
      and form.count(`{n}`) == original.count(`{n}`)
      and numbered(form) == numbered(original)
  })
}

pub fn break_like(forms: [Text], original: Str) -> Bool {
  ["^\n", "\n^"].all(
    edge => forms.all(form => "^{form}^".count(edge) == "^{original}^".count(edge))
  )
}

pub fn are_usable(forms: [Text], original: Str) -> Bool {
  are_like(forms, original)
    and break_like(forms, original)
    and not forms.any(form => form.chars.any(c => Int(c) is 0 | 4))
}
