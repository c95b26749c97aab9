test "finds each placeholder, and skips doubled braces" {
  expect names_in("") == []
  expect names_in(`100% of %s`) == []
  expect names_in(`Przenieś {count} do „{folder_2}”`) == ["count", "folder_2"]
  expect names_in(`{{count}}`) == []
  expect names_in(`{{{count}}}`) == ["count"]
}

test "a stray brace is malformed" {
  expect names_in(each(`{`, `}`, `{}`, `{n`, `n}`, `{ n }`, `{{n}`, `{n}}`, `{a{b}}`, `{ñ}`))
    is none
}

test are_same {
  `{a} to {b}`, `{b} от {a}` => true
  `Open`, `Öffnen`           => true
  `{a} to {b}`, `{a}`        => false
  `{a}`, `{a} {b}`           => false
  `{a}`, `{a} {a}`           => false
  `{a}`, `{A}`               => false
  `{a}`, `{{a}}`             => false
  `{`, `{`                   => false
}

table Piece | text: Str | placeholder: Str? {
  word      | `żółw `   | none
  open      | `{{`      | none
  close     | `}}`      | none
  count     | `{n}`     | "n"
  file      | `{file}`  | "file"
}

test "finds the placeholders that a text was built from" (pieces: List<Piece>) {
  found = names_in(pieces.map(piece => piece.text).join("")) else panic("it's well formed")
  expect found.join(",") == pieces.filter_map(piece => piece.placeholder).join(",")
}
