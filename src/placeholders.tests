test "finds each placeholder, and skips doubled braces" {
  expect names_in("") == []
  expect names_in(`100% of %s`) == []
  expect names_in(`Przenieś {count} do „{folder_2}”`) == ["count", "folder_2"]
  expect names_in(`{{count}}`) == []
  expect names_in(`{{{count}}}`) == ["count"]
}

test "a stray brace is malformed" {
  expect names_in(each(`{`, `}`, `{}`, `{n`, `n}`, `{ n }`, `{{n}`, `{n}}`, `{a{b}}`, `{ñ}`))
    is none
}

test are_same {
  `{a} to {b}`, `{b} от {a}` => true
  `Open`, `Öffnen`           => true
  `{a} to {b}`, `{a}`        => false
  `{a}`, `{a} {b}`           => false
  `{a}`, `{a} {a}`           => false
  `{a}`, `{A}`               => false
  `{a}`, `{{a}}`             => false
  `{`, `{`                   => false
}

table Piece | text: Str | placeholder: Str? {
  word      | `żółw `   | none
  open      | `{{`      | none
  close     | `}}`      | none
  count     | `{n}`     | "n"
  file      | `{file}`  | "file"
}

test "finds the placeholders that a text was built from" (pieces: List<Piece>) {
  found = names_in(pieces.map(piece => piece.text).join("")) else panic("it's well formed")
  expect found.join(",") == pieces.filter_map(piece => piece.placeholder).join(",")
}

// Every text of up to `size` bytes that can be built from pieces, with the names that it was given.
fn well_formed(size: Int) -> Map<Text, List<Text>> {
  var pieces: List<(Text, List<Text>)> = [("a", []), (" ", []), (`{{`, []), (`}}`, [])]
  for length in 1..=size - 2 {
    pieces.push(("\{{"a".repeat(length)}}", ["a".repeat(length)]))
  }

  var texts = Map<Text, List<Text>>()
  texts[""] = []
  for _ in 0..size {
    for text, names in copy texts {
      for (piece, name) in pieces {
        if text.size + piece.size <= size { texts[text + piece] = names + name }
      }
    }
  }

  texts
}

// The claims' own definition never runs. This tries it, through `names_in`, against the grammar.
test "a short text is well formed exactly if it can be built from pieces" {
  expected = well_formed(6)
  var texts: List<Text> = [""]
  for _ in 0..6 {
    texts = texts.flat_map(text => ["a", " ", `{`, `}`].map(last => text + last))
    for text in texts { expect names_in(text) == expected.get(text) }
  }
}
