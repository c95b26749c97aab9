const polish = Language { code: "pl", plural_forms: ["one", "few", "many"] }
const japanese = Language { code: "ja", plural_forms: ["other"] }

fn version(forms: SourceForms) -> Version {
  Version { string: Stamp { time: 1, author: "dev" }, number: 1, forms }
}

test "a plural source needs each of the language's forms" {
  files = version([`{n} file`, `{n} files`])
  expect misfit([`{n} plik`, `{n} pliki`, `{n} plików`], files, polish) is none
  expect misfit([`{n} plik`, `{n} pliki`], files, polish) == :form_count(3)
  expect misfit([`{n} 個`], files, japanese) is none
  expect misfit([], files, japanese) == :form_count(1)
}

test "any other source needs one form, which isn't blank" {
  open = version(["Open"])
  expect misfit(["Otwórz"], open, polish) is none
  expect misfit(["a", "b", "c"], open, polish) == :form_count(1)
  expect misfit([each("", " ", "\u{3000}")], open, polish) == :blank_form
}

// White_Space, Cc and Default_Ignorable_Code_Point, from Unicode's own lists.
fn is_listed_as_invisible(code: Int) -> Bool {
  code is 0x9..=0xD | 0x20 | 0x85 | 0xA0 | 0x1680 | 0x2000..=0x200A | 0x2028 | 0x2029 | 0x202F
    or code is 0x205F | 0x3000
    or code is 0x0..=0x1F | 0x7F..=0x9F
    or code is 0xAD | 0x34F | 0x61C | 0x115F | 0x1160 | 0x17B4 | 0x17B5 | 0x180B..=0x180F
    or code is 0x200B..=0x200F | 0x202A..=0x202E | 0x2060..=0x206F | 0x3164 | 0xFE00..=0xFE0F
    or code is 0xFEFF | 0xFFA0 | 0xFFF0..=0xFFF8 | 0x1BCA0..=0x1BCA3 | 0x1D173..=0x1D17A
    or code is 0xE0000..=0xE0FFF
}

test "any character, among invisible ones, leaves a form blank exactly if it's invisible too" {
  for code in u32(0)..=0x10FFFF {
    c = Char.of(code) else continue
    is_refused = source_misfit(["\u{200B}{c} "]) == :blank_form
    expect (code, is_refused) == (code, is_listed_as_invisible(code))
  }
}

test "one blank form spoils a source or a translation" {
  blank: Text = each("\u{200B}", " \u{7}\u{AD} ")
  var forms: List<Text> = ["plik", "pliki", "plików"]
  forms[each(0..3)] = blank
  expect misfit(forms, version(["file", "files"]), polish) == :blank_form
  expect source_misfit(["file", blank]) == :blank_form
}

test "one form with other placeholders spoils the whole translation" {
  var forms: List<Text> = [`{n} plik`, `{n} pliki`, `{n} plików`]
  forms[each(0..3)] = each(`plik`, `{count} plik`, `{n} {n}`, `{n plik`)
  expect misfit(forms, version([`{n} file`, `{n} files`]), polish) == :other_placeholders
}

test "a source's forms have to be well formed, and agree" {
  expect source_misfit([`{n} file`, `{n} files`]) is none
  expect source_misfit([`One file`, `{n} files`]) == :other_placeholders
  expect source_misfit([`Open {`]) == :other_placeholders
  expect source_misfit([""]) == :blank_form
}

test "a form begins and ends with a line break just as its source does" {
  shapes: List<Text> = ["a", "\na", "a\n", "\na\n"]
  (original, form) = (shapes[each(0..4)], shapes[each(0..4)])
  expected: Misfit? = if form == original { none } else { :outer_line_breaks }
  expect misfit([form], version([original]), polish) == expected
  expect misfit([original, original, form], version([original, original]), polish) == expected
  expect source_misfit([original, form]) == expected
}

test "other line breaks are free, and the outer ones are checked after the placeholders" {
  expect misfit([each("a\nb\n", "a\n\n", "\r\na\r\n")], version(["Done\n"]), polish) is none
  expect misfit(["a"], version(["%s\n"]), polish) == :other_placeholders
  expect misfit(["%d", "%d\n", "a\n"], version(["%d\n", "%d\n"]), polish) == :other_placeholders
  expect misfit(["\n"], version(["Done"]), polish) == :blank_form
}

test "of the control characters, only U+0000 and U+0004 spoil a form that has visible text" {
  code = u32(each(0..0x20))
  form = "a{Char.of(code) else panic("it's below the surrogates")}b"
  expected: Misfit? = if code is 0 | 4 { :reserved_character } else { none }
  expect misfit(["a", "b", form], version(["file", "files"]), polish) == expected
  expect source_misfit(["file", form]) == expected
}

test "U+0000 and U+0004 are checked last" {
  reserved = each("\u{0}", "\u{4}")
  expect misfit(["a{reserved}", "b"], version(["Done"]), polish) == :form_count(1)
  expect misfit(["{reserved}"], version(["Done"]), polish) == :blank_form
  expect misfit(["a{reserved}"], version(["%s"]), polish) == :other_placeholders
  expect source_misfit(["a{reserved}", "b\n"]) == :outer_line_breaks
}
