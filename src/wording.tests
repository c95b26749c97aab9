const polish = Language { code: "pl", plural_forms: ["one", "few", "many"] }
const japanese = Language { code: "ja", plural_forms: ["other"] }

fn version(forms: SourceForms) -> Version {
  Version { string: Stamp { time: 1, author: "dev" }, number: 1, forms }
}

test "a plural source needs each of the language's forms" {
  files = version([`{n} file`, `{n} files`])
  expect misfit([`{n} plik`, `{n} pliki`, `{n} plików`], files, polish) is none
  expect misfit([`{n} plik`, `{n} pliki`], files, polish) == :form_count(3)
  expect misfit([`{n} 個`], files, japanese) is none
  expect misfit([], files, japanese) == :form_count(1)
}

test "any other source needs one form, which isn't blank" {
  open = version(["Open"])
  expect misfit(["Otwórz"], open, polish) is none
  expect misfit(["a", "b", "c"], open, polish) == :form_count(1)
  expect misfit([each("", " ", "\u{3000}")], open, polish) == :blank_form
}

test "one form with other placeholders spoils the whole translation" {
  var forms: List<Text> = [`{n} plik`, `{n} pliki`, `{n} plików`]
  forms[each(0..3)] = each(`plik`, `{count} plik`, `{n} {n}`, `{n plik`)
  expect misfit(forms, version([`{n} file`, `{n} files`]), polish) == :other_placeholders
}

test "a source's forms have to be well formed, and agree" {
  expect source_misfit([`{n} file`, `{n} files`]) is none
  expect source_misfit([`One file`, `{n} files`]) == :other_placeholders
  expect source_misfit([`Open {`]) == :other_placeholders
  expect source_misfit([""]) == :blank_form
}
