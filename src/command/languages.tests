// A file whose header names another language stops `import` and `review`.
import server/scenarios { CommandResult, run_command }
import ./helpers { entry, expect_run, with_files }

fn header(language: Str) -> Text {
  "msgid \"\"\nmsgstr \"\"\n\"Language-Team: French\\n\"\n\"Language: {language}\\n\"\n\n"
}

fn stopped_by(file: Str, found: Str, wanted: Str) -> CommandResult {
  stderr = "translations: {file}: its header says that it's in {found}, and not in {wanted}\n"
  CommandResult { exit_code: 2, stderr }
}

type Code = de | fi | fil | pl

table Suffix | ending: Str {
  plain      | ""
  region     | "_AT"
  tag        | "-Latn-fi"
  encoding   | ".UTF-8"
  modifier   | "@de_AT"
}

// One way to write a language's code.
data Spelling { code: Code, suffix: Suffix, is_upper: Bool }

fn Spelling.spelled(self) -> Text {
  (if @is_upper { @code.name.upper_ascii() } else { copy @code.name }) + @suffix.ending
}

// What a header has before and after the value of its first Language line.
table Layout | before: Str     | after: Str {
  usual      | `Language: `    | `\n`
  bare       | `Language:`     | ""
  padded     | `Language: \t`  | ` \r\n`
  continued  | `Lang" "uage: ` | `" "\n`
  repeated   | `Language: `    | `\nLanguage: de\n`
  decoyed    | `X-Language: de\n Language: de\nlanguage: de\nLanguage: ` | `\n`
}

test "a file in another language stops an import" with scenarios {
  input = """
    nodes dev anna
    language de one other
    dev: add open Open
    dev: import de pl.po
    dev: review de pl.po
    dev: release
    """
  with_files([("pl.po", header("pl") + entry("open", "Open", "Otwórz"))], () => {
    expect run_command("run", input: input) == stopped_by("pl.po", "pl", "de")
  })
}

test "a file in another language stops a review, even if its code begins the same" with scenarios {
  input = """
    nodes dev
    language fi one other
    dev: add open Open
    dev: translate open fi OK
    dev: review fi fil.po
    dev: release
    """
  with_files([("fil.po", header("fil") + entry("open", "Open", "OK"))], () => {
    expect run_command("run", input: input) == stopped_by("fil.po", "fil", "fi")
  })
}

test "a region or an empty language passes, and a template may be in any language" with scenarios {
  input = """
    nodes dev anna
    language de one other
    language pt_BR one other
    dev: template fr.po
    dev: import de at.po
    dev: review de unnamed.po
    dev: import pt_BR pt.po
    dev: release
    """
  stdout = """
    line 4: template: 1 added, 0 reworded, 0 renamed, 0 removed, 0 unchanged, 0 refused
    line 5: import: 1 new, 0 late, 0 unchanged, 0 skipped, 0 refused
    line 6: review: 1 approved, 0 late, 0 unchanged, 0 skipped, 0 refused
    line 7: import: 1 new, 0 late, 0 unchanged, 0 skipped, 0 refused

    == release at dev ==
    catalog de: 1 of 1 string
      open = "Öffnen"
    catalog pt_BR: 0 of 1 string
    awaiting review pt_BR:
      open v1 "Open"
        "Abrir" by dev: not approved

    """
  expect_run(input, stdout, [
    ("fr.po", header("fr") + entry("open", "Open", "Ouvrir")),
    ("at.po", header("DE-at") + entry("open", "Open", "Öffnen")),
    ("unnamed.po", header("") + entry("open", "Open", "Öffnen")),
    ("pt.po", header("pt") + entry("open", "Open", "Abrir")),
  ])
}

test "a malformed file is reported as that, whatever its language" with scenarios {
  with_files([("pl.po", header("pl") + "msgctxt \"open")], () => {
    expect run_command("run", input: "nodes dev\nlanguage de other\ndev: import de pl.po")
      == CommandResult { exit_code: 2, stderr: "translations: pl.po:6: a string isn't closed\n" }
  })
}

test "a file is taken in exactly if its header names no other language" (
  declared: Spelling,
  named: Spelling?,
  layout: Layout,
  is_fuzzy: Bool,
  is_header_last: Bool,
) with scenarios {
  (wanted, found) = (declared.spelled(), named.map(spelling => spelling.spelled()) else "")
  flags = if is_fuzzy { "#, fuzzy\n" } else { "" }
  head = "{flags}msgid \"\"\nmsgstr \"{layout.before}{found}{layout.after}\"\n"
  body = entry("open", "Open", "OK")
  (verb, counted) = each(("import", "0 new, 0 late, 1"), ("review", "1 approved, 0 late, 0"))
  is_down = each(false, true)
  input = """
    nodes dev
    language {wanted} other
    dev: add open Open
    dev: translate open {wanted} OK
    dev: {if is_down { "crash" } else { "online" }}
    dev: {verb} {wanted} x.po
    """
  printed = if is_down {
    "dev is down"
  } else {
    "{verb}: {counted} unchanged, 0 skipped, 0 refused"
  }

  expected = if named is some(other) and other.code != declared.code {
    stopped_by("x.po", found, wanted)
  } else {
    CommandResult { stdout: "line 6: {printed}\n" }
  }

  with_files([("x.po", if is_header_last { body + head } else { head + body })], () => {
    expect run_command("run", input: input) == expected
  })
}
