// What `export` writes, and what it leaves alone.
import server/scenarios { CommandResult, check_all_or_nothing, read_file, run_command }
import ./helpers { as_printed, expect_run, with_files }

const japanese = """
  nodes dev
  language ja other
  plurals ja '"0"'
  dev: add trash "%d file" "%d files"
  dev: translate trash ja "%d 個"
  dev: approve trash ja "%d 個"
  dev: translate trash ja "%d 件"
  dev: add open Open
  dev: translate open ja 開く
  """

test "an export has only what ships, and a file gets the bytes that are printed" with scenarios {
  expected = """
    msgid ""
    msgstr ""
    "Language: ja\\n"
    "MIME-Version: 1.0\\n"
    "Content-Type: text/plain; charset=UTF-8\\n"
    "Content-Transfer-Encoding: 8bit\\n"
    "Plural-Forms: nplurals=1; plural=\\"0\\";\\n"

    msgctxt "trash"
    msgid "%d file"
    msgid_plural "%d files"
    msgstr[0] "%d 個"
    """
  with_files([("ja.po", "old ".repeat(999))], () => {
    expect run_command("run", input: "{japanese}\ndev: export ja ja.po\ndev: export ja -")
      == CommandResult { stdout: as_printed(expected) }
    expect read_file("ja.po") == as_printed(expected)
  })
}

test "an export replaces its file whole or not at all" with scenarios {
  with_files([("ja.po", "old")], () => {
    check_all_or_nothing("run", input: "{japanese}\ndev: export ja ja.po")
  })
}

test "a node that's down leaves the file alone" with scenarios {
  with_files([("ja.po", "old")], () => {
    expect run_command("run", input: "{japanese}\ndev: crash\ndev: export ja ja.po")
      == CommandResult { stdout: "line 11: dev is down\n" }
    expect read_file("ja.po") == "old"
  })
}

test "a file that can't be written stops the run" with scenarios {
  with_files([], () => {
    expect run_command("run", input: "{japanese}\ndev: export ja po/ja.po\ndev: release")
      == CommandResult {
        exit_code: 2,
        stderr: "translations: \"po/ja.po\": no such file or folder\n",
      }
  })
}

test "exporting without a formula is a script error" with scenarios {
  with_files([], () => {
    expect run_command("run", input: "nodes dev\nlanguage pl one few many\ndev: export pl -\n")
      == CommandResult {
        exit_code: 2,
        stderr: "translations: line 3: \"pl\" isn't on an earlier plurals line\n",
      }
  })
}

test "a catalog goes from a template to an export, and back in unchanged" with scenarios {
  template = """
    #, fuzzy
    msgid ""
    msgstr ""
    "Content-Type: text/plain; charset=CHARSET\\n"

    #: menu.c:12
    msgctxt "trash"
    msgid "Delete %d file"
    msgid_plural "Delete %d files"
    msgstr[0] ""
    msgstr[1] ""

    msgctxt "quit"
    msgid "Quit \\"\{app}\\"?\\nUnsaved work is lost.\\n"
    msgstr ""

    msgctxt "help"
    msgid "Help"
    msgstr ""

    msgctxt "open"
    msgid "Open\\tC:\\\\"
    msgstr ""

    """
  polish = """
    msgctxt "trash"
    msgid "Delete %d file"
    msgid_plural "Delete %d files"
    msgstr[0] "Usuń %d plik"
    msgstr[1] "Usuń %d pliki"
    msgstr[2] "Usuń %d plików"

    msgctxt "help"
    msgid "Help"
    msgstr ""

    msgctxt "open"
    msgid "Open\\tC:\\\\"
    msgstr "Otwórz\\tC:\\\\"

    msgctxt "quit"
    msgid ""
    "Quit \\"\{app}\\"?\\n"
    "Unsaved work is lost.\\n"
    msgstr ""
    "Zamknąć „\{app}”?\\n"
    "Zmiany zostaną "
    "utracone.\\n"

    """
  input = """
    nodes dev ola
    language pl one few many
    plurals pl "n==1 ? 0 : n%10>=2 && n%10<=4 && (n%100<10 || n%100>=20) ? 1 : 2"
    dev: template app.pot
    dev: sync ola
    ola: import pl pl.po
    ola: export pl -
    ola: review pl pl.po
    ola: translate help pl "Pomoc"
    ola: sync dev
    dev: export pl -
    dev: export pl out.po
    dev: import pl out.po
    dev: template out.po
    """
  stdout = """
    line 4: template: 4 added, 0 reworded, 0 renamed, 0 removed, 0 unchanged, 0 refused
    line 6: import: 3 new, 0 late, 0 unchanged, 1 skipped, 0 refused
    msgid ""
    msgstr ""
    "Language: pl\\n"
    "MIME-Version: 1.0\\n"
    "Content-Type: text/plain; charset=UTF-8\\n"
    "Content-Transfer-Encoding: 8bit\\n"
    "Plural-Forms: nplurals=3; plural=n==1 ? 0 : n%10>=2 && n%10<=4 && (n%100<10 || n%100>=20) ? 1 : 2;\\n"
    line 8: review: 3 approved, 0 late, 0 unchanged, 1 skipped, 0 refused
    msgid ""
    msgstr ""
    "Language: pl\\n"
    "MIME-Version: 1.0\\n"
    "Content-Type: text/plain; charset=UTF-8\\n"
    "Content-Transfer-Encoding: 8bit\\n"
    "Plural-Forms: nplurals=3; plural=n==1 ? 0 : n%10>=2 && n%10<=4 && (n%100<10 || n%100>=20) ? 1 : 2;\\n"

    msgctxt "open"
    msgid "Open\\tC:\\\\"
    msgstr "Otwórz\\tC:\\\\"

    msgctxt "quit"
    msgid "Quit \\"\{app}\\"?\\nUnsaved work is lost.\\n"
    msgstr "Zamknąć „\{app}”?\\nZmiany zostaną utracone.\\n"

    msgctxt "trash"
    msgid "Delete %d file"
    msgid_plural "Delete %d files"
    msgstr[0] "Usuń %d plik"
    msgstr[1] "Usuń %d pliki"
    msgstr[2] "Usuń %d plików"
    line 13: import: 0 new, 0 late, 3 unchanged, 0 skipped, 0 refused
    line 14: template: 0 added, 0 reworded, 0 renamed, 0 removed, 3 unchanged, 0 refused
    """
  expect_run(input, stdout, [("app.pot", template), ("pl.po", polish)])
}
