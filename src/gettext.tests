// These tests run the real main on a simulated machine, with scripts that name PO files.
import server/scenarios { CommandResult, check_all_or_nothing, read_file, run_command }
import ./command/helpers { as_printed, expect_run, with_files }

fn entry(key: Str, source: Str, form: Str = "") -> Text {
  "msgctxt \"{key}\"\nmsgid \"{source}\"\nmsgstr \"{form}\"\n\n"
}

const japanese = """
  nodes dev
  language ja other
  plurals ja '"0"'
  dev: add trash "%d file" "%d files"
  dev: translate trash ja "%d 個"
  dev: approve trash ja "%d 個"
  dev: translate trash ja "%d 件"
  dev: add open Open
  dev: translate open ja 開く
  """

test "an export has only what ships, and a file gets the bytes that are printed" with scenarios {
  expected = """
    msgid ""
    msgstr ""
    "Language: ja\\n"
    "MIME-Version: 1.0\\n"
    "Content-Type: text/plain; charset=UTF-8\\n"
    "Content-Transfer-Encoding: 8bit\\n"
    "Plural-Forms: nplurals=1; plural=\\"0\\";\\n"

    msgctxt "trash"
    msgid "%d file"
    msgid_plural "%d files"
    msgstr[0] "%d 個"
    """
  with_files([("ja.po", "old ".repeat(999))], () => {
    expect run_command("run", input: "{japanese}\ndev: export ja ja.po\ndev: export ja -")
      == CommandResult { stdout: as_printed(expected) }
    expect read_file("ja.po") == as_printed(expected)
  })
}

test "an export replaces its file whole or not at all" with scenarios {
  with_files([("ja.po", "old")], () => {
    check_all_or_nothing("run", input: "{japanese}\ndev: export ja ja.po")
  })
}

test "a node that's down leaves the file alone" with scenarios {
  with_files([("ja.po", "old")], () => {
    expect run_command("run", input: "{japanese}\ndev: crash\ndev: export ja ja.po")
      == CommandResult { stdout: "line 11: dev is down\n" }
    expect read_file("ja.po") == "old"
  })
}

test "a file that can't be written stops the run" with scenarios {
  with_files([], () => {
    expect run_command("run", input: "{japanese}\ndev: export ja po/ja.po\ndev: release")
      == CommandResult {
        exit_code: 2,
        stderr: "translations: \"po/ja.po\": no such file or folder\n",
      }
  })
}

test "exporting without a formula is a script error" with scenarios {
  with_files([], () => {
    expect run_command("run", input: "nodes dev\nlanguage pl one few many\ndev: export pl -\n")
      == CommandResult {
        exit_code: 2,
        stderr: "translations: line 3: \"pl\" isn't on an earlier plurals line\n",
      }
  })
}

test "a file that's cut short or missing stops the run when its line comes" with scenarios {
  input = """
    nodes dev
    language de one other
    dev: add save "Save"
    dev: template cut.pot prune
    dev: release
    """
  with_files([("cut.pot", entry("open", "Open") + "msgctxt \"save\"\nmsgid \"Sa")], () => {
    expect run_command("run", input: input)
      == CommandResult { exit_code: 2, stderr: "translations: cut.pot:6: a string isn't closed\n" }
    expect run_command("run", input: "nodes dev\ndev: crash\ndev: release\ndev: template x.pot")
      == CommandResult {
        exit_code: 2,
        stdout: "line 3: dev is down\n",
        stderr: "translations: \"x.pot\": no such file or folder\n",
      }
  })
}

test "only prune renames or removes, and an unchanged entry settles nothing" with scenarios {
  input = """
    nodes dev eve
    dev: add save Save
    dev: add open Open
    dev: sync eve
    dev: reword save Keep
    eve: reword save Store
    dev: sync eve
    dev: template app.pot
    dev: release
    """
  stdout = """
    line 8: template: 1 added, 0 reworded, 0 renamed, 0 removed, 1 unchanged, 0 refused

    == release at dev ==
    competing sources:
      save v2 "Store"
        also worded v2 "Keep"

    """
  expect_run(input, stdout, [("app.pot", entry("save", "Store") + entry("file.open", "Open"))])
}

test "prune follows strings that share a key, as their labels change" with scenarios {
  input = """
    nodes a b c d
    language de other
    a: add open A
    b: add open B
    b: translate open de Be
    b: approve open de Be
    c: add open C
    d: add open D
    a: sync b
    a: sync c
    a: sync d
    a: template has.pot prune
    a: template lacks.pot prune
    a: release
    """
  other = each("A", "C", "D")
  stdout = """
    line 12: template: 0 added, 0 reworded, 0 renamed, 0 removed, 1 unchanged, 0 refused
    line 13: template: 0 added, 0 reworded, 2 renamed, 2 removed, 0 unchanged, 0 refused

    == release at a ==
    catalog de: 1 of 2 strings
      y = "Be"
    untranslated de:
      x v1 "{other}"

    """
  expect_run(input, stdout, [
    ("has.pot", entry("open", "D")),
    ("lacks.pot", entry("x", other) + entry("y", "B")),
  ])
}

test "losing power keeps the refusals so far, and plain removals come last, by key" with scenarios {
  input = """
    nodes dev
    language de other
    dev: add b B
    dev: add a A
    dev: tear 100
    dev: template app.pot prune
    dev: template empty.pot
    dev: restart
    dev: tear 100
    dev: template app.pot prune
    dev: restart
    dev: release
    """
  stdout = """
    line 6: dev refused z: the source can't be used, since a form is blank
    line 6: dev lost power while writing, and didn't confirm the write
    line 7: dev is down
    line 10: dev refused z: the source can't be used, since a form is blank
    line 10: dev lost power while writing, and didn't confirm the write

    == release at dev ==
    catalog de: 0 of 2 strings
    untranslated de:
      b v1 "B"
      c v1 "C"

    """
  expect_run(input, stdout, [("app.pot", entry("z", "") + entry("c", "C")), ("empty.pot", "")])
}

test "a catalog goes from a template to an export, and back in unchanged" with scenarios {
  template = """
    #, fuzzy
    msgid ""
    msgstr ""
    "Content-Type: text/plain; charset=CHARSET\\n"

    #: menu.c:12
    msgctxt "trash"
    msgid "Delete %d file"
    msgid_plural "Delete %d files"
    msgstr[0] ""
    msgstr[1] ""

    msgctxt "quit"
    msgid "Quit \\"\{app}\\"?\\nUnsaved work is lost.\\n"
    msgstr ""

    msgctxt "help"
    msgid "Help"
    msgstr ""

    msgctxt "open"
    msgid "Open\\tC:\\\\"
    msgstr ""

    """
  polish = """
    msgctxt "trash"
    msgid "Delete %d file"
    msgid_plural "Delete %d files"
    msgstr[0] "Usuń %d plik"
    msgstr[1] "Usuń %d pliki"
    msgstr[2] "Usuń %d plików"

    msgctxt "help"
    msgid "Help"
    msgstr ""

    msgctxt "open"
    msgid "Open\\tC:\\\\"
    msgstr "Otwórz\\tC:\\\\"

    msgctxt "quit"
    msgid ""
    "Quit \\"\{app}\\"?\\n"
    "Unsaved work is lost.\\n"
    msgstr ""
    "Zamknąć „\{app}”?\\n"
    "Zmiany zostaną "
    "utracone.\\n"

    """
  input = """
    nodes dev ola
    language pl one few many
    plurals pl "n==1 ? 0 : n%10>=2 && n%10<=4 && (n%100<10 || n%100>=20) ? 1 : 2"
    dev: template app.pot
    dev: sync ola
    ola: import pl pl.po
    ola: export pl -
    ola: review pl pl.po
    ola: translate help pl "Pomoc"
    ola: sync dev
    dev: export pl -
    dev: export pl out.po
    dev: import pl out.po
    dev: template out.po
    """
  stdout = """
    line 4: template: 4 added, 0 reworded, 0 renamed, 0 removed, 0 unchanged, 0 refused
    line 6: import: 3 new, 0 late, 0 unchanged, 1 skipped, 0 refused
    msgid ""
    msgstr ""
    "Language: pl\\n"
    "MIME-Version: 1.0\\n"
    "Content-Type: text/plain; charset=UTF-8\\n"
    "Content-Transfer-Encoding: 8bit\\n"
    "Plural-Forms: nplurals=3; plural=n==1 ? 0 : n%10>=2 && n%10<=4 && (n%100<10 || n%100>=20) ? 1 : 2;\\n"
    line 8: review: 3 approved, 0 late, 0 unchanged, 1 skipped, 0 refused
    msgid ""
    msgstr ""
    "Language: pl\\n"
    "MIME-Version: 1.0\\n"
    "Content-Type: text/plain; charset=UTF-8\\n"
    "Content-Transfer-Encoding: 8bit\\n"
    "Plural-Forms: nplurals=3; plural=n==1 ? 0 : n%10>=2 && n%10<=4 && (n%100<10 || n%100>=20) ? 1 : 2;\\n"

    msgctxt "open"
    msgid "Open\\tC:\\\\"
    msgstr "Otwórz\\tC:\\\\"

    msgctxt "quit"
    msgid "Quit \\"\{app}\\"?\\nUnsaved work is lost.\\n"
    msgstr "Zamknąć „\{app}”?\\nZmiany zostaną utracone.\\n"

    msgctxt "trash"
    msgid "Delete %d file"
    msgid_plural "Delete %d files"
    msgstr[0] "Usuń %d plik"
    msgstr[1] "Usuń %d pliki"
    msgstr[2] "Usuń %d plików"
    line 13: import: 0 new, 0 late, 3 unchanged, 0 skipped, 0 refused
    line 14: template: 0 added, 0 reworded, 0 renamed, 0 removed, 3 unchanged, 0 refused
    """
  expect_run(input, stdout, [("app.pot", template), ("pl.po", polish)])
}

test "a late file answers the versions with its source texts" with scenarios {
  late = """
    msgctxt "save"
    msgid "Save"
    msgstr "Speichern"

    msgctxt "print"
    msgid "Print"
    msgstr "Drucken"

    msgctxt "open"
    msgid "Open"
    msgstr "Öffnen"

    msgctxt "quit"
    msgid "Quit"
    msgstr "Beenden"

    """
  other = """
    msgctxt "save"
    msgid "Save all"
    msgstr "Alle speichern"

    msgctxt "store"
    msgid "Save as"
    msgstr "Ablegen unter"

    """
  input = """
    nodes dev
    language de one other
    dev: template old.po
    dev: reword save "Save as"
    dev: translate save de "Speichern unter"
    dev: approve save de "Speichern unter"
    dev: reword print "Print…"
    dev: rename open file.open
    dev: add open "Unlocked"
    dev: remove quit
    dev: import de old.po
    dev: review de old.po
    dev: import de other.po
    dev: release
    """
  stdout = """
    line 3: template: 4 added, 0 reworded, 0 renamed, 0 removed, 0 unchanged, 0 refused
    line 11: import: 1 new, 3 late, 0 unchanged, 0 skipped, 0 refused
    line 12: review: 1 approved, 3 late, 0 unchanged, 0 skipped, 0 refused
    line 13: dev refused save: it has no source with that key and text
    line 13: dev refused store: it has no source with that key and text
    line 13: import: 0 new, 0 late, 0 unchanged, 0 skipped, 2 refused

    == release at dev ==
    catalog de: 2 of 4 strings
      file.open = "Öffnen"
      save = "Speichern unter"
    stale de:
      print v2 "Print…"
        was v1 "Print" = "Drucken"
        draft 1: "Drucken" (76% match with "Print")
      quit was removed
        was v1 "Quit" = "Beenden"
    untranslated de:
      open v1 "Unlocked"

    """
  expect_run(input, stdout, [("old.po", late), ("other.po", other)])
}

test "prune renames only one to one, and keeps a refused entry's string" with scenarios {
  first = """
    msgctxt "open"
    msgid "Open"
    msgstr ""

    msgctxt "save"
    msgid "Save"
    msgstr ""

    msgctxt "close"
    msgid "Close"
    msgstr ""

    msgctxt "find"
    msgid "Find \{what}"
    msgstr ""

    """
  german = """
    msgctxt "open"
    msgid "Open"
    msgstr "Öffnen"

    msgctxt "save"
    msgid "Save"
    msgstr "Speichern"

    msgctxt "close"
    msgid "Close"
    msgstr "Schließen"

    msgctxt "find"
    msgid "Find \{what}"
    msgstr "\{what} suchen"

    """
  extra = """
    msgctxt "help"
    msgid "Help"
    msgstr ""

    """
  second = """
    msgctxt "file.open"
    msgid "Open"
    msgstr ""

    msgctxt "save"
    msgid "Save as"
    msgstr ""

    msgctxt "tab.close"
    msgid "Close"
    msgstr ""

    msgctxt "window.close"
    msgid "Close"
    msgstr ""

    msgctxt "find"
    msgid "Find \{what"
    msgstr ""

    msgctxt "help"
    msgid "Help"
    msgstr ""

    """
  input = """
    nodes dev
    language de one other
    dev: template 1.pot
    dev: import de de.po
    dev: review de de.po
    dev: template extra.pot
    dev: template 2.pot prune
    dev: template 2.pot prune
    dev: release
    """
  stdout = """
    line 3: template: 4 added, 0 reworded, 0 renamed, 0 removed, 0 unchanged, 0 refused
    line 4: import: 4 new, 0 late, 0 unchanged, 0 skipped, 0 refused
    line 5: review: 4 approved, 0 late, 0 unchanged, 0 skipped, 0 refused
    line 6: template: 1 added, 0 reworded, 0 renamed, 0 removed, 0 unchanged, 0 refused
    line 7: dev refused find: the source has a stray brace, or its two forms have different placeholders
    line 7: template: 2 added, 1 reworded, 1 renamed, 1 removed, 1 unchanged, 1 refused
    line 8: dev refused find: the source has a stray brace, or its two forms have different placeholders
    line 8: template: 0 added, 0 reworded, 0 renamed, 0 removed, 5 unchanged, 1 refused

    == release at dev ==
    catalog de: 2 of 6 strings
      file.open = "Öffnen"
      find = "\{what} suchen"
    stale de:
      save v2 "Save as"
        was v1 "Save" = "Speichern"
        draft 1: "Speichern" (76% match with "Save")
      close was removed
        was v1 "Close" = "Schließen"
    untranslated de:
      help v1 "Help"
      tab.close v1 "Close"
        draft 1: "Schließen" (100% match with "Close")
      window.close v1 "Close"
        draft 1: "Schließen" (100% match with "Close")

    """
  expect_run(input, stdout, [
    ("1.pot", first),
    ("de.po", german),
    ("extra.pot", extra),
    ("2.pot", second),
  ])
}

test "fuzzy entries are skipped and misfits refused, in a file with CRLF" with scenarios {
  german = """
    #, c-format, fuzzy
    #| msgid "Save"
    msgctxt "save"
    msgid "Save %s"
    msgstr "%s speichern"

    #, fuzzy
    #~ msgctxt "gone"
    #~ msgid "Gone"
    #~ msgstr "Weg"

    # not fuzzy
    msgctxt "open"
    msgid "Open"
    msgstr "Öffnen"

    msgctxt "trash"
    msgid "Delete %d file"
    msgid_plural "Delete %d files"
    msgstr[0] "%d Datei löschen"
    msgstr[1] ""

    msgctxt "copy"
    msgid "Copy %s"
    msgstr "%d kopieren"

    msgctxt "done"
    msgid "Done\\n"
    msgstr "Fertig"

    msgctxt "wait"
    msgid "Please\\nwait"
    msgstr "Bitte warten"
    """
  checked = """
    msgctxt "open"
    msgid "Open"
    msgstr "Oeffnen"

    msgctxt "wait"
    msgid "Please\\nwait"
    msgstr "Bitte warten"

    """
  input = """
    nodes anna
    language de one other
    anna: template de.po
    anna: import de de.po
    anna: review de checked.po
    anna: release
    """
  stdout = """
    line 3: template: 6 added, 0 reworded, 0 renamed, 0 removed, 0 unchanged, 0 refused
    line 4: anna refused trash: the translation doesn't fit the source, since a form is blank
    line 4: anna refused copy: the translation doesn't fit the source, since its placeholders don't match
    line 4: anna refused done: the translation doesn't fit the source, since its outer line breaks don't match
    line 4: import: 2 new, 0 late, 0 unchanged, 1 skipped, 3 refused
    line 5: anna refused open: it has no translation of that source with that exact wording
    line 5: review: 1 approved, 0 late, 0 unchanged, 0 skipped, 1 refused

    == release at anna ==
    catalog de: 1 of 6 strings
      wait = "Bitte warten"
    awaiting review de:
      open v1 "Open"
        "Öffnen" by anna: not approved
    untranslated de:
      copy v1 "Copy %s"
      done v1 "Done\\n"
      save v1 "Save %s"
      trash v1 "Delete %d file" "Delete %d files"

    """
  expect_run(input, stdout, [
    ("de.po", "\u{FEFF}{german}\n".replace("\n", "\r\n")),
    ("checked.po", checked),
  ])
}

test "taking a file in again undoes no correction and settles nothing" with scenarios {
  from_anna = """
    msgctxt "open"
    msgid "Open"
    msgstr "Offnen"

    msgctxt "trash"
    msgid "Delete %d file"
    msgid_plural "Delete %d files"
    msgstr[0] "%d Datei löschen"
    msgstr[1] "%d Dateien löschen"

    """
  from_boris = """
    msgctxt "trash"
    msgid "Delete %d file"
    msgid_plural "Delete %d files"
    msgstr[0] "%d Datei entfernen"
    msgstr[1] "%d Dateien entfernen"

    """
  input = """
    nodes anna boris
    language de one other
    anna: template de.po
    anna: sync boris
    anna: import de de.po
    anna: review de de.po
    anna: translate open de "Öffnen"
    boris: import de boris.po
    boris: sync anna
    anna: import de de.po
    anna: review de de.po
    anna: release
    """
  stdout = """
    line 3: template: 2 added, 0 reworded, 0 renamed, 0 removed, 0 unchanged, 0 refused
    line 5: import: 2 new, 0 late, 0 unchanged, 0 skipped, 0 refused
    line 6: review: 2 approved, 0 late, 0 unchanged, 0 skipped, 0 refused
    line 8: import: 1 new, 0 late, 0 unchanged, 0 skipped, 0 refused
    line 10: import: 0 new, 0 late, 2 unchanged, 0 skipped, 0 refused
    line 11: review: 0 approved, 0 late, 2 unchanged, 0 skipped, 0 refused

    == release at anna ==
    catalog de: 2 of 2 strings
      open = "Offnen"
      trash[one] = "%d Datei löschen"
      trash[other] = "%d Dateien löschen"
    competing de:
      trash v1 "Delete %d file" "Delete %d files"
        "%d Datei löschen" "%d Dateien löschen" by anna: ships
        "%d Datei entfernen" "%d Dateien entfernen" by boris: not approved
    awaiting review de:
      open v1 "Open"
        "Öffnen" by anna: not approved

    """
  expect_run(input, stdout, [("de.po", from_anna), ("boris.po", from_boris)])
}

test "an import that lost power is finished by running it again" with scenarios {
  german = """
    msgctxt "save"
    msgid "Save"
    msgstr "Speichern"

    msgctxt "open"
    msgid "Open"
    msgstr "Öffnen"

    msgctxt "quit"
    msgid "Quit"
    msgstr "Beenden"

    """
  input = """
    nodes dev
    language de one other
    plurals de "n != 1"
    dev: template de.po
    dev: tear 100
    dev: import de de.po
    dev: export de -
    dev: restart
    dev: tear 50
    dev: import de de.po
    dev: restart
    dev: import de de.po
    dev: crash
    dev: restart
    dev: review de de.po
    dev: export de -
    """
  stdout = """
    line 4: template: 3 added, 0 reworded, 0 renamed, 0 removed, 0 unchanged, 0 refused
    line 6: dev lost power while writing, and didn't confirm the write
    line 7: dev is down
    line 10: dev lost power while writing, and didn't confirm the write
    line 12: import: 2 new, 0 late, 1 unchanged, 0 skipped, 0 refused
    line 15: review: 3 approved, 0 late, 0 unchanged, 0 skipped, 0 refused
    msgid ""
    msgstr ""
    "Language: de\\n"
    "MIME-Version: 1.0\\n"
    "Content-Type: text/plain; charset=UTF-8\\n"
    "Content-Transfer-Encoding: 8bit\\n"
    "Plural-Forms: nplurals=2; plural=n != 1;\\n"

    msgctxt "open"
    msgid "Open"
    msgstr "Öffnen"

    msgctxt "quit"
    msgid "Quit"
    msgstr "Beenden"

    msgctxt "save"
    msgid "Save"
    msgstr "Speichern"
    """
  expect_run(input, stdout, [("de.po", german)])
}

test "a text that comes back takes its file again, even beside a correction" with scenarios {
  detour =
    each("dev: reword save Store\ndev: reword save Save", "dev: remove save\ndev: add save Save")
  input = """
    nodes dev
    language de one other
    dev: add save Save
    dev: import de de.po
    {detour}
    dev: import de de.po
    {detour}
    dev: translate save de Speichern
    dev: import de de.po
    dev: import de other.po
    """
  stdout = """
    line 4: import: 1 new, 0 late, 0 unchanged, 0 skipped, 0 refused
    line 7: import: 1 new, 0 late, 0 unchanged, 0 skipped, 0 refused
    line 11: import: 1 new, 0 late, 0 unchanged, 0 skipped, 0 refused
    line 12: import: 1 new, 0 late, 0 unchanged, 0 skipped, 0 refused
    """
  expect_run(input, stdout, [
    ("de.po", entry("save", "Save", "Spiechern")),
    ("other.po", entry("save", "Save", "Sichern")),
  ])
}

test "a source or a translation with U+0000 or U+0004 is refused" with scenarios {
  file = entry("open", "Open %s", "Öffne\u{0} %s")
    + entry("save", "Save", "Spei\u{4}chern")
    + entry("quit", "menu\u{4}Quit")
    + entry("copy", "Copy %s", "Kopieren\u{4}")
    + entry("find", "Find", `Suchen\tF3`)
  input = """
    nodes dev
    language de one other
    dev: template de.po
    dev: import de de.po
    dev: release
    """
  stdout = """
    line 3: dev refused quit: the source can't be used, since a form has U+0000 or U+0004
    line 3: template: 4 added, 0 reworded, 0 renamed, 0 removed, 0 unchanged, 1 refused
    line 4: dev refused open: the translation doesn't fit the source, since a form has U+0000 or U+0004
    line 4: dev refused save: the translation doesn't fit the source, since a form has U+0000 or U+0004
    line 4: dev refused copy: the translation doesn't fit the source, since its placeholders don't match
    line 4: import: 1 new, 0 late, 0 unchanged, 1 skipped, 3 refused

    == release at dev ==
    catalog de: 0 of 4 strings
    awaiting review de:
      find v1 "Find"
        "Suchen\\tF3" by dev: not approved
    untranslated de:
      copy v1 "Copy %s"
      open v1 "Open %s"
      save v1 "Save"

    """
  expect_run(input, stdout, [("de.po", file)])
}

test "a kept wording is exported, and reviewing the export approves it" with scenarios {
  translated = entry("done", `Copyed %s\n`, `%s kopiert\n`) + entry("save", "Save", "Speichern")
  template = entry("done", `Copied %s\n`) + entry("save", "Save as")
  input = """
    nodes dev
    language de one other
    plurals de "n != 1"
    dev: template de.po
    dev: import de de.po
    dev: review de de.po
    dev: template app.pot prune
    dev: keep done 1
    dev: export de -
    dev: export de out.po
    dev: import de out.po
    dev: review de out.po
    """
  stdout = """
    line 4: template: 2 added, 0 reworded, 0 renamed, 0 removed, 0 unchanged, 0 refused
    line 5: import: 2 new, 0 late, 0 unchanged, 0 skipped, 0 refused
    line 6: review: 2 approved, 0 late, 0 unchanged, 0 skipped, 0 refused
    line 7: template: 0 added, 2 reworded, 0 renamed, 0 removed, 0 unchanged, 0 refused
    line 8: kept in de
    msgid ""
    msgstr ""
    "Language: de\\n"
    "MIME-Version: 1.0\\n"
    "Content-Type: text/plain; charset=UTF-8\\n"
    "Content-Transfer-Encoding: 8bit\\n"
    "Plural-Forms: nplurals=2; plural=n != 1;\\n"

    msgctxt "done"
    msgid "Copied %s\\n"
    msgstr "%s kopiert\\n"
    line 11: import: 0 new, 0 late, 1 unchanged, 0 skipped, 0 refused
    line 12: review: 1 approved, 0 late, 0 unchanged, 0 skipped, 0 refused
    """
  expect_run(input, stdout, [("de.po", translated), ("app.pot", template)])
}

test "importing an old file doesn't undo a correction that was kept" with scenarios {
  input = """
    nodes dev
    language de one other
    dev: add save Save
    dev: import de de.po
    dev: translate save de Speichern
    dev: approve save de Speichern
    dev: reword save Store
    dev: reword save Save
    dev: keep save 1
    dev: import de de.po
    dev: release
    """
  stdout = """
    line 4: import: 1 new, 0 late, 0 unchanged, 0 skipped, 0 refused
    line 9: kept in de
    line 10: import: 1 new, 0 late, 0 unchanged, 0 skipped, 0 refused

    == release at dev ==
    catalog de: 1 of 1 string
      save = "Speichern"
    competing de:
      save v3 "Save"
        "Sichern" by dev: not approved
        "Speichern" by dev: ships

    """
  expect_run(input, stdout, [("de.po", entry("save", "Save", "Sichern"))])
}

test "a kept wording that was reviewed isn't displaced by another keep" with scenarios {
  input = """
    nodes dev anna
    language de one other
    dev: add open Open...
    dev: translate open de Öffnen…
    dev: approve open de Öffnen…
    dev: sync anna
    dev: reword open Open…
    dev: keep open 1
    dev: import de current.po
    dev: review de current.po
    dev: review de current.po
    anna: translate open de Aufmachen...
    anna: approve open de Aufmachen...
    anna: sync dev
    dev: keep open 1
    dev: release
    """
  stdout = """
    line 8: kept in de
    line 9: import: 0 new, 0 late, 1 unchanged, 0 skipped, 0 refused
    line 10: review: 1 approved, 0 late, 0 unchanged, 0 skipped, 0 refused
    line 11: review: 0 approved, 0 late, 1 unchanged, 0 skipped, 0 refused
    line 15: nothing to keep

    == release at dev ==
    catalog de: 1 of 1 string
      open = "Öffnen…"

    """
  expect_run(input, stdout, [("current.po", entry("open", "Open…", "Öffnen…"))])
}

test "a file's correction is taken in after its key was reused" with scenarios {
  input = """
    nodes dev anna
    language de one other
    dev: add open Open
    dev: translate open de Öffnen
    dev: rename open file.open
    dev: add open Open
    dev: translate open de Öfnen
    dev: approve open de Öfnen
    dev: import de fix.po
    dev: review de fix.po
    dev: release
    """
  stdout = """
    line 9: import: 1 new, 0 late, 0 unchanged, 0 skipped, 0 refused
    line 10: review: 1 approved, 0 late, 0 unchanged, 0 skipped, 0 refused

    == release at dev ==
    catalog de: 1 of 2 strings
      open = "Öffnen"
    awaiting review de:
      file.open v1 "Open"
        "Öffnen" by dev: not approved

    """
  expect_run(input, stdout, [("fix.po", entry("open", "Open", "Öffnen"))])
}

test "a file's correction is taken in after a rewording was undone" with scenarios {
  input = """
    nodes dev anna
    language de one other
    dev: add open Open
    dev: translate open de Öfnen
    dev: approve open de Öfnen
    dev: translate open de Öffnen
    dev: reword open Open…
    dev: reword open Open
    dev: keep open 1
    dev: import de fix.po
    dev: release
    dev: review de fix.po
    dev: release
    """
  stdout = """
    line 9: kept in de
    line 10: import: 1 new, 0 late, 0 unchanged, 0 skipped, 0 refused

    == release at dev ==
    catalog de: 1 of 1 string
      open = "Öfnen"
    competing de:
      open v3 "Open"
        "Öffnen" by dev: not approved
        "Öfnen" by dev: ships

    line 12: review: 1 approved, 0 late, 0 unchanged, 0 skipped, 0 refused

    == release at dev ==
    catalog de: 1 of 1 string
      open = "Öffnen"

    """
  expect_run(input, stdout, [("fix.po", entry("open", "Open", "Öffnen"))])
}

test "an entry that might be from an old file competes with the correction" with scenarios {
  input = """
    nodes dev anna
    language de one other
    dev: add open Open
    dev: import de old.po
    dev: reword open Open…
    dev: reword open Open
    dev: translate open de Öffnen
    dev: import de old.po
    dev: release
    dev: approve open de Öffnen
    dev: import de old.po
    dev: release
    """
  stdout = """
    line 4: import: 1 new, 0 late, 0 unchanged, 0 skipped, 0 refused
    line 8: import: 1 new, 0 late, 0 unchanged, 0 skipped, 0 refused

    == release at dev ==
    catalog de: 0 of 1 string
    competing de:
      open v3 "Open"
        "Öfnen" by dev: not approved
        "Öffnen" by dev: not approved

    line 11: import: 0 new, 0 late, 1 unchanged, 0 skipped, 0 refused

    == release at dev ==
    catalog de: 1 of 1 string
      open = "Öffnen"

    """
  expect_run(input, stdout, [("old.po", entry("open", "Open", "Öfnen"))])
}

fn header(language: Str) -> Text {
  "msgid \"\"\nmsgstr \"\"\n\"Language-Team: French\\n\"\n\"Language: {language}\\n\"\n\n"
}

fn stopped_by(file: Str, found: Str, wanted: Str) -> CommandResult {
  stderr = "translations: {file}: its header says that it's in {found}, and not in {wanted}\n"
  CommandResult { exit_code: 2, stderr }
}

test "a file in another language stops an import" with scenarios {
  input = """
    nodes dev anna
    language de one other
    dev: add open Open
    dev: import de pl.po
    dev: review de pl.po
    dev: release
    """
  with_files([("pl.po", header("pl") + entry("open", "Open", "Otwórz"))], () => {
    expect run_command("run", input: input) == stopped_by("pl.po", "pl", "de")
  })
}

test "a file in another language stops a review, even if its code begins the same" with scenarios {
  input = """
    nodes dev
    language fi one other
    dev: add open Open
    dev: translate open fi OK
    dev: review fi fil.po
    dev: release
    """
  with_files([("fil.po", header("fil") + entry("open", "Open", "OK"))], () => {
    expect run_command("run", input: input) == stopped_by("fil.po", "fil", "fi")
  })
}

test "a region or an empty language passes, and a template may be in any language" with scenarios {
  input = """
    nodes dev anna
    language de one other
    language pt_BR one other
    dev: template fr.po
    dev: import de at.po
    dev: review de unnamed.po
    dev: import pt_BR pt.po
    dev: release
    """
  stdout = """
    line 4: template: 1 added, 0 reworded, 0 renamed, 0 removed, 0 unchanged, 0 refused
    line 5: import: 1 new, 0 late, 0 unchanged, 0 skipped, 0 refused
    line 6: review: 1 approved, 0 late, 0 unchanged, 0 skipped, 0 refused
    line 7: import: 1 new, 0 late, 0 unchanged, 0 skipped, 0 refused

    == release at dev ==
    catalog de: 1 of 1 string
      open = "Öffnen"
    catalog pt_BR: 0 of 1 string
    awaiting review pt_BR:
      open v1 "Open"
        "Abrir" by dev: not approved

    """
  expect_run(input, stdout, [
    ("fr.po", header("fr") + entry("open", "Open", "Ouvrir")),
    ("at.po", header("DE-at") + entry("open", "Open", "Öffnen")),
    ("unnamed.po", header("") + entry("open", "Open", "Öffnen")),
    ("pt.po", header("pt") + entry("open", "Open", "Abrir")),
  ])
}

type Code = de | fi | fil | pl

table Suffix | ending: Str {
  plain      | ""
  region     | "_AT"
  tag        | "-Latn-fi"
  encoding   | ".UTF-8"
  modifier   | "@de_AT"
}

// One way to write a language's code.
data Spelling { code: Code, suffix: Suffix, is_upper: Bool }

fn Spelling.spelled(self) -> Text {
  (if @is_upper { @code.name.upper_ascii() } else { copy @code.name }) + @suffix.ending
}

// What a header has before and after the value of its first Language line.
table Layout | before: Str     | after: Str {
  usual      | `Language: `    | `\n`
  bare       | `Language:`     | ""
  padded     | `Language: \t`  | ` \r\n`
  continued  | `Lang" "uage: ` | `" "\n`
  repeated   | `Language: `    | `\nLanguage: de\n`
  decoyed    | `X-Language: de\n Language: de\nlanguage: de\nLanguage: ` | `\n`
}

test "a file is taken in exactly if its header names no other language" (
  declared: Spelling,
  named: Spelling?,
  layout: Layout,
  is_fuzzy: Bool,
  is_header_last: Bool,
) with scenarios {
  (wanted, found) = (declared.spelled(), named.map(spelling => spelling.spelled()) else "")
  flags = if is_fuzzy { "#, fuzzy\n" } else { "" }
  head = "{flags}msgid \"\"\nmsgstr \"{layout.before}{found}{layout.after}\"\n"
  body = entry("open", "Open", "OK")
  (verb, counted) = each(("import", "0 new, 0 late, 1"), ("review", "1 approved, 0 late, 0"))
  is_down = each(false, true)
  input = """
    nodes dev
    language {wanted} other
    dev: add open Open
    dev: translate open {wanted} OK
    dev: {if is_down { "crash" } else { "online" }}
    dev: {verb} {wanted} x.po
    """
  printed = if is_down {
    "dev is down"
  } else {
    "{verb}: {counted} unchanged, 0 skipped, 0 refused"
  }

  expected = if named is some(other) and other.code != declared.code {
    stopped_by("x.po", found, wanted)
  } else {
    CommandResult { stdout: "line 6: {printed}\n" }
  }

  with_files([("x.po", if is_header_last { body + head } else { head + body })], () => {
    expect run_command("run", input: input) == expected
  })
}

test "a malformed file is reported as that, whatever its language" with scenarios {
  with_files([("pl.po", header("pl") + "msgctxt \"open")], () => {
    expect run_command("run", input: "nodes dev\nlanguage de other\ndev: import de pl.po")
      == CommandResult { exit_code: 2, stderr: "translations: pl.po:6: a string isn't closed\n" }
  })
}

test "repeating a prune after lost power doesn't turn a split into a rename" with scenarios {
  input = """
    nodes dev anna
    language de one other
    dev: add open Open
    dev: translate open de Öffnen
    dev: approve open de Öffnen
    dev: tear 100
    dev: template split.pot prune
    dev: restart
    dev: tear 100
    dev: template split.pot prune
    dev: restart
    dev: template split.pot prune
    dev: release
    """
  stdout = """
    line 7: dev lost power while writing, and didn't confirm the write
    line 10: dev lost power while writing, and didn't confirm the write
    line 12: template: 1 added, 0 reworded, 0 renamed, 0 removed, 1 unchanged, 0 refused

    == release at dev ==
    catalog de: 0 of 2 strings
    stale de:
      open was removed
        was v1 "Open" = "Öffnen"
    untranslated de:
      file.open v1 "Open"
        draft 1: "Öffnen" (100% match with "Open")
      status.open v1 "Open"
        draft 1: "Öffnen" (100% match with "Open")

    """
  expect_run(input, stdout, [
    ("split.pot", entry("file.open", "Open") + entry("status.open", "Open")),
  ])
}
