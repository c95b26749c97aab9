// How `template` adds, rewords, renames and removes strings.
import server/scenarios { CommandResult, run_command }
import ./helpers { entry, expect_run, with_files }

test "only prune renames or removes, and an unchanged entry settles nothing" with scenarios {
  input = """
    nodes dev eve
    dev: add save Save
    dev: add open Open
    dev: sync eve
    dev: reword save Keep
    eve: reword save Store
    dev: sync eve
    dev: template app.pot
    dev: release
    """
  stdout = """
    line 8: template: 1 added, 0 reworded, 0 renamed, 0 removed, 1 unchanged, 0 refused

    == release at dev ==
    competing sources:
      save v2 "Store"
        also worded v2 "Keep"

    """
  expect_run(input, stdout, [("app.pot", entry("save", "Store") + entry("file.open", "Open"))])
}

test "prune renames only one to one, and keeps a refused entry's string" with scenarios {
  first = """
    msgctxt "open"
    msgid "Open"
    msgstr ""

    msgctxt "save"
    msgid "Save"
    msgstr ""

    msgctxt "close"
    msgid "Close"
    msgstr ""

    msgctxt "find"
    msgid "Find \{what}"
    msgstr ""

    """
  german = """
    msgctxt "open"
    msgid "Open"
    msgstr "Öffnen"

    msgctxt "save"
    msgid "Save"
    msgstr "Speichern"

    msgctxt "close"
    msgid "Close"
    msgstr "Schließen"

    msgctxt "find"
    msgid "Find \{what}"
    msgstr "\{what} suchen"

    """
  extra = """
    msgctxt "help"
    msgid "Help"
    msgstr ""

    """
  second = """
    msgctxt "file.open"
    msgid "Open"
    msgstr ""

    msgctxt "save"
    msgid "Save as"
    msgstr ""

    msgctxt "tab.close"
    msgid "Close"
    msgstr ""

    msgctxt "window.close"
    msgid "Close"
    msgstr ""

    msgctxt "find"
    msgid "Find \{what"
    msgstr ""

    msgctxt "help"
    msgid "Help"
    msgstr ""

    """
  input = """
    nodes dev
    language de one other
    dev: template 1.pot
    dev: import de de.po
    dev: review de de.po
    dev: template extra.pot
    dev: template 2.pot prune
    dev: template 2.pot prune
    dev: release
    """
  stdout = """
    line 3: template: 4 added, 0 reworded, 0 renamed, 0 removed, 0 unchanged, 0 refused
    line 4: import: 4 new, 0 late, 0 unchanged, 0 skipped, 0 refused
    line 5: review: 4 approved, 0 late, 0 unchanged, 0 skipped, 0 refused
    line 6: template: 1 added, 0 reworded, 0 renamed, 0 removed, 0 unchanged, 0 refused
    line 7: dev refused find: the source has a stray brace, or its two forms have different placeholders
    line 7: template: 2 added, 1 reworded, 1 renamed, 1 removed, 1 unchanged, 1 refused
    line 8: dev refused find: the source has a stray brace, or its two forms have different placeholders
    line 8: template: 0 added, 0 reworded, 0 renamed, 0 removed, 5 unchanged, 1 refused

    == release at dev ==
    catalog de: 2 of 6 strings
      file.open = "Öffnen"
      find = "\{what} suchen"
    stale de:
      save v2 "Save as"
        was v1 "Save" = "Speichern"
        draft 1: "Speichern" (76% match with "Save")
      close was removed
        was v1 "Close" = "Schließen"
    untranslated de:
      help v1 "Help"
      tab.close v1 "Close"
        draft 1: "Schließen" (100% match with "Close")
      window.close v1 "Close"
        draft 1: "Schließen" (100% match with "Close")

    """
  expect_run(input, stdout, [
    ("1.pot", first),
    ("de.po", german),
    ("extra.pot", extra),
    ("2.pot", second),
  ])
}

test "prune follows strings that share a key, as their labels change" with scenarios {
  input = """
    nodes a b c d
    language de other
    a: add open A
    b: add open B
    b: translate open de Be
    b: approve open de Be
    c: add open C
    d: add open D
    a: sync b
    a: sync c
    a: sync d
    a: template has.pot prune
    a: template lacks.pot prune
    a: release
    """
  other = each("A", "C", "D")
  stdout = """
    line 12: template: 0 added, 0 reworded, 0 renamed, 0 removed, 1 unchanged, 0 refused
    line 13: template: 0 added, 0 reworded, 2 renamed, 2 removed, 0 unchanged, 0 refused

    == release at a ==
    catalog de: 1 of 2 strings
      y = "Be"
    untranslated de:
      x v1 "{other}"

    """
  expect_run(input, stdout, [
    ("has.pot", entry("open", "D")),
    ("lacks.pot", entry("x", other) + entry("y", "B")),
  ])
}

test "an empty template removes every string for good, and leaves only drafts" with scenarios {
  input = """
    nodes dev anna
    language de one other
    dev: template de.po
    dev: sync anna
    dev: template empty.pot prune
    anna: import de de.po
    anna: review de de.po
    anna: rename open file.open
    dev: sync anna
    dev: template de.po prune
    dev: keep open 1
    dev: adopt open de 1
    dev: release
    dev: adopt open de 1
    dev: review de de.po
    dev: release
    """
  stdout = """
    line 3: template: 1 added, 0 reworded, 0 renamed, 0 removed, 0 unchanged, 0 refused
    line 5: template: 0 added, 0 reworded, 0 renamed, 1 removed, 0 unchanged, 0 refused
    line 6: import: 1 new, 0 late, 0 unchanged, 0 skipped, 0 refused
    line 7: review: 1 approved, 0 late, 0 unchanged, 0 skipped, 0 refused
    line 10: template: 1 added, 0 reworded, 0 renamed, 0 removed, 0 unchanged, 0 refused
    line 11: dev refused: it has no single other version with that number
    line 12: dev refused: no release has listed a draft with that number for the current source

    == release at dev ==
    catalog de: 0 of 1 string
    stale de:
      file.open was removed
        was v1 "Open" = "Öffnen"
    untranslated de:
      open v1 "Open"
        draft 1: "Öffnen" (100% match with "Open")

    line 15: review: 1 approved, 0 late, 0 unchanged, 0 skipped, 0 refused

    == release at dev ==
    catalog de: 1 of 1 string
      open = "Öffnen"
    stale de:
      file.open was removed
        was v1 "Open" = "Öffnen"

    """
  expect_run(input, stdout, [
    ("de.po", entry("open", "Open", "Öffnen")),
    ("empty.pot", "# No entries.\n"),
  ])
}

test "losing power keeps the refusals so far, and plain removals come last, by key" with scenarios {
  input = """
    nodes dev
    language de other
    dev: add b B
    dev: add a A
    dev: tear 100
    dev: template app.pot prune
    dev: template empty.pot
    dev: restart
    dev: tear 100
    dev: template app.pot prune
    dev: restart
    dev: release
    """
  stdout = """
    line 6: dev refused z: the source can't be used, since a form is blank
    line 6: dev lost power while writing, and didn't confirm the write
    line 7: dev is down
    line 10: dev refused z: the source can't be used, since a form is blank
    line 10: dev lost power while writing, and didn't confirm the write

    == release at dev ==
    catalog de: 0 of 2 strings
    untranslated de:
      b v1 "B"
      c v1 "C"

    """
  expect_run(input, stdout, [("app.pot", entry("z", "") + entry("c", "C")), ("empty.pot", "")])
}

test "repeating a prune after lost power doesn't turn a split into a rename" with scenarios {
  input = """
    nodes dev anna
    language de one other
    dev: add open Open
    dev: translate open de Öffnen
    dev: approve open de Öffnen
    dev: tear 100
    dev: template split.pot prune
    dev: restart
    dev: tear 100
    dev: template split.pot prune
    dev: restart
    dev: template split.pot prune
    dev: release
    """
  stdout = """
    line 7: dev lost power while writing, and didn't confirm the write
    line 10: dev lost power while writing, and didn't confirm the write
    line 12: template: 1 added, 0 reworded, 0 renamed, 0 removed, 1 unchanged, 0 refused

    == release at dev ==
    catalog de: 0 of 2 strings
    stale de:
      open was removed
        was v1 "Open" = "Öffnen"
    untranslated de:
      file.open v1 "Open"
        draft 1: "Öffnen" (100% match with "Open")
      status.open v1 "Open"
        draft 1: "Öffnen" (100% match with "Open")

    """
  expect_run(input, stdout, [
    ("split.pot", entry("file.open", "Open") + entry("status.open", "Open")),
  ])
}

test "a split string that's removed as the power fails stays listed, with its correction"
    with scenarios {
  input = """
    nodes dev
    language de one other
    dev: add open "Open..."
    dev: translate open de Öffnen
    dev: reword open Open
    dev: translate open de Öfnen
    dev: import de fix.po
    dev: release
    dev: tear 100
    dev: template three.pot prune
    dev: restart
    dev: release
    dev: template three.pot prune
    """
  stdout = """
    line 7: import: 1 new, 0 late, 0 unchanged, 0 skipped, 0 refused

    == release at dev ==
    catalog de: 0 of 1 string
    awaiting review de:
      open v2 "Open"
        "Öffnen" by dev: not approved

    line 10: dev lost power while writing, and didn't confirm the write

    == release at dev ==
    catalog de: 0 of 0 strings
    stale de:
      open was removed
        was v2 "Open" = "Öffnen"

    line 13: template: 3 added, 0 reworded, 0 renamed, 0 removed, 0 unchanged, 0 refused
    """
  expect_run(input, stdout, [
    ("fix.po", entry("open", "Open", "Öffnen")),
    (
      "three.pot",
      entry("door.open", "Open") + entry("file.open", "Open") + entry("status.open", "Open"),
    ),
  ])
}

test "a file that's cut short or missing stops the run when its line comes" with scenarios {
  input = """
    nodes dev
    language de one other
    dev: add save "Save"
    dev: template cut.pot prune
    dev: release
    """
  with_files([("cut.pot", entry("open", "Open") + "msgctxt \"save\"\nmsgid \"Sa")], () => {
    expect run_command("run", input: input)
      == CommandResult { exit_code: 2, stderr: "translations: cut.pot:6: a string isn't closed\n" }
    expect run_command("run", input: "nodes dev\ndev: crash\ndev: release\ndev: template x.pot")
      == CommandResult {
        exit_code: 2,
        stdout: "line 3: dev is down\n",
        stderr: "translations: \"x.pot\": no such file or folder\n",
      }
  })
}
