// How `import` and `review` take in a file's entries.
import server/scenarios
import ./helpers { expect_run }

test "fuzzy entries are skipped and misfits refused, in a file with CRLF" with scenarios {
  german = """
    #, c-format, fuzzy
    #| msgid "Save"
    msgctxt "save"
    msgid "Save %s"
    msgstr "%s speichern"

    #, fuzzy
    #~ msgctxt "gone"
    #~ msgid "Gone"
    #~ msgstr "Weg"

    # not fuzzy
    msgctxt "open"
    msgid "Open"
    msgstr "Öffnen"

    msgctxt "trash"
    msgid "Delete %d file"
    msgid_plural "Delete %d files"
    msgstr[0] "%d Datei löschen"
    msgstr[1] ""

    msgctxt "copy"
    msgid "Copy %s"
    msgstr "%d kopieren"

    msgctxt "done"
    msgid "Done\\n"
    msgstr "Fertig"

    msgctxt "wait"
    msgid "Please\\nwait"
    msgstr "Bitte warten"
    """
  checked = """
    msgctxt "open"
    msgid "Open"
    msgstr "Oeffnen"

    msgctxt "wait"
    msgid "Please\\nwait"
    msgstr "Bitte warten"

    """
  input = """
    nodes anna
    language de one other
    anna: template de.po
    anna: import de de.po
    anna: review de checked.po
    anna: release
    """
  stdout = """
    line 3: template: 6 added, 0 reworded, 0 renamed, 0 removed, 0 unchanged, 0 refused
    line 4: anna refused trash: the translation doesn't fit the source, since a form is blank
    line 4: anna refused copy: the translation doesn't fit the source, since its placeholders don't match
    line 4: anna refused done: the translation doesn't fit the source, since its outer line breaks don't match
    line 4: import: 2 new, 0 late, 0 unchanged, 1 skipped, 3 refused
    line 5: anna refused open: it has no translation of that source with that exact wording
    line 5: review: 1 approved, 0 late, 0 unchanged, 0 skipped, 1 refused

    == release at anna ==
    catalog de: 1 of 6 strings
      wait = "Bitte warten"
    awaiting review de:
      open v1 "Open"
        "Öffnen" by anna: not approved
    untranslated de:
      copy v1 "Copy %s"
      done v1 "Done\\n"
      save v1 "Save %s"
      trash v1 "Delete %d file" "Delete %d files"

    """
  expect_run(input, stdout, [
    ("de.po", "\u{FEFF}{german}\n".replace("\n", "\r\n")),
    ("checked.po", checked),
  ])
}

test "a late file answers the versions with its source texts" with scenarios {
  late = """
    msgctxt "save"
    msgid "Save"
    msgstr "Speichern"

    msgctxt "print"
    msgid "Print"
    msgstr "Drucken"

    msgctxt "open"
    msgid "Open"
    msgstr "Öffnen"

    msgctxt "quit"
    msgid "Quit"
    msgstr "Beenden"

    """
  other = """
    msgctxt "save"
    msgid "Save all"
    msgstr "Alle speichern"

    msgctxt "store"
    msgid "Save as"
    msgstr "Ablegen unter"

    """
  input = """
    nodes dev
    language de one other
    dev: template old.po
    dev: reword save "Save as"
    dev: translate save de "Speichern unter"
    dev: approve save de "Speichern unter"
    dev: reword print "Print…"
    dev: rename open file.open
    dev: add open "Unlocked"
    dev: remove quit
    dev: import de old.po
    dev: review de old.po
    dev: import de other.po
    dev: release
    """
  stdout = """
    line 3: template: 4 added, 0 reworded, 0 renamed, 0 removed, 0 unchanged, 0 refused
    line 11: import: 1 new, 3 late, 0 unchanged, 0 skipped, 0 refused
    line 12: review: 1 approved, 3 late, 0 unchanged, 0 skipped, 0 refused
    line 13: dev refused save: it has no source with that key and text
    line 13: dev refused store: it has no source with that key and text
    line 13: import: 0 new, 0 late, 0 unchanged, 0 skipped, 2 refused

    == release at dev ==
    catalog de: 2 of 4 strings
      file.open = "Öffnen"
      save = "Speichern unter"
    stale de:
      print v2 "Print…"
        was v1 "Print" = "Drucken"
        draft 1: "Drucken" (76% match with "Print")
      quit was removed
        was v1 "Quit" = "Beenden"
    untranslated de:
      open v1 "Unlocked"

    """
  expect_run(input, stdout, [("old.po", late), ("other.po", other)])
}

test "an import that lost power is finished by running it again" with scenarios {
  german = """
    msgctxt "save"
    msgid "Save"
    msgstr "Speichern"

    msgctxt "open"
    msgid "Open"
    msgstr "Öffnen"

    msgctxt "quit"
    msgid "Quit"
    msgstr "Beenden"

    """
  input = """
    nodes dev
    language de one other
    plurals de "n != 1"
    dev: template de.po
    dev: tear 100
    dev: import de de.po
    dev: export de -
    dev: restart
    dev: tear 50
    dev: import de de.po
    dev: restart
    dev: import de de.po
    dev: crash
    dev: restart
    dev: review de de.po
    dev: export de -
    """
  stdout = """
    line 4: template: 3 added, 0 reworded, 0 renamed, 0 removed, 0 unchanged, 0 refused
    line 6: dev lost power while writing, and didn't confirm the write
    line 7: dev is down
    line 10: dev lost power while writing, and didn't confirm the write
    line 12: import: 2 new, 0 late, 1 unchanged, 0 skipped, 0 refused
    line 15: review: 3 approved, 0 late, 0 unchanged, 0 skipped, 0 refused
    msgid ""
    msgstr ""
    "Language: de\\n"
    "MIME-Version: 1.0\\n"
    "Content-Type: text/plain; charset=UTF-8\\n"
    "Content-Transfer-Encoding: 8bit\\n"
    "Plural-Forms: nplurals=2; plural=n != 1;\\n"

    msgctxt "open"
    msgid "Open"
    msgstr "Öffnen"

    msgctxt "quit"
    msgid "Quit"
    msgstr "Beenden"

    msgctxt "save"
    msgid "Save"
    msgstr "Speichern"
    """
  expect_run(input, stdout, [("de.po", german)])
}
