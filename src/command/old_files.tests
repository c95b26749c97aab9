// Files that were taken in before, or might have been, since their source texts have come back.
import server/scenarios
import ./helpers { entry, expect_run }

test "taking a file in again undoes no correction and settles nothing" with scenarios {
  from_anna = """
    msgctxt "open"
    msgid "Open"
    msgstr "Offnen"

    msgctxt "trash"
    msgid "Delete %d file"
    msgid_plural "Delete %d files"
    msgstr[0] "%d Datei löschen"
    msgstr[1] "%d Dateien löschen"

    """
  from_boris = """
    msgctxt "trash"
    msgid "Delete %d file"
    msgid_plural "Delete %d files"
    msgstr[0] "%d Datei entfernen"
    msgstr[1] "%d Dateien entfernen"

    """
  input = """
    nodes anna boris
    language de one other
    anna: template de.po
    anna: sync boris
    anna: import de de.po
    anna: review de de.po
    anna: translate open de "Öffnen"
    boris: import de boris.po
    boris: sync anna
    anna: import de de.po
    anna: review de de.po
    anna: release
    """
  stdout = """
    line 3: template: 2 added, 0 reworded, 0 renamed, 0 removed, 0 unchanged, 0 refused
    line 5: import: 2 new, 0 late, 0 unchanged, 0 skipped, 0 refused
    line 6: review: 2 approved, 0 late, 0 unchanged, 0 skipped, 0 refused
    line 8: import: 1 new, 0 late, 0 unchanged, 0 skipped, 0 refused
    line 10: import: 0 new, 0 late, 2 unchanged, 0 skipped, 0 refused
    line 11: review: 0 approved, 0 late, 2 unchanged, 0 skipped, 0 refused

    == release at anna ==
    catalog de: 2 of 2 strings
      open = "Offnen"
      trash[one] = "%d Datei löschen"
      trash[other] = "%d Dateien löschen"
    competing de:
      trash v1 "Delete %d file" "Delete %d files"
        "%d Datei löschen" "%d Dateien löschen" by anna: ships
        "%d Datei entfernen" "%d Dateien entfernen" by boris: not approved
    awaiting review de:
      open v1 "Open"
        "Öffnen" by anna: not approved

    """
  expect_run(input, stdout, [("de.po", from_anna), ("boris.po", from_boris)])
}

test "a text that comes back takes its file again, even beside a correction" with scenarios {
  detour =
    each("dev: reword save Store\ndev: reword save Save", "dev: remove save\ndev: add save Save")
  input = """
    nodes dev
    language de one other
    dev: add save Save
    dev: import de de.po
    {detour}
    dev: import de de.po
    {detour}
    dev: translate save de Speichern
    dev: import de de.po
    dev: import de other.po
    """
  stdout = """
    line 4: import: 1 new, 0 late, 0 unchanged, 0 skipped, 0 refused
    line 7: import: 1 new, 0 late, 0 unchanged, 0 skipped, 0 refused
    line 11: import: 1 new, 0 late, 0 unchanged, 0 skipped, 0 refused
    line 12: import: 1 new, 0 late, 0 unchanged, 0 skipped, 0 refused
    """
  expect_run(input, stdout, [
    ("de.po", entry("save", "Save", "Spiechern")),
    ("other.po", entry("save", "Save", "Sichern")),
  ])
}

test "an entry that might be from an old file competes with the correction" with scenarios {
  input = """
    nodes dev anna
    language de one other
    dev: add open Open
    dev: import de old.po
    dev: reword open Open…
    dev: reword open Open
    dev: translate open de Öffnen
    dev: import de old.po
    dev: release
    dev: approve open de Öffnen
    dev: import de old.po
    dev: release
    """
  stdout = """
    line 4: import: 1 new, 0 late, 0 unchanged, 0 skipped, 0 refused
    line 8: import: 1 new, 0 late, 0 unchanged, 0 skipped, 0 refused

    == release at dev ==
    catalog de: 0 of 1 string
    competing de:
      open v3 "Open"
        "Öfnen" by dev: not approved
        "Öffnen" by dev: not approved

    line 11: import: 0 new, 0 late, 1 unchanged, 0 skipped, 0 refused

    == release at dev ==
    catalog de: 1 of 1 string
      open = "Öffnen"

    """
  expect_run(input, stdout, [("old.po", entry("open", "Open", "Öfnen"))])
}

test "importing an old file doesn't undo a correction that was kept" with scenarios {
  input = """
    nodes dev
    language de one other
    dev: add save Save
    dev: import de de.po
    dev: translate save de Speichern
    dev: approve save de Speichern
    dev: reword save Store
    dev: reword save Save
    dev: keep save 1
    dev: import de de.po
    dev: release
    """
  stdout = """
    line 4: import: 1 new, 0 late, 0 unchanged, 0 skipped, 0 refused
    line 9: kept in de
    line 10: import: 1 new, 0 late, 0 unchanged, 0 skipped, 0 refused

    == release at dev ==
    catalog de: 1 of 1 string
      save = "Speichern"
    competing de:
      save v3 "Save"
        "Sichern" by dev: not approved
        "Speichern" by dev: ships

    """
  expect_run(input, stdout, [("de.po", entry("save", "Save", "Sichern"))])
}

test "a file's correction is taken in after its key was reused" with scenarios {
  input = """
    nodes dev anna
    language de one other
    dev: add open Open
    dev: translate open de Öffnen
    dev: rename open file.open
    dev: add open Open
    dev: translate open de Öfnen
    dev: approve open de Öfnen
    dev: import de fix.po
    dev: review de fix.po
    dev: release
    """
  stdout = """
    line 9: import: 1 new, 0 late, 0 unchanged, 0 skipped, 0 refused
    line 10: review: 1 approved, 0 late, 0 unchanged, 0 skipped, 0 refused

    == release at dev ==
    catalog de: 1 of 2 strings
      open = "Öffnen"
    awaiting review de:
      file.open v1 "Open"
        "Öffnen" by dev: not approved

    """
  expect_run(input, stdout, [("fix.po", entry("open", "Open", "Öffnen"))])
}

test "a file's correction is taken in after a rewording was undone" with scenarios {
  input = """
    nodes dev anna
    language de one other
    dev: add open Open
    dev: translate open de Öfnen
    dev: approve open de Öfnen
    dev: translate open de Öffnen
    dev: reword open Open…
    dev: reword open Open
    dev: keep open 1
    dev: import de fix.po
    dev: release
    dev: review de fix.po
    dev: release
    """
  stdout = """
    line 9: kept in de
    line 10: import: 1 new, 0 late, 0 unchanged, 0 skipped, 0 refused

    == release at dev ==
    catalog de: 1 of 1 string
      open = "Öfnen"
    competing de:
      open v3 "Open"
        "Öffnen" by dev: not approved
        "Öfnen" by dev: ships

    line 12: review: 1 approved, 0 late, 0 unchanged, 0 skipped, 0 refused

    == release at dev ==
    catalog de: 1 of 1 string
      open = "Öffnen"

    """
  expect_run(input, stdout, [("fix.po", entry("open", "Open", "Öffnen"))])
}
