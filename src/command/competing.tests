// Edits that were made apart compete, until someone settles them.
import server/scenarios
import ./helpers { entry, expect_run }

test "repeating the rewording and the rename that lost brings their translation back"
    with scenarios {
  input = """
    nodes dev eve
    language de one other
    dev: add save Save
    dev: sync eve
    dev: reword save "Save file"
    dev: rename save file.save
    dev: translate file.save de "Datei speichern"
    dev: approve file.save de "Datei speichern"
    eve: reword save "Save files"
    eve: rename save menu.save
    dev: sync eve
    dev: release
    dev: reword menu.save "Save file"
    dev: rename menu.save file.save
    dev: sync eve
    eve: release
    """
  stdout = """

    == release at dev ==
    competing sources:
      menu.save v2 "Save files"
        also worded v2 "Save file"
        also renamed file.save
    catalog de: 0 of 1 string
    stale de:
      menu.save v2 "Save files"
        was v2 "Save file" = "Datei speichern"
        draft 1: "Datei speichern" (85% match with "Save file")


    == release at eve ==
    catalog de: 1 of 1 string
      file.save = "Datei speichern"

    """
  expect_run(input, stdout)
}

test "competing plural wordings ship whole, and a mix of them can't be approved" with scenarios {
  input = """
    nodes anna boris
    language de one other
    anna: add trash "Delete \{n} file" "Delete \{n} files"
    anna: sync boris
    anna: translate trash de "\{n} Datei löschen" "\{n} Dateien löschen"
    anna: approve trash de "\{n} Datei löschen" "\{n} Dateien löschen"
    boris: translate trash de "\{n} Datei entfernen"
    boris: translate trash de "\{n} Datei entfernen" "\{n} Dateien entfernen"
    boris: approve trash de "\{n} Datei entfernen" "\{n} Dateien entfernen"
    anna: sync boris
    anna: approve trash de "\{n} Datei löschen" "\{n} Dateien entfernen"
    anna: release
    anna: approve trash de "\{n} Datei löschen" "\{n} Dateien löschen"
    anna: sync boris
    boris: release
    """
  stdout = """
    line 7: boris refused: the translation doesn't fit the source, since it needs 2 forms
    line 11: anna refused: it has no translation of the current source with that exact wording

    == release at anna ==
    catalog de: 1 of 1 string
      trash[one] = "\{n} Datei entfernen"
      trash[other] = "\{n} Dateien entfernen"
    competing de:
      trash v1 "Delete \{n} file" "Delete \{n} files"
        "\{n} Datei entfernen" "\{n} Dateien entfernen" by boris: ships
        "\{n} Datei löschen" "\{n} Dateien löschen" by anna: approved earlier


    == release at boris ==
    catalog de: 1 of 1 string
      trash[one] = "\{n} Datei löschen"
      trash[other] = "\{n} Dateien löschen"

    """
  expect_run(input, stdout)
}

test "one template that's taken in apart makes rivals, until one is removed or renamed"
    with scenarios {
  input = """
    nodes anna dev
    language de one other
    anna: template de.po
    anna: import de de.po
    anna: review de de.po
    dev: template de.po
    dev: sync anna
    dev: template de.po prune
    dev: rename open~anna.1 quit
    dev: release
    dev: remove open
    dev: rename quit~anna.2 app.quit
    dev: release
    """
  stdout = """
    line 3: template: 2 added, 0 reworded, 0 renamed, 0 removed, 0 unchanged, 0 refused
    line 4: import: 2 new, 0 late, 0 unchanged, 0 skipped, 0 refused
    line 5: review: 2 approved, 0 late, 0 unchanged, 0 skipped, 0 refused
    line 6: template: 2 added, 0 reworded, 0 renamed, 0 removed, 0 unchanged, 0 refused
    line 8: template: 0 added, 0 reworded, 0 renamed, 0 removed, 2 unchanged, 0 refused
    line 9: dev refused: another string has that key

    == release at dev ==
    competing sources:
      open~anna.1 v1 "Open"
        left out, since another string is open
      quit~anna.2 v1 "Quit"
        left out, since another string is quit
    catalog de: 0 of 2 strings
    untranslated de:
      open v1 "Open"
        draft 1: "Öffnen" (100% match with "Open")
      quit v1 "Quit"
        draft 1: "Beenden" (100% match with "Quit")


    == release at dev ==
    catalog de: 2 of 3 strings
      app.quit = "Beenden"
      open = "Öffnen"
    untranslated de:
      quit v1 "Quit"
        draft 1: "Beenden" (100% match with "Quit")

    """
  expect_run(input, stdout, [
    ("de.po", entry("open", "Open", "Öffnen") + entry("quit", "Quit", "Beenden")),
  ])
}
