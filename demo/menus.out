settled at tick 23: so far 42 of 152 messages lost, 0 crashes
line 24: piotr refused: the translation doesn't fit the source, since it needs 3 forms
settled at tick 35: so far 75 of 209 messages lost, 0 crashes
line 39: anna lost power while writing, and didn't confirm the write
settled at tick 45: so far 100 of 246 messages lost, 1 crash
settled at tick 71: so far 171 of 452 messages lost, 1 crash
settled at tick 85: so far 202 of 548 messages lost, 1 crash

== release at dev ==
catalog de: 3 of 4 strings
  file.open = "Öffnen"
  save = "Speichern unter…"
  trash[one] = "{n} Datei löschen"
  trash[other] = "{n} Dateien löschen"
stale de:
  print was removed
    was v1 "Print" = "Drucken"
competing de:
  trash v1 "Delete {n} file" "Delete {n} files"
    "{n} Datei löschen" "{n} Dateien löschen" by anna: ships
    "{n} Datei entfernen" "{n} Dateien entfernen" by boris: approved earlier
untranslated de:
  eject v2 "Eject {device}"
catalog pl: 1 of 4 strings
  trash[one] = "Usuń {n} plik"
  trash[few] = "Usuń {n} pliki"
  trash[many] = "Usuń {n} plików"
stale pl:
  eject v2 "Eject {device}"
    was v1 "Eject {disk}" = "Wysuń {disk}"
    draft 1: "Wysuń {disk}" (57% match with "Eject {disk}"; not approved; its placeholders don't match)
  save v2 "Save as…"
    was v1 "Save as" = "Zapisz jako"
    draft 1: "Zapisz jako" (82% match with "Save as"; not approved)
awaiting review pl:
  file.open v1 "Open"
    "Otwórz" by piotr: not approved

line 57: piotr refused: the translation doesn't fit the source, since its placeholders don't match
settled at tick 96: so far 225 of 630 messages lost, 1 crash
settled at tick 106: so far 255 of 710 messages lost, 1 crash

== release at dev ==
catalog de: 3 of 4 strings
  file.open = "Öffnen"
  save = "Speichern unter…"
  trash[one] = "{n} Datei entfernen"
  trash[other] = "{n} Dateien entfernen"
stale de:
  print was removed
    was v1 "Print" = "Drucken"
untranslated de:
  eject v2 "Eject {device}"
catalog pl: 4 of 4 strings
  eject = "Wysuń {device}"
  file.open = "Otwórz"
  save = "Zapisz jako"
  trash[one] = "Usuń {n} plik"
  trash[few] = "Usuń {n} pliki"
  trash[many] = "Usuń {n} plików"

