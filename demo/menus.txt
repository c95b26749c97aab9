# A developer, three translators and a reviewer work on a file manager's menus.
nodes dev anna boris piotr rev
language de one other
language pl one few many
network loss 30 duplicates 10 delay 4 batch 4

dev: add open "Open"
dev: add save "Save as"
dev: add print "Print"
dev: add eject "Eject {disk}"
dev: add trash "Delete {n} file" "Delete {n} files"
settle

# Boris and Piotr go offline, and work from these sources.
boris: offline
piotr: offline
boris: translate save de "Sichern als"
boris: approve save de "Sichern als"
boris: translate trash de "{n} Datei entfernen" "{n} Dateien entfernen"
boris: approve trash de "{n} Datei entfernen" "{n} Dateien entfernen"
piotr: translate open pl "Otwórz"
piotr: translate save pl "Zapisz jako"
piotr: translate eject pl "Wysuń {disk}"
piotr: translate trash pl "Usuń {n} plik" "Usuń {n} pliki"  # Polish has three forms.
piotr: translate trash pl "Usuń {n} plik" "Usuń {n} pliki" "Usuń {n} plików"

# The originals move without them.
anna: translate print de "Drucken"
dev: rename open file.open
dev: reword save "Save as…"
dev: reword eject "Eject {device}"
dev: remove print
settle

# Anna's power fails halfway through a write, so she makes that edit again.
anna: translate file.open de "Öffnen"
anna: translate save de "Speichern unter…"
anna: tear 50
anna: translate trash de "{n} Datei löschen" "{n} Dateien löschen"
anna: restart
anna: translate trash de "{n} Datei löschen" "{n} Dateien löschen"
settle
rev: approve file.open de "Öffnen"
rev: approve save de "Speichern unter…"
rev: approve trash de "{n} Datei löschen" "{n} Dateien löschen"

# Boris's "save" answers an old source, so it can't displace Anna's. His "trash" competes with hers.
boris: online
piotr: online
settle
rev: approve trash pl "Usuń {n} plik" "Usuń {n} pliki" "Usuń {n} plików"
settle
dev: release

# Piotr carries his old work forward, and the reviewer chooses between the German translations.
piotr: adopt save pl 1
piotr: adopt eject pl 1  # The placeholder has changed.
piotr: translate eject pl "Wysuń {device}"
settle
rev: approve file.open pl "Otwórz"
rev: approve save pl "Zapisz jako"
rev: approve eject pl "Wysuń {device}"
rev: approve trash de "{n} Datei entfernen" "{n} Dateien entfernen"
settle
dev: release
