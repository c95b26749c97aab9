#!/bin/sh
# 50,000 strings go from a PO file to an export, and are then all renamed. The files are named by an
# absolute path and by one that leaves the working folder.
set -eu

entries() {
  awk -v prefix="$1" 'BEGIN {
    for (i = 100000; i < 150000; i++) {
      print "\nmsgctxt \"" prefix i "\""
      print "msgid \"%d \\\"file\\\" in " i "\\n\""
      print "msgid_plural \"%d \\\"files\\\" in " i "\\n\""
      print "msgstr[0] \"%d „Datei“\\t" i "\\n\""
      print "msgstr[1] \"%d „Dateien“\\t" i "\\n\""
    }
  }'
}

entries old. > de.po
entries new. > renamed.po
mkdir work
cd work
"$PROGRAM" run > out <<END
nodes dev ann
language de one other
plurals de "n != 1"
dev: template ../de.po
dev: sync ann
ann: import de ../de.po
ann: review de ../de.po
dev: template ../renamed.po prune
dev: sync ann
dev: import de ../de.po
dev: export de "$PWD/out.po"
END

diff - out <<'END'
line 4: template: 50000 added, 0 reworded, 0 renamed, 0 removed, 0 unchanged, 0 refused
line 6: import: 50000 new, 0 late, 0 unchanged, 0 skipped, 0 refused
line 7: review: 50000 approved, 0 late, 0 unchanged, 0 skipped, 0 refused
line 8: template: 0 added, 0 reworded, 50000 renamed, 0 removed, 0 unchanged, 0 refused
line 10: import: 0 new, 0 late, 50000 unchanged, 0 skipped, 0 refused
END
tail -n +8 out.po | cmp - ../renamed.po
