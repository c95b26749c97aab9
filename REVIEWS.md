# Reviews

## 2027-01-07, at 7242ba0
Two bugs. Each script begins with `nodes dev anna` and `language de one other`.

### 1. A file's correction is dropped as "unchanged" the first time it's imported
fix.po has one entry, with `msgctxt "open"`, `msgid "Open"` and `msgstr "Öffnen"`.

    dev: add open Open
    dev: translate open de Öffnen
    dev: rename open file.open
    dev: add open Open
    dev: translate open de Öfnen
    dev: approve open de Öfnen
    dev: import de fix.po
    dev: review de fix.po
    dev: release

**Right:** 1 new, 1 approved, and "Öffnen" ships for `open`. The entry answers the key's holder, and README.md calls a wording unchanged if the node has it "for that version". The owner's exception in NOTES.md is for importing a file again, after its text has come back. This file was never imported, and nothing was reworded or removed.

**Got:** `import: 0 new, 0 late, 1 unchanged`, and then `review` refuses the same entry, since "it has no translation of that source with that exact wording". The typo "Öfnen" goes on shipping, and the release lists no correction for `open`.

Undoing a rewording does it too. Approve "Öfnen" for "Open", `translate` it as "Öffnen", reword the string, change it back and `keep open 1`. The first import of fix.po is unchanged, its review is refused, and "Öffnen" is nowhere in the release.

### 2. `keep` displaces a wording that was reviewed for the current source
current.po has one entry, with `msgctxt "open"`, `msgid "Open…"` and `msgstr "Öffnen…"`.

    dev: add open Open...
    dev: translate open de Öffnen…
    dev: approve open de Öffnen…
    dev: sync anna
    dev: reword open Open…
    dev: keep open 1
    dev: import de current.po
    dev: review de current.po
    anna: translate open de Aufmachen...
    anna: approve open de Aufmachen...
    anna: sync dev
    dev: keep open 1
    dev: release

**Right:** the second keep prints `nothing to keep`, and "Öffnen…" ships. NOTES.md says that a kept wording "ranks below any that `approve` or `review` approved for that source", and its rule 4 says that late work displaces nothing. That's also what happens with `dev: approve open de Öffnen…` in place of the review.

**Got:** the review prints `1 unchanged`, as if the wording were approved already, but the second keep prints `kept in de`. Anna's late "Aufmachen..." ships, and the reviewed wording isn't even listed as competing.

### For the owner to decide
These follow README.md, NOTES.md or a ticket, but could hurt a user. I saw each of them.
- **Unchecked placeholders ship, and `keep` now does that in every language at once.** Reword "Delete %(name)s" to "Delete %(file)s", and it keeps "%(name)s löschen". And "%d %s %s %n" ships for "Can't open %s: %m", since `%m` turns the check off. Either could crash a desktop.
- **An empty template with `prune` removes every string, for good.** The right template then adds new strings, and `keep` can't reach the old translations. They're only drafts.
- **Two nodes that take in one template while apart make rival strings.** If the untranslated one gets the key, the other's translations leave the catalog, and `keep` can't move them. After a rewording, `keep open~anna.1 1` prints `kept in de`, though nothing ships.
- **A file's `Language:` header is ignored.** Importing and reviewing pl.po as `de` ships Polish as German, with no warning.
- **An export from a node that's down writes nothing, and the run exits with 0.** Only the line `dev is down` shows it, so a build would go on with its old file.
- **A release's `was v2` line may show an unreviewed wording, unmarked.** `keep open 2` then has nothing to keep. Version 1 has the approved wording, but the release doesn't print its number.

### What else I tried, and found right
- The 24 given cases, on the built program.
- `keep` with version 0, the current version and an unreviewed one, and against an approval made apart.
- 1,500 random scripts that mix `keep` with rewordings, renames, torn writes and a faulty network, on three nodes in three languages. The nodes always printed the same release, with no forms mixed or in the wrong language.
- 3,000 awkward texts, with CRLF and a byte order mark, through `template`, `import`, `review`, `export` and the real msgfmt. All read back exactly.
- A PO file cut at every byte, and 1,500 damaged ones. None caused a panic.
- Exports through links, over the imported file, to `./-`, to standard output, to a full disk, and piped into another run.
- `simulate` at the ends of its options for loss, crashes and delay, and with 1 and 100 nodes.
- Releases of 5,000 strings in 40 languages, and of 50,000 in one, half untranslated: about 5 s each. Keeping one string 100 times in 40 languages took 0.4 s.

## 2027-01-08, at 4ec5798
One new bug, which is slowness, and no wrong answer. The code hasn't changed since the review above, so its two bugs stand.

### 1. `settle` takes minutes when each of 40 languages has its own translator
This is README.md's 5,000 strings in 40 languages, with `simulate`'s default loss, duplicates and delay.

    for i in $(seq 5000); do
      printf 'msgctxt "k%s"\nmsgid "Open item %s"\nmsgstr "Eintrag %s öffnen"\n' $i $i $i
    done > all.po
    {
      echo 'nodes dev'
      for i in $(seq 40); do echo "nodes t$i"; echo "language l$i one other"; done
      echo 'dev: template all.po'; echo settle
      for i in $(seq 40); do echo "t$i: import l$i all.po"; echo "t$i: review l$i all.po"; done
      echo 'network loss 25 duplicates 10 delay 5'; echo settle
    } > team.txt
    tmp/main run team.txt

**Right:** it settles in seconds. The edits take under 1 s. With `batch 1000000` on the network line, the same facts reach the same nodes through the same faults in 16 s. README.md warns of the time that drafts and long simulations take, but not of this.

**Got:** 129 s and 2.6 GB. Ten translators take 1.3 s and twenty take 10 s, so twice the team takes about ten times as long. Adding `crashes 2`, which is `simulate`'s default too, makes it 254 s and 8.9 GB, against 14 s and 3.1 GB with the large batch. With no faults it takes 61 s, or 49 s by `sync` lines, and with real GTK and GLib catalogs in place of all.po, 120 s.

### For the owner to decide
These follow README.md, NOTES.md or a ticket, but could hurt a user. I saw each of them.
- **Repeating a `prune` after lost power can ship a translation that it otherwise wouldn't.** `open` is "Open", with "Öffnen" approved, and a template splits it into `file.open` and `status.open`, both "Open". That's no rename, so nothing ships. But after `tear 100`, the `template` line, `restart` and the same line again, only one key is still new. `open` is renamed to it, and the verb "Öffnen" ships for `status.open`.
- **After a `keep`, a late correction isn't listed anywhere.** dev rewords a string and keeps version 1, while anna corrects and approves version 1's wording. Once they settle, the old wording ships, and the release gives no sign that another `keep` is needed.
- **Taking in a template first without `prune`, and then with it, loses its renames.** The first line adds the new key, and the second removes the translated string for good. Its wordings are only drafts, which `keep` can't reach.
- **Rival strings defeat `remove` and renames.** Two nodes each add `open` as "Open", translate and approve it, and settle. After `remove open`, `open` still ships, from the rival. If a template with `prune` renames the key instead, both strings are removed and nothing ships.
- **`keep` can refuse the very number that a release prints.** Two developers reword a string while apart, and the winner is translated, approved and reworded again. The release says `was v2` and lists no conflict, but `keep open 2` is refused, because of the other version 2, which nobody translated. No line can name the right one.

### What else I tried, and found right
- Real GTK and GLib catalogs, with 6,400 strings in 40 languages, through `template`, `import`, `review`, `export` and msgfmt. All 179,301 exported translations came back exactly. Rewording 6,000 of the strings and keeping them restored every language's translations.
- A release of 68,000 real strings in four languages, a sixth of them untranslated: 33 s, in line with README.md's warning about drafts.
- 3,000 random scripts in which three nodes take in templates and files while apart, with rival strings, `prune`, `adopt`, `keep`, small batches and crashes. The nodes agreed, and each export matched its release. Taking in the export, or repeating a `prune` or an `import` at once, changed nothing.
- Flags and comments that look like `fuzzy`, obsolete entries, a PO entry inside a text, a file's content twice, and conflict markers. `#! fuzzy` is just a comment here, though msgfmt reads it as the flag.
- A script's quotes, `#` inside a word, Unicode spaces and line breaks, odd and huge counts and seeds, draft 0, no nodes, and a node that syncs with itself.
- Empty, overlong and folder paths, which exit with 2, and an export over an existing file, which keeps its permissions.
- Ten translators with `batch 1`, `delay 1000` and `crashes 100`, one at a time. Each settled, the last in 3 minutes.
