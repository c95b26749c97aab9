# Translations of a Moving Original

Volunteers translate a desktop's menus offline, while developers reword, rename and remove the originals. This program merges everyone's work, and ships only the translations that were approved and still fit. It can read strings and translations from gettext PO files, and write each language's catalog as one.

It all happens in one process. You write a script that says what each person does, and the program plays it out on a simulated network that can lose messages and cut the power.

## Words used here
- A **node** is one person's copy of the work. They can edit it offline, and it merges with the others when they meet. Two edits were made **apart** if neither node had received the other's.
- A **string** is one thing to translate, and its **key** is its name, such as `file.open`. Its original text is its **source**.
- A **version** is one of the sources that a string has had. The first is `v1`, and rewording it makes `v2`. The one in use is the **current** one.
- A **wording** is one translation of one version into one language. It has a single text, or one for each of the language's plural **forms**.
- A **draft** is an earlier wording of a similar source, which is offered to a translator as a place to start.
- A **catalog** has the wordings that ship in one language.
- A **release** is what a node prints: each language's catalog, and the strings that are stale, competing, awaiting review or untranslated. A string is **stale** if only its other versions have been translated. Edits **compete** if they disagree and nobody has yet settled which one is right.

## Running it
Run `stet build` to make tmp/main, and then try the examples from the project's top folder. `run` follows a script, from a file or standard input. In this one, Anna translates two strings offline while a developer rewords one and renames the other.

```sh
tmp/main run <<'END'
nodes dev anna
language de one other
dev: add save "Save"
dev: add trash "Delete {n} file" "Delete {n} files"
settle
anna: offline
anna: translate save de "Speichern"
anna: approve save de "Speichern"
anna: translate trash de "{n} Datei löschen" "{n} Dateien löschen"
anna: approve trash de "{n} Datei löschen" "{n} Dateien löschen"
dev: reword save "Save as"
dev: rename trash file.delete
anna: sync dev
dev: release
END
```

The renamed string's translation still ships, and the reworded one's becomes a draft:

```text
settled at tick 3: so far 0 of 8 messages lost, 0 crashes

== release at dev ==
catalog de: 1 of 2 strings
  file.delete[one] = "{n} Datei löschen"
  file.delete[other] = "{n} Dateien löschen"
stale de:
  save v2 "Save as"
    was v1 "Save" = "Speichern"
    draft 1: "Speichern" (76% match with "Save")

```

The demo tells a longer story, and demo/menus.out has its output. `simulate` needs no script, since it has a random crowd make the edits. `simulate --help` lists its options.

```sh
tmp/main run demo/menus.txt
tmp/main simulate --seed 7 --nodes 5 --loss 40
```

### From a template to a catalog
This example makes a developer's template and a translator's PO file. Anna imports and reviews the translation, and the developer exports it. Importing the export again changes nothing.

```sh
cat > tmp/app.pot <<'END'
msgctxt "trash"
msgid "Delete %d file"
msgid_plural "Delete %d files"
msgstr[0] ""
msgstr[1] ""
END

cat > tmp/de.po <<'END'
msgctxt "trash"
msgid "Delete %d file"
msgid_plural "Delete %d files"
msgstr[0] "%d Datei löschen"
msgstr[1] "%d Dateien löschen"
END

tmp/main run <<'END'
nodes dev anna
language de one other
plurals de "n != 1"
dev: template tmp/app.pot prune
dev: sync anna
anna: import de tmp/de.po
anna: review de tmp/de.po
anna: sync dev
dev: export de tmp/out.po
dev: import de tmp/out.po
END
```

It prints what became of each file's entries:

```text
line 4: template: 1 added, 0 reworded, 0 renamed, 0 removed, 0 unchanged, 0 refused
line 6: import: 1 new, 0 late, 0 unchanged, 0 skipped, 0 refused
line 7: review: 1 approved, 0 late, 0 unchanged, 0 skipped, 0 refused
line 10: import: 0 new, 0 late, 1 unchanged, 0 skipped, 0 refused
```

If you have gettext, `msgfmt tmp/out.po -o tmp/app.mo` then makes the file that a desktop loads.

## Scripts
Words are quoted as in a shell, and `#` starts a comment. `translate` and `approve` apply to the source that the node has at that moment.

| Line | What it does |
|-|-|
| `nodes NAME...` | Declares nodes |
| `language CODE FORM...` | Declares a language, and names its plural forms |
| `plurals LANGUAGE FORMULA` | Sets the formula that later exports put in their header, unchecked |
| `NODE: add KEY TEXT [PLURAL]` | Adds a source string |
| `NODE: reword KEY TEXT [PLURAL]` | Makes a new version of it |
| `NODE: rename KEY NEW_KEY`, `NODE: remove KEY` | Renames or removes it |
| `NODE: translate KEY LANGUAGE FORM...` | Writes a translation, with all its forms |
| `NODE: adopt KEY LANGUAGE DRAFT_NUMBER` | Makes a translation from a draft that an earlier `release` printed. It still needs approval |
| `NODE: approve KEY LANGUAGE FORM...` | Approves that exact wording. This is also how to choose among competing ones |
| `NODE: keep KEY VERSION` | Ships the wordings that were approved for another version of that string, in every language that it can |
| `NODE: template FILE [prune]` | Adds and rewords strings to match a PO file. `prune` also removes or renames those that it lacks |
| `NODE: import LANGUAGE FILE` | Writes a PO file's translations, and approves none |
| `NODE: review LANGUAGE FILE` | Approves a PO file's exact wordings, if the node has them |
| `NODE: release` | Prints the release, from what that node has |
| `NODE: export LANGUAGE FILE` | Writes its catalog as a PO file, or prints it if FILE is `-`. It needs an earlier `plurals` line |
| `NODE: offline`, `NODE: online` | Leaves or joins the network. An offline node can still edit |
| `NODE: sync OTHER` | Exchanges everything with one node directly, even offline |
| `NODE: crash`, `NODE: restart` | Loses all that's in memory, and recovers from the disk |
| `NODE: tear PERCENT` | Crashes that far through the node's next write |
| `network [loss PERCENT] [duplicates PERCENT] [crashes PERCENT] [delay TICKS] [batch FACTS]` | Sets the faults, and how much a message holds. What's left out is 0, or 500 for `batch` |
| `wait TICKS`, `settle` | Runs the network for a while, or until the nodes agree |

An edit that's refused or interrupted is printed, and the script goes on. The exit code is 1 if the network can't settle, and 2 if the options, the script or a file that it names can't be used. The same `--seed` repeats a run exactly.

## Keeping translations
A rewording drops its string from every catalog. If the old translations are still right, `keep` puts them back. It takes the number of another version, which a release prints as `v1`, `v2`…

```sh
tmp/main run <<'END'
nodes dev
language de one other
language pl one few many
dev: add open "Open..."
dev: translate open de "Öffnen…"
dev: approve open de "Öffnen…"
dev: translate open pl "Otwórz…"
dev: approve open pl "Otwórz…"
dev: reword open "Open…"
dev: keep open 1
dev: keep open 1
END
```

The first `keep` restores both languages, which leaves nothing for the second:

```text
line 10: kept in de, pl
line 11: nothing to keep
```

In each language it takes the wording that was approved last for that version. That counts as written and approved by the node, so it's exported, and can be corrected or kept again. Unreviewed wordings aren't kept, nor is work that arrives afterwards. It's refused unless exactly one version besides the current one has that number. After lost power, the same line finishes the job.

A language gets no edit, and isn't named, if:
- It already ships that wording.
- The wording doesn't fit the current source, say because a placeholder changed. The string stays stale.
- A translation of the current source has been approved. A kept wording never displaces one, even if the two were made apart and the keep came later. They're then listed as competing, and `approve` can choose either.

An unreviewed translation of the current source is listed as competing too, and the kept wording ships meanwhile. A later keep replaces an earlier one.

## PO files
**Every entry needs a key,** as its `msgctxt`. Keys are made of ASCII letters, digits and `._-@/`, and a file has each just once. `msgid` and `msgid_plural` give the source, and `msgstr`, or `msgstr[0]`, `msgstr[1]`…, give the wording.

- **Files** are UTF-8, and may have continued strings, a byte order mark, CRLF and the escapes `\a \b \f \n \r \t \v \" \\`. Obsolete entries, all comments but the `fuzzy` flag, and all of the header but its language are ignored. A malformed file stops the run, naming FILE:LINE. An export replaces its file whole or not at all.
- **A file in another language** stops the run at `import` or `review`, before any edit. That goes by the header's first `Language:` line, even in a fuzzy header. Its value and LANGUAGE are compared up to their first `_`, `-`, `.` or `@`, ignoring ASCII case. A missing or empty value passes, and `template` checks nothing.
- **Each entry is its own edit,** in file order. An unchanged one makes no edit and settles nothing. After a refusal the rest go on. Losing power ends the action with no counts, and the same line finishes the job.
- **`template`** ignores translations and flags. `prune` removes the strings whose keys the file lacks. But if exactly one of those and exactly one new key share a source text, it renames that string, which keeps its translations. If exactly one shares its text with several new keys, that's a split, and it's removed before the first entry. Other removals come after the last. Both go by key.
- **`import` and `review`** skip entries that are fuzzy or whose forms are all empty. An entry answers a version with exactly its source text, of a string that has or ever had its key, and is refused if there's none. Among such strings that's the key's holder, or else the one added last. Among its matching versions it's the current one, or else the highest. Work on a removed string or a version that isn't current is *late*: it's saved, and can be offered as a draft.
- **Taking a file in again.** For `import`, an entry is unchanged only if the node already has its wording, written or kept, for the very version that it answers. For `review`, only the one that `approve` or `review` approved last is unchanged. So reviewing a kept wording approves it, and reviewing an old file approves its wordings again.
- **An old file can't always be told from a new one.** A text can come back, as when a rewording is undone or a key is reused. If the node has an entry's wording for another version with the same text, of any string that ever had the key, the entry is imported but settles nothing, even if it's a real correction. It competes with the version's other wordings, and what shipped goes on shipping, until someone approves or reviews one.

## Placeholders
A placeholder marks where the desktop will fill in a value. A wording *fits* its source if it has all its forms, none is blank, and they follow the rules below.

Every form of a source, and of its translations, needs the same placeholders, each as often. There are two kinds, and both are checked.

- **In braces,** as in `{name}`. They may move. A brace that's meant to be shown is doubled.
- **As in printf.** That's `%`, then optionally a position (`1$` and up, with no leading zero), flags from `-+#0'`, a width in digits, a dot with digits and a length (`hh h l ll j z t L`), in that order, and last a letter from `diouxXeEfFgGcsp`. A space isn't a flag, and `%%` is ordinary text. Unnumbered ones take positions 1, 2, 3 from the left, and two are the same if the position and all the rest match exactly. So "(%2$d) %1$s" fits "%s (%d)", and "(%d) %s" doesn't.

A text with any other `%`, or that mixes numbered and unnumbered ones, has no printf placeholders at all. So "50% off" and "%d %B %Y" can be used, and a translation with a stray `%` can't fit a source that has some.

Outer line breaks have to match too, or gettext would reject the catalog. A form doesn't fit if only one of it and its source begins with a line break, or only one ends with one. The same goes for a singular and its plural.

Last, a form with U+0000 or U+0004 doesn't fit, and a source with either can't be used. gettext cuts a text at the first, and rejects a catalog for the second.

## Limits
**Strings and templates**
- Adding one key on two nodes that are apart, as by taking in the same template, makes rival strings. Only one gets the key, so the other's translations stop shipping. `remove` leaves the rival, which then gets the key, and a `prune` that would rename the key removes both. So take a template in on one node, and sync the others. If a release already lists a rival, under a name like `open~anna.1`, remove whichever string you don't want before you prune.
- `prune` with an empty template removes every string for good. To start again, take in the right template, and then import and review your last exports, or adopt and approve the drafts.
- Taking a template in without `prune`, and then with it, loses its renames. So use `prune` the first time, or remove the new keys before you do. Afterwards, the old wordings are only drafts.

**Keeping translations**
- A release's `was` line may show an unreviewed wording, which `keep` won't take, or a number that two versions share, which it refuses. Adopt the draft or translate the string again, and approve that.
- A correction of the old version that arrives after `keep` isn't listed. Another `keep` takes it, once it's approved.

**Placeholders**
- `%m`, `%(name)s`, `%1`, `%*d` and `%.f` count as a stray `%`, which turns the printf check off for the whole text. `keep` carries unchecked placeholders along, even if the source's have changed, so check those strings by eye.
- A stray `%` also hides a translation's placeholders, so "%s öffnen, 5%" fits "Open". And "100%ig" reads as having `%i`.
- "One file" beside "%d files" is refused, since every form needs every placeholder. Write "%d file".

**Approvals and languages**
- An approval can't be withdrawn. Approve another wording to replace it.
- A regional language doesn't fall back on its parent, so `de_AT` ships nothing from `de`. You can import and review an export of `de` as `de_AT`.
- The check of a file's language doesn't tell regions or writing systems apart, so `pt_BR` passes for `pt_PT`, and `sr@latin` for `sr`.

**Files**
- An export from a node that's down writes nothing, and the run still exits with 0. Look for `is down` in the output, and `restart` the node first.
- Drafts aren't exported. Only a release shows them.
- A real correction can look like an old file, as "PO files" describes, and then it only competes. Review the file to ship it.
- The nodes' disks are simulated, so only exported files outlast a run.
- A script may name any path, so read someone else's before you run it.

**Time and memory**
- Finding drafts compares each string that needs one with every translation, so at worst, twice the strings take four times as long. The same goes for twice the edits in a simulation.

| Job | Roughly takes |
|-|-|
| Releasing 5,000 strings in 8 languages, half of them stale | 7 s and 220 MB |
| Taking 50,000 strings through `template`, `import`, `review` and `export` | 2 s and 300 MB |
| Translating, rewording and keeping 5,000 strings in 40 languages | 6 s and 550 MB |
| Settling 40 translators' work on 5,000 strings each, with `loss 25 duplicates 10 delay 5`, and even with `crashes 2` | 20 s and 2.6 GB |
| Simulating 20,000 edits | 11 s |

## How it works
Every edit is recorded as a *fact* that never changes (src/edits.stet, src/facts.stet), and a release depends only on which facts a node has (src/shipping.stet, src/catalog.stet). A node writes each fact to a journal on its disk before it confirms or shares it (src/node.stet). On each tick of the network it tells one peer how many facts it has from each author, and the peer replies with the earliest that it lacks (src/replica.stet).

`restart` reads a node's whole journal. After a random crash, the simulator saves time by reusing the facts that the node had confirmed, and reads only the write that lost power.

To follow a script's line through the code, start in src/driver.stet. NOTES.md has the rules that must always hold, and the finer ones that this page leaves out.

## What's proved
`stet prove` shows that these rules hold for every input. They say what an edit may record, and what a catalog then holds. They don't reach back to the script or forward to the printed text, which the next section covers.

"Last" goes by the nodes' own counters. Between edits that were made apart, it needn't match the time of day.

**Only an approved wording that fits can ship.** This holds whatever a node has received, even if the other nodes checked nothing.
- A shipped wording was approved or kept, word for word, for its language and the current source. A removed string never ships.
- It has all its plural forms, and they all come from one translation.
- Each form has exactly its source's placeholders, as far as "Placeholders" above counts them. It begins and ends with a line break just as its source does, isn't blank, and has no U+0000 or U+0004.
- Of the wordings that fit the current source, the one approved last ships. A kept one ships only if none was approved, and then it's the one kept last.
- A catalog has nothing else, and no key twice. If several strings have one key, it goes to the one that got it last.
- Translating or approving another version never changes a catalog by itself.
- Two nodes that have received the same edits have the same catalogs, whatever order the edits came in.
- An export is made from exactly the catalog's entries, in order. Quoting a text for a PO file and unquoting it gives back every byte.

**An edit records what was asked, and no more.**
- Apart from `keep`, only `approve` and `review` approve anything, and only the wording that they were given. `approve` counts only for the source that the node had.
- Only `keep` keeps anything. It only takes the wording that was approved last for a version with the given number, whole and in its own language. Once recorded, that ships on the node, if its string has the key.
- `import` only translates, and `review` only approves. Both use only entries that aren't fuzzy, and only for a version with exactly the entry's source, of a string that has or had its key.
- Importing an entry that the node has taken in before replaces no other edit.
- `template` neither translates nor approves, and renames or removes only with `prune`.

**These checks decide what `keep`, `import` and `review` pass over.**
- A version's number is found if exactly one version has it, apart from the current one, and not otherwise.
- An approved wording is judged not worth keeping only if it already ships, it doesn't fit, or one was approved for the current source.
- For `import`, an entry is judged unchanged exactly if the node has its wording for the version that it answers. For `review`, that's only if the wording was approved last for that version, and not just kept.

**Confirmed work survives crashes, and messages that are lost, repeated or late.**
- A confirmed edit is on its node's disk, and no node ever loses an edit that it has saved. A running node has exactly the edits that it has saved.
- An edit that's refused or loses power leaves the node's memory as it was. After a crash, the node gets back exactly the writes that reached the disk whole, in order. Reading them back always finishes, and never crashes the program.
- Every edit that a node has is just as its author saved it, and no two of them tie for which came last.
- A node answers a peer that lacks some of its edits, and takes in an author's next edit when it arrives, unless it loses power.
- If `settle` succeeds, the nodes that it waited for have the same edits, and so the same catalogs.

That last group is about the simulated disk, which can cut a write short or fill the rest with zeros, but never damages an earlier one. It also needs the nodes' names to differ, which is checked on every run.

## What's only tested
`stet test --scripts` tries the rest, on examples and on random inputs.
- **Following a script.** The tests check that scripts and options are read rightly, that each line makes the right edits to the right string, and that new versions get the right numbers. They check that no good edit is refused or skipped, and that a source which can't be used is refused.
- **What's printed.** They check the messages, the quoting, the name of each plural form, the drafts, and the lists of stale, competing, unreviewed and untranslated strings. So only tests show that nodes with the same edits print the same lists.
- **`adopt` and `keep`.** They check that `adopt` takes the draft that was printed, and that `keep` obeys the checks above in every language.
- **Taking in files.** They check how a file's lines are read, and that one in another language stops the run. They check which version an entry answers, how it's counted, and that `import` and `review` obey the checks above. They check that a correction stays listed or shipping after an old file is imported again, that the strings match a template afterwards, and what `prune` renames and removes.
- **Exports.** They check the file's layout, and that it's replaced whole or not at all through a kill, a power loss or a failing disk.
- **Repeating a line.** They check that repeating `keep` or `template` finishes the job, however often the power fails.
- **The network.** They check that the nodes do settle, when `settle` gives up, that `sync` exchanges everything, and that an edit never arrives before those that its author had seen. Every run of `simulate` also checks that each node has every confirmed edit, and prints the same release.
- **Blank forms.** Stet's library says which characters are invisible, and a test checks that on every character.

Apart from reading a node's disk after a crash, no proof rules out that the program itself crashes.

Each module's tests are beside it in src/, and src/command/ has whole scripts, by subject. src/model/ is a slow, plain version of the rules that shares no code with the program, and src/random_runs/ compares the two. The scripts in test/ run the built program on large inputs and on this page's examples. slow/team.sh runs the team of 40 at full size.
