# Translations of a Moving Original

Volunteers translate a desktop's menus offline, while developers reword, rename and remove the originals. This program merges everyone's work, and ships only the translations that were approved and still fit. It can read strings and translations from gettext PO files, and write each language's catalog as one.

It all happens in one process. You write a script that says what each person does, and the program plays it out on a simulated network that can lose messages and cut the power.

## Words used here
- A **node** is one person's copy of the work. They can edit it offline, and it merges with the others when they meet. Two edits were made **apart** if neither node had received the other's.
- A **string** is one thing to translate, and its **key** is its name, such as `file.open`. Its original text is its **source**.
- A **version** is one of the sources that a string has had. The first is `v1`, and rewording it makes `v2`. The one in use is the **current** one.
- A **wording** is one translation of one version into one language. It has a single text, or one for each of the language's plural **forms**.
- A **draft** is an earlier wording of a similar source, which is offered to a translator as a place to start.
- A **catalog** has the wordings that ship in one language.
- A **release** is what a node prints: each language's catalog, and the strings that are stale, competing, awaiting review or untranslated. A string is **stale** if only its other versions have been translated. Edits **compete** if they disagree and nobody has yet settled which one is right.

## Running it
Run `stet build` to make tmp/main, and then try the examples from the project's top folder. `run` follows a script, from a file or standard input. In this one, Anna translates two strings offline while a developer rewords one and renames the other.

```sh
tmp/main run <<'END'
nodes dev anna
language de one other
dev: add save "Save"
dev: add trash "Delete {n} file" "Delete {n} files"
settle
anna: offline
anna: translate save de "Speichern"
anna: approve save de "Speichern"
anna: translate trash de "{n} Datei löschen" "{n} Dateien löschen"
anna: approve trash de "{n} Datei löschen" "{n} Dateien löschen"
dev: reword save "Save as"
dev: rename trash file.delete
anna: sync dev
dev: release
END
```

The renamed string's translation still ships, and the reworded one's becomes a draft:

```text
settled at tick 3: so far 0 of 8 messages lost, 0 crashes

== release at dev ==
catalog de: 1 of 2 strings
  file.delete[one] = "{n} Datei löschen"
  file.delete[other] = "{n} Dateien löschen"
stale de:
  save v2 "Save as"
    was v1 "Save" = "Speichern"
    draft 1: "Speichern" (76% match with "Save")

```

The demo tells a longer story, and demo/menus.out has its output. `simulate` needs no script, since it has a random crowd make the edits. `simulate --help` lists its options.

```sh
tmp/main run demo/menus.txt
tmp/main simulate --seed 7 --nodes 5 --loss 40
```

### From a template to a catalog
This example makes a developer's template and a translator's PO file. Anna imports and reviews the translation, and the developer exports it. Importing the export again changes nothing.

```sh
cat > tmp/app.pot <<'END'
msgctxt "trash"
msgid "Delete %d file"
msgid_plural "Delete %d files"
msgstr[0] ""
msgstr[1] ""
END

cat > tmp/de.po <<'END'
msgctxt "trash"
msgid "Delete %d file"
msgid_plural "Delete %d files"
msgstr[0] "%d Datei löschen"
msgstr[1] "%d Dateien löschen"
END

tmp/main run <<'END'
nodes dev anna
language de one other
plurals de "n != 1"
dev: template tmp/app.pot prune
dev: sync anna
anna: import de tmp/de.po
anna: review de tmp/de.po
anna: sync dev
dev: export de tmp/out.po
dev: import de tmp/out.po
END
```

It prints what became of each file's entries:

```text
line 4: template: 1 added, 0 reworded, 0 renamed, 0 removed, 0 unchanged, 0 refused
line 6: import: 1 new, 0 late, 0 unchanged, 0 skipped, 0 refused
line 7: review: 1 approved, 0 late, 0 unchanged, 0 skipped, 0 refused
line 10: import: 0 new, 0 late, 1 unchanged, 0 skipped, 0 refused
```

If you have gettext, `msgfmt tmp/out.po -o tmp/app.mo` then makes the file that a desktop loads.

## Scripts
Words are quoted as in a shell, and `#` starts a comment. `translate` and `approve` apply to the source that the node has at that moment.

| Line | What it does |
|-|-|
| `nodes NAME...` | Declares nodes |
| `language CODE FORM...` | Declares a language, and names its plural forms |
| `plurals LANGUAGE FORMULA` | Sets the formula that later exports put in their header, unchecked |
| `NODE: add KEY TEXT [PLURAL]` | Adds a source string |
| `NODE: reword KEY TEXT [PLURAL]` | Makes a new version of it |
| `NODE: rename KEY NEW_KEY`, `NODE: remove KEY` | Renames or removes it |
| `NODE: translate KEY LANGUAGE FORM...` | Writes a translation, with all its forms |
| `NODE: adopt KEY LANGUAGE DRAFT_NUMBER` | Makes a translation from a draft that an earlier `release` printed. It still needs approval |
| `NODE: approve KEY LANGUAGE FORM...` | Approves that exact wording. This is also how to choose among competing ones |
| `NODE: keep KEY VERSION` | Ships the wordings that were approved for another version of that string, in every language that it can |
| `NODE: template FILE [prune]` | Adds and rewords strings to match a PO file. `prune` also removes or renames those that it lacks |
| `NODE: import LANGUAGE FILE` | Writes a PO file's translations, and approves none |
| `NODE: review LANGUAGE FILE` | Approves a PO file's exact wordings, if the node has them |
| `NODE: release` | Prints the release, from what that node has |
| `NODE: export LANGUAGE FILE` | Writes its catalog as a PO file, or prints it if FILE is `-`. It needs an earlier `plurals` line |
| `NODE: offline`, `NODE: online` | Leaves or joins the network. An offline node can still edit |
| `NODE: sync OTHER` | Exchanges everything with one node directly, even offline |
| `NODE: crash`, `NODE: restart` | Loses all that's in memory, and recovers from the disk |
| `NODE: tear PERCENT` | Crashes that far through the node's next write |
| `network [loss PERCENT] [duplicates PERCENT] [crashes PERCENT] [delay TICKS] [batch FACTS]` | Sets the faults, and how much a message holds. What's left out is 0, or 500 for `batch` |
| `wait TICKS`, `settle` | Runs the network for a while, or until the nodes agree |

An edit that's refused or interrupted is printed, and the script goes on. The exit code is 1 if the network can't settle, and 2 if the options, the script or a file that it names can't be used. The same `--seed` repeats a run exactly.

## Keeping translations
A rewording drops its string from every catalog. If the old translations are still right, `keep` puts them back. It takes the number of another version, which a release prints as `v1`, `v2`…

```sh
tmp/main run <<'END'
nodes dev
language de one other
language pl one few many
dev: add open "Open..."
dev: translate open de "Öffnen…"
dev: approve open de "Öffnen…"
dev: translate open pl "Otwórz…"
dev: approve open pl "Otwórz…"
dev: reword open "Open…"
dev: keep open 1
dev: keep open 1
END
```

The first `keep` restores both languages, which leaves nothing for the second:

```text
line 10: kept in de, pl
line 11: nothing to keep
```

In each language it takes the wording that was approved last for that version. That counts as written and approved by the node, so it's exported, and can be corrected or kept again. Unreviewed wordings aren't kept, nor is work that arrives afterwards. It's refused unless exactly one version besides the current one has that number. After lost power, the same line finishes the job.

A language gets no edit, and isn't named, if:
- It already ships that wording.
- The wording doesn't fit the current source, say because a placeholder changed. The string stays stale.
- A translation of the current source has been approved. A kept wording never displaces one, even if the two were made apart and the keep came later. They're then listed as competing, and `approve` can choose either.

An unreviewed translation of the current source is listed as competing too, and the kept wording ships meanwhile. A later keep replaces an earlier one.

## PO files
**Every entry needs a key,** as its `msgctxt`. Keys are made of ASCII letters, digits and `._-@/`, and a file has each just once. `msgid` and `msgid_plural` give the source, and `msgstr`, or `msgstr[0]`, `msgstr[1]`…, give the wording.

- **Files** are UTF-8, and may have continued strings, a byte order mark, CRLF and the escapes `\a \b \f \n \r \t \v \" \\`. Obsolete entries, all comments but the `fuzzy` flag, and all of the header but its language are ignored. A malformed file stops the run, naming FILE:LINE. An export replaces its file whole or not at all.
- **A file in another language** stops the run at `import` or `review`, before any edit. That goes by the header's first `Language:` line, even in a fuzzy header. Its value and LANGUAGE are compared up to their first `_`, `-`, `.` or `@`, ignoring ASCII case. A missing or empty value passes, and `template` checks nothing.
- **Each entry is its own edit,** in file order. An unchanged one makes no edit and settles nothing. After a refusal the rest go on. Losing power ends the action with no counts, and the same line finishes the job.
- **`template`** ignores translations and flags. `prune` removes the strings whose keys the file lacks. But if exactly one of those and exactly one new key share a source text, it renames that string, which keeps its translations. If exactly one shares its text with several new keys, that's a split, and it's removed before the first entry. Other removals come after the last. Both go by key.
- **`import` and `review`** skip entries that are fuzzy or whose forms are all empty. An entry answers a version with exactly its source text, of a string that has or ever had its key, and is refused if there's none. Among such strings that's the key's holder, or else the one added last. Among its matching versions it's the current one, or else the highest. Work on a removed string or a version that isn't current is *late*: it's saved, and can be offered as a draft.
- **Taking a file in again.** For `import`, an entry is unchanged only if the node already has its wording, written or kept, for the very version that it answers. For `review`, only the one that `approve` or `review` approved last is unchanged. So reviewing a kept wording approves it, and reviewing an old file approves its wordings again.
- **An old file can't always be told from a new one.** A text can come back, as when a rewording is undone or a key is reused. If the node has an entry's wording for another version with the same text, of any string that ever had the key, the entry is imported but settles nothing, even if it's a real correction. It competes with the version's other wordings, and what shipped goes on shipping, until someone approves or reviews one.

## Placeholders
A placeholder marks where the desktop will fill in a value. A wording *fits* its source if it has all its forms, none is blank, and they follow the rules below.

Every form of a source, and of its translations, needs the same placeholders, each as often. There are two kinds, and both are checked.

- **In braces,** as in `{name}`. They may move. A brace that's meant to be shown is doubled.
- **As in printf.** That's `%`, then optionally a position (`1$` and up, with no leading zero), flags from `-+#0'`, a width in digits, a dot with digits and a length (`hh h l ll j z t L`), in that order, and last a letter from `diouxXeEfFgGcsp`. A space isn't a flag, and `%%` is ordinary text. Unnumbered ones take positions 1, 2, 3 from the left, and two are the same if the position and all the rest match exactly. So "(%2$d) %1$s" fits "%s (%d)", and "(%d) %s" doesn't.

A text with any other `%`, or that mixes numbered and unnumbered ones, has no printf placeholders at all. So "50% off" and "%d %B %Y" can be used, and a translation with a stray `%` can't fit a source that has some.

Outer line breaks have to match too, or gettext would reject the catalog. A form doesn't fit if only one of it and its source begins with a line break, or only one ends with one. The same goes for a singular and its plural.

Last, a form with U+0000 or U+0004 doesn't fit, and a source with either can't be used. gettext cuts a text at the first, and rejects a catalog for the second.

## Limits
**Strings and templates**
- Adding one key on two nodes that are apart, as by taking in the same template, makes rival strings. Only one gets the key, so the other's translations stop shipping. `remove` leaves the rival, which then gets the key, and a `prune` that would rename the key removes both. So take a template in on one node, and sync the others. If a release already lists a rival, under a name like `open~anna.1`, remove whichever string you don't want before you prune.
- `prune` with an empty template removes every string for good. To start again, take in the right template, and then import and review your last exports, or adopt and approve the drafts.
- Taking a template in without `prune`, and then with it, loses its renames. So use `prune` the first time, or remove the new keys before you do. Afterwards, the old wordings are only drafts.

**Keeping translations**
- A release's `was` line may show an unreviewed wording, which `keep` won't take, or a number that two versions share, which it refuses. Adopt the draft or translate the string again, and approve that.
- A correction of the old version that arrives after `keep` isn't listed. Another `keep` takes it, once it's approved.

**Placeholders**
- `%m`, `%(name)s`, `%1`, `%*d` and `%.f` count as a stray `%`, which turns the printf check off for the whole text. `keep` carries unchecked placeholders along, even if the source's have changed, so check those strings by eye.
- A stray `%` also hides a translation's placeholders, so "%s öffnen, 5%" fits "Open". And "100%ig" reads as having `%i`.
- "One file" beside "%d files" is refused, since every form needs every placeholder. Write "%d file".

**Approvals and languages**
- An approval can't be withdrawn. Approve another wording to replace it.
- A regional language doesn't fall back on its parent, so `de_AT` ships nothing from `de`. You can import and review an export of `de` as `de_AT`.
- The check of a file's language doesn't tell regions or writing systems apart, so `pt_BR` passes for `pt_PT`, and `sr@latin` for `sr`.

**Files**
- An export from a node that's down writes nothing, and the run still exits with 0. Look for `is down` in the output, and `restart` the node first.
- Drafts aren't exported. Only a release shows them.
- A real correction can look like an old file, as "PO files" describes, and then it only competes. Review the file to ship it.
- The nodes' disks are simulated, so only exported files outlast a run.
- A script may name any path, so read someone else's before you run it.

**Time and memory**
- Finding drafts compares each string that needs one with every translation, so at worst, twice the strings take four times as long. The same goes for twice the edits in a simulation.

| Job | Roughly takes |
|-|-|
| Releasing 5,000 strings in 8 languages, half of them stale | 7 s and 220 MB |
| Taking 50,000 strings through `template`, `import`, `review` and `export` | 2 s and 300 MB |
| Translating, rewording and keeping 5,000 strings in 40 languages | 6 s and 550 MB |
| Settling 40 translators' work on 5,000 strings each, with `loss 25 duplicates 10 delay 5`, and even with `crashes 2` | 20 s and 2.6 GB |
| Simulating 20,000 edits | 11 s |

## How it works
Every edit is recorded as a *fact* that never changes (src/edits.stet, src/facts.stet), and a release depends only on which facts a node has (src/shipping.stet, src/catalog.stet). A node writes each fact to a journal on its disk before it confirms or shares it (src/node.stet). On each tick of the network it tells one peer how many facts it has from each author, and the peer replies with the earliest that it lacks (src/replica.stet).

`restart` reads a node's whole journal. After a random crash, the simulator saves time by reusing the facts that the node had confirmed, and reads only the write that lost power.

To follow a script's line through the code, start in src/driver.stet. NOTES.md has the rules that must always hold, and the finer ones that this page leaves out.

## What's proved
The proofs say what an edit may record, and what a catalog then holds. That a script's line makes the right edits, and that no good edit is refused or skipped, are only tested. Apart from reading the journal after a crash, the proofs don't rule out a panic.

"Last" goes by the nodes' logical clocks. Between edits that were made apart, it needn't match the time of day.

**Of a catalog,** for any facts that a node could hold, whatever other nodes checked (src/catalog.stet):
- Every form of an entry has exactly the placeholders of the string's current source, of both kinds. Picking them out of the text is proved too. This covers only what "Placeholders" above counts as one, so a text with `%(name)s` or a stray `%` can still ship with the wrong ones.
- Every form of an entry begins and ends with a line break just as its source does.
- No form of an entry has U+0000 or U+0004.
- No form of an entry is blank: each has a character that isn't white space, a control character or default ignorable. Stet's library says which characters are white space and default ignorable, and a test checks it on every character.
- An entry was approved or kept with that exact wording, for that language and the current source, and its string hasn't been removed.
- An entry has all its plural forms, and they all come from one translation.
- A key goes to the string that got it last, of those that still have it. Of that string's wordings that fit its current source, the catalog has the one approved last, or if none was approved, the one kept last. It has nothing else, and no key twice.
- Translations and approvals of other versions never change the catalog by themselves.
- A kept wording never ships in place of one that `approve` or `review` approved for the current source.
- Two nodes with the same facts give each key to the same string and have the same catalog, whatever order the facts came in.

These stop at the catalog's entries, before they're printed.

**Of a node** (src/edits.stet, src/node.stet, src/journal.stet):
- An edit records what was asked. Apart from `keep`, only `approve` and `review` make an approval, and only of the forms that they were given. `approve` counts only for the source that the node had. Finding the string that an edit names, numbering a new version, and finding the draft for `adopt` are only tested.
- An edit or a message changes a node's memory only after a write to its journal has returned. One that's refused or loses power leaves its memory as it was, though a write that reached the disk whole comes back at the restart.
- Reading the journal after a crash gives back exactly the facts of the writes that reached the disk whole, in order. It always ends, and never panics.
- A node replies to a peer that lacks some of its facts, and takes in an author's next fact when it arrives, unless it loses power.

**Of `keep`** (src/shipping.stet, src/history.stet, src/edits.stet):
- It only takes the wording that was approved last for a version with that number, whole and in its own language.
- Looking up the number finds a version if exactly one has it, apart from the current source, and otherwise finds none.
- Choosing what to keep passes over that wording only if it already ships, it doesn't fit, or a wording was approved for the current source. Once the chosen wording is recorded, it ships on that node, if its string holds the key.
- No other edit keeps anything, and nor does `template`, `import` or `review`.

That `keep` follows that lookup and that choice in every language, and what it prints, are only tested.

**Of PO files** (src/intake.stet, src/matching.stet, src/po.stet, src/po_strings.stet):
- `import` only translates and `review` only approves. Each such edit has the forms of an entry that isn't fuzzy, and is for a version with exactly that entry's source text, of a string that has or had its key.
- `template` neither translates nor approves, and renames or removes only with `prune`. That the strings then match its file is only tested.
- `import`'s check for "unchanged" passes an entry exactly if the node has its wording for the version that it answers. That `import` follows the check is only tested.
- If the node has taken an entry in before, for any version or string, an edit that imports it again replaces no other edit. That a correction then stays listed, or goes on shipping, is only tested.
- `review`'s check for "unchanged" only passes a wording that was approved last for that version, and not just kept. That `review` follows the check is only tested.
- An export is made from exactly the catalog's entries, in order.
- Any text that's written as a PO string reads back byte for byte. Laying those strings out as a file, and reading a file's lines into entries, are only tested.

**Of the network,** through any edits, losses, repeats, delays and crashes (src/network.stet):
- A confirmed edit is saved on its node's disk, and no node ever loses a fact that it has saved. A node that's running has exactly its saved facts, before or after a crash.
- No two of a node's facts have the same stamp, and every fact that a node has is just as its author saved it.
- If `settle` succeeds, the nodes that it waited for all have the same facts, and so the same catalogs. That it does succeed is only tested.

These are about the simulated disk (src/disk.stet). It tears a write by cutting it short or filling the rest with zeros, and never damages an earlier one. They also need the nodes' names to differ, which is checked whenever a network is made.

## What's only tested
- The printed release: the name that each form is printed under, the stale, competing, unreviewed and untranslated lists, and the drafts. Random runs compare all of it, which edits are refused and what `keep` prints, with a plain model that has three languages and plural strings (src/model.tests). So only tests show that nodes with the same facts print the same lists.
- That `adopt` takes the draft that was printed. Drawn cases check it against the command's output, whatever happens in between (src/main.tests), and check which of several nodes' releases it goes by (src/offers.tests).
- That repeating a `keep` finishes the job, however often the power fails (src/driver.tests), and that `add`, `reword` and `template` refuse a source that can't be used.
- That repeating a `template` ends with the release that one uninterrupted run gives, however often the power fails. Drawn templates split, merge and rename strings, including some that share a key (src/templates.tests).
- That the nodes settle, when `settle` gives up, that `sync` exchanges everything, and that a fact never arrives before those that its author had seen. Simulations try these with losses, repeats, delays and crashes. `simulate` also checks, at the end of each run, that every node has every confirmed edit and prints the same release.
- Which of several matching versions an entry answers, what `prune` renames and removes, and how each entry is counted. Random runs compare these, and each export as it reads back, with the plain model. An export is also tried with a kill, a power loss and a failing disk at each file operation (src/gettext.tests).
- That a file in another language stops the run. Drawn cases vary the codes and the header's layout (src/gettext.tests).
- Reading scripts and options, and quoting texts in the output.
