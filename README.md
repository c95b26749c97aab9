# Translations of a Moving Original

Volunteers translate a desktop's menus offline while developers reword, rename and remove the originals. Each person has a node, and the nodes merge their work over a simulated network that loses messages and cuts the power. Any node can print a release: a catalog for each language, and the entries that are stale, competing, awaiting review or untranslated. Close older translations are offered as drafts.

## Running it
    stet build
    tmp/main run demo/menus.txt                      # a story; demo/menus.out has its output
    tmp/main simulate --seed 7 --nodes 5 --loss 40   # a random crowd; --help has the options

`run` follows a script, from a file or standard input:

    tmp/main run <<'END'
    nodes dev anna
    language de one other
    dev: add save "Save"
    dev: add trash "Delete {n} file" "Delete {n} files"
    settle
    anna: offline
    anna: translate save de "Speichern"
    anna: approve save de "Speichern"
    anna: translate trash de "{n} Datei löschen" "{n} Dateien löschen"
    anna: approve trash de "{n} Datei löschen" "{n} Dateien löschen"
    dev: reword save "Save as"
    dev: rename trash file.delete
    anna: sync dev
    dev: release
    END

Its release keeps the renamed string's translation, and turns the reworded one's into a draft:

    catalog de: 1 of 2 strings
      file.delete[one] = "{n} Datei löschen"
      file.delete[other] = "{n} Dateien löschen"
    stale de:
      save v2 "Save as"
        was v1 "Save" = "Speichern"
        draft 1: "Speichern" (76% match with "Save")

## Scripts
Words are quoted as in a shell, and `#` starts a comment. A placeholder is written `{name}`, and a brace that's meant to be shown is doubled. Translating and approving apply to the source that the node has at that moment.

| Line | What it does |
|-|-|
| `nodes NAME...` | Declares nodes |
| `language CODE FORM...` | Declares a language, and names its plural forms |
| `NODE: add KEY TEXT [PLURAL]` | Adds a source string |
| `NODE: reword KEY TEXT [PLURAL]` | Makes a new version of it |
| `NODE: rename KEY NEW_KEY`, `NODE: remove KEY` | Renames or removes it |
| `NODE: translate KEY LANGUAGE FORM...` | Writes a translation, with all its forms |
| `NODE: adopt KEY LANGUAGE DRAFT_NUMBER` | Takes a draft as a translation, which still needs approval |
| `NODE: approve KEY LANGUAGE FORM...` | Approves that exact wording. This is also how to choose among competing ones |
| `NODE: release` | Prints the release, from what that node has |
| `NODE: offline`, `NODE: online` | Leaves or joins the network. An offline node can still edit |
| `NODE: sync OTHER` | Exchanges everything with one node directly, even offline |
| `NODE: crash`, `NODE: restart` | Loses all that's in memory, and recovers from the disk |
| `NODE: tear PERCENT` | Crashes that far through the node's next write |
| `network [loss PERCENT] [duplicates PERCENT] [crashes PERCENT] [delay TICKS] [batch FACTS]` | Sets the faults, and how much a message holds. What's left out is 0, or 500 for `batch` |
| `wait TICKS`, `settle` | Runs the network for a while, or until the nodes agree |

An edit that's refused or interrupted is printed, and the script goes on. The exit code is 1 if the network can't settle, and 2 if the options or the script can't be used. The same `--seed` repeats a run exactly. Disks are simulated too, so nothing is kept between runs.

## How it works
Every edit is a fact that never changes (src/facts.stet), and a release depends only on which facts a node has (src/shipping.stet, src/catalog.stet). A node writes each fact to its journal before it confirms or shares it (src/node.stet). On each tick it tells one peer how many facts it has from each author, and the peer replies with the earliest that it lacks (src/replica.stet). NOTES.md has the rules, and the choices that the spec left open.

5,000 strings in 8 languages, half of them stale, take about 7 s and 180 MB. A simulation's time grows with the square of its length, since each restart reads the whole journal and each `adopt` reads every translation: 20,000 edits take about 15 s.

## What's proved
These hold for any facts that a node could hold, whatever other nodes checked:
- Every form of a catalog entry has exactly the placeholders of the string's current source. Picking the placeholders out of a text is only tested.
- An entry was approved with that exact wording, for that language and the current source, and its string hasn't been removed.
- An entry has all its plural forms, and they all come from one translation.
- If the string that holds a key has an approved translation that fits its current source, the catalog has the one that was approved last.
- Translations and approvals of other versions never change which translation of a string ships, and nor does the order in which its facts arrived. This takes it that no two facts have the same stamp, which is only tested.

And of a node:
- Merging a fact never drops or replaces another.
- An edit or a message changes a node's memory only after a write to its journal has returned. One that's refused or loses power leaves its memory as it was.

## What's only tested
- Recovery from torn writes, and that the nodes end up with every confirmed edit and the same release. Simulations try these with losses, repeats, delays and crashes, and `simulate` checks them at the end of each run.
- Which edits are refused, and which translations compete. These and the catalogs are compared with a plain model (src/model.tests).
- Drafts, the stale and other lists, reading scripts, and printing the catalog as text.
