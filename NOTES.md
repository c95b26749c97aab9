# Notes

## Open questions about the spec
None.

## Rules that must always hold
1. A shipped translation has exactly the same placeholders as its current source, in braces and printf's alike, in every plural form, whatever other nodes checked.
2. Nothing ships unless someone approved that exact wording, for the current source. To `keep` it counts as writing and approving it.
3. A shipped translation has all its plural forms, and they're never mixed from competing translations.
4. A late translation of an old source never displaces one made for the current source.
5. An approved translation that fits the current source isn't left out of the release, unless another ships in its place.
6. Work that a node has confirmed is never lost, whatever crashes and whatever the network drops.
7. Nodes that have received the same work print the same release, whatever order it came in.
8. No form that's blank ships.
9. `adopt` takes the draft that was printed under that number.
10. A file's translation or approval only ever counts for the source text that its entry gives, and `import` approves nothing.
11. An export has exactly the entries that the node's release ships, and every text reads back byte for byte.
12. Importing a file again never undoes a later correction.
13. A shipped form begins with a line break exactly if its source does, and the same goes for how it ends.
14. No form with U+0000 or U+0004 ships, and no source with either can be used.
15. `keep` only takes a wording that was approved for the version it names, whole and in its own language.
16. Nothing is kept unless someone asks: `reword` and `template` keep nothing themselves.
17. A kept wording never ships in place of one that was approved or reviewed for the current source.
18. Nothing is imported or reviewed from a file whose header names another language.
19. However often the power fails, repeating a `template` line ends with the catalogs that one uninterrupted run gives.

## Other rules that a user would notice
The owner has decided these:
- Every plural form needs every placeholder, in a source or in a translation. So "One file" beside "%d files" or "{n} files" is refused.
- Of two approved wordings, the later approval ships, whole. If they compete, both are listed until someone settles it.
- Any node may do anything, and approve its own work.
- An approval is only ever replaced by another. It can't be withdrawn.
- One text reached by two routes is two versions, unless both give it the same number. Say one developer rewords "Save" to "Save sa" and then "Save as", while another goes straight to "Save as". Those are versions 3 and 2, and if 2 wins, 3's translations need adopting and approving again.
- A translator's new wording settles the competing ones that its node had received, unless it's imported and might be from an old file. An unreviewed one that it replaces is no longer listed or offered as a draft.
- `%.f` goes unchecked, and a stray `%` hides a translation's printf placeholders.
- Say a file is imported for "Save", which is then reworded and changed back, or removed and added again. Importing it again is one edit, unless the new version has that wording already, and the edit settles nothing.
- `keep` never replaces a wording that was approved for the current source, and doesn't name the languages that it passed over.
- `prune` spares `open~eve.7` if the file has `open`.
- FILE is any path.
- U+0000 and U+0004 are checked after everything else that a form needs.

The spec leaves these to the program:
- "Later" goes by each node's logical clock, and then by the node's name. An edit is always later than every edit its node had received. Between edits that were made apart, it needn't match the time of day.
- If developers reword or rename one string while apart, the later edit wins and the other is listed as competing. Rewording to either text, or renaming again, settles it. A rename and a rewording don't compete.
- Rewording to the current text keeps its translations. Going back to an earlier text is a new version, and needs `keep`, or a new translation and approval. The old work is offered as a draft.
- Two developers who have received the same versions, and make the same rewording, make one version. Two translators who write the same forms make one wording, and one approval covers both.
- A removal is final, and wins over edits that were made without seeing it. Adding the key again makes a new string.
- If two strings are given one key, the later has it. The other is left out of the catalogs, and listed under a name like `open~eve.7`, which `rename` and `remove` accept.
- A correction doesn't ship until it's approved. The wording that it corrects ships meanwhile.
- An approval also settles every competing wording that its node had received. One that arrives after a translation or an approval competes again.
- A translation is refused if a form is blank, or if it doesn't fit the source that its node has. A source is refused if a form is blank or has a stray brace.
- A form is blank if it has only white space, control characters (Cc) and Unicode's default ignorable characters. Beside visible text they stay untouched, apart from the two in rule 14.
- A string is stale if it has a translation of another version and none of the current one. A removed string's translation stays on the stale list for good.
- Drafts come from any other version of any string, removed or not. Two sources are close if they have half of their runs of three characters in common, ignoring case. The best three are offered: the closest first, then the string's own, then the approved. A wording whose approval lost to a later one is marked "approved earlier", and comes between the approved and the unreviewed.
- `adopt` goes by the node's own last release that listed drafts for its current source, or else by the latest from another node, whatever has changed since. A release that listed none for that source doesn't count. If no release has listed that draft, it's refused.
- A kept wording ranks below any that `approve` or `review` approved for that source, so it counts as "approved earlier" even if its keep came later. Of two kept wordings the later ships, and a keep settles only other keeps.
- `keep` makes one edit for each language. Those that were written before the power failed stay, and aren't named when the line is repeated.
- An edit that loses power isn't confirmed. It survives only if all of it reached the disk.
- A node that crashes at random is back within 5 ticks. After `crash` or `tear` it stays down until `restart`.
- `settle` leaves out nodes that are offline or staying down, and gives up after 100,000 ticks in which nothing new arrives.
- Keys, nodes, languages and plural forms are named with ASCII letters, digits and `._-@/`. Texts are compared byte for byte.
- A line break is LF. A CR at either end of a text doesn't count as one.
- FILE is relative to the working folder, and not to the script. `-` is special only to `export`.
- A file is read and checked whole before its first edit, even if the node is down. The keys of skipped entries are checked too, and its language is checked last.
- Only ASCII white space is trimmed from a header's language, and `language:` or an indented `Language:` isn't that line.
- The header is the first entry with no `msgctxt` and an empty `msgid`. A second is malformed, as an entry without a key.
- As in gettext, an entry with `msgid_plural` needs `msgstr[0]`, `msgstr[1]`… in order, any other needs `msgstr`, and a string can't be continued after a comment. Anything else is malformed.
- A source text is the singular and the plural together, both for a rename and for the version that an entry answers.
- Only `prune` renames. With a file that has no entries, it removes every string. Of strings that share a key, the holder is removed first.
- A line of counts has no thousands separators, as in `1100 added`.
