# Notes

## Open questions about the spec
None.

## Rules that must always hold
### What ships
1. Nothing ships unless someone approved that exact wording, for the current source. To `keep` it counts as writing and approving it.
2. If any approved wordings fit the current source, one of them ships. That's the one approved or reviewed last, or if they were all only kept, the one kept last. So it goes on shipping while a correction awaits review.
3. A late translation of an old source never displaces one made for the current source.
4. A shipped translation has all its plural forms, and they're never mixed from competing translations.
5. Every shipped form has exactly the same placeholders as its current source, in braces and printf's alike, whatever other nodes checked.
6. A shipped form begins with a line break exactly if its source does, and the same goes for how it ends.
7. No form that's blank, or has U+0000 or U+0004, ships. No source with either character can be used.

### Nodes
8. Work that a node has confirmed is never lost, whatever crashes and whatever the network drops.
9. Nodes that have received the same work print the same release, whatever order it came in.

### Reusing earlier work
10. `adopt` takes the draft that was printed under that number.
11. Only `keep` keeps anything, and it only takes a wording that was approved for the version it names, whole and in its own language.

### Files
12. A file's translation or approval only ever counts for the source text that its entry gives, and `import` approves nothing.
13. Importing a file again never undoes a later correction.
14. Nothing is imported or reviewed from a file whose header names another language.
15. However often the power fails, repeating a `template` line ends with the catalogs that one uninterrupted run gives.
16. An export has exactly the entries that the node's release ships, and every text reads back byte for byte.

## Other rules that a user would notice
### Strings and versions
- If developers reword or rename one string while apart, the later edit wins and the other is listed as competing. Rewording to either text, or renaming again, settles it. A rename and a rewording don't compete.
- Rewording to the current text keeps its translations. Going back to an earlier text is a new version, for which the old work is only a draft.
- Two rewordings to one text make one version exactly if they give it the same number, as they do if their nodes had the same versions. But say one developer rewords "Save" to "Save sa" and then "Save as", while another goes straight to "Save as". Those are versions 3 and 2, each with its own translations.
- A removal is final, and wins over edits that were made without seeing it. Adding the key again makes a new string.
- `rename` and `remove` accept a rival's name, such as `open~eve.7`.

### Translations and approvals
- Any node may do anything, and approve its own work.
- Two translators who write the same forms make one wording, and one approval covers both.
- A new wording or an approval settles the competing wordings that its node had received, and one that arrives afterwards competes again. But a keep settles only other keeps, and an import that might be from an old file settles nothing.
- An unreviewed wording that has been replaced is no longer listed or offered as a draft.
- An approved or kept wording that loses under rule 2 is marked "approved earlier", even if its keep came later.

### Names and texts
- Nodes, languages and plural forms are named with the same characters as keys. Texts are compared byte for byte.
- A translation is refused if it doesn't fit the source that its node has. A source is refused if a form is blank or has a stray brace. U+0000 and U+0004 are only given as the reason if nothing else is wrong.
- A form is blank if it has only white space, control characters (Cc) and Unicode's default ignorable characters. Beside visible text they stay untouched, apart from the two in rule 7.
- A line break is LF. A CR at either end of a text doesn't count as one.

### Stale strings and drafts
- A removed string's translation stays on the stale list for good.
- Drafts come from any other version of any string, removed or not. Two sources are close if they have half of their runs of three characters in common, ignoring case. The best three are offered: the closest first, then the string's own, then the approved, the "approved earlier" and the unreviewed.
- `adopt` goes by the node's own last release that listed drafts for its current source, or else by the latest from another node, whatever has changed since. A release that listed none for that source doesn't count. If no release has listed that draft, it's refused.

### Files
- FILE is relative to the working folder, and not to the script. `-` is special only to `export`.
- A file is read and checked whole before its first edit, even if the node is down. The keys of skipped entries are checked too, and its language is checked last.
- The header is the first entry with no `msgctxt` and an empty `msgid`. A second is malformed, as an entry without a key.
- Only ASCII white space is trimmed from a header's language, and `language:` or an indented `Language:` isn't that line.
- As in gettext, an entry with `msgid_plural` needs `msgstr[0]`, `msgstr[1]`… in order, any other needs `msgstr`, and a string can't be continued after a comment. Anything else is malformed.
- A source text is the singular and the plural together, both for a rename and for the version that an entry answers.
- `prune` spares `open~eve.7` if the file has `open`. Of strings that share a key, it removes the holder first.
- A line of counts has no thousands separators, as in `1100 added`.

### Time, crashes and the network
- "Later" goes by each node's logical clock, and then by the node's name. An edit is always later than every edit its node had received.
- An edit that loses power isn't confirmed, even if all of it reached the disk.
- `keep` makes one edit for each language. Those that were written before the power failed stay, and aren't named when the line is repeated.
- A node that crashes at random is back within 5 ticks. After `crash` or `tear` it stays down until `restart`.
- `settle` leaves out nodes that are offline or staying down, and gives up after 100,000 ticks in which nothing new arrives.
