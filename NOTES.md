# Notes

## Open questions about the spec
- **What does a placeholder look like?** Here it's `{name}`. `%s` and `%d` are ordinary text, so they aren't checked.
- **May one plural form leave a placeholder out,** as in "One file" beside "{n} files"? Here it may not, in a source or in a translation. "Exactly the same" also counts repeats, but not order.
- **Should anything ship while two approved translations compete?** Here the one that was approved later ships, whole, and both are listed until someone settles it. The other choice would be to show users the untranslated source.
- **Who may do what?** Here any node may edit sources, translate and approve, even its own translation. Nodes can crash, but they don't lie.
- **Can an approval be withdrawn?** The spec only has approvals, so here the way to stop shipping a wording is to approve another.

## Rules that must always hold
1. A shipped translation has exactly the same placeholders as its current source, in every plural form.
2. Nothing ships unless someone approved that exact wording, for the current source.
3. A shipped translation has all its plural forms, and they're never mixed from competing translations.
4. A late translation of an old source never displaces one made for the current source.
5. An approved translation that fits the current source isn't left out of the release, unless another ships in its place.
6. Work that a node has confirmed is never lost, whatever crashes and whatever the network drops.
7. Nodes that have received the same work print the same release, whatever order it came in.
