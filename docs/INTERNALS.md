# How it works
- **Fragments.** A page holds a run of siblings with their descendants. A 9-byte proxy stands for a run that's in another page. A long text is cut into pieces, which are packed in the same way.
- **Splitting.** A page that overflows is cut between its top branches if it can be, which parts no child from its parent. Otherwise it's cut below the deepest branch that fills over half of it. A node's children form a B-tree, so a million of them are only two pages below it.
- **Rejoining.** A page that's under a quarter full joins its neighbor, or its parent if it has none. So a branch that's smaller than that is always in one page.
- **Moving.** Only the part of a branch that's in its top page is moved. Two tables give each node's page and each page's parent, and the test for a move inside itself climbs the second.
- **Rewording.** The node's entry is changed in its page. A long text's pieces are freed first, so the new text can have their pages. They're then found by way of the node's first child, which takes a page for each level of its children.
- **Reviving.** The branch is read from its edition into memory, and its ids are looked up in the present law. If none is there, its entries are added one at a time, as an insertion's are, but with their old ids.
- **Committing.** An amendment's changes to pages are one record in a write-ahead log, with one sync. Pages are written to their own blocks at a checkpoint, which empties the log by starting a new *epoch*. Two *labels* take turns to name the current one. Before it writes any page, a checkpoint or an opening syncs a *watermark* that says how far the log reaches, and recovery refuses a log that ends sooner.
- **Editions.** The present law stays in its own pages, and an edition shares each one until it's next written. The commit that writes it also copies its earlier bytes to the *archive*, where a B-tree finds them by page and date. A page that's freed is only copied when it's used again, and only if an edition had it. If it's damaged by then, the index records that it's lost, and the commit goes ahead.

tree/ has the first six, and storage/ has the last two. [AGENTS.md](../AGENTS.md) says which files give the format on disk.
