# Notes

## Open questions about the spec
- **Does a repeal leave a stub?** Printed statutes often keep a line such as "5. [Repealed]". Here a repeal removes the node and all that's under it. A publisher who wants a stub inserts one in the same amendment.
- **May anything go inside anything?** The spec gives no rule, so a part may go inside a clause.
- **How is a node reworded?** The spec lists insertions, moves and repeals, so that's all there is. To reword a node, insert its successor, move its children across and repeal it, in one amendment.
- **How much may a move write?** The spec only says that a large branch isn't copied. Here the cost is limited by what one page holds, but a small section whose clauses were added far apart can take a block for each clause (README.md, Speed). Doing better would need another kind of table on the disk.
- **Must an amendment survive a damaged disk, as well as a power cut?** The spec only asks for power cuts. Most damage is reported, and no page or record is repaired, so one flipped bit in the log can leave a disk that won't open. Some isn't reported, and breaks rules 1 to 3 (README.md, What's checked as it runs). Telling rot in the last record from a power cut would take a second write and sync in every commit.
- **Will several threads or processes share a disk?** Here they mustn't, since an amendment that's committed while another Store is opening can be lost. Allowing it would need a lock in the `Device` port.
- **Should a Store recognize its own disk?** Here it doesn't, and a commit under the wrong `with Device` can overwrite another store's log. Refusing that would need an id in each label, which is a new format, and a source of ids.

## Rules that must always hold
1. An amendment is wholly present or wholly absent, whether it's refused, the disk fails or the power is cut.
2. An amendment that I was told is committed is never lost.
3. Every node has exactly one place. None is lost, doubled or cut off from the root.
4. Siblings stay in the order that I gave them, and text reads back as I wrote it, however pages are split and rejoined.
5. A move that would put a branch inside itself is refused, and changes nothing.
6. Reading a section touches few pages, however large the store is and however it has been amended.
7. Moving a large branch doesn't copy it.

## Other rules that a user would notice
- The root can't be moved, repealed or given siblings.
- Moving a node to just before or after itself is allowed, and changes nothing.
- An amendment with no changes writes nothing.
- An id that was given out by an amendment that didn't commit may be given to another node later.
- Opening a store always writes to the disk, since it empties the log.
- An open store stops writing if the older of the log's two labels becomes unreadable, or if the newer one does while the log is empty. Its commits and checkpoints then fail with `:damaged`, and opening the store again mends the label.
- `audit` takes a page from memory if it's there. To check the disk itself, audit a store that's just been opened.
- `children` also reads the parent's own text, which is slow if that takes many pages.
- A repeal frees its pages for reuse, but doesn't erase their text, and the disk never shrinks. Each id that was ever committed keeps 4 bytes.
- If an insertion, a move or a repeal fails with a `StorageError`, the whole amendment fails, even if the caller catches that failure and carries on. A refusal, or a failure in just reading the draft, can be caught.
