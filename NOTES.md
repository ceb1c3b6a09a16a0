# Notes

## Rules that must always hold
1. An amendment is wholly present or wholly absent, whether it's refused, the disk fails or the power is cut. That holds even if a bit of the log flips as well as the power being cut.
2. An amendment that I was told is committed is never lost.
3. Every node has exactly one place. None is lost, doubled or cut off from the root.
4. Siblings stay in the order that I gave them, and text reads back as I wrote it, however pages are split and rejoined.
5. A move that would put a branch inside itself is refused, and changes nothing.
6. Reading a section touches few pages, however large the store is and however it has been amended.
7. Moving a large branch doesn't copy it.
8. A Store never changes another store's disk, or takes that disk's contents for its own.
9. A published edition never changes. It reads just as the library did when its amendment committed, through later amendments, revivals, checkpoints, reopenings and power cuts.
10. A rewording changes one node's text, and nothing else.
11. A revival brings its branch back just as it stood, ids included, or it changes nothing.
12. An opening with the wrong block size never changes my library.
13. If a store that I've just opened passes its audit, no damage that's already on the disk stops an amendment, except a revival that needs the damaged part.

## Other rules that a user would notice
- Moving a node to just before or after itself is allowed, and changes nothing.
- An amendment with no changes writes nothing, unless it publishes.
- A request to publish that was refused doesn't count as the amendment's first. After one that wasn't, `:already_publishing` comes before any refusal of the date.
- An id that was given out by an amendment that didn't commit may be given to another node later.
- An opening that succeeds always writes to the disk, since it empties the log.
- An open store stops writing if the older of the log's two labels becomes unreadable, or if the newer one does while the log is empty. Its commits and checkpoints then fail with `:damaged`, and opening the store again mends the label.
- `audit` takes a page from memory if it's there. To check the disk itself, audit a store that's just been opened.
- `audit` always reads the log's two labels, so it needs its own disk, and fails if either is unreadable.
- `children` also reads the parent's own text, which is slow if that takes many pages.
- A repeal or a rewording frees pages for reuse, but doesn't erase their text, and the disk never shrinks. Each id that was ever committed keeps 4 bytes, and each text of over about a quarter of a page uses up an id of its own.
- A `StorageError` in a request to publish, or in a revival's reading of its edition, fails the whole amendment even if it's caught, as one in a change does. A refusal, or a failure in just reading the draft, can be caught.
