# What's proved and what's only tested
This is the full list. [README.md](../README.md#whats-proved-and-whats-only-tested) has a summary.

## What's proved
### Changes to a document
A *change* is an insertion, a move, a rewording, a repeal or a revival. A store is *sound* if each id and each page that's in use has exactly one place under the root, and the tables say where. tree/document.stet says what each change should do to a plain outline, and tree/layout.stet says which outline the pages hold.

- **Every node has one place.** A new store is sound, and each change, request to publish and commit keeps it so.
- **Splits and rejoins leave the document as it was.** Each node keeps its text, its parent and its place among its siblings.
- **Each change does what was asked, and nothing else to the document.**
  - An insertion adds one node at the place, with all of its text and an id that isn't in the present law. That no repealed node had that id is only tested.
  - A move puts its whole branch at the place.
  - A rewording gives one node all of its new text. The node keeps its id, kind, place and children.
  - A repeal removes its branch, and frees all of that branch's pages.
  - A revival puts the branch that it read at the place, with the same ids, kinds, texts, order and nesting. **That it reads the right branch from the right edition is only tested.**
- **A refusal changes nothing.**
- **An insertion, a move, a rewording or a repeal is refused just when it should be.** That's when it moves a branch inside itself, names no node, gives the root a sibling, or moves, rewords or repeals the root. Apart from that, it only fails if a page can't be read, after an earlier `StorageError`, or with `:full`. That `:full` waits until the page numbers have run out isn't proved.
- **A revival never gives a node two places.** Once it has read the branch, it's refused just when one of those ids is in the present law. Nor does it succeed at a place where an insertion is refused. It's only tested that it gives the right reasons, that it has no other refusals than the listed ones, and that it doesn't fail on a disk that works.
- **After a `StorageError` in a change or a request to publish, the amendment can't be committed,** even if the caller catches the failure.
- **Publishing doesn't change the present law,** and nor does the copying that a commit does for editions. **All else about editions is only tested:** which dates are refused, that the edition is made, that it has the right contents, and that it never changes.
- **Two limits on cost.** Entries that go to another page rewrite at most one table row for each 9 bytes of them, and a cut between siblings leaves at least a quarter of a page on each side. That a move doesn't copy its branch, and that a section takes few pages, are only tested.

These proofs take some things for granted, each of which is only tested:
- The store is sound just after `Store.open` has recovered it.
- `walk`, `node`, `children` and `parent` give what the pages hold, and change nothing. The proofs are about the pages.
- A long text's pieces are still in their node, with nothing else among them. A rewording of that node relies on this, and so does the place `:first_in` it.
- The branch that a revival reads begins with a node, and has only ids that have been given out, with none twice.
- A change doesn't panic or run forever.

They also suppose that each block that's read holds what was last written to it.

### Commits and recovery
**That an amendment is wholly present or wholly absent after a power cut is only tested.** What's proved is each of these steps toward it, for one call or one log.

Committing:
- A change or a request to publish writes nothing to the disk. If its amendment is rolled back, every page reads as it was last committed.
- A commit appends just one log record, which has every changed page. Replaying the log gives just the pages that have been committed since the last checkpoint.
- A commit only succeeds once its record has been synced, and that record overwrites no earlier one of the current log. A commit that fails has appended nothing, unless it's `:in_doubt`.
- If a write or a sync fails in a commit or a checkpoint, the store is marked as needing to be reopened. While it's marked, its commits and checkpoints fail without writing. That the mark stays until then is only tested.

Checkpoints and openings:
- Both write every logged page to its own block, and sync, before they empty the log. A checkpoint writes no other page. The new label never overwrites the current one.
- Neither writes a page until a watermark that covers the whole log has been synced. One that covers it already isn't written again.
- An opening neither writes nor succeeds if a label that it reads gives another block size. It's only tested that labels are written with the right size, and that the mistake is noticed on a disk in an earlier format or with an unreadable label.

Recovery, if it succeeds and has found the current label:
- It replays the records that were appended, whole and in order. After a power cut it may lack some from the end, but none that was synced. This supposes that synced blocks are unharmed.
- It has every record that the watermark covers, however many of their blocks have rotted. This supposes that the watermark can be read.
- Both of those suppose that a torn or rotten block never passes for a good one. That the checksum catches such a block is only tested.

Other stores and disks:
- Reading or changing a page, a commit and a checkpoint only use a disk that has the id of the one that was opened. They only fail with `:wrong_disk` under another, and that harms no page and leaves the log as it was. It's only tested that a Store reaches the disk in no other way, that it carries on afterward, and that simulated disks have different ids.
- A commit or a checkpoint only writes if the disk still has a readable label that's older than its own, and opening a store replaces both labels. That this shuts out every earlier Store is only tested.

Pages and blocks:
- A page reads as it was last changed, whether it comes from memory or from a disk that returns what was written.
- A block's contents read back as they were written. No bytes can make the check of a block, or of a fragment's layout, panic, and a fragment that passes is made of whole branches.

It's also only tested that `amend` commits nothing when its closure fails, and that opening, reading a page, committing and a checkpoint succeed on a disk that works.

## What's only tested
- **Reading, and the store as a whole.** Random amendments are compared with a plain list of lines, and audited after each one. test/large.stet tries 200,000 siblings, 200,000 levels and a text of 9 MB, in the present law and in an edition.
- **Editions.** Those random amendments also publish, and each edition is compared with a full copy of the lines. So do the ones in the tests of power cuts, several disks and damage. test/editions.stet replaces a whole library after 1,000 editions.
- **Revivals.** The random amendments in all of those tests also revive, and have to agree with the plain list on each refusal and on every edition. Other tests cut the power at each request of a revival, fail each of its reads and flip a bit in each page. test/large.stet revives its three shapes. README.md's `restore` is tried on random branches, and test/restoring.stet times it on 100,000 nodes.
- **Power cuts and failures.** The power is cut at every request of a run, and again during recovery. Each request is also made to fail alone, with the store carrying on. Each amendment has to be wholly present or wholly absent, and none that was committed may be lost.
- **Several stores.** They take turns on one disk while it fails and a label rots. Only the latest may commit, and nothing that was committed may be lost without an error.
- **Several disks.** Random calls are made under random disks. Each has to fail with `:wrong_disk` or be right, and none may write to another store's disk.
- **Damage.** A bit is flipped in each block in turn, and has to be reported or do no harm. Random libraries that pass their audit with a flipped bit have to go on taking amendments, with just the same editions unreadable. In an index of up to three levels, the audit has to fail for just the blocks that stop an amendment.
- **Power cuts and damage together.** Amendments, checkpoints and openings are cut short at random, and a bit of the log or the watermark flips, before or after. Opening has to fail with `:damaged`, or give every amendment whole, less at most the last.
- **Costs.** Tests count the pages that a section takes, and the blocks that a move writes, both for a large branch and for one whose nodes were added far apart. Random sections are read with and without other law added between their clauses. Others count what editions and revivals cost, and check that an old text's pages are used again. The audit checks that no page but the root's is under a quarter full.
- **The format.** A disk in each format still has to open. Opening one in format 1, 2 or 3 turns it into format 4, which the earlier versions refuse.
- **Block sizes.** Disks in each format are amended at random, lose power and have a bit flipped. Opening one with another size has to fail without a write, and its own size mustn't be taken for a wrong one.
- **README.md.** test/readme.sh runs its commands and its example, and compiles its `restore`.

## What's checked as it runs
Each block's checksum and each page's layout are checked as they're read. A commit checks that each page fits its block, a rejoin checks that its two pages are at the same level, a reading as at a date checks that it hasn't come to a page that was overwritten without a copy, and indexes and sums that aren't proved are checked too. Those four panic if they fail.
