# statutes
A Stet package that stores huge nested documents, such as a library of statutes, as page-sized subtrees on a simulated disk. An amendment's insertions, moves, rewordings, repeals and revivals are one commit, which can publish a dated edition. Reading a section takes a page or two, and neither moving a branch nor publishing copies it.

Add it to a program with `stet add PATH_TO_THIS_FOLDER law/statutes`. A `SimulatedDisk` draws its id at random, so to use one, write `may use Random`, indented, below the package's line in package.stet.

```stet
import law/statutes { Store, root }
import law/statutes/device { Device }
import law/statutes/simulated_disk { SimulatedDisk }

fn main() {
  var disk = SimulatedDisk.new()
  (act, clause) = with Device = edit disk {
    var store = Store.open()

    // All of this is committed, or none of it is.
    store.amend((edit draft) => {
      title = draft.insert(:last_in(root), :statute, "The Beekeeping Act")
      hives = draft.insert(:last_in(title), :section, "Hives")
      swarms = draft.insert(:after(hives), :section, "Swarms")
      pursuit = draft.insert(:last_in(swarms), :clause, "A keeper may follow one over any hedge.")
      draft.move(swarms, :before(hives))
      draft.publish(20200101)
      (title, pursuit)
    })
  }

  disk.cut_power(seed: 1)
  with Device = edit disk {
    var store = Store.open()
    store.amend((edit draft) => draft.reword(clause, "A keeper may follow one by the road."))
    store.walk(act, node => Console.print("{"  ".repeat(node.depth)}{node.text}"))

    // This prints the wording with the hedge.
    Console.print(store.node(clause, as_at: 20211231).text)
  }
}
```

demo/main.stet goes on to a repeal, a refused move and a power cut in the middle of a commit. Build it with `stet build demo/main.stet -o tmp/demo`, and run `tmp/demo`.

## Calls
| Call | What it does |
|-|-|
| `Store.open(options)` | Recovers the store on the disk, or makes one if the disk is new. The options size its cache and its log. |
| `store.amend(write)` | Runs `write`, commits its changes, and returns its result. If `write` fails, nothing changes. |
| `draft.insert(place, kind, text)` | Adds a node and returns its id, which stays the same through moves, rewordings and restarts. |
| `draft.move(id, place)` | Moves a node with all that's under it. |
| `draft.reword(id, text)` | Gives a node a new text. It keeps its id, kind, place and children. |
| `draft.repeal(id)` | Removes a node with all that's under it. |
| `draft.revive(id, as_at, place)` | Brings back a repealed node with its branch, as it stood at that date. |
| `draft.publish(date)` | Has the amendment publish an edition. |
| `walk(id, visit, max_depth, as_at)` | Visits a branch in the order of the document. |
| `node(id, as_at)`, `children(id, as_at)`, `parent(id, as_at)` | Read one node or its relatives. |
| `editions()` | Lists the editions' dates, oldest first. Like the four above, it works on a store or a draft. |
| `store.audit()`, `store.audit_as_at(date)` | Check that every node and page of the present law, or of an edition, has exactly one place, and count them. The first also reports any damage that could stop an amendment. |
| `store.checkpoint()` | Empties the log now, rather than when it's full. |

A place is `:first_in(id)`, `:last_in(id)`, `:before(id)` or `:after(id)`. A kind is `:collection`, `:statute`, `:part`, `:section` or `:clause`, and any kind may go inside any other. The root can't be moved, reworded, repealed or given siblings. There's no limit on a document's depth, a node's children or a text's size. An amendment is held in memory until it commits, so load a large library a statute at a time.

A repeal leaves no stub such as "5. [Repealed]", so insert one in the same amendment if you want it.

An *edition* is the whole library as its amendment leaves it, including changes that come after the request. Its date is any Int. One that isn't later than the last edition's is refused with `:not_after_last_edition`, and a second request in an amendment with `:already_publishing`. **A mistyped date can't be taken back,** and one that's too late rules out every date before it. Without `as_at`, a reading is of the present law. With it, it's of the latest edition that's dated then or earlier, and is refused with `:no_edition` if there's none. Ids are the same in every edition. An amendment's own edition doesn't count until it commits.

A *revival* takes a branch from the edition that a reading as at that date would use, and puts it at the place with the same ids, kinds, texts and order. Its nodes are ordinary ones from then on, and the old parent needn't exist any more. The repeal may be earlier in the same amendment, so `draft.repeal(hives)` and then `draft.revive(hives, 20200101, :first_in(act))` put a section back as it once stood. It's refused, and changes nothing, for the first of these that applies:
1. `:no_edition`, if there's none by that date.
2. `:no_such_node`, if the node wasn't in that edition.
3. `:no_such_node` or `:beside_root`, if an insertion at that place would be.
4. `:not_repealed(id)`, if the node is in the present law, or any node that was then in its branch is. One may have been moved out before the repeal, or revived alone. The id is the first such node's in the order of the branch.

To revive a branch whichever of its nodes are in the present law, repeal them all first, in the same amendment. This takes time in step with the branch's size, whereas asking again after each refusal reads the whole branch each time. **It also repeals whatever has been put under those nodes since,** so first move out anything that you want to keep. The place has to be outside all that it repeals.

```stet
fn restore(edit draft: Amendment, top: NodeId, date: Int, place: Place) {
  var ids = List<NodeId>()
  draft.walk(top, node => ids.push(node.id), as_at: date)
  for id in ids {
    draft.repeal(id) catch Refusal(:no_such_node(_)) {}
  }

  draft.revive(top, date, place)
}
```

A request that makes no sense fails with a `Refusal`, such as `:inside_itself`, and trouble with the disk is a `StorageError`. An amendment that fails is absent, unless the failure is `:in_doubt`. Then it's wholly present or wholly absent, and you find out which by opening the store again.

Only the latest Store to open a disk can commit to it. An earlier one may still answer reads, from the document as it last knew it. Threads and processes mustn't use one disk at the same time. There's no lock, and no way to open a store just to read it, so opening a disk that another process is using can lose committed amendments.

Each call goes to the `Device` that surrounds it, so to copy between two stores, put each one's calls inside its own `with`. A call that would read or write any disk but the one that its Store opened fails with `:wrong_disk`, and the Store carries on once it's back under its own. A call that needs nothing from the disk answers as usual.

A disk is known by `Device.id`, and not by what it holds:
- **Blocks that are copied to another disk** make a different disk, which the original's Store refuses.
- **A copy of a `SimulatedDisk` value** counts as the same disk, if it's made after the disk was first opened. Nothing stops a Store from being used under both, which can lose amendments.

A disk keeps the block size that it was first opened with. Opening it with another fails with `:wrong_block_size`, or perhaps `:damaged` if the disk is also harmed, and writes nothing. That goes for a disk that an earlier version wrote, too. **The mistake can't be detected if the provider returns nothing for the start of the log,** as one may for a file that's shorter than one block. A small library then looks like a new disk, and is overwritten, while a larger one is refused as `:damaged`. So have a provider return what it has of a block that's cut short.

`SimulatedDisk` counts its requests, can fail at any of them, and loses, tears or garbles unsynced writes at a power cut. Any other provider of the port in device.stet can take its place. It has to keep six areas, of which `:editions` is new in format 3. It also has to give each disk an id of its own, and one that wraps another provider forwards `id`.

## How it works
- **Fragments.** A page holds a run of siblings with their descendants. A 9-byte proxy stands for a run that's in another page. A long text is cut into pieces, which are packed in the same way.
- **Splitting.** A page that overflows is cut between its top branches if it can be, which parts no child from its parent. Otherwise it's cut below the deepest branch that fills over half of it. A node's children form a B-tree, so a million of them are only two pages below it.
- **Rejoining.** A page that's under a quarter full joins its neighbor, or its parent if it has none. So a branch that's smaller than that is always in one page.
- **Moving.** Only the part of a branch that's in its top page is moved. Two tables give each node's page and each page's parent, and the test for a move inside itself climbs the second.
- **Rewording.** The node's entry is changed in its page. A long text's pieces are freed first, so the new text can have their pages. They're then found by way of the node's first child, which takes a page for each level of its children.
- **Reviving.** The branch is read from its edition into memory, and its ids are looked up in the present law. If none is there, its entries are added one at a time, as an insertion's are, but with their old ids.
- **Committing.** An amendment's changes to pages are one record in a write-ahead log, with one sync. Pages are written to their own blocks at a checkpoint, which empties the log by starting a new *epoch*. Two *labels* take turns to name the current one. Before it writes any page, a checkpoint or an opening syncs a *watermark* that says how far the log reaches, and recovery refuses a log that ends sooner.
- **Editions.** The present law stays in its own pages, and an edition shares each one until it's next written. The commit that writes it also copies its earlier bytes to the *archive*, where a B-tree finds them by page and date. A page that's freed is only copied when it's used again, and only if an edition had it. If it's damaged by then, the index records that it's lost, and the commit goes ahead.

tree/ has the first six, and storage/ has the last two.

## Speed
These are from bench/main.stet, with 1,000 statutes: ten million nodes in 1.4 GB of 4 KB pages that are two thirds full, and the default cache of 16 MB. The disk is in memory, so the blocks say more than the times do. They include checkpoints, and there are no editions.

| Each | Time | Blocks read | Blocks written |
|-|-:|-:|-:|
| Node loaded | 0.7 µs | 0 | 0.06 |
| Node in a walk of everything | 0.12 µs | 0.03 | 0 |
| Random section read | 6 µs | 1.8 | 0 |
| Insertion committed | 12 µs | 2.8 | 2.0 |
| Section's move committed | 37 µs | 5.1 | 7.8 |
| Move of a 10,000-node statute committed | 12 µs | 1.1 | 4.0 |
| Repeal of one committed | 2.6 ms | 462 | 260 |

A repeal reads the whole branch, to free its ids and pages. A move looks up one table row for each page above its destination.

**A move costs more if its nodes were added far apart.** Each node or proxy that changes page has its table row rewritten, and the rows are in the order that they were made, 1,020 to a 4 KB block. The statutes above were each built in one go, so their rows are together. But if a section gains 150 clauses one at a time, with 1,100 nodes added elsewhere after each, moving those 2 KB writes 153 blocks to the log, and about as many at the next checkpoint. The worst case is one block for each entry of the branch that's in its top page, and a 4 KB page holds at most 291 nodes or 453 proxies. What's below that page costs nothing, so with 600 such clauses the move writes under 10. A split or a rejoin, which any change can cause, pays in the same way for the entries that it moves.

**Reading a section costs about the same however far apart its clauses were added.** A walk finds a long text as its node's first child, and not by its table row. With 100 clauses of 1,100 bytes, a walk or a list of the children takes 37 blocks either way, or 39 as at a date. The difference can be over two blocks in these cases:
- **As at a date, if editions were published while the section grew.** Each of its pages takes a search of the index, and pages that were added far apart have their rows in different blocks of that. With an edition for each of those 100 clauses, it's 51 blocks against 43.
- **A list of children, if long clauses have about a page of subclauses or more.** Other law in the section's pages can have it cut in other places, which parts more clauses from their texts. And where a clause's subclauses are two or more pages down, which takes about a megabyte of them, its text is found by the table after all, at up to a block for each such clause.

### What editions cost
Publishing adds a row of 24 bytes to an index. After that, the first write to each page adds another row and a block for its copy, however little of the page has changed. Further writes add nothing until the next edition. So an edition that's followed by one small rewording takes one block, and one that's followed by a small insertion takes three, with the header and a page of a table. Editions can't be removed.

These are from test/editions.stet, with 20 statutes of 10,000 nodes in 4 KB pages. Writes are counted from one checkpoint to the end of the next.

| Each | Blocks with no edition | Just after an edition |
|-|-:|-:|
| Amendment that only publishes | 6 written | 4 written |
| Move of a statute | 8 written | 11 written |
| Rewording of its title | 4 written | 7 written |
| Repeal of a statute | 29 written | 57 written |
| New statute, in the pages of a repealed one | 630 written | 1,236 written |

After 1,000 editions, opening the store and reading a section takes 8 reads for the present law, as it does with none, and 13 to 15 as at a date. Each page of an edition takes a search of the index, which has two levels there. A plain commit still has one sync. A copy goes through the log whole, even where the change itself is logged as a few bytes, so checkpoints come sooner. The archive's pages share the cache with the present law's.

### What a revival costs
It costs about what walking the branch as at that date and inserting it would, and holds a copy of the branch in memory during the call. In the library above, reviving a statute of 10,000 nodes just after its repeal writes 1,237 blocks, where inserting it anew writes 1,239. In a store that's just been opened, any of its sections then takes at most 3 reads. Refusing a node that's itself in the present law doesn't read its branch.

**A revival costs more if its nodes were added far apart,** as a move does. Each id keeps its table row, so every block that has one of those rows is read and rewritten, and copied if an edition shares it. The worst case is a block for each node of the whole branch, where new ids would have had 1,020 to a block.

## What's proved
### Changes to a document
A *change* is an insertion, a move, a rewording, a repeal or a revival. A store is *sound* if each id and each page that's in use has exactly one place under the root, and the tables say where. tree/document.stet says what each change should do to a plain outline, and tree/layout.stet says which outline the pages hold.

- **Every node has one place.** A new store is sound, and each change, request to publish and commit keeps it so.
- **Splits and rejoins leave the document as it was.** Each node keeps its text, its parent and its place among its siblings.
- **Each change does what was asked, and nothing else to the document.**
  - An insertion adds one node at the place, with all of its text and an id that isn't in the present law. That no repealed node had that id is only tested.
  - A move puts its whole branch at the place.
  - A rewording gives one node all of its new text. The node keeps its id, kind, place and children.
  - A repeal removes its branch, and frees all of that branch's pages.
  - A revival puts the branch that it read at the place, with the same ids, kinds, texts, order and nesting. **That it reads the right branch from the right edition is only tested.**
- **A refusal changes nothing.**
- **An insertion, a move, a rewording or a repeal is refused just when it should be.** That's when it moves a branch inside itself, names no node, gives the root a sibling, or moves, rewords or repeals the root. Apart from that, it only fails if a page can't be read, after an earlier `StorageError`, or with `:full`. That `:full` waits until the page numbers have run out isn't proved.
- **A revival never gives a node two places.** Once it has read the branch, it's refused just when one of those ids is in the present law. Nor does it succeed at a place where an insertion is refused. It's only tested that it gives the right reasons, that it has no other refusals than the listed ones, and that it doesn't fail on a disk that works.
- **After a `StorageError` in a change or a request to publish, the amendment can't be committed,** even if the caller catches the failure.
- **Publishing doesn't change the present law,** and nor does the copying that a commit does for editions. **All else about editions is only tested:** which dates are refused, that the edition is made, that it has the right contents, and that it never changes.
- **Two limits on cost.** Entries that go to another page rewrite at most one table row for each 9 bytes of them, and a cut between siblings leaves at least a quarter of a page on each side. That a move doesn't copy its branch, and that a section takes few pages, are only tested.

These proofs take some things for granted, each of which is only tested:
- The store is sound just after `Store.open` has recovered it.
- `walk`, `node`, `children` and `parent` give what the pages hold, and change nothing. The proofs are about the pages.
- A long text's pieces are still in their node, with nothing else among them. A rewording of that node relies on this, and so does the place `:first_in` it.
- The branch that a revival reads begins with a node, and has only ids that have been given out, with none twice.
- A change doesn't panic or run forever.

They also suppose that each block that's read holds what was last written to it.

### Commits and recovery
**That an amendment is wholly present or wholly absent after a power cut is only tested.** What's proved is each of these steps toward it, for one call or one log.

Committing:
- A change or a request to publish writes nothing to the disk. If its amendment is rolled back, every page reads as it was last committed.
- A commit appends just one log record, which has every changed page. Replaying the log gives just the pages that have been committed since the last checkpoint.
- A commit only succeeds once its record has been synced, and that record overwrites no earlier one of the current log. A commit that fails has appended nothing, unless it's `:in_doubt`.
- If a write or a sync fails in a commit or a checkpoint, the store is marked as needing to be reopened. While it's marked, its commits and checkpoints fail without writing. That the mark stays until then is only tested.

Checkpoints and openings:
- Both write every logged page to its own block, and sync, before they empty the log. A checkpoint writes no other page. The new label never overwrites the current one.
- Neither writes a page until a watermark that covers the whole log has been synced. One that covers it already isn't written again.
- An opening neither writes nor succeeds if a label that it reads gives another block size. It's only tested that labels are written with the right size, and that the mistake is noticed on a disk in an earlier format or with an unreadable label.

Recovery, if it succeeds and has found the current label:
- It replays the records that were appended, whole and in order. After a power cut it may lack some from the end, but none that was synced. This supposes that synced blocks are unharmed.
- It has every record that the watermark covers, however many of their blocks have rotted. This supposes that the watermark can be read.
- Both of those suppose that a torn or rotten block never passes for a good one. That the checksum catches such a block is only tested.

Other stores and disks:
- Reading or changing a page, a commit and a checkpoint only use a disk that has the id of the one that was opened. They only fail with `:wrong_disk` under another, and that harms no page and leaves the log as it was. It's only tested that a Store reaches the disk in no other way, that it carries on afterward, and that simulated disks have different ids.
- A commit or a checkpoint only writes if the disk still has a readable label that's older than its own, and opening a store replaces both labels. That this shuts out every earlier Store is only tested.

Pages and blocks:
- A page reads as it was last changed, whether it comes from memory or from a disk that returns what was written.
- A block's contents read back as they were written. No bytes can make the check of a block, or of a fragment's layout, panic, and a fragment that passes is made of whole branches.

It's also only tested that `amend` commits nothing when its closure fails, and that opening, reading a page, committing and a checkpoint succeed on a disk that works.

## What's only tested
- **Reading, and the store as a whole.** Random amendments are compared with a plain list of lines, and audited after each one. test/large.stet tries 200,000 siblings, 200,000 levels and a text of 9 MB, in the present law and in an edition.
- **Editions.** Those random amendments also publish, and each edition is compared with a full copy of the lines. So do the ones in the tests of power cuts, several disks and damage. test/editions.stet replaces a whole library after 1,000 editions.
- **Revivals.** The random amendments in all of those tests also revive, and have to agree with the plain list on each refusal and on every edition. Other tests cut the power at each request of a revival, fail each of its reads and flip a bit in each page. test/large.stet revives its three shapes. `restore`, above, is tried on random branches, and test/restoring.stet times it on 100,000 nodes.
- **Power cuts and failures.** The power is cut at every request of a run, and again during recovery. Each request is also made to fail alone, with the store carrying on. Each amendment has to be wholly present or wholly absent, and none that was committed may be lost.
- **Several stores.** They take turns on one disk while it fails and a label rots. Only the latest may commit, and nothing that was committed may be lost without an error.
- **Several disks.** Random calls are made under random disks. Each has to fail with `:wrong_disk` or be right, and none may write to another store's disk.
- **Damage.** A bit is flipped in each block in turn, and has to be reported or do no harm. Random libraries that pass their audit with a flipped bit have to go on taking amendments, with just the same editions unreadable. In an index of up to three levels, the audit has to fail for just the blocks that stop an amendment.
- **Power cuts and damage together.** Amendments, checkpoints and openings are cut short at random, and a bit of the log or the watermark flips, before or after. Opening has to fail with `:damaged`, or give every amendment whole, less at most the last.
- **Costs.** Tests count the pages that a section takes, and the blocks that a move writes, both for a large branch and for one whose nodes were added far apart. Random sections are read with and without other law added between their clauses. Others count what editions and revivals cost, and check that an old text's pages are used again. The audit checks that no page but the root's is under a quarter full.
- **The format.** A disk in each format still has to open. Opening one in format 1, 2 or 3 turns it into format 4, which the earlier versions refuse.
- **Block sizes.** Disks in each format are amended at random, lose power and have a bit flipped. Opening one with another size has to fail without a write, and its own size mustn't be taken for a wrong one.

## What's checked as it runs
Each block's checksum and each page's layout are checked as they're read. A commit checks that each page fits its block, a rejoin checks that its two pages are at the same level, a reading as at a date checks that it hasn't come to a page that was overwritten without a copy, and indexes and sums that aren't proved are checked too. Those four panic if they fail.

No page or record is repaired, and there's no salvage, so one flipped bit in the log can leave a disk that won't open. A new disk whose first label is garbled may also be refused as `:damaged`, if its provider gives zeros for unwritten blocks. Damage to a page of old law that only editions need stops no amendment, except a revival that has to read it. Each reading, audit or revival of an edition that needs the page fails with `:damaged`, even after its block has been used again.

Damage to the present law, to a label or to part of the archive's index can stop amendments. `audit` reads every such block, and fails with `:damaged`, naming it. **So if a store that's just been opened passes its audit, no damage that's already on the disk stops an amendment,** except a revival that needs the damaged part. Damage that only harms an edition's reading is left to `audit_as_at`.

Some damage gets past the checks:
- **Rot in the log's very last record** looks like a power cut, so that amendment is dropped whole. Any edition that it published goes too, and its ids may be given to other nodes. Calling `checkpoint` before you stop leaves no such record. Once a checkpoint or an opening has begun to write its pages, the rot is reported as `:damaged`. That takes a watermark, so part of the amendment can still remain if it was the first version of this package that was cut short.
- **A log that's been cut short** loses the amendments in the missing blocks.
- **A block with a good checksum but the wrong contents,** such as an older copy of itself or a forgery, can give a wrong answer, or make a call panic or hang.

`audit` reports pages that contradict each other, but can't tell that a whole amendment is missing.
