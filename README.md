# statutes
A Stet package that stores huge nested documents, such as a library of statutes, as page-sized subtrees on a simulated disk. An amendment's insertions, moves and repeals are one commit. Reading a section takes a page or two, and moving a branch doesn't copy it.

Add it to a program with `stet add PATH_TO_THIS_FOLDER law/statutes`.

```stet
import law/statutes { Store, root }
import law/statutes/device { Device }
import law/statutes/simulated_disk { SimulatedDisk }

fn main() {
  var disk = SimulatedDisk.new()
  act = with Device = edit disk {
    var store = Store.open()

    // All of this is committed, or none of it is.
    store.amend((edit draft) => {
      title = draft.insert(:last_in(root), :statute, "The Beekeeping Act")
      hives = draft.insert(:last_in(title), :section, "Hives")
      swarms = draft.insert(:after(hives), :section, "Swarms")
      draft.insert(:last_in(swarms), :clause, "A keeper may follow one over any hedge.")
      draft.move(swarms, :before(hives))
      title
    })
  }

  disk.cut_power(seed: 1)
  with Device = edit disk {
    var store = Store.open()
    store.walk(act, node => Console.print("{"  ".repeat(node.depth)}{node.text}"))
  }
}
```

demo/main.stet goes on to a repeal, a refused move and a power cut in the middle of a commit. Build it with `stet build demo/main.stet -o tmp/demo`, and run `tmp/demo`.

## Calls
| Call | What it does |
|-|-|
| `Store.open(options)` | Recovers the store on the disk, or makes one if the disk is new. The options size its cache and its log. |
| `store.amend(write)` | Runs `write`, commits its changes, and returns its result. If `write` fails, nothing changes. |
| `draft.insert(place, kind, text)` | Adds a node and returns its id, which stays the same through moves and restarts. |
| `draft.move(id, place)` | Moves a node with all that's under it. |
| `draft.repeal(id)` | Removes a node with all that's under it. |
| `walk(id, visit, max_depth)` | Visits a branch in the order of the document. |
| `node(id)`, `children(id)`, `parent(id)` | Read one node or its relatives. Like `walk`, they work on a store or a draft. |
| `store.audit()` | Checks that every node and page has exactly one place, and counts them. |
| `store.checkpoint()` | Empties the log now, rather than when it's full. |

A place is `:first_in(id)`, `:last_in(id)`, `:before(id)` or `:after(id)`. A kind is `:collection`, `:statute`, `:part`, `:section` or `:clause`. There's no limit on a document's depth, a node's children or a text's size. An amendment is held in memory until it commits, so load a large library a statute at a time.

A request that makes no sense fails with a `Refusal`, such as `:inside_itself`, and trouble with the disk is a `StorageError`. An amendment that fails is absent, unless the failure is `:in_doubt`. Then it's wholly present or wholly absent, and you find out which by opening the store again. Only the latest Store to open a disk can commit to it.

`SimulatedDisk` counts its requests, can fail at any of them, and loses, tears or garbles unsynced writes at a power cut. Any other provider of the port in device.stet can take its place.

## How it works
- **Fragments.** A page holds a run of siblings with their descendants. A 9-byte proxy stands for a run that's in another page. A long text is cut into pieces, which are packed in the same way.
- **Splitting.** A page that overflows is cut between its top branches if it can be, which parts no child from its parent. Otherwise it's cut below the deepest branch that fills over half of it. A node's children form a B-tree, so a million of them are only two pages below it.
- **Rejoining.** A page that's under a quarter full joins its neighbor, or its parent if it has none. So a branch that's smaller than that is always in one page.
- **Moving.** Only the part of a branch that's in its top page is moved. Two tables give each node's page and each page's parent, and the test for a move inside itself climbs the second.
- **Committing.** An amendment's changes to pages are one record in a write-ahead log, with one sync. Pages are written to their own blocks at a checkpoint.

tree/ has the first four, and storage/ has the last.

## Speed
These are from bench/main.stet, with 1,000 statutes: ten million nodes in 1.4 GB of 4 KB pages that are two thirds full, and the default cache of 16 MB. The disk is in memory, so the blocks say more than the times do. They include checkpoints.

| Each | Time | Blocks read | Blocks written |
|-|-:|-:|-:|
| Node loaded | 0.7 µs | 0 | 0.06 |
| Node in a walk of everything | 0.12 µs | 0.03 | 0 |
| Random section read | 6 µs | 1.8 | 0 |
| Insertion committed | 12 µs | 2.8 | 2.0 |
| Section's move committed | 37 µs | 5.1 | 7.8 |
| Move of a 10,000-node statute committed | 12 µs | 1.1 | 4.0 |
| Repeal of one committed | 2.6 ms | 462 | 260 |

A repeal reads the whole branch, to free its ids and pages. A move looks up one table row for each page above its destination.

**A move costs more if its nodes were added far apart.** Each node or proxy that changes page has its table row rewritten, and the rows are in the order that they were made, 1,020 to a 4 KB block. The statutes above were each built in one go, so their rows are together. But if a section gains 150 clauses one at a time, with 1,100 nodes added elsewhere after each, moving those 2 KB writes 153 blocks to the log, and about as many at the next checkpoint. The worst case is one block for each entry of the branch that's in its top page, and a 4 KB page holds at most 291 nodes or 453 proxies. What's below that page costs nothing, so with 600 such clauses the move writes under 10. A split or a rejoin, which any change can cause, pays in the same way for the entries that it moves.

## What's proved
- An amendment that changes any page is committed by appending one log record, and no more. The append succeeds only once its writes have been synced, and it only writes past the log's end. That the record has all of the changes is only tested.
- The log is only emptied after a sync, and the label that records this never overwrites the current one.
- Once a store is marked as needing to be reopened, its commits and checkpoints fail without writing.
- A move that's refused changes no page. Deciding which moves to refuse is only tested.
- A block reads back as it was sealed, and the patch between two pages rebuilds the second from the first. Writing a patch into a record and reading it back is only tested.
- No bytes can make the check of a block's frame, or of a fragment's layout, panic.
- A cut between siblings leaves at least a quarter of a page on each side.

## What's only tested
- **Order, text, one place for each node, and refusals.** Random amendments are compared with a plain list of lines, and audited after each one. test/large.stet tries 200,000 siblings, 200,000 levels and a text of 9 MB.
- **Recovery.** The power is cut at every request of a run, and again during recovery. Each amendment has to be wholly present or wholly absent, and none that was committed may be lost.
- **Costs.** Tests count the pages that a section takes, and the blocks that a move writes, both for a large branch and for one whose nodes were added far apart.

Each block's checksum and each page's layout are checked as they're read, and indexes and sums that aren't proved are checked as they run. Two kinds of damage get past that. Rot in the log's very last record looks like a power cut, so that amendment is dropped. And pages that were forged with good checksums, and contradict each other, can make a call panic or hang.
