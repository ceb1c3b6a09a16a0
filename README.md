# statutes
This Stet package stores huge nested documents, such as a library of statutes with their parts, sections and clauses. You change the law by *amendments*. Each can insert, move, reword, repeal and revive any number of nodes, and is committed whole or not at all, even if the power is cut. An amendment can also publish a dated *edition*, so that you can later read the law as it stood at that date.

The package keeps the document in page-sized subtrees. So reading a section usually takes a page or two, and neither moving a branch nor publishing copies it. It comes with a simulated disk in memory. To keep law in real files, write a provider of the port in device.stet.

## A first program
With this package in a folder called statutes, run these commands from the folder above it. The last one is needed because a simulated disk draws its id at random.

```sh
stet new bees tool empty
cd bees
stet add ../statutes law/statutes
echo "  may use Random" >> package.stet
```

Put this in src/main.stet. It enacts and publishes a statute, cuts the power, and then rewords a clause.

```stet
import law/statutes { Store, root }
import law/statutes/device { Device }
import law/statutes/simulated_disk { SimulatedDisk }

fn main() {
  var disk = SimulatedDisk.new()
  (act, clause) = with Device = edit disk {
    var store = Store.open()

    // All of this is committed, or none of it is.
    store.amend((edit draft) => {
      title = draft.insert(:last_in(root), :statute, "The Beekeeping Act")
      hives = draft.insert(:last_in(title), :section, "Hives")
      swarms = draft.insert(:after(hives), :section, "Swarms")
      pursuit = draft.insert(:last_in(swarms), :clause, "A keeper may follow one over any hedge.")
      draft.move(swarms, :before(hives))
      draft.publish(20200101)
      (title, pursuit)
    })
  }

  disk.cut_power(seed: 1)
  with Device = edit disk {
    var store = Store.open()
    store.amend((edit draft) => draft.reword(clause, "A keeper may follow one by the road."))
    store.walk(act, node => Console.print("{"  ".repeat(node.depth)}{node.text}"))

    // The edition still has the first wording.
    Console.print(store.node(clause, as_at: 20211231).text)
  }
}
```

Then `stet run` prints the present law, followed by the clause as it was published:

```text
The Beekeeping Act
  Swarms
    A keeper may follow one by the road.
  Hives
A keeper may follow one over any hedge.
```

For a longer example, run `stet run demo/main.stet` in this package's folder. It goes on to a repeal, a refused move and a power cut in the middle of a commit.

## Calls
| Call | What it does |
|-|-|
| `Store.open(options)` | Recovers the store on the disk, or makes one if the disk is new. The options size its cache and its log. |
| `store.amend(write)` | Runs `write`, commits its changes, and returns its result. If `write` fails, nothing changes. |
| `draft.insert(place, kind, text)` | Adds a node and returns its id, which stays the same through moves, rewordings and restarts. |
| `draft.move(id, place)` | Moves a node with all that's under it. |
| `draft.reword(id, text)` | Gives a node a new text. It keeps its id, kind, place and children. |
| `draft.repeal(id)` | Removes a node with all that's under it. |
| `draft.revive(id, as_at, place)` | Brings back a repealed node with its branch, as it stood at that date. |
| `draft.publish(date)` | Has the amendment publish an edition. |
| `walk(id, visit, max_depth, as_at)` | Visits a branch in the order of the document. |
| `node(id, as_at)`, `children(id, as_at)`, `parent(id, as_at)` | Read one node or its relatives. |
| `editions()` | Lists the editions' dates, oldest first. Like the four above, it works on a store or a draft. |
| `store.audit()`, `store.audit_as_at(date)` | Check that every node and page of the present law, or of an edition, has exactly one place, and count them. The first also reports any damage that could stop an amendment. |
| `store.checkpoint()` | Empties the log now, rather than when it's full. |

A place is `:first_in(id)`, `:last_in(id)`, `:before(id)` or `:after(id)`. A kind is `:collection`, `:statute`, `:part`, `:section` or `:clause`, and any kind may go inside any other. A date is any Int, and each edition's has to be later than the last. A reading with `as_at` is of the latest edition that's dated then or earlier.

A request that makes no sense fails with a `Refusal`, such as `:inside_itself`, and trouble with the disk is a `StorageError`. An amendment that fails is absent, unless the failure is `:in_doubt`. Then it's wholly present or wholly absent, and you find out which by opening the store again.

[docs/CALLS.md](docs/CALLS.md) has the details of editions, revivals, disks and audits.

### Restoring a branch
A revival is refused as `:not_repealed` if any node of the branch is in the present law, as one is if it was moved out before the repeal. This function repeals all such nodes first. It also repeals whatever has been put under them since, and the place has to be outside all that it repeals.

```stet
import law/statutes { Amendment, NodeId, Place, Refusal }

// Revives a branch, whichever of its nodes are in the present law.
pub fn restore(edit draft: Amendment, top: NodeId, date: Int, place: Place) {
  var ids = List<NodeId>()
  draft.walk(top, node => ids.push(node.id), as_at: date)
  for id in ids {
    draft.repeal(id) catch Refusal(:no_such_node(_)) {}
  }

  draft.revive(top, date, place)
}
```

## Ways to lose law
You can avoid these by the way that you use the package:
- **Two threads or processes use one disk.** There's no lock, and no way to open a store just to read it. So opening a disk that another process is using can lose committed amendments.
- **A Store is used under two copies of a `SimulatedDisk`.** A copy that's made after the disk was first opened counts as the same disk, so nothing stops this, and it can lose amendments.
- **A disk is opened with the wrong block size, and the provider hides it.** The mistake is normally refused. But it can't be detected if the provider returns nothing for the start of the log, as one may for a file that's shorter than one block. A small library then looks like a new disk and is overwritten, while a larger one is refused as `:damaged`. So have a provider return what it has of a block that's cut short.
- **`restore` repeals newer law.** First move out anything that you want to keep from under the branch's nodes.

These come from damage to the disk. No page or record is repaired, and there's no salvage.
- **A bit flips in the log.** One is enough to leave a disk that won't open.
- **A page is damaged.** Whatever needs it fails with `:damaged`. If only editions need it, a later amendment may use its block again, and those editions go on naming that block. Restoring it from a backup would then harm the present law.
- **The log's very last record rots.** That looks like a power cut, so the amendment is dropped whole, with no error. Any edition that it published goes too, and its ids may be given to other nodes. Calling `checkpoint` before you stop leaves no such record. Once a checkpoint or an opening has begun to write its pages, the rot is reported as `:damaged`. But if it was the first version of this package that was cut short there, part of the amendment can remain.
- **The log is cut short.** The amendments in the missing blocks are lost, with no error.
- **A block has a good checksum but the wrong contents,** as an older copy of itself or a forgery does. It can give a wrong answer, or make a call panic or hang.

`audit` reports pages that contradict each other, but it can't tell that a whole amendment is missing.

## Other limits
- There's no limit on a document's depth, a node's children or a text's size. But an amendment is held in memory until it commits, so load a large library a statute at a time.
- The root can't be moved, reworded, repealed or given siblings.
- A repeal leaves no stub such as "5. [Repealed]", so insert one in the same amendment if you want it.
- Editions can't be removed. So a mistyped date can't be taken back, and one that's too late rules out every date before it.
- A new disk whose first label is garbled, as a power cut in its first opening may leave it, can be refused as `:damaged` if its provider gives zeros for unwritten blocks. The label is the first block that a store writes, so no law is lost.
- Moving or reviving a branch costs more if its nodes were added far apart, and in some cases so does reading it. [docs/COSTS.md](docs/COSTS.md) has those cases, and the times and blocks for a library of ten million nodes.

## What's proved and what's only tested
These are proved of the pages that hold the present law:
- Every node has exactly one place in a new store, and each change and commit keeps it so.
- Splitting and rejoining pages changes no node's text, parent or place among its siblings.
- An insertion, a move, a rewording or a repeal does what was asked, and nothing else to the document. It's refused just when it should be, as a move of a branch inside itself is, and a refusal changes nothing.
- A revival puts back just the branch that it read, and never gives a node two places.
- After a `StorageError` in a change, the amendment can't be committed, even if you catch the failure.

It's also proved that a commit is one record in the log, and only succeeds once that's been synced. If recovery succeeds and has found the current log, it replays whole records in order, and lacks none that was synced.

Those proofs suppose that the disk returns what was written to it, that a torn block never passes for a good one, and that a change doesn't panic or run forever. They also suppose that every node has one place after recovery, that a long text's pieces are still in their node, and that the branch that a revival reads is well formed.

These are only tested, mostly by comparing random amendments with a plain list of lines while the disk fails, loses power or has a bit flipped:
- An amendment is wholly present or wholly absent after a power cut, and none that was committed is lost. Only steps toward this are proved.
- `walk`, `node`, `children` and `parent` give what the pages hold.
- An edition has the right contents and never changes, and a revival reads the right branch from it.
- Damage is noticed, an earlier Store can't commit once the disk has been opened again, and the disks of earlier versions still open.
- A section takes few pages, and a move doesn't copy its branch.

[docs/PROOFS.md](docs/PROOFS.md) has the full list, with what each proof takes for granted. To check it all, run `stet prove --thorough` and then `stet test --thorough --scripts`. [docs/INTERNALS.md](docs/INTERNALS.md) explains how the package works.
