# The calls in detail
[README.md](../README.md) introduces the calls, and lists the [ways to lose law](../README.md#ways-to-lose-law).

## Editions
An *edition* is the whole library as its amendment leaves it, including changes that come after the request. Its date is any Int. One that isn't later than the last edition's is refused with `:not_after_last_edition`, and a second request in an amendment with `:already_publishing`.

Without `as_at`, a reading is of the present law. With it, it's of the latest edition that's dated then or earlier, and is refused with `:no_edition` if there's none. Ids are the same in every edition. An amendment's own edition doesn't count until it commits.

## Revivals
A *revival* takes a branch from the edition that a reading as at that date would use, and puts it at the place with the same ids, kinds, texts and order. Its nodes are ordinary ones from then on, and the old parent needn't exist any more. The repeal may be earlier in the same amendment, so `draft.repeal(hives)` and then `draft.revive(hives, 20200101, :first_in(act))` put a section back as it once stood. It's refused, and changes nothing, for the first of these that applies:
1. `:no_edition`, if there's none by that date.
2. `:no_such_node`, if the node wasn't in that edition.
3. `:no_such_node` or `:beside_root`, if an insertion at that place would be.
4. `:not_repealed(id)`, if the node is in the present law, or any node that was then in its branch is. One may have been moved out before the repeal, or revived alone. The id is the first such node's in the order of the branch.

The root is never repealed, so it's refused as `:not_repealed` too. README.md's [`restore`](../README.md#restoring-a-branch) gets past that refusal for any other branch. It takes time in step with the branch's size, whereas asking again after each refusal reads the whole branch each time.

## Stores and disks
Only the latest Store to open a disk can commit to it. An earlier one may still answer reads, from the document as it last knew it.

Each call goes to the `Device` that surrounds it, so to copy between two stores, put each one's calls inside its own `with`. A call that would read or write any disk but the one that its Store opened fails with `:wrong_disk`, and the Store carries on once it's back under its own. A call that needs nothing from the disk answers as usual.

A disk is known by `Device.id`, and not by what it holds. So blocks that are copied to another disk make a different disk, which the original's Store refuses.

A disk keeps the block size that it was first opened with. Opening it with another fails with `:wrong_block_size`, or perhaps `:damaged` if the disk is also harmed, and writes nothing. That goes for a disk that an earlier version wrote, too. README.md gives the one case in which the mistake can't be detected.

`SimulatedDisk` counts its requests, can fail at any of them, and loses, tears or garbles unsynced writes at a power cut. Any other provider of the port in device.stet can take its place. It has to keep six areas, of which `:editions` is new in format 3. It also has to give each disk an id of its own, and one that wraps another provider forwards `id`.

## Damage and audits
Damage to a page of old law that only editions need stops no amendment, except a revival that has to read it. Each reading, audit or revival of an edition that needs the page fails with `:damaged`, even after its block has been used again.

Damage to the present law, to a label or to part of the archive's index can stop amendments. `audit` reads every such block, and fails with `:damaged`, naming it. **So if a store that's just been opened passes its audit, no damage that's already on the disk stops an amendment,** except a revival that needs the damaged part. Damage that only harms an edition's reading is left to `audit_as_at`.
